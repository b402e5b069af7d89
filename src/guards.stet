// Works out which tests keep the models that lack a feature away from its uses.
//
// A node is protected if no model that lacks the feature reaches it. On each path to a protected
// use, the guard is the instruction that ends the last node that isn't protected.
import ./features { Feature }
import ./graph { EdgeKind, Graph, NodeId, Place }
import ./instructions { Address }
import ./models { Model, ModelSet }
import ./verdicts { Site }

// Returns the guards of each guarded use, in order of address.
pub fn find(graph: Graph, fleet: [Model], sites: [Site]) -> Map<Address, List<Address>> {
  var guards = Map<Address, List<Address>>()
  for feature in Feature.all {
    lacking = models_lacking(fleet, feature)
    if lacking.is_empty() { continue }

    var region = Region {}
    for site in sites {
      if site.hazard == :needs(feature) and not site.reached_by.has_any(lacking) {
        for node in site.nodes {
          region.nodes.get_or_insert(node, Protected {}).uses.push(site.address)
        }
      }
    }

    region.find_entrances(graph, lacking, region.grow_backward(graph, lacking))
    for guard in region.entrances.keys().sorted() {
      for address in region.uses_behind(guard) { guards.get_or_insert(address, []).push(guard) }
    }
  }

  guards
}

fn models_lacking(fleet: [Model], feature: Feature) -> ModelSet {
  var lacking = ModelSet.new()
  for position, model in fleet {
    if not model.features.has(feature) { lacking.add(position) }
  }

  lacking
}

// The protected nodes that lead to one feature's uses, and those of them that each guard opens.
type Region { nodes: Map<NodeId, Protected> = Map(), entrances: Map<Address, List<NodeId>> = Map() }
type Protected { uses: List<Address> = [], successors: List<(EdgeKind, NodeId)> = [] }

// A model that lacks the feature is at `beside`, as others go on to the protected node `to`.
type Crossing { beside: NodeId, kind: EdgeKind, to: NodeId }

// Returns the edges that lead into the region.
fn Region.grow_backward(edit self, graph: Graph, lacking: ModelSet) -> List<Crossing> {
  var visited = 0, crossings = List<Crossing>()
  while visited < @nodes.size {
    node = @nodes.key_at(visited)
    visited += 1
    for edge in graph.nodes[node].edges_in {
      if graph.nodes[edge.source].entry.models.has_any(lacking) {
        crossings.push(Crossing { beside: edge.source, kind: edge.kind, to: node })
      } else {
        @nodes.get_or_insert(edge.source, Protected {}).successors.push((edge.kind, node))
      }
    }
  }

  crossings
}

// Two models can make one call and be given different contexts. That turns nobody away, so they're
// followed side by side to where they really part.
fn Region.find_entrances(edit self, graph: Graph, lacking: ModelSet, take waiting: List<Crossing>) {
  var seen = Set<Crossing>()
  while waiting.pop() is some(crossing) {
    if not seen.add(crossing) { continue }
    twins = crossing.twins(graph).filter(id => graph.nodes[id].entry.models.has_any(lacking))
    if twins.is_empty() {
      @entrances.get_or_insert(graph.nodes[crossing.beside].block.last, []).push(crossing.to)
    }

    for beside in twins {
      for (kind, to) in @nodes[crossing.to].successors {
        waiting.push(Crossing { beside, kind, to })
      }
    }
  }
}

// Returns the nodes that a model at `beside` would come to if it went the same way.
fn Crossing.twins(self, graph: Graph) -> List<NodeId> {
  source = graph.nodes[@beside]
  contexts = if @kind == :into_call {
    graph.contexts.entered_by(source.context, source.block.last)
  } else {
    [source.context]
  }

  address = graph.nodes[@to].block.first
  contexts.filter_map(context => graph.node_ids.get(Place { context, address }))
}

fn Region.uses_behind(self, guard: Address) -> Set<Address> {
  var found = Set<Address>(), seen = Set<NodeId>(), waiting = copy @entrances[guard]
  while waiting.pop() is some(node) {
    if not seen.add(node) { continue }
    found.extend(@nodes[node].uses)
    for (_, successor) in @nodes[node].successors { waiting.push(successor) }
  }

  found
}
