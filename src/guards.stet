// Works out which tests keep the models that lack a feature away from its uses.
//
// A node is protected if no model that lacks the feature reaches it. On each path to a protected
// use, the guard is the instruction that ends the last node that isn't protected.
import ./features { Feature }
import ./graph { Graph, NodeId }
import ./instructions { Address }
import ./models { Model, ModelSet }
import ./verdicts { Site }

// Returns the guards of each guarded use, in order of address.
pub fn find(graph: Graph, fleet: [Model], sites: [Site]) -> Map<Address, List<Address>> {
  var guards = Map<Address, List<Address>>()
  for feature in Feature.all {
    lacking = models_lacking(fleet, feature)
    if lacking.is_empty() { continue }

    var region = Region {}
    for site in sites {
      if site.hazard == :needs(feature) and not site.reached_by.has_any(lacking) {
        for node in site.nodes {
          region.nodes.get_or_insert(node, Protected {}).uses.push(site.address)
        }
      }
    }

    region.grow_backward(graph, lacking)
    for guard in region.entrances.keys().sorted() {
      for address in region.uses_behind(guard) { guards.get_or_insert(address, []).push(guard) }
    }
  }

  guards
}

fn models_lacking(fleet: [Model], feature: Feature) -> ModelSet {
  var lacking = ModelSet.new()
  for position, model in fleet {
    if not model.features.has(feature) { lacking.add(position) }
  }

  lacking
}

// The protected nodes that lead to one feature's uses, and those of them that each guard opens.
type Region { nodes: Map<NodeId, Protected> = Map(), entrances: Map<Address, List<NodeId>> = Map() }
type Protected { uses: List<Address> = [], successors: List<NodeId> = [] }

fn Region.grow_backward(edit self, graph: Graph, lacking: ModelSet) {
  var visited = 0
  while visited < @nodes.size {
    node = @nodes.key_at(visited)
    visited += 1
    for edge in graph.nodes[node].edges_in {
      source = graph.nodes[edge.source]
      if source.entry.models.has_any(lacking) {
        @entrances.get_or_insert(source.block.last, []).push(node)
      } else {
        @nodes.get_or_insert(edge.source, Protected {}).successors.push(node)
      }
    }
  }
}

fn Region.uses_behind(self, guard: Address) -> Set<Address> {
  var found = Set<Address>(), seen = Set<NodeId>(), waiting = copy @entrances[guard]
  while waiting.pop() is some(node) {
    if not seen.add(node) { continue }
    found.extend(@nodes[node].uses)
    waiting.extend(@nodes[node].successors)
  }

  found
}
