// Works out which tests keep the variants that lack a feature away from its uses.
//
// On each path to a guarded use, the guard is the last instruction that such a variant reaches too,
// by the same chain of calls.
import ./contexts { Context }
import ./features { Feature }
import ./graph { EdgeKind, Graph, NodeId, Place }
import ./instructions { Address }
import ./variants { Variant, VariantSet }
import ./verdicts { Site }

// Returns the guards of each guarded use, in order of address.
pub fn find(graph: Graph, fleet: [Variant], sites: [Site]) -> Map<Address, List<Address>> {
  var guards = Map<Address, List<Address>>()
  starts = block_starts(graph)
  for feature in Feature.all {
    lacking = variants_lacking(fleet, feature)
    if lacking.is_empty() { continue }

    var region = Region { lacking }
    for site in sites {
      if site.hazard == :needs(feature) and not site.reached_by.has_any(lacking) {
        for node in site.nodes {
          region.nodes.get_or_insert(node, Member {}).uses.push(site.address)
        }
      }
    }

    region.walk_forward(graph, starts, region.grow_backward(graph))
    for guard in region.entrances.keys().sorted() {
      for address in region.uses_behind(guard) { guards.get_or_insert(address, []).push(guard) }
    }
  }

  guards
}

fn variants_lacking(fleet: [Variant], feature: Feature) -> VariantSet {
  var lacking = VariantSet.new()
  for position, variant in fleet {
    if not variant.features.has(feature) { lacking.add(position) }
  }

  lacking
}

// For the last address of each block, the addresses at which it's entered. A computed jump can
// enter one partway.
type BlockStarts = Map<Address, Set<Address>>

fn block_starts(graph: Graph) -> BlockStarts {
  var starts = BlockStarts()
  for node in graph.nodes {
    starts.get_or_insert(node.block.last, Set()).add(node.block.first)
  }

  starts
}

// A node on the way to a use, and the context in which the variants that lack its feature run the
// same call. That needn't be the node's own, since one variant may have used up its chains.
type Stage { node: NodeId, beside: Context }

// The ways to one feature's guarded uses, from the nodes that a variant without it enters.
type Region {
  lacking: VariantSet,
  nodes: Map<NodeId, Member> = Map(),
  // What follows each guard, and what follows each stage that doesn't end with one.
  entrances: Map<Address, List<Stage>> = Map(),
  onward: Map<Stage, List<Stage>> = Map(),
}

type Member { uses: List<Address> = [], successors: List<(EdgeKind, NodeId)> = [] }

// Returns the stages at which the region begins.
fn Region.grow_backward(edit self, graph: Graph) -> List<Stage> {
  var visited = 0, border = List<Stage>()
  while visited < @nodes.size {
    id = @nodes.key_at(visited)
    visited += 1
    node = graph.nodes[id]
    if node.entry.variants.has_any(@lacking) {
      border.push(Stage { node: id, beside: node.context })
      continue
    }

    for edge in node.edges_in {
      @nodes.get_or_insert(edge.source, Member {}).successors.push((edge.kind, id))
    }
  }

  border
}

fn Region.walk_forward(edit self, graph: Graph, starts: BlockStarts, take waiting: List<Stage>) {
  var seen = Set<Stage>()
  while waiting.pop() is some(stage) {
    if not seen.add(stage) { continue }

    last = graph.nodes[stage.node].block.last
    is_reached_by_lacking = starts[last].any(first => {
      graph.node_ids.get((Place { context: stage.beside, address: first }, none)) is some(twin)
        and graph.nodes[twin].entry.variants.has_any(@lacking)
    })

    next = @stages_after(graph, stage)
    waiting.extend(next)
    if is_reached_by_lacking {
      @entrances.get_or_insert(last, []).append(next)
    } else {
      @onward[stage] = next
    }
  }
}

fn Region.stages_after(self, graph: Graph, stage: Stage) -> List<Stage> {
  var next = List<Stage>()
  for (kind, node) in @nodes[stage.node].successors {
    contexts = if kind == :into_call {
      graph.contexts.entered_by(stage.beside, graph.nodes[stage.node].block.last, @lacking)
    } else {
      [stage.beside]
    }

    for beside in contexts { next.push(Stage { node, beside }) }

    // No variant that lacks the feature makes this call.
    if contexts.is_empty() { next.push(Stage { node, beside: graph.nodes[node].context }) }
  }

  next
}

fn Region.uses_behind(self, guard: Address) -> Set<Address> {
  var found = Set<Address>(), seen = Set<Stage>(), waiting = copy @entrances[guard]
  while waiting.pop() is some(stage) {
    if not seen.add(stage) { continue }
    found.extend(@nodes[stage.node].uses)
    if @onward.get(stage) is some(next) { waiting.extend(next) }
  }

  found
}
