// What the analysis has found: which models reach each block in each context, and from where.
import ./blocks { Block, Labels }
import ./contexts { Context, Contexts }
import ./instructions { Address }
import ./machine { Machine, State }
import ./models { ModelSet }
import ./values { Meeting }

pub type NodeId = index of Graph.nodes

// A key for a node.
pub data Place { context: Context, address: Address }

pub data Graph {
  labels: Labels,
  machine: Machine,  // It holds the values and snapshots that the states refer to.
  contexts: Contexts,
  nodes: List<Node> = [],  // The first is the one that runs at reset.
  node_ids: Map<Place, NodeId> = Map(),
  callees: Map<Context, Callee> = Map(),
}

// Who calls a context, and how it returns to them.
pub data Callee { callers: Map<NodeId, ModelSet> = Map(), returns: Reach = Reach {} }

pub data Node {
  context: Context,
  block: Block,
  entry: Reach = Reach {},
  // What has yet to be added to `entry`. Models that a test has parted usually meet again here with
  // the same RAM, and it's much cheaper to add them together.
  arrivals: Reach = Reach {},
  // The models on which the block's callee has a new way to return.
  outdated: ModelSet = ModelSet.new(),
  // For any one model, these are in the order in which it first took them.
  edges_in: List<Edge> = [],
  // The models on which the block ends by going somewhere unknown.
  lost: ModelSet = ModelSet.new(),
}

pub data Edge { source: NodeId, kind: EdgeKind, models: ModelSet }

// An edge `over_call` leads from a call to the instruction after it, for the models that return.
pub type EdgeKind = jump | into_call | over_call(callee: Context)

// The models that reach some place, and a state that covers each way in which they do.
pub data Reach { models: ModelSet = ModelSet.new(), state: State = machine.at_reset }

// Returns the models for which anything changed.
pub fn Reach.add(edit self, edit runner: Machine, arriving: ModelSet, state: State) -> ModelSet {
  if @models.is_empty() {
    self = Reach { models: arriving, state }
    return arriving
  }

  var changed = copy arriving
  changed.remove_all(@models)
  changed.add_all(runner.merge(Meeting { present: @models, arriving }, edit @state, state))
  @models.add_all(arriving)
  changed
}

// Brings `entry` up to date for these models, and returns those that have to run the block again.
pub fn Node.take_changes(edit self, edit runner: Machine, models: ModelSet) -> ModelSet {
  var changed = extract(edit @outdated, models)
  arrived = extract(edit @arrivals.models, models)
  if not arrived.is_empty() {
    changed.add_all(@entry.add(edit runner, arrived, @arrivals.state))
  }

  changed
}

// Removes the wanted models from the set, and returns those that it had.
fn extract(edit set: ModelSet, wanted: ModelSet) -> ModelSet {
  if wanted.has_all(set) { return replace(edit set, ModelSet.new()) }

  var found = copy set
  found.retain_all(wanted)
  set.remove_all(wanted)
  found
}

pub fn Node.add_edge(edit self, source: NodeId, kind: EdgeKind, models: ModelSet) {
  var first_timers = copy models
  for edge in @edges_in {
    if edge.source == source and edge.kind == kind { first_timers.remove_all(edge.models) }
  }

  if not first_timers.is_empty() { @edges_in.push(Edge { source, kind, models: first_timers }) }
}

pub fn Graph.precedes(self, first: NodeId, second: NodeId) -> Bool {
  a = @nodes[first]
  b = @nodes[second]
  if a.context == b.context {
    a.block.first < b.block.first
  } else {
    @contexts.precedes(a.context, b.context)
  }
}
