// What the analysis has found: which models reach each block in each context and pass, and from
// where.
part proofs/graph

import ./blocks { Block, Labels }
import ./contexts { Context, Contexts, Pass, outermost }
import ./instructions { Address }
import ./machine { Destination, Machine, State }
import ./models { ModelSet }
import ./values { Meeting }
import ./views { View, either }

pub type NodeId = index of Graph.nodes

// A place has a node for each pass in which it's reached. The one for no pass, in the chain that
// its context may be a copy of, is their original.
pub data Place { context: Context, address: Address }

pub data Graph {
  labels: Labels,
  machine: Machine,  // It holds the values and snapshots that the states refer to.
  contexts: Contexts,
  nodes: List<Node> = [],  // The first is the one that runs at reset.
  node_ids: Map<(Place, Pass?), NodeId> = Map(),
  callees: Map<Context, Callee> = Map(),
}

// Who calls a context, and how it returns to them.
pub data Callee { callers: Map<NodeId, ModelSet> = Map(), returns: Reach = Reach {} }

pub data Node {
  context: Context,
  pass: Pass?,
  block: Block,
  entry: Reach = Reach {},
  // What has yet to be added to `entry`. Models that a test has parted usually meet again here with
  // the same RAM, and it's much cheaper to add them together.
  arrivals: Reach = Reach {},
  // The models on which the block's callee has a new way to return.
  outdated: ModelSet = ModelSet.new(),
  // Only originals have these, for all of their passes. For any one model, they're in the order in
  // which it first took them.
  edges_in: List<Edge> = [],
  // The models on which the block ends by going somewhere unknown.
  lost: ModelSet = ModelSet.new(),
}

pub fn Node.after_call(self) -> Place { Place { context: @context, address: @block.last +% 1 } }

pub data Edge { source: NodeId, kind: EdgeKind, models: ModelSet }

// An edge `over_call` leads from a call to the instruction after it, for the models that return.
pub type EdgeKind = jump | into_call | over_call(callee: Context)

// The models that reach some place, and a state that covers each way in which they do.
pub data Reach { models: ModelSet = ModelSet.new(), state: State = machine.at_reset }

pub spec fn Reach.view(self, runner: Machine, model: Int) -> View? {
  view_if(@models, runner, @state, model)
}

pub spec fn view_if(models: ModelSet, runner: Machine, state: State, model: Int) -> View? {
  if 0 <= model < runner.fleet.size and models.has(model) {
    runner.view(state, model)
  } else {
    none
  }
}

// Returns the models for which anything changed.
pub fn Reach.add(edit self, edit runner: Machine, arriving: ModelSet, state: State) -> ModelSet {
  require runner.made(@state), runner.made(state)
  claim runner.extends(old runner) and runner.has(@state)
  claim every model: Int {
    @view(runner, model)
      == either((old self).view(old runner, model), view_if(arriving, old runner, state, model))
  }

  claim every model in 0..runner.fleet.size {
    result.has(model) == (@view(runner, model) != (old self).view(old runner, model))
  }

  if @models.is_empty() {
    self = Reach { models: arriving, state }
    return arriving
  }

  var changed = copy arriving
  changed.remove_all(@models)
  changed.add_all(runner.merge(Meeting { present: @models, arriving }, edit @state, state))
  @models.add_all(arriving)
  changed
}

// Brings `entry` up to date for these models, and returns those that have to run the block again.
fn Node.take_changes(edit self, edit runner: Machine, models: ModelSet) -> ModelSet {
  proved require runner.has(@entry.state) and runner.has(@arrivals.state)
  claim runner.extends(old runner) and runner.has(@entry.state) and runner.has(@arrivals.state)
  claim @context == old @context and @block == old @block and identical(@lost, old @lost)
  claim every model: Int {
    (entered, arrived) =
      ((old @entry).view(old runner, model), (old @arrivals).view(old runner, model))
    @entry.view(runner, model)
        == (if models.has(model) { either(entered, arrived) } else { entered })
      and @arrivals.view(runner, model) == (if models.has(model) { none } else { arrived })
      and @outdated.has(model) == ((old @outdated).has(model) and not models.has(model))
  }

  claim every model in 0..runner.fleet.size {
    result.has(model)
      == ((models.has(model) and (old @outdated).has(model))
        or @entry.view(runner, model) != (old @entry).view(old runner, model))
  }

  var changed = extract(edit @outdated, models)
  arrived = extract(edit @arrivals.models, models)
  if not arrived.is_empty() {
    changed.add_all(@entry.add(edit runner, arrived, @arrivals.state))
  }

  changed
}

// Removes the wanted models from the set, and returns those that it had.
fn extract(edit set: ModelSet, wanted: ModelSet) -> ModelSet {
  claim every model: Int {
    result.has(model) == ((old set).has(model) and wanted.has(model))
      and set.has(model) == ((old set).has(model) and not wanted.has(model))
  }

  if wanted.has_all(set) { return replace(edit set, ModelSet.new()) }

  var found = copy set
  found.retain_all(wanted)
  set.remove_all(wanted)
  found
}

fn Node.add_edge(edit self, source: NodeId, kind: EdgeKind, models: ModelSet) {
  claim identical(self, Node { ..old self, edges_in: @edges_in })

  var first_timers = copy models
  for edge in @edges_in {
    if edge.source == source and edge.kind == kind { first_timers.remove_all(edge.models) }
  }

  if not first_timers.is_empty() { @edges_in.push(Edge { source, kind, models: first_timers }) }
}

// The methods below are all of the ways in which the search changes the graph. proofs/graph.stet
// defines the terms of their claims.

pub fn Graph.node_at(edit self, place: Place, pass: Pass?) -> NodeId {
  proved require @is_whole()
  claim @is_whole() and @extends(old self) and @waits_no_more_than(old self)
  claim @node_ids.get((place, pass)) == result

  if @node_ids.get((place, pass)) is some(known) { return known }

  @nodes.push(Node {
    context: place.context,
    pass,
    block: @labels.block_at(@machine.image, place.address),
  })

  id = NodeId.at(@nodes, @nodes.size - 1)
  @node_ids[(place, pass)] = id
  proof machine.reset_is_zeros(@machine)

  prove every other: NodeId, model: Int {
    @entry(other, model) == (old self).entry(other, model)
      and @arrival(other, model) == (old self).arrival(other, model)
  }

  id
}

pub fn Graph.add_edge(edit self, source: NodeId, kind: EdgeKind, target: Place, models: ModelSet) {
  proved require @is_whole()
  claim @is_whole() and @extends(old self) and @waits_no_more_than(old self)

  id = @node_at(Place { ..target, context: @contexts.chain_of(target.context) }, none)
  spec placed = self
  from = @original(source)
  @nodes[id].add_edge(from, kind, models)
  proof extends_twice(self, placed, old self)
}

pub fn Graph.arrive(edit self, id: NodeId, models: ModelSet, state: State) {
  proved require @is_whole() and @machine.has(state)
  claim @is_whole() and @extends(old self) and identical(@node_ids, old @node_ids)
  claim every model: Int {
    if view_if(models, old @machine, state, model) is some(view) { @holds(id, model, view) }
  }

  claim every other: NodeId, model: Int {
    if @waits(other, model) {
      (old self).waits(other, model) or (other == id and models.has(model))
    }
  }

  _ = @nodes[id].arrivals.add(edit @machine, models, state)

  prove every other: NodeId {
    if other != id { identical(@node(other), (old self).node(other)) }
  }

  prove every other: NodeId, model: Int { @entry(other, model) == (old self).entry(other, model) }
  prove every other: NodeId, model: Int {
    @arrival(other, model)
      == if other == id {
        either((old self).arrival(id, model), view_if(models, old @machine, state, model))
      } else {
        (old self).arrival(other, model)
      }
  }

  prove every context: Context, model: Int {
    @return_view(context, model) == (old self).return_view(context, model)
  }
}

pub fn Graph.lose(edit self, id: NodeId, models: ModelSet) {
  proved require @is_whole()
  claim @is_whole() and @extends(old self) and @waits_no_more_than(old self)
  claim every model: Int {
    if models.has(model) { @is_lost(id, model) }
  }

  @nodes[id].lost.add_all(models)
}

// Returns those of the models on which the callee is already known to return.
pub fn Graph.add_caller(edit self, callee: Context, source: NodeId, models: ModelSet) -> ModelSet {
  require Int(source) < @nodes.size
  proved require @is_whole()
  claim @is_whole() and @extends(old self) and @waits_no_more_than(old self)
  claim every model in 0..@machine.fleet.size {
    if models.has(model) {
      @calls(source, callee, model)
        and result.has(model) == (@return_view(callee, model) is not none)
    }
  }

  if not @callees.has(callee) { @callees[callee] = Callee {} }
  @callees[callee].callers.get_or_insert(source, ModelSet.new()).add_all(models)

  proof machine.reset_is_zeros(@machine)
  prove every other: Context {
    if other != callee { identical(@callees.get(other), (old @callees).get(other)) }
  }

  prove every context: Context, model: Int {
    @return_view(context, model) == (old self).return_view(context, model)
  }

  prove every id: NodeId, model: Int {
    @entry(id, model) == (old self).entry(id, model)
      and @arrival(id, model) == (old self).arrival(id, model)
  }

  var returning = copy models
  returning.retain_all(@callees[callee].returns.models)
  returning
}

// Returns the calls that have to be made again, to learn of this way to return.
pub fn Graph.add_return(
  edit self,
  callee: Context,
  models: ModelSet,
  state: State,
) -> List<(NodeId, ModelSet)> {
  proved require @is_whole() and @machine.has(state)
  claim @is_whole() and @extends(old self)
  claim every model: Int {
    if view_if(models, old @machine, state, model) is some(view) {
      views.has(@return_view(callee, model), view)
    }
  }

  claim every id: NodeId, model: Int {
    if @waits(id, model) { (old self).waits(id, model) or lists(result, id, model) }
  }

  changed = @callees[callee].returns.add(edit @machine, models, state)
  affected = @callees[callee].callers_on(changed)
  outdate(edit @nodes, affected)

  prove every other: Context {
    if other != callee { identical(@callees.get(other), (old @callees).get(other)) }
  }

  prove every id: NodeId, model: Int {
    @entry(id, model) == (old self).entry(id, model)
      and @arrival(id, model) == (old self).arrival(id, model)
  }

  prove every context: Context, model: Int {
    @return_view(context, model)
      == if context == callee {
        either((old self).return_view(callee, model), view_if(models, old @machine, state, model))
      } else {
        (old self).return_view(context, model)
      }
  }

  prove every id: NodeId, model: Int {
    @is_outdated(id, model)
      == ((old self).is_outdated(id, model)
        or (@node(id) is not none and lists(affected, id, model)))
  }

  prove every id: NodeId, model: Int {
    if (old self).calls(id, callee, model) and not @is_outdated(id, model) {
      @return_view(callee, model) == (old self).return_view(callee, model)
    }
  }

  prove every model: Int {
    (old @machine).view(state, model).includes((old @machine).view(state, model))
  }

  affected
}

fn Callee.callers_on(self, models: ModelSet) -> List<(NodeId, ModelSet)> {
  claim every id: NodeId, model: Int {
    if models.has(model) and @callers.get(id) is some(entered) and entered.has(model) {
      lists(result, id, model)
    }
  }

  if models.is_empty() { return [] }

  var calls = @callers.entry_list().map(entry => (entry.key, entry.value))
  for index in 0..calls.size { calls[index].1.retain_all(models) }

  calls
}

fn outdate(edit nodes: List<Node>, calls: [(NodeId, ModelSet)]) {
  claim nodes.size == (old nodes).size
  claim every at, node in nodes {
    identical(node, Node { ..(old nodes)[at], outdated: node.outdated })
  }

  claim every at, node in nodes {
    every model: Int {
      node.outdated.has(model)
        == ((old nodes)[at].outdated.has(model)
          or any call in calls { Int(call.0) == at and call.1.has(model) })
    }
  }

  for index, (source, models) in calls {
    invariant every at, node in nodes {
      every model: Int {
        node.outdated.has(model)
          == ((old nodes)[at].outdated.has(model)
            or any done in 0..index { Int(calls[done].0) == at and calls[done].1.has(model) })
      }
    }

    nodes[Int(source)].outdated.add_all(models)
  }
}

// Returns the models that have to run the node's block again. Only they can have an open path.
pub fn Graph.take_changes(edit self, id: NodeId, models: ModelSet) -> ModelSet {
  proved require @is_whole() and @is_closed()
  claim @is_whole() and @keeps_arrivals_of(old self) and @machine.extends(old @machine)
  claim every other: NodeId, model: Int {
    (other == id and result.has(model)) or @is_settled(other, model)
  }

  claim every other: NodeId, model: Int {
    if @waits(other, model) {
      (old self).waits(other, model) and not (other == id and models.has(model))
    }
  }

  changed = @nodes[id].take_changes(edit @machine, models)

  prove every other: NodeId, model: Int {
    (entered, arrived) = ((old self).entry(other, model), (old self).arrival(other, model))
    is_taken = other == id and models.has(model)
    @entry(other, model) == (if is_taken { either(entered, arrived) } else { entered })
      and @arrival(other, model) == (if is_taken { none } else { arrived })
      and @is_outdated(other, model) == ((old self).is_outdated(other, model) and not is_taken)
  }

  prove every context: Context, model: Int {
    @return_view(context, model) == (old self).return_view(context, model)
  }

  prove @keeps_arrivals_of(old self)
  prove every other: NodeId, model: Int {
    (other == id and changed.has(model)) or @is_settled(other, model)
  } by {
    if not (other == id and changed.has(model)) { stays_settled(self, old self, other, model) }
  }

  changed
}

fn Graph.original(self, id: NodeId) -> NodeId {
  node = @nodes[id]
  chain = @contexts.chain_of(node.context)
  if node.pass is none and chain == node.context { return id }
  @node_ids[(Place { context: chain, address: node.block.first }, none)]
}

// Moves all that each pass found to the originals, so that guards and paths describe a loop as it's
// written. A merged state may allow ways on that no pass takes, and that have no edge.
pub fn Graph.merge_passes(edit self) {
  for index in 0..@nodes.size {
    original = @original(NodeId(index))
    if Int(original) == index { continue }
    entry = replace(edit @nodes[index].entry, Reach {})
    lost = replace(edit @nodes[index].lost, ModelSet.new())
    _ = @nodes[original].entry.add(edit @machine, entry.models, entry.state)
    @nodes[original].lost.add_all(lost)
  }

  // Each target keeps its own way to return, so that a path can name the one that it needs.
  for context in @callees.keys() {
    copied = @contexts.as_written(context)
    if copied == context { continue }
    returns = replace(edit @callees[context].returns, Reach {})
    _ = @callees.get_or_insert(copied, Callee {}).returns
      .add(edit @machine, returns.models, returns.state)
  }
}

pub fn Graph.precedes(self, first: NodeId, second: NodeId) -> Bool {
  a = @nodes[first]
  b = @nodes[second]
  if a.context == b.context {
    a.block.first < b.block.first
  } else {
    @contexts.precedes(a.context, b.context)
  }
}
