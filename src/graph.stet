// What the analysis has found: which variants reach each block in each context and pass, and from
// where.
part proofs/graph

import ./blocks { Block, Labels }
import ./contexts { Context, Contexts, Pass, outermost }
import ./instructions { Address }
import ./machine { Destination, Machine, State }
import ./values { Meeting }
import ./variants { VariantSet }
import ./views { View, either }

pub type NodeId = index of Graph.nodes

// A place has a node for each pass in which it's reached. The one for no pass, in the chain that
// its context may be a copy of, is their original.
pub data Place { context: Context, address: Address }

pub data Graph {
  labels: Labels,
  machine: Machine,  // It holds the values and snapshots that the states refer to.
  contexts: Contexts,
  nodes: List<Node> = [],  // The first is the one that runs at reset.
  node_ids: Map<(Place, Pass?), NodeId> = Map(),
  callees: Map<Context, Callee> = Map(),
}

// Who calls a context, and how it returns to them.
pub data Callee { callers: Map<NodeId, VariantSet> = Map(), returns: Reach = Reach {} }

pub data Node {
  context: Context,
  pass: Pass?,
  block: Block,
  entry: Reach = Reach {},
  // What has yet to be added to `entry`. Variants that a test has parted usually meet again here
  // with the same RAM, and it's much cheaper to add them together.
  arrivals: Reach = Reach {},
  // The variants on which the block's callee has a new way to return.
  outdated: VariantSet = VariantSet.new(),
  // Only originals have these, for all of their passes. For any one variant, they're in the order
  // in which it first took them.
  edges_in: List<Edge> = [],
  // The variants on which the block ends by going somewhere unknown.
  lost: VariantSet = VariantSet.new(),
}

pub fn Node.after_call(self) -> Place { Place { context: @context, address: @block.last +% 1 } }

pub data Edge { source: NodeId, kind: EdgeKind, variants: VariantSet }

// An edge `over_call` leads from a call to the instruction after it, for the variants that return.
pub type EdgeKind = jump | into_call | over_call(callee: Context)

// The variants that reach some place, and a state that covers each way in which they do.
pub data Reach { variants: VariantSet = VariantSet.new(), state: State = machine.at_reset }

pub spec fn Reach.view(self, runner: Machine, variant: Int) -> View? {
  view_if(@variants, runner, @state, variant)
}

pub spec fn view_if(variants: VariantSet, runner: Machine, state: State, variant: Int) -> View? {
  if 0 <= variant < runner.fleet.size and variants.has(variant) {
    runner.view(state, variant)
  } else {
    none
  }
}

// Returns the variants for which anything changed.
pub fn Reach.add(
  edit self,
  edit runner: Machine,
  arriving: VariantSet,
  state: State,
) -> VariantSet {
  require runner.made(@state), runner.made(state)
  claim runner.extends(old runner) and runner.has(@state)
  claim every variant: Int {
    @view(runner, variant)
      == either((old self).view(old runner, variant), view_if(arriving, old runner, state, variant))
  }

  claim every variant in 0..runner.fleet.size {
    result.has(variant) == (@view(runner, variant) != (old self).view(old runner, variant))
  }

  if @variants.is_empty() {
    self = Reach { variants: arriving, state }
    return arriving
  }

  var changed = copy arriving
  changed.remove_all(@variants)
  changed.add_all(runner.merge(Meeting { present: @variants, arriving }, edit @state, state))
  @variants.add_all(arriving)
  changed
}

// Brings `entry` up to date for these variants, and returns those that have to run the block again.
fn Node.take_changes(edit self, edit runner: Machine, variants: VariantSet) -> VariantSet {
  proved require runner.has(@entry.state) and runner.has(@arrivals.state)
  claim runner.extends(old runner) and runner.has(@entry.state) and runner.has(@arrivals.state)
  claim @context == old @context and @block == old @block and identical(@lost, old @lost)
  claim every variant: Int {
    (entered, arrived) =
      ((old @entry).view(old runner, variant), (old @arrivals).view(old runner, variant))
    @entry.view(runner, variant)
        == (if variants.has(variant) { either(entered, arrived) } else { entered })
      and @arrivals.view(runner, variant) == (if variants.has(variant) { none } else { arrived })
      and @outdated.has(variant) == ((old @outdated).has(variant) and not variants.has(variant))
  }

  claim every variant in 0..runner.fleet.size {
    result.has(variant)
      == ((variants.has(variant) and (old @outdated).has(variant))
        or @entry.view(runner, variant) != (old @entry).view(old runner, variant))
  }

  var changed = extract(edit @outdated, variants)
  arrived = extract(edit @arrivals.variants, variants)
  if not arrived.is_empty() {
    changed.add_all(@entry.add(edit runner, arrived, @arrivals.state))
  }

  changed
}

// Removes the wanted variants from the set, and returns those that it had.
fn extract(edit set: VariantSet, wanted: VariantSet) -> VariantSet {
  claim every variant: Int {
    result.has(variant) == ((old set).has(variant) and wanted.has(variant))
      and set.has(variant) == ((old set).has(variant) and not wanted.has(variant))
  }

  if wanted.has_all(set) { return replace(edit set, VariantSet.new()) }

  var found = copy set
  found.retain_all(wanted)
  set.remove_all(wanted)
  found
}

fn Node.add_edge(edit self, source: NodeId, kind: EdgeKind, variants: VariantSet) {
  claim identical(self, Node { ..old self, edges_in: @edges_in })

  var first_timers = copy variants
  for edge in @edges_in {
    if edge.source == source and edge.kind == kind { first_timers.remove_all(edge.variants) }
  }

  if not first_timers.is_empty() {
    @edges_in.push(Edge { source, kind, variants: first_timers })
  }
}

// The methods below are all of the ways in which the search changes the graph. proofs/graph.stet
// defines the terms of their claims.

pub fn Graph.node_at(edit self, place: Place, pass: Pass?) -> NodeId {
  proved require @is_whole()
  claim @is_whole() and @extends(old self) and @waits_no_more_than(old self)
  claim @node_ids.get((place, pass)) == result

  if @node_ids.get((place, pass)) is some(known) { return known }

  @nodes.push(Node {
    context: place.context,
    pass,
    block: @labels.block_at(@machine.image, place.address),
  })

  id = NodeId.at(@nodes, @nodes.size - 1)
  @node_ids[(place, pass)] = id
  proof machine.reset_is_zeros(@machine)

  prove every other: NodeId, variant: Int {
    @entry(other, variant) == (old self).entry(other, variant)
      and @arrival(other, variant) == (old self).arrival(other, variant)
  }

  id
}

pub fn Graph.add_edge(
  edit self,
  source: NodeId,
  kind: EdgeKind,
  target: Place,
  variants: VariantSet,
) {
  proved require @is_whole()
  claim @is_whole() and @extends(old self) and @waits_no_more_than(old self)

  id = @node_at(Place { ..target, context: @contexts.chain_of(target.context) }, none)
  spec placed = self
  from = @original(source)
  @nodes[id].add_edge(from, kind, variants)
  proof extends_twice(self, placed, old self)
}

pub fn Graph.arrive(edit self, id: NodeId, variants: VariantSet, state: State) {
  proved require @is_whole() and @machine.has(state)
  claim @is_whole() and @extends(old self) and identical(@node_ids, old @node_ids)
  claim every variant: Int {
    if view_if(variants, old @machine, state, variant) is some(view) { @holds(id, variant, view) }
  }

  claim every other: NodeId, variant: Int {
    if @waits(other, variant) {
      (old self).waits(other, variant) or (other == id and variants.has(variant))
    }
  }

  _ = @nodes[id].arrivals.add(edit @machine, variants, state)

  prove every other: NodeId {
    if other != id { identical(@node(other), (old self).node(other)) }
  }

  prove every other: NodeId, variant: Int {
    @entry(other, variant) == (old self).entry(other, variant)
  }

  prove every other: NodeId, variant: Int {
    @arrival(other, variant)
      == if other == id {
        either((old self).arrival(id, variant), view_if(variants, old @machine, state, variant))
      } else {
        (old self).arrival(other, variant)
      }
  }

  prove every context: Context, variant: Int {
    @return_view(context, variant) == (old self).return_view(context, variant)
  }
}

pub fn Graph.lose(edit self, id: NodeId, variants: VariantSet) {
  proved require @is_whole()
  claim @is_whole() and @extends(old self) and @waits_no_more_than(old self)
  claim every variant: Int {
    if variants.has(variant) { @is_lost(id, variant) }
  }

  @nodes[id].lost.add_all(variants)
}

// Returns those of the variants on which the callee is already known to return.
pub fn Graph.add_caller(
  edit self,
  callee: Context,
  source: NodeId,
  variants: VariantSet,
) -> VariantSet {
  require Int(source) < @nodes.size
  proved require @is_whole()
  claim @is_whole() and @extends(old self) and @waits_no_more_than(old self)
  claim every variant in 0..@machine.fleet.size {
    if variants.has(variant) {
      @calls(source, callee, variant)
        and result.has(variant) == (@return_view(callee, variant) is not none)
    }
  }

  if not @callees.has(callee) { @callees[callee] = Callee {} }
  @callees[callee].callers.get_or_insert(source, VariantSet.new()).add_all(variants)

  proof machine.reset_is_zeros(@machine)
  prove every other: Context {
    if other != callee { identical(@callees.get(other), (old @callees).get(other)) }
  }

  prove every context: Context, variant: Int {
    @return_view(context, variant) == (old self).return_view(context, variant)
  }

  prove every id: NodeId, variant: Int {
    @entry(id, variant) == (old self).entry(id, variant)
      and @arrival(id, variant) == (old self).arrival(id, variant)
  }

  var returning = copy variants
  returning.retain_all(@callees[callee].returns.variants)
  returning
}

// Returns the calls that have to be made again, to learn of this way to return.
pub fn Graph.add_return(
  edit self,
  callee: Context,
  variants: VariantSet,
  state: State,
) -> List<(NodeId, VariantSet)> {
  proved require @is_whole() and @machine.has(state)
  claim @is_whole() and @extends(old self)
  claim every variant: Int {
    if view_if(variants, old @machine, state, variant) is some(view) {
      views.has(@return_view(callee, variant), view)
    }
  }

  claim every id: NodeId, variant: Int {
    if @waits(id, variant) { (old self).waits(id, variant) or lists(result, id, variant) }
  }

  changed = @callees[callee].returns.add(edit @machine, variants, state)
  affected = @callees[callee].callers_on(changed)
  outdate(edit @nodes, affected)

  prove every other: Context {
    if other != callee { identical(@callees.get(other), (old @callees).get(other)) }
  }

  prove every id: NodeId, variant: Int {
    @entry(id, variant) == (old self).entry(id, variant)
      and @arrival(id, variant) == (old self).arrival(id, variant)
  }

  prove every context: Context, variant: Int {
    @return_view(context, variant)
      == if context == callee {
        either(
          (old self).return_view(callee, variant),
          view_if(variants, old @machine, state, variant),
        )
      } else {
        (old self).return_view(context, variant)
      }
  }

  prove every id: NodeId, variant: Int {
    @is_outdated(id, variant)
      == ((old self).is_outdated(id, variant)
        or (@node(id) is not none and lists(affected, id, variant)))
  }

  prove every id: NodeId, variant: Int {
    if (old self).calls(id, callee, variant) and not @is_outdated(id, variant) {
      @return_view(callee, variant) == (old self).return_view(callee, variant)
    }
  }

  prove every variant: Int {
    (old @machine).view(state, variant).includes((old @machine).view(state, variant))
  }

  affected
}

fn Callee.callers_on(self, variants: VariantSet) -> List<(NodeId, VariantSet)> {
  claim every id: NodeId, variant: Int {
    if variants.has(variant) and @callers.get(id) is some(entered) and entered.has(variant) {
      lists(result, id, variant)
    }
  }

  if variants.is_empty() { return [] }

  var calls = @callers.entry_list().map(entry => (entry.key, entry.value))
  for index in 0..calls.size { calls[index].1.retain_all(variants) }

  calls
}

fn outdate(edit nodes: List<Node>, calls: [(NodeId, VariantSet)]) {
  claim nodes.size == (old nodes).size
  claim every at, node in nodes {
    identical(node, Node { ..(old nodes)[at], outdated: node.outdated })
  }

  claim every at, node in nodes {
    every variant: Int {
      node.outdated.has(variant)
        == ((old nodes)[at].outdated.has(variant)
          or any call in calls { Int(call.0) == at and call.1.has(variant) })
    }
  }

  for index, (source, variants) in calls {
    invariant every at, node in nodes {
      every variant: Int {
        node.outdated.has(variant)
          == ((old nodes)[at].outdated.has(variant)
            or any done in 0..index { Int(calls[done].0) == at and calls[done].1.has(variant) })
      }
    }

    nodes[Int(source)].outdated.add_all(variants)
  }
}

// Returns the variants that have to run the node's block again. Only they can have an open path.
pub fn Graph.take_changes(edit self, id: NodeId, variants: VariantSet) -> VariantSet {
  proved require @is_whole() and @is_closed()
  claim @is_whole() and @keeps_arrivals_of(old self) and @machine.extends(old @machine)
  claim every other: NodeId, variant: Int {
    (other == id and result.has(variant)) or @is_settled(other, variant)
  }

  claim every other: NodeId, variant: Int {
    if @waits(other, variant) {
      (old self).waits(other, variant) and not (other == id and variants.has(variant))
    }
  }

  changed = @nodes[id].take_changes(edit @machine, variants)

  prove every other: NodeId, variant: Int {
    (entered, arrived) = ((old self).entry(other, variant), (old self).arrival(other, variant))
    is_taken = other == id and variants.has(variant)
    @entry(other, variant) == (if is_taken { either(entered, arrived) } else { entered })
      and @arrival(other, variant) == (if is_taken { none } else { arrived })
      and @is_outdated(other, variant) == ((old self).is_outdated(other, variant) and not is_taken)
  }

  prove every context: Context, variant: Int {
    @return_view(context, variant) == (old self).return_view(context, variant)
  }

  prove @keeps_arrivals_of(old self)
  prove every other: NodeId, variant: Int {
    (other == id and changed.has(variant)) or @is_settled(other, variant)
  } by {
    if not (other == id and changed.has(variant)) { stays_settled(self, old self, other, variant) }
  }

  changed
}

fn Graph.original(self, id: NodeId) -> NodeId {
  node = @nodes[id]
  chain = @contexts.chain_of(node.context)
  if node.pass is none and chain == node.context { return id }
  @node_ids[(Place { context: chain, address: node.block.first }, none)]
}

// Moves all that was found in each pass, and in each copy of a chain, to the originals. Then guards
// and paths describe the code as it's written. A merged state may allow ways on that no pass or
// copy takes, and that have no edge.
pub fn Graph.merge_into_originals(edit self) {
  for index in 0..@nodes.size {
    original = @original(NodeId(index))
    if Int(original) == index { continue }
    entry = replace(edit @nodes[index].entry, Reach {})
    lost = replace(edit @nodes[index].lost, VariantSet.new())
    _ = @nodes[original].entry.add(edit @machine, entry.variants, entry.state)
    @nodes[original].lost.add_all(lost)
  }

  // Each target keeps its own way to return, so that a path can name the one that it needs.
  for context in @callees.keys() {
    kept = @contexts.copy_for_target(context)
    if kept == context { continue }
    returns = replace(edit @callees[context].returns, Reach {})
    _ = @callees.get_or_insert(kept, Callee {}).returns
      .add(edit @machine, returns.variants, returns.state)
  }
}

pub fn Graph.precedes(self, first: NodeId, second: NodeId) -> Bool {
  a = @nodes[first]
  b = @nodes[second]
  if a.context == b.context {
    a.block.first < b.block.first
  } else {
    @contexts.precedes(a.context, b.context)
  }
}
