// Finds a path from reset to a node, for one variant.
//
// The way by which the variant first reached each node isn't always right. If a flag is set wrongly
// on one side of a branch, the path has to take that side. So a path is built backward from its
// end, and is replayed, with no merging, to see whether its tests agree with one another.
import ./graph { EdgeKind, Graph, NodeId, Reach }
import ./instructions { Address }
import ./machine { State, at_reset }
import ./variants { VariantSet }

// `from` is none at reset. `follows_gap` means that the rest of the path needs something to have
// happened first that isn't shown, such as more passes of a loop.
pub data Step { node: NodeId, from: (NodeId, EdgeKind)?, follows_gap: Bool = false }

// A call that returns is replayed too, unless it takes more blocks than this.
const blocks_per_call = 500

// Each try replays the rest of the path, so only this many calls have their other targets tried.
const calls_retargeted = 16

// Paths share most of their calls, so what each does is cached.
pub type Finder { replayed_calls: Map<Call, Outcome> = Map() }

type Call { variant: Size, target: Address, state: State }
type Outcome = returns(State) | never_returns | not_followed
type NotFollowed {}

pub fn Finder.new() -> Finder { Finder {} }

pub fn Finder.find(edit self, edit graph: Graph, variant: Size, target: NodeId) -> List<Step> {
  require graph.nodes[target].entry.variants.has(variant)

  // These run backward. The steps of `unbroken` are known to replay, and come before `settled`'s.
  var settled = List<Step>(), unbroken = List<Step>()
  var next: NodeId? = target, detoured = Set<NodeId>()

  // Strides double, so a long way takes few replays, and a nearby detour is found cheaply.
  var stride = 1
  while next is some(node) {
    way = first_way_to(graph, variant, node, stride)
    if @replays(edit graph, variant, copy unbroken + way) {
      next = way[way.size - 1].source()
      unbroken.append(way)
      stride *= 2
      continue
    }

    usable = List
      .filled_by(way.size - 1, index => index + 1)
      .partition_point(count => { @replays(edit graph, variant, copy unbroken + way[..count]) })

    unbroken.extend(way[..usable])
    blocked = way[usable]
    stride = 1

    if @retargeted(edit graph, variant, copy unbroken + [blocked], is_forced: false)
        is some(steps) {
      unbroken = steps
      next = blocked.source()
      continue
    }

    // One detour at each node shows one pass of a loop, and ensures that the search ends.
    others = if detoured.add(blocked.node) { steps_into(graph, variant, blocked.node) } else { [] }
    if others.first_where(step => @replays(edit graph, variant, copy unbroken + [step]))
        is some(detour) {
      unbroken.push(detour)
      next = detour.source()
    } else {
      // After a gap, a call still names a target that brings about what follows.
      if @retargeted(edit graph, variant, copy unbroken + [blocked], is_forced: true) is some(steps)
          and @replays(edit graph, variant, steps[..unbroken.size]) {
        unbroken = steps[..unbroken.size]
      }

      settled.append(replace(edit unbroken, []))
      settled.push(Step { ..blocked, follows_gap: true })
      next = blocked.source()
    }
  }

  (settled + unbroken).reversed()
}

fn Step.source(self) -> NodeId? { (try @from).0 }

// Returns none unless the step is over a call through a register.
pub fn Step.chosen_target(self, graph: Graph) -> Address? {
  some((_, :over_call(callee))) = @from else return none
  graph.contexts.chosen_target(callee)
}

// They're in the order in which the variant first took them.
fn steps_into(graph: Graph, variant: Size, node: NodeId) -> List<Step> {
  var steps = List<Step>()
  if Int(node) == 0 { steps.push(Step { node, from: none }) }
  for edge in graph.nodes[node].edges_in {
    if edge.variants.has(variant) { steps.push(Step { node, from: (edge.source, edge.kind) }) }
  }

  steps
}

// Runs backward, from the target toward reset.
fn first_way_to(graph: Graph, variant: Size, target: NodeId, max_steps: Int) -> List<Step> {
  var way = List<Step>(), next: NodeId? = target
  while way.size < max_steps and next is some(node) {
    step = steps_into(graph, variant, node)[0]
    way.push(step)
    next = step.source()
  }

  way
}

// Returns the steps with one call's target changed, if that makes them replay.
fn Finder.retargeted(
  edit self,
  edit graph: Graph,
  variant: Size,
  steps: [Step],
  is_forced: Bool,
) -> List<Step>? {
  var calls_left = calls_retargeted
  for index, step in reverse steps {
    if step.chosen_target(graph) is none { continue }
    choices = steps_into(graph, variant, step.node).filter(other => other.source() == step.source())
    if choices.size == 1 { continue }
    if calls_left == 0 { break }
    calls_left -= 1

    for other in choices {
      var changed = copy steps
      changed[index] = other
      if @replays(edit graph, variant, changed, is_forced) { return changed }
    }
  }

  none
}

// Returns true if the variant can take all of these steps, from the last to the first. With
// `is_forced`, a call that returns goes to its step's target, whatever its register holds.
fn Finder.replays(
  edit self,
  edit graph: Graph,
  variant: Size,
  steps: [Step],
  is_forced: Bool = false,
) -> Bool {
  only = VariantSet.of([variant])
  start = steps[steps.size - 1].source()
  var state = if start is some(node) { graph.nodes[node].entry.state } else { at_reset }
  for step in reverse steps {
    state = @replay(edit graph, variant, only, step, state, from_reset: start is none, is_forced)
      else return false
  }

  true
}

fn Finder.replay(
  edit self,
  edit graph: Graph,
  variant: Size,
  only: VariantSet,
  step: Step,
  state: State,
  from_reset: Bool,
  is_forced: Bool,
) -> State? {
  (source, kind) = step.from else return state
  address = graph.nodes[step.node].block.first
  var jumped = Reach {}  // Both sides of a branch may lead there.
  for exit in graph.machine.run(graph.nodes[source].block, only, state) {
    match (kind, exit.to) {
      (:jump, :jump(target)) if target == address => {
        _ = jumped.add(edit graph.machine, only, exit.state)
      }
      (:into_call, :call(target)) if target == address => return exit.state.entering()
      (:over_call(callee), :call(called)) => {
        target = step.chosen_target(graph) else called
        if target != called and not is_forced { continue }

        call = Call { variant, target, state: exit.state }
        outcome = @replayed_calls.get_or_insert_by(call, () => call.outcome(edit graph, only))
        return match outcome {
          :returns(resumed) => resumed
          :never_returns => none
          // What the analysis found mixes in all of the other paths to this call.
          :not_followed => graph.machine.resume(exit.state, graph.callees[callee].returns.state)
        }
      }
      // A target that's unknown from partway along may be known once the path reaches further back.
      (:jump, :unknown) if not from_reset => return exit.state
      (:into_call, :unknown) if not from_reset => return exit.state.entering()
      (:over_call(callee), :unknown) if not from_reset =>
        return graph.machine.resume(exit.state, graph.callees[callee].returns.state)
      else => {}
    }
  }

  if jumped.variants.is_empty() { none } else { jumped.state }
}

fn Call.outcome(self, edit graph: Graph, only: VariantSet) -> Outcome {
  var blocks_left = blocks_per_call
  resumed = run_call(edit graph, only, @target, @state, edit blocks_left) catch _ {
    return :not_followed
  }

  if resumed.variants.is_empty() { :never_returns } else { :returns(resumed.state) }
}

// Follows every way through a call, and merges the states in which its caller carries on.
fn run_call(
  edit graph: Graph,
  only: VariantSet,
  target: Address,
  at_call: State,
  edit blocks_left: Int,
) -> Reach {
  var resumed = Reach {}, waiting: List<(Address, State)> = [(target, at_call.entering())]
  var seen = Set<(Address, State)>()
  while waiting.pop() is some((address, state)) {
    if not seen.add((address, state)) { continue }
    if blocks_left == 0 { fail NotFollowed {} }
    blocks_left -= 1

    block = graph.labels.block_at(graph.machine.image, address)
    for exit in graph.machine.run(block, only, state) {
      match exit.to {
        :jump(next) => waiting.push((next, exit.state))
        :call(callee) => {
          inner = run_call(edit graph, only, callee, exit.state, edit blocks_left)
          if not inner.variants.is_empty() { waiting.push((block.last +% 1, inner.state)) }
        }
        :caller => {
          after = graph.machine.resume(at_call, exit.state)
          _ = resumed.add(edit graph.machine, only, after)
        }
        :unknown => fail NotFollowed {}
      }
    }
  }

  resumed
}
