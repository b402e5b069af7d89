// Finds a path from reset to a node, for one model.
//
// The way by which the model first reached each node isn't always right. If a flag is set wrongly
// on one side of a branch, the path has to take that side. So a path is built backward from its
// end, and is replayed, with no merging, to see whether its tests agree with one another.
import ./graph { EdgeKind, Graph, NodeId }
import ./machine { State, at_reset }
import ./models { ModelSet }

// `from` is none at reset. `follows_gap` means that the rest of the path needs something to have
// happened first that isn't shown, such as more passes of a loop.
pub data Step { node: NodeId, from: (NodeId, EdgeKind)?, follows_gap: Bool = false }

pub fn find(edit graph: Graph, model: Size, target: NodeId) -> List<Step> {
  // These run backward. The steps of `unbroken` are known to replay, and come before `settled`'s.
  var settled = List<Step>(), unbroken = List<Step>()
  var next: NodeId? = target, detoured = Set<NodeId>()
  while next is some(node) {
    way = first_way_to(graph, model, node)
    usable = List
      .filled_by(way.size, index => index + 1)
      .partition_point(count => { replays(edit graph, model, copy unbroken + way[..count]) })

    unbroken.extend(way[..usable])
    blocked = way.get(usable) else break

    // One detour at each node shows one pass of a loop, and ensures that the search ends.
    others = if detoured.add(blocked.node) { steps_into(graph, model, blocked.node) } else { [] }
    if others.first_where(step => replays(edit graph, model, copy unbroken + [step]))
        is some(detour) {
      unbroken.push(detour)
      next = detour.source()
    } else {
      settled.append(replace(edit unbroken, []))
      settled.push(Step { ..blocked, follows_gap: true })
      next = blocked.source()
    }
  }

  (settled + unbroken).reversed()
}

fn Step.source(self) -> NodeId? { (try @from).0 }

// They're in the order in which the model first took them.
fn steps_into(graph: Graph, model: Size, node: NodeId) -> List<Step> {
  var steps = List<Step>()
  if Int(node) == 0 { steps.push(Step { node, from: none }) }
  for edge in graph.nodes[node].edges_in {
    if edge.models.has(model) { steps.push(Step { node, from: (edge.source, edge.kind) }) }
  }

  steps
}

// Runs backward, from the target to reset.
fn first_way_to(graph: Graph, model: Size, target: NodeId) -> List<Step> {
  var way = List<Step>(), next: NodeId? = target
  while next is some(node) {
    step = steps_into(graph, model, node)[0]
    way.push(step)
    next = step.source()
  }

  way
}

// Returns true if the model can take all of these steps, from the last to the first.
fn replays(edit graph: Graph, model: Size, steps: [Step]) -> Bool {
  only = ModelSet.of([model])
  start = steps[steps.size - 1].source()
  var state = if start is some(node) { graph.nodes[node].entry.state } else { at_reset }
  for step in reverse steps {
    state = replay(edit graph, only, step, state) else return false
  }

  true
}

fn replay(edit graph: Graph, only: ModelSet, step: Step, state: State) -> State? {
  (source, kind) = step.from else return state
  address = graph.nodes[step.node].block.first
  for exit in graph.machine.run(graph.nodes[source].block, only, state) {
    match (kind, exit.to) {
      (:jump, :jump(target)) if target == address => return exit.state
      (:into_call, :call(target)) if target == address => return exit.state.entering()
      (:over_call(callee), :call(_)) =>
        return graph.machine.resume(exit.state, graph.callees[callee].returns.state)
      else => {}
    }
  }

  none
}
