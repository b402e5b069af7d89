// Follows every path from reset, for all of the models together, until nothing more is learned.
import ./blocks { Labels }
import ./contexts { Context, Contexts, outermost }
import ./graph { Callee, EdgeKind, Graph, Node, NodeId, Place }
import ./image { Image }
import ./instructions { Address }
import ./machine { Machine, State, at_reset }
import ./models { Model, ModelSet }
import ./worklist { Task, Worklist }

type Analysis { graph: Graph, worklist: Worklist = Worklist.new() }

pub fn explore(
  image: Image,
  fleet: [Model],
  chains_per_call: u16 = contexts.usual_chains,
) -> Graph {
  var analysis = Analysis {
    graph: Graph {
      labels: Labels.of(image),
      machine: Machine.new(image, fleet),
      contexts: Contexts.new(fleet.size, chains_per_call),
    },
  }

  reset = analysis.node_at(Place { context: outermost, address: 0 })
  analysis.arrive(reset, ModelSet.new().complement(fleet.size), at_reset)
  while analysis.worklist.next(analysis.graph.contexts) is some(task) { analysis.run(task) }
  take analysis.graph
}

fn Analysis.run(edit self, task: Task) {
  models = @graph.nodes[task.node].take_changes(edit @graph.machine, task.models)
  if models.is_empty() { return }

  node = @graph.nodes[task.node]
  context = node.context
  exits = @graph.machine.run(node.block, models, node.entry.state)
  for exit in exits {
    match exit.to {
      :jump(address) =>
        @follow(task.node, :jump, Place { context, address }, exit.models, exit.state)
      :call(address) => @call(task.node, address, exit.models, exit.state)
      :caller => @return_from(context, exit.models, exit.state)
      :unknown => @graph.nodes[task.node].lost.add_all(exit.models)
    }
  }
}

fn Analysis.call(edit self, source: NodeId, address: Address, models: ModelSet, state: State) {
  caller = @graph.nodes[source].context
  call = @graph.nodes[source].block.last
  for (context, entering) in @graph.contexts.enter(caller, call, models) {
    @follow(source, :into_call, Place { context, address }, entering, state.entering())
    @worklist.begin_call(context, entering)

    edit callee = @graph.callees.get_or_insert_by(context, () => Callee {})
    callee.callers.get_or_insert(source, ModelSet.new()).add_all(entering)

    var returning = copy entering
    returning.retain_all(callee.returns.models)
    if returning.is_empty() { continue }
    resumed = @graph.machine.resume(state, callee.returns.state)
    @follow(
      source,
      :over_call(context),
      Place { context: caller, address: call +% 1 },
      returning,
      resumed,
    )
  }
}

// The callers learn of a new way to return by making their calls again.
fn Analysis.return_from(edit self, context: Context, models: ModelSet, state: State) {
  if context == outermost { return }  // The processor halts.

  changed = @graph.callees[context].returns.add(edit @graph.machine, models, state)
  if changed.is_empty() { return }
  for source, entered in @graph.callees[context].callers {
    var affected = copy entered
    affected.retain_all(changed)
    @graph.nodes[source].outdated.add_all(affected)
    schedule(edit @worklist, @graph, source, affected)
  }
}

fn Analysis.follow(
  edit self,
  source: NodeId,
  kind: EdgeKind,
  place: Place,
  models: ModelSet,
  state: State,
) {
  target = @node_at(place)
  @graph.nodes[target].add_edge(source, kind, models)
  @arrive(target, models, state)
}

fn Analysis.arrive(edit self, id: NodeId, models: ModelSet, state: State) {
  _ = @graph.nodes[id].arrivals.add(edit @graph.machine, models, state)
  schedule(edit @worklist, @graph, id, models)
}

fn schedule(edit worklist: Worklist, graph: Graph, id: NodeId, models: ModelSet) {
  if models.is_empty() { return }
  node = graph.nodes[id]
  worklist.add(graph.contexts, node.context, Task { node: id, address: node.block.first, models })
}

fn Analysis.node_at(edit self, place: Place) -> NodeId {
  @graph.node_ids.get_or_insert_by(place, () => {
    @graph.nodes.push(Node {
      context: place.context,
      block: @graph.labels.block_at(@graph.machine.image, place.address),
    })

    NodeId.at(@graph.nodes, @graph.nodes.size - 1)
  })
}
