// Follows every path from reset, for all of the models together, until nothing more is learned.
import ./blocks { Labels }
import ./contexts { Context, Contexts, Pass, outermost }
import ./detail { Details }
import ./fleet_loops { FleetLoops }
import ./graph { EdgeKind, Graph, NodeId, Place }
import ./image { Image }
import ./instructions { Address }
import ./machine { Destination, Exit, Machine, State, at_reset }
import ./models { Model, ModelSet, both, without }
import ./passes { Move, Passes }
import ./rests { Rests }
import ./verdicts { find_sites, judge }
import ./views { View }
import ./worklist { Task, Worklist }

type Analysis {
  graph: Graph,
  passes: Passes,
  rests: Rests,
  worklist: Worklist = Worklist.new(),
  // The models that came to a jump or a call through a register, and those whose target was
  // unknown for want of a list.
  steered: ModelSet = ModelSet.new(),
  unlisted: ModelSet = ModelSet.new(),
}

// Whatever is waiting in the graph is on the worklist.
spec fn Analysis.is_on_track(self) -> Bool {
  @graph.is_whole() and every id: NodeId, model: Int {
    if @graph.waits(id, model) { @worklist.has(id, model) }
  }
}

pub fn explore(
  image: Image,
  fleet: [Model],
  chains_per_call: u16 = contexts.usual_chains,
) -> Graph {
  // The search stops only when no path is left open.
  claim result.is_finished()
  claim identical(result.machine.image, image) and identical(result.machine.fleet, fleet)

  var known = FleetLoops.new(image, fleet.size), details = Details.new(fleet.size)
  loop {
    searched = search(image, fleet, chains_per_call, known, details)
    if searched.revise(edit known, edit details).is_empty() { return take searched.graph }
  }
}

// A search can show that a refused model's loops aren't as they seemed, or that a model needs more
// detail. Makes one kind of change for each such model, and returns those to be searched again.
fn Analysis.revise(self, edit known: FleetLoops, edit details: Details) -> ModelSet {
  (abandoned, refused) = (@passes.abandoned(@graph), refused_by(@graph))
  var revised = known.correct(@graph, abandoned, refused)
  revised.add_all(details.raise(without(copy @unlisted, revised)))
  revised.add_all(details.begin_lists(without(copy @steered, revised), refused))
  revised.add_all(known.make_patient(without(both(@passes.crowded(@graph), refused), revised)))
  revised.add_all(
    known.guess_counters(abandoned, @passes.mixed(@graph), without(copy refused, revised))
  )

  falling = details.fall_back(without(refused, revised))
  known.start_over(@graph.machine.image, falling)
  revised.add_all(falling)
  revised
}

fn refused_by(found: Graph) -> ModelSet {
  var refused = ModelSet.new()
  for model, verdict in judge(find_sites(found.machine.image, found), found.machine.fleet) {
    if verdict != :safe { refused.add(model) }
  }

  refused
}

fn search(
  image: Image,
  fleet: [Model],
  chains_per_call: u16,
  known: FleetLoops,
  details: Details,
) -> Analysis {
  from image, fleet
  claim result.graph.is_finished()
  claim identical(result.graph.machine.image, image)
    and identical(result.graph.machine.fleet, fleet)

  var analysis = Analysis {
    graph: Graph {
      labels: Labels.of(image),
      machine: Machine.new(image, fleet, details.step_limits()),
      contexts: Contexts.new(fleet.size, chains_per_call),
    },
    passes: Passes.new(known),
    rests: Rests.new(image, fleet.size, details.listing()),
  }

  spec empty = analysis.graph
  proof machine.reset_is_zeros(analysis.graph.machine)
  analysis.arrive(graph.start, none, ModelSet.new().complement(fleet.size), at_reset)
  prove every id: NodeId, model: Int { analysis.graph.is_settled(id, model) } by {
    prove analysis.graph.keeps_node_of(empty, id, model)
  }

  loop {
    invariant analysis.is_on_track()
      and analysis.graph.is_closed()
      and analysis.graph.machine.extends(empty.machine)
    invariant every model in 0..fleet.size {
      analysis.graph.reaches(graph.start, model, views.at_reset())
    }

    task = analysis.worklist.next(analysis.graph.contexts) else return analysis
    analysis.run(task)
  }
}

fn Analysis.run(edit self, task: Task) {
  proved require @graph.is_whole() and @graph.is_closed()
  proved require every id: NodeId, model: Int {
    if @graph.waits(id, model) { @worklist.has(id, model) or task.has(id, model) }
  }

  claim @is_on_track() and @graph.is_closed()
  claim @graph.keeps_arrivals_of(old @graph) and @graph.machine.extends(old @graph.machine)

  @passes.charge(@graph, task.node, task.models)
  models = @graph.take_changes(task.node, task.models)
  if models.is_empty() { return }

  spec opened = @graph
  earlier_calls = @worklist.calls_in_progress()
  @leave(task.node, models)
  node = @graph.nodes[task.node]
  if @graph.machine.image.steering_register(node.block.last) is not none {
    @steered.add_all(models)
    @worklist.favor_new_targets(node.context, earlier_calls)
  }

  prove every id: NodeId, model: Int { @graph.is_settled(id, model) } by {
    if not (id == task.node and models.has(model)) {
      graph.stays_settled(@graph, opened, id, model)
    }
  }
}

// Runs the node's block, and follows each way out of it.
fn Analysis.leave(edit self, id: NodeId, models: ModelSet) {
  proved require @is_on_track()
  claim @is_on_track() and @graph.extends(old @graph)
  claim every model: Int {
    if models.has(model) { @graph.is_settled(id, model) }
  }

  block = @graph.nodes[id].block
  entered = copy @graph.nodes[id].entry.state
  exits = @graph.machine.run(block, models, entered)
  spec ran = @graph.machine
  proof graph.same_but_for_machine(@graph, old @graph)
  for index, exit in exits {
    invariant @is_on_track() and @graph.extends(old @graph) and @graph.machine.extends(ran)

    // The exits that have been taken stay followed, whatever the later ones change.
    invariant every done in 0..index {
      every model in 0..ran.fleet.size {
        if exits[done].models.has(model) {
          @graph.follows(id, model, exits[done].to, ran.view(exits[done].state, model))
        }
      }
    }

    spec before = @graph
    @take_exit(id, exit)
    proof graph.extends_twice(@graph, before, old @graph)
    prove every done in 0..index {
      every model in 0..ran.fleet.size {
        if exits[done].models.has(model) {
          @graph.follows(id, model, exits[done].to, ran.view(exits[done].state, model))
        }
      }
    } by {
      graph.stays_followed(
        @graph,
        before,
        id,
        model,
        exits[done].to,
        ran.view(exits[done].state, model),
      )
    }
  }

  prove every model: Int, to: Destination, view: View {
    if models.has(model) and @graph.may_leave(id, model, to, view) {
      @graph.follows(id, model, to, view)
    }
  } by {
    prove @graph.keeps_node_of(old @graph, id, model)
    prove ran.lists(exits, model, to, view)
  }
}

fn Analysis.take_exit(edit self, source: NodeId, exit: Exit) {
  proved require @is_on_track() and @graph.machine.has(exit.state)
  claim @is_on_track() and @graph.extends(old @graph)
  claim every model in 0..@graph.machine.fleet.size {
    if exit.models.has(model) {
      @graph.follows(source, model, exit.to, (old @graph.machine).view(exit.state, model))
    }
  }

  context = @graph.nodes[source].context
  match exit.to {
    :jump(address) => @follow(
      :jump,
      Move { source, target: Place { context, address }, state: exit.state },
      exit.models,
    )
    :call(address) => @call(source, address, exit.models, exit.state)
    :caller if context == outermost => {}  // The processor halts.
    :caller => @return_from(context, exit.models, exit.state)
    :unknown => {
      register = @graph.machine.image.steering_register(@graph.nodes[source].block.last)
        else panic("r0 is always known")
      @unlisted.add_all(@graph.machine.unlisted(exit.state, register, exit.models))
      @graph.lose(source, exit.models)
    }
  }

  prove @graph.keeps_node_of(old @graph, source, 0)
}

fn Analysis.call(edit self, source: NodeId, target: Address, models: ModelSet, state: State) {
  proved require @is_on_track() and @graph.machine.has(state)
  claim @is_on_track() and @graph.extends(old @graph)
  claim every model in 0..@graph.machine.fleet.size {
    if models.has(model) {
      any callee: Context {
        @graph.follows_call(source, model, target, (old @graph.machine).view(state, model), callee)
      }
    }
  }

  node = @graph.nodes[source]
  chosen = @graph.machine.image.steering_register(node.block.last).map(_ => target)
  entries = @graph.contexts.enter_during(node.pass, node.context, node.block.last, chosen, models)
  proof graph.same_but_for_machine(@graph, old @graph)
  for index, (callee, entering) in entries {
    invariant every done in 0..index {
      every model in 0..@graph.machine.fleet.size {
        if entries[done].1.has(model) {
          @graph.follows_call(
            source,
            model,
            target,
            (old @graph.machine).view(state, model),
            entries[done].0,
          )
        }
      }
    }

    spec before = @graph
    @enter(source, Place { context: callee, address: target }, entering, state)
    proof graph.extends_twice(@graph, before, old @graph)
  }
}

fn Analysis.enter(edit self, source: NodeId, callee: Place, models: ModelSet, state: State) {
  proved require @is_on_track() and @graph.machine.has(state) and callee.context != outermost
  claim @is_on_track() and @graph.extends(old @graph)
  claim every model in 0..@graph.machine.fleet.size {
    if models.has(model) {
      @graph.follows_call(
        source,
        model,
        callee.address,
        (old @graph.machine).view(state, model),
        callee.context,
      )
    }
  }

  resting = @rests.count(source, callee, models, @worklist.waiting_in(callee.context))
  proof machine.entering_clears_written(@graph.machine, state)
  @graph.add_edge(source, :into_call, callee, models)
  spec linked = @graph
  @arrive(callee, @graph.nodes[source].pass, models, state.entering())
  proof graph.extends_twice(@graph, linked, old @graph)
  @worklist.begin_call(callee.context, without(copy models, resting))
  @worklist.postpone(callee.context, resting)

  spec entered = @graph
  returning = @graph.add_caller(callee.context, source, models)
  spec called = @graph
  @step_over(source, callee, returning, resting, state)

  proof graph.extends_twice(@graph, called, entered)
  proof graph.extends_twice(called, entered, old @graph)
  prove every model in 0..@graph.machine.fleet.size {
    if models.has(model) {
      @graph.follows_call(
        source,
        model,
        callee.address,
        (old @graph.machine).view(state, model),
        callee.context,
      )
    }
  } by {
    prove @graph.keeps_node_of(called, source, model)
  }
}

// Carries on after the call, for the models on which the callee is known to return.
fn Analysis.step_over(
  edit self,
  source: NodeId,
  callee: Place,
  models: ModelSet,
  resting: ModelSet,
  state: State,
) {
  proved require @is_on_track() and @graph.machine.has(state)
  claim @is_on_track() and @graph.extends(old @graph)
  claim every model: Int {
    if models.has(model)
        and (old @graph).node(source) is some(node)
        and (old @graph).return_view(callee.context, model) is some(at_return) {
      @graph.reaches(
        node.after_call(),
        model,
        (old @graph.machine).view(state, model).resume(at_return),
      )
    }
  }

  if models.is_empty() { return }

  after_call = @graph.nodes[source].after_call()
  resumed = @graph.machine.resume(state, @graph.callees[callee.context].returns.state)
  proof graph.same_but_for_machine(@graph, old @graph)
  spec ready = @graph
  move = Move { source, target: after_call, state: resumed }
  kind = EdgeKind.over_call(@graph.contexts.as_written(callee.context))
  @follow(kind, move, models)
  proof graph.extends_twice(@graph, ready, old @graph)
  if not models.has_any(resting) { return }

  // A counter in one of these registers needn't wait for the callee to hand it back.
  ahead = resumed.with_registers_of(state, @rests.left_alone(callee.address))
  if ahead != resumed {
    @follow(kind, Move { ..move, state: ahead }, both(copy models, resting))
  }
}

// The callers learn of a new way to return by making their calls again.
fn Analysis.return_from(edit self, context: Context, models: ModelSet, state: State) {
  proved require @is_on_track() and @graph.machine.has(state)
  claim @is_on_track() and @graph.extends(old @graph)
  claim every model in 0..@graph.machine.fleet.size {
    if models.has(model) {
      views.has(@graph.return_view(context, model), (old @graph.machine).view(state, model))
    }
  }

  before = copy @graph.callees[context].returns
  calls = @graph.add_return(context, models, state)
  after = @graph.callees[context].returns.state
  for index, (source, affected) in calls {
    invariant every id: NodeId, model: Int {
      if (old @worklist).has(id, model)
          or any done in 0..index { calls[done].0 == id and calls[done].1.has(model) } {
        @worklist.has(id, model)
      }
    }

    schedule(edit @worklist, @graph, source, affected)
    rested = @rests.wake(source, context, affected, (asked, overlooked) => {
      var changing = without(copy asked, before.models)
      changing.add_all(@graph.machine.differ_on_return(asked, before.state, after, overlooked))
      changing
    })

    @worklist.postpone(@graph.nodes[source].context, rested)
  }
}

// Goes on within the source's context, in whichever pass each model is then in.
fn Analysis.follow(edit self, kind: EdgeKind, move: Move, models: ModelSet) {
  proved require @is_on_track() and @graph.machine.has(move.state)
  claim @is_on_track() and @graph.extends(old @graph)
  claim every model in 0..@graph.machine.fleet.size {
    if models.has(model) {
      @graph.reaches(move.target, model, (old @graph.machine).view(move.state, model))
    }
  }

  @graph.add_edge(move.source, kind, move.target, models)
  var remaining = copy models
  while not remaining.is_empty() {
    // Whichever passes are chosen, no model is left behind.
    invariant @is_on_track() and @graph.extends(old @graph)
    invariant every model in 0..@graph.machine.fleet.size {
      if models.has(model) and not remaining.has(model) {
        @graph.reaches(move.target, model, (old @graph.machine).view(move.state, model))
      }
    }

    spec before = @graph
    var group = copy remaining
    pass = @passes.after(edit @graph, move, edit group)
    proof graph.same_but_for_machine(@graph, before)
    proof graph.extends_twice(@graph, before, old @graph)
    @arrive(move.target, pass, group, move.state)
    remaining.remove_all(group)
  }
}

fn Analysis.arrive(edit self, place: Place, pass: Pass?, models: ModelSet, state: State) {
  proved require @is_on_track() and @graph.machine.has(state)
  claim @is_on_track() and @graph.extends(old @graph)
  claim every model in 0..@graph.machine.fleet.size {
    if models.has(model) {
      @graph.reaches(place, model, (old @graph.machine).view(state, model))
    }
  }

  target = @graph.node_at(place, pass)
  spec placed = @graph
  @graph.arrive(target, models, state)
  proof graph.extends_twice(@graph, placed, old @graph)
  schedule(edit @worklist, @graph, target, models)
}

fn schedule(edit worklist: Worklist, graph: Graph, id: NodeId, models: ModelSet) {
  claim every other: NodeId, model: Int {
    if (old worklist).has(other, model) or (other == id and models.has(model)) {
      worklist.has(other, model)
    }
  }

  if models.is_empty() { return }
  node = graph.nodes[id]
  worklist.add(graph.contexts, node.context, Task {
    node: id,
    pass: node.pass,
    address: node.block.first,
    models,
  })
}
