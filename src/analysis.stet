// Follows every path from reset, for all of the variants together, until nothing more is learned.
import ./blocks { Labels }
import ./contexts { Context, Contexts, Pass, outermost }
import ./corrections { Assumptions, Findings }
import ./graph { EdgeKind, Graph, NodeId, Place }
import ./image { Image }
import ./instructions { Address }
import ./machine { Destination, Exit, Machine, State, at_reset }
import ./passes { Move, Passes }
import ./rests { Rests }
import ./variants { Variant, VariantSet, both, without }
import ./views { View }
import ./worklist { Task, Worklist }

type Analysis {
  graph: Graph,
  passes: Passes,
  rests: Rests,
  worklist: Worklist = Worklist.new(),
  // `Findings` says what these are.
  steered: VariantSet = VariantSet.new(),
  unlisted: VariantSet = VariantSet.new(),
}

// Whatever is waiting in the graph is on the worklist.
spec fn Analysis.is_on_track(self) -> Bool {
  @graph.is_whole() and every id: NodeId, variant: Int {
    if @graph.waits(id, variant) { @worklist.has(id, variant) }
  }
}

pub fn explore(
  image: Image,
  fleet: [Variant],
  chains_per_call: u16 = contexts.usual_chains,
) -> Graph {
  // The search stops only when no path is left open.
  claim result.is_finished()
  claim identical(result.machine.image, image) and identical(result.machine.fleet, fleet)

  // corrections.stet says why this ends.
  var assumed = Assumptions.new(image, fleet.size)
  loop {
    searched = search(image, fleet, chains_per_call, assumed)
    if not assumed.revise(searched.findings()) { return take searched.graph }
  }
}

fn Analysis.findings(self) -> Findings {
  Findings { graph: @graph, passes: @passes, steered: @steered, unlisted: @unlisted }
}

fn search(image: Image, fleet: [Variant], chains_per_call: u16, assumed: Assumptions) -> Analysis {
  from image, fleet
  claim result.graph.is_finished()
  claim identical(result.graph.machine.image, image)
    and identical(result.graph.machine.fleet, fleet)

  var analysis = Analysis {
    graph: Graph {
      labels: Labels.of(image),
      machine: Machine.new(image, fleet, assumed.details.step_limits()),
      contexts: Contexts.new(fleet.size, chains_per_call),
    },
    passes: Passes.new(assumed.loops, assumed.guesses, assumed.patient),
    rests: Rests.new(image, fleet.size, assumed.details.with_lists()),
  }

  spec empty = analysis.graph
  proof machine.reset_is_zeros(analysis.graph.machine)
  analysis.arrive(graph.start, none, VariantSet.new().complement(fleet.size), at_reset)
  prove every id: NodeId, variant: Int { analysis.graph.is_settled(id, variant) } by {
    prove analysis.graph.keeps_node_of(empty, id, variant)
  }

  loop {
    invariant analysis.is_on_track()
      and analysis.graph.is_closed()
      and analysis.graph.machine.extends(empty.machine)
    invariant every variant in 0..fleet.size {
      analysis.graph.reaches(graph.start, variant, views.at_reset())
    }

    task = analysis.worklist.next(analysis.graph.contexts) else return analysis
    analysis.run(task)
  }
}

fn Analysis.run(edit self, task: Task) {
  proved require @graph.is_whole() and @graph.is_closed()
  proved require every id: NodeId, variant: Int {
    if @graph.waits(id, variant) { @worklist.has(id, variant) or task.has(id, variant) }
  }

  claim @is_on_track() and @graph.is_closed()
  claim @graph.keeps_arrivals_of(old @graph) and @graph.machine.extends(old @graph.machine)

  @passes.charge(@graph, task.node, task.variants)
  variants = @graph.take_changes(task.node, task.variants)
  if variants.is_empty() { return }

  spec opened = @graph
  earlier_calls = @worklist.calls_in_progress()
  @leave(task.node, variants)
  node = @graph.nodes[task.node]
  if @graph.machine.image.steering_register(node.block.last) is not none {
    @steered.add_all(variants)
    @worklist.favor_new_targets(node.context, earlier_calls)
  }

  prove every id: NodeId, variant: Int { @graph.is_settled(id, variant) } by {
    if not (id == task.node and variants.has(variant)) {
      graph.stays_settled(@graph, opened, id, variant)
    }
  }
}

// Runs the node's block, and follows each way out of it.
fn Analysis.leave(edit self, id: NodeId, variants: VariantSet) {
  proved require @is_on_track()
  claim @is_on_track() and @graph.extends(old @graph)
  claim every variant: Int {
    if variants.has(variant) { @graph.is_settled(id, variant) }
  }

  block = @graph.nodes[id].block
  entered = copy @graph.nodes[id].entry.state
  exits = @graph.machine.run(block, variants, entered)
  spec ran = @graph.machine
  proof graph.same_but_for_machine(@graph, old @graph)
  for index, exit in exits {
    invariant @is_on_track() and @graph.extends(old @graph) and @graph.machine.extends(ran)

    // The exits that have been taken stay followed, whatever the later ones change.
    invariant every done in 0..index {
      every variant in 0..ran.fleet.size {
        if exits[done].variants.has(variant) {
          @graph.follows(id, variant, exits[done].to, ran.view(exits[done].state, variant))
        }
      }
    }

    spec before = @graph
    @take_exit(id, exit)
    proof graph.extends_twice(@graph, before, old @graph)
    prove every done in 0..index {
      every variant in 0..ran.fleet.size {
        if exits[done].variants.has(variant) {
          @graph.follows(id, variant, exits[done].to, ran.view(exits[done].state, variant))
        }
      }
    } by {
      graph.stays_followed(
        @graph,
        before,
        id,
        variant,
        exits[done].to,
        ran.view(exits[done].state, variant),
      )
    }
  }

  prove every variant: Int, to: Destination, view: View {
    if variants.has(variant) and @graph.may_leave(id, variant, to, view) {
      @graph.follows(id, variant, to, view)
    }
  } by {
    prove @graph.keeps_node_of(old @graph, id, variant)
    prove ran.lists(exits, variant, to, view)
  }
}

fn Analysis.take_exit(edit self, source: NodeId, exit: Exit) {
  proved require @is_on_track() and @graph.machine.has(exit.state)
  claim @is_on_track() and @graph.extends(old @graph)
  claim every variant in 0..@graph.machine.fleet.size {
    if exit.variants.has(variant) {
      @graph.follows(source, variant, exit.to, (old @graph.machine).view(exit.state, variant))
    }
  }

  context = @graph.nodes[source].context
  match exit.to {
    :jump(address) => @follow(
      :jump,
      Move { source, target: Place { context, address }, state: exit.state },
      exit.variants,
    )
    :call(address) => @call(source, address, exit.variants, exit.state)
    :caller if context == outermost => {}  // The processor halts.
    :caller => @return_from(context, exit.variants, exit.state)
    :unknown => {
      register = @graph.machine.image.steering_register(@graph.nodes[source].block.last)
        else panic("r0 is always known")
      @unlisted.add_all(@graph.machine.unlisted(exit.state, register, exit.variants))
      @graph.lose(source, exit.variants)
    }
  }

  prove @graph.keeps_node_of(old @graph, source, 0)
}

fn Analysis.call(edit self, source: NodeId, target: Address, variants: VariantSet, state: State) {
  proved require @is_on_track() and @graph.machine.has(state)
  claim @is_on_track() and @graph.extends(old @graph)
  claim every variant in 0..@graph.machine.fleet.size {
    if variants.has(variant) {
      any callee: Context {
        @graph.follows_call(
          source,
          variant,
          target,
          (old @graph.machine).view(state, variant),
          callee,
        )
      }
    }
  }

  node = @graph.nodes[source]
  chosen = @graph.machine.image.steering_register(node.block.last).map(_ => target)
  entries = @graph.contexts.enter_copies(node.pass, node.context, node.block.last, chosen, variants)
  proof graph.same_but_for_machine(@graph, old @graph)
  for index, (callee, entering) in entries {
    invariant every done in 0..index {
      every variant in 0..@graph.machine.fleet.size {
        if entries[done].1.has(variant) {
          @graph.follows_call(
            source,
            variant,
            target,
            (old @graph.machine).view(state, variant),
            entries[done].0,
          )
        }
      }
    }

    spec before = @graph
    @enter(source, Place { context: callee, address: target }, entering, state)
    proof graph.extends_twice(@graph, before, old @graph)
  }
}

fn Analysis.enter(edit self, source: NodeId, callee: Place, variants: VariantSet, state: State) {
  proved require @is_on_track() and @graph.machine.has(state) and callee.context != outermost
  claim @is_on_track() and @graph.extends(old @graph)
  claim every variant in 0..@graph.machine.fleet.size {
    if variants.has(variant) {
      @graph.follows_call(
        source,
        variant,
        callee.address,
        (old @graph.machine).view(state, variant),
        callee.context,
      )
    }
  }

  resting = @rests.count(source, callee, variants, @worklist.waiting_in(callee.context))
  proof machine.entering_clears_written(@graph.machine, state)
  @graph.add_edge(source, :into_call, callee, variants)
  spec linked = @graph
  @arrive(callee, @graph.nodes[source].pass, variants, state.entering())
  proof graph.extends_twice(@graph, linked, old @graph)
  @worklist.begin_call(callee.context, without(copy variants, resting))
  @worklist.postpone(callee.context, resting)

  spec entered = @graph
  returning = @graph.add_caller(callee.context, source, variants)
  spec called = @graph
  @step_over(source, callee, returning, resting, state)

  proof graph.extends_twice(@graph, called, entered)
  proof graph.extends_twice(called, entered, old @graph)
  prove every variant in 0..@graph.machine.fleet.size {
    if variants.has(variant) {
      @graph.follows_call(
        source,
        variant,
        callee.address,
        (old @graph.machine).view(state, variant),
        callee.context,
      )
    }
  } by {
    prove @graph.keeps_node_of(called, source, variant)
  }
}

// Carries on after the call, for the variants on which the callee is known to return.
fn Analysis.step_over(
  edit self,
  source: NodeId,
  callee: Place,
  variants: VariantSet,
  resting: VariantSet,
  state: State,
) {
  proved require @is_on_track() and @graph.machine.has(state)
  claim @is_on_track() and @graph.extends(old @graph)
  claim every variant: Int {
    if variants.has(variant)
        and (old @graph).node(source) is some(node)
        and (old @graph).return_view(callee.context, variant) is some(at_return) {
      @graph.reaches(
        node.after_call(),
        variant,
        (old @graph.machine).view(state, variant).resume(at_return),
      )
    }
  }

  if variants.is_empty() { return }

  after_call = @graph.nodes[source].after_call()
  kind = EdgeKind.over_call(@graph.contexts.copy_for_target(callee.context))
  resumed = @graph.machine.resume(state, @graph.callees[callee.context].returns.state)
  proof graph.same_but_for_machine(@graph, old @graph)
  spec ready = @graph
  move = Move { source, target: after_call, state: resumed }
  @follow(kind, move, variants)
  proof graph.extends_twice(@graph, ready, old @graph)
  if not variants.has_any(resting) { return }

  // A counter in one of these registers needn't wait for the callee to hand it back.
  ahead = resumed.with_registers_of(state, @rests.left_alone(callee.address))
  if ahead != resumed {
    @follow(kind, Move { ..move, state: ahead }, both(copy variants, resting))
  }
}

// The callers learn of a new way to return by making their calls again.
fn Analysis.return_from(edit self, context: Context, variants: VariantSet, state: State) {
  proved require @is_on_track() and @graph.machine.has(state)
  claim @is_on_track() and @graph.extends(old @graph)
  claim every variant in 0..@graph.machine.fleet.size {
    if variants.has(variant) {
      views.has(@graph.return_view(context, variant), (old @graph.machine).view(state, variant))
    }
  }

  before = copy @graph.callees[context].returns
  calls = @graph.add_return(context, variants, state)
  after = @graph.callees[context].returns.state
  for index, (source, affected) in calls {
    invariant every id: NodeId, variant: Int {
      if (old @worklist).has(id, variant)
          or any done in 0..index { calls[done].0 == id and calls[done].1.has(variant) } {
        @worklist.has(id, variant)
      }
    }

    schedule(edit @worklist, @graph, source, affected)
    rested = @rests.wake(source, context, affected, (asked, overlooked) => {
      var changing = without(copy asked, before.variants)
      changing.add_all(@graph.machine.differ_on_return(asked, before.state, after, overlooked))
      changing
    })

    @worklist.postpone(@graph.nodes[source].context, rested)
  }
}

// Goes on within the source's context, in whichever pass each variant is then in.
fn Analysis.follow(edit self, kind: EdgeKind, move: Move, variants: VariantSet) {
  proved require @is_on_track() and @graph.machine.has(move.state)
  claim @is_on_track() and @graph.extends(old @graph)
  claim every variant in 0..@graph.machine.fleet.size {
    if variants.has(variant) {
      @graph.reaches(move.target, variant, (old @graph.machine).view(move.state, variant))
    }
  }

  @graph.add_edge(move.source, kind, move.target, variants)
  var remaining = copy variants
  while not remaining.is_empty() {
    // Whichever passes are chosen, no variant is left behind.
    invariant @is_on_track() and @graph.extends(old @graph)
    invariant every variant in 0..@graph.machine.fleet.size {
      if variants.has(variant) and not remaining.has(variant) {
        @graph.reaches(move.target, variant, (old @graph.machine).view(move.state, variant))
      }
    }

    spec before = @graph
    var group = copy remaining
    pass = @passes.after(edit @graph, move, edit group)
    proof graph.same_but_for_machine(@graph, before)
    proof graph.extends_twice(@graph, before, old @graph)
    @arrive(move.target, pass, group, move.state)
    remaining.remove_all(group)
  }
}

fn Analysis.arrive(edit self, place: Place, pass: Pass?, variants: VariantSet, state: State) {
  proved require @is_on_track() and @graph.machine.has(state)
  claim @is_on_track() and @graph.extends(old @graph)
  claim every variant in 0..@graph.machine.fleet.size {
    if variants.has(variant) {
      @graph.reaches(place, variant, (old @graph.machine).view(state, variant))
    }
  }

  target = @graph.node_at(place, pass)
  spec placed = @graph
  @graph.arrive(target, variants, state)
  proof graph.extends_twice(@graph, placed, old @graph)
  schedule(edit @worklist, @graph, target, variants)
}

fn schedule(edit worklist: Worklist, graph: Graph, id: NodeId, variants: VariantSet) {
  claim every other: NodeId, variant: Int {
    if (old worklist).has(other, variant) or (other == id and variants.has(variant)) {
      worklist.has(other, variant)
    }
  }

  if variants.is_empty() { return }
  node = graph.nodes[id]
  worklist.add(graph.contexts, node.context, Task {
    node: id,
    pass: node.pass,
    address: node.block.first,
    variants,
  })
}
