// Decides which passes of a loop are analyzed apart, as if they were written out.
//
// Only following a loop can show that it's counted. So each one is followed for as long as its
// passes change some known number. If it turns out not to end, it's abandoned: its next pass is
// merged with its first, and so are all the rest.
//
// No choice that's made here can lose a path. But each has to depend on a variant's own history
// alone, or one variant could change another's verdict.
import ./contexts { Pass, Visit, VisitId }
import ./effort { Effort }
import ./flow
import ./graph { Graph, NodeId, Place }
import ./guesses { Doubts, Guesses, LoopKey }
import ./instructions { Address, Register }
import ./loops { Loop }
import ./machine { Machine, State }
import ./variant_loops { VariantLoops }
import ./variants { VariantSet, both }

// A loop that has its test at the top comes back to it once for each pass.
const max_repeats = 256

pub type Passes {
  loops: List<Loop>,
  // The loop that's repeated by a step from a latch to a header, and on which variants.
  repeated: Map<(Address, Address), List<(Size, VariantSet)>>,
  guesses: Guesses,
  // The variants that each latch has taken on to a further pass.
  advanced: Map<(VisitId, Address), VariantSet> = Map(),
  effort: Effort,
}

// A step from the end of a node to another address in the same call.
pub data Move { source: NodeId, target: Place, state: State }

pub fn Passes.new(known: VariantLoops, guesses: Guesses, patient: VariantSet) -> Passes {
  var repeated = Map<(Address, Address), List<(Size, VariantSet)>>()
  for id, (found, variants) in known.loops {
    for latch in found.latches {
      repeated.get_or_insert((latch, found.header), []).push((id, variants))
    }
  }

  Passes {
    loops: known.loops.map(entry => entry.0),
    repeated,
    guesses,
    effort: Effort.new(known.variant_count, patient),
  }
}

// Narrows `variants` to some that the move takes to the same pass, and returns that pass.
pub fn Passes.after(edit self, edit graph: Graph, move: Move, edit variants: VariantSet) -> Pass? {
  repeated = @loop_repeated(graph, move, edit variants)
  pass = @remaining(graph, move, repeated, edit variants)
  next = if repeated is some(loop_id) {
    @repeat(edit graph, move, loop_id, pass, edit variants)
  } else {
    pass
  }

  @note_ways_out(graph, move, variants)
  next
}

// Tells the effort of each inner loop that the move leaves.
fn Passes.note_ways_out(edit self, graph: Graph, move: Move, variants: VariantSet) {
  source = graph.nodes[move.source]
  var next = source.pass
  while next is some(pass)
      and graph.contexts.visit_in(source.context, pass) is some(visit)
      and visit.outer is not none {
    left = @loops[visit.loop_id]
    if not left.has(move.target.address) and left.has(source.block.last) and not pass.is_leaving {
      @effort.leave(graph.contexts, pass, source.block.last, variants)
    }

    next = visit.outer
  }
}

fn Passes.loop_repeated(self, graph: Graph, move: Move, edit variants: VariantSet) -> Size? {
  header = move.target.address
  for (loop_id, having) in try @repeated.get((graph.nodes[move.source].block.last, header)) {
    if @loops[loop_id].certainty == :certain {
      if narrow(edit variants, having) { return loop_id }
    } else {
      calls = graph.contexts.calls_to(move.target.context)
      guessing = @guesses.taking(@loops[loop_id], calls)
      if narrow(edit variants, both(guessing, having)) { return loop_id }
    }
  }

  none
}

// Returns the innermost pass that the move stays inside.
fn Passes.remaining(
  self,
  graph: Graph,
  move: Move,
  repeated: Size?,
  edit variants: VariantSet,
) -> Pass? {
  var kept: Pass? = none, next = graph.nodes[move.source].pass
  while next is some(pass) and graph.contexts.visit_in(move.target.context, pass) is some(visit) {
    is_leaving = not @loops[visit.loop_id].has(move.target.address)
    stays = if is_leaving {
      @loops[visit.loop_id].text.has(move.target.address)
        and not (repeated is some(around) and @loops[around].has(@loops[visit.loop_id].header))
        and not narrow(edit variants, @effort.costly(pass.visit))
    } else {
      not pass.is_leaving and not (repeated is some(around) and @is_around(around, visit.loop_id))
    }

    // An inner loop finishes its passes, even if the loop around it has just been abandoned.
    if not stays {
      kept = none
    } else if kept is none or repeated == visit.loop_id {
      is_abandoned = narrow(edit variants, @effort.abandoned(pass.visit))
      kept = if is_abandoned { none } else { Pass { ..pass, is_leaving } }
    }

    next = visit.outer
  }

  kept else next
}

// Returns true if both loops begin at one place, and the first holds the second.
fn Passes.is_around(self, outer: Size, inner: Size) -> Bool {
  outer > inner and @loops[outer].header == @loops[inner].header
}

fn Passes.repeat(
  edit self,
  edit graph: Graph,
  move: Move,
  loop_id: Size,
  pass: Pass?,
  edit variants: VariantSet,
) -> Pass? {
  (context, latch) = (move.target.context, graph.nodes[move.source].block.last)
  var outer = pass, repeats = u16(0)
  if pass is some(current)
      and graph.contexts.visit_in(context, current) is some(visit)
      and visit.loop_id == loop_id {
    (outer, repeats) = (visit.outer, current.repeats)
  }

  id = graph.contexts.id_of(Visit { context, outer, loop_id })
  if repeats == 0 { @effort.begin(graph.contexts, id, variants) }
  if narrow(edit variants, @effort.abandoned(id)) { return outer }

  // A latch that has never changed a known number only waits, within the same pass.
  is_stalled = narrow(edit variants, @stalled(graph, move, pass, variants))
  edit advanced = @advanced.get_or_insert((id, latch), VariantSet.new())
  if is_stalled and not narrow(edit variants, advanced) { return pass }

  advanced.add_all(variants)

  // Otherwise a main loop that counts its passes would copy the whole program 256 times.
  is_futile = narrow(edit variants, @effort.costly(id))
    and not narrow(edit variants, @nearing_end(graph, move, pass, loop_id, repeats, variants))
  if is_stalled or is_futile or repeats == max_repeats {
    @effort.abandon(graph.contexts, id, variants)
    return outer
  }

  Pass { visit: id, repeats: repeats + 1 }
}

// Call this before a node is run, to charge for it the variants that are new to it.
pub fn Passes.charge(edit self, graph: Graph, id: NodeId, variants: VariantSet) {
  node = graph.nodes[id]
  pass = node.pass else return
  if node.entry.variants.has_all(variants) { return }

  var fresh = copy variants
  fresh.remove_all(node.entry.variants)
  is_repeat = graph.contexts.visit_in(node.context, pass) is some(own)
    and @loops[own.loop_id].header == node.block.first
  @effort.charge(graph.contexts, pass, is_repeat, fresh)

  for outer in graph.contexts.enclosing(pass) {
    visit = graph.contexts.visit(outer.visit)
    if visit.context != node.context
        and @loops[visit.loop_id].has(node.block.first)
        and graph.contexts.calls_to(node.context).is_deep() {
      @effort.abandon_recursive(graph.contexts, outer.visit, fresh)
    }
  }
}

// Returns the loops with several latches that each variant has abandoned.
pub fn Passes.abandoned(self, graph: Graph) -> Doubts {
  var found = Doubts()
  for (chain, loop_id), counts in @effort.failures {
    if @loops[loop_id].latches.size == 1 or @loops[loop_id].certainty != :certain { continue }
    key = LoopKey { calls: graph.contexts.calls_to(chain), header: @loops[loop_id].header }
    edit failing = found.get_or_insert(key, VariantSet.new())
    for variant, count in counts {
      if count > 0 { failing.add(variant) }
    }
  }

  found
}

// Returns the variants on which a loop was crowded, unless it has no way out and so isn't counted.
pub fn Passes.crowded(self, graph: Graph) -> VariantSet {
  var found = VariantSet.new()
  by_loop = @effort.crowded(graph.contexts)
  if by_loop.is_empty() { return found }

  steps = flow.steps(graph.machine.image)
  for loop_id, variants in by_loop {
    if not @loops[loop_id].is_endless(steps) { found.add_all(variants) }
  }

  found
}

// Returns the loops in which two latches have taken each variant on to further passes.
pub fn Passes.mixed(self, graph: Graph) -> Doubts {
  var found = Doubts(), seen = Map<VisitId, VariantSet>()
  for (id, _), variants in @advanced {
    visit = graph.contexts.visit(id)
    repeated = @loops[visit.loop_id]
    if repeated.latches.size == 1 or repeated.certainty != :certain { continue }
    edit earlier = seen.get_or_insert(id, VariantSet.new())
    key = LoopKey { calls: graph.contexts.calls_to(visit.context), header: repeated.header }
    found.get_or_insert(key, VariantSet.new()).add_all(both(copy earlier, variants))
    earlier.add_all(variants)
  }

  found
}

// Returns the variants on which the move may bring back the state that this pass began with.
fn Passes.stalled(self, graph: Graph, move: Move, pass: Pass?, variants: VariantSet) -> VariantSet {
  id = graph.node_ids.get((move.target, pass)) else return VariantSet.new()
  began = graph.nodes[id].entry
  graph.machine.may_agree(both(variants, began.variants), began.state, move.state)
}

// Returns the variants on which some branch will end the loop in time, if the registers that it
// compares keep changing as they did in this pass.
fn Passes.nearing_end(
  self,
  graph: Graph,
  move: Move,
  pass: Pass?,
  loop_id: Size,
  repeats: u16,
  variants: VariantSet,
) -> VariantSet {
  id = graph.node_ids.get((move.target, pass)) else return VariantSet.new()
  began = graph.nodes[id].entry.state
  var nearing = VariantSet.new()
  for (condition, a, b) in @loops[loop_id].exit_tests(graph.machine.image) {
    for variant in variants.iter() {
      left = trend(graph.machine, began, move.state, a, variant) else continue
      right = trend(graph.machine, began, move.state, b, variant) else continue
      for ahead in 0..=max_repeats + 1 - repeats {
        if condition.holds(left.after(ahead), right.after(ahead))
            != condition.holds(left.first, right.first) {
          nearing.add(variant)
        }
      }
    }
  }

  nearing
}

type Trend { first: u16, step: u16 }

fn Trend.after(self, passes: u16) -> u16 { @first +% passes *% @step }

fn trend(runner: Machine, before: State, after: State, register: Register, variant: Int) -> Trend? {
  first = try runner.number_in(before, register, variant)
  Trend { first, step: (try runner.number_in(after, register, variant)) -% first }
}

// If any of the variants are in the set, keeps just those and returns true.
fn narrow(edit variants: VariantSet, set: VariantSet) -> Bool {
  if not variants.has_any(set) { return false }
  variants.retain_all(set)
  true
}
