// The loops that each variant is taken to have. A search can correct them, and does so for each
// variant alone, so that one variant's runs don't shape another's loops.
import ./contexts { Calls }
import ./graph { Graph }
import ./image { Image }
import ./instructions { Address }
import ./loops { Certainty, Loop }
import ./variants { VariantSet, both, without }

pub type FleetLoops {
  pub readonly variant_count: Size,
  // Each comes with the variants that have it. Inner ones are first, in an order that doesn't
  // depend on which variants are listed.
  pub readonly loops: List<(Loop, VariantSet)> = [],
  pub readonly guesses: Guesses = Guesses {},
  // The variants that don't charge a loop for the repeats of uncounted ones inside it.
  pub readonly patient: VariantSet = VariantSet.new(),
  computed_jumps: Map<(Int, Int), VariantSet> = Map(),
}

// Some variants for each header, as it's reached by each chain of calls.
pub type HeaderVariants = Map<(Calls, Address), VariantSet>

// The variants on which an uncertain loop is taken for a real one.
pub type Guesses { parts: HeaderVariants = Map(), counters: Map<(Calls, Address), Tries> = Map() }

// The variants that have ever guessed at a loop's counter, and those that now hold each guess.
type Tries { begun: VariantSet = VariantSet.new(), holding: List<VariantSet> = [] }

// Returns the variants on which the loop is real, when it's reached by these calls.
pub fn Guesses.taking(self, uncertain: Loop, calls: Calls) -> VariantSet {
  key = (calls, uncertain.header)
  if uncertain.certainty is :retries(guess) {
    return @counters.get(key)?.holding.get(guess) else VariantSet.new()
  }

  without(@parts.get(key) else VariantSet.new(), @trying_a_counter(key))
}

fn Guesses.trying_a_counter(self, key: (Calls, Address)) -> VariantSet {
  var trying = VariantSet.new()
  tries = @counters.get(key) else return trying
  for holding in tries.holding { trying.add_all(holding) }
  trying
}

pub fn FleetLoops.new(image: Image, variant_count: Size) -> FleetLoops {
  FleetLoops { variant_count, loops: FleetLoops { variant_count }.find(image) }
}

// Makes one kind of correction for each refused variant, the surest first, since one misread loop
// can make others fail too. Returns the variants that had one to make.
pub fn FleetLoops.correct(
  edit self,
  found: Graph,
  abandoned: HeaderVariants,
  refused: VariantSet,
) -> VariantSet {
  var unchanged = copy refused
  unchanged.remove_all(@add_jumps(found, unchanged))
  unchanged.remove_all(@add_guesses(:likely, abandoned, unchanged))
  unchanged.remove_all(@add_guesses(:unlikely, abandoned, unchanged))
  without(copy refused, unchanged)
}

// Forgets all of these variants' corrections.
pub fn FleetLoops.start_over(edit self, image: Image, variants: VariantSet) {
  if variants.is_empty() { return }

  @patient.remove_all(variants)
  @forget_parts(_ => variants)
  for _, edit tries in @guesses.counters {
    tries.begun.remove_all(variants)
    for edit holding in tries.holding { holding.remove_all(variants) }
  }

  for _, edit jumping in @computed_jumps { jumping.remove_all(variants) }
  @loops = @find(image)
}

// Adds the computed jumps that these variants took, and returns those whose loops that changes.
fn FleetLoops.add_jumps(edit self, found: Graph, variants: VariantSet) -> VariantSet {
  image = found.machine.image
  for node in found.nodes {
    for edge in node.edges_in {
      from = found.nodes[edge.source].block.last
      if image.instruction_at(from) is some(:jump(target))
          and target.base != 0
          and edge.variants.has_any(variants) {
        @computed_jumps.get_or_insert((from, node.block.first), VariantSet.new())
          .add_all(both(edge.variants, variants))
      }
    }
  }

  var changed = VariantSet.new()
  if @computed_jumps.is_empty() { return changed }

  now = @find(image)
  var differences = Map<Loop, VariantSet>()
  for (listed, having) in replace(edit @loops, now) + @loops {
    differences.get_or_insert(listed, VariantSet.new()).toggle_all(having)
  }

  for _, differing in differences { changed.add_all(differing) }
  changed
}

// Where a loop was abandoned, guesses that it's really two. Returns the variants that this is new
// to.
fn FleetLoops.add_guesses(
  edit self,
  certainty: Certainty,
  abandoned: HeaderVariants,
  variants: VariantSet,
) -> VariantSet {
  var offered = Map<Address, VariantSet>(), changed = VariantSet.new()
  for (listed, having) in @loops {
    if listed.certainty == certainty {
      offered.get_or_insert(listed.header, VariantSet.new()).add_all(both(having, variants))
    }
  }

  for key, failing in abandoned {
    able = without(copy (offered.get(key.1) else continue), @guesses.trying_a_counter(key))
    for variant in both(able, failing).list() {
      if @guesses.parts.get_or_insert(key, VariantSet.new()).add(variant) { changed.add(variant) }
    }
  }

  changed
}

// Returns the variants that weren't patient already.
pub fn FleetLoops.make_patient(edit self, take variants: VariantSet) -> VariantSet {
  variants.remove_all(@patient)
  @patient.add_all(variants)
  @forget_parts(_ => variants)
  variants
}

// What's just been corrected may be all that was wrong with a loop that was then split for nothing.
fn FleetLoops.forget_parts(edit self, variants_at: fn(Address) -> VariantSet) {
  for key, edit guessing in @guesses.parts { guessing.remove_all(variants_at(key.1)) }
}

// Guesses at the counter of each loop that was abandoned or `mixed`. As with other corrections, a
// variant makes one kind at a time. Returns the variants that this changes.
pub fn FleetLoops.guess_counters(
  edit self,
  abandoned: HeaderVariants,
  mixed: HeaderVariants,
  variants: VariantSet,
) -> VariantSet {
  var offered = Map<Address, List<VariantSet>>(), changed = VariantSet.new()
  for (listed, having) in @loops {
    :retries(guess) = listed.certainty else continue
    edit able = offered.get_or_insert(listed.header, [])
    able.grow_to(guess + 1, VariantSet.new())
    able[guess].add_all(having)
  }

  var doubted = copy mixed
  for key, failing in abandoned {
    doubted.get_or_insert(key, VariantSet.new()).add_all(failing)
  }

  tangled = in_deep_recursion(doubted)
  for key, edit failing in doubted { failing.remove_all(tangled.get(key.1) else continue) }

  for turn in Turn.all {
    waiting = without(copy variants, changed)
    for key, failing in if turn == :first { doubted } else { abandoned } {
      able = offered.get(key.1) else continue
      edit tries = @guesses.counters.get_or_insert(key, Tries {})
      changed.add_all(tries.take_turn(turn, able, both(copy failing, waiting)))
    }

    // A loop that has guesses at its counter is put right by those.
    if turn == :first {
      @forget_parts(
        header => without(copy changed, offered.get(header)?.first() else VariantSet.new())
      )
    }
  }

  changed
}

// Returns the variants that reach each header by a deep chain, unless that's plainly for its many
// callers. In tangled recursion a guess seldom helps, and each search finds more chains to guess
// for.
fn in_deep_recursion(reached: HeaderVariants) -> Map<Address, VariantSet> {
  var deep = Map<Address, VariantSet>(), plain = Map<Address, VariantSet>()
  for (calls, header), variants in reached {
    edit kind = if calls.is_deep() { deep } else { plain }
    kind.get_or_insert(header, VariantSet.new()).add_all(variants)
  }

  for (calls, header), variants in reached {
    is_recursive = Set.of(calls.addresses).size < calls.addresses.size
    if is_recursive and edit plain.get(header) is some(others) { others.remove_all(variants) }
  }

  for header, edit variants in deep { variants.remove_all(plain.get(header) else continue) }
  deep
}

// A loop gets its first guess, or its next, or goes back to having none.
type Turn = first | next | undo

// `able` has the variants that have each guess to make. Returns the variants that take the turn.
fn Tries.take_turn(edit self, turn: Turn, able: [VariantSet], variants: VariantSet) -> VariantSet {
  @holding.grow_to(able.size, VariantSet.new())
  var moved = VariantSet.new()
  for variant in variants.iter() {
    held = @holding.find_where(holders => holders.has(variant))
    next = if held is some(guess) { guess + 1 } else { 0 }
    has_next = able.get(next) is some(having) and having.has(variant)
    is_due = match turn {
      :first => has_next and @begun.add(variant)
      :next => has_next and held is not none
      :undo => held is not none
    }

    if not is_due { continue }
    if held is some(guess) { @holding[guess].remove(variant) }
    if has_next { @holding[next].add(variant) }
    moved.add(variant)
  }

  moved
}

fn FleetLoops.find(self, image: Image) -> List<(Loop, VariantSet)> {
  all_jumps = @computed_jumps.keys().sorted()
  var groups = Map<List<(Int, Int)>, VariantSet>()
  for variant in 0..@variant_count {
    own = all_jumps.filter(jump => @computed_jumps[jump].has(variant))
    groups.get_or_insert(own, VariantSet.new()).add(variant)
  }

  var having = Map<Loop, VariantSet>()
  for jumps, variants in groups {
    for found in loops.find(image, jumps) {
      having.get_or_insert(found, VariantSet.new()).add_all(variants)
    }
  }

  having.into_list().sorted_by(((found, _)) => (found.size(), found.latches[0], found.header))
}
