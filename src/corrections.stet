// What's changed between one search and the next.
//
// A search rests on some assumptions about each variant, such as which loops it has. Wrong ones can
// cost an approval, but can't give one. After a search, each variant gets the first correction that
// changes anything for it, and no other, since one misread loop can make others fail too. Which one
// that is depends on the variant's own search alone. The last search is one that needs none.
//
// That search comes, because corrections only lead forward:
// - Jumps are only added, detail only rises, and a variant becomes patient just once.
// - No guess at a loop's counter is tried twice by one chain of calls, and chains are limited.
// - A part is taken again only if `be_patient` or `first_counter` has dropped it.
// - `fall_back` does undo all of that. But the variant then repeats the searches by which known
//   bits approved it, and `begin_lists` leaves it alone this time.
import ./detail { Details }
import ./graph { Graph }
import ./guesses { Doubts, Guesses, Turn, outside_deep_recursion }
import ./image { Image }
import ./passes { Passes }
import ./variant_loops { VariantLoops }
import ./variants { VariantSet, both, without }
import ./verdicts { verdicts_in }

// In the order in which they're tried. All but `begin_lists` are only for a refused variant.
type Correction =
  // It took a jump through a register that changes its loops. That's no guess, so it comes first.
  | add_jumps
  // It abandoned a loop in which the way to one latch looks like an inner loop.
  | take_likely_part
  // The same, though that part stores something, as the rest of a pass would.
  | take_unlikely_part
  // A target was unknown because only some of its bits were.
  | raise_detail
  // It came to a jump or a call through a register, whose bounds are exact only with lists.
  | begin_lists
  // It abandoned a loop for its repeats, and some of those were of an uncounted loop inside.
  | be_patient
  // It abandoned a loop, or went on to further passes by two latches. One may only be a retry.
  | first_counter
  // It still abandons a loop whose counter it has guessed at, and there's another guess to make.
  | next_counter
  // The same, but there isn't.
  | give_up_counter
  // Nothing else is left to try, and known bits approved it before it had lists.
  | fall_back

pub type Assumptions {
  pub readonly loops: VariantLoops,
  pub readonly guesses: Guesses,
  pub readonly details: Details,
  pub readonly patient: VariantSet = VariantSet.new(),  // effort.stet says what that means.
}

// What a search has found. `steered` has the variants that came to a jump or a call through a
// register, and `unlisted` those whose target was unknown for want of a list.
pub data Findings {
  graph: read Graph,
  passes: read Passes,
  steered: read VariantSet,
  unlisted: read VariantSet,
}

pub fn Assumptions.new(image: Image, variant_count: Size) -> Assumptions {
  Assumptions {
    loops: VariantLoops.new(image, variant_count),
    guesses: Guesses.new(variant_count),
    details: Details.new(variant_count),
  }
}

// Returns true if any variant was corrected, and so has to be searched again.
pub fn Assumptions.revise(edit self, found: Findings) -> Bool {
  var refused = refused_in(found.graph), corrected = VariantSet.new()
  abandoned = found.passes.abandoned(found.graph)
  for correction in Correction.all {
    changed = match correction {
      :add_jumps => @loops.add_jumps(found.graph, refused)
      :take_likely_part => @guess(:take_part(:likely), abandoned, refused)
      :take_unlikely_part => @guess(:take_part(:unlikely), abandoned, refused)
      :raise_detail => @details.raise(both(copy refused, found.unlisted))
      :begin_lists => @details.begin_lists(without(copy found.steered, corrected), refused)
      :be_patient => @be_patient(both(found.passes.crowded(found.graph), refused))
      :first_counter => @first_counter(abandoned, found.passes.mixed(found.graph), refused)
      :next_counter => @guess(:next_counter, abandoned, refused)
      :give_up_counter => @guess(:give_up_counter, abandoned, refused)
      :fall_back => @fall_back(found.graph.machine.image, refused)
    }

    // These get no later correction until they've been searched again.
    refused.remove_all(changed)
    corrected.add_all(changed)
  }

  not corrected.is_empty()
}

fn refused_in(graph: Graph) -> VariantSet {
  var refused = VariantSet.new()
  for variant, verdict in verdicts_in(graph) {
    if verdict != :safe { refused.add(variant) }
  }

  refused
}

// Each of the rest returns the variants that it changes.

fn Assumptions.guess(edit self, turn: Turn, doubts: Doubts, variants: VariantSet) -> VariantSet {
  @guesses.take_turn(turn, @loops.offers(), doubts, variants)
}

fn Assumptions.be_patient(edit self, take variants: VariantSet) -> VariantSet {
  variants.remove_all(@patient)
  @patient.add_all(variants)

  // This may be all that was wrong with a loop, whose part was then taken for nothing.
  @guesses.drop_parts(_ => variants)
  variants
}

fn Assumptions.first_counter(
  edit self,
  abandoned: Doubts,
  mixed: Doubts,
  variants: VariantSet,
) -> VariantSet {
  var doubts = copy mixed
  for key, failing in abandoned { doubts.get_or_insert(key, VariantSet.new()).add_all(failing) }
  changed = @guess(:first_counter, outside_deep_recursion(doubts), variants)

  // Parts are dropped here too, but not from a loop that has counters of its own to put it right.
  offers = @loops.offers()
  @guesses.drop_parts(
    header => without(copy changed, offers.get((header, :retries(0))) else VariantSet.new())
  )

  changed
}

fn Assumptions.fall_back(edit self, image: Image, variants: VariantSet) -> VariantSet {
  falling = @details.fall_back(variants)
  if falling.is_empty() { return falling }

  @loops.forget_jumps(image, falling)
  @guesses.forget(falling)
  @patient.remove_all(falling)
  falling
}
