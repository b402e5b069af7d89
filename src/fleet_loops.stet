// The loops that each variant is taken to have. A search can correct them, and does so for each
// variant alone, so that one variant's runs don't shape another's loops.
import ./graph { Graph }
import ./guesses { Doubts, Guesses, Offers, Turn, outside_deep_recursion }
import ./image { Image }
import ./loops { Loop }
import ./variants { VariantSet, both, without }

pub type FleetLoops {
  pub readonly variant_count: Size,
  // Each comes with the variants that have it. Inner ones are first, in an order that doesn't
  // depend on which variants are listed.
  pub readonly loops: List<(Loop, VariantSet)> = [],
  pub readonly guesses: Guesses,
  // The variants that don't charge a loop for the repeats of uncounted ones inside it.
  pub readonly patient: VariantSet = VariantSet.new(),
  computed_jumps: Map<(Int, Int), VariantSet> = Map(),
}

pub fn FleetLoops.new(image: Image, variant_count: Size) -> FleetLoops {
  blank = FleetLoops { variant_count, guesses: Guesses.new(variant_count) }
  FleetLoops { ..blank, loops: blank.find(image) }
}

// Makes one kind of correction for each refused variant, the surest first, since one misread loop
// can make others fail too. Returns the variants that had one to make.
pub fn FleetLoops.correct(
  edit self,
  found: Graph,
  abandoned: Doubts,
  refused: VariantSet,
) -> VariantSet {
  var unchanged = copy refused
  unchanged.remove_all(@add_jumps(found, unchanged))
  unchanged.remove_all(@guesses.take_turn(:take_part(:likely), @offers(), abandoned, unchanged))
  unchanged.remove_all(@guesses.take_turn(:take_part(:unlikely), @offers(), abandoned, unchanged))
  without(copy refused, unchanged)
}

// Forgets all of these variants' corrections.
pub fn FleetLoops.start_over(edit self, image: Image, variants: VariantSet) {
  if variants.is_empty() { return }

  @patient.remove_all(variants)
  @guesses.forget(variants)
  for _, edit jumping in @computed_jumps { jumping.remove_all(variants) }
  @loops = @find(image)
}

// Adds the computed jumps that these variants took, and returns those whose loops that changes.
fn FleetLoops.add_jumps(edit self, found: Graph, variants: VariantSet) -> VariantSet {
  image = found.machine.image
  for node in found.nodes {
    for edge in node.edges_in {
      from = found.nodes[edge.source].block.last
      if image.instruction_at(from) is some(:jump(target))
          and target.base != 0
          and edge.variants.has_any(variants) {
        @computed_jumps.get_or_insert((from, node.block.first), VariantSet.new())
          .add_all(both(edge.variants, variants))
      }
    }
  }

  var changed = VariantSet.new()
  if @computed_jumps.is_empty() { return changed }

  now = @find(image)
  var differences = Map<Loop, VariantSet>()
  for (listed, having) in replace(edit @loops, now) + @loops {
    differences.get_or_insert(listed, VariantSet.new()).toggle_all(having)
  }

  for _, differing in differences { changed.add_all(differing) }
  changed
}

// Returns the variants that weren't patient already.
pub fn FleetLoops.make_patient(edit self, take variants: VariantSet) -> VariantSet {
  variants.remove_all(@patient)
  @patient.add_all(variants)
  @guesses.drop_parts(_ => variants)
  variants
}

// Guesses at the counter of each loop that was abandoned or `mixed`. As with other corrections, a
// variant makes one kind at a time. Returns the variants that this changes.
pub fn FleetLoops.guess_counters(
  edit self,
  abandoned: Doubts,
  mixed: Doubts,
  variants: VariantSet,
) -> VariantSet {
  var doubts = copy mixed
  for key, failing in abandoned { doubts.get_or_insert(key, VariantSet.new()).add_all(failing) }

  offers = @offers()
  var changed = @guesses.take_turn(:first_counter, offers, outside_deep_recursion(doubts), variants)
  @guesses.drop_parts(
    header => without(copy changed, offers.get((header, :retries(0))) else VariantSet.new())
  )

  for turn in [Turn.next_counter, Turn.give_up_counter] {
    changed.add_all(@guesses.take_turn(turn, offers, abandoned, without(copy variants, changed)))
  }

  changed
}

fn FleetLoops.offers(self) -> Offers {
  var offers = Offers()
  for (listed, having) in @loops {
    if listed.certainty == :certain { continue }
    offers.get_or_insert((listed.header, listed.certainty), VariantSet.new()).add_all(having)
  }

  offers
}

fn FleetLoops.find(self, image: Image) -> List<(Loop, VariantSet)> {
  all_jumps = @computed_jumps.keys().sorted()
  var groups = Map<List<(Int, Int)>, VariantSet>()
  for variant in 0..@variant_count {
    own = all_jumps.filter(jump => @computed_jumps[jump].has(variant))
    groups.get_or_insert(own, VariantSet.new()).add(variant)
  }

  var having = Map<Loop, VariantSet>()
  for jumps, variants in groups {
    for found in loops.find(image, jumps) {
      having.get_or_insert(found, VariantSet.new()).add_all(variants)
    }
  }

  having.into_list().sorted_by(((found, _)) => (found.size(), found.latches[0], found.header))
}
