// Tells whether an inner loop is counted, by how it's left.
//
// A count ends a loop by a way that no earlier pass could take. So a loop is taken to be uncounted
// if its latest way out is one by which an earlier pass has left too.
import ./contexts { Pass, VisitId }
import ./instructions { Address }
import ./variants { VariantSet, both }

pub type Endings {
  pub readonly by_visit: Map<VisitId, Ending> = Map(),
  // The variants on which each loop was uncounted, on whichever visit last left it.
  last_uncounted: Map<Size, VariantSet> = Map(),
}

pub type Ending {
  pub readonly uncounted: VariantSet = VariantSet.new(),
  ways_out: List<WayOut> = [],
}

// The variants that first left a loop from this address after this many repeats.
type WayOut { source: Address, repeats: u16, variants: VariantSet }

pub fn Endings.new() -> Endings { Endings {} }

// Notes that the variants leave a pass of the loop. Returns those on which it's now uncounted.
pub fn Endings.note(
  edit self,
  loop_id: Size,
  pass: Pass,
  source: Address,
  variants: VariantSet,
) -> VariantSet {
  edit ending = @by_visit.get_or_insert(pass.visit, Ending {})
  var first_timers = copy variants, uncounted = VariantSet.new()
  for way in ending.ways_out {
    if way.source != source { continue }
    first_timers.remove_all(way.variants)
    if way.repeats < pass.repeats { uncounted.add_all(both(copy variants, way.variants)) }
  }

  if not first_timers.is_empty() {
    ending.ways_out.push(WayOut { source, repeats: pass.repeats, variants: first_timers })
  }

  ending.uncounted.remove_all(variants)
  ending.uncounted.add_all(uncounted)
  edit last = @last_uncounted.get_or_insert(loop_id, VariantSet.new())
  last.remove_all(variants)
  last.add_all(uncounted)
  uncounted
}

pub fn Endings.was_uncounted(self, loop_id: Size, variant: Size) -> Bool {
  @last_uncounted.get(loop_id) is some(variants) and variants.has(variant)
}
