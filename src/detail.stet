// How much is kept of each variant's values. Lists cost more than bits, and a counter's can take
// hundreds of passes to settle. So a variant gets them only if it comes to a target.
import ./knowledge { many_steps }
import ./variants { VariantSet, both }

// With `lists`, a number loses its list once it looks like a counter that never wraps.
table Detail | step_limit: u16 {
  bits       | 0
  lists      | many_steps
  every_list | 0xffff
}

pub type Details { levels: List<Detail>, approved_by_bits: VariantSet = VariantSet.new() }

pub fn Details.new(variant_count: Size) -> Details {
  Details { levels: List.filled(variant_count, Detail.bits) }
}

pub fn Details.step_limits(self) -> List<u16> { @levels.map(level => level.step_limit) }

// Returns the variants that keep lists.
pub fn Details.with_lists(self) -> VariantSet {
  var found = VariantSet.new()
  for variant, level in @levels {
    if level != :bits { found.add(variant) }
  }

  found
}

// Gives each of these variants the next level, and returns those for which there is one.
pub fn Details.raise(edit self, variants: VariantSet) -> VariantSet {
  var raised = VariantSet.new()
  for variant in variants.iter() {
    @levels[variant] = Detail.all.get(Int(@levels[variant]) + 1) else continue
    raised.add(variant)
  }

  raised
}

// Gives lists to those of the variants that have never had them, and returns those. Bits alone can
// know each of a loop's targets, and yet let it make too many passes.
pub fn Details.begin_lists(
  edit self,
  take variants: VariantSet,
  refused: VariantSet,
) -> VariantSet {
  variants.remove_all(@with_lists())
  variants.remove_all(@approved_by_bits)
  for variant in variants.iter() {
    if not refused.has(variant) { @approved_by_bits.add(variant) }
  }

  @raise(variants)
}

// Lists can show that a loop is counted, and so put the one around it over a limit. That mustn't
// cost an approval. Returns those of the refused variants that go back to bits.
pub fn Details.fall_back(edit self, refused: VariantSet) -> VariantSet {
  falling = both(both(@with_lists(), @approved_by_bits), refused)
  for variant in falling.iter() { @levels[variant] = :bits }
  falling
}
