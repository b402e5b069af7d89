// Lets only the first few callers have something, such as a chain of their own for a call.
//
// Callers are counted for each variant, since one count for them all would let a variant use up
// another's share, and so change its verdict.
import ./contexts { Context }
import ./variants { VariantSet, both, without }

// On each variant, at most `limit` callers are granted each thing.
pub type Quota<Thing: Key + Plain> {
  pub readonly variant_count: Size,
  pub readonly limit: u16,
  granted: Map<(Thing, Context), VariantSet> = Map(),
  counts: Map<Thing, List<u16>> = Map(),
}
  claim every _, counts in @counts { counts.size == @variant_count }

pub spec fn Quota.count(self, thing: Thing, variant: Int) -> Int {
  if @counts.get(thing) is some(counts) and counts.get(variant) is some(count) { count } else { 0 }
}

pub spec fn Quota.has_granted(self, thing: Thing, caller: Context, variant: Int) -> Bool {
  @granted.get((thing, caller)) is some(variants) and variants.has(variant)
}

pub fn Quota.new(variant_count: Size, limit: u16) -> Quota<Thing> { Quota { variant_count, limit } }

// Returns those of the variants on which the caller may have the thing. Once it may, it always may.
pub fn Quota.grant(edit self, thing: Thing, caller: Context, variants: VariantSet) -> VariantSet {
  claim @variant_count == old @variant_count and @limit == old @limit
  claim every variant: Int {
    result.has(variant) == (variants.has(variant) and @has_granted(thing, caller, variant))
  }

  // What a variant is granted depends on its own history alone.
  claim every variant in 0..@variant_count {
    is_new = variants.has(variant)
      and not (old self).has_granted(thing, caller, variant)
      and (old self).count(thing, variant) < @limit
    @count(thing, variant) == (old self).count(thing, variant) + Int(is_new)
      and @has_granted(thing, caller, variant)
        == (is_new or (old self).has_granted(thing, caller, variant))
  }

  claim every other: Thing, variant: Int {
    if other != thing { @count(other, variant) == (old self).count(other, variant) }
  }

  edit granted = @granted.get_or_insert((thing, caller), VariantSet.new())
  if granted.has_all(variants) { return variants }

  edit counts = @counts.get_or_insert_by(thing, () => List.filled(@variant_count, u16(0)))
  spec before = counts
  spec earlier = granted
  asking = without(copy variants, granted).list()
  for index, variant in asking {
    invariant counts.size == before.size and every other in 0..counts.size {
      is_new = (any done in 0..index { asking[done] == other }) and before[other] < @limit
      counts[other] == before[other] + Int(is_new)
        and granted.has(other) == (is_new or earlier.has(other))
    }

    if counts[variant] < @limit {
      counts[variant] += 1
      granted.add(variant)
    }
  }

  both(copy variants, granted)
}
