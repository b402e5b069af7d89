// The kinds of unit that the analysis follows.
import bitset { BitSet }
import ./features { FeatureSet }

// Those of a model's units that have just these features. `name` is the model's.
pub data Variant { name: Text, features: FeatureSet }

// Some of the variants, by their positions in the list that's analyzed.
pub type VariantSet = BitSet

pub fn both(take first: VariantSet, second: VariantSet) -> VariantSet {
  first.retain_all(second)
  first
}

pub fn without(take first: VariantSet, second: VariantSet) -> VariantSet {
  first.remove_all(second)
  first
}
