// The kinds of unit that the analysis follows, and the terms that the program uses for them.
//
// A *unit* is one inverter, and its features don't change while it runs. A *model* is a line of the
// user's table. It has a *variant* for each mix of its marked features, and so just one if it has
// no marks. The *fleet* is the list of all of the models' variants, and a *roster* says which part
// of the fleet is each model's.
//
// The analysis knows only the fleet, and names a variant by its position there. report.stet and
// targets.stet use the roster to put each model's answer together from those of its variants.
import bitset { BitSet }
import ./features { FeatureSet }

// Those of a model's units that have just these features. `name` is the model's.
pub data Variant { name: Text, features: FeatureSet }

// Some of the variants, by their positions in the fleet.
pub type VariantSet = BitSet

pub fn both(take first: VariantSet, second: VariantSet) -> VariantSet {
  first.retain_all(second)
  first
}

pub fn without(take first: VariantSet, second: VariantSet) -> VariantSet {
  first.remove_all(second)
  first
}
