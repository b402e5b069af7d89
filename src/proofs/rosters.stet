// Why adding one marked feature at a time gives every unit that a model allows, and no other.
part of rosters

// The unit has the model's plain features, and any others are marked ones below bit `count`.
spec fn is_mix(model: Model, count: Int, unit: FeatureSet) -> Bool {
  free = if 0 <= count < 16 {
    model.marked.word & ((u16(1) << count) - 1)
  } else {
    model.marked.word
  }

  unit.word == (model.features.word | (unit.word & free))
}

proof fn first_and_last_mixes(model: Model, unit: FeatureSet) {
  claim is_mix(model, 0, unit) == (unit == model.features)
  claim is_mix(model, 16, unit) == model.allows(unit)

  (plain, marked) = (model.features, model.marked)
  prove (unit.word == (plain.word | (unit.word & marked.word))) == every bit in 0..16 {
    if (plain.word >> bit) & 1 == 1 {
      (unit.word >> bit) & 1 == 1
    } else {
      (marked.word >> bit) & 1 == 1 or (unit.word >> bit) & 1 != 1
    }
  } by bits
}

spec fn without(unit: FeatureSet, feature: Feature) -> FeatureSet {
  FeatureSet { word: unit.word & ~(u16(1) << Int(feature)) }
}

proof fn next_mix(model: Model, feature: Feature, unit: FeatureSet) {
  claim is_mix(model, Int(feature) + 1, unit)
    == (is_mix(model, Int(feature), unit)
      or (model.marked.has(feature)
        and without(unit, feature).plus(feature) == unit
        and is_mix(model, Int(feature), without(unit, feature))))
  claim if model.marked.has(feature) and is_mix(model, Int(feature), unit) {
    is_mix(model, Int(feature) + 1, unit.plus(feature))
  }
}

proof fn mixes_grow(model: Model, feature: Feature, sets: [FeatureSet], unit: FeatureSet) {
  require every other: FeatureSet { sets.has(other) == is_mix(model, Int(feature), other) }
  claim is_mix(model, Int(feature) + 1, unit)
    == (sets.has(unit)
      or (model.marked.has(feature) and any set in sets { set.plus(feature) == unit }))

  next_mix(model, feature, unit)
  prove every set in sets {
    if model.marked.has(feature) { is_mix(model, Int(feature) + 1, set.plus(feature)) }
  } by {
    next_mix(model, feature, set)
  }
}
