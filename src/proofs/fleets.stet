// Why adding one marked feature at a time gives every unit that a row allows, and no other.
part of fleets

// The unit has the row's plain features, and any others are marked ones below bit `count`.
spec fn is_mix(row: Row, count: Int, unit: FeatureSet) -> Bool {
  free = if 0 <= count < 16 { row.marked.word & ((u16(1) << count) - 1) } else { row.marked.word }
  unit.word == (row.features.word | (unit.word & free))
}

proof fn first_and_last_mixes(row: Row, unit: FeatureSet) {
  claim is_mix(row, 0, unit) == (unit == row.features)
  claim is_mix(row, 16, unit) == row.allows(unit)

  (plain, marked) = (row.features, row.marked)
  prove (unit.word == (plain.word | (unit.word & marked.word))) == every bit in 0..16 {
    if (plain.word >> bit) & 1 == 1 {
      (unit.word >> bit) & 1 == 1
    } else {
      (marked.word >> bit) & 1 == 1 or (unit.word >> bit) & 1 != 1
    }
  } by bits
}

spec fn without(unit: FeatureSet, feature: Feature) -> FeatureSet {
  FeatureSet { word: unit.word & ~(u16(1) << Int(feature)) }
}

proof fn next_mix(row: Row, feature: Feature, unit: FeatureSet) {
  claim is_mix(row, Int(feature) + 1, unit)
    == (is_mix(row, Int(feature), unit)
      or (row.marked.has(feature)
        and without(unit, feature).plus(feature) == unit
        and is_mix(row, Int(feature), without(unit, feature))))
  claim if row.marked.has(feature) and is_mix(row, Int(feature), unit) {
    is_mix(row, Int(feature) + 1, unit.plus(feature))
  }
}

proof fn mixes_grow(row: Row, feature: Feature, sets: [FeatureSet], unit: FeatureSet) {
  require every other: FeatureSet { sets.has(other) == is_mix(row, Int(feature), other) }
  claim is_mix(row, Int(feature) + 1, unit)
    == (sets.has(unit)
      or (row.marked.has(feature) and any set in sets { set.plus(feature) == unit }))

  next_mix(row, feature, unit)
  prove every set in sets {
    if row.marked.has(feature) { is_mix(row, Int(feature) + 1, set.plus(feature)) }
  } by {
    next_mix(row, feature, set)
  }
}
