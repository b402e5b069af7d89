// Spells out the kinds of unit that a table stands for.
//
// A unit's features don't change while it runs. So a row has a variant for each mix of its marked
// features.
part proofs/fleets

import ./features { Feature, FeatureSet }
import ./models { Row }
import ./variants { Variant }

pub type Fleet {
  pub readonly rows: [Row],
  pub readonly variants: List<Variant>,
  // Where each row's variants are in that list.
  pub readonly positions: List<List<Size>>,
}
  claim @positions.size == @rows.size
  claim every index, row in @rows { spells_out(row, @positions[index], @variants) }

// The variants at these positions are just the units that the row allows.
pub spec fn spells_out(row: Row, positions: [Size], variants: [Variant]) -> Bool {
  (every position in positions {
    position < variants.size and row.allows(variants[position].features)
  })
    and every unit: FeatureSet {
      if row.allows(unit) {
        any position in positions { variants[position].features == unit }
      }
    }
}

// Each variant has its row's name. A row's first has none of the marked features.
pub fn Fleet.new(rows: [Row]) -> Fleet {
  claim identical(result.rows, rows)

  var variants = List<Variant>(), positions = List<List<Size>>()
  for index, row in rows {
    invariant positions.size == index
    invariant every done in 0..index { spells_out(rows[done], positions[done], variants) }

    added = mixes(row).map(features => Variant { name: row.name, features })
    positions.push(List.filled_by(added.size, offset => variants.size + offset))
    variants.append(added)
  }

  Fleet { rows, variants, positions }
}

fn mixes(row: Row) -> List<FeatureSet> {
  claim every unit: FeatureSet { result.has(unit) == row.allows(unit) }

  var sets: List<FeatureSet> = [row.features]
  prove every unit: FeatureSet { is_mix(row, 0, unit) == (unit == row.features) } by {
    first_and_last_mixes(row, unit)
  }

  for index, feature in Feature.all {
    // The list has every mix of the marked features so far, and nothing else.
    invariant every unit: FeatureSet { sets.has(unit) == is_mix(row, index, unit) }

    spec before = sets
    if row.marked.has(feature) { sets.append(sets.map(set => set.plus(feature))) }
    prove every unit: FeatureSet { sets.has(unit) == is_mix(row, index + 1, unit) } by {
      mixes_grow(row, feature, before, unit)
    }
  }

  sets
}

// Names the rows that these variants belong to, once each. The positions have to be in order.
pub fn Fleet.names_of(self, positions: [Size]) -> List<Text> {
  var names = positions.map(position => @variants[position].name)
  names.dedup()
  names
}
