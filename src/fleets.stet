// Spells out the kinds of unit that a table stands for.
//
// A unit's features don't change while it runs. So a row has a variant for each mix of its marked
// features, and the analysis follows each variant as a model of its own.
import ./features { Feature, FeatureSet }
import ./models { Model, Row }

pub type Fleet {
  pub readonly rows: [Row],
  pub readonly variants: List<Model>,
  // Where each row's variants are in that list.
  pub readonly positions: List<List<Size>>,
}

// Each variant has its row's name. A row's first has none of the marked features.
pub fn Fleet.new(rows: [Row]) -> Fleet {
  var variants = List<Model>(), positions = List<List<Size>>()
  for row in rows {
    added = mixes(row).map(features => Model { name: row.name, features })
    positions.push(List.filled_by(added.size, offset => variants.size + offset))
    variants.append(added)
  }

  Fleet { rows, variants, positions }
}

fn mixes(row: Row) -> List<FeatureSet> {
  var sets: List<FeatureSet> = [row.features]
  for feature in Feature.all {
    if row.marked.has(feature) { sets.append(sets.map(set => set.plus(feature))) }
  }

  sets
}

// Names the rows that these variants belong to, once each. The positions have to be in order.
pub fn Fleet.names_of(self, positions: [Size]) -> List<Text> {
  var names = positions.map(position => @variants[position].name)
  names.dedup()
  names
}
