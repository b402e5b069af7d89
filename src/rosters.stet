// Spells out the variants that a table stands for. variants.stet says how the terms fit.
part proofs/rosters

import ./features { Feature, FeatureSet }
import ./models { Model }
import ./variants { Variant }

pub type Roster {
  pub readonly models: List<Model>,
  pub readonly fleet: List<Variant>,
  // Where each model's variants are in the fleet.
  pub readonly positions: List<List<Size>>,
}
  claim @positions.size == @models.size
  claim every index, model in @models { spells_out(model, @positions[index], @fleet) }

// The variants at these positions are just the units that the model allows.
pub spec fn spells_out(model: Model, positions: [Size], fleet: [Variant]) -> Bool {
  (every position in positions {
    position < fleet.size and model.allows(fleet[position].features)
  })
    and every unit: FeatureSet {
      if model.allows(unit) {
        any position in positions { fleet[position].features == unit }
      }
    }
}

// Each variant has its model's name. A model's first has none of the marked features.
pub fn Roster.new(models: [Model]) -> Roster {
  claim identical(result.models, models)

  var fleet = List<Variant>(), positions = List<List<Size>>()
  for index, model in models {
    invariant positions.size == index
    invariant every done in 0..index { spells_out(models[done], positions[done], fleet) }

    added = mixes(model).map(features => Variant { name: model.name, features })
    positions.push(List.filled_by(added.size, offset => fleet.size + offset))
    fleet.append(added)
  }

  Roster { models, fleet, positions }
}

fn mixes(model: Model) -> List<FeatureSet> {
  claim every unit: FeatureSet { result.has(unit) == model.allows(unit) }

  var sets: List<FeatureSet> = [model.features]
  prove every unit: FeatureSet { is_mix(model, 0, unit) == (unit == model.features) } by {
    first_and_last_mixes(model, unit)
  }

  for index, feature in Feature.all {
    // The list has every mix of the marked features so far, and nothing else.
    invariant every unit: FeatureSet { sets.has(unit) == is_mix(model, index, unit) }

    spec before = sets
    if model.marked.has(feature) { sets.append(sets.map(set => set.plus(feature))) }
    prove every unit: FeatureSet { sets.has(unit) == is_mix(model, index + 1, unit) } by {
      mixes_grow(model, feature, before, unit)
    }
  }

  sets
}

// Names the models that these variants belong to, once each. The positions have to be in order.
pub fn Roster.names_of(self, positions: [Size]) -> List<Text> {
  var names = positions.map(position => @fleet[position].name)
  names.dedup()
  names
}
