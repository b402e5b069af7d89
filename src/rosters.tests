fn model_of(name: Str, plain: u16, marked: u16) -> Model {
  Model { name, features: FeatureSet { word: plain }, marked: FeatureSet { word: marked } }
}

test "a model has a variant for each mix of its marked features, and one if it has no marks" {
  models = [model_of("a", 0x0001, 0x8002), model_of("b", 0x0004, 0), model_of("c", 0, 0x0001)]
  roster = Roster.new(models)
  expect roster.fleet.map(variant => "{variant.name} {variant.features.word.hex(4)}")
    == ["a 0001", "a 0003", "a 8001", "a 8003", "b 0004", "c 0000", "c 0001"]
  expect roster.positions == [[0, 1, 2, 3], [4], [5, 6]]
}
