fn row_of(name: Str, plain: u16, marked: u16) -> Row {
  Row { name, features: FeatureSet { word: plain }, marked: FeatureSet { word: marked } }
}

test "a row has a variant for each mix of its marked features, and one if it has no marks" {
  rows = [row_of("a", 0x0001, 0x8002), row_of("b", 0x0004, 0), row_of("c", 0, 0x0001)]
  fleet = Fleet.new(rows)
  expect fleet.variants.map(variant => "{variant.name} {variant.features.word.hex(4)}")
    == ["a 0001", "a 0003", "a 8001", "a 8003", "b 0004", "c 0000", "c 0001"]
  expect fleet.positions == [[0, 1, 2, 3], [4], [5, 6]]
}
