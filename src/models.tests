import ./fixtures { line_endings }

test "a table has a name and a list of features on each line" {
  expect parse("\u{feff}# The fleet\r\nMini 600:\n\n pro : mul  clock div mul # rev B") == [
    Model { name: "Mini 600", features: FeatureSet { word: 0 } },
    Model { name: "pro", features: FeatureSet { word: 0x8003 } },
  ]
}

test "a model has just the features that are listed" (listed: List<Feature>) {
  model = parse("a: {listed.map(feature => feature.name).join(" ")}")[0]
  for feature in Feature.all { expect model.features.has(feature) == listed.has(feature) }
}

test "a mistyped table is refused" {
  expect parse(each("", "# nothing\n")) fails :no_models
  expect parse(each("a mul", ": mul", "a\u{1b}[2J: mul")) fails :malformed(1)
  expect parse("a:\nb: wi-fi") fails :unknown_feature(2, "wi-fi")
  expect parse("a: mul\n\na : div") fails :listed_twice(3, "a")
}

fn accepted(text: Str) -> List<Model>? {
  some(parse(text)) catch _ { none }
}

test "however its lines end, a table means what it does with LF, or is refused" {
  rows = ["", "# fleet", "a:", "b: mul", "c: div # rev B", "wifi"]
  chosen = [each(rows), each(rows), each(rows)]
  fleet = accepted("{chosen[0]}{each(line_endings)}{chosen[1]}{each(line_endings)}{chosen[2]}")
  expect fleet is none or fleet == accepted(chosen.join("\n"))
}

test "a model that's in both of two joined files is listed twice" {
  expect parse("\u{feff}pro: mul\n\u{feff}pro:\n") fails :listed_twice(2, _)
}
