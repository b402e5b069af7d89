import unicode
import ./fixtures { line_endings }

test "a table has a name and a list of features on each line" {
  expect parse("\u{feff}# The fleet\r\nMini 600:\n\n pro : mul  clock div mul # rev B") == [
    Model { name: "Mini 600", features: FeatureSet { word: 0 } },
    Model { name: "pro", features: FeatureSet { word: 0x8003 } },
  ]
}

test "a model has just the features that are listed" (listed: List<Feature>) {
  model = parse("a: {listed.map(feature => feature.name).join(" ")}")[0]
  for feature in Feature.all { expect model.features.has(feature) == listed.has(feature) }
}

test "a mistyped table is refused" {
  expect parse(each("", "# nothing\n")) fails :no_models
  expect parse(each("a mul", ": mul", "a\u{1b}[2J: mul")) fails :malformed(1)
  expect parse("a:\nb: wi-fi") fails :unknown_feature(2, "wi-fi")
  expect parse("a: mul\n\na : div") fails :listed_twice(3, "a")
}

fn accepted(text: Str) -> List<Model>? {
  some(parse(text)) catch _ { none }
}

test "however its lines end, a table means what it does with LF, or is refused" {
  rows = ["", "# fleet", "a:", "b: mul", "c: div # rev B", "wifi"]
  chosen = [each(rows), each(rows), each(rows)]
  listed = accepted("{chosen[0]}{each(line_endings)}{chosen[1]}{each(line_endings)}{chosen[2]}")
  expect listed is none or listed == accepted(chosen.join("\n"))
}

test "a model that's in both of two joined files is listed twice" {
  expect parse("\u{feff}pro: mul\n\u{feff}pro:\n") fails :listed_twice(2, _)
}

test "no invisible character or odd space makes a new name, or is one by itself" {
  for code in u32(0x80)..0xe1000 {
    char = Char.of(code) else continue
    if not (char.is_space() or unicode.is_default_ignorable(char)) { continue }

    inside = if char.is_space() { "Mini{char}600" } else { "Mi{char}ni 600" }
    for twin in [inside, "{char}Mini 600", "Mini 600{char}"] {
      expect accepted("Mini 600: mul\n{twin}:") is none
    }

    expect accepted("a:\n{char}:") is none
  }
}

test "case and accents make a new name, but how an accent is typed doesn't" {
  expect parse("cafe:\nCafe:\ncaf\u{e9}:\nca fe:").size == 4
  expect parse("caf\u{e9}:\ncafe\u{301}:") fails :listed_twice(2, _)
}

test "any feature may be marked, and one that's marked twice counts once" {
  feature = each(Feature.all)
  expect parse("a: {feature.name}? {feature.name}?# rev B?") == [
    Model {
      name: "a",
      features: FeatureSet { word: 0 },
      marked: FeatureSet { word: 1 << Int(feature) },
    },
  ]
}

test "a line may have four marked features, but not five" {
  expect parse("a: mul? rot div? clock? mul? sat?\nb: fan?").map(model => model.marked.word)
    == [0x8007, 0x0400]
  expect parse("a:\nb: mul? div? clock? sat? rot?") fails :too_many_marks(2)
}

test "a mistyped mark is refused" {
  words = each(
    "?",
    "??",
    "wifi ?",
    "wifi? ?",
    "wifi??",
    "?wifi",
    "? wifi",
    "wi?fi",
    "wifi?mul",
    "wifi?mul?",
  )
  expect parse("a: wifi?\nb: {words}") fails :misplaced_mark(2, _)
}

test "a mark doesn't make a feature of what isn't one" {
  expect parse(
    "a: {each("WiFi?", "meter?", "wifi\u{ff1f}", "wifi\u{200b}?", "wifi\u{a0}?")}"
  ) fails :unknown_feature(1, _)
}

test "a feature can't be both marked and plain on one line" {
  expect parse("a: {each("wifi mul wifi?", "wifi? mul wifi")}") fails :marked_and_plain(1, "wifi")
  expect parse("a: wifi\nb: wifi?").size == 2
}

test "a ? in a name is part of the name" {
  expect parse("a?:\na:\n?:\nwifi? :").map(model => (model.name, model.marked.word))
    == [("a?", 0), ("a", 0), ("?", 0), ("wifi?", 0)]
}
