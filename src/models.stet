// The table of models. It has a line such as "mini-600: mul relay" for each, and # starts a
// comment. A mark, as in "wifi?", says that only some units have that feature.
import unicode
import ./features { Feature, FeatureSet }
import ./lines

const max_marks = 4

// A line of the table. All of its units have `features`, and only some have each of `marked`.
pub data Model { name: Text, features: FeatureSet, marked: FeatureSet = FeatureSet { word: 0 } }

// Some unit may have just these features.
pub spec fn Model.allows(self, unit: FeatureSet) -> Bool {
  every feature: Feature {
    if @features.has(feature) {
      unit.has(feature)
    } else {
      @marked.has(feature) or not unit.has(feature)
    }
  }
}

pub type TableError =
  | no_models
  | odd_ending(line: Int)
  | malformed(line: Int)
  | unknown_feature(line: Int, name: Text)
  | misplaced_mark(line: Int, word: Text)
  | marked_and_plain(line: Int, name: Text)
  | too_many_marks(line: Int)
  | listed_twice(line: Int, name: Text)

pub TableError is Shown {
  fn text(self) -> Text {
    match self {
      :no_models => "no models are listed"
      :odd_ending(line) => "line {line}: {lines.odd_ending}"
      :malformed(line) => "line {line}: expected a model's name, a colon and its features"
      :unknown_feature(line, name) =>
        "line {line}: '{name}' isn't one of {Feature.all.map(feature => feature.name).join(" ")}"
      :misplaced_mark(line, word) =>
        "line {line}: '{word}' isn't a feature's name with one ? directly after it"
      :marked_and_plain(line, name) => "line {line}: '{name}' is listed both with and without a ?"
      :too_many_marks(line) => "line {line}: at most {max_marks} features may be marked with a ?"
      :listed_twice(line, name) => "line {line}: '{name}' is listed twice"
    }
  }
}

pub fn parse(text: Str) -> List<Model> {
  var models = List<Model>(), names = Set<Text>()
  for index, line in text.trim_prefix("\u{feff}").lines() {
    content = lines.content(line) else fail TableError.odd_ending(index + 1)
    if content.is_empty() { continue }
    model = parse_model(content, index + 1)
    if not names.add(as_seen(model.name)) { fail TableError.listed_twice(index + 1, model.name) }
    models.push(model)
  }

  if models.is_empty() { fail TableError.no_models }
  models
}

fn parse_model(content: Str, line: Int) -> Model {
  (before_colon, some(listed)) = content.cut(':') else fail TableError.malformed(line)
  name = before_colon.trim()
  if as_seen(name).is_empty() or name.char_list().any(char => char.is_unsafe_to_print()) {
    fail TableError.malformed(line)
  }

  var features = FeatureSet { word: 0 }, marked = FeatureSet { word: 0 }
  for word in listed.words() {
    feature = parse_feature(word, line)
    if word.ends_with("?") {
      marked = marked.plus(feature)
    } else {
      features = features.plus(feature)
    }

    if features.has(feature) and marked.has(feature) {
      fail TableError.marked_and_plain(line, feature.name)
    }
  }

  if marked.word.count_ones() > max_marks { fail TableError.too_many_marks(line) }
  Model { name, features, marked }
}

// Reads a feature's name, which may have a mark.
fn parse_feature(word: Str, line: Int) -> Feature {
  name = word.strip_suffix("?") else word
  if name.is_empty() or name.has('?') { fail TableError.misplaced_mark(line, word) }
  Feature.from_name(name) else fail TableError.unknown_feature(line, name)
}

// Leaves out the differences between names that a reader of the report couldn't see.
fn as_seen(name: Str) -> Text {
  visible = unicode.split_where(name, char => unicode.is_default_ignorable(char)).join("")
  unicode.nfc(unicode.words(visible).join(" "))
}
