import random
import ./analysis
import ./assembler
import ./contexts
import ./emulator
import ./graph { Graph }
import ./image { Image }
import ./models
import ./printed { Printed }
import ./report { Report }
import ./rosters { Roster }
import ./targets { Targets }
import ./variants { Variant }
import ./verdicts { Verdict }

// A semicolon stands for a new line.
pub fn image_of(source: Str) -> Image { Image.parse(assembler.assemble(source.replace(";", "\n"))) }

// Returns the graph that guards and paths are found in.
pub fn merged_graph(image: Image, fleet: [Variant], chains: u16 = contexts.usual_chains) -> Graph {
  var found = analysis.explore(image, fleet, chains)
  found.merge_into_originals()
  found
}

pub fn report_on(source: Str, table_text: Str) -> Text {
  image = image_of(source)
  roster = Roster.new(models.parse(table_text))
  var report = Report.new(image, roster), text = ""
  report.write(piece => text.add(piece))
  text.trim_end()
}

pub fn printed_report(source: Str, table_text: Str) -> Printed {
  printed.parse(report_on(source, table_text))
}

pub fn verdicts_on(source: Str, table_text: Str) -> List<Verdict> {
  image = image_of(source)
  roster = Roster.new(models.parse(table_text))
  Report.new(image, roster).verdicts
}

pub fn targets_in(source: Str, table_text: Str) -> Text {
  image = image_of(source)
  roster = Roster.new(models.parse(table_text))
  var text = ""
  Targets.new(image, roster).write(piece => text.add(piece))
  text.trim_end()
}

// For each address, returns the list of each model that's there.
pub fn printed_targets(source: Str, table_text: Str) -> Map<Int, Map<Text, Text>> {
  printed.parse_targets(targets_in(source, table_text))
}

// Returns the addresses at which a unit would trap in a program that reads no input, if it ran on
// past each.
pub fn traps_of(words: [u32], feature_word: Int) -> List<Int> {
  var unused = random.new(0)
  emulator.run(words, feature_word, edit unused, 100_000, has_traps: false).trail
    .filter(address => emulator.lacks(feature_word, words[address]))
    .sorted()
}

// Everything that ends a line by Unicode's rules, and so may on someone's screen.
pub const line_endings: List<Text> = [
  "\n",
  "\r\n",
  "\r",
  "\u{b}",
  "\u{c}",
  "\u{85}",
  "\u{2028}",
  "\u{2029}",
]

pub const three_models = "basic:\nmiddle: mul\ntop: mul div wifi"
pub const four_models = "a:\nb: div\nc: mul\nd: mul div"

pub fn three_variants() -> List<Variant> { Roster.new(models.parse(three_models)).fleet }

// Returns the part of a real run that the analysis answers for. That's all of it, or as far as the
// first jump or call that it reports as having an unknown target on this variant.
pub fn followed_part(found: Graph, variant: Int, trail: [Int]) -> [Int] {
  unknown = found.nodes.filter(node => node.lost.has(variant)).map(node => Int(node.block.last))
  last = trail.find_where(address => unknown.has(address)) else return trail
  trail[..=last]
}
