import ./analysis
import ./assembler
import ./contexts
import ./graph { Graph }
import ./image { Image }
import ./models
import ./report { Report }
import ./rosters { Roster }
import ./targets { Targets }
import ./variants { Variant }

// A semicolon stands for a new line.
pub fn image_of(source: Str) -> Image { Image.parse(assembler.assemble(source.replace(";", "\n"))) }

// Returns the graph that guards and paths are found in.
pub fn merged_graph(image: Image, fleet: [Variant], chains: u16 = contexts.usual_chains) -> Graph {
  var found = analysis.explore(image, fleet, chains)
  found.merge_into_originals()
  found
}

pub fn report_on(source: Str, table_text: Str) -> Text {
  image = image_of(source)
  roster = Roster.new(models.parse(table_text))
  var report = Report.new(image, roster), text = ""
  report.write(piece => text.add(piece))
  text.trim_end()
}

pub fn targets_in(source: Str, table_text: Str) -> Text {
  image = image_of(source)
  roster = Roster.new(models.parse(table_text))
  var text = ""
  Targets.new(image, roster).write(piece => text.add(piece))
  text.trim_end()
}

// Everything that ends a line by Unicode's rules, and so may on someone's screen.
pub const line_endings: List<Text> = [
  "\n",
  "\r\n",
  "\r",
  "\u{b}",
  "\u{c}",
  "\u{85}",
  "\u{2028}",
  "\u{2029}",
]

pub fn three_variants() -> List<Variant> {
  Roster.new(models.parse("basic:\nmiddle: mul\ntop: mul div wifi")).fleet
}

// Returns the part of a real run that the analysis answers for. That's all of it, or as far as the
// first jump or call that it reports as having an unknown target on this variant.
pub fn followed_part(found: Graph, variant: Int, trail: [Int]) -> [Int] {
  unknown = found.nodes.filter(node => node.lost.has(variant)).map(node => Int(node.block.last))
  last = trail.find_where(address => unknown.has(address)) else return trail
  trail[..=last]
}
