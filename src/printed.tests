// Reads a report back from its text, so that tests can judge just what a user sees.

pub data Printed { verdicts: List<Judged>, uses: List<Use>, problems: List<Problem> }
pub data Judged { model: Text, verdict: Text, reasons: Text }
pub data Use { address: Int, feature: Text, status: Text }

// `path` is none if it has a gap.
pub data Problem { address: Int, affects: List<Text>, model: Text, path: List<Stretch>? }
pub data Stretch { first: Int, last: Int, outcome: Text }

pub fn parse(text: Str) -> Printed {
  sections = text.trim_end().split_text("\n\n").map(section => section.lines())
  Printed {
    verdicts: sections[0][1..].map(line => parse_verdict(line)),
    uses: sections[1][1..].filter(line => line != "  none").map(line => parse_use(line)),
    problems: sections[2..].map(lines => parse_problem(lines)),
  }
}

fn cells(line: Str) -> List<Str> {
  line.split_text("  ").map(cell => cell.trim()).filter(cell => not cell.is_empty())
}

// Reads the address that the text begins with.
fn address(text: Str) -> Int {
  text[2..6].parse_digits(16) else panic("no address in {text}")
}

fn parse_verdict(line: Str) -> Judged {
  row = cells(line)
  Judged { model: row[0], verdict: row[1], reasons: row.get(2) else "" }
}

fn parse_use(line: Str) -> Use {
  row = cells(line)
  Use { address: address(row[0]), feature: row[2].trim_prefix("needs "), status: row[3] }
}

fn parse_problem(lines: [Str]) -> Problem {
  Problem {
    address: address(lines[0]),
    affects: lines[1].trim_prefix("  Affects ").split_text(", ").map(name => "{name}"),
    model: lines[2].trim_prefix("  Path from reset on ").trim_suffix(":"),
    path: if lines.any(line => line.starts_with("  ...")) {
      none
    } else {
      lines[3..].map(line => parse_stretch(line))
    },
  }
}

fn parse_stretch(line: Str) -> Stretch {
  row = cells(line)
  Stretch { first: address(row[0]), last: address(row[0][7..]), outcome: row.get(2) else "" }
}

// Reads what `targets` prints. For each address, it returns the list of each model that's there.
pub fn parse_targets(text: Str) -> Map<Int, Map<Text, Text>> {
  var lists = Map<Int, Map<Text, Text>>(), current = 0
  for line in text.lines() {
    if line.starts_with("0x") { current = address(line) }
    (names, some(list)) = line.cut(':') else continue
    for name in names.trim().split_text(", ") {
      lists.get_or_insert(current, Map())[name] = list.trim()
    }
  }

  lists
}
