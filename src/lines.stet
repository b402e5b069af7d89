// What a line of a table and a line of source text have in common.

pub const odd_ending = "lines have to end with LF or CR LF"

// Returns the line without its comment, or the spaces around it. Returns none if an editor may show
// it as several lines, since a comment on the first would hide the rest.
pub fn content(line: Str) -> Str? {
  if line.trim().char_list().any(char => ends_a_line(char)) { return none }
  line.cut('#').0.trim()
}

fn ends_a_line(char: Char) -> Bool { char is '\n'..='\r' | '\u{85}' | '\u{2028}' | '\u{2029}' }
