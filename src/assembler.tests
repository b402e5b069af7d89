import ./fixtures { line_endings }
import ./image { Image }

test "what the report prints assembles to the same instruction" (instruction: Instruction) {
  expect Image.parse(assemble("{instruction}")).instruction_at(0) == instruction
}

test "labels, constants, data and comments" {
  source = "limit = 0x20\nset r1, limit  # a: b = c\n\njump r1 + end\nend:\nlast: word last"
  expect Image.parse(assemble(source)).words == [0x3010_0020, 0x0301_0002, 2]
}

fn problem_in(source: Str) -> Text {
  _ = assemble(source) catch e { return "{e}" }
  "none"
}

test "a mistake is reported with its line" {
  expect problem_in("halt\nret r1") == "line 2: 'ret' isn't an instruction with 1 operand"
  expect problem_in("features r16") == "line 1: 'r16' isn't a register"
  expect problem_in("set r1, 65536") == "line 1: '65536' isn't a 16-bit number"
  expect problem_in("jump nowhere") == "line 1: 'nowhere' isn't a number or a defined name"
  expect problem_in("has r1, panel") == "line 1: 'panel' isn't a feature"
  expect problem_in("in r1, mul, 0") == "line 1: 'mul' isn't a device"
  expect problem_in("a:\na = 1") == "line 2: 'a' is defined twice"
  expect problem_in("r1: halt") == "line 1: 'r1' can't be a name"
}

fn accepted(source: Str) -> List<u8>? {
  some(assemble(source)) catch _ { none }
}

test "however its lines end, source text means what it does with LF, or is refused" {
  rows = ["", "# start", "halt", "a: ret # done", "jump", "7"]
  chosen = [each(rows), each(rows), each(rows)]
  bytes = accepted("{chosen[0]}{each(line_endings)}{chosen[1]}{each(line_endings)}{chosen[2]}")
  expect bytes is none or bytes == accepted(chosen.join("\n"))
}
