// Random firmware whose main loop picks a handler by a table, in each way that LIMITS.md lists.
// Models with div have more handlers, which use it. Each program's targets are known as it's made.
import random { Rng }
import ./random_firmware

// `basic` has the targets of a model without div, and `full` those of one with it, in order.
pub data Firmware { source: Text, basic: List<Int>, full: List<Int> }

const handler_size = 4

pub fn draw(edit rng: Rng) -> Firmware {
  size = if rng.chance(0.05) { 255 + rng.below(2) } else { 2 + rng.below(12) }
  var fewer = 1 + rng.below(size)
  (index, mask) = draw_index(edit rng, size, fewer)
  count = mask?.0 else size
  fewer = mask?.1 else fewer

  // Handlers begin at address 1. A row has them in order, and has no empty slots.
  is_row = rng.chance(0.2)
  var slots = List.filled_by(count, slot => 1 + slot * handler_size)
  if not is_row {
    rng.shuffle(edit slots)
    if rng.chance(0.5) { slots[1 + rng.below(count - 1)] = 0 }
  }

  is_call = rng.chance(0.7)
  var source = "jump start;"
  for place in 0..count {
    is_extra = slots[fewer..].has(1 + place * handler_size)
    source.add("load r3, 0x100; beq r3, r0, lacks{place}; mul r3, r3, 3; lacks{place}:")
    source.add(if is_extra { "jump extra;" } else { "jump done;" })
  }

  (setup, lookup, words) = draw_table(edit rng, slots, is_row)
  source.add("extra: div r3, r3, 3; done: {if is_call { "ret" } else { "jump main" }};")
  source.add("start: has r1, mul; store r1, 0x100; {setup}; main: {index}; {carry(edit rng, 1)};")
  source.add("{lookup}; {carry(edit rng, 2)}; beq r2, r0, main;")
  source.add("{if is_call { "call" } else { "jump" }} r2; jump main; pass: call idle; idle: ret;")
  source.add("table: {words} word 0x7777")
  Firmware { source, basic: targets_of(slots[..fewer]), full: targets_of(slots) }
}

fn targets_of(slots: [Int]) -> List<Int> { slots.filter(slot => slot != 0).sorted() }

// Returns code that leaves in r1 any number below the model's count of handlers. If it's a mask, it
// also returns the two counts that it has in place of those given.
fn draw_index(edit rng: Rng, size: Int, fewer: Int) -> (Text, (Int, Int)?) {
  limit = "set r4, {fewer}; has r5, div; beq r5, r0, few; set r4, {size}; few:"
  origin = [0, 1, 65, 1000, 0xfe00][rng.below(5)]
  lower = [
    "set r5, {origin}; blt r1, r5, main",
    "set r5, {origin}; bge r1, r5, above; jump main; above:",
  ][rng.below(2)]
  upper = [
    "add r5, r4, {origin}; bge r1, r5, main",
    "add r5, r4, {origin}; sub r5, r5, 1; blt r5, r1, main",
  ][rng.below(2)]
  (fetch, keep) = [("load r1, 7", "store r1, 7"), ("set r1, r9", "set r9, r1")][rng.below(2)]
  code = match rng.below(10) {
    0 => "in r1, serial, 0; {lower}; {upper}; sub r1, r1, {origin}"
    1 => "in r1, serial, 0; {upper}; {carry(edit rng, 1)}; {lower}; sub r1, r1, {origin}"
    2 => "in r1, serial, 0; sub r1, r1, {origin}; blt r1, r4, fits; set r1, 0; fits:"
    3 =>
      "{fetch}; add r1, r1, 1; {["bne", "blt"][rng.below(2)]} r1, r4, fits; set r1, 0; fits: {keep}"
    4 => "{fetch}; bne r1, r0, fits; set r1, r4; fits: sub r1, r1, 1; {keep}"
    5 => "{fetch}; bne r1, r4, fits; set r1, 0; fits: add r5, r1, 1; set r6, r1; set r1, r5; {keep}; set r1, r6"
    6 => "set r1, 0; jump count; more: in r5, meter, 0; beq r5, r0, count; add r1, r1, 1;"
      + "count: sub r4, r4, 1; bne r4, r0, more"
    7 => "in r1, serial, 0; beq r1, r4, main; blt r4, r1, main"
    else => {
      full = if size > 200 { 256 } else { 2 << rng.below(3) }
      source = ["in r1, serial, 0", "{fetch}; add r1, r1, 1; {keep}"][rng.below(2)]
      masks = "set r4, {full / 2 - 1}; has r5, div; beq r5, r0, few; set r4, {full - 1}; few:"
      return ("{masks} {source}; and r1, r1, r4", (full, full / 2))
    }
  }

  ("{limit} {code}", none)
}

// Returns code that leaves the register as it was.
fn carry(edit rng: Rng, register: Int) -> Text {
  r = "r{register}"
  match rng.below(5) {
    0 => "store {r}, 0x101; set {r}, 0; load {r}, 0x101"
    1 => "sub r15, r15, 1; store {r}, r15; in {r}, timer, 0; load {r}, r15; add r15, r15, 1"
    2 => "call pass"
    else => ""
  }
}

// Returns code that fills the table, code that sets r2 to entry r1, and the table's words.
fn draw_table(edit rng: Rng, slots: [Int], is_row: Bool) -> (Text, Text, Text) {
  if is_row { return ("", "shl r2, r1, 2; add r2, r2, 1", "") }

  scale = ["", "shl r1, r1, 1", "add r1, r1, r1"][rng.below(3)]
  stride = if scale.is_empty() { 1 } else { 2 }
  words = slots.map(slot => "word {slot};{"word 0x7777;".repeat(stride - 1)}").join("")
  if rng.chance(0.5) { return ("", "{scale}; rom r2, r1+table", words) }

  filling = "set r1, {slots.size * stride}; fill: sub r1, r1, {stride}; rom r2, r1+table;"
    + "store r2, r1+0x203; bne r1, r0, fill"
  (filling, "{scale}; load r2, r1+0x203", words)
}

// Returns a wild program in which most jumps and calls through a register follow a masked input.
pub fn wild_source(edit rng: Rng) -> Text {
  var lines = random_firmware.source(edit rng, :wild).lines().map(line => "{line}")
  for at in 2..lines.size {
    (instruction, some(_)) = lines[at].cut('+') else continue
    ("jump" | "call", some(register)) = instruction.cut(' ') else continue
    if rng.chance(0.2) { continue }
    (input, mask) = ("in {register}, meter, 0", "and {register}, {register}, {1 + rng.below(3)}")
    (lines[at - 2], lines[at - 1]) = (input, mask)
  }

  lines.join("\n")
}

pub type Dispatch = by_table | by_name

// Returns handlers that each test a feature of their own, and end in code that calls helpers before
// it acts on the result. They're at the same addresses however they're called.
pub fn sharing_source(seed: Int, dispatch: Dispatch) -> Text {
  var rng = random.new(seed)
  (count, depth) = if rng.chance(0.05) { (256, 1) } else { (2 + rng.below(7), 1 + rng.below(4)) }
  (save, restore) = [
    ("", ""),
    ("store r1, 0x100; store r7, 0x101", "load r1, 0x100; load r7, 0x101"),
    ("set r8, r1; set r9, r7", "set r1, r8; set r7, r9"),
  ][rng.below(3)]

  var source = "jump main; use_mul: mul r3, r3, 3; ret; use_div: div r3, r3, 3; ret;"
  source.add(
    "shared: {save}; {call_to(edit rng, 0)}; {restore}; beq r1, r0, skip; call r7; skip: ret;"
  )
  for level in 0..depth {
    inner = if level + 1 < depth { call_to(edit rng, level + 1) } else { "out r0, watchdog, 0" }
    work = ["", "store r1, 0x100", "set r4, 3; wait{level}: sub r4, r4, 1; bne r4, r0, wait{level}"]
    source.add("helper{level}: {work[rng.below(3)]}; {inner}; ret;")
  }

  var cases = "", words = ""
  for number in 0..count {
    feature = ["mul", "div"][rng.below(2)]
    ending = if rng.chance(0.8) { "jump shared" } else { "call shared; ret" }
    source.add("handler{number}: has r1, {feature}; set r7, use_{feature}; {ending};")
    cases.add("call handler{number}; jump met;")
    words.add("word handler{number};")
  }

  picking = match dispatch {
    :by_table => "rom r2, r5+table; call r2; jump met; table: {words}"
    :by_name => "add r5, r5, r5; switch r5, {2 * count - 2}; {cases}"
  }

  "{source} main: in r5, serial, 0; set r6, {count}; bge r5, r6, main; {picking} met:"
    + ["halt", "jump main"][rng.below(2)]
}

fn call_to(edit rng: Rng, level: Int) -> Text {
  match rng.below(4) {
    0 => "set r2, helper{level}; call r2"
    1 => "call helper{level}; call helper{level}"
    else => "call helper{level}"
  }
}
