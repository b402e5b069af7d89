// Random programs and fleets. Each program picks a few registers, offsets and features and keeps to
// them, so that one instruction often depends on another.
import random { Rng }
import ./contexts
import ./emulator
import ./features { Feature, FeatureSet }
import ./instructions { Device, Operation }
import ./variants { Variant }

pub fn fleet(edit rng: Rng, size: Size) -> List<Variant> {
  List.filled_by(size, position => Variant {
    name: "m{position}",
    features: FeatureSet { word: u16.wrap(rng.next() | rng.next()) },
  })
}

// Writes the fleet as a person might, with comments, blank lines and features in any order.
pub fn table_text(edit rng: Rng, listed: [Variant]) -> Text {
  names = emulator.feature_names.words().list()
  var text = ""
  for variant in listed {
    var bits = List.filled_by(16, bit => bit).filter(bit => (variant.features.word >> bit) & 1 == 1)
    rng.shuffle(edit bits)
    gap = " ".repeat(1 + rng.below(2))
    ending = ["\n", "\r\n", " # wifi: clock\n", "\n\n"][rng.below(4)]
    text.add("{variant.name}:{gap}{bits.map(bit => names[bit]).join(gap)}{ending}")
  }

  text
}

// A tame program reads no input, and only jumps forward. A wild one has inputs, loops, recursion
// and jumps to anywhere. A forked one is tame, except that its first routine branches on inputs,
// each of which is tested just once. A crowded one is tame, and is called by a call whose chains
// some variants have used up.
pub type Kind = tame | forked | crowded | wild

const crowding_size = Int(contexts.usual_chains) + 8

// `starts` has the address of each routine, and then the address after the last.
type Plan { starts: List<Int>, registers: List<Int>, offsets: List<Int>, features: List<Feature> }

pub fn source(edit rng: Rng, kind: Kind) -> Text {
  plan = Plan.draw(edit rng, kind)
  origin = plan.starts[0]
  var text = if kind == :crowded {
    plan.crowding(edit rng)
  } else if origin == 0 {
    ""
  } else {
    "jump {origin}\n" + "word 0\n".repeat(origin - 1)
  }

  for routine in 0..plan.starts.size - 1 {
    var address = plan.starts[routine]
    while address < plan.starts[routine + 1] - 1 {
      room = plan.starts[routine + 1] - address
      lines: List<Text> = if kind == :wild and rng.chance(0.3) {
        [plan.wild_instruction(edit rng)]
      } else if kind == :forked and routine == 0 and room > 5 and rng.chance(0.4) {
        plan.fork(edit rng, address)
      } else if room > 4 and rng.chance(0.06) {
        plan.guarded_use(edit rng, routine, address)
      } else if room > 3 and rng.chance(0.04) {
        plan.computed_step(edit rng, routine, address)
      } else {
        [plan.tame_instruction(edit rng, routine, address)]
      }

      for line in lines { text.add("{line}\n") }
      address += lines.size
    }

    text.add("ret\n")
  }

  text
}

fn Plan.draw(edit rng: Rng, kind: Kind) -> Plan {
  longest = if rng.chance(0.03) { 100 } else { 22 }
  var starts: List<Int> = [0]
  for _ in 0..pick(edit rng, [1, 2, 3, 4, 4, 4, 5, 5]) {
    starts.push(starts[starts.size - 1] + 4 + rng.below(longest - 3))
  }

  // A few programs end at the last address, where the next one is 0.
  origin = if kind == :crowded {
    crowding_size
  } else if rng.chance(0.002) {
    65_536 - starts[starts.size - 1]
  } else {
    0
  }

  // Most offsets are next to one another, on both sides of a place where a sum carries.
  boundary = pick(edit rng, [0, 0, 1, 0x10, 0x100, 0x1000, 0x8000, rng.below(65_536)])
  offsets = [-1, 0, 0, 0, 1, rng.below(65_536)].map(step => (boundary + step).floor_mod(65_536))

  (a, b) = (1 + rng.below(15), 1 + rng.below(15))
  Plan {
    starts: starts.map(start => origin + start),
    registers: [0, a, a, a, b, b, b, 1 + rng.below(7), 8 + rng.below(8)],
    offsets,
    features: rng.sample(Feature.all, 3),
  }
}

fn pick<T: Copy>(edit rng: Rng, choices: [T]) -> T { choices[rng.below(choices.size)] }

fn pick_word(edit rng: Rng, choices: Str) -> Text {
  words = choices.words().list()
  words[rng.below(words.size)]
}

fn Plan.register(self, edit rng: Rng) -> Text { "r{pick(edit rng, @registers)}" }

fn Plan.spare_registers(self) -> List<Int> {
  List.filled_by(16, number => number).filter(number => not @registers.has(number))
}

// Returns an instruction that needs the feature.
fn use_of(edit rng: Rng, feature: Feature, a: Str, b: Str, operand: Str) -> Text {
  operations = Operation.all.filter(operation => operation.needs == feature)
  if operations.is_empty() { return "out {a}, {feature.name}, 0" }
  "{pick(edit rng, operations).mnemonic} {a}, {b}, {operand}"
}

// Goes either way by an input, and then forgets it, so that no other test depends on it.
fn Plan.fork(self, edit rng: Rng, address: Int) -> List<Text> {
  spare = @spare_registers()[0]
  [
    "in r{spare}, timer, 0",
    "beq r{spare}, r0, {address + 4}",
    "set r{spare}, 0",
    @tame_instruction(edit rng, 0, address + 3),
    "set r{spare}, 0",
  ]
}

// Jumps or calls to one of two neighboring addresses, by a feature.
fn Plan.computed_step(self, edit rng: Rng, routine: Int, address: Int) -> List<Text> {
  spare = @spare_registers()[1]
  later = @starts[routine + 1..@starts.size - 1]
  step = if later.is_empty() or rng.chance(0.5) {
    "jump r{spare}+{address + 2}"
  } else {
    "call r{spare}+{pick(edit rng, later)}"
  }

  ["has r{spare}, {pick(edit rng, @features).name}", step]
}

// Returns the words that come before a crowded program's first routine.
fn Plan.crowding(self, edit rng: Rng) -> Text {
  "has r1, {@features[0].name}\nset r2, idle\n{pick_word(edit rng, "beq bne")} r1, r0, go\n"
    + "call outer\n".repeat(contexts.usual_chains)
    + "go: set r2, {@starts[0]}\ncall outer\nhalt\nouter: call r2\nidle: ret\n"
}

// Chance alone seldom puts a use behind its own test.
fn Plan.guarded_use(self, edit rng: Rng, routine: Int, address: Int) -> List<Text> {
  (a, feature) = (@register(edit rng), pick(edit rng, @features))
  [
    "has {a}, {feature.name}",
    @tame_instruction(edit rng, routine, address + 1),
    "beq {a}, r0, {address + 4}",
    use_of(edit rng, feature, @register(edit rng), a, "3"),
  ]
}

fn Plan.tame_instruction(self, edit rng: Rng, routine: Int, address: Int) -> Text {
  (a, b) = (@register(edit rng), @register(edit rng))
  feature = pick(edit rng, @features)
  n = pick(edit rng, [0, 1, 1, 2, 3, 15, 16, 0xffff, 1 << Int(feature), rng.below(65_536)])
  operand = if rng.chance(0.5) { "{n}" } else { @register(edit rng) }
  ahead = rng.below(min(@starts[routine + 1] - 1 - address, 12))
  later = @starts[routine + 1..@starts.size - 1]
  match rng.below(22) {
    0..=2 => "has {a}, {feature.name}"
    3 => "features {a}"
    4..=8 => "{pick_word(edit rng, "add sub and or xor shl shr")} {a}, {b}, {operand}"
    9 if rng.chance(0.5) => "{pick(edit rng, Operation.all).mnemonic} {a}, {b}, {operand}"
    9 => "out {a}, {pick(edit rng, Device.all).name}, {n}"
    10 => use_of(edit rng, feature, a, b, operand)
    11..=12 => "load {a}, {b}+{pick(edit rng, @offsets)}"
    13..=14 => "store {a}, {b}+{pick(edit rng, @offsets)}"
    15 => "switch {a}, {ahead}"
    16..=18 if not later.is_empty() => "call {pick(edit rng, later)}"
    else => "{pick_word(edit rng, "beq bne blt bge")} {a}, {b}, {address + 1 + ahead}"
  }
}

fn Plan.wild_instruction(self, edit rng: Rng) -> Text {
  (a, b) = (@register(edit rng), @register(edit rng))
  anywhere = (@starts[0] + rng.below(@starts[@starts.size - 1] - @starts[0] + 1)) % 65_536
  match rng.below(25) {
    0..=6 => "in {a}, meter, 0"
    7 => "in {a}, {pick(edit rng, Device.all).name}, 0"
    8..=13 => "{pick_word(edit rng, "beq bne blt bge")} {a}, {b}, {anywhere}"
    14..=19 => "call {pick(edit rng, @starts[..@starts.size - 1])}"
    20..=21 => "rom {a}, {b}+{anywhere}"
    22 => pick_word(edit rng, "halt ret")
    else => "{pick_word(edit rng, "jump call")} {a}+{anywhere}"
  }
}

test "the programs use every register, feature, device and operation" {
  var rng = random.new(0), words = Set<Text>()
  for _ in 0..200 {
    for line in source(edit rng, :wild).replace(",", "").lines() {
      words.extend(line.words().map(word => "{line.cut(' ').0} {word}"))
    }
  }

  for number in 0..16 {
    expect words.has("load r{number}") and words.has("has {Feature.all[number].name}")
    expect words.has("out {Device.all[number].name}")
    expect words.has("{Operation.all[number].mnemonic} {Operation.all[number].mnemonic}")
  }
}
