// Random programs and fleets. They use few registers, addresses and features, so that one
// instruction often depends on another.
import random { Rng }
import ./features { FeatureSet }
import ./instructions { Operation }
import ./models { Model }

const routines = 4
const routine_size = 12

pub fn fleet(edit rng: Rng, size: Size) -> List<Model> {
  List.filled_by(size, position => Model {
    name: "m{position}",
    features: FeatureSet { word: u16.wrap(rng.next() | rng.next()) },
  })
}

// A tame program reads no input, and only jumps forward. A wild one has inputs, loops, recursion,
// computed jumps and jumps between routines.
pub fn source(edit rng: Rng, is_wild: Bool) -> Text {
  var text = ""
  for address in 0..routines * routine_size {
    line = if address % routine_size == routine_size - 1 {
      "ret"
    } else if is_wild and rng.chance(0.3) {
      wild_instruction(edit rng)
    } else {
      tame_instruction(edit rng, address)
    }

    text.add("{line}\n")
  }

  text
}

fn pick(edit rng: Rng, choices: Str) -> Text {
  words = choices.words().list()
  words[rng.below(words.size)]
}

fn register(edit rng: Rng) -> Text { pick(edit rng, "r0 r1 r1 r1 r2 r2 r2 r7 r8") }

fn tame_instruction(edit rng: Rng, address: Int) -> Text {
  (a, b) = (register(edit rng), register(edit rng))
  n = pick(edit rng, "0 1 1 2 3 15 16 0x200 0xffff")
  operand = if rng.chance(0.5) { n } else { register(edit rng) }
  routine = address / routine_size
  ahead = rng.below(routine_size - 1 - address % routine_size)
  match rng.below(22) {
    0..=2 => "has {a}, {pick(edit rng, "mul div relay")}"
    3 => "features {a}"
    4..=8 => "{pick(edit rng, "add sub and or xor shl shr")} {a}, {b}, {operand}"
    9 => "{Operation.all[rng.below(16)].mnemonic} {a}, {b}, {operand}"
    10 => "out {a}, {pick(edit rng, "relay panel")}, 0"
    11..=12 => "load {a}, {b}+{rng.below(2)}"
    13..=14 => "store {a}, {b}+{rng.below(2)}"
    15 => "switch {a}, {ahead}"
    16..=18 if routine + 1 < routines =>
      "call {(routine + 1 + rng.below(routines - routine - 1)) * routine_size}"
    else => "{pick(edit rng, "beq bne blt bge")} {a}, {b}, {address + 1 + ahead}"
  }
}

fn wild_instruction(edit rng: Rng) -> Text {
  (a, b) = (register(edit rng), register(edit rng))
  anywhere = rng.below(routines * routine_size + 1)
  match rng.below(12) {
    0..=3 => "in {a}, meter, 0"
    4..=6 => "{pick(edit rng, "beq bne blt bge")} {a}, {b}, {anywhere}"
    7..=9 => "call {rng.below(routines) * routine_size}"
    10 => "rom {a}, {b}+{anywhere}"
    else => "{pick(edit rng, "jump call")} {a}+{anywhere}"
  }
}
