// A plain processor, written from PROCESSOR.md. It shares no code with the checker that it tests.
import random

// The processor's state just after a jump, a branch, a call or a return.
pub data Landing { steps_done: Int, pc: Int, registers: [Int; 16], ram: Map<Int, Int> }

// `trail` has the address of each step, in order.
pub data Run { trail: List<Int>, landings: List<Landing>, trapped: Bool, finished: Bool }

pub const feature_names =
  "mul div sat minmax rot crc battery solar generator relay fan display can rs485 wifi clock"

const size = 65_536

// With `has_traps` false, it runs the instructions that it lacks, as the checker supposes. The
// first inputs are those of `script`.
pub fn run(
  words: [u32],
  feature_word: Int,
  edit inputs: random.Rng,
  max_steps: Int,
  has_traps: Bool = true,
  script: [Int] = [],
) -> Run {
  var r = [0; 16], ram = Map<Int, Int>(), stack = List<(Int, [Int; 16])>()
  var inputs_read = 0, pc = 0, trail = List<Int>(), landings = List<Landing>()
  for _ in 0..max_steps {
    trail.push(pc)
    word = if pc < words.size { Int(words[pc]) } else { 0 }
    (op, a, b, n) = (word >> 24, (word >> 20) % 16, (word >> 16) % 16, word % size)
    if not is_valid(op, a, b, n) or (has_traps and lacks(feature_word, word)) {
      return Run { trail, landings, trapped: true, finished: true }
    }

    if op == 0x01 or (op == 0x02 and stack.is_empty()) {
      return Run { trail, landings, trapped: false, finished: true }
    }

    address = (r[b] + n) % size
    pc += 1
    match op {
      0x02 => {
        (back, saved) = stack.pop() else panic("an empty stack halts")
        pc = back
        for i in 8..16 { r[i] = saved[i] }
      }
      0x03 => pc = address
      0x04 => {
        stack.push((pc, r))
        pc = address
      }
      0x05 => pc += min(r[a], n)
      0x08 => if r[a] == r[b] { pc = n }
      0x09 => if r[a] != r[b] { pc = n }
      0x0a => if r[a] < r[b] { pc = n }
      0x0b => if r[a] >= r[b] { pc = n }
      0x10 => r[a] = ram.get(address) else 0
      0x11 => ram[address] = r[a]
      0x12 if address < words.size => r[a] = Int(words[address]) % size
      0x18 => r[a] = feature_word
      0x19 => r[a] = (feature_word >> b) % 2
      0x12 | 0x1a => {
        r[a] = script.get(inputs_read) else input(edit inputs)
        inputs_read += 1
      }
      0x1b => {}
      else => r[a] = arithmetic(op % 16, r[b], if op < 0x30 { r[n] } else { n }).floor_mod(size)
    }

    r[0] = 0
    pc %= size
    if op < 0x10 {
      landings.push(Landing { steps_done: trail.size, pc, registers: r, ram: copy ram })
    }
  }

  Run { trail, landings, trapped: false, finished: false }
}

// A step of a run, with the addresses of the calls that it's inside.
pub data Visit { calls: List<Int>, address: Int }

pub fn visits(words: [u32], trail: [Int]) -> List<Visit> {
  var calls = List<Int>(), all = List<Visit>()
  for address in trail {
    all.push(Visit { calls: copy calls, address })
    op = (words.get(address) else 0) >> 24
    if op == 0x04 { calls.push(address) }
    if op == 0x02 { calls.pop() }
  }

  all
}

// Returns the steps that lead to the last one, with each call that returned as one step.
pub fn outline(steps: [Visit]) -> List<Visit> {
  var kept = List<Visit>()
  for step in steps {
    while kept.last() is some(last) and last.calls.size > step.calls.size { kept.pop() }
    kept.push(step)
  }

  kept
}

// Small numbers are the likeliest to decide a branch.
fn input(edit inputs: random.Rng) -> Int {
  inputs.below(if inputs.chance(0.7) { 4 } else { size })
}

pub fn is_valid(op: Int, a: Int, b: Int, n: Int) -> Bool {
  match op {
    0x01 | 0x02 => a + b + n == 0
    0x03 | 0x04 => a == 0
    0x05 => b == 0
    0x18 => b + n == 0
    0x19 => n == 0
    0x20..=0x2f => n < 16
    0x08..=0x0b | 0x10..=0x12 | 0x1a | 0x1b | 0x30..=0x3f => true
    else => false
  }
}

pub fn lacks(feature_word: Int, word: Int) -> Bool {
  needed_bit(word) is some(bit) and (feature_word >> bit) % 2 == 0
}

pub fn needed_bit(word: Int) -> Int? {
  (op, b) = (word >> 24, (word >> 16) % 16)
  if op is 0x1a | 0x1b and b >= 6 { return b }
  if op >= 0x20 and op % 16 >= 7 { [0, 0, 1, 1, 2, 3, 3, 4, 5][op % 16 - 7] } else { none }
}

pub fn arithmetic(operation: Int, x: Int, y: Int) -> Int {
  scale = 1 << (y % 16)
  match operation {
    0 => x + y
    1 => x - y
    2 => x & y
    3 => x | y
    4 => x ^ y
    5 => x * scale
    6 => x / scale
    7 => x * y
    8 => x * y / size
    9 => if y == 0 { 65_535 } else { x / y }
    10 => if y == 0 { x } else { x % y }
    11 => min(x + y, 65_535)
    12 => min(x, y)
    13 => max(x, y)
    14 => x * scale + x * scale / size
    else => {
      var crc = x ^ (y % 256)
      for _ in 0..8 { crc = (crc / 2) ^ (crc % 2 * 0xa001) }
      crc
    }
  }
}
