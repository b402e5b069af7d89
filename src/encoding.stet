// Instructions as 32-bit words.
must not panic

import ./features { Feature }
import ./instructions { Condition, Device, Instruction, Operation, Pointer }

type Nibble = u8 where it < 16

pub fn encode(instruction: Instruction) -> u32 {
  match instruction {
    :halt => pack(0x01, 0, 0, 0)
    :ret => pack(0x02, 0, 0, 0)
    :jump(target) => pack(0x03, 0, target.base, target.offset)
    :call(target) => pack(0x04, 0, target.base, target.offset)
    :switch(a, n) => pack(0x05, a, 0, n)
    :branch(condition, a, b, n) => pack(0x08 + u8(Int(condition)), a, b, n)
    :load(a, pointer) => pack(0x10, a, pointer.base, pointer.offset)
    :store(a, pointer) => pack(0x11, a, pointer.base, pointer.offset)
    :rom(a, pointer) => pack(0x12, a, pointer.base, pointer.offset)
    :features(a) => pack(0x18, a, 0, 0)
    :has(a, feature) => pack(0x19, a, u8(Int(feature)), 0)
    :input(a, device, n) => pack(0x1a, a, u8(Int(device)), n)
    :output(a, device, n) => pack(0x1b, a, u8(Int(device)), n)
    :compute(operation, a, b, :register(n)) => pack(0x20 + u8(Int(operation)), a, b, n)
    :compute(operation, a, b, :number(n)) => pack(0x30 + u8(Int(operation)), a, b, n)
  }
}

fn pack(opcode: u8, a: Nibble, b: Nibble, n: u16) -> u32 {
  claim result >> 24 == opcode and (result >> 20) & 15 == a and (result >> 16) & 15 == b
  claim u16.wrap(result) == n

  (u32(opcode) << 24) | (u32(a) << 20) | (u32(b) << 16) | u32(n)
}

// Returns none for a word that isn't an instruction on any model.
pub fn decode(word: u32) -> Instruction? {
  claim if result is some(instruction) { encode(instruction) == word }

  opcode = Int(word >> 24)
  a = u8((word >> 20) & 15)
  b = u8((word >> 16) & 15)
  n = u16.wrap(word)
  pointer = Pointer { base: b, offset: n }
  match opcode {
    0x01 if a == 0 and b == 0 and n == 0 => :halt
    0x02 if a == 0 and b == 0 and n == 0 => :ret
    0x03 if a == 0 => :jump(pointer)
    0x04 if a == 0 => :call(pointer)
    0x05 if b == 0 => :switch(a, n)
    0x08..=0x0b => :branch(Condition.all[opcode - 0x08], a, b, n)
    0x10 => :load(a, pointer)
    0x11 => :store(a, pointer)
    0x12 => :rom(a, pointer)
    0x18 if b == 0 and n == 0 => :features(a)
    0x19 if n == 0 => :has(a, Feature.all[b])
    0x1a => :input(a, Device.all[b], n)
    0x1b => :output(a, Device.all[b], n)
    0x20..=0x2f if n < 16 => :compute(Operation.all[opcode - 0x20], a, b, :register(u8(n)))
    0x30..=0x3f => :compute(Operation.all[opcode - 0x30], a, b, :number(n))
    else => none
  }
}

pub proof fn every_instruction_is_decoded(instruction: Instruction) {
  claim decode(encode(instruction)) == instruction
}
