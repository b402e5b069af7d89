// The proofs take these tables and this arithmetic as given, so they're compared with the emulator.
import random
import ./emulator
import ./encoding

test "each word is valid, and needs a feature, just when the emulator says so" {
  for fields in 0..65_536 {
    for n in [0, 1, 15, 16, 0xffff] {
      word = fields * 65_536 + n
      decoded = encoding.decode(u32(word))
      expect (decoded is not none)
        == emulator.is_valid(fields / 256, fields / 16 % 16, fields % 16, n)
      if decoded is some(instruction) {
        expect instruction.needs().map(feature => Int(feature)) == emulator.needed_bit(word)
      }
    }
  }
}

test "each operation gives the emulator's result" {
  var rng = random.new(0)
  var numbers: List<Int> = [0, 1, 2, 15, 16, 17, 255, 256, 0x7fff, 0x8000, 0xfffe, 0xffff]
  for _ in 0..50 { numbers.push(rng.below(65_536)) }
  for number, operation in Operation.all {
    for x in numbers {
      for y in numbers {
        expect operation.apply(u16(x), u16(y))
          == emulator.arithmetic(number, x, y).floor_mod(65_536)
      }
    }
  }
}
