fn disassemble(word: u32) -> Text? { decode(word).map(instruction => "{instruction}") }

test "words are decoded as the manual says" {
  expect disassemble(0x0403_0010) == "call r3+0x0010"
  expect disassemble(0x0a12_0007) == "blt r1, r2, 0x0007"
  expect disassemble(0x191e_0000) == "has r1, wifi"
  expect disassemble(0x1b29_0003) == "out r2, relay, 3"
  expect disassemble(0x2912_000f) == "div r1, r2, r15"
  expect disassemble(0x32f2_00ff) == "and r15, r2, 255"
}

test "blank flash, unknown opcodes and stray bits are invalid" {
  expect decode(each(0, 0xffff_ffff, 0x0600_0000, 0x0100_0001, 0x2012_0010)) is none
}

test "an optional device has its feature's number" {
  device = each(Device.all)
  expect device.needs == if Int(device) < 6 { none } else { Feature.all[Int(device)] }
}
