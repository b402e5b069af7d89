import ./fixtures { image_of }

fn live_at_start(source: Str) -> List<Int> {
  live = live_registers(image_of(source))[0]
  List.filled_by(15, index => index + 1).filter(register => live & bit(u8(register)) != 0)
}

test "a register is live if some way on reads it before writing it" {
  expect live_at_start("set r1, 1; add r2, r1, r3; store r2, r4; halt") == [3, 4]
  expect live_at_start("again: beq r1, r0, end; load r2, r3; jump again; end: out r2, panel, 0")
    == [1, 2, 3]
  expect live_at_start("call step; switch r2, 0; halt; step: sub r1, r1, 1; ret") == [1, 2]
  expect live_at_start("call r1").size == 15
}
