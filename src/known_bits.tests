test "a flag survives beside unknown bits" {
  noise = compute(:bit_and, anything, exactly(0x00ff))
  word = compute(:add, compute(:bit_or, noise, exactly(0x4000)), exactly(1))
  expect compute(:shr, word, exactly(14)) == exactly(1)
}

test "a comparison with an unknown number goes either way" {
  expect may_hold(each(Condition.all), anything, each(anything, exactly(5)))
}

test "the crc instruction gives Modbus's check value" {
  var crc = exactly(0xffff)
  for byte in "123456789".bytes { crc = compute(:crc, crc, exactly(byte)) }
  expect crc == exactly(0x4b37)
}
