test "an image has to be a whole number of words that fit the address space" {
  expect Image.parse([]) fails :empty
  expect Image.parse([0, 0, 0, 1, 0]) fails :partial_word
  expect Image.parse(List.filled(262_148, u8(0))) fails :too_large
}

test "there's no instruction in data, or past the end" {
  image = Image.parse([0, 0, 0, 1, 7, 0, 0, 0])
  expect image.instruction_at(0) == :halt
  expect image.instruction_at(each(1, 2, 65_535)) is none
}
