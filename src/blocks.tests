import ./fixtures { image_of }

test "a block ends at a change of flow, before a label, or at an invalid word" {
  image = image_of("set r1, 1; set r2, 2; again: set r3, 3; bne r1, r2, again; set r4, 4")
  labels = Labels.of(image)
  expect [0, 1, 2, 4].map(first => labels.block_at(image, u16(first)).last) == [1, 1, 3, 5]
}

test "each case of a switch is a label, even where addresses wrap" {
  last_case = each(0, 1, 65_531, 65_532, 65_533, 65_535)
  labels = Labels.of(image_of("halt; halt; halt; switch r1, {last_case}"))
  cases = List.filled_by(last_case + 1, skipped => Size((4 + skipped) % 65_536))
  expect labels.addresses.list() == BitSet.of(cases + [0]).list()
}
