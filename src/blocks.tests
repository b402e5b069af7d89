import ./fixtures { image_of }

test "a block ends at a change of flow, before a label, or at an invalid word" {
  image = image_of("set r1, 1; set r2, 2; again: set r3, 3; bne r1, r2, again; set r4, 4")
  labels = Labels.of(image)
  expect [0, 1, 2, 4].map(first => labels.block_at(image, u16(first)).last) == [1, 1, 3, 5]
}
