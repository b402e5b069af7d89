fn Quota.granted_to(edit self, thing: Thing, caller: u32, variants: [Size]) -> List<Size> {
  @grant(thing, Context(caller), VariantSet.of(variants)).list()
}

test "the first callers keep what they're granted, and each variant and thing has its own count" {
  var quota = Quota<Int>.new(2, 1)
  expect quota.granted_to(7, 1, [0]) == [0]
  expect quota.granted_to(7, 2, [0, 1]) == [1]
  expect quota.granted_to(7, 1, [0, 1]) == [0]
  expect quota.granted_to(8, 2, [0, 1]) == [0, 1]
}
