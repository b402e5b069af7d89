// With so few numbers, runs often touch or overlap. They're tried at both ends of the range.
type Small = u16 where it < 12

fn NumberSet.list(self) -> List<u16> {
  @spans.flat_map(
    span => List.filled_by(Int(span.last) + 1 - span.first, at => span.first + u16(at))
  )
}

test "each operation gives just the numbers that it should" (
  xs: List<Small>,
  ys: List<Small>,
  x: Small,
  y: Small,
) {
  origin: u16 = each(0, 0xfffa)
  (left, right) = (xs.map(n => origin +% n), ys.map(n => origin +% n))
  (first, last) = (origin +% x, origin +% y)
  set = NumberSet.of(left)

  expect set.list() == Set.of(left).keys().sorted() and set.count() == set.list().size
  expect set.union(NumberSet.of(right)) == NumberSet.of(left + right)
  expect set.within(Span { first, last }) == NumberSet.of(left.filter(n => first <= n <= last))
  expect set.without(first) == NumberSet.of(left.filter(n => n != first))
  if not left.is_empty() {
    expect (set.hull().first, set.hull().last) == (left.min(), left.max())
  }
}

test "a set with too many runs keeps all of its numbers, and its ends" {
  evens = NumberSet.of(List.filled_by(1000, half => u16(2 * half)))
  expect evens.spans.size == max_spans and evens.spans.last() == Span { first: 1022, last: 1998 }
}
