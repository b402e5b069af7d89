fn range(first: Int, end: Int) -> List<u16> { List.filled_by(end - first, at => u16(first + at)) }

fn with_number(operation: Operation, a: Known, number: u16) -> Known {
  compute(operation, a, exactly(number), is_same: false)
}

test "a mix of two numbers' bits is no choice" {
  expect one_of([10, 5]).choices() == [5, 10]
  expect one_of([10]).join(exactly(5)) == one_of([10, 5])
  expect exactly(4).join(exactly(5)).choices() is none
}

test "an input is bounded exactly, in any order" {
  above = any_input().given(:at_least, :left, exactly(1000))
  expect above.given(:below, :left, exactly(1003)).choices() == [1000, 1001, 1002]
  expect any_input().given(:below, :right, exactly(0xfffd)).choices() == [0xfffe, 0xffff]

  holed = any_input().given(:not_equal, :left, exactly(1))
  expect holed.given(:at_least, :right, exactly(2)).choices() == [0, 2]
  expect with_number(:shr, above.given(:below, :left, exactly(2000)), 3).choices()
    == range(125, 250)

  coarse = with_number(:bit_and, any_input(), 0xfff0)
  expect coarse.given(:at_least, :left, exactly(0xffe0)).choices() == [0xffe0, 0xfff0]
}

test "there may be 256 choices, and no more" {
  expect with_number(:bit_and, any_input(), 0xff).choices() == range(0, 256)
  more = any_input().given(:below, :left, exactly(257))
  expect more.choices() is none
  expect more.given(:not_equal, :left, exactly(0)).choices() == range(1, 257)
}

test "what's read by a wide index has no choices until it's bounded" {
  found = read_widely(KnownBits { low: 0, high: 7 }, any_input())
  expect found.given(:not_equal, :left, exactly(0)).choices() is none
  expect with_number(:add, found, 8).choices() is none
  expect found.given(:below, :left, exactly(3)).choices() == [0, 1, 2]
}

test "a counter's list stops growing, and is dropped at a limit if it's never tested" {
  step_limit: u16 = each(many_steps, 0xffff)
  var counter = one_of([0]), passes = 0
  loop {
    next = counter.join(with_number(:add, counter, 1).kept(step_limit))
    if next == counter { break }
    (counter, passes) = (next, passes + 1)
  }

  expect counter.bits == known_bits.anything and counter.choices() is none
  expect (counter.listing is none) == (step_limit == many_steps)
  expect passes < if step_limit == many_steps { 30 } else { 300 }
}

test "a tested counter's list stops growing too, though each pass's includes the last's" {
  var counter = one_of([0]), passes = 0
  loop {
    stepped =
      with_number(:add, counter, 1).kept(many_steps).given(:not_equal, :left, exactly(50_000))
    next = counter.join(stepped.join(exactly(0)))
    if next == counter { break }
    (counter, passes) = (next, passes + 1)
  }

  expect passes < 300 and counter.hull() == Span { first: 0, last: 49_999 }
}

test "a mask gives a list back to a counter, but not to a mix of pointers" {
  expect with_number(:bit_and, anything, 6).choices() == [0, 2, 4, 6]
  expect with_number(:bit_and, exactly(5).join(exactly(10)), 0xfffe).choices() is none
}

type Some = List<u16> where it.size > 0

fn distinct_of(numbers: [u16]) -> List<u16> { Set.of(numbers).keys().sorted() }

test "arithmetic on short lists gives just its real results" (
  operation: Operation,
  xs: Some,
  ys: Some,
) {
  (left, right) = (xs.first_items(16), ys.first_items(16))
  expect compute(operation, one_of(left), one_of(right), is_same: false).choices()
    == distinct_of(left.flat_map(x => right.map(y => operation.apply(x, y))))
  expect compute(operation, one_of(left), one_of(left), is_same: true).choices()
    == distinct_of(left.map(x => operation.apply(x, x)))
}

test "a test against a known number leaves just those that pass" (
  condition: Condition,
  xs: Some,
  y: u16,
) {
  numbers = xs.first_items(200)
  other = each(y, numbers[0])
  passing = distinct_of(numbers.filter(x => condition.holds(x, other)))
  expect may_hold(condition, one_of(numbers), exactly(other)) == not passing.is_empty()
  if not passing.is_empty() {
    expect one_of(numbers).given(condition, :left, exactly(other)).choices() == passing
  }

  mirrored = distinct_of(numbers.filter(x => condition.holds(other, x)))
  expect may_hold(condition, exactly(other), one_of(numbers)) == not mirrored.is_empty()
  if not mirrored.is_empty() {
    expect one_of(numbers).given(condition, :right, exactly(other)).choices() == mirrored
  }
}
