// What is known about a 16-bit number on one variant: its bits, and maybe a list of what it can be.
//
// The bits are worked out as if there were no list. So a list only rules numbers out, and can be
// dropped at any time. The main claims say that nothing rules out a number that could really occur.
must not panic

import ./instructions { Condition, Operation }
import ./known_bits { KnownBits }
import ./number_sets { NumberSet, Span }

// An index or a pointer is followed if it may be at most this many numbers.
pub const max_choices = 256

// Lists grow number by number until they're longer than this. It leaves room for a few markers that
// a test will rule out, such as an empty slot's 0.
const long_list = max_choices + 16

// A long list that keeps growing is a counter's, and could take 65,536 passes to stop. After a few
// growths it's taken to go as far as any number that it's tested against, and after more, anywhere.
const few_growths = 2
const max_growths = 8

// Arithmetic on two lists tries every pair, if there are no more than this.
const max_pairs = 1 << 16

// `steps` are counted up to this many.
pub const many_steps: u16 = 16

pub data Known { bits: KnownBits, listing: Listing? = none }

// `steps` counts the operations since the number was last tested or masked. They keep rising in a
// counter that never wraps. `growths` counts the joins that have added to a long list.
pub data Listing { numbers: NumberSet, steps: u16 = 0, growths: u8 = 0 }

pub const anything = Known { bits: known_bits.anything }

pub fn exactly(number: u16) -> Known { Known { bits: known_bits.exactly(number) } }

fn listed(bits: KnownBits, take numbers: NumberSet, steps: u16 = 0, growths: u8 = 0) -> Known {
  Known { bits, listing: Listing { numbers, steps, growths } }
}

fn all_numbers() -> NumberSet { NumberSet.between(0, 0xffff) }

// Unlike `anything`, this has a list for a mask or a test to narrow.
pub fn any_input() -> Known {
  claim every x: u16 { result.allows(x) }

  listed(known_bits.anything, all_numbers())
}

pub fn one_of(numbers: [u16]) -> Known {
  claim every number in numbers { result.allows(number) }

  var bits = known_bits.exactly(numbers.first() else 0)
  for number in numbers { bits = bits.join(known_bits.exactly(number)) }

  listed(bits, NumberSet.of(numbers))
}

pub spec fn Known.allows(self, number: u16) -> Bool {
  @bits.allows(number) and if @listing is some(list) { list.numbers.has(number) } else { true }
}

// Returns none if only some bits are known.
fn Known.numbers(self) -> NumberSet? {
  claim if result is some(numbers) {
    every x: u16 {
      if @allows(x) { numbers.has(x) }
    }
  }

  if @bits.exact() is some(number) {
    NumberSet.between(number, number)
  } else {
    (try @listing).numbers
  }
}

fn Known.steps(self) -> u16 { @listing?.steps else 0 }
fn Known.growths(self) -> u8 { @listing?.growths else 0 }

// Returns, in order, the numbers of the set that the bits allow, unless there are more than
// `limit`.
fn allowed(bits: KnownBits, numbers: NumberSet, limit: u32) -> List<u16>? {
  claim if result is some(found) {
    found.size <= limit and every x: u16 {
      if numbers.has(x) and bits.allows(x) { found.has(x) }
    }
  }

  var found = List<u16>()
  for span in numbers.spans {
    for number in Int(span.first)..Int(span.last) + 1 {
      if not bits.allows(u16(number)) { continue }
      if found.size == limit { return none }
      found.push(u16(number))
    }
  }

  found
}

// Returns, in order, each number that an index or a pointer may be. A mix of bits is never a
// choice.
pub fn Known.choices(self) -> List<u16>? {
  claim if result is some(found) {
    every x: u16 {
      if @allows(x) { found.has(x) }
    }
  }

  if @bits.exact() is some(number) { return [number] }
  list = try @listing
  if list.numbers.count() > max_choices { none } else { allowed(@bits, list.numbers, max_choices) }
}

pub spec fn Known.may_choose(self, number: u16) -> Bool {
  @choices() is some(found) and found.has(number)
}

// Returns the choices only if they rule out more than the bits do.
pub fn Known.narrow_choices(self) -> List<u16>? {
  claim if result is some(found) {
    every x: u16 {
      if @allows(x) { found.has(x) }
    }
  }

  if @bits.exact() is not none { return none }
  choices = try @choices()
  if choices.size < @bits.count() { choices } else { none }
}

// A long list may have numbers that the bits rule out. This drops them if that makes it short.
fn tightened(bits: KnownBits, take numbers: NumberSet) -> Known {
  claim every x: u16 {
    if bits.allows(x) and (old numbers).has(x) { result.allows(x) }
  }

  few = allowed(bits, numbers, long_list) else return listed(bits, numbers)
  listed(bits, NumberSet.of(few))
}

// Keeps a list only if it's had fewer steps than the limit, and gives one to a known number.
pub fn Known.kept(self, step_limit: u16) -> Known {
  claim every x: u16 {
    if @allows(x) { result.allows(x) }
  }

  if @steps() >= step_limit { return Known { bits: @bits } }
  number = @bits.exact() else return self
  listed(@bits, NumberSet.between(number, number))
}

// What's read through an index with too many choices. It has none either, until it's narrowed.
pub fn read_widely(bits: KnownBits, index: Known) -> Known {
  claim every x: u16 { result.allows(x) == bits.allows(x) }

  if index.listing is none { Known { bits } } else { listed(bits, all_numbers()) }
}

pub fn Known.join(self, other: Known) -> Known {
  claim every x: u16 {
    if @allows(x) or other.allows(x) { result.allows(x) }
  }

  claim result.bits == @bits.join(other.bits)
  claim if self == other { result == self }

  if self == other { return self }
  bits = @bits.join(other.bits)
  if @listing is none and other.listing is none { return Known { bits } }
  (some(left), some(right)) = (@numbers(), other.numbers()) else return Known { bits }

  both = left.union(right)
  if both == left { return listed(bits, both, @steps(), @growths()) }
  if @growths() >= max_growths { return listed(bits, all_numbers()) }

  steps = if both == right { other.steps() } else { max(@steps(), other.steps()) }
  listed(bits, both, steps, if left.count() > long_list { @growths() + 1 } else { 0 })
}

// With `is_same`, the operands are one register, and so are equal.
pub fn compute(operation: Operation, a: Known, b: Known, is_same: Bool) -> Known {
  claim result.bits == known_bits.compute(operation, a.bits, b.bits)
  claim every x: u16, y: u16 {
    if a.allows(x) and b.allows(y) and (x == y or not is_same) {
      result.allows(operation.apply(x, y))
    }
  } by {
    known_bits.compute_misses_no_result(operation, a.bits, b.bits, x, y)
  }

  bits = known_bits.compute(operation, a.bits, b.bits)
  if bits.exact() is not none { return Known { bits } }

  // A counter that has lost its list is as good as an input, once all that's left of it is a mask.
  is_all_of_mask = bits.low == 0 and (a.bits.exact() == bits.high or b.bits.exact() == bits.high)
  (some(left), some(right)) = (a.numbers(), b.numbers()) else {
    return if operation == :bit_and and is_all_of_mask {
      tightened(bits, all_numbers())
    } else {
      Known { bits }
    }
  }

  numbers = results(operation, left, right, is_same) else return tightened(bits, all_numbers())

  if operation is :bit_and | :rem { return listed(bits, numbers) }
  steps = min(max(a.steps(), b.steps()), many_steps - 1) + 1
  listed(bits, numbers, steps, if numbers.count() > long_list { a.growths() } else { 0 })
}

// Returns none if there are too many pairs to try.
fn results(operation: Operation, left: NumberSet, right: NumberSet, is_same: Bool) -> NumberSet? {
  claim if result is some(numbers) {
    every x: u16, y: u16 {
      if left.has(x) and right.has(y) and (x == y or not is_same) {
        numbers.has(operation.apply(x, y))
      }
    }
  }

  if operation is :add | :sub | :bit_xor and left == all_numbers() and not is_same { return left }
  xs = try allowed(known_bits.anything, left, max_pairs)
  if is_same { return NumberSet.of(xs.map(x => operation.apply(x, x))) }

  ys = try allowed(known_bits.anything, right, u32(max_pairs / max(xs.size, 1)))
  var found = List<u16>()
  for index, y in ys {
    invariant every done in 0..index {
      every x in xs { found.has(operation.apply(x, ys[done])) }
    }

    found.append(xs.map(x => operation.apply(x, y)))
  }

  NumberSet.of(found)
}

// Returns the least number that's allowed and the greatest.
fn Known.hull(self) -> Span {
  claim every x: u16 {
    if @allows(x) { result.has(x) }
  }

  list = @listing else return Span { first: @bits.low, last: @bits.high }
  hull = list.numbers.hull()
  Span { first: max(hull.first, @bits.low), last: min(hull.last, @bits.high) }
}

fn Known.may_be_in(self, bounds: Span) -> Bool {
  claim every x: u16 {
    if @allows(x) and bounds.has(x) { result }
  }

  list = @listing else return true
  list.numbers.spans.any(span => span.first <= bounds.last and bounds.first <= span.last)
}

pub fn may_hold(condition: Condition, a: Known, b: Known) -> Bool {
  claim every x: u16, y: u16 {
    if a.allows(x) and b.allows(y) and condition.holds(x, y) { result }
  }

  if not known_bits.may_hold(condition, a.bits, b.bits) { return false }
  if a.listing is none and b.listing is none { return true }

  (left, right) = (a.hull(), b.hull())
  match condition {
    :equal => a.may_be_in(right) and b.may_be_in(left)
    :not_equal => left.first != left.last or left != right
    :below => left.first < right.last
    :at_least => left.last >= right.first
  }
}

// Which of a comparison's two operands a number is.
pub type Side = left | right

pub spec fn Side.passes(self, condition: Condition, own: u16, other: u16) -> Bool {
  if self == :left { condition.holds(own, other) } else { condition.holds(other, own) }
}

// Returns what's known of one side of a comparison, once it's found to hold.
pub fn Known.given(self, condition: Condition, side: Side, other: Known) -> Known {
  claim every x: u16, y: u16 {
    if @allows(x) and other.allows(y) and side.passes(condition, x, y) { result.allows(x) }
  } by {
    if condition == :below and side == :left {
      known_bits.bounding_misses_no_number(@bits, other.bits, false, x, y)
    }
  }

  if @bits.exact() is not none { return self }
  bits = match (condition, side) {
    (:below, :left) => known_bits.bounded(@bits, other.bits, or_equal: false)
    (:at_least, :right) => known_bits.bounded(@bits, other.bits, or_equal: true)
    else => @bits
  }

  list = @listing else return Known { bits }
  Span { first, last } = other.hull()
  numbers = if list.growths >= few_growths and first == last {
    own = list.numbers.hull()
    NumberSet.between(min(own.first, first), max(own.last, last))
  } else {
    list.numbers
  }

  bounds = match (condition, side) {
    (:not_equal, _) =>
      return listed(bits, if first == last { numbers.without(first) } else { numbers })
    (:equal, _) => Span { first, last }
    (:below, :left) => Span { first: 0, last: max(last, 1) - 1 }
    (:below, :right) => Span { first: min(first, 0xfffe) + 1, last: 0xffff }
    (:at_least, :left) => Span { first, last: 0xffff }
    (:at_least, :right) => Span { first: 0, last }
  }

  tightened(bits, numbers.within(bounds))
}
