// What is known about a 16-bit number: each of its bits is 0, 1 or unknown. So one flag in a word
// can be followed even when the word's other bits come from a device.
//
// The main claims say that no operation rules out a number that could really occur.
must not panic

import ./instructions { Condition, Operation }

// `low` is the number with every unknown bit as 0, and `high` with every one as 1.
pub data KnownBits { low: u16, high: u16 } where low & ~high == 0

pub const anything = KnownBits { low: 0, high: 0xffff }

pub fn exactly(number: u16) -> KnownBits { KnownBits { low: number, high: number } }

fn all_but(number: u16, unknown: u16) -> KnownBits {
  KnownBits { low: number & ~unknown, high: number | unknown }
}

fn KnownBits.unknown(self) -> u16 { @low ^ @high }

// Returns how many numbers are allowed.
pub fn KnownBits.count(self) -> Int { 1 << @unknown().count_ones() }

pub fn KnownBits.allows(self, number: u16) -> Bool { @low & ~number == 0 and number & ~@high == 0 }

// Every number that `other` allows is allowed by this too.
pub spec fn KnownBits.includes(self, other: KnownBits) -> Bool {
  @low & ~other.low == 0 and other.high & ~@high == 0
}

pub fn KnownBits.exact(self) -> u16? {
  claim if result is some(number) {
    every x: u16 { @allows(x) == (x == number) }
  }

  if @low == @high { @low } else { none }
}

pub fn KnownBits.join(self, other: KnownBits) -> KnownBits {
  claim every x: u16 {
    if @allows(x) or other.allows(x) { result.allows(x) }
  }

  claim if self == other { result == self }

  KnownBits { low: @low & other.low, high: @high | other.high }
}

// A join is the least that includes both sides.
pub proof fn join_is_least(bound: KnownBits, a: KnownBits, b: KnownBits) {
  claim bound.includes(a.join(b)) == (bound.includes(a) and bound.includes(b))
}

pub fn compute(operation: Operation, a: KnownBits, b: KnownBits) -> KnownBits {
  claim if a.exact() is some(x) and b.exact() is some(y) { result.exact() == operation.apply(x, y) }

  if a.exact() is some(x) and b.exact() is some(y) { return exactly(operation.apply(x, y)) }

  match operation {
    :add => sum(a, b)
    :sub => difference(a, b)
    :bit_and => both(a, b)
    :bit_or => either(a, b)
    :bit_xor => exclusive_or(a, b)
    :shl if b.exact() is some(n) => shifted_left(a, n)
    :shr if b.exact() is some(n) => shifted_right(a, n)
    else => anything
  }
}

// A carry is known wherever it's the same for the least sum and the greatest.
fn sum(a: KnownBits, b: KnownBits) -> KnownBits {
  least = a.low +% b.low
  all_but(least, a.unknown() | b.unknown() | (least ^ (a.high +% b.high)))
}

fn difference(a: KnownBits, b: KnownBits) -> KnownBits {
  least = a.low -% b.high
  all_but(least, a.unknown() | b.unknown() | (least ^ (a.high -% b.low)))
}

fn both(a: KnownBits, b: KnownBits) -> KnownBits {
  KnownBits { low: a.low & b.low, high: a.high & b.high }
}

fn either(a: KnownBits, b: KnownBits) -> KnownBits {
  KnownBits { low: a.low | b.low, high: a.high | b.high }
}

fn exclusive_or(a: KnownBits, b: KnownBits) -> KnownBits {
  all_but(a.low ^ b.low, a.unknown() | b.unknown())
}

fn shifted_left(a: KnownBits, count: u16) -> KnownBits {
  KnownBits { low: a.low <<% (count & 15), high: a.high <<% (count & 15) }
}

fn shifted_right(a: KnownBits, count: u16) -> KnownBits {
  KnownBits { low: a.low >> (count & 15), high: a.high >> (count & 15) }
}

pub proof fn compute_misses_no_result(
  operation: Operation,
  a: KnownBits,
  b: KnownBits,
  x: u16,
  y: u16,
) {
  require a.allows(x), b.allows(y)
  claim compute(operation, a, b).allows(operation.apply(x, y))

  prove sum(a, b).allows(x +% y) by bits
  prove difference(a, b).allows(x -% y) by bits
  prove both(a, b).allows(x & y) by bits
  prove either(a, b).allows(x | y) by bits
  prove exclusive_or(a, b).allows(x ^ y) by bits
  prove shifted_left(a, y).allows(x <<% (y & 15)) by bits
  prove shifted_right(a, y).allows(x >> (y & 15)) by bits
}

pub fn may_hold(condition: Condition, a: KnownBits, b: KnownBits) -> Bool {
  claim if a.exact() is some(x) and b.exact() is some(y) { result == condition.holds(x, y) }

  match condition {
    :equal => (a.low | b.low) & ~(a.high & b.high) == 0
    :not_equal => a.low & b.low != a.high | b.high
    :below => a.low < b.high
    :at_least => a.high >= b.low
  }
}

pub proof fn no_possible_branch_is_closed(
  condition: Condition,
  a: KnownBits,
  b: KnownBits,
  x: u16,
  y: u16,
) {
  require a.allows(x), b.allows(y), condition.holds(x, y)
  claim may_hold(condition, a, b)
}

// Returns what's known of `a` once it's found to be less than `bound`, or with `or_equal`, no more.
pub fn bounded(a: KnownBits, bound: KnownBits, or_equal: Bool) -> KnownBits {
  room = u16.of(Int(bound.high) - a.low - Int(not or_equal)) else return a
  KnownBits { low: a.low, high: a.low | (a.high & filled_downward(room)) }
}

// Sets every bit below the highest one that's set.
fn filled_downward(number: u16) -> u16 {
  var filled = number
  for step in 0..4 { filled |= filled >> (1 << step) }
  filled
}

pub proof fn bounding_misses_no_number(
  a: KnownBits,
  bound: KnownBits,
  or_equal: Bool,
  x: u16,
  y: u16,
) {
  require a.allows(x), bound.allows(y), x < y or (or_equal and x == y)
  claim bounded(a, bound, or_equal).allows(x) by bits
}
