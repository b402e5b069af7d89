// Sets of 16-bit numbers, kept as runs, so that a bounded input takes no more room than a constant.
//
// The claims say that no operation loses a number. That none adds one is only tested.
must not panic

// A set that would need more runs takes in the gaps between its last ones.
const max_spans = 512

pub data Span { first: u16, last: u16 }

pub spec fn Span.has(self, number: u16) -> Bool { @first <= number <= @last }

// The spans ascend, with gaps between them, so that two equal sets are stored alike.
pub type NumberSet { pub readonly spans: List<Span> }
  claim @spans.size <= max_spans

pub spec fn NumberSet.has(self, number: u16) -> Bool {
  any span in @spans { span.has(number) }
}

pub fn NumberSet.between(first: u16, last: u16) -> NumberSet {
  claim every number: u16 { result.has(number) == (first <= number <= last) }

  NumberSet { spans: [Span { first, last }] }
}

pub fn NumberSet.of(numbers: [u16]) -> NumberSet {
  claim every number in numbers { result.has(number) }

  coalesced(numbers.map(number => Span { first: number, last: number }))
}

fn coalesced(take spans: List<Span>) -> NumberSet {
  claim every span in old spans {
    every number: u16 {
      if span.has(number) { result.has(number) }
    }
  }

  spans.sort_by_int(span => span.first)
  var kept = List<Span>()
  for index, span in spans {
    invariant every done in 0..index {
      spans[done].first > spans[done].last or any wider in kept {
        wider.first <= spans[done].first and spans[done].last <= wider.last
      }
    }

    if span.first > span.last { continue }
    if kept.last() is some(previous)
        and (span.first <= Int(previous.last) + 1 or kept.size == max_spans) {
      kept[kept.size - 1] = Span {
        first: min(previous.first, span.first),
        last: max(previous.last, span.last),
      }
    } else {
      kept.push(span)
    }
  }

  NumberSet { spans: kept }
}

pub fn NumberSet.count(self) -> Int {
  var count = 0
  for span in @spans { count += max(Int(span.last) + 1 - span.first, 0) }

  count
}

// Returns the least number and the greatest.
pub fn NumberSet.hull(self) -> Span {
  claim every number: u16 {
    if @has(number) { result.has(number) }
  }

  var hull = Span { first: u16.max_value(), last: 0 }
  for span in @spans {
    hull = Span { first: min(hull.first, span.first), last: max(hull.last, span.last) }
  }

  hull
}

pub fn NumberSet.union(self, other: NumberSet) -> NumberSet {
  claim every number: u16 {
    if @has(number) or other.has(number) { result.has(number) }
  }

  coalesced(@spans + other.spans)
}

pub fn NumberSet.within(self, bounds: Span) -> NumberSet {
  claim every number: u16 {
    if @has(number) and bounds.has(number) { result.has(number) }
  }

  coalesced(@spans.map(span => Span {
    first: max(span.first, bounds.first),
    last: min(span.last, bounds.last),
  }))
}

pub fn NumberSet.without(self, left_out: u16) -> NumberSet {
  claim every number: u16 {
    if @has(number) and number != left_out { result.has(number) }
  }

  if left_out == 0 { return @within(Span { first: 1, last: 0xffff }) }
  below = @within(Span { first: 0, last: left_out - 1 })
  if left_out == 0xffff {
    below
  } else {
    below.union(@within(Span { first: left_out + 1, last: 0xffff }))
  }
}
