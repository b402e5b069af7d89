import ./knowledge { anything }

// With so few numbers, columns are often uniform or equal.
type Small = u16 where it < 3

fn Values.of(edit self, numbers: [Small; 3]) -> Value {
  @per_variant(numbers.map(number => u16(number)))
}

fn set_of(members: [Bool; 3]) -> VariantSet {
  var set = VariantSet.new()
  for variant, is_member in members {
    if is_member { set.add(variant) }
  }

  set
}

test "equal values are stored once" {
  var values = Values.new(3)
  expect values.of([0, 0, 0]) == zero and values.uniform(anything) == unknown
  first = values.of([0, 1, 2])
  expect values.of([0, 1, 2]) == first and values.of([0, 2, 1]) != first
}

test "each operation works on one variant at a time" (
  xs: [Small; 3],
  ys: [Small; 3],
  chosen: [Bool; 3],
) {
  var values = Values.new(3)
  a = values.of(xs)
  b = values.of(ys)
  total = values.derive(:compute(:add, false), a, b)
  doubled = values.map(a, x => exactly(2 * x.bits.low))
  selected = values.select(set_of(chosen), a, b)
  smaller = values.filter(set_of(chosen), a, b, (x, y) => x.bits.low < y.bits.low)
  groups = values.groups(a, set_of(chosen))
  for variant in 0..3 {
    expect values.on(total, variant) == exactly(xs[variant] + ys[variant])
    expect values.on(doubled, variant) == exactly(2 * xs[variant])
    expect values.on(selected, variant)
      == exactly(if chosen[variant] { xs[variant] } else { ys[variant] })
    expect smaller.has(variant) == (chosen[variant] and xs[variant] < ys[variant])
    expect groups.filter(group => group.1.has(variant)).map(group => group.0)
      == List.filled(Int(chosen[variant]), exactly(xs[variant]))
  }
}

test "a merge joins values only on the variants that are on both sides" (
  xs: [Small; 3],
  ys: [Small; 3],
  was_there: [Bool; 3],
  arrives: [Bool; 3],
) {
  var values = Values.new(3), widened = VariantSet.new()
  held = values.of(xs)
  incoming = values.of(ys)
  present = set_of(was_there)
  arriving = set_of(arrives)
  merged = values.merge(Meeting { present, arriving }, held, incoming, edit widened)
  for variant in 0..3 {
    bits = values.on(merged, variant)
    match (was_there[variant], arrives[variant]) {
      (true, true) => expect bits == exactly(xs[variant]).join(exactly(ys[variant]))
      (true, false) => expect bits == exactly(xs[variant])
      (false, true) => expect bits == exactly(ys[variant])
      (false, false) => {}
    }

    expect widened.has(variant) == (was_there[variant] and bits != exactly(xs[variant]))
  }
}
