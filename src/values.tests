import ./knowledge { anything }

// With so few numbers, columns are often uniform or equal.
type Small = u16 where it < 3

fn Values.of(edit self, numbers: [Small; 3]) -> Value {
  @per_model(numbers.map(number => u16(number)))
}

fn set_of(members: [Bool; 3]) -> ModelSet {
  var set = ModelSet.new()
  for model, is_member in members {
    if is_member { set.add(model) }
  }

  set
}

test "equal values are stored once" {
  var values = Values.new(3)
  expect values.of([0, 0, 0]) == zero and values.uniform(anything) == unknown
  first = values.of([0, 1, 2])
  expect values.of([0, 1, 2]) == first and values.of([0, 2, 1]) != first
}

test "each operation works on one model at a time" (
  xs: [Small; 3],
  ys: [Small; 3],
  chosen: [Bool; 3],
) {
  var values = Values.new(3)
  a = values.of(xs)
  b = values.of(ys)
  total = values.derive(:compute(:add, false), a, b)
  doubled = values.map(a, x => exactly(2 * x.bits.low))
  selected = values.select(set_of(chosen), a, b)
  smaller = values.filter(set_of(chosen), a, b, (x, y) => x.bits.low < y.bits.low)
  groups = values.groups(a, set_of(chosen))
  for model in 0..3 {
    expect values.on(total, model) == exactly(xs[model] + ys[model])
    expect values.on(doubled, model) == exactly(2 * xs[model])
    expect values.on(selected, model) == exactly(if chosen[model] { xs[model] } else { ys[model] })
    expect smaller.has(model) == (chosen[model] and xs[model] < ys[model])
    expect groups.filter(group => group.1.has(model)).map(group => group.0)
      == List.filled(Int(chosen[model]), exactly(xs[model]))
  }
}

test "a merge joins values only on the models that are on both sides" (
  xs: [Small; 3],
  ys: [Small; 3],
  was_there: [Bool; 3],
  arrives: [Bool; 3],
) {
  var values = Values.new(3), widened = ModelSet.new()
  held = values.of(xs)
  incoming = values.of(ys)
  present = set_of(was_there)
  arriving = set_of(arrives)
  merged = values.merge(Meeting { present, arriving }, held, incoming, edit widened)
  for model in 0..3 {
    bits = values.on(merged, model)
    match (was_there[model], arrives[model]) {
      (true, true) => expect bits == exactly(xs[model]).join(exactly(ys[model]))
      (true, false) => expect bits == exactly(xs[model])
      (false, true) => expect bits == exactly(ys[model])
      (false, false) => {}
    }

    expect widened.has(model) == (was_there[model] and bits != exactly(xs[model]))
  }
}
