import ./contexts { Visit, outermost }

// Three loops, each inside the last, on one variant. The innermost has made two repeats.
type Nest { contexts: Contexts, ledger: Ledger, passes: List<Pass> = [] }

fn only_variant() -> VariantSet { VariantSet.of([0]) }

fn Nest.new(is_middle_leaving: Bool = false) -> Nest {
  var nest = Nest { contexts: Contexts.new(1, 1), ledger: Ledger.new([3]) }
  for loop_id in 0..3 {
    visit = nest.contexts.id_of(Visit { context: outermost, outer: nest.passes.last(), loop_id })
    _ = nest.ledger.open(visit, only_variant())
    nest.passes.push(Pass { visit, repeats: 1, is_leaving: loop_id == 1 and is_middle_leaving })
  }

  for _ in 0..2 { nest.repeat_innermost() }
  nest
}

fn Nest.repeat_innermost(edit self) {
  @ledger.charge_block(@contexts, @passes[2], only_variant())
  @ledger.charge_repeat(@contexts, @passes[2], only_variant())
}

fn Nest.repeats(self) -> List<u32> { @passes.map(pass => @ledger.repeats(pass.visit)[0]) }
fn Nest.costly(self) -> List<Bool> { @passes.map(pass => @ledger.costly(pass.visit).has(0)) }

test "each loop around a pass pays for it, but not for a repeat on its own way out" {
  expect Nest.new().repeats() == [2, 2, 2]
  expect Nest.new(is_middle_leaving: true).repeats() == [2, 0, 2]
}

test "an abandoned loop gives back its repeats, and passes nothing more on" {
  var nest = Nest.new()
  expect nest.ledger.abandon(nest.contexts, nest.passes[1].visit, only_variant()).has(0)
  nest.repeat_innermost()
  expect nest.repeats() == [0, 2, 3] and nest.costly() == [false, false, true]
}

test "an exempt loop passes on its blocks, and its repeats only when that ends" {
  var nest = Nest.new()
  middle = nest.passes[1].visit
  nest.ledger.exempt(nest.contexts, middle, only_variant())
  nest.repeat_innermost()
  expect nest.repeats() == [0, 3, 3] and nest.costly() == [true, true, true]

  nest.ledger.end_exemption(nest.contexts, middle, only_variant())
  expect nest.repeats() == [3, 3, 3]
}

test "repeats are given back just once" {
  var nest = Nest.new()
  inner = nest.passes[2].visit
  for _ in 0..2 { nest.ledger.exempt(nest.contexts, inner, only_variant()) }
  for _ in 0..2 {
    _ = nest.ledger.abandon(nest.contexts, inner, only_variant())
  }

  expect nest.repeats() == [0, 0, 2]
}
