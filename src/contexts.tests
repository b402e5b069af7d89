fn Contexts.enter_alone(edit self, caller: Context, call: Address, variant: Size = 0) -> Context {
  @enter(caller, call, VariantSet.of([variant]))[0].0
}

test "each chain of calls has its own context" {
  var contexts = Contexts.new(1, usual_chains)
  late = contexts.enter_alone(outermost, 9)
  early = contexts.enter_alone(outermost, 3)
  inside_late = contexts.enter_alone(late, 20)
  inside_early = contexts.enter_alone(early, 20)
  expect contexts.enter_alone(late, 20) == inside_late
  in_order = [outermost, early, late, inside_early, inside_late]
  for i, a in in_order {
    for j, b in in_order { expect contexts.precedes(a, b) == (i < j) }
  }
}

test "recursion ends in a shared context, and uses up no other variant's chains" {
  var contexts = Contexts.new(2, usual_chains), deepest = outermost
  for _ in 0..=usual_chains { deepest = contexts.enter_alone(deepest, 5) }
  expect contexts.enter_alone(deepest, 5) == deepest

  entered = contexts.enter(deepest, 5, VariantSet.of([0, 1]))
  expect entered.map(((context, variants)) => (context == deepest, variants.list()))
    == [(false, [1]), (true, [0])]
}
