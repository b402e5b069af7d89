fn Contexts.enter_alone(edit self, caller: Context, call: Address, variant: Size = 0) -> Context {
  @enter(caller, call, VariantSet.of([variant]))[0].0
}

test "each chain of calls has its own context" {
  var contexts = Contexts.new(1, usual_chains)
  late = contexts.enter_alone(outermost, 9)
  early = contexts.enter_alone(outermost, 3)
  inside_late = contexts.enter_alone(late, 20)
  inside_early = contexts.enter_alone(early, 20)
  expect contexts.enter_alone(late, 20) == inside_late
  in_order = [outermost, early, late, inside_early, inside_late]
  for i, a in in_order {
    for j, b in in_order { expect contexts.precedes(a, b) == (i < j) }
  }
}

test "recursion ends in a shared context, and uses up no other variant's chains" {
  var contexts = Contexts.new(2, usual_chains), deepest = outermost
  for _ in 0..=usual_chains { deepest = contexts.enter_alone(deepest, 5) }
  expect contexts.enter_alone(deepest, 5) == deepest

  entered = contexts.enter(deepest, 5, VariantSet.of([0, 1]))
  expect entered.map(((context, variants)) => (context == deepest, variants.list()))
    == [(false, [1]), (true, [0])]
}

fn Contexts.enter_copy(
  edit self,
  caller: Context,
  call: Address,
  target: Address? = none,
  pass: Pass? = none,
) -> Context {
  @enter_copies(pass, caller, call, target, VariantSet.of([0]))[0].0
}

test "each pass and each target has its own copy of one chain" {
  var contexts = Contexts.new(1, 1)
  visit = contexts.id_of(Visit { context: outermost, outer: none, loop_id: 0 })
  passes = [none, some(Pass { visit, repeats: 1 }), some(Pass { visit, repeats: 2 })]
  var in_order: List<Context> = [contexts.enter_alone(outermost, 3)]
  for pass in passes {
    for target in [u16(10), 11] {
      callee = contexts.enter_copy(outermost, 3, target, pass)
      expect contexts.chain_of(callee) == in_order[0] and contexts.chosen_target(callee) == target
      expect contexts.copy_for_target(callee) == contexts.enter_copy(outermost, 3, target)
      in_order.push(callee)
    }
  }

  for i, a in in_order {
    for j, b in in_order { expect contexts.precedes(a, b) == (i < j) }
  }
}

test "of the targets that make one call, all but the first get a copy of the callee" {
  var contexts = Contexts.new(1, usual_chains), helpers = List<Context>()
  for target in [u16(10), 11, 12] {
    handler = contexts.enter_copy(outermost, 3, target)
    helpers.push(contexts.enter_copy(handler, 20))
  }

  expect Set.of(helpers).size == 3
  expect helpers.all(helper => contexts.chain_of(helper) == helpers[0])
}
