import random
import ./analysis
import ./contexts { outermost }
import ./fixtures { image_of, three_variants }

// Gives variant 0 a task inside each of six calls, and returns the order in which they come out.
fn order_after(other_variants_calls: [Address]) -> List<Address> {
  image = image_of("halt")
  fleet = three_variants()
  node = analysis.explore(image, fleet).node_ids.value_at(0)

  var chains = Contexts.new(2, 1), worklist = Worklist.new()
  for (variant, call) in other_variants_calls.map(at => (1, at))
      + List.filled_by(6, at => (0, u16(at))) {
    variants = VariantSet.of([Size(variant)])
    callee = chains.enter(outermost, call, variants)[0].0
    worklist.add(chains, callee, Task { node, address: call, variants })
  }

  var order = List<Address>()
  while worklist.next(chains) is some(task) {
    if task.variants.has(0) { order.push(task.address) }
  }

  order
}

test "a variant's waiting calls are taken in the same order, whichever another variant made first" (
  seed: u64,
) {
  var rng = random.new(seed)
  calls = List.filled_by(rng.below(9), _ => u16(rng.below(9)))
  expect order_after([]).size == 6 and order_after(calls) == order_after([])
}
