import random
import ./analysis
import ./contexts { outermost }
import ./fixtures { image_of, three_models }

// Gives model 0 a task inside each of six calls, and returns the order in which they come out.
fn order_after(other_models_calls: [Address]) -> List<Address> {
  image = image_of("halt")
  fleet = three_models()
  node = analysis.explore(image, fleet).node_ids.value_at(0)

  var chains = Contexts.new(2, 1), worklist = Worklist.new()
  for (model, call) in other_models_calls.map(at => (1, at))
      + List.filled_by(6, at => (0, u16(at))) {
    models = ModelSet.of([Size(model)])
    callee = chains.enter(outermost, call, models)[0].0
    worklist.add(chains, callee, Task { node, address: call, models })
  }

  var order = List<Address>()
  while worklist.next(chains) is some(task) {
    if task.models.has(0) { order.push(task.address) }
  }

  order
}

test "a model's waiting calls are taken in the same order, whichever another model made first" (
  seed: u64,
) {
  var rng = random.new(seed)
  calls = List.filled_by(rng.below(9), _ => u16(rng.below(9)))
  expect order_after([]).size == 6 and order_after(calls) == order_after([])
}
