// How much is kept of each model's values. Lists cost more than bits, and a counter's can take
// hundreds of passes to settle. So a model gets more only if it needs that to find a target.
import ./knowledge { many_steps }
import ./models { ModelSet }

// With `lists`, a number loses its list once it looks like a counter that never wraps.
pub table Detail | step_limit: u16 {
  bits           | 0
  lists          | many_steps
  every_list     | 0xffff
}

// Gives each of these models the next level, and returns those for which there is one.
pub fn raise(edit details: List<Detail>, models: ModelSet) -> ModelSet {
  var raised = ModelSet.new()
  for model in models.iter() {
    details[model] = Detail.all.get(Int(details[model]) + 1) else continue
    raised.add(model)
  }

  raised
}

// Returns the models that keep lists.
pub fn listing(details: [Detail]) -> ModelSet {
  var found = ModelSet.new()
  for model, chosen in details {
    if chosen != :bits { found.add(model) }
  }

  found
}
