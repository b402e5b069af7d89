// How much is kept of each model's values. Lists cost more than bits, and a counter's can take
// hundreds of passes to settle. So a model gets them only if it comes to a target.
import ./knowledge { many_steps }
import ./models { ModelSet, both }

// With `lists`, a number loses its list once it looks like a counter that never wraps.
table Detail | step_limit: u16 {
  bits       | 0
  lists      | many_steps
  every_list | 0xffff
}

pub type Details { levels: List<Detail>, approved_by_bits: ModelSet = ModelSet.new() }

pub fn Details.new(model_count: Size) -> Details {
  Details { levels: List.filled(model_count, Detail.bits) }
}

pub fn Details.step_limits(self) -> List<u16> { @levels.map(level => level.step_limit) }

// Returns the models that keep lists.
pub fn Details.listing(self) -> ModelSet {
  var found = ModelSet.new()
  for model, level in @levels {
    if level != :bits { found.add(model) }
  }

  found
}

// Gives each of these models the next level, and returns those for which there is one.
pub fn Details.raise(edit self, models: ModelSet) -> ModelSet {
  var raised = ModelSet.new()
  for model in models.iter() {
    @levels[model] = Detail.all.get(Int(@levels[model]) + 1) else continue
    raised.add(model)
  }

  raised
}

// Gives lists to those of the models that have never had them, and returns those. Bits alone can
// know each of a loop's targets, and yet let it make too many passes.
pub fn Details.begin_lists(edit self, take models: ModelSet, refused: ModelSet) -> ModelSet {
  models.remove_all(@listing())
  models.remove_all(@approved_by_bits)
  for model in models.iter() {
    if not refused.has(model) { @approved_by_bits.add(model) }
  }

  @raise(models)
}

// Lists can show that a loop is counted, and so put the one around it over a limit. That mustn't
// cost an approval. Returns those of the refused models that go back to bits.
pub fn Details.fall_back(edit self, refused: ModelSet) -> ModelSet {
  falling = both(both(@listing(), @approved_by_bits), refused)
  for model in falling.iter() { @levels[model] = :bits }
  falling
}
