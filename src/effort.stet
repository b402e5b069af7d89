// What following each loop has cost each model, and which loops it has given up on.
import ./contexts { Context, Contexts, Pass, VisitId }
import ./models { ModelSet }

// Nested loops multiply, so a loop is abandoned once it and those inside it have repeated this
// often.
const max_nested_repeats = 4096

// Running this many blocks, in a loop and its helpers, makes the loop costly.
const many_blocks = 1 << 18

// Loops that don't end would multiply too, if they were tried again on every pass of another.
const max_tries = 8

pub type Effort {
  model_count: Size,
  accounts: Map<VisitId, Account> = Map(),
  // How often each model has abandoned a loop, by each chain of calls.
  pub readonly failures: Map<(Context, Size), List<u32>> = Map(),
  // The models that no longer try a loop, by any chain.
  hopeless: Map<Size, ModelSet> = Map(),
}

// `repeats` and `blocks` have a count for each model, which includes the loops inside this one.
type Account {
  begun: ModelSet = ModelSet.new(),
  abandoned: ModelSet = ModelSet.new(),
  costly: ModelSet = ModelSet.new(),
  repeats: List<u32>,
  blocks: List<u32>,
}

pub fn Effort.new(model_count: Size) -> Effort { Effort { model_count } }

fn zeros(count: Size) -> List<u32> { List.filled(count, u32(0)) }

pub fn Effort.costly(self, id: VisitId) -> read ModelSet { @accounts[id].costly }
pub fn Effort.abandoned(self, id: VisitId) -> read ModelSet { @accounts[id].abandoned }

// Decides whether the loop is worth trying, for each model that's new to this visit.
pub fn Effort.begin(edit self, contexts: Contexts, id: VisitId, models: ModelSet) {
  edit account = @accounts.get_or_insert_by(id, () => Account {
    repeats: zeros(@model_count),
    blocks: zeros(@model_count),
  })

  if account.begun.has_all(models) { return }

  visit = contexts.visit(id)
  hopeless = @hopeless.get(visit.loop_id)
  failures = @failures.get((contexts.chain_of(visit.context), visit.loop_id))
  for model in models.iter() {
    if not account.begun.add(model) { continue }
    if (hopeless is some(set) and set.has(model))
        or (failures is some(counts) and counts[model] >= max_tries) {
      account.abandoned.add(model)
    }
  }
}

pub fn Effort.stop_trying(edit self, loop_id: Size, models: ModelSet) {
  @hopeless.get_or_insert(loop_id, ModelSet.new()).add_all(models)
}

pub fn Effort.abandon(edit self, contexts: Contexts, id: VisitId, take models: ModelSet) {
  models.remove_all(@accounts[id].abandoned)
  if models.is_empty() { return }

  @accounts[id].abandoned.add_all(models)
  visit = contexts.visit(id)
  edit failures = @failures.get_or_insert_by(
    (contexts.chain_of(visit.context), visit.loop_id),
    () => zeros(@model_count),
  )
  for model in models.iter() { failures[model] += 1 }

  // Its passes mustn't count against a counted loop around it.
  spent = copy @accounts[id].repeats
  @each_payer(
    contexts,
    visit.outer,
    models,
    (payer, edit account, model) => if not payer.is_leaving {
      account.repeats[model] -= spent[model]
    },
  )
}

// Counts one block of the pass. `is_repeat` says whether it's the one that begins it.
pub fn Effort.charge(edit self, contexts: Contexts, pass: Pass, is_repeat: Bool, models: ModelSet) {
  @each_payer(contexts, pass, models, (payer, edit account, model) => {
    // A loop on the way out of another runs once, however many passes may lead to it.
    account.repeats[model] += u32(is_repeat and not payer.is_leaving)
    account.blocks[model] += 1
    if account.blocks[model] == many_blocks { account.costly.add(model) }
  })

  // An outer loop is judged at its own blocks, once an inner one has ended or been abandoned.
  repeats = @accounts[pass.visit].repeats
  @abandon(
    contexts,
    pass.visit,
    ModelSet.of(models.list().filter(model => repeats[model] > max_nested_repeats)),
  )
}

// Visits the accounts of the pass's loop and those around it, as far as one that's abandoned.
fn Effort.each_payer(
  edit self,
  contexts: Contexts,
  innermost: Pass?,
  take models: ModelSet,
  update: fn(Pass, edit Account, Int),
) {
  for pass in contexts.enclosing(innermost) {
    edit account = @accounts[pass.visit]
    models.remove_all(account.abandoned)
    for model in models.iter() { update(pass, edit account, model) }
  }
}
