// What following each loop has cost each model, and which loops it has given up on.
import ./contexts { Context, Contexts, Pass, Visit, VisitId }
import ./instructions { Address }
import ./models { ModelSet, both, without }

// Nested loops multiply, so a loop is abandoned once it and those inside it have repeated this
// often.
const max_nested_repeats = 4096

// Running this many blocks, in a loop and its helpers, makes the loop costly.
const many_blocks = 1 << 18

// A patient model doesn't charge a loop for the repeats of uncounted ones inside it, and takes this
// many blocks to find it costly. In any further passes, it merges the uncounted ones.
const patient_blocks = 1 << 20

// Loops that don't end would multiply too, if they were tried again on every pass of another.
const max_tries = 8

pub type Effort {
  model_count: Size,
  patient: ModelSet,
  accounts: Map<VisitId, Account> = Map(),
  // How often each model has abandoned a loop, by each chain of calls.
  pub readonly failures: Map<(Context, Size), List<u32>> = Map(),
  // The models that no longer try a loop, by any chain.
  hopeless: Map<Size, ModelSet> = Map(),
  // The models on which each loop was uncounted, when it was last left.
  uncounted: Map<Size, ModelSet> = Map(),
}

// `repeats` and `blocks` have a count for each model, which includes the loops inside this one.
type Account {
  begun: ModelSet = ModelSet.new(),
  abandoned: ModelSet = ModelSet.new(),
  costly: ModelSet = ModelSet.new(),
  prolonged: ModelSet = ModelSet.new(),  // It began a pass when it was already costly.
  overrun: ModelSet = ModelSet.new(),    // It was abandoned for its repeats.
  uncounted: ModelSet = ModelSet.new(),
  ways_out: List<WayOut> = [],
  repeats: List<u32>,
  blocks: List<u32>,
}

// The models that first left a loop from this address after this many repeats.
type WayOut { source: Address, repeats: u16, models: ModelSet }

pub fn Effort.new(model_count: Size, patient: ModelSet) -> Effort {
  Effort { model_count, patient }
}

fn zeros(count: Size) -> List<u32> { List.filled(count, u32(0)) }

pub fn Effort.costly(self, id: VisitId) -> read ModelSet { @accounts[id].costly }
pub fn Effort.abandoned(self, id: VisitId) -> read ModelSet { @accounts[id].abandoned }

// Decides whether the loop is worth trying, for each model that's new to this visit.
pub fn Effort.begin(edit self, contexts: Contexts, id: VisitId, models: ModelSet) {
  if @accounts.get(id) is some(known) and known.begun.has_all(models) { return }

  visit = contexts.visit(id)
  spared = @out_of_patience(contexts, visit)
  edit account = @accounts.get_or_insert_by(id, () => Account {
    repeats: zeros(@model_count),
    blocks: zeros(@model_count),
  })

  hopeless = @hopeless.get(visit.loop_id)
  failures = @failures.get((contexts.chain_of(visit.context), visit.loop_id))
  for model in models.iter() {
    if not account.begun.add(model) { continue }
    if (hopeless is some(set) and set.has(model))
        or (failures is some(counts) and counts[model] >= max_tries)
        or spared.has(model) {
      account.abandoned.add(model)
    }
  }
}

// Returns the patient models on which the loop is uncounted, and one around it has cost too much.
fn Effort.out_of_patience(self, contexts: Contexts, visit: Visit) -> ModelSet {
  var found = ModelSet.new()
  uncounted = @uncounted.get(visit.loop_id) else return found
  for pass in contexts.enclosing(visit.outer) { found.add_all(@accounts[pass.visit].prolonged) }

  found.retain_all(uncounted)
  found.retain_all(@patient)
  found
}

pub fn Effort.stop_trying(edit self, loop_id: Size, models: ModelSet) {
  @hopeless.get_or_insert(loop_id, ModelSet.new()).add_all(models)
}

pub fn Effort.abandon(edit self, contexts: Contexts, id: VisitId, take models: ModelSet) {
  models.remove_all(@accounts[id].abandoned)
  if models.is_empty() { return }

  @accounts[id].abandoned.add_all(models)
  visit = contexts.visit(id)
  edit failures = @failures.get_or_insert_by(
    (contexts.chain_of(visit.context), visit.loop_id),
    () => zeros(@model_count),
  )
  for model in models.iter() { failures[model] += 1 }

  // Its passes mustn't count against a counted loop around it.
  models.remove_all(@exempt(id))
  @pass_on_repeats(contexts, id, models, is_refund: true)
}

// Notes that the models leave an inner loop. A count ends a loop by a way that no earlier pass
// could take, so the latest way out tells whether this one is counted.
pub fn Effort.leave(
  edit self,
  contexts: Contexts,
  pass: Pass,
  source: Address,
  take models: ModelSet,
) {
  was_exempt = @exempt(pass.visit)
  edit account = @accounts[pass.visit]
  models.remove_all(account.abandoned)

  var first_timers = copy models, repeaters = ModelSet.new()
  for way in account.ways_out {
    if way.source != source { continue }
    first_timers.remove_all(way.models)
    if way.repeats < pass.repeats { repeaters.add_all(both(copy models, way.models)) }
  }

  if not first_timers.is_empty() {
    account.ways_out.push(WayOut { source, repeats: pass.repeats, models: first_timers })
  }

  account.uncounted.remove_all(models)
  account.uncounted.add_all(repeaters)
  edit latest = @uncounted.get_or_insert(contexts.visit(pass.visit).loop_id, ModelSet.new())
  latest.remove_all(models)
  latest.add_all(repeaters)

  var changed = @exempt(pass.visit)
  changed.toggle_all(was_exempt)
  @pass_on_repeats(contexts, pass.visit, both(copy changed, was_exempt), is_refund: false)
  @pass_on_repeats(contexts, pass.visit, both(changed, repeaters), is_refund: true)
}

// Returns the models on which the loop's repeats aren't charged to those around it.
fn Effort.exempt(self, id: VisitId) -> ModelSet { both(copy @accounts[id].uncounted, @patient) }

// Charges all of a loop's repeats so far to those around it, or gives them back.
fn Effort.pass_on_repeats(
  edit self,
  contexts: Contexts,
  id: VisitId,
  models: ModelSet,
  is_refund: Bool,
) {
  if models.is_empty() { return }

  spent = copy @accounts[id].repeats
  @each_payer(contexts, contexts.visit(id).outer, models, (edit account, model, pays_repeats) => {
    if pays_repeats and is_refund {
      account.repeats[model] -= spent[model]
    } else if pays_repeats {
      account.repeats[model] += spent[model]
    }
  })
}

// Returns the models on which each loop was abandoned for its repeats, with an uncounted one
// inside.
pub fn Effort.crowded(self, contexts: Contexts) -> Map<Size, ModelSet> {
  var found = Map<Size, ModelSet>()
  for id, account in @accounts {
    uncounted = without(copy account.uncounted, account.abandoned)
    if uncounted.is_empty() { continue }
    for pass in contexts.enclosing(contexts.visit(id).outer) {
      found.get_or_insert(contexts.visit(pass.visit).loop_id, ModelSet.new())
        .add_all(both(copy uncounted, @accounts[pass.visit].overrun))
    }
  }

  found
}

// Counts one block of the pass. `is_repeat` says whether it's the one that begins it.
pub fn Effort.charge(edit self, contexts: Contexts, pass: Pass, is_repeat: Bool, models: ModelSet) {
  patient = copy @patient
  @each_payer(contexts, pass, models, (edit account, model, pays_repeats) => {
    account.repeats[model] += u32(is_repeat and pays_repeats)
    account.blocks[model] += 1
    if account.blocks[model] == if patient.has(model) { patient_blocks } else { many_blocks } {
      account.costly.add(model)
    }
  })

  // An outer loop is judged at its own blocks, once an inner one has ended or been abandoned.
  edit account = @accounts[pass.visit]
  if is_repeat { account.prolonged.add_all(both(copy account.costly, models)) }
  overrun = ModelSet.of(models.list().filter(model => account.repeats[model] > max_nested_repeats))
  account.overrun.add_all(overrun)
  @abandon(contexts, pass.visit, overrun)
}

// Visits the accounts of the pass's loop and those around it, as far as one that's abandoned, and
// says whether each pays for the pass's repeats too.
fn Effort.each_payer(
  edit self,
  contexts: Contexts,
  innermost: Pass?,
  take models: ModelSet,
  update: fn(edit Account, Int, Bool),
) {
  var exempt = ModelSet.new()
  for pass in contexts.enclosing(innermost) {
    edit account = @accounts[pass.visit]
    models.remove_all(account.abandoned)

    // A loop on the way out of another runs once, however many passes may lead to it.
    for model in models.iter() {
      update(edit account, model, not pass.is_leaving and not exempt.has(model))
    }

    if not pass.is_leaving and account.uncounted.has_any(@patient) {
      exempt.add_all(both(copy account.uncounted, @patient))
    }
  }
}
