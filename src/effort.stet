// What following each loop has cost each variant, and which loops it has given up on.
import ./contexts { Context, Contexts, Pass, Visit, VisitId }
import ./instructions { Address }
import ./variants { VariantSet, both, without }

// Nested loops multiply, so a loop is abandoned once it and those inside it have repeated this
// often.
const max_nested_repeats = 4096

// Running this many blocks, in a loop and its helpers, makes the loop costly.
const many_blocks = 1 << 18

// A patient variant doesn't charge a loop for the repeats of uncounted ones inside it, and takes
// this many blocks to find it costly. In any further passes, it merges the uncounted ones.
const patient_blocks = 1 << 20

// Loops that don't end would multiply too, if they were tried again on every pass of another.
const max_tries = 8

pub type Effort {
  variant_count: Size,
  patient: VariantSet,
  accounts: Map<VisitId, Account> = Map(),
  // How often each variant has abandoned a loop, by each chain of calls.
  pub readonly failures: Map<(Context, Size), List<u32>> = Map(),
  // The variants that no longer try a loop, by any chain.
  hopeless: Map<Size, VariantSet> = Map(),
  // The variants on which each loop was uncounted, when it was last left.
  uncounted: Map<Size, VariantSet> = Map(),
}

// `repeats` and `blocks` have a count for each variant, which includes the loops inside this one.
type Account {
  begun: VariantSet = VariantSet.new(),
  abandoned: VariantSet = VariantSet.new(),
  costly: VariantSet = VariantSet.new(),
  prolonged: VariantSet = VariantSet.new(),  // It began a pass when it was already costly.
  overrun: VariantSet = VariantSet.new(),    // It was abandoned for its repeats.
  uncounted: VariantSet = VariantSet.new(),
  ways_out: List<WayOut> = [],
  repeats: List<u32>,
  blocks: List<u32>,
}

// The variants that first left a loop from this address after this many repeats.
type WayOut { source: Address, repeats: u16, variants: VariantSet }

pub fn Effort.new(variant_count: Size, patient: VariantSet) -> Effort {
  Effort { variant_count, patient }
}

fn zeros(count: Size) -> List<u32> { List.filled(count, u32(0)) }

pub fn Effort.costly(self, id: VisitId) -> read VariantSet { @accounts[id].costly }
pub fn Effort.abandoned(self, id: VisitId) -> read VariantSet { @accounts[id].abandoned }

// Decides whether the loop is worth trying, for each variant that's new to this visit.
pub fn Effort.begin(edit self, contexts: Contexts, id: VisitId, variants: VariantSet) {
  if @accounts.get(id) is some(known) and known.begun.has_all(variants) { return }

  visit = contexts.visit(id)
  spared = @out_of_patience(contexts, visit)
  edit account = @accounts.get_or_insert_by(id, () => Account {
    repeats: zeros(@variant_count),
    blocks: zeros(@variant_count),
  })

  hopeless = @hopeless.get(visit.loop_id)
  failures = @failures.get((contexts.chain_of(visit.context), visit.loop_id))
  for variant in variants.iter() {
    if not account.begun.add(variant) { continue }
    if (hopeless is some(set) and set.has(variant))
        or (failures is some(counts) and counts[variant] >= max_tries)
        or spared.has(variant) {
      account.abandoned.add(variant)
    }
  }
}

// Returns the patient variants on which the loop is uncounted, and one around it has cost too much.
fn Effort.out_of_patience(self, contexts: Contexts, visit: Visit) -> VariantSet {
  var found = VariantSet.new()
  uncounted = @uncounted.get(visit.loop_id) else return found
  for pass in contexts.enclosing(visit.outer) { found.add_all(@accounts[pass.visit].prolonged) }

  found.retain_all(uncounted)
  found.retain_all(@patient)
  found
}

pub fn Effort.stop_trying(edit self, loop_id: Size, variants: VariantSet) {
  @hopeless.get_or_insert(loop_id, VariantSet.new()).add_all(variants)
}

pub fn Effort.abandon(edit self, contexts: Contexts, id: VisitId, take variants: VariantSet) {
  variants.remove_all(@accounts[id].abandoned)
  if variants.is_empty() { return }

  @accounts[id].abandoned.add_all(variants)
  visit = contexts.visit(id)
  edit failures = @failures.get_or_insert_by(
    (contexts.chain_of(visit.context), visit.loop_id),
    () => zeros(@variant_count),
  )
  for variant in variants.iter() { failures[variant] += 1 }

  // Its passes mustn't count against a counted loop around it.
  variants.remove_all(@exempt(id))
  @pass_on_repeats(contexts, id, variants, is_refund: true)
}

// Notes that the variants leave an inner loop. A count ends a loop by a way that no earlier pass
// could take, so the latest way out tells whether this one is counted.
pub fn Effort.leave(
  edit self,
  contexts: Contexts,
  pass: Pass,
  source: Address,
  take variants: VariantSet,
) {
  was_exempt = @exempt(pass.visit)
  edit account = @accounts[pass.visit]
  variants.remove_all(account.abandoned)

  var first_timers = copy variants, repeaters = VariantSet.new()
  for way in account.ways_out {
    if way.source != source { continue }
    first_timers.remove_all(way.variants)
    if way.repeats < pass.repeats { repeaters.add_all(both(copy variants, way.variants)) }
  }

  if not first_timers.is_empty() {
    account.ways_out.push(WayOut { source, repeats: pass.repeats, variants: first_timers })
  }

  account.uncounted.remove_all(variants)
  account.uncounted.add_all(repeaters)
  edit latest = @uncounted.get_or_insert(contexts.visit(pass.visit).loop_id, VariantSet.new())
  latest.remove_all(variants)
  latest.add_all(repeaters)

  var changed = @exempt(pass.visit)
  changed.toggle_all(was_exempt)
  @pass_on_repeats(contexts, pass.visit, both(copy changed, was_exempt), is_refund: false)
  @pass_on_repeats(contexts, pass.visit, both(changed, repeaters), is_refund: true)
}

// Returns the variants on which the loop's repeats aren't charged to those around it.
fn Effort.exempt(self, id: VisitId) -> VariantSet { both(copy @accounts[id].uncounted, @patient) }

// Charges all of a loop's repeats so far to those around it, or gives them back.
fn Effort.pass_on_repeats(
  edit self,
  contexts: Contexts,
  id: VisitId,
  variants: VariantSet,
  is_refund: Bool,
) {
  if variants.is_empty() { return }

  spent = copy @accounts[id].repeats
  @each_payer(
    contexts,
    contexts.visit(id).outer,
    variants,
    (edit account, variant, pays_repeats) => {
      if pays_repeats and is_refund {
        account.repeats[variant] -= spent[variant]
      } else if pays_repeats {
        account.repeats[variant] += spent[variant]
      }
    },
  )
}

// Returns the variants on which each loop was abandoned for its repeats, with an uncounted one
// inside.
pub fn Effort.crowded(self, contexts: Contexts) -> Map<Size, VariantSet> {
  var found = Map<Size, VariantSet>()
  for id, account in @accounts {
    uncounted = without(copy account.uncounted, account.abandoned)
    if uncounted.is_empty() { continue }
    for pass in contexts.enclosing(contexts.visit(id).outer) {
      found.get_or_insert(contexts.visit(pass.visit).loop_id, VariantSet.new())
        .add_all(both(copy uncounted, @accounts[pass.visit].overrun))
    }
  }

  found
}

// Counts one block of the pass. `is_repeat` says whether it's the one that begins it.
pub fn Effort.charge(
  edit self,
  contexts: Contexts,
  pass: Pass,
  is_repeat: Bool,
  variants: VariantSet,
) {
  patient = copy @patient
  @each_payer(contexts, pass, variants, (edit account, variant, pays_repeats) => {
    account.repeats[variant] += u32(is_repeat and pays_repeats)
    account.blocks[variant] += 1
    if account.blocks[variant] == if patient.has(variant) { patient_blocks } else { many_blocks } {
      account.costly.add(variant)
    }
  })

  // An outer loop is judged at its own blocks, once an inner one has ended or been abandoned.
  edit account = @accounts[pass.visit]
  if is_repeat {
    account.prolonged.add_all(both(copy account.costly, variants))
  }

  overrun =
    VariantSet.of(variants.list().filter(variant => account.repeats[variant] > max_nested_repeats))
  account.overrun.add_all(overrun)
  @abandon(contexts, pass.visit, overrun)
}

// Visits the accounts of the pass's loop and those around it, as far as one that's abandoned, and
// says whether each pays for the pass's repeats too.
fn Effort.each_payer(
  edit self,
  contexts: Contexts,
  innermost: Pass?,
  take variants: VariantSet,
  update: fn(edit Account, Int, Bool),
) {
  var exempt = VariantSet.new()
  for pass in contexts.enclosing(innermost) {
    edit account = @accounts[pass.visit]
    variants.remove_all(account.abandoned)

    // A loop on the way out of another runs once, however many passes may lead to it.
    for variant in variants.iter() {
      update(edit account, variant, not pass.is_leaving and not exempt.has(variant))
    }

    if not pass.is_leaving and account.uncounted.has_any(@patient) {
      exempt.add_all(both(copy account.uncounted, @patient))
    }
  }
}
