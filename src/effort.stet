// Decides when a loop has cost a variant too much to be followed pass by pass. ledger.stet keeps
// the counts. One visit to a loop may be:
// - *costly*, once it has run many blocks. passes.stet then follows it only if its end is in sight.
// - *overrun*, once it has paid for too many repeats. It's then abandoned.
// - *hopeless* from the start, by what earlier visits showed. It's then abandoned untried.
//
// A *patient* variant gives a counted loop room for the uncounted ones inside it. Those are exempt
// from passing their repeats on, and more blocks are needed to make a visit costly. That takes
// longer, so a variant becomes patient only after a search in which a loop was *crowded*, which is
// to be overrun with an uncounted one inside. Its patience with a visit is *spent* if that repeats
// when it's already costly.
import ./contexts { Context, Contexts, Pass, Visit, VisitId }
import ./endings { Endings }
import ./instructions { Address }
import ./ledger { Ledger }
import ./variants { VariantSet, both, without }

// Nested loops multiply, so this limit counts the repeats of those inside a loop too.
const max_nested_repeats = 4096

const many_blocks: u32 = 1 << 18
const patient_blocks: u32 = 1 << 20

// Loops that don't end would multiply too, if they were tried again on every pass of another.
const max_tries = 8

pub type Effort {
  variant_count: Size,
  patient: VariantSet,
  ledger: Ledger,
  endings: Endings = Endings.new(),
  overrun: Map<VisitId, VariantSet> = Map(),
  patience_spent: Map<VisitId, VariantSet> = Map(),
  // How often each variant has abandoned a loop that it tried, by each chain of calls.
  pub readonly failures: Map<(Context, Size), List<u32>> = Map(),
  // The variants on which each loop has led back to itself by a deep chain of calls.
  recursive: Map<Size, VariantSet> = Map(),
}

pub fn Effort.new(variant_count: Size, patient: VariantSet) -> Effort {
  block_limits = List.filled_by(variant_count, variant => {
    if patient.has(variant) { patient_blocks } else { many_blocks }
  })

  Effort { variant_count, patient, ledger: Ledger.new(block_limits) }
}

pub fn Effort.costly(self, id: VisitId) -> read VariantSet { @ledger.costly(id) }
pub fn Effort.abandoned(self, id: VisitId) -> read VariantSet { @ledger.abandoned(id) }

// Decides whether the loop is worth trying, for each variant that's new to this visit.
pub fn Effort.begin(edit self, contexts: Contexts, id: VisitId, variants: VariantSet) {
  fresh = @ledger.open(id, variants)
  if fresh.is_empty() { return }

  hopeless = @hopeless(contexts, contexts.visit(id), fresh)
  if not hopeless.is_empty() { _ = @ledger.abandon(contexts, id, hopeless) }
}

// A visit is hopeless if its loop is recursive, or has failed too often, or is an uncounted one
// inside a visit on which patience is spent.
fn Effort.hopeless(self, contexts: Contexts, visit: Visit, variants: VariantSet) -> VariantSet {
  recursive = @recursive.get(visit.loop_id)
  failures = @failures.get((contexts.chain_of(visit.context), visit.loop_id))
  impatient = @patience_spent_on(contexts, visit.outer)
  var found = VariantSet.new()
  for variant in variants.iter() {
    if (recursive is some(set) and set.has(variant))
        or (failures is some(counts) and counts[variant] >= max_tries)
        or (impatient.has(variant) and @endings.was_uncounted(visit.loop_id, variant)) {
      found.add(variant)
    }
  }

  found
}

fn Effort.patience_spent_on(self, contexts: Contexts, pass: Pass?) -> VariantSet {
  var found = VariantSet.new()
  if @patience_spent.is_empty() { return found }

  for around in contexts.enclosing(pass) {
    found.add_all(@patience_spent.get(around.visit) else continue)
  }

  found
}

// Counts one block of the pass. `is_repeat` says whether it's the one that begins it.
pub fn Effort.charge(
  edit self,
  contexts: Contexts,
  pass: Pass,
  is_repeat: Bool,
  variants: VariantSet,
) {
  @ledger.charge_block(contexts, pass, variants)
  if is_repeat {
    @ledger.charge_repeat(contexts, pass, variants)
    if variants.has_any(@patient) {
      spent = both(both(copy @ledger.costly(pass.visit), @patient), variants)
      if not spent.is_empty() {
        @patience_spent.get_or_insert(pass.visit, VariantSet.new()).add_all(spent)
      }
    }
  }

  // An outer loop is judged at its own blocks, once an inner one has ended or been abandoned.
  repeats = @ledger.repeats(pass.visit)
  overrun = VariantSet.of(variants.iter().filter(variant => repeats[variant] > max_nested_repeats))
  if overrun.is_empty() { return }

  @overrun.get_or_insert(pass.visit, VariantSet.new()).add_all(overrun)
  @abandon(contexts, pass.visit, overrun)
}

// Notes that the variants leave an inner loop, from this address.
pub fn Effort.leave(
  edit self,
  contexts: Contexts,
  pass: Pass,
  source: Address,
  take variants: VariantSet,
) {
  variants.remove_all(@ledger.abandoned(pass.visit))
  uncounted = @endings.note(contexts.visit(pass.visit).loop_id, pass, source, variants)
  @ledger.end_exemption(contexts, pass.visit, without(variants, uncounted))
  @ledger.exempt(contexts, pass.visit, both(uncounted, @patient))
}

pub fn Effort.abandon(edit self, contexts: Contexts, id: VisitId, variants: VariantSet) {
  failing = @ledger.abandon(contexts, id, variants)
  if failing.is_empty() { return }

  visit = contexts.visit(id)
  edit failures = @failures.get_or_insert_by(
    (contexts.chain_of(visit.context), visit.loop_id),
    () => List.filled(@variant_count, u32(0)),
  )
  for variant in failing.iter() { failures[variant] += 1 }
}

// Abandons the visit, and makes each later one to its loop hopeless, by any chain of calls.
pub fn Effort.abandon_recursive(edit self, contexts: Contexts, id: VisitId, variants: VariantSet) {
  @recursive.get_or_insert(contexts.visit(id).loop_id, VariantSet.new()).add_all(variants)
  @abandon(contexts, id, variants)
}

// Returns the variants on which each loop was crowded.
pub fn Effort.crowded(self, contexts: Contexts) -> Map<Size, VariantSet> {
  var found = Map<Size, VariantSet>()
  for id, ending in @endings.by_visit {
    uncounted = without(copy ending.uncounted, @ledger.abandoned(id))
    if uncounted.is_empty() { continue }
    for around in contexts.enclosing(contexts.visit(id).outer) {
      crowded = both(copy uncounted, @overrun.get(around.visit) else continue)
      if not crowded.is_empty() {
        found.get_or_insert(contexts.visit(around.visit).loop_id, VariantSet.new()).add_all(crowded)
      }
    }
  }

  found
}
