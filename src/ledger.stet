// Who pays for a pass of a loop.
//
// Each visit to a loop has an account, which counts two costs for each variant: the blocks that are
// run, in helpers too, and the repeats. A cost is paid by the loop that it's in, and again by each
// loop around that one, as far out as the first that's been abandoned. Repeats have three
// exceptions:
// - A loop gives back all of its own when it's abandoned.
// - So does one that's made exempt, and it passes no more on until that ends.
// - A loop doesn't pay for those on its way out, which run once however many passes lead to them.
import ./contexts { Contexts, Pass, VisitId }
import ./variants { VariantSet, both, without }

// `block_limits` says how many blocks make a loop costly, on each variant.
pub type Ledger { block_limits: List<u32>, accounts: Map<VisitId, Account> = Map() }

type Account {
  blocks: List<u32>,
  repeats: List<u32>,
  opened: VariantSet = VariantSet.new(),
  abandoned: VariantSet = VariantSet.new(),
  exempt: VariantSet = VariantSet.new(),
  costly: VariantSet = VariantSet.new(),
}

pub fn Ledger.new(take block_limits: List<u32>) -> Ledger { Ledger { block_limits } }

pub fn Ledger.abandoned(self, id: VisitId) -> read VariantSet { @accounts[id].abandoned }
pub fn Ledger.costly(self, id: VisitId) -> read VariantSet { @accounts[id].costly }
pub fn Ledger.repeats(self, id: VisitId) -> [u32] { @accounts[id].repeats }

// Returns the variants that are new to the visit.
pub fn Ledger.open(edit self, id: VisitId, variants: VariantSet) -> VariantSet {
  edit account = @accounts.get_or_insert_by(id, () => Account {
    blocks: List.filled(@block_limits.size, u32(0)),
    repeats: List.filled(@block_limits.size, u32(0)),
  })

  if account.opened.has_all(variants) { return VariantSet.new() }
  fresh = without(copy variants, account.opened)
  account.opened.add_all(fresh)
  fresh
}

pub fn Ledger.charge_block(edit self, contexts: Contexts, pass: Pass, take payers: VariantSet) {
  for around in contexts.enclosing(pass) {
    edit account = @accounts[around.visit]
    payers.remove_all(account.abandoned)
    for variant in payers.iter() {
      account.blocks[variant] += 1
      if account.blocks[variant] == @block_limits[variant] { account.costly.add(variant) }
    }
  }
}

pub fn Ledger.charge_repeat(edit self, contexts: Contexts, pass: Pass, variants: VariantSet) {
  @add_repeats(contexts, pass, variants, _ => 1)
}

// Returns the variants that hadn't abandoned the visit already.
pub fn Ledger.abandon(
  edit self,
  contexts: Contexts,
  id: VisitId,
  take variants: VariantSet,
) -> VariantSet {
  variants.remove_all(@accounts[id].abandoned)
  @accounts[id].abandoned.add_all(variants)
  @give_back_repeats(contexts, id, without(copy variants, @accounts[id].exempt))
  variants
}

pub fn Ledger.exempt(edit self, contexts: Contexts, id: VisitId, take variants: VariantSet) {
  variants.remove_all(@accounts[id].exempt)
  @accounts[id].exempt.add_all(variants)
  @give_back_repeats(contexts, id, variants)
}

// The loops around the visit then pay for all of its repeats so far.
pub fn Ledger.end_exemption(edit self, contexts: Contexts, id: VisitId, variants: VariantSet) {
  if not variants.has_any(@accounts[id].exempt) { return }

  ending = both(copy variants, @accounts[id].exempt)
  @accounts[id].exempt.remove_all(ending)
  spent = copy @accounts[id].repeats
  @add_repeats(contexts, contexts.visit(id).outer, ending, variant => spent[variant])
}

fn Ledger.give_back_repeats(edit self, contexts: Contexts, id: VisitId, variants: VariantSet) {
  if variants.is_empty() { return }

  spent = copy @accounts[id].repeats
  @add_repeats(contexts, contexts.visit(id).outer, variants, variant => -Int(spent[variant]))
}

// Adds each variant's amount to every account that pays for a repeat in the pass.
fn Ledger.add_repeats(
  edit self,
  contexts: Contexts,
  pass: Pass?,
  take payers: VariantSet,
  amount: fn(Int) -> Int,
) {
  for around in contexts.enclosing(pass) {
    edit account = @accounts[around.visit]
    payers.remove_all(account.abandoned)
    if around.is_leaving { continue }

    for variant in payers.iter() {
      account.repeats[variant] = u32(amount(variant) + account.repeats[variant])
    }

    payers.remove_all(account.exempt)
  }
}
