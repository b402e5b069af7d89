// A helper is analyzed separately for each chain of calls that leads to it, so that what one caller
// passes isn't mixed with what another does. Such a chain is a context, and so is each copy of one.
import ./instructions { Address }
import ./quotas { Quota }
import ./variants { VariantSet, without }

// Chains multiply with depth, and recursion makes them endless. So once a variant has reached a
// call by this many, the rest are told apart only by their last two calls. That loses detail, but
// no path.
pub const usual_chains: u16 = 64

// A loop whose body calls its way back to the loop is followed only this many calls deep.
const max_recursion = 16

pub type Context = distinct u32

pub const outermost = Context(0)

// The call that leads to a context, and what tells it from the others that the same call leads to.
type Link { call: Address, origin: Origin }

// A shared chain stands for every chain with the same call before its last.
type Origin = one(caller: Context) | shared(previous_call: Address) | copied(ChainCopy)

// A chain is copied to keep apart calls that have the same callers. That uses up no chains.
type ChainCopy {
  chain: Context,
  target: Address? = none,  // Where the call goes, if it's through a register.
  caller: Context? = none,  // The copy that makes the call, as in code that targets share.
  pass: Pass? = none,       // The pass of a loop in which the call is made.
}

// A pass of a loop, other than its first. That one counts as part of the code around the loop.
// A pass `is_leaving` in code that's written inside the loop, but only leads out of it.
pub data Pass { visit: VisitId, repeats: u16, is_leaving: Bool = false }

// A loop, as it's entered in one context. `outer` is the pass that it's inside, which may be of a
// caller's loop.
pub data Visit { context: Context, outer: Pass?, loop_id: Size }
pub type VisitId = distinct u32

pub type Contexts {
  // The link at position n is context n + 1. For a chain, the set says who has entered it.
  entered: Map<Link, VariantSet> = Map(),
  visit_depths: Map<Visit, Int> = Map(),
  // The callers that get a chain of their own for each call.
  chains: Quota<Address>,
  // The first target to make a call needs no copy of the callee, and most have no rival.
  first_targets: Quota<(Context, Address)>,
  // Copies of copies multiply as chains do, so they have the same limit.
  deeper_copies: Quota<Address>,
}

spec fn Contexts.has_own_chain(self, caller: Context, call: Address, variant: Int) -> Bool {
  @entered.get(Link { call, origin: :one(caller) }) is some(variants) and variants.has(variant)
}

pub fn Contexts.new(variant_count: Size, chains_per_call: u16) -> Contexts {
  Contexts {
    chains: Quota.new(variant_count, chains_per_call),
    first_targets: Quota.new(variant_count, 1),
    deeper_copies: Quota.new(variant_count, chains_per_call),
  }
}

// Returns the context in which each of the variants makes this call, which is the same every time.
pub fn Contexts.enter(
  edit self,
  caller: Context,
  call: Address,
  variants: VariantSet,
) -> List<(Context, VariantSet)> {
  claim every entry in result { entry.0 != outermost }
  claim every variant: Int {
    variants.has(variant) == any entry in result { entry.1.has(variant) }
  }

  // Whether a variant gets a chain of its own depends on its own history alone.
  claim every variant in 0..@chains.variant_count {
    is_new = variants.has(variant)
      and not (old @chains).has_granted(call, caller, variant)
      and (old @chains).count(call, variant) < @chains.limit
    @chains.count(call, variant) == (old @chains).count(call, variant) + Int(is_new)
      and @chains.has_granted(call, caller, variant)
        == (is_new or (old @chains).has_granted(call, caller, variant))
  }

  claim every variant: Int {
    is_granted = variants.has(variant) and @chains.has_granted(call, caller, variant)
    caller == outermost
      or @has_own_chain(caller, call, variant)
        == (is_granted or (old self).has_own_chain(caller, call, variant))
  }

  claim every other: Address, variant: Int {
    if other != call {
      @chains.count(other, variant) == (old @chains).count(other, variant)
    }
  }

  own = @chains.grant(call, caller, variants)
  sharing = without(copy variants, own)
  var callees = List<(Context, VariantSet)>()
  if not own.is_empty() {
    callees.push((@enter_chain(Link { call, origin: :one(caller) }, own), own))
  }

  if not sharing.is_empty() {
    callees.push((@enter_chain(@shared_link(caller, call), sharing), sharing))
  }

  callees
}

// Returns the chains that these variants have entered by this call. There are at most two.
pub fn Contexts.entered_by(
  self,
  caller: Context,
  call: Address,
  variants: VariantSet,
) -> List<Context> {
  links = [Link { call, origin: :one(caller) }, @shared_link(caller, call)]
  links
    .filter_map(link => @entered.position(link))
    .filter(position => @entered.value_at(position).has_any(variants))
    .map(position => Context(position + 1))
}

// Does what `enter` does for the caller's chain, and returns the copy of each callee that's for
// this pass, this target and this copy of the caller.
pub fn Contexts.enter_copies(
  edit self,
  pass: Pass?,
  caller: Context,
  call: Address,
  target: Address?,
  variants: VariantSet,
) -> List<(Context, VariantSet)> {
  claim every entry in result { entry.0 != outermost }
  claim every variant: Int {
    variants.has(variant) == any entry in result { entry.1.has(variant) }
  }

  var callees = List<(Context, VariantSet)>(), rest = copy variants
  calling = @as_copy(caller)

  // Past the limit on chains, as in recursion, a callee is told apart by its last two calls alone.
  is_told_apart = (calling.caller is not none or calling.target is not none)
    and not @calls_to(calling.chain).is_shared

  // The caller is told apart by all but its pass, or else by just its target, or else not at all.
  if is_told_apart and calling.caller is not none {
    whole = @context_of(ChainCopy { ..calling, pass: none })
    own = @deeper_copies.grant(call, whole, rest)
    callees.append(@enter_with(calling.chain, call, target, whole, pass, own))
    rest.remove_all(own)
  }

  if is_told_apart and calling.target is not none {
    for_target = @copy_for_target(caller)
    later = without(copy rest, @first_targets.grant((calling.chain, call), for_target, rest))
    callees.append(@enter_with(calling.chain, call, target, for_target, pass, later))
    rest.remove_all(later)
  }

  callees.append(@enter_with(calling.chain, call, target, none, pass, rest))
  callees
}

// Makes the call from a chain, and returns the copy of each callee that has these parts.
fn Contexts.enter_with(
  edit self,
  calling_chain: Context,
  call: Address,
  target: Address?,
  caller: Context?,
  pass: Pass?,
  variants: VariantSet,
) -> List<(Context, VariantSet)> {
  claim every entry in result { entry.0 != outermost }
  claim every variant: Int {
    variants.has(variant) == any entry in result { entry.1.has(variant) }
  }

  if variants.is_empty() { return [] }

  var callees = @enter(calling_chain, call, variants)
  for index in 0..callees.size {
    callees[index].0 = @context_of(ChainCopy { chain: callees[index].0, target, caller, pass })
  }

  callees
}

// A chain counts as the copy of itself that has no other parts.
fn Contexts.as_copy(self, context: Context) -> ChainCopy {
  if context != outermost and @link(context).origin is :copied(parts) {
    parts
  } else {
    ChainCopy { chain: context }
  }
}

fn Contexts.context_of(edit self, parts: ChainCopy) -> Context {
  claim parts.chain == outermost or result != outermost

  if parts == (ChainCopy { chain: parts.chain }) { return parts.chain }
  link = Link { call: @link(parts.chain).call, origin: :copied(parts) }
  Context(@entered.position_or_insert(link, VariantSet.new()) + 1)
}

pub fn Contexts.chain_of(self, context: Context) -> Context { @as_copy(context).chain }

// Returns none unless the context's call is through a register.
pub fn Contexts.chosen_target(self, callee: Context) -> Address? { @as_copy(callee).target }

// Returns the context that has this one's chain and target, and no caller or pass.
pub fn Contexts.copy_for_target(edit self, context: Context) -> Context {
  parts = @as_copy(context)
  if parts.caller is none and parts.pass is none { return context }
  @context_of(ChainCopy { chain: parts.chain, target: parts.target })
}

// A chain's calls, from the last one back. Unlike its number, they're the same in every search.
pub data Calls { addresses: List<Address>, is_shared: Bool }

pub fn Calls.is_deep(self) -> Bool { @is_shared or @addresses.size > max_recursion }

pub fn Contexts.calls_to(self, context: Context) -> Calls {
  var chain = @chain_of(context), addresses = List<Address>()
  while chain != outermost {
    addresses.push(@link(chain).call)
    match @link(chain).origin {
      :one(caller) => chain = caller
      :shared(previous) => return Calls { addresses: addresses + [previous], is_shared: true }
      :copied(_) => panic("a chain is made of no copies")
    }
  }

  Calls { addresses, is_shared: false }
}

pub fn Contexts.id_of(edit self, visit: Visit) -> VisitId {
  VisitId(@visit_depths.position_or_insert(visit, @depth(visit.outer) + 1))
}

pub fn Contexts.visit(self, id: VisitId) -> Visit { @visit_depths.key_at(Int(id)) }

// Returns none if the pass is of a caller's loop.
pub fn Contexts.visit_in(self, context: Context, pass: Pass) -> Visit? {
  visit = @visit(pass.visit)
  if visit.context == context { visit } else { none }
}

// Returns the pass and those that it's inside, from the innermost out.
pub fn Contexts.enclosing(self, innermost: Pass?) -> List<Pass> {
  var passes = List<Pass>(), next = innermost
  while next is some(pass) {
    passes.push(pass)
    next = @visit(pass.visit).outer
  }

  passes
}

fn Contexts.depth(self, pass: Pass?) -> Int {
  if pass is some(current) { @visit_depths.value_at(Int(current.visit)) } else { 0 }
}

fn Contexts.link(self, context: Context) -> Link { @entered.key_at(Int(context) - 1) }

fn Contexts.shared_link(self, caller: Context, call: Address) -> Link {
  Link {
    call,
    origin: if caller == outermost { :one(caller) } else { :shared(@link(caller).call) },
  }
}

fn Contexts.enter_chain(edit self, link: Link, variants: VariantSet) -> Context {
  position = @entered.position_or_insert(link, VariantSet.new())
  @entered.value_at(position).add_all(variants)
  Context(position + 1)
}

// Orders contexts by their calls. Their numbers won't do, since those depend on which variants are
// listed.
pub fn Contexts.precedes(self, first: Context, second: Context) -> Bool {
  var a = first, b = second
  while a != b {
    if a == outermost or b == outermost { return a == outermost }

    (left, right) = (@link(a), @link(b))
    if left.call != right.call { return left.call < right.call }
    match (left.origin, right.origin) {
      (:one(x), :one(y)) => (a, b) = (x, y)
      (:shared(x), :shared(y)) => return x < y
      // Copies go by pass, caller, chain and target. One that lacks a part comes first.
      (:copied(x), :copied(y)) => if x.pass != y.pass {
        return x.pass is none or (y.pass is not none and @pass_precedes(x.pass, y.pass))
      } else if x.caller != y.caller {
        (some(p), some(q)) = (x.caller, y.caller) else return x.caller is none
        (a, b) = (p, q)
      } else if x.chain != y.chain {
        (a, b) = (x.chain, y.chain)
      } else {
        (some(s), some(t)) = (x.target, y.target) else return x.target is none
        return s < t
      }
      else => return left.origin.rank() < right.origin.rank()
    }
  }

  false
}

fn Origin.rank(self) -> Int {
  match self {
    :one(_) => 0
    :shared(_) => 1
    :copied(_) => 2
  }
}

// Orders passes likewise, with inner loops first, and earlier passes before later ones. Those that
// are leaving come last, since the loop may yet be abandoned.
pub fn Contexts.pass_precedes(self, first: Pass?, second: Pass?) -> Bool {
  p = first else return false
  q = second else return true
  if @depth(p) != @depth(q) { return @depth(p) > @depth(q) }
  if p.visit == q.visit { return (p.is_leaving, p.repeats) < (q.is_leaving, q.repeats) }

  (a, b) = (@visit(p.visit), @visit(q.visit))
  if a.outer != b.outer { return @pass_precedes(a.outer, b.outer) }
  if a.context != b.context { return @precedes(a.context, b.context) }
  a.loop_id < b.loop_id
}
