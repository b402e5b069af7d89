// A helper is analyzed separately for each chain of calls that leads to it, so that what one caller
// passes isn't mixed with what another does. Such a chain is a context. So is the copy of one that
// a later pass of a loop gets, or each target of a call through a register, or a helper of code
// that such targets share. Copies don't count as other chains.
import ./instructions { Address }
import ./quotas { Quota }
import ./variants { VariantSet, without }

// Chains multiply with depth, and recursion makes them endless. So once a variant has reached a
// call by this many, the rest are told apart only by their last two calls. That loses detail, but
// no path.
pub const usual_chains: u16 = 64

// A loop whose body calls its way back to the loop is followed only this many calls deep.
const max_recursion = 16

pub type Context = distinct u32

pub const outermost = Context(0)

type Link { call: Address, caller: Caller }

// A shared context stands for every chain with the same call before its last.
type Caller =
  | one(Context)
  | shared(previous_call: Address)
  | toward(target: Address, chain: Context)
  | under(calling_copy: Context, copied: Context)
  | during(Pass, copied: Context)

// A pass of a loop, other than its first. That one counts as part of the code around the loop.
// A pass `is_leaving` in code that's written inside the loop, but only leads out of it.
pub data Pass { visit: VisitId, repeats: u16, is_leaving: Bool = false }

// A loop, as it's entered in one context. `outer` is the pass that it's inside, which may be of a
// caller's loop.
pub data Visit { context: Context, outer: Pass?, loop_id: Size }
pub type VisitId = distinct u32

pub type Contexts {
  // The link at position n is context n + 1. Each comes with the variants that have entered it.
  entered: Map<Link, VariantSet> = Map(),
  visit_depths: Map<Visit, Int> = Map(),
  // The callers that get a chain of their own for each call.
  chains: Quota<Address>,
  // The first target to make a call from a chain needs no copy of the callee, and most have no
  // rival.
  first_targets: Quota<(Context, Address)>,
  // Copies of copies multiply as chains do, so they have the same limit.
  deeper_copies: Quota<Address>,
}

spec fn Contexts.has_own_chain(self, caller: Context, call: Address, variant: Int) -> Bool {
  @entered.get(Link { call, caller: :one(caller) }) is some(variants) and variants.has(variant)
}

pub fn Contexts.new(variant_count: Size, chains_per_call: u16) -> Contexts {
  Contexts {
    chains: Quota.new(variant_count, chains_per_call),
    first_targets: Quota.new(variant_count, 1),
    deeper_copies: Quota.new(variant_count, chains_per_call),
  }
}

// Returns the context in which each of the variants makes this call, which is the same every time.
pub fn Contexts.enter(
  edit self,
  caller: Context,
  call: Address,
  variants: VariantSet,
) -> List<(Context, VariantSet)> {
  claim every entry in result { entry.0 != outermost }
  claim every variant: Int {
    variants.has(variant) == any entry in result { entry.1.has(variant) }
  }

  // Whether a variant gets a chain of its own depends on its own history alone.
  claim every variant in 0..@chains.variant_count {
    is_new = variants.has(variant)
      and not (old @chains).has_granted(call, caller, variant)
      and (old @chains).count(call, variant) < @chains.limit
    @chains.count(call, variant) == (old @chains).count(call, variant) + Int(is_new)
      and @chains.has_granted(call, caller, variant)
        == (is_new or (old @chains).has_granted(call, caller, variant))
  }

  claim every variant: Int {
    is_granted = variants.has(variant) and @chains.has_granted(call, caller, variant)
    caller == outermost
      or @has_own_chain(caller, call, variant)
        == (is_granted or (old self).has_own_chain(caller, call, variant))
  }

  claim every other: Address, variant: Int {
    if other != call {
      @chains.count(other, variant) == (old @chains).count(other, variant)
    }
  }

  own = @chains.grant(call, caller, variants)
  sharing = without(copy variants, own)
  var callees = List<(Context, VariantSet)>()
  if not own.is_empty() {
    callees.push((@admit(Link { call, caller: :one(caller) }, own), own))
  }

  if not sharing.is_empty() {
    callees.push((@admit(@shared_link(caller, call), sharing), sharing))
  }

  callees
}

// Returns the contexts that these variants have entered by this call, of which there are at most
// two.
pub fn Contexts.entered_by(
  self,
  caller: Context,
  call: Address,
  variants: VariantSet,
) -> List<Context> {
  links = [Link { call, caller: :one(caller) }, @shared_link(caller, call)]
  links
    .filter_map(link => @entered.position(link))
    .filter(position => @entered.value_at(position).has_any(variants))
    .map(position => Context(position + 1))
}

// Does what `enter` does, but gives each pass, each chosen target and each copy of the caller its
// own copy of the chain.
pub fn Contexts.enter_during(
  edit self,
  pass: Pass?,
  caller: Context,
  call: Address,
  chosen: Address?,
  variants: VariantSet,
) -> List<(Context, VariantSet)> {
  claim every entry in result { entry.0 != outermost }
  claim every variant: Int {
    variants.has(variant) == any entry in result { entry.1.has(variant) }
  }

  var entered = List<(Context, VariantSet)>(), rest = copy variants
  (route, written, chain) = (@without_pass(caller), @as_written(caller), @chain_of(caller))

  // Past the limit on chains, as in recursion, a callee is told apart by its last two calls alone.
  is_copy = route != chain and not @calls_to(chain).is_shared
  if is_copy and route != written {
    own = @deeper_copies.grant(call, route, rest)
    entered.append(@enter_copy(pass, route, chain, call, chosen, own))
    rest.remove_all(own)
  }

  if is_copy and written != chain {
    var later = copy rest
    later.remove_all(@first_targets.grant((chain, call), written, rest))
    entered.append(@enter_copy(pass, written, chain, call, chosen, later))
    rest.remove_all(later)
  }

  entered.append(@enter_copy(pass, none, chain, call, chosen, rest))
  entered
}

fn Contexts.enter_copy(
  edit self,
  pass: Pass?,
  calling_copy: Context?,
  chain: Context,
  call: Address,
  chosen: Address?,
  variants: VariantSet,
) -> List<(Context, VariantSet)> {
  claim every entry in result { entry.0 != outermost }
  claim every variant: Int {
    variants.has(variant) == any entry in result { entry.1.has(variant) }
  }

  if variants.is_empty() { return [] }

  var entered = @enter(chain, call, variants)
  for index in 0..entered.size {
    var callee = entered[index].0
    if chosen is some(target) {
      callee = @admit(Link { call, caller: :toward(target, callee) }, entered[index].1)
    }

    if calling_copy is some(calling) {
      callee = @admit(Link { call, caller: :under(calling, callee) }, entered[index].1)
    }

    if pass is some(current) {
      callee = @admit(Link { call, caller: :during(current, callee) }, entered[index].1)
    }

    entered[index].0 = callee
  }

  entered
}

fn Contexts.without_pass(self, context: Context) -> Context {
  if context != outermost and @link(context).caller is :during(_, copied) {
    copied
  } else {
    context
  }
}

// Returns the chain, or its copy for the target if its last call is through a register.
pub fn Contexts.as_written(self, context: Context) -> Context {
  route = @without_pass(context)
  if route != outermost and @link(route).caller is :under(_, copied) { copied } else { route }
}

pub fn Contexts.chain_of(self, context: Context) -> Context {
  written = @as_written(context)
  if written != outermost and @link(written).caller is :toward(_, chain) { chain } else { written }
}

// Returns none unless the context's call is through a register.
pub fn Contexts.chosen_target(self, callee: Context) -> Address? {
  if @link(@as_written(callee)).caller is :toward(target, _) { target } else { none }
}

// A chain's calls, from the last one back. Unlike its number, they're the same in every search.
pub data Calls { addresses: List<Address>, is_shared: Bool }

pub fn Calls.is_deep(self) -> Bool { @is_shared or @addresses.size > max_recursion }

pub fn Contexts.calls_to(self, context: Context) -> Calls {
  var chain = @chain_of(context), addresses = List<Address>()
  while chain != outermost {
    addresses.push(@link(chain).call)
    match @link(chain).caller {
      :one(caller) => chain = caller
      :shared(previous) => return Calls { addresses: addresses + [previous], is_shared: true }
      :toward(_, _) | :under(_, _) | :during(_, _) => panic("a chain is made of no copies")
    }
  }

  Calls { addresses, is_shared: false }
}

pub fn Contexts.id_of(edit self, visit: Visit) -> VisitId {
  VisitId(@visit_depths.position_or_insert(visit, @depth(visit.outer) + 1))
}

pub fn Contexts.visit(self, id: VisitId) -> Visit { @visit_depths.key_at(Int(id)) }

// Returns none if the pass is of a caller's loop.
pub fn Contexts.visit_in(self, context: Context, pass: Pass) -> Visit? {
  visit = @visit(pass.visit)
  if visit.context == context { visit } else { none }
}

// Returns the pass and those that it's inside, from the innermost out.
pub fn Contexts.enclosing(self, innermost: Pass?) -> List<Pass> {
  var passes = List<Pass>(), next = innermost
  while next is some(pass) {
    passes.push(pass)
    next = @visit(pass.visit).outer
  }

  passes
}

fn Contexts.depth(self, pass: Pass?) -> Int {
  if pass is some(current) { @visit_depths.value_at(Int(current.visit)) } else { 0 }
}

fn Contexts.link(self, context: Context) -> Link { @entered.key_at(Int(context) - 1) }

fn Contexts.shared_link(self, caller: Context, call: Address) -> Link {
  Link {
    call,
    caller: if caller == outermost { :one(caller) } else { :shared(@link(caller).call) },
  }
}

fn Contexts.admit(edit self, link: Link, variants: VariantSet) -> Context {
  position = @entered.position_or_insert(link, VariantSet.new())
  @entered.value_at(position).add_all(variants)
  Context(position + 1)
}

// Orders contexts by their calls. Their numbers won't do, since those depend on which variants are
// listed.
pub fn Contexts.precedes(self, first: Context, second: Context) -> Bool {
  var a = first, b = second
  while a != b {
    if a == outermost or b == outermost { return a == outermost }

    (left, right) = (@link(a), @link(b))
    if left.call != right.call { return left.call < right.call }
    match (left.caller, right.caller) {
      (:one(x), :one(y)) => (a, b) = (x, y)
      (:shared(x), :shared(y)) => return x < y
      (:during(p, x), :during(q, y)) => if p == q {
        (a, b) = (x, y)
      } else {
        return @pass_precedes(p, q)
      }
      (:toward(s, x), :toward(t, y)) => if x == y { return s < t } else { (a, b) = (x, y) }
      (:under(r, x), :under(s, y)) => (a, b) = if r == s { (x, y) } else { (r, s) }
      else => return left.caller.rank() < right.caller.rank()
    }
  }

  false
}

fn Caller.rank(self) -> Int {
  match self {
    :one(_) => 0
    :shared(_) => 1
    :toward(_, _) => 2
    :under(_, _) => 3
    :during(_, _) => 4
  }
}

// Orders passes likewise, with inner loops first, and earlier passes before later ones. Those that
// are leaving come last, since the loop may yet be abandoned.
pub fn Contexts.pass_precedes(self, first: Pass?, second: Pass?) -> Bool {
  p = first else return false
  q = second else return true
  if @depth(p) != @depth(q) { return @depth(p) > @depth(q) }
  if p.visit == q.visit { return (p.is_leaving, p.repeats) < (q.is_leaving, q.repeats) }

  (a, b) = (@visit(p.visit), @visit(q.visit))
  if a.outer != b.outer { return @pass_precedes(a.outer, b.outer) }
  if a.context != b.context { return @precedes(a.context, b.context) }
  a.loop_id < b.loop_id
}
