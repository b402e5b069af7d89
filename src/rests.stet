// Decides when a callee can wait to be analyzed again.
//
// A counter's list gains one number in each round of its loop, and may take 280 to settle. Most
// callees only carry it along. So once a call has had more rounds than known bits need, its callee
// rests unless it keeps changing something for its caller. The loop goes on with what the callee
// has returned so far, and the callee catches up afterward.
//
// This changes only the order of the work, so no list is any less exact for it.
import bitset { BitSet }
import ./contexts { Context }
import ./flow
import ./graph { NodeId, Place }
import ./image { Image }
import ./instructions { Address, Register }
import ./machine { first_saved_register }
import ./variants { VariantSet, both }

// A call is made twice in a round: with a new state, and again when its callee has returned.
const calls_before_rest: u8 = 2 * 20
const calls_after_change: u8 = 2 * 4

pub type Rests {
  with_lists: VariantSet,  // Only the variants that keep lists let a callee rest.
  variant_count: Size,
  // For each register that carries results, the addresses from which a routine may go on to use it.
  users: List<(Register, BitSet)>,
  calls: Map<(NodeId, Context), Call> = Map(),
}

// `left` says how many more times each variant makes the call before its callee rests.
type Call { target: Address, left: List<u8>, rested: VariantSet = VariantSet.new() }

pub fn Rests.new(image: Image, variant_count: Size, with_lists: VariantSet) -> Rests {
  carriers: List<Register> = List.filled_by(first_saved_register - 1, at => Register(at + 1))
  users = if with_lists.is_empty() { [] } else { flow.users(image, carriers) }
  Rests { with_lists, variant_count, users }
}

// Returns the variants on which the callee rests. The call isn't counted on those that are still
// `behind` with an earlier one, since it adds nothing to their work.
pub fn Rests.count(
  edit self,
  source: NodeId,
  callee: Place,
  variants: VariantSet,
  behind: VariantSet,
) -> VariantSet {
  var resting = VariantSet.new()
  if not variants.has_any(@with_lists) { return resting }

  edit call = @calls.get_or_insert_by((source, callee.context), () => Call {
    target: callee.address,
    left: List.filled(@variant_count, calls_before_rest),
  })

  for variant in both(copy variants, @with_lists).list() {
    if call.left[variant] == 0 {
      resting.add(variant)
    } else if not behind.has(variant) {
      call.left[variant] -= 1
    }
  }

  call.rested.add_all(resting)
  resting
}

// Returns the registers that come back from the routine just as they went in.
pub fn Rests.left_alone(self, routine: Address) -> List<Register> {
  @users.filter_map(((register, using)) => if using.has(routine) { none } else { register })
}

// Call this when a callee has a new way to return. Of the variants that have ever let it rest, it
// wakes those that `changing` returns, given the registers to overlook. Returns them all.
pub fn Rests.wake(
  edit self,
  source: NodeId,
  callee: Context,
  variants: VariantSet,
  changing: fn(VariantSet, [Register]) -> VariantSet,
) -> VariantSet {
  known = @calls.get((source, callee)) else return VariantSet.new()
  rested = both(copy known.rested, variants)
  if rested.is_empty() { return rested }

  for variant in changing(rested, @left_alone(known.target)).list() {
    @calls[(source, callee)].left[variant] = calls_after_change
  }

  rested
}
