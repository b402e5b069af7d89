// Guesses from a loop's text what counts its passes. A way back to its start that leaves the
// counter alone only tries a pass again. A wrong guess can cost an approval, but can't give one.
import graph { Graph }
import ./image { Image }
import ./instructions { Address, Pointer, Register }
import ./loops { Loop }

// Each costs a walk through the loop, so only the likeliest are looked at.
const max_counters = 16

// What may be changed on one pass and still be there on the next. A helper may change anything.
type Holder = register(Register) | word(Pointer) | helper(Pointer)

// `changes` are the instructions that write it.
pub data Counter { changes: List<Address>, is_index: Bool = false, is_tested: Bool = false }

// One pass of a loop.
pub data Body { image: read Image, steps: read Graph, whole: read Loop }

// Returns what may count the passes, the likeliest first. Nothing does if the loop has no way out.
pub fn Body.counters(self) -> List<Counter> {
  if @whole.is_endless(@steps) { return [] }

  var changes = Map<Holder, List<Address>>(), loads = Map<Pointer, List<(Register, Address)>>()
  for address in @whole.addresses() {
    instruction = @image.instruction_at(address) else continue
    if instruction is :load(a, pointer) { loads.get_or_insert(pointer, []).push((a, address)) }
    holder: Holder = match instruction {
      :store(_, pointer) => :word(pointer)
      :call(pointer) => :helper(pointer)
      else => :register(instruction.written() else continue)
    }

    changes.get_or_insert(holder, []).push(address)
  }

  var found = changes.filter_map((holder, changing) => match holder {
    :register(held) => @counter(changing, [(held, [@whole.header])])
    :word(pointer) =>
      @counter(changing, (try loads.get(pointer)).map(((held, at)) => (held, @after(at))))
    :helper(_) => Counter { changes: changing }
  })

  if found.any(counter => counter.is_tested) {
    found.retain(counter => counter.is_index or counter.is_tested)
  }

  found.sort_by(counter => (not counter.is_index, not counter.is_tested))
  found.truncate(max_counters)
  found
}

// Returns the latches that no change of the counter leads to. If there are none, one change may
// undo another, as when the counter is saved and restored. Then the longest way is taken to end the
// pass.
pub fn Body.retries(self, counter: Counter) -> List<Address> {
  later = graph.reachable(counter.changes.flat_map(at => @after(at)), address => @after(address))
  unchanged =
    @whole.latches.filter(latch => not later.has(latch) and not counter.changes.has(latch))
  if not unchanged.is_empty() or not counter.changes.any(at => later.has(at)) { return unchanged }

  latches = Set.of(@whole.latches)
  by_distance = graph.reachable([@whole.header], address => @after(address)).keys()
  farthest = by_distance.last_where(address => latches.has(address))
  @whole.latches.filter(latch => latch != farthest)
}

// `copies` has each register that holds it, and from where. Returns none if nothing reads them.
fn Body.counter(self, changes: [Address], copies: [(Register, List<Address>)]) -> Counter? {
  var counter = Counter { changes }, is_read = false
  for (register, starts) in copies {
    for address in graph.reachable(starts, at => @after_keeping(register, at)) {
      instruction = @image.instruction_at(address) else continue
      if not instruction.operands().has(register) and instruction is not :call(_) { continue }
      is_read = true
      if instruction.pointer()?.base == register { counter.is_index = true }
      if @whole.may_leave(@steps, address) { counter.is_tested = true }
    }
  }

  if is_read { counter } else { none }
}

fn Body.after(self, address: Address) -> List<Address> {
  @steps.successors(address)
    .map(next => u16(next))
    .filter(next => next != @whole.header and @whole.has(next))
}

// Does what `after` does, unless the instruction puts something unrelated in the register.
fn Body.after_keeping(self, register: Register, address: Address) -> List<Address> {
  instruction = @image.instruction_at(address) else return []
  is_replaced = instruction.written() == register and not instruction.operands().has(register)
  if is_replaced { [] } else { @after(address) }
}
