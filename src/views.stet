// What the analysis does for one variant, with no sharing and no other variants. It's never built.
//
// The machine is proved to do just this for each variant, whatever the others hold. The lemmas at
// the end show that it covers what the real processor does.
import ./blocks { Block }
import ./features { FeatureSet }
import ./image { Image }
import ./instructions { Address, Condition, Instruction, Operand, Operation, Pointer, Register }
import ./knowledge { Known, Side, any_input, anything, exactly, may_hold, one_of, read_widely }
import ./known_bits { KnownBits }
import ./machine { Destination }
import ./processor { Core, Ram }
import ./ram { Addresses, join_first, overlaid, stored }
import ./values { merged }

// One variant's part of a `machine.State`.
pub spec data View { registers: [Known], memory: [Known], written: [Known] }
  where registers.size == 16 and memory.size == 65_536 and written.size == 65_536

pub spec fn View.set(self, register: Register, known: Known) -> View {
  if register == 0 {
    self
  } else {
    View { ..self, registers: @registers.with_item_at(register, known) }
  }
}

pub spec fn View.addresses(self, pointer: Pointer) -> Addresses {
  Addresses { base: @registers[pointer.base].bits, offset: pointer.offset }
}

// Joins the bits at those of the addresses that are below `end`, and at the one with the least
// base.
spec fn joined(memory: [Known], addresses: Addresses, end: Int) -> KnownBits {
  require memory.size == 65_536, 0 <= end <= 65_536
  claim every bound: KnownBits {
    bound.includes(result)
      == (bound.includes(memory[addresses.base.low +% addresses.offset].bits)
        and every address: u16 {
          if address < end and addresses.has(address) { bound.includes(memory[address].bits) }
        })
  }

  if end == 0 { return memory[addresses.base.low +% addresses.offset].bits }
  lower = joined(memory, addresses, end - 1)
  if addresses.has(u16(end - 1)) { lower.join(memory[end - 1].bits) } else { lower }
}

pub spec fn View.bits_at(self, pointer: Pointer) -> KnownBits {
  opaque

  claim every bound: KnownBits {
    bound.includes(result) == every address: u16 {
      if @addresses(pointer).has(address) { bound.includes(@memory[address].bits) }
    }
  }

  prove @addresses(pointer).has(@registers[pointer.base].bits.low +% pointer.offset)

  joined(@memory, @addresses(pointer), 65_536)
}

pub spec fn View.load(self, pointer: Pointer) -> Known {
  opaque
  index = @registers[pointer.base]
  bases = index.choices() else return read_widely(@bits_at(pointer), index)
  join_first(bases.map(base => @memory[base +% pointer.offset]), bases.size)
}

// What a store leaves in one word.
pub spec fn View.stored_at(self, known: Known, pointer: Pointer, address: u16) -> Known {
  held = @memory[address]
  bases = @registers[pointer.base].narrow_choices()
    else return stored(@addresses(pointer), address, held, known)
  if bases.has(address -% pointer.offset) { held.join(known) } else { held }
}

pub spec fn View.store(self, known: Known, pointer: Pointer) -> View {
  View {
    registers: @registers,
    memory: range_list(0, 65_536).map(at => @stored_at(known, pointer, u16(at))),
    written: range_list(0, 65_536)
      .map(at => stored(@addresses(pointer), u16(at), @written[at], anything)),
  }
}

pub spec fn read_image(image: Image, base: Known, offset: u16) -> Known {
  bases = base.choices() else return read_widely(known_bits.anything, base)
  if any number in bases { number +% offset >= image.words.size } { return any_input() }
  one_of(bases.map(number => u16.wrap(image.words.get(number +% offset) else 0)))
}

pub spec fn View.compute(self, operation: Operation, left: Register, right: Operand) -> Known {
  match right {
    :register(n) => knowledge.compute(operation, @registers[left], @registers[n], n == left)
    :number(n) => knowledge.compute(operation, @registers[left], exactly(n), false)
  }
}

pub spec fn View.execute(
  self,
  image: Image,
  features: FeatureSet,
  step_limit: u16,
  instruction: Instruction,
) -> View {
  (register, found) = match instruction {
    :compute(operation, a, b, operand) => (a, @compute(operation, b, operand))
    :features(a) => (a, exactly(features.word))
    :has(a, feature) => (a, exactly(u16(features.has(feature))))
    :input(a, _, _) => (a, any_input())
    :load(a, pointer) => (a, @load(pointer))
    :rom(a, pointer) => (a, read_image(image, @registers[pointer.base], pointer.offset))
    :store(a, pointer) => return @store(@registers[a], pointer)
    :output(_, _, _) | :halt | :ret | :jump(_) | :call(_) | :switch(_, _) | :branch(_, _, _, _) =>
      return self
  }

  @set(register, found.kept(step_limit))
}

// Executes the instructions from `first` up to, but not including, `end`.
pub spec fn View.run(
  self,
  image: Image,
  features: FeatureSet,
  step_limit: u16,
  first: Address,
  end: Int,
) -> View {
  require end <= 65_536
  decreases max(end, 0)

  if end <= first { return self }
  before = @run(image, features, step_limit, first, end - 1)
  instruction = image.instruction_at(u16(end - 1)) else return before
  before.execute(image, features, step_limit, instruction)
}

pub spec fn View.narrowed(
  self,
  register: Register,
  condition: Condition,
  side: Side,
  other: Known,
) -> View {
  @set(register, @registers[register].given(condition, side, other))
}

// What's known once the condition is found to hold.
pub spec fn View.given(self, condition: Condition, a: Register, b: Register) -> View {
  @narrowed(a, condition, :left, @registers[b]).narrowed(b, condition, :right, @registers[a])
}

// What's known once the pointer is found to lead to the target.
pub spec fn View.toward(self, pointer: Pointer, target: Address) -> View {
  @narrowed(pointer.base, :equal, :left, exactly(target -% pointer.offset))
}

pub spec fn View.may_go_through(
  self,
  pointer: Pointer,
  is_call: Bool,
  to: Destination,
  after: View,
) -> Bool {
  bases = @registers[pointer.base].choices() else return to == :unknown and after == self
  :jump(target) | :call(target) = to else return false
  (to is :call(_)) == is_call
    and bases.has(target -% pointer.offset)
    and after == @toward(pointer, target)
}

pub spec fn View.may_skip(self, index: Register, last_case: u16, skipped: u16) -> Bool {
  skipped <= last_case
    and may_hold(
      if skipped < last_case { :equal } else { :at_least },
      @registers[index],
      exactly(skipped),
    )
}

// What's known once a switch is found to skip this many instructions.
pub spec fn View.skipping(self, index: Register, last_case: u16, skipped: u16) -> View {
  @narrowed(index, if skipped < last_case { :equal } else { :at_least }, :left, exactly(skipped))
}

pub proof fn case_is_in_range(view: View, index: Register, last_case: u16, skipped: u16) {
  claim if view.may_skip(index, last_case, skipped) {
    min(view.registers[index].bits.low, last_case) <= skipped <= view.registers[index].bits.high
  }
}

// Having executed the instruction at `pc`, the variant may go to `to`, where `after` is known.
pub spec fn View.may_go(
  self,
  pc: Address,
  instruction: Instruction,
  to: Destination,
  after: View,
) -> Bool {
  next = pc +% 1
  match instruction {
    :halt => false
    :ret => to == :caller and after == self
    :jump(pointer) => @may_go_through(pointer, false, to, after)
    :call(pointer) => @may_go_through(pointer, true, to, after)
    :branch(condition, a, b, target) => {
      opposite = condition.opposite()
      (to == :jump(target)
          and may_hold(condition, @registers[a], @registers[b])
          and after == @given(condition, a, b))
        or (to == :jump(next)
          and may_hold(opposite, @registers[a], @registers[b])
          and after == @given(opposite, a, b))
    }
    :switch(index, last_case) => to is :jump(address)
      and @may_skip(index, last_case, address -% next)
      and after == @skipping(index, last_case, address -% next)
    else => to == :jump(next) and after == self
  }
}

// A variant that enters the block with this view may leave it for `to`, where `after` is known.
pub spec fn View.may_leave(
  self,
  image: Image,
  features: FeatureSet,
  step_limit: u16,
  block: Block,
  to: Destination,
  after: View,
) -> Bool {
  opaque
  (every address in Int(block.first)..block.last { image.instruction_at(u16(address)) is not none })
    and image.instruction_at(block.last) is some(instruction)
    and @run(image, features, step_limit, block.first, block.last + 1)
      .may_go(block.last, instruction, to, after)
}

spec fn zeros(count: Int) -> [Known] { range_list(0, count).map(_ => exactly(0)) }

pub spec fn at_reset() -> View {
  View { registers: zeros(16), memory: zeros(65_536), written: zeros(65_536) }
}

pub spec fn View.entering(self) -> View { View { ..self, written: zeros(65_536) } }

pub spec fn View.resume(self, at_return: View) -> View {
  View {
    registers: range_list(0, 16)
      .map(at => if at < 8 { at_return.registers[at] } else { @registers[at] }),
    memory: range_list(0, 65_536)
      .map(at => overlaid(at_return.written[at], at_return.memory[at], @memory[at])),
    written: range_list(0, 65_536)
      .map(at => overlaid(at_return.written[at], at_return.written[at], @written[at])),
  }
}

pub spec fn View.join(self, other: View) -> View {
  View {
    registers: range_list(0, 16).map(at => @registers[at].join(other.registers[at])),
    memory: range_list(0, 65_536).map(at => @memory[at].join(other.memory[at])),
    written: range_list(0, 65_536).map(at => @written[at].join(other.written[at])),
  }
}

// What's known after a merge, of a variant that was there already, or that arrives, or both.
pub spec fn View.merge(self, is_present: Bool, arrives: Bool, incoming: View) -> View {
  claim every at in 0..16 {
    result.registers[at] == merged(is_present, arrives, @registers[at], incoming.registers[at])
  }

  claim every at in 0..65_536 {
    result.memory[at] == merged(is_present, arrives, @memory[at], incoming.memory[at])
  }

  claim every at in 0..65_536 {
    result.written[at] == merged(is_present, arrives, @written[at], incoming.written[at])
  }

  if is_present == arrives { @join(incoming) } else if is_present { self } else { incoming }
}

pub proof fn same_parts(a: View, b: View) {
  claim if (every at in 0..16 { a.registers[at] == b.registers[at] })
      and (every at: u16 {
        a.memory[at] == b.memory[at] and a.written[at] == b.written[at]
      }) {
    a == b
  }
}

// The view allows all that the core holds, and each word that it calls unwritten is as it was when
// the current call began.
pub spec fn View.covers(self, core: Core, at_call: Ram) -> Bool {
  (every register in 0..16 { @registers[register].allows(core.registers[register]) })
    and every address: u16 {
      @memory[address].allows(core.ram[address])
        and (@written[address].bits.high != 0 or core.ram[address] == at_call[address])
    }
}

// It covers every real state that `other` does.
pub spec fn View.includes(self, other: View) -> Bool {
  opaque
  every core: Core, at_call: Ram {
    if other.covers(core, at_call) { @covers(core, at_call) }
  }
}

pub proof fn reset_is_covered() {
  claim at_reset().covers(processor.cleared(), processor.cleared().ram)
}

pub proof fn instruction_is_covered(
  view: View,
  core: Core,
  at_call: Ram,
  image: Image,
  features: FeatureSet,
  step_limit: u16,
  instruction: Instruction,
  input: u16,
) {
  require view.covers(core, at_call)
  claim view.execute(image, features, step_limit, instruction)
    .covers(core.execute(image, features, instruction, input), at_call)

  if instruction is :load(_, pointer) { load_is_covered(view, core, at_call, pointer) }
  if instruction is :store(a, pointer) {
    store_is_covered(view, core, at_call, image, features, a, pointer, input)
  }
}

proof fn load_is_covered(view: View, core: Core, at_call: Ram, pointer: Pointer) {
  require view.covers(core, at_call)
  claim view.load(pointer).allows(core.ram[core.address(pointer)])

  address = core.address(pointer)
  if view.registers[pointer.base].choices() is some(bases) {
    prove bases.has(core.registers[pointer.base])
  } else {
    prove view.addresses(pointer).has(address)
    prove view.bits_at(pointer).allows(core.ram[address])
  }
}

proof fn store_is_covered(
  view: View,
  core: Core,
  at_call: Ram,
  image: Image,
  features: FeatureSet,
  a: Register,
  pointer: Pointer,
  input: u16,
) {
  require view.covers(core, at_call)
  claim view.store(view.registers[a], pointer)
    .covers(core.execute(image, features, :store(a, pointer), input), at_call)

  addresses = view.addresses(pointer)
  prove addresses.has(core.address(pointer))
  prove every address: u16 {
    if addresses.base.low == addresses.base.high and addresses.has(address) {
      address == core.address(pointer)
    }
  }
}

// Whichever way the processor goes, the analysis goes too, or else says that it doesn't know.
pub proof fn way_is_covered(
  view: View,
  core: Core,
  at_call: Ram,
  pc: Address,
  instruction: Instruction,
) {
  require view.covers(core, at_call), instruction is not :halt | :ret | :call(_)
  claim view.may_go(pc, instruction, :unknown, view) or any after: View {
    view.may_go(pc, instruction, :jump(core.next(pc, instruction)), after)
      and after.covers(core, at_call)
  }

  if instruction is :branch(condition, a, b, _) {
    found = if condition.holds(core.registers[a], core.registers[b]) {
      condition
    } else {
      condition.opposite()
    }

    test_is_covered(view, core, at_call, found, a, b)
  }
}

proof fn test_is_covered(
  view: View,
  core: Core,
  at_call: Ram,
  condition: Condition,
  a: Register,
  b: Register,
) {
  require view.covers(core, at_call), condition.holds(core.registers[a], core.registers[b])
  claim may_hold(condition, view.registers[a], view.registers[b])
  claim view.given(condition, a, b).covers(core, at_call)
}

pub proof fn call_is_covered(view: View, core: Core, at_call: Ram, pointer: Pointer) {
  require view.covers(core, at_call)
  claim view.may_go_through(pointer, true, :unknown, view)
    or view.may_go_through(
      pointer,
      true,
      :call(core.address(pointer)),
      view.toward(pointer, core.address(pointer)),
    )
  claim view.toward(pointer, core.address(pointer)).covers(core, at_call)
  claim view.toward(pointer, core.address(pointer)).entering().covers(core, core.ram)
}

pub proof fn return_is_covered(
  outer: View,
  caller: Core,
  at_outer_call: Ram,
  at_return: View,
  core: Core,
) {
  require outer.covers(caller, at_outer_call), at_return.covers(core, caller.ram)
  claim outer.resume(at_return).covers(core.returned_to(caller), at_outer_call)
}

proof fn join_is_covered(a: View, b: View, core: Core, at_call: Ram) {
  require a.covers(core, at_call) or b.covers(core, at_call)
  claim a.join(b).covers(core, at_call)

  prove every x: KnownBits, y: KnownBits { (x.join(y).high != 0) == (x.high != 0 or y.high != 0) }
}

pub proof fn join_includes_both(a: View, b: View) {
  claim every part: View {
    if a.includes(part) or b.includes(part) { a.join(b).includes(part) }
  }

  prove every core: Core, at_call: Ram {
    if a.covers(core, at_call) or b.covers(core, at_call) { a.join(b).covers(core, at_call) }
  } by {
    join_is_covered(a, b, core, at_call)
  }
}

// The view at a place that's reached in either of two ways. None stands for a way that's closed.
pub spec fn either(a: View?, b: View?) -> View? {
  claim every part: View {
    if has(a, part) or has(b, part) { has(result, part) }
  }

  first = a else return b
  second = b else return a
  proof join_includes_both(first, second)
  first.join(second)
}

pub spec fn has(view: View?, part: View) -> Bool { view is some(known) and known.includes(part) }
