// Runs one block of code on many variants at once, with what's known in place of real numbers.
part proofs/machine

import ./blocks { Block }
import ./image { Image }
import ./instructions { Address, Condition, Instruction, Operand, Operation, Pointer, Register }
import ./knowledge { Known, Side, any_input, exactly, may_hold, one_of, read_widely }
import ./known_bits
import ./ram { Addresses, Snapshot, Snapshots, Store }
import ./values { Meeting, Value, Values, chooses, merged, unknown, zero }
import ./variants { Variant, VariantSet }
import ./views { View }

pub const first_saved_register = 8

// `written` is zero at each address that the current call hasn't stored to.
pub type State { registers: [Value; 16], memory: Snapshot, written: Snapshot }

pub const at_reset = State { registers: [zero; 16], memory: ram.zeros, written: ram.zeros }

fn State.with_register(self, register: Register, value: Value) -> State {
  var state = self
  if register != 0 { state.registers[register] = value }
  state
}

// A way out of a block, and the variants that may take it.
pub data Exit { to: Destination, variants: VariantSet, state: State }
pub type Destination = jump(Address) | call(Address) | caller | unknown

pub type Machine {
  pub readonly image: read Image,
  pub readonly fleet: [Variant],
  values: Values,
  snapshots: Snapshots,
  feature_words: Value,
  step_limits: Value,
}
  claim @values.variant_count == @fleet.size and @snapshots.fits(@values)
  claim @values.has(@step_limits)
  claim @values.has(@feature_words) and every position, variant in @fleet {
    @values.known(@feature_words, position) == exactly(variant.features.word)
  }

// All that the state refers to is stored here.
pub spec fn Machine.has(self, state: State) -> Bool {
  (every value in state.registers { @values.has(value) })
    and @snapshots.has(@values, state.memory)
    and @snapshots.has(@values, state.written)
}

// A quick test of that, which spares callers a proof.
pub fn Machine.made(self, state: State) -> Bool {
  claim if result { @has(state) }

  state.registers.all(value => @values.has(value))
    and @snapshots.made(state.memory)
    and @snapshots.made(state.written)
}

// One variant's part of a state. The claims below give each result from that variant's part alone.
pub spec fn Machine.view(self, state: State, variant: Int) -> View {
  opaque

  claim every register in 0..16 {
    result.registers[register] == @values.known(state.registers[register], variant)
  }

  claim every address in 0..65_536 {
    result.memory[address] == @snapshots.known(@values, state.memory, u16(address), variant)
  }

  claim every address in 0..65_536 {
    result.written[address] == @snapshots.known(@values, state.written, u16(address), variant)
  }

  View {
    registers: range_list(0, 16).map(at => @values.known(state.registers[at], variant)),
    memory: range_list(0, 65_536)
      .map(at => @snapshots.known(@values, state.memory, u16(at), variant)),
    written: range_list(0, 65_536)
      .map(at => @snapshots.known(@values, state.written, u16(at), variant)),
  }
}

pub spec fn Machine.step_limit(self, variant: Int) -> u16 {
  @values.known(@step_limits, variant).bits.low
}

// It has only stored more, which changes no earlier state.
pub spec fn Machine.extends(self, earlier: Machine) -> Bool {
  identical(@image, earlier.image)
    and identical(@fleet, earlier.fleet)
    and @step_limits == earlier.step_limits
    and @snapshots.extends(@values, earlier.snapshots, earlier.values)
}

// The variant may leave the block for `to`, where `after` is known.
pub spec fn Machine.may_leave(
  self,
  block: Block,
  on_entry: State,
  variant: Int,
  to: Destination,
  after: View,
) -> Bool {
  0 <= variant < @fleet.size
    and @view(on_entry, variant)
      .may_leave(@image, @fleet[variant].features, @step_limit(variant), block, to, after)
}

// One of the exits takes the variant to `to`, with this view.
pub spec fn Machine.lists(self, exits: [Exit], variant: Int, to: Destination, after: View) -> Bool {
  any exit in exits {
    exit.variants.has(variant) and exit.to == to and @view(exit.state, variant) == after
  }
}

// Each variant has a limit for `Known.kept`. With a limit of 0, it keeps no lists at all.
pub fn Machine.new(image: Image, fleet: [Variant], step_limits: [u16]) -> Machine {
  from image, fleet
  claim identical(result.image, image) and identical(result.fleet, fleet)

  var values = Values.new(fleet.size)
  feature_words = values.per_variant(fleet.map(variant => variant.features.word))
  limits = values.per_variant(step_limits)
  Machine { image, fleet, values, snapshots: Snapshots.new(), feature_words, step_limits: limits }
}

// A variant runs on past an instruction that it lacks, so that its later uses are found too.
pub fn Machine.run(edit self, block: Block, variants: VariantSet, on_entry: State) -> List<Exit> {
  require @made(on_entry), block.first <= block.last
  claim @extends(old self) and every exit in result { @has(exit.state) }
  claim every variant in 0..@fleet.size {
    every to: Destination, after: View {
      @lists(result, variant, to, after)
        == (variants.has(variant) and (old self).may_leave(block, on_entry, variant, to, after))
    }
  }

  var state = on_entry
  for address in Int(block.first)..Int(block.last) + 1 {
    invariant @extends(old self) and @has(state)
    invariant every earlier in Int(block.first)..address {
      @image.instruction_at(u16(earlier)) is not none
    }

    invariant every variant in 0..@fleet.size {
      if variants.has(variant) {
        @view(state, variant) == (old self).view(on_entry, variant)
          .run(@image, @fleet[variant].features, @step_limit(variant), block.first, address)
      }
    }

    instruction = @image.instruction_at(u16(address)) else return []
    state = @execute(instruction, variants, state)
  }

  last = @image.instruction_at(block.last) else panic("it was just executed")
  spec before = self
  exits = @exits(block.last, last, variants, state)
  prove every variant in 0..@fleet.size {
    every to: Destination, after: View {
      if variants.has(variant) {
        (old self).may_leave(block, on_entry, variant, to, after)
          == before.view(state, variant).may_go(block.last, last, to, after)
      }
    }
  }

  taken(self, exits)
}

// Leaves out the exits that no variant takes.
fn taken(_machine: Machine, take exits: List<Exit>) -> List<Exit> {
  claim every exit in result {
    any other in old exits { identical(exit, other) }
  }

  claim every variant: Int, to: Destination, after: View {
    _machine.lists(result, variant, to, after) == _machine.lists(old exits, variant, to, after)
  }

  exits.retain(exit => not exit.variants.is_empty())
  exits
}

fn Machine.execute(
  edit self,
  instruction: Instruction,
  variants: VariantSet,
  state: State,
) -> State {
  proved require @has(state)
  claim @extends(old self) and @has(result)
  claim every variant in 0..@fleet.size {
    if variants.has(variant) {
      @view(result, variant) == (old self).view(state, variant)
        .execute(@image, @fleet[variant].features, @step_limit(variant), instruction)
    }
  }

  (register, found) = match instruction {
    :compute(operation, a, b, operand) => (a, @compute(operation, b, operand, state))
    :features(a) => (a, @feature_words)
    :has(a, feature) => (a, @values.derive(:has(feature), @feature_words, zero))
    :input(a, _, _) => (a, @values.uniform(any_input()))
    :load(a, pointer) => (a, @load(pointer, variants, state))
    :rom(a, pointer) => (a, @read_image(pointer, state))
    :store(a, pointer) => return @store(a, pointer, variants, state)
    :output(_, _, _) | :halt | :ret | :jump(_) | :call(_) | :switch(_, _) | :branch(_, _, _, _) =>
      return state
  }

  value = @values.derive(:keep, found, @step_limits)
  prove every variant in 0..@fleet.size {
    if variants.has(variant) {
      view = (old self).view(state, variant)
      view.set(register, @values.known(value, variant))
        == view.execute(@image, @fleet[variant].features, @step_limit(variant), instruction)
    }
  }

  proof register_is_set(self, old self, state, register, value)
  state.with_register(register, value)
}

fn Machine.compute(
  edit self,
  operation: Operation,
  left: Register,
  right: Operand,
  state: State,
) -> Value {
  proved require @has(state)
  claim @extends(old self) and @values.has(result)
  claim every variant in 0..@fleet.size {
    @values.known(result, variant)
      == (old self).view(state, variant).compute(operation, left, right)
  }

  operand = match right {
    :register(register) => state.registers[register]
    :number(number) => @values.uniform(exactly(number))
  }

  @values.derive(:compute(operation, right == :register(left)), state.registers[left], operand)
}

fn Machine.load(edit self, pointer: Pointer, variants: VariantSet, state: State) -> Value {
  proved require @has(state)
  claim @extends(old self) and @values.has(result)
  claim every variant in 0..@fleet.size {
    if variants.has(variant) {
      @values.known(result, variant) == (old self).view(state, variant).load(pointer)
    }
  }

  var loaded = unknown
  groups = @values.groups(state.registers[pointer.base], variants)
  for index, (base, group) in groups {
    invariant @extends(old self)
      and @values.has(loaded)
      and identical(@snapshots, old @snapshots)
      and @snapshots.fits(@values)
    invariant every done in 0..index {
      every variant in 0..@fleet.size {
        if groups[done].1.has(variant) {
          @values.known(loaded, variant) == (old self).view(state, variant).load(pointer)
        }
      }
    }

    value = @load_at(base, pointer, state)
    loaded = if index == 0 { value } else { @values.select(group, value, loaded) }
  }

  loaded
}

fn Machine.load_at(edit self, base: Known, pointer: Pointer, state: State) -> Value {
  proved require @has(state)
  claim @extends(old self) and @values.has(result) and identical(@snapshots, old @snapshots)
  claim every variant in 0..@fleet.size {
    view = (old self).view(state, variant)
    if view.registers[pointer.base] == base { @values.known(result, variant) == view.load(pointer) }
  }

  if base.choices() is some(bases) {
    return @snapshots.read_each(edit @values, state.memory, bases, pointer.offset)
  }

  addresses = Addresses { base: base.bits, offset: pointer.offset }
  words = @snapshots.read(edit @values, state.memory, addresses)
  prove every variant in 0..@fleet.size {
    view = (old self).view(state, variant)
    if view.registers[pointer.base] == base {
      @values.known(words, variant).bits == view.bits_at(pointer)
    }
  } by {
    view = (old self).view(state, variant)
    if view.registers[pointer.base] == base {
      bits = @values.known(words, variant).bits
      prove view.bits_at(pointer).includes(view.bits_at(pointer)) and bits.includes(bits)
      prove view.bits_at(pointer).includes(bits)
      prove bits.includes(view.bits_at(pointer))
    }
  }

  @values.derive(:read_widely, words, state.registers[pointer.base])
}

fn Machine.store(
  edit self,
  source: Register,
  pointer: Pointer,
  variants: VariantSet,
  before: State,
) -> State {
  proved require @has(before)
  claim @extends(old self) and @has(result)
  claim every variant in 0..@fleet.size {
    view = (old self).view(before, variant)
    if variants.has(variant) {
      @view(result, variant) == view.store(view.registers[source], pointer)
    }
  }

  groups = @values.groups(before.registers[pointer.base], variants)

  // Storing on the variants that aren't here too keeps a uniform column uniform.
  if groups is [(base, _)] {
    return @store_at(source, base, pointer, copy @values.everyone, before)
  }

  var state = before
  for index, (base, group) in groups {
    invariant every variant in 0..@fleet.size {
      view = (old self).view(before, variant)
      is_done = any done in 0..index { groups[done].1.has(variant) }
      @view(state, variant)
        == if is_done { view.store(view.registers[source], pointer) } else { view }
    }

    prove every done in 0..index { groups[done].0 != base }
    state = @store_at(source, base, pointer, group, state)
  }

  state
}

fn Machine.store_at(
  edit self,
  source: Register,
  base: Known,
  pointer: Pointer,
  variants: VariantSet,
  state: State,
) -> State {
  proved require @has(state)
  claim @extends(old self) and @has(result)
  claim every variant in 0..@fleet.size {
    view = (old self).view(state, variant)
    if not variants.has(variant) {
      @view(result, variant) == view
    } else if view.registers[pointer.base] == base {
      @view(result, variant) == view.store(view.registers[source], pointer)
    }
  }

  store = Store {
    value: state.registers[source],
    addresses: Addresses { base: base.bits, offset: pointer.offset },
    variants,
  }

  memory = if base.narrow_choices() is some(bases) {
    @snapshots.write_each(edit @values, state.memory, store, bases)
  } else {
    @snapshots.write(edit @values, state.memory, store)
  }

  spec midway = self
  written = @snapshots.write(edit @values, state.written, Store { ..store, value: unknown })
  after = State { ..state, memory, written }
  proof ram.snapshot_is_kept(@snapshots, @values, midway.snapshots, midway.values, memory)
  prove every variant in 0..@fleet.size {
    view = (old self).view(state, variant)
    if not variants.has(variant) {
      @view(after, variant) == view
    } else if view.registers[pointer.base] == base {
      @view(after, variant) == view.store(view.registers[source], pointer)
    }
  } by {
    view = (old self).view(state, variant)
    if not variants.has(variant) {
      views.same_parts(@view(after, variant), view)
    } else if view.registers[pointer.base] == base {
      views.same_parts(@view(after, variant), view.store(view.registers[source], pointer))
    }
  }

  after
}

fn Machine.read_image(edit self, pointer: Pointer, state: State) -> Value {
  claim @extends(old self) and @values.has(result)
  claim every variant in 0..@fleet.size {
    @values.known(result, variant) == views.read_image(
      @image,
      (old self).view(state, variant).registers[pointer.base],
      pointer.offset,
    )
  }

  @values.map(state.registers[pointer.base], base => words_at(@image, base, pointer.offset))
}

fn words_at(image: Image, base: Known, offset: u16) -> Known {
  claim result == views.read_image(image, base, offset)

  bases = base.choices() else return read_widely(known_bits.anything, base)
  if bases.any(number => number +% offset >= image.words.size) { return any_input() }
  words = bases.map(number => u16.wrap(image.words[number +% offset]))
  one_of(words)
}

fn Machine.exits(
  edit self,
  pc: Address,
  instruction: Instruction,
  variants: VariantSet,
  state: State,
) -> List<Exit> {
  proved require @has(state)
  claim @extends(old self) and every exit in result { @has(exit.state) }
  claim every variant in 0..@fleet.size {
    every to: Destination, after: View {
      @lists(result, variant, to, after)
        == (variants.has(variant)
          and (old self).view(state, variant).may_go(pc, instruction, to, after))
    }
  }

  next = pc +% 1
  match instruction {
    :halt => []
    :ret => [Exit { to: :caller, variants, state }]
    :jump(pointer) => @exits_through(pointer, variants, state, is_call: false)
    :call(pointer) => @exits_through(pointer, variants, state, is_call: true)
    :branch(condition, a, b, target) => [
      @exit_if(condition, a, b, target, variants, state),
      @exit_if(condition.opposite(), a, b, next, variants, state),
    ]
    :switch(index, last_case) => @cases(index, last_case, next, variants, state)
    else => [Exit { to: :jump(next), variants, state }]
  }
}

fn Machine.cases(
  edit self,
  index: Register,
  last_case: u16,
  next: Address,
  variants: VariantSet,
  state: State,
) -> List<Exit> {
  proved require @has(state)
  claim @extends(old self) and every exit in result { @has(exit.state) }
  claim every variant in 0..@fleet.size {
    every to: Destination, after: View {
      view = (old self).view(state, variant)
      @lists(result, variant, to, after)
        == (variants.has(variant)
          and to is :jump(address)
          and view.may_skip(index, last_case, address -% next)
          and after == view.skipping(index, last_case, address -% next))
    }
  }

  (least, greatest) = @values.extremes(state.registers[index])
  first = Int(min(least, last_case))
  var exits = List<Exit>()
  for skipped in first..Int(min(greatest, last_case)) + 1 {
    invariant @extends(old self) and exits.size == skipped - first and @snapshots.fits(@values)
    invariant every done, exit in exits {
      exit.to == :jump(next +% u16(first + done)) and every variant in 0..@fleet.size {
        exit.variants.has(variant)
          == (variants.has(variant)
            and (old self).view(state, variant).may_skip(index, last_case, u16(first + done)))
      }
    }

    invariant every done, exit in exits {
      @has(exit.state) and every variant in 0..@fleet.size {
        @view(exit.state, variant)
          == (old self).view(state, variant).skipping(index, last_case, u16(first + done))
      }
    }

    spec before = self
    condition: Condition = if skipped < last_case { :equal } else { :at_least }
    number = @values.uniform(exactly(u16(skipped)))
    passing = @where_may_hold(condition, state.registers[index], number, variants)
    proof state_is_kept(self, old self, state)
    prove every variant in 0..@fleet.size {
      passing.has(variant)
        == (variants.has(variant)
          and (old self).view(state, variant).may_skip(index, last_case, u16(skipped)))
    }

    after = @narrowed(state, index, condition, :left, number)
    prove @extends(before)
    prove every variant in 0..@fleet.size {
      @view(after, variant)
        == (old self).view(state, variant).skipping(index, last_case, u16(skipped))
    }

    exits.push(Exit { to: :jump(next +% u16(skipped)), variants: passing, state: after })
  }

  // No variant can take a case that was left out.
  prove every variant in 0..@fleet.size {
    every skipped: u16 {
      if variants.has(variant)
          and (old self).view(state, variant).may_skip(index, last_case, skipped) {
        exits.get(Int(skipped) - first) is some(exit)
          and exit.to == :jump(next +% skipped)
          and exit.variants.has(variant)
      }
    }
  } by {
    views.case_is_in_range((old self).view(state, variant), index, last_case, skipped)
  }

  exits
}

// Variants that have the same target take it together, whatever their other targets are.
fn Machine.exits_through(
  edit self,
  pointer: Pointer,
  variants: VariantSet,
  state: State,
  is_call: Bool,
) -> List<Exit> {
  proved require @has(state)
  claim @extends(old self) and every exit in result { @has(exit.state) }
  claim every variant in 0..@fleet.size {
    every to: Destination, after: View {
      @lists(result, variant, to, after)
        == (variants.has(variant)
          and (old self).view(state, variant).may_go_through(pointer, is_call, to, after))
    }
  }

  (choosers, lost) = @values.choosers(state.registers[pointer.base], variants)
  spec unsure = lost
  var exits: List<Exit> = [Exit { to: :unknown, variants: lost, state }]
  bases = choosers.keys().sorted()
  for index, base in bases {
    invariant @extends(old self) and @snapshots.fits(@values) and exits.size == index + 1
    invariant exits[0].to == :unknown
      and identical(exits[0].variants, unsure)
      and exits[0].state == state
    invariant every exit in exits { @has(exit.state) }
    invariant every done in 0..index {
      exit = exits[done + 1]
      target = bases[done] +% pointer.offset
      exit.to == destination(target, is_call) and every variant in 0..@fleet.size {
        exit.variants.has(variant) == chooses(choosers, bases[done], variant)
          and @view(exit.state, variant) == (old self).view(state, variant).toward(pointer, target)
      }
    }

    spec before = self
    number = @values.uniform(exactly(base))
    aimed = @narrowed(state, pointer.base, :equal, :left, number)
    prove @extends(before) and base +% pointer.offset -% pointer.offset == base
    exits.push(Exit {
      to: destination(base +% pointer.offset, is_call),
      variants: choosers[base],
      state: aimed,
    })
  }

  proof state_is_kept(self, old self, state)
  prove every variant in 0..@fleet.size {
    every to: Destination, after: View {
      @lists(exits, variant, to, after)
        == (variants.has(variant)
          and (old self).view(state, variant).may_go_through(pointer, is_call, to, after))
    }
  } by {
    view = (old self).view(state, variant)
    prove view.registers[pointer.base]
      == (old @values).known(state.registers[pointer.base], variant)
    prove every at in 0..exits.size {
      if exits[at].variants.has(variant)
          and exits[at].to == to
          and @view(exits[at].state, variant) == after {
        variants.has(variant) and view.may_go_through(pointer, is_call, to, after)
      }
    } by {
      if at > 0 {
        prove exits[at - 1 + 1].to == destination(bases[at - 1] +% pointer.offset, is_call)
        prove bases[at - 1] +% pointer.offset -% pointer.offset == bases[at - 1]
        prove chooses(choosers, bases[at - 1], variant)
      }
    }

    if variants.has(variant) and view.may_go_through(pointer, is_call, to, after) {
      if to is :jump(target) | :call(target) {
        prove chooses(choosers, target -% pointer.offset, variant)
        prove every at in 0..bases.size {
          if bases[at] == target -% pointer.offset { @lists(exits, variant, to, after) }
        }
      } else {
        prove exits[0].variants.has(variant)
      }

      prove @lists(exits, variant, to, after)
    }
  }

  exits
}

fn destination(target: Address, is_call: Bool) -> Destination {
  if is_call { :call(target) } else { :jump(target) }
}

fn Machine.exit_if(
  edit self,
  condition: Condition,
  a: Register,
  b: Register,
  target: Address,
  variants: VariantSet,
  state: State,
) -> Exit {
  proved require @has(state)
  claim @extends(old self) and @has(result.state) and result.to == :jump(target)
  claim every variant in 0..@fleet.size {
    view = (old self).view(state, variant)
    result.variants.has(variant)
        == (variants.has(variant) and may_hold(condition, view.registers[a], view.registers[b]))
      and @view(result.state, variant) == view.given(condition, a, b)
  }

  passing = @where_may_hold(condition, state.registers[a], state.registers[b], variants)
  halfway = @narrowed(state, a, condition, :left, state.registers[b])
  after = @narrowed(halfway, b, condition, :right, state.registers[a])
  Exit { to: :jump(target), variants: passing, state: after }
}

// Without this, a loop that fills a buffer would seem able to overwrite every saved test result.
fn Machine.narrowed(
  edit self,
  state: State,
  register: Register,
  condition: Condition,
  side: Side,
  other: Value,
) -> State {
  proved require @has(state)
  claim @extends(old self) and @has(result)
  claim every variant in 0..@fleet.size {
    @view(result, variant) == (old self).view(state, variant)
      .narrowed(register, condition, side, (old @values).known(other, variant))
  }

  value = @values.derive(:given(condition, side), state.registers[register], other)
  proof register_is_set(self, old self, state, register, value)
  state.with_register(register, value)
}

fn Machine.where_may_hold(
  self,
  condition: Condition,
  a: Value,
  b: Value,
  variants: VariantSet,
) -> VariantSet {
  @values.filter(variants, a, b, (x, y) => may_hold(condition, x, y))
}

// Returns those of the variants on which the two states may have the same registers and RAM.
pub fn Machine.may_agree(self, take variants: VariantSet, a: State, b: State) -> VariantSet {
  for register in 0..16 {
    if a.registers[register] != b.registers[register] {
      variants = @where_bits_agree(a.registers[register], b.registers[register], variants)
    }
  }

  if variants.is_empty() { return variants }
  for (x, y, _) in @snapshots.differences(a.memory, b.memory) {
    variants = @where_bits_agree(x, y, variants)
  }

  variants
}

// Lists are left out, or a wait that tests an input would seem to change a known number.
fn Machine.where_bits_agree(self, a: Value, b: Value, variants: VariantSet) -> VariantSet {
  @values.filter(variants, a, b, (x, y) => known_bits.may_hold(:equal, x.bits, y.bits))
}

// Returns those of the variants on which a caller would see a difference between two ways to
// return, other than in these registers.
pub fn Machine.differ_on_return(
  self,
  variants: VariantSet,
  before: State,
  after: State,
  overlooked: [Register],
) -> VariantSet {
  var differing = VariantSet.new()
  for register in u8(1)..first_saved_register {
    if overlooked.has(register) { continue }
    (x, y) = (before.registers[register], after.registers[register])
    differing.add_all(@values.filter(variants, x, y, (a, b) => a != b))
  }

  for (x, y, mask) in @snapshots.differences(before.memory, after.memory, after.written) {
    writing = @values.filter(variants, mask, zero, (written, _) => written.bits.high != 0)
    differing.add_all(@values.filter(writing, x, y, (a, b) => a != b))
  }

  differing
}

// Returns this state, with some registers as they are in the other.
pub fn State.with_registers_of(self, other: State, registers: [Register]) -> State {
  var state = self
  for register in registers { state.registers[register] = other.registers[register] }
  state
}

// Returns those of the variants on which only bits of the register are known.
pub fn Machine.unlisted(
  self,
  state: State,
  register: Register,
  variants: VariantSet,
) -> VariantSet {
  @values.filter(variants, state.registers[register], zero, (known, _) => known.listing is none)
}

// Returns none if the register isn't fully known.
pub fn Machine.number_in(self, state: State, register: Register, variant: Int) -> u16? {
  @values.on(state.registers[register], variant).bits.exact()
}

// The state in which a callee begins.
pub fn State.entering(self) -> State { State { ..self, written: ram.zeros } }

// The state in which a caller carries on. It takes only the words that the callee wrote, since in a
// shared context the rest are mixed with those of other callers.
pub fn Machine.resume(edit self, at_call: State, at_return: State) -> State {
  require @made(at_call), @made(at_return)
  claim @extends(old self) and @has(result)
  claim every variant in 0..@fleet.size {
    @view(result, variant)
      == (old self).view(at_call, variant).resume((old self).view(at_return, variant))
  }

  var state = at_return
  state.registers[first_saved_register..].copy_from(at_call.registers[first_saved_register..])
  written = at_return.written
  state.memory = @snapshots.overlay(edit @values, written, at_return.memory, at_call.memory)
  spec midway = self
  state.written = @snapshots.overlay(edit @values, written, written, at_call.written)
  proof ram.snapshot_is_kept(@snapshots, @values, midway.snapshots, midway.values, state.memory)
  prove every variant in 0..@fleet.size {
    @view(state, variant)
      == (old self).view(at_call, variant).resume((old self).view(at_return, variant))
  } by {
    views.same_parts(
      @view(state, variant),
      (old self).view(at_call, variant).resume((old self).view(at_return, variant)),
    )
  }

  state
}

// Makes `held` cover `incoming` too, and returns the variants of which less is now known.
pub fn Machine.merge(edit self, meeting: Meeting, edit held: State, incoming: State) -> VariantSet {
  require @made(held), @made(incoming)
  claim @extends(old self) and @has(held)
  claim every variant in 0..@fleet.size {
    was = (old self).view(old held, variant)
    @view(held, variant) == was.merge(
      meeting.present.has(variant),
      meeting.arriving.has(variant),
      (old self).view(incoming, variant),
    ) and result.has(variant) == (meeting.present.has(variant) and @view(held, variant) != was)
  }

  var widened = VariantSet.new()
  registers =
    merge_registers(edit @values, meeting, held.registers, incoming.registers, edit widened)
  spec early = self
  memory = @snapshots.merge(edit @values, meeting, held.memory, incoming.memory, edit widened)
  spec midway = self
  written = @snapshots.merge(edit @values, meeting, held.written, incoming.written, edit widened)
  held = State { registers, memory, written }

  prove @extends(early)
    and @extends(midway)
    and midway.extends(old self)
    and early.extends(old self)
  prove every register in 0..16 {
    every variant: Int {
      @values.known(registers[register], variant)
        == early.values.known(registers[register], variant)
    }
  }

  prove every variant in 0..@fleet.size {
    was = (old self).view(old held, variant)
    @view(held, variant) == was.merge(
      meeting.present.has(variant),
      meeting.arriving.has(variant),
      (old self).view(incoming, variant),
    ) and widened.has(variant) == (meeting.present.has(variant) and @view(held, variant) != was)
  } by {
    was = (old self).view(old held, variant)
    now = @view(held, variant)
    wanted = was.merge(
      meeting.present.has(variant),
      meeting.arriving.has(variant),
      (old self).view(incoming, variant),
    )
    prove every at in 0..16 { now.registers[at] == wanted.registers[at] }
    prove every at: u16 { now.memory[at] == wanted.memory[at] }
    prove every at: u16 { now.written[at] == wanted.written[at] }
    prove every at in 0..16 {
      (now.registers[at] == was.registers[at])
        == (early.values.known(registers[at], variant)
          == (old @values).known((old held).registers[at], variant))
    }

    prove every at: u16 {
      (now.memory[at] == was.memory[at])
        == (midway.snapshots.known(midway.values, memory, at, variant)
          == early.snapshots.known(early.values, (old held).memory, at, variant))
    }

    prove every at: u16 {
      (now.written[at] == was.written[at])
        == (@snapshots.known(@values, written, at, variant)
          == midway.snapshots.known(midway.values, (old held).written, at, variant))
    }

    views.same_parts(now, wanted)
    views.same_parts(now, was)
  }

  widened
}

fn merge_registers(
  edit values: Values,
  meeting: Meeting,
  held: [Value; 16],
  incoming: [Value; 16],
  edit widened: VariantSet,
) -> [Value; 16] {
  proved require every register in 0..16 {
    values.has(held[register]) and values.has(incoming[register])
  }

  claim values.extends(old values) and every value in result { values.has(value) }
  claim every register in 0..16 {
    every variant in 0..values.variant_count {
      values.known(result[register], variant) == merged(
        meeting.present.has(variant),
        meeting.arriving.has(variant),
        (old values).known(held[register], variant),
        (old values).known(incoming[register], variant),
      )
    }
  }

  claim every variant in 0..values.variant_count {
    changes = any register in 0..16 {
      values.known(result[register], variant) != (old values).known(held[register], variant)
    }

    widened.has(variant)
      == ((old widened).has(variant) or (meeting.present.has(variant) and changes))
  }

  var registers = held
  for register in 0..16 {
    invariant values.extends(old values)
      and every done in 0..register { values.has(registers[done]) }
    invariant every done in 0..register {
      every variant in 0..values.variant_count {
        values.known(registers[done], variant) == merged(
          meeting.present.has(variant),
          meeting.arriving.has(variant),
          (old values).known(held[done], variant),
          (old values).known(incoming[done], variant),
        )
      }
    }

    invariant every variant in 0..values.variant_count {
      changes = any done in 0..register {
        values.known(registers[done], variant) != (old values).known(held[done], variant)
      }

      widened.has(variant)
        == ((old widened).has(variant) or (meeting.present.has(variant) and changes))
    }

    registers[register] = if held[register] == incoming[register] {
      held[register]
    } else {
      values.merge(meeting, held[register], incoming[register], edit widened)
    }
  }

  registers
}
