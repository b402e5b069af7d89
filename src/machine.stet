// Runs one block of code on many models at once, with what's known in place of real numbers.
part proofs/machine

import ./blocks { Block }
import ./image { Image }
import ./instructions { Address, Condition, Instruction, Operand, Operation, Pointer, Register }
import ./knowledge { Known, Side, any_input, exactly, may_hold, one_of, read_widely }
import ./known_bits
import ./models { Model, ModelSet }
import ./ram { Addresses, Snapshot, Snapshots, Store }
import ./values { Meeting, Value, Values, chooses, merged, unknown, zero }
import ./views { View }

pub const first_saved_register = 8

// `written` is zero at each address that the current call hasn't stored to.
pub type State { registers: [Value; 16], memory: Snapshot, written: Snapshot }

pub const at_reset = State { registers: [zero; 16], memory: ram.zeros, written: ram.zeros }

fn State.with_register(self, register: Register, value: Value) -> State {
  var state = self
  if register != 0 { state.registers[register] = value }
  state
}

// A way out of a block, and the models that may take it.
pub data Exit { to: Destination, models: ModelSet, state: State }
pub type Destination = jump(Address) | call(Address) | caller | unknown

pub type Machine {
  pub readonly image: read Image,
  pub readonly fleet: [Model],
  values: Values,
  snapshots: Snapshots,
  feature_words: Value,
  step_limits: Value,
}
  claim @values.model_count == @fleet.size and @snapshots.fits(@values)
  claim @values.has(@step_limits)
  claim @values.has(@feature_words) and every position, model in @fleet {
    @values.known(@feature_words, position) == exactly(model.features.word)
  }

// All that the state refers to is stored here.
pub spec fn Machine.has(self, state: State) -> Bool {
  (every value in state.registers { @values.has(value) })
    and @snapshots.has(@values, state.memory)
    and @snapshots.has(@values, state.written)
}

// A quick test of that, which spares callers a proof.
pub fn Machine.made(self, state: State) -> Bool {
  claim if result { @has(state) }

  state.registers.all(value => @values.has(value))
    and @snapshots.made(state.memory)
    and @snapshots.made(state.written)
}

// One model's part of a state. The claims below give each result from that model's part alone.
pub spec fn Machine.view(self, state: State, model: Int) -> View {
  opaque

  claim every register in 0..16 {
    result.registers[register] == @values.known(state.registers[register], model)
  }

  claim every address in 0..65_536 {
    result.memory[address] == @snapshots.known(@values, state.memory, u16(address), model)
  }

  claim every address in 0..65_536 {
    result.written[address] == @snapshots.known(@values, state.written, u16(address), model)
  }

  View {
    registers: range_list(0, 16).map(at => @values.known(state.registers[at], model)),
    memory: range_list(0, 65_536)
      .map(at => @snapshots.known(@values, state.memory, u16(at), model)),
    written: range_list(0, 65_536)
      .map(at => @snapshots.known(@values, state.written, u16(at), model)),
  }
}

pub spec fn Machine.step_limit(self, model: Int) -> u16 {
  @values.known(@step_limits, model).bits.low
}

// It has only stored more, which changes no earlier state.
pub spec fn Machine.extends(self, earlier: Machine) -> Bool {
  identical(@image, earlier.image)
    and identical(@fleet, earlier.fleet)
    and @step_limits == earlier.step_limits
    and @snapshots.extends(@values, earlier.snapshots, earlier.values)
}

// The model may leave the block for `to`, where `after` is known.
pub spec fn Machine.may_leave(
  self,
  block: Block,
  on_entry: State,
  model: Int,
  to: Destination,
  after: View,
) -> Bool {
  0 <= model < @fleet.size
    and @view(on_entry, model)
      .may_leave(@image, @fleet[model].features, @step_limit(model), block, to, after)
}

// One of the exits takes the model to `to`, with this view.
pub spec fn Machine.lists(self, exits: [Exit], model: Int, to: Destination, after: View) -> Bool {
  any exit in exits {
    exit.models.has(model) and exit.to == to and @view(exit.state, model) == after
  }
}

// Each model has a limit for `Known.kept`. With a limit of 0, it keeps no lists at all.
pub fn Machine.new(image: Image, fleet: [Model], step_limits: [u16]) -> Machine {
  from image, fleet
  claim identical(result.image, image) and identical(result.fleet, fleet)

  var values = Values.new(fleet.size)
  feature_words = values.per_model(fleet.map(model => model.features.word))
  limits = values.per_model(step_limits)
  Machine { image, fleet, values, snapshots: Snapshots.new(), feature_words, step_limits: limits }
}

// A model runs on past an instruction that it lacks, so that its later uses are found too.
pub fn Machine.run(edit self, block: Block, models: ModelSet, on_entry: State) -> List<Exit> {
  require @made(on_entry), block.first <= block.last
  claim @extends(old self) and every exit in result { @has(exit.state) }
  claim every model in 0..@fleet.size {
    every to: Destination, after: View {
      @lists(result, model, to, after)
        == (models.has(model) and (old self).may_leave(block, on_entry, model, to, after))
    }
  }

  var state = on_entry
  for address in Int(block.first)..Int(block.last) + 1 {
    invariant @extends(old self) and @has(state)
    invariant every earlier in Int(block.first)..address {
      @image.instruction_at(u16(earlier)) is not none
    }

    invariant every model in 0..@fleet.size {
      if models.has(model) {
        @view(state, model) == (old self).view(on_entry, model)
          .run(@image, @fleet[model].features, @step_limit(model), block.first, address)
      }
    }

    instruction = @image.instruction_at(u16(address)) else return []
    state = @execute(instruction, models, state)
  }

  last = @image.instruction_at(block.last) else panic("it was just executed")
  spec before = self
  exits = @exits(block.last, last, models, state)
  prove every model in 0..@fleet.size {
    every to: Destination, after: View {
      if models.has(model) {
        (old self).may_leave(block, on_entry, model, to, after)
          == before.view(state, model).may_go(block.last, last, to, after)
      }
    }
  }

  taken(self, exits)
}

// Leaves out the exits that no model takes.
fn taken(_machine: Machine, take exits: List<Exit>) -> List<Exit> {
  claim every exit in result {
    any other in old exits { identical(exit, other) }
  }

  claim every model: Int, to: Destination, after: View {
    _machine.lists(result, model, to, after) == _machine.lists(old exits, model, to, after)
  }

  exits.retain(exit => not exit.models.is_empty())
  exits
}

fn Machine.execute(edit self, instruction: Instruction, models: ModelSet, state: State) -> State {
  proved require @has(state)
  claim @extends(old self) and @has(result)
  claim every model in 0..@fleet.size {
    if models.has(model) {
      @view(result, model) == (old self).view(state, model)
        .execute(@image, @fleet[model].features, @step_limit(model), instruction)
    }
  }

  (register, found) = match instruction {
    :compute(operation, a, b, operand) => (a, @compute(operation, b, operand, state))
    :features(a) => (a, @feature_words)
    :has(a, feature) => (a, @values.derive(:has(feature), @feature_words, zero))
    :input(a, _, _) => (a, @values.uniform(any_input()))
    :load(a, pointer) => (a, @load(pointer, models, state))
    :rom(a, pointer) => (a, @read_image(pointer, state))
    :store(a, pointer) => return @store(a, pointer, models, state)
    :output(_, _, _) | :halt | :ret | :jump(_) | :call(_) | :switch(_, _) | :branch(_, _, _, _) =>
      return state
  }

  value = @values.derive(:keep, found, @step_limits)
  prove every model in 0..@fleet.size {
    if models.has(model) {
      view = (old self).view(state, model)
      view.set(register, @values.known(value, model))
        == view.execute(@image, @fleet[model].features, @step_limit(model), instruction)
    }
  }

  proof register_is_set(self, old self, state, register, value)
  state.with_register(register, value)
}

fn Machine.compute(
  edit self,
  operation: Operation,
  left: Register,
  right: Operand,
  state: State,
) -> Value {
  proved require @has(state)
  claim @extends(old self) and @values.has(result)
  claim every model in 0..@fleet.size {
    @values.known(result, model) == (old self).view(state, model).compute(operation, left, right)
  }

  operand = match right {
    :register(register) => state.registers[register]
    :number(number) => @values.uniform(exactly(number))
  }

  @values.derive(:compute(operation, right == :register(left)), state.registers[left], operand)
}

fn Machine.load(edit self, pointer: Pointer, models: ModelSet, state: State) -> Value {
  proved require @has(state)
  claim @extends(old self) and @values.has(result)
  claim every model in 0..@fleet.size {
    if models.has(model) {
      @values.known(result, model) == (old self).view(state, model).load(pointer)
    }
  }

  var loaded = unknown
  groups = @values.groups(state.registers[pointer.base], models)
  for index, (base, group) in groups {
    invariant @extends(old self)
      and @values.has(loaded)
      and identical(@snapshots, old @snapshots)
      and @snapshots.fits(@values)
    invariant every done in 0..index {
      every model in 0..@fleet.size {
        if groups[done].1.has(model) {
          @values.known(loaded, model) == (old self).view(state, model).load(pointer)
        }
      }
    }

    value = @load_at(base, pointer, state)
    loaded = if index == 0 { value } else { @values.select(group, value, loaded) }
  }

  loaded
}

fn Machine.load_at(edit self, base: Known, pointer: Pointer, state: State) -> Value {
  proved require @has(state)
  claim @extends(old self) and @values.has(result) and identical(@snapshots, old @snapshots)
  claim every model in 0..@fleet.size {
    view = (old self).view(state, model)
    if view.registers[pointer.base] == base { @values.known(result, model) == view.load(pointer) }
  }

  if base.choices() is some(bases) {
    return @snapshots.read_each(edit @values, state.memory, bases, pointer.offset)
  }

  addresses = Addresses { base: base.bits, offset: pointer.offset }
  words = @snapshots.read(edit @values, state.memory, addresses)
  prove every model in 0..@fleet.size {
    view = (old self).view(state, model)
    if view.registers[pointer.base] == base {
      @values.known(words, model).bits == view.bits_at(pointer)
    }
  } by {
    view = (old self).view(state, model)
    if view.registers[pointer.base] == base {
      bits = @values.known(words, model).bits
      prove view.bits_at(pointer).includes(view.bits_at(pointer)) and bits.includes(bits)
      prove view.bits_at(pointer).includes(bits)
      prove bits.includes(view.bits_at(pointer))
    }
  }

  @values.derive(:read_widely, words, state.registers[pointer.base])
}

fn Machine.store(
  edit self,
  source: Register,
  pointer: Pointer,
  models: ModelSet,
  before: State,
) -> State {
  proved require @has(before)
  claim @extends(old self) and @has(result)
  claim every model in 0..@fleet.size {
    view = (old self).view(before, model)
    if models.has(model) {
      @view(result, model) == view.store(view.registers[source], pointer)
    }
  }

  groups = @values.groups(before.registers[pointer.base], models)

  // Storing on the models that aren't here too keeps a uniform column uniform.
  if groups is [(base, _)] {
    return @store_at(source, base, pointer, copy @values.everyone, before)
  }

  var state = before
  for index, (base, group) in groups {
    invariant every model in 0..@fleet.size {
      view = (old self).view(before, model)
      is_done = any done in 0..index { groups[done].1.has(model) }
      @view(state, model)
        == if is_done { view.store(view.registers[source], pointer) } else { view }
    }

    prove every done in 0..index { groups[done].0 != base }
    state = @store_at(source, base, pointer, group, state)
  }

  state
}

fn Machine.store_at(
  edit self,
  source: Register,
  base: Known,
  pointer: Pointer,
  models: ModelSet,
  state: State,
) -> State {
  proved require @has(state)
  claim @extends(old self) and @has(result)
  claim every model in 0..@fleet.size {
    view = (old self).view(state, model)
    if not models.has(model) {
      @view(result, model) == view
    } else if view.registers[pointer.base] == base {
      @view(result, model) == view.store(view.registers[source], pointer)
    }
  }

  store = Store {
    value: state.registers[source],
    addresses: Addresses { base: base.bits, offset: pointer.offset },
    models,
  }

  memory = if base.narrow_choices() is some(bases) {
    @snapshots.write_each(edit @values, state.memory, store, bases)
  } else {
    @snapshots.write(edit @values, state.memory, store)
  }

  spec midway = self
  written = @snapshots.write(edit @values, state.written, Store { ..store, value: unknown })
  after = State { ..state, memory, written }
  proof ram.snapshot_is_kept(@snapshots, @values, midway.snapshots, midway.values, memory)
  prove every model in 0..@fleet.size {
    view = (old self).view(state, model)
    if not models.has(model) {
      @view(after, model) == view
    } else if view.registers[pointer.base] == base {
      @view(after, model) == view.store(view.registers[source], pointer)
    }
  } by {
    view = (old self).view(state, model)
    if not models.has(model) {
      views.same_parts(@view(after, model), view)
    } else if view.registers[pointer.base] == base {
      views.same_parts(@view(after, model), view.store(view.registers[source], pointer))
    }
  }

  after
}

fn Machine.read_image(edit self, pointer: Pointer, state: State) -> Value {
  claim @extends(old self) and @values.has(result)
  claim every model in 0..@fleet.size {
    @values.known(result, model) == views.read_image(
      @image,
      (old self).view(state, model).registers[pointer.base],
      pointer.offset,
    )
  }

  @values.map(state.registers[pointer.base], base => words_at(@image, base, pointer.offset))
}

fn words_at(image: Image, base: Known, offset: u16) -> Known {
  claim result == views.read_image(image, base, offset)

  bases = base.choices() else return read_widely(known_bits.anything, base)
  if bases.any(number => number +% offset >= image.words.size) { return any_input() }
  words = bases.map(number => u16.wrap(image.words[number +% offset]))
  one_of(words)
}

fn Machine.exits(
  edit self,
  pc: Address,
  instruction: Instruction,
  models: ModelSet,
  state: State,
) -> List<Exit> {
  proved require @has(state)
  claim @extends(old self) and every exit in result { @has(exit.state) }
  claim every model in 0..@fleet.size {
    every to: Destination, after: View {
      @lists(result, model, to, after)
        == (models.has(model) and (old self).view(state, model).may_go(pc, instruction, to, after))
    }
  }

  next = pc +% 1
  match instruction {
    :halt => []
    :ret => [Exit { to: :caller, models, state }]
    :jump(pointer) => @exits_through(pointer, models, state, is_call: false)
    :call(pointer) => @exits_through(pointer, models, state, is_call: true)
    :branch(condition, a, b, target) => [
      @exit_if(condition, a, b, target, models, state),
      @exit_if(condition.opposite(), a, b, next, models, state),
    ]
    :switch(index, last_case) => @cases(index, last_case, next, models, state)
    else => [Exit { to: :jump(next), models, state }]
  }
}

fn Machine.cases(
  edit self,
  index: Register,
  last_case: u16,
  next: Address,
  models: ModelSet,
  state: State,
) -> List<Exit> {
  proved require @has(state)
  claim @extends(old self) and every exit in result { @has(exit.state) }
  claim every model in 0..@fleet.size {
    every to: Destination, after: View {
      view = (old self).view(state, model)
      @lists(result, model, to, after)
        == (models.has(model)
          and to is :jump(address)
          and view.may_skip(index, last_case, address -% next)
          and after == view.skipping(index, last_case, address -% next))
    }
  }

  (least, greatest) = @values.extremes(state.registers[index])
  first = Int(min(least, last_case))
  var exits = List<Exit>()
  for skipped in first..Int(min(greatest, last_case)) + 1 {
    invariant @extends(old self) and exits.size == skipped - first and @snapshots.fits(@values)
    invariant every done, exit in exits {
      exit.to == :jump(next +% u16(first + done)) and every model in 0..@fleet.size {
        exit.models.has(model)
          == (models.has(model)
            and (old self).view(state, model).may_skip(index, last_case, u16(first + done)))
      }
    }

    invariant every done, exit in exits {
      @has(exit.state) and every model in 0..@fleet.size {
        @view(exit.state, model)
          == (old self).view(state, model).skipping(index, last_case, u16(first + done))
      }
    }

    spec before = self
    condition: Condition = if skipped < last_case { :equal } else { :at_least }
    number = @values.uniform(exactly(u16(skipped)))
    passing = @where_may_hold(condition, state.registers[index], number, models)
    proof state_is_kept(self, old self, state)
    prove every model in 0..@fleet.size {
      passing.has(model)
        == (models.has(model)
          and (old self).view(state, model).may_skip(index, last_case, u16(skipped)))
    }

    after = @narrowed(state, index, condition, :left, number)
    prove @extends(before)
    prove every model in 0..@fleet.size {
      @view(after, model) == (old self).view(state, model).skipping(index, last_case, u16(skipped))
    }

    exits.push(Exit { to: :jump(next +% u16(skipped)), models: passing, state: after })
  }

  // No model can take a case that was left out.
  prove every model in 0..@fleet.size {
    every skipped: u16 {
      if models.has(model) and (old self).view(state, model).may_skip(index, last_case, skipped) {
        exits.get(Int(skipped) - first) is some(exit)
          and exit.to == :jump(next +% skipped)
          and exit.models.has(model)
      }
    }
  } by {
    views.case_is_in_range((old self).view(state, model), index, last_case, skipped)
  }

  exits
}

// Models that have the same target take it together, whatever their other targets are.
fn Machine.exits_through(
  edit self,
  pointer: Pointer,
  models: ModelSet,
  state: State,
  is_call: Bool,
) -> List<Exit> {
  proved require @has(state)
  claim @extends(old self) and every exit in result { @has(exit.state) }
  claim every model in 0..@fleet.size {
    every to: Destination, after: View {
      @lists(result, model, to, after)
        == (models.has(model)
          and (old self).view(state, model).may_go_through(pointer, is_call, to, after))
    }
  }

  (choosers, lost) = @values.choosers(state.registers[pointer.base], models)
  spec unsure = lost
  var exits: List<Exit> = [Exit { to: :unknown, models: lost, state }]
  bases = choosers.keys().sorted()
  for index, base in bases {
    invariant @extends(old self) and @snapshots.fits(@values) and exits.size == index + 1
    invariant exits[0].to == :unknown
      and identical(exits[0].models, unsure)
      and exits[0].state == state
    invariant every exit in exits { @has(exit.state) }
    invariant every done in 0..index {
      exit = exits[done + 1]
      target = bases[done] +% pointer.offset
      exit.to == destination(target, is_call) and every model in 0..@fleet.size {
        exit.models.has(model) == chooses(choosers, bases[done], model)
          and @view(exit.state, model) == (old self).view(state, model).toward(pointer, target)
      }
    }

    spec before = self
    number = @values.uniform(exactly(base))
    aimed = @narrowed(state, pointer.base, :equal, :left, number)
    prove @extends(before) and base +% pointer.offset -% pointer.offset == base
    exits.push(Exit {
      to: destination(base +% pointer.offset, is_call),
      models: choosers[base],
      state: aimed,
    })
  }

  proof state_is_kept(self, old self, state)
  prove every model in 0..@fleet.size {
    every to: Destination, after: View {
      @lists(exits, model, to, after)
        == (models.has(model)
          and (old self).view(state, model).may_go_through(pointer, is_call, to, after))
    }
  } by {
    view = (old self).view(state, model)
    prove view.registers[pointer.base] == (old @values).known(state.registers[pointer.base], model)
    prove every at in 0..exits.size {
      if exits[at].models.has(model)
          and exits[at].to == to
          and @view(exits[at].state, model) == after {
        models.has(model) and view.may_go_through(pointer, is_call, to, after)
      }
    } by {
      if at > 0 {
        prove exits[at - 1 + 1].to == destination(bases[at - 1] +% pointer.offset, is_call)
        prove bases[at - 1] +% pointer.offset -% pointer.offset == bases[at - 1]
        prove chooses(choosers, bases[at - 1], model)
      }
    }

    if models.has(model) and view.may_go_through(pointer, is_call, to, after) {
      if to is :jump(target) | :call(target) {
        prove chooses(choosers, target -% pointer.offset, model)
        prove every at in 0..bases.size {
          if bases[at] == target -% pointer.offset { @lists(exits, model, to, after) }
        }
      } else {
        prove exits[0].models.has(model)
      }

      prove @lists(exits, model, to, after)
    }
  }

  exits
}

fn destination(target: Address, is_call: Bool) -> Destination {
  if is_call { :call(target) } else { :jump(target) }
}

fn Machine.exit_if(
  edit self,
  condition: Condition,
  a: Register,
  b: Register,
  target: Address,
  models: ModelSet,
  state: State,
) -> Exit {
  proved require @has(state)
  claim @extends(old self) and @has(result.state) and result.to == :jump(target)
  claim every model in 0..@fleet.size {
    view = (old self).view(state, model)
    result.models.has(model)
        == (models.has(model) and may_hold(condition, view.registers[a], view.registers[b]))
      and @view(result.state, model) == view.given(condition, a, b)
  }

  passing = @where_may_hold(condition, state.registers[a], state.registers[b], models)
  halfway = @narrowed(state, a, condition, :left, state.registers[b])
  after = @narrowed(halfway, b, condition, :right, state.registers[a])
  Exit { to: :jump(target), models: passing, state: after }
}

// Without this, a loop that fills a buffer would seem able to overwrite every saved test result.
fn Machine.narrowed(
  edit self,
  state: State,
  register: Register,
  condition: Condition,
  side: Side,
  other: Value,
) -> State {
  proved require @has(state)
  claim @extends(old self) and @has(result)
  claim every model in 0..@fleet.size {
    @view(result, model) == (old self).view(state, model)
      .narrowed(register, condition, side, (old @values).known(other, model))
  }

  value = @values.derive(:given(condition, side), state.registers[register], other)
  proof register_is_set(self, old self, state, register, value)
  state.with_register(register, value)
}

fn Machine.where_may_hold(
  self,
  condition: Condition,
  a: Value,
  b: Value,
  models: ModelSet,
) -> ModelSet {
  @values.filter(models, a, b, (x, y) => may_hold(condition, x, y))
}

// Returns those of the models on which the two states may have the same registers and RAM.
pub fn Machine.may_agree(self, take models: ModelSet, a: State, b: State) -> ModelSet {
  for register in 0..16 {
    if a.registers[register] != b.registers[register] {
      models = @where_bits_agree(a.registers[register], b.registers[register], models)
    }
  }

  if models.is_empty() { return models }
  for (x, y, _) in @snapshots.differences(a.memory, b.memory) {
    models = @where_bits_agree(x, y, models)
  }

  models
}

// Lists are left out, or a wait that tests an input would seem to change a known number.
fn Machine.where_bits_agree(self, a: Value, b: Value, models: ModelSet) -> ModelSet {
  @values.filter(models, a, b, (x, y) => known_bits.may_hold(:equal, x.bits, y.bits))
}

// Returns those of the models on which a caller would see a difference between two ways to return,
// other than in these registers.
pub fn Machine.differ_on_return(
  self,
  models: ModelSet,
  before: State,
  after: State,
  overlooked: [Register],
) -> ModelSet {
  var differing = ModelSet.new()
  for register in u8(1)..first_saved_register {
    if overlooked.has(register) { continue }
    (x, y) = (before.registers[register], after.registers[register])
    differing.add_all(@values.filter(models, x, y, (a, b) => a != b))
  }

  for (x, y, mask) in @snapshots.differences(before.memory, after.memory, after.written) {
    writing = @values.filter(models, mask, zero, (written, _) => written.bits.high != 0)
    differing.add_all(@values.filter(writing, x, y, (a, b) => a != b))
  }

  differing
}

// Returns this state, with some registers as they are in the other.
pub fn State.with_registers_of(self, other: State, registers: [Register]) -> State {
  var state = self
  for register in registers { state.registers[register] = other.registers[register] }
  state
}

// Returns those of the models on which only bits of the register are known.
pub fn Machine.unlisted(self, state: State, register: Register, models: ModelSet) -> ModelSet {
  @values.filter(models, state.registers[register], zero, (known, _) => known.listing is none)
}

// Returns none if the register isn't fully known.
pub fn Machine.number_in(self, state: State, register: Register, model: Int) -> u16? {
  @values.on(state.registers[register], model).bits.exact()
}

// The state in which a callee begins.
pub fn State.entering(self) -> State { State { ..self, written: ram.zeros } }

// The state in which a caller carries on. It takes only the words that the callee wrote, since in a
// shared context the rest are mixed with those of other callers.
pub fn Machine.resume(edit self, at_call: State, at_return: State) -> State {
  require @made(at_call), @made(at_return)
  claim @extends(old self) and @has(result)
  claim every model in 0..@fleet.size {
    @view(result, model)
      == (old self).view(at_call, model).resume((old self).view(at_return, model))
  }

  var state = at_return
  state.registers[first_saved_register..].copy_from(at_call.registers[first_saved_register..])
  written = at_return.written
  state.memory = @snapshots.overlay(edit @values, written, at_return.memory, at_call.memory)
  spec midway = self
  state.written = @snapshots.overlay(edit @values, written, written, at_call.written)
  proof ram.snapshot_is_kept(@snapshots, @values, midway.snapshots, midway.values, state.memory)
  prove every model in 0..@fleet.size {
    @view(state, model) == (old self).view(at_call, model).resume((old self).view(at_return, model))
  } by {
    views.same_parts(
      @view(state, model),
      (old self).view(at_call, model).resume((old self).view(at_return, model)),
    )
  }

  state
}

// Makes `held` cover `incoming` too, and returns the models of which less is now known.
pub fn Machine.merge(edit self, meeting: Meeting, edit held: State, incoming: State) -> ModelSet {
  require @made(held), @made(incoming)
  claim @extends(old self) and @has(held)
  claim every model in 0..@fleet.size {
    was = (old self).view(old held, model)
    @view(held, model) == was.merge(
      meeting.present.has(model),
      meeting.arriving.has(model),
      (old self).view(incoming, model),
    ) and result.has(model) == (meeting.present.has(model) and @view(held, model) != was)
  }

  var widened = ModelSet.new()
  registers =
    merge_registers(edit @values, meeting, held.registers, incoming.registers, edit widened)
  spec early = self
  memory = @snapshots.merge(edit @values, meeting, held.memory, incoming.memory, edit widened)
  spec midway = self
  written = @snapshots.merge(edit @values, meeting, held.written, incoming.written, edit widened)
  held = State { registers, memory, written }

  prove @extends(early)
    and @extends(midway)
    and midway.extends(old self)
    and early.extends(old self)
  prove every register in 0..16 {
    every model: Int {
      @values.known(registers[register], model) == early.values.known(registers[register], model)
    }
  }

  prove every model in 0..@fleet.size {
    was = (old self).view(old held, model)
    @view(held, model) == was.merge(
      meeting.present.has(model),
      meeting.arriving.has(model),
      (old self).view(incoming, model),
    ) and widened.has(model) == (meeting.present.has(model) and @view(held, model) != was)
  } by {
    was = (old self).view(old held, model)
    now = @view(held, model)
    wanted = was.merge(
      meeting.present.has(model),
      meeting.arriving.has(model),
      (old self).view(incoming, model),
    )
    prove every at in 0..16 { now.registers[at] == wanted.registers[at] }
    prove every at: u16 { now.memory[at] == wanted.memory[at] }
    prove every at: u16 { now.written[at] == wanted.written[at] }
    prove every at in 0..16 {
      (now.registers[at] == was.registers[at])
        == (early.values.known(registers[at], model)
          == (old @values).known((old held).registers[at], model))
    }

    prove every at: u16 {
      (now.memory[at] == was.memory[at])
        == (midway.snapshots.known(midway.values, memory, at, model)
          == early.snapshots.known(early.values, (old held).memory, at, model))
    }

    prove every at: u16 {
      (now.written[at] == was.written[at])
        == (@snapshots.known(@values, written, at, model)
          == midway.snapshots.known(midway.values, (old held).written, at, model))
    }

    views.same_parts(now, wanted)
    views.same_parts(now, was)
  }

  widened
}

fn merge_registers(
  edit values: Values,
  meeting: Meeting,
  held: [Value; 16],
  incoming: [Value; 16],
  edit widened: ModelSet,
) -> [Value; 16] {
  proved require every register in 0..16 {
    values.has(held[register]) and values.has(incoming[register])
  }

  claim values.extends(old values) and every value in result { values.has(value) }
  claim every register in 0..16 {
    every model in 0..values.model_count {
      values.known(result[register], model) == merged(
        meeting.present.has(model),
        meeting.arriving.has(model),
        (old values).known(held[register], model),
        (old values).known(incoming[register], model),
      )
    }
  }

  claim every model in 0..values.model_count {
    changes = any register in 0..16 {
      values.known(result[register], model) != (old values).known(held[register], model)
    }

    widened.has(model) == ((old widened).has(model) or (meeting.present.has(model) and changes))
  }

  var registers = held
  for register in 0..16 {
    invariant values.extends(old values)
      and every done in 0..register { values.has(registers[done]) }
    invariant every done in 0..register {
      every model in 0..values.model_count {
        values.known(registers[done], model) == merged(
          meeting.present.has(model),
          meeting.arriving.has(model),
          (old values).known(held[done], model),
          (old values).known(incoming[done], model),
        )
      }
    }

    invariant every model in 0..values.model_count {
      changes = any done in 0..register {
        values.known(registers[done], model) != (old values).known(held[done], model)
      }

      widened.has(model) == ((old widened).has(model) or (meeting.present.has(model) and changes))
    }

    registers[register] = if held[register] == incoming[register] {
      held[register]
    } else {
      values.merge(meeting, held[register], incoming[register], edit widened)
    }
  }

  registers
}
