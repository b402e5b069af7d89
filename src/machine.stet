// Runs one block of code on many models at once, with what's known in place of real numbers.
import ./blocks { Block }
import ./image { Image }
import ./instructions { Address, Condition, Instruction, Operand, Pointer, Register }
import ./known_bits { KnownBits, anything, exactly, may_hold }
import ./models { Model, ModelSet }
import ./ram { Addresses, Snapshot, Snapshots, Store }
import ./values { Meeting, Value, Values, unknown, zero }

const first_saved_register = 8

// `written` is zero at each address that the current call hasn't stored to.
pub type State { registers: [Value; 16], memory: Snapshot, written: Snapshot }

pub const at_reset = State { registers: [zero; 16], memory: ram.zeros, written: ram.zeros }

fn State.set(edit self, register: Register, value: Value) {
  if register != 0 { @registers[register] = value }
}

// A way out of a block, and the models that may take it.
pub data Exit { to: Destination, models: ModelSet, state: State }
pub type Destination = jump(Address) | call(Address) | caller | unknown

pub type Machine {
  pub readonly image: read Image,
  pub readonly fleet: [Model],
  values: Values,
  snapshots: Snapshots,
}

pub fn Machine.new(image: Image, fleet: [Model]) -> Machine {
  Machine { image, fleet, values: Values.new(fleet.size), snapshots: Snapshots.new() }
}

// A model runs on past an instruction that it lacks, so that its later uses are found too.
pub fn Machine.run(edit self, block: Block, models: ModelSet, on_entry: State) -> List<Exit> {
  var state = on_entry
  for address in block.first..=block.last {
    instruction = @image.instruction_at(address) else return []
    @execute(instruction, models, edit state)
  }

  var exits = @exits(block.last, models, state)
  exits.retain(exit => not exit.models.is_empty())
  exits
}

fn Machine.execute(edit self, instruction: Instruction, models: ModelSet, edit state: State) {
  match instruction {
    :compute(operation, a, b, operand) => {
      right = @operand(operand, state)
      state.set(
        a,
        @values.combine(state.registers[b], right, (x, y) => known_bits.compute(operation, x, y)),
      )
    }
    :features(a) => state.set(a, @of_each_model(model => model.features.word))
    :has(a, feature) => state.set(a, @of_each_model(model => u16(model.features.has(feature))))
    :input(a, _, _) => state.set(a, unknown)
    :load(a, pointer) => state.set(a, @load(pointer, models, state))
    :store(a, pointer) => @store(state.registers[a], pointer, models, edit state)
    :rom(a, pointer) => state.set(a, @read_image(pointer, state))
    :output(_, _, _)
      | :halt
      | :ret
      | :jump(_)
      | :call(_)
      | :switch(_, _)
      | :branch(_, _, _, _) => {}
  }
}

fn Machine.operand(edit self, operand: Operand, state: State) -> Value {
  match operand {
    :register(register) => state.registers[register]
    :number(number) => @values.uniform(exactly(number))
  }
}

fn Machine.of_each_model(edit self, number_on: fn(Model) -> u16) -> Value {
  @values.per_model(@fleet.map(model => exactly(number_on(model))))
}

fn Machine.load(edit self, pointer: Pointer, models: ModelSet, state: State) -> Value {
  var loaded = unknown
  for index, (base, group) in @values.groups(state.registers[pointer.base], models) {
    value = @snapshots.read(edit @values, state.memory, Addresses { base, offset: pointer.offset })
    loaded = if index == 0 { value } else { @values.select(group, value, loaded) }
  }

  loaded
}

fn Machine.store(edit self, value: Value, pointer: Pointer, models: ModelSet, edit state: State) {
  groups = @values.groups(state.registers[pointer.base], models)
  for (base, group) in groups {
    // Storing on the models that aren't here too keeps a uniform column uniform.
    storing = if groups.size == 1 { copy @values.everyone } else { group }
    store = Store { value, addresses: Addresses { base, offset: pointer.offset }, models: storing }
    state.memory = @snapshots.write(edit @values, state.memory, store)
    state.written = @snapshots.write(edit @values, state.written, Store { ..store, value: unknown })
  }
}

fn Machine.read_image(edit self, pointer: Pointer, state: State) -> Value {
  @values.combine(state.registers[pointer.base], zero, (base, _) => {
    address = resolve(base, pointer) else return anything
    word = @image.words.get(address) else return anything
    exactly(u16.wrap(word))
  })
}

fn resolve(base: KnownBits, pointer: Pointer) -> Address? { (try base.exact()) +% pointer.offset }

fn Machine.exits(edit self, last: Address, models: ModelSet, state: State) -> List<Exit> {
  next = last +% 1
  match @image.instruction_at(last) else panic("run stops at an invalid word") {
    :halt => []
    :ret => [Exit { to: :caller, models, state }]
    :jump(pointer) => @exits_through(pointer, models, state, target => :jump(target))
    :call(pointer) => @exits_through(pointer, models, state, target => :call(target))
    :branch(condition, a, b, target) => [
      @exit_if(condition, a, b, target, models, state),
      @exit_if(condition.opposite(), a, b, next, models, state),
    ]
    :switch(index, last_case) => List.filled_by(Int(last_case) + 1, skipped => {
      condition: Condition = if skipped < last_case { :equal } else { :at_least }
      number = @values.uniform(exactly(u16(skipped)))
      passing = @where_may_hold(condition, state.registers[index], number, models)
      Exit { to: :jump(next +% u16(skipped)), models: passing, state }
    })
    else => [Exit { to: :jump(next), models, state }]
  }
}

fn Machine.exits_through(
  self,
  pointer: Pointer,
  models: ModelSet,
  state: State,
  destination: fn(Address) -> Destination,
) -> List<Exit> {
  @values.groups(state.registers[pointer.base], models).map(((base, group)) => {
    to = resolve(base, pointer).map(target => destination(target)) else :unknown
    Exit { to, models: group, state }
  })
}

fn Machine.exit_if(
  edit self,
  condition: Condition,
  a: Register,
  b: Register,
  target: Address,
  models: ModelSet,
  state: State,
) -> Exit {
  passing = @where_may_hold(condition, state.registers[a], state.registers[b], models)
  var after = state
  match condition {
    :below => after.set(a, @bounded(state.registers[a], state.registers[b], or_equal: false))
    :at_least => after.set(b, @bounded(state.registers[b], state.registers[a], or_equal: true))
    :equal | :not_equal => {}
  }

  Exit { to: :jump(target), models: passing, state: after }
}

// Without this, a loop that fills a buffer would seem able to overwrite every saved test result.
fn Machine.bounded(edit self, value: Value, bound: Value, or_equal: Bool) -> Value {
  @values.combine(value, bound, (a, b) => known_bits.bounded(a, b, or_equal))
}

fn Machine.where_may_hold(
  self,
  condition: Condition,
  a: Value,
  b: Value,
  models: ModelSet,
) -> ModelSet {
  @values.filter(models, a, b, (x, y) => may_hold(condition, x, y))
}

// The state in which a callee begins.
pub fn State.entering(self) -> State { State { ..self, written: ram.zeros } }

// The state in which a caller carries on. It takes only the words that the callee wrote, since in a
// shared context the rest are mixed with those of other callers.
pub fn Machine.resume(edit self, at_call: State, at_return: State) -> State {
  var state = at_return
  state.registers[first_saved_register..].copy_from(at_call.registers[first_saved_register..])
  written = at_return.written
  state.memory = @snapshots.overlay(edit @values, written, at_return.memory, at_call.memory)
  state.written = @snapshots.overlay(edit @values, written, written, at_call.written)
  state
}

// Makes `held` cover `incoming` too, and returns the models of which less is now known.
pub fn Machine.merge(edit self, meeting: Meeting, edit held: State, incoming: State) -> ModelSet {
  var widened = ModelSet.new()
  for register, edit value in held.registers {
    value = @values.merge(meeting, value, incoming.registers[register], edit widened)
  }

  held.memory = @snapshots.merge(edit @values, meeting, held.memory, incoming.memory, edit widened)
  held.written =
    @snapshots.merge(edit @values, meeting, held.written, incoming.written, edit widened)
  widened
}
