// Lemmas about the views of a machine's states.
part of machine

pub proof fn state_is_kept(machine: Machine, earlier: Machine, state: State) {
  require machine.extends(earlier), earlier.has(state)

  about machine.extends(earlier), earlier.has(state)
  claim machine.has(state)
  claim every model: Int { machine.view(state, model) == earlier.view(state, model) }
}

proof fn register_is_set(
  machine: Machine,
  earlier: Machine,
  state: State,
  register: Register,
  value: Value,
) {
  require machine.extends(earlier), earlier.has(state), machine.values.has(value)
  claim machine.has(state.with_register(register, value))
  claim every model: Int {
    machine.view(state.with_register(register, value), model)
      == earlier.view(state, model).set(register, machine.values.known(value, model))
  }
}

pub proof fn reset_is_zeros(machine: Machine) {
  claim machine.has(at_reset)
    and every model: Int { machine.view(at_reset, model) == views.at_reset() }

  ram.zeros_are_zero(machine.snapshots, machine.values)
}

pub proof fn entering_clears_written(machine: Machine, state: State) {
  require machine.has(state)
  claim machine.has(state.entering())
  claim every model: Int {
    machine.view(state.entering(), model) == machine.view(state, model).entering()
  }

  ram.zeros_are_zero(machine.snapshots, machine.values)
}
