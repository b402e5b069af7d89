// Lemmas about the views of a machine's states.
part of machine

pub proof fn state_is_kept(machine: Machine, earlier: Machine, state: State) {
  require machine.extends(earlier), earlier.has(state)

  about machine.extends(earlier), earlier.has(state)
  claim machine.has(state)
  claim every variant: Int { machine.view(state, variant) == earlier.view(state, variant) }
}

proof fn register_is_set(
  machine: Machine,
  earlier: Machine,
  state: State,
  register: Register,
  value: Value,
) {
  require machine.extends(earlier), earlier.has(state), machine.values.has(value)
  claim machine.has(state.with_register(register, value))
  claim every variant: Int {
    machine.view(state.with_register(register, value), variant)
      == earlier.view(state, variant).set(register, machine.values.known(value, variant))
  }
}

pub proof fn reset_is_zeros(machine: Machine) {
  claim machine.has(at_reset)
    and every variant: Int { machine.view(at_reset, variant) == views.at_reset() }

  ram.zeros_are_zero(machine.snapshots, machine.values)
}

pub proof fn entering_clears_written(machine: Machine, state: State) {
  require machine.has(state)
  claim machine.has(state.entering())
  claim every variant: Int {
    machine.view(state.entering(), variant) == machine.view(state, variant).entering()
  }

  ram.zeros_are_zero(machine.snapshots, machine.values)
}
