// What a real processor does, as PROCESSOR.md describes it. It's never built. The claim that an
// approved model doesn't trap is about this.
import ./features { FeatureSet }
import ./image { Image }
import ./instructions { Address, Instruction, Pointer, Register }

pub type Ram = [u16; 65_536]

pub spec data Core { registers: [u16; 16], ram: Ram }

// A call that hasn't returned. Of the caller's core, `ret` restores only r8 to r15.
pub spec data Frame { call: Address, caller: Core }

// The stack has no limit here. A real one halts when it's full, which only cuts a run short.
pub spec data Processor { pc: Address, core: Core, stack: [Frame] }

pub spec fn cleared() -> Core { Core { registers: [0; 16], ram: [0; 65_536] } }

pub spec fn Core.set(self, register: Register, number: u16) -> Core {
  var registers = @registers
  if register != 0 { registers[register] = number }
  Core { ..self, registers }
}

pub spec fn Core.address(self, pointer: Pointer) -> u16 {
  @registers[pointer.base] +% pointer.offset
}

// `input` is what a device gives, or a `rom` past the image's end.
pub spec fn Core.execute(
  self,
  image: Image,
  features: FeatureSet,
  instruction: Instruction,
  input: u16,
) -> Core {
  match instruction {
    :compute(operation, a, b, :register(n)) =>
      @set(a, operation.apply(@registers[b], @registers[n]))
    :compute(operation, a, b, :number(n)) => @set(a, operation.apply(@registers[b], n))
    :features(a) => @set(a, features.word)
    :has(a, feature) => @set(a, if features.has(feature) { 1 } else { 0 })
    :input(a, _, _) => @set(a, input)
    :load(a, pointer) => @set(a, @ram[@address(pointer)])
    :store(a, pointer) => {
      var ram = @ram
      ram[@address(pointer)] = @registers[a]
      Core { ..self, ram }
    }
    :rom(a, pointer) =>
      @set(a, if image.words.get(@address(pointer)) is some(word) { u16.wrap(word) } else { input })
    :output(_, _, _) | :halt | :ret | :jump(_) | :call(_) | :switch(_, _) | :branch(_, _, _, _) =>
      self
  }
}

// Where any instruction but `halt` or `ret` goes next.
pub spec fn Core.next(self, pc: Address, instruction: Instruction) -> Address {
  match instruction {
    :jump(pointer) | :call(pointer) => @address(pointer)
    :switch(a, n) => pc +% 1 +% min(@registers[a], n)
    :branch(condition, a, b, target) if condition.holds(@registers[a], @registers[b]) => target
    else => pc +% 1
  }
}

pub spec fn Core.returned_to(self, caller: Core) -> Core {
  var registers = @registers
  for register in 8..16 { registers[register] = caller.registers[register] }
  Core { ..self, registers }
}

// A processor that has halted, or is at an invalid word, stays where it is.
pub spec fn Processor.step(self, image: Image, features: FeatureSet, input: u16) -> Processor {
  instruction = image.instruction_at(@pc) else return self
  core = @core.execute(image, features, instruction, input)
  match instruction {
    :halt => self
    :ret => {
      frame = @stack.last() else return self
      Processor {
        pc: frame.call +% 1,
        core: core.returned_to(frame.caller),
        stack: @stack[..@stack.size - 1],
      }
    }
    :call(_) => Processor {
      pc: core.next(@pc, instruction),
      core,
      stack: @stack + [Frame { call: @pc, caller: core }],
    }
    else => Processor { pc: core.next(@pc, instruction), core, stack: @stack }
  }
}

// The processor after a step for each of the inputs, which most steps ignore.
pub spec fn after(image: Image, features: FeatureSet, inputs: [u16]) -> Processor {
  input = inputs.last() else return Processor { pc: 0, core: cleared(), stack: [] }
  after(image, features, inputs[..inputs.size - 1]).step(image, features, input)
}

pub spec fn can_run(image: Image, features: FeatureSet, address: Address) -> Bool {
  instruction = image.instruction_at(address) else return false
  if instruction.needs() is some(feature) { features.has(feature) } else { true }
}

// Where the processor is about to jump or call, if it's through a register other than r0.
pub spec fn Processor.chosen_target(self, image: Image) -> Address? {
  some(:jump(pointer) | :call(pointer)) = image.instruction_at(@pc) else return none
  if pointer.base == 0 { none } else { @core.address(pointer) }
}

// The inputs of a run of any length.
pub spec data Run { inputs: [u16] }

pub spec fn never_traps(image: Image, features: FeatureSet) -> Bool {
  every run: Run {
    can_run(image, features, after(image, features, run.inputs).pc)
  }
}
