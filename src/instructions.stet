// The instruction set, as PROCESSOR.md describes it.
import ./features { Feature }

pub type Address = u16
pub type Register = u8 where it < 16

pub table Device | needs: Feature? {
  panel          | none
  meter          | none
  bridge         | none
  timer          | none
  serial         | none
  watchdog       | none
  battery        | :battery
  solar          | :solar
  generator      | :generator
  relay          | :relay
  fan            | :fan
  display        | :display
  can            | :can
  rs485          | :rs485
  wifi           | :wifi
  clock          | :clock
}

pub table Operation | mnemonic: Str | needs: Feature? {
  add               | "add"         | none
  sub               | "sub"         | none
  bit_and           | "and"         | none
  bit_or            | "or"          | none
  bit_xor           | "xor"         | none
  shl               | "shl"         | none
  shr               | "shr"         | none
  mul               | "mul"         | :mul
  mulh              | "mulh"        | :mul
  div               | "div"         | :div
  rem               | "rem"         | :div
  sadd              | "sadd"        | :sat
  min               | "min"         | :minmax
  max               | "max"         | :minmax
  rol               | "rol"         | :rot
  crc               | "crc"         | :crc
}

pub fn Operation.apply(self, a: u16, b: u16) -> u16 {
  match self {
    :add => a +% b
    :sub => a -% b
    :bit_and => a & b
    :bit_or => a | b
    :bit_xor => a ^ b
    :shl => a <<% (b & 15)
    :shr => a >> (b & 15)
    :mul => a *% b
    :mulh => u16((u32(a) * u32(b)) >> 16)
    :div => if b == 0 { 0xffff } else { a / b }
    :rem => if b == 0 { a } else { a % b }
    :sadd => a.saturating_add(b)
    :min => min(a, b)
    :max => max(a, b)
    :rol => a.rotate_left(b & 15)
    :crc => modbus_crc(a, u8.wrap(b))
  }
}

fn modbus_crc(so_far: u16, byte: u8) -> u16 {
  var crc = so_far ^ u16(byte)
  for _ in 0..8 {
    crc = if crc & 1 == 1 { (crc >> 1) ^ 0xa001 } else { crc >> 1 }
  }

  crc
}

pub table Condition | mnemonic: Str {
  equal             | "beq"
  not_equal         | "bne"
  below             | "blt"
  at_least          | "bge"
}

pub fn Condition.holds(self, a: u16, b: u16) -> Bool {
  match self {
    :equal => a == b
    :not_equal => a != b
    :below => a < b
    :at_least => a >= b
  }
}

pub fn Condition.opposite(self) -> Condition {
  claim every a: u16, b: u16 { result.holds(a, b) != @holds(a, b) }

  match self {
    :equal => :not_equal
    :not_equal => :equal
    :below => :at_least
    :at_least => :below
  }
}

// The address that's the sum of a register and a number.
pub data Pointer { base: Register, offset: u16 }

pub type Operand = register(Register) | number(u16)

pub type Instruction =
  | halt
  | ret
  | jump(Pointer)
  | call(Pointer)
  | switch(index: Register, last_case: u16)
  | branch(Condition, Register, Register, target: Address)
  | load(Register, Pointer)
  | store(Register, Pointer)
  | rom(Register, Pointer)
  | features(Register)
  | has(Register, Feature)
  | input(Register, Device, port_number: u16)
  | output(Register, Device, port_number: u16)
  | compute(Operation, destination: Register, Register, Operand)

// The feature without which a model can't run this instruction.
pub fn Instruction.needs(self) -> Feature? {
  match self {
    :compute(operation, _, _, _) => operation.needs
    :input(_, device, _) | :output(_, device, _) => device.needs
    :halt | :ret | :jump(_) | :call(_) | :switch(_, _) | :branch(_, _, _, _) => none
    :load(_, _) | :store(_, _) | :rom(_, _) | :features(_) | :has(_, _) => none
  }
}

// The register that this instruction sets, unless that's r0.
pub fn Instruction.written(self) -> Register? {
  register = match self {
    :load(a, _) | :rom(a, _) | :features(a) | :has(a, _) | :input(a, _, _) => a
    :compute(_, a, _, _) => a
    :halt | :ret | :jump(_) | :call(_) | :switch(_, _) | :branch(_, _, _, _) => 0
    :store(_, _) | :output(_, _, _) => 0
  }

  if register == 0 { none } else { register }
}

// The registers that this instruction reads.
pub fn Instruction.operands(self) -> List<Register> {
  match self {
    :halt | :ret | :features(_) | :has(_, _) | :input(_, _, _) => []
    :jump(pointer) | :call(pointer) | :load(_, pointer) | :rom(_, pointer) => [pointer.base]
    :store(a, pointer) => [a, pointer.base]
    :switch(a, _) | :output(a, _, _) | :compute(_, _, a, :number(_)) => [a]
    :branch(_, a, b, _) | :compute(_, _, a, :register(b)) => [a, b]
  }
}

pub fn Instruction.pointer(self) -> Pointer? {
  :jump(used) | :call(used) | :load(_, used) | :store(_, used) | :rom(_, used) =
    self else return none
  used
}

pub fn address_text(address: Address) -> Text { "0x{address.hex(4)}" }

pub Pointer is Shown {
  fn text(self) -> Text {
    if @base == 0 { return address_text(@offset) }
    if @offset == 0 { "r{@base}" } else { "r{@base}+{address_text(@offset)}" }
  }
}

pub Instruction is Shown {
  fn text(self) -> Text {
    match self {
      :halt => "halt"
      :ret => "ret"
      :jump(target) => "jump {target}"
      :call(target) => "call {target}"
      :switch(index, last_case) => "switch r{index}, {last_case}"
      :branch(condition, a, b, target) => "{condition.mnemonic} r{a}, r{b}, {address_text(target)}"
      :load(a, pointer) => "load r{a}, {pointer}"
      :store(a, pointer) => "store r{a}, {pointer}"
      :rom(a, pointer) => "rom r{a}, {pointer}"
      :features(a) => "features r{a}"
      :has(a, feature) => "has r{a}, {feature.name}"
      :input(a, device, n) => "in r{a}, {device.name}, {n}"
      :output(a, device, n) => "out r{a}, {device.name}, {n}"
      :compute(operation, a, b, :register(n)) => "{operation.mnemonic} r{a}, r{b}, r{n}"
      :compute(operation, a, b, :number(n)) => "{operation.mnemonic} r{a}, r{b}, {n}"
    }
  }
}
