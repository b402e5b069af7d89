// Makes an image from source text. No other tool targets the invented processor.
import ./encoding
import ./features { Feature }
import ./image { max_words }
import ./instructions { Condition, Device, Instruction, Operand, Operation, Pointer, Register }
import ./lines

pub data SourceError { line: Int, problem: Text }

pub SourceError is Shown {
  fn text(self) -> Text { "line {@line}: {@problem}" }
}

type Symbols = Map<Text, u16>

// A line that becomes one word of the image.
type Statement { line: Int, mnemonic: Str, operands: List<Str> }

pub fn assemble(source: Str) -> List<u8> {
  var symbols = Symbols(), statements = List<Statement>()
  for index, text in source.lines() {
    line = index + 1
    var code = lines.content(text) else fail SourceError { line, problem: lines.odd_ending }
    if code.cut('=') is (name, some(value)) {
      define(edit symbols, line, name.trim(), Parser { line, symbols }.number(value.trim()))
      continue
    }

    if code.cut(':') is (label, some(rest)) {
      define(edit symbols, line, label.trim(), statements.size)
      code = rest.trim()
    }

    mnemonic = code.words().first() else continue
    if statements.size == max_words { fail SourceError { line, problem: "the image is full" } }
    rest = code.trim_prefix(mnemonic)
    operands = if rest.is_empty() { [] } else { rest.split(',').map(operand => operand.trim()) }
    statements.push(Statement { line, mnemonic, operands })
  }

  var bytes = List<u8>()
  for statement in statements {
    parser = Parser { line: statement.line, symbols }
    bytes.put_le32(parser.word(statement.mnemonic, statement.operands))
  }

  bytes
}

fn define(edit symbols: Symbols, line: Int, name: Str, value: Int) {
  if not is_name(name) {
    fail SourceError { line, problem: "'{name}' can't be a name" }
  }

  if symbols.has(name) {
    fail SourceError { line, problem: "'{name}' is defined twice" }
  }

  symbols[name] = u16.of(value) else fail SourceError { line, problem: "the image is full" }
}

fn is_name(text: Str) -> Bool {
  text.get(0) is some(first)
    and first.is_letter()
    and text.bytes.all(byte => byte.is_letter() or byte.is_digit() or byte == '_')
    and register_named(text) is none
}

fn register_named(text: Str) -> Register? {
  number = try (try text.strip_prefix("r")).parse_digits(10)
  if number < 16 { u8(number) } else { none }
}

// Reads the parts of one line.
type Parser { line: Int, symbols: read Symbols }

fn Parser.word(self, mnemonic: Str, operands: [Str]) -> u32 {
  if mnemonic == "word" and operands is [n] { return @number(n) }
  encoding.encode(@instruction(mnemonic, operands))
}

fn Parser.instruction(self, mnemonic: Str, operands: [Str]) -> Instruction {
  if operands is [a, b, n] {
    if Operation.all.first_where(known => known.mnemonic == mnemonic) is some(operation) {
      return :compute(operation, @register(a), @register(b), @operand(n))
    }

    if Condition.all.first_where(known => known.mnemonic == mnemonic) is some(condition) {
      return :branch(condition, @register(a), @register(b), @number(n))
    }
  }

  match (mnemonic, operands) {
    ("halt", []) => :halt
    ("ret", []) => :ret
    ("jump", [target]) => :jump(@pointer(target))
    ("call", [target]) => :call(@pointer(target))
    ("switch", [a, n]) => :switch(@register(a), @number(n))
    ("load", [a, pointer]) => :load(@register(a), @pointer(pointer))
    ("store", [a, pointer]) => :store(@register(a), @pointer(pointer))
    ("rom", [a, pointer]) => :rom(@register(a), @pointer(pointer))
    ("features", [a]) => :features(@register(a))
    ("has", [a, feature]) => :has(@register(a), @feature(feature))
    ("in", [a, device, n]) => :input(@register(a), @device(device), @number(n))
    ("out", [a, device, n]) => :output(@register(a), @device(device), @number(n))
    ("set", [a, n]) => :compute(:add, @register(a), 0, @operand(n))
    else => fail @expected(
      "an instruction with {operands.size.with_noun("operand", "operands")}",
      mnemonic,
    )
  }
}

fn Parser.register(self, text: Str) -> Register {
  register_named(text) else fail @expected("a register", text)
}

fn Parser.feature(self, text: Str) -> Feature {
  Feature.from_name(text) else fail @expected("a feature", text)
}

fn Parser.device(self, text: Str) -> Device {
  Device.from_name(text) else fail @expected("a device", text)
}

fn Parser.number(self, text: Str) -> u16 {
  if @symbols.get(text) is some(value) { return value }
  parsed = if text.strip_prefix("0x") is some(hex) {
    hex.parse_digits(16)
  } else {
    text.parse_digits(10)
  }

  number = parsed else fail @expected("a number or a defined name", text)
  u16.of(number) else fail @expected("a 16-bit number", text)
}

fn Parser.operand(self, text: Str) -> Operand {
  if register_named(text) is some(register) { :register(register) } else { :number(@number(text)) }
}

fn Parser.pointer(self, text: Str) -> Pointer {
  if text.cut('+') is (base, some(offset)) {
    return Pointer { base: @register(base.trim()), offset: @number(offset.trim()) }
  }

  match @operand(text) {
    :register(base) => Pointer { base, offset: 0 }
    :number(offset) => Pointer { base: 0, offset }
  }
}

fn Parser.expected(self, what: Str, found: Str) -> SourceError {
  SourceError { line: @line, problem: "'{found}' isn't {what}" }
}
