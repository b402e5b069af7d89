// A firmware image, decoded.
import ./encoding
import ./instructions { Address, Instruction, Register }

pub const max_words = 1 << 16  // Addresses have 16 bits.

pub type Image { pub readonly words: List<u32>, decoded: List<Instruction?> }
  claim @decoded.size == @words.size and @words.size <= max_words
  claim @decoded.size == @words.size
    and every address, word in @words { @decoded[address] == encoding.decode(word) }

pub type ImageError = empty | partial_word | too_large

pub ImageError is Shown {
  fn text(self) -> Text {
    match self {
      :empty => "the image is empty"
      :partial_word => "the image ends partway through a 4-byte word"
      :too_large => "the image has more than {max_words} words"
    }
  }
}

pub fn Image.parse(bytes: [u8]) -> Image {
  claim succeeds == (4 <= bytes.size <= 262_144 and bytes.size % 4 == 0)
  claim if succeeds {
    result.words.size * 4 == bytes.size and every address, word in result.words {
      word == little_endian(bytes[4 * address..4 * address + 4])
    }
  }

  if bytes.is_empty() { fail ImageError.empty }
  if bytes.size > 4 * max_words { fail ImageError.too_large }
  if bytes.size % 4 != 0 { fail ImageError.partial_word }
  words = List.filled_by(bytes.size / 4, index => bytes.load_le32(4 * index))
  Image { decoded: words.map(word => encoding.decode(word)), words }
}

// Returns none if the word is invalid, or is past the image's end.
pub fn Image.instruction_at(self, address: Address) -> Instruction? {
  claim result == if @words.get(address) is some(word) { encoding.decode(word) } else { none }

  try @decoded.get(address)
}

// Returns the register that a jump or a call goes through, unless that's r0.
pub fn Image.steering_register(self, address: Address) -> Register? {
  some(:jump(pointer) | :call(pointer)) = @instruction_at(address) else return none
  if pointer.base == 0 { none } else { pointer.base }
}

// Visits every word that is an instruction, whether or not anything runs it.
pub fn Image.each_instruction(self, visit: fn(Address, Instruction)) {
  for address, decoded in @decoded {
    if decoded is some(instruction) { visit(u16(address), instruction) }
  }
}
