// Divides an image into blocks: runs of instructions in which only the last can change the flow.
import bitset { BitSet }
import ./image { Image, max_words }
import ./instructions { Address, Instruction, Pointer }

pub data Block { first: Address, last: Address }

pub spec fn Block.runs_straight(self, image: Image) -> Bool {
  @first <= @last and every address: Address {
    if @first <= address < @last { runs_on(image.instruction_at(address)) }
  }
}

// The addresses that some instruction names as a place to go, where paths may meet.
pub type Labels { addresses: BitSet }

pub fn Labels.of(image: Image) -> Labels {
  var addresses = BitSet.of([0])
  image.each_instruction((address, instruction) => {
    match instruction {
      :jump(Pointer { base: 0, offset }) | :call(Pointer { base: 0, offset }) => {
        addresses.add(offset)
      }
      :branch(_, _, _, target) => { addresses.add(target) }
      :switch(_, last_case) => {
        end = Int(address) + last_case + 2
        _ = addresses.add_range(Int(address) + 1, min(end, max_words))
        if end > max_words { _ = addresses.add_range(0, end - max_words) }
      }
      else => {}
    }
  })

  Labels { addresses }
}

// A computed jump can go anywhere, so `first` needn't be a label, and two blocks may overlap.
pub fn Labels.block_at(self, image: Image, first: Address) -> Block {
  claim result.first == first and result.runs_straight(image)

  var last = first
  while runs_on(image.instruction_at(last)) and not @addresses.has(last +% 1) { last += 1 }
  Block { first, last }
}

fn runs_on(decoded: Instruction?) -> Bool {
  instruction = decoded else return false
  instruction is not :halt | :ret | :jump(_) | :call(_) | :switch(_, _) | :branch(_, _, _, _)
}
