// Where each instruction may lead within its routine, as far as the image's text shows. It only
// guides which states are kept apart, so a mistake here can cost an approval, but can't give one.
import bitset { BitSet }
import graph { Graph }
import ./image { Image }
import ./instructions { Pointer, Register }

// Has a node for each address. A call leads to the instruction after it, and a computed jump only
// to the targets that are given for it.
pub fn steps(image: Image, computed_jumps: [(Int, Int)] = []) -> Graph {
  var edges = copy computed_jumps, last_case = 0
  image.each_instruction((address, instruction) => {
    // Each case of a switch leads to the next, since edges to them all could number billions.
    if instruction is :switch(_, count) { last_case = max(last_case, Int(address) + 1 + count) }
    if instruction is not :halt | :ret | :jump(_) or address < last_case {
      edges.push((address, address +% 1))
    }

    if instruction is :branch(_, _, _, target) | :jump(Pointer { base: 0, offset: target }) {
      edges.push((address, target))
    }
  })

  Graph.from_edges(image.words.size, edges.filter(edge => edge.1 < image.words.size))
    else panic("every edge is in the image")
}

// Returns each call that names an address in the image, and that address.
pub fn calls(image: Image) -> List<(Int, Int)> {
  var found = List<(Int, Int)>()
  image.each_instruction((address, instruction) => {
    if instruction is :call(Pointer { base: 0, offset }) and offset < image.words.size {
      found.push((address, offset))
    }
  })

  found
}

// Returns, for each register, the addresses from which a routine or its helpers may read or set it.
// A jump or call through a register may lead to anything.
pub fn users(image: Image, registers: [Register]) -> List<(Register, BitSet)> {
  backward = steps(image, calls(image)).reversed()
  registers.map(register => {
    var using = List<Int>()
    image.each_instruction((address, instruction) => {
      if instruction.written() == register
          or instruction.operands().has(register)
          or image.steering_register(address) is not none {
        using.push(address)
      }
    })

    (register, BitSet.of(backward.postorder(using).map(address => Size(address))))
  })
}
