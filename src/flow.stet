// Where each instruction may lead within its routine, as far as the image's text shows. It only
// guides which states are kept apart, so a mistake here can cost an approval, but can't give one.
import graph { Graph }
import ./image { Image }
import ./instructions { Instruction, Pointer, Register }

// Has a node for each address. A call leads to the instruction after it, and a computed jump only
// to the targets that are given for it.
pub fn steps(image: Image, computed_jumps: [(Int, Int)] = []) -> Graph {
  var edges = copy computed_jumps, last_case = 0
  image.each_instruction((address, instruction) => {
    // Each case of a switch leads to the next, since edges to them all could number billions.
    if instruction is :switch(_, count) { last_case = max(last_case, Int(address) + 1 + count) }
    if instruction is not :halt | :ret | :jump(_) or address < last_case {
      edges.push((address, address +% 1))
    }

    if instruction is :branch(_, _, _, target) | :jump(Pointer { base: 0, offset: target }) {
      edges.push((address, target))
    }
  })

  within(image, edges)
}

fn within(image: Image, edges: [(Int, Int)]) -> Graph {
  Graph.from_edges(image.words.size, edges.filter(edge => edge.1 < image.words.size))
    else panic("every edge is in the image")
}

// Returns each call that names an address in the image, and that address.
pub fn calls(image: Image) -> List<(Int, Int)> {
  var found = List<(Int, Int)>()
  image.each_instruction((address, instruction) => {
    if instruction is :call(Pointer { base: 0, offset }) and offset < image.words.size {
      found.push((address, offset))
    }
  })

  found
}

// For each address, has a bit for each register that may be read there or later in the same call,
// before it's written.
pub fn live_registers(image: Image) -> List<u16> {
  var edges = calls(image)
  for address, targets in steps(image).to_lists() {
    edges.extend(targets.map(target => (address, target)))
  }

  (onward, size) = (within(image, edges), image.words.size)
  var live = List.filled(size, u16(0))
  order = onward.postorder(List.filled_by(size, address => address))
  onward.reversed().iterate_to_fixed_point(order, List.filled(size, true), address => {
    instruction = image.instruction_at(u16(address)) else return false
    var later = u16(0)
    for next in onward.successors(address) { later |= live[next] }

    (used, written) = registers_of(instruction)
    needed = used | (later & ~written)
    replace(edit live[address], needed) != needed
  })

  live
}

// Returns the registers that the instruction reads, and those that it writes.
fn registers_of(instruction: Instruction) -> (u16, u16) {
  match instruction {
    :halt | :ret => (0, 0)
    :jump(target) | :call(target) => (if target.base == 0 { 0 } else { 0xffff }, 0)
    :switch(a, _) | :output(a, _, _) => (bit(a), 0)
    :branch(_, a, b, _) => (bit(a) | bit(b), 0)
    :load(a, pointer) | :rom(a, pointer) => (bit(pointer.base), bit(a))
    :store(a, pointer) => (bit(a) | bit(pointer.base), 0)
    :features(a) | :has(a, _) | :input(a, _, _) => (0, bit(a))
    :compute(_, a, b, :register(n)) => (bit(b) | bit(n), bit(a))
    :compute(_, a, b, :number(_)) => (bit(b), bit(a))
  }
}

fn bit(register: Register) -> u16 { u16(1) << register }
