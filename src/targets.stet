// Lists where each jump or call through a register leads, on each model.
import ./analysis
import ./graph { Graph }
import ./image { Image }
import ./instructions { Address, address_text }
import ./machine { Exit }
import ./models { Model, ModelSet }

pub type Targets { image: read Image, fleet: [Model], by_address: Map<Address, Ways> }

// The models that go from one instruction to each target, and to one that isn't known.
type Ways { known: Map<Address, ModelSet> = Map(), unknown: ModelSet = ModelSet.new() }

pub fn Targets.new(image: Image, fleet: [Model]) -> Targets {
  Targets { image, fleet, by_address: find(analysis.explore(image, fleet)) }
}

fn find(take graph: Graph) -> Map<Address, Ways> {
  var by_address = Map<Address, Ways>()
  for node in graph.nodes {
    if node.entry.models.is_empty()
        or graph.machine.image.steering_register(node.block.last) is none {
      continue
    }

    edit ways = by_address.get_or_insert(node.block.last, Ways {})
    ways.unknown.add_all(node.lost)
    for exit in graph.machine.run(node.block, node.entry.models, node.entry.state) {
      ways.add(exit)
    }
  }

  by_address
}

fn Ways.add(edit self, exit: Exit) {
  if exit.to is :jump(target) | :call(target) {
    @known.get_or_insert(target, ModelSet.new()).add_all(exit.models)
  }
}

pub fn Targets.are_all_known(self) -> Bool { @by_address.all((_, ways) => ways.unknown.is_empty()) }

pub fn Targets.write<E>(self, write: fn(Str) fails E) {
  if @by_address.is_empty() { write("none\n") }
  for address in @by_address.keys().sorted() {
    instruction = @image.instruction_at(address) else panic("it's a jump or a call")
    write("{address_text(address)}  {instruction}\n")

    var sharing = Map<Text, List<Text>>()
    for position, model in @fleet {
      list = @by_address[address].list_on(position) else continue
      sharing.get_or_insert(list, []).push(model.name)
    }

    for list, names in sharing { write("  {names.join(", ")}: {list}\n") }
  }
}

// Returns none if the model doesn't reach the instruction.
fn Ways.list_on(self, model: Int) -> Text? {
  if @unknown.has(model) { return "unknown" }
  taken = @known.keys().filter(target => @known[target].has(model)).sorted()
  if taken.is_empty() { none } else { taken.map(target => address_text(target)).join(" ") }
}
