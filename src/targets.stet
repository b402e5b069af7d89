// Lists where each jump or call through a register leads, on each model.
part proofs/targets

import ./analysis
import ./features { FeatureSet }
import ./graph { Graph, Node, NodeId }
import ./image { Image }
import ./instructions { Address, address_text }
import ./machine { Destination, Exit }
import ./processor { Run }
import ./rosters { Roster }
import ./soundness { leads_to }
import ./variants { VariantSet }
import ./views { View }

pub type Targets { image: read Image, roster: read Roster, by_address: ByAddress }

type ByAddress = Map<Address, Ways>

// The variants that go from one instruction to each target, and to one that isn't known.
type Ways { known: Map<Address, VariantSet> = Map(), unknown: VariantSet = VariantSet.new() }

spec fn lists(by_address: ByAddress, address: Address, variant: Int, target: Address) -> Bool {
  by_address.get(address) is some(ways)
    and ways.known.get(target) is some(variants)
    and variants.has(variant)
}

spec fn is_unknown(by_address: ByAddress, address: Address, variant: Int) -> Bool {
  by_address.get(address) is some(ways) and ways.unknown.has(variant)
}

spec fn lists_every_target(
  by_address: ByAddress,
  image: Image,
  variant: Int,
  features: FeatureSet,
) -> Bool {
  every run: Run {
    real = processor.after(image, features, run.inputs)
    if real.chosen_target(image) is some(target) { lists(by_address, real.pc, variant, target) }
  }
}

pub fn Targets.new(image: Image, roster: Roster) -> Targets {
  // Unless one of a variant's lists is unknown, each target that any run on it takes is listed.
  claim every position, variant in roster.fleet {
    (any address: Address { is_unknown(result.by_address, address, position) })
      or lists_every_target(result.by_address, image, position, variant.features)
  }

  // So unless one of a model's is, each unit that it allows has its targets in one of the model's
  // lists.
  claim every index, model in roster.models {
    positions = roster.positions[index]
    (any position in positions {
      any address: Address { is_unknown(result.by_address, address, position) }
    })
      or every unit: FeatureSet {
        if model.allows(unit) {
          any position in positions { lists_every_target(result.by_address, image, position, unit) }
        }
      }
  }

  graph = analysis.explore(image, roster.fleet)
  spec found = graph
  by_address = find(graph)
  prove every position, variant in roster.fleet {
    if every address: Address { not is_unknown(by_address, address, position) } {
      lists_every_target(by_address, image, position, variant.features)
    }
  } by {
    no_target_is_missed(by_address, found, position)
  }

  Targets { image, roster, by_address }
}

fn find(take graph: Graph) -> ByAddress {
  proved require graph.is_whole()
  claim every id: NodeId { records(result, old graph, id) }
  claim every node in (old graph).nodes { records_lost(result, node) }

  spec found = graph
  var by_address = ByAddress(), runner = take graph.machine
  for id: NodeId, node in graph.nodes {
    invariant runner.extends(found.machine)
    invariant every done in 0..Int(id) { records_lost(by_address, found.nodes[done]) }
    invariant every done: NodeId {
      if Int(done) < Int(id) { records(by_address, found, done) }
    }

    if not node.lost.is_empty() { add_unknown(edit by_address, node.block.last, node.lost) }
    if node.entry.variants.is_empty() or runner.image.steering_register(node.block.last) is none {
      continue
    }

    spec before = runner
    exits = runner.run(node.block, node.entry.variants, node.entry.state)
    add_exits(edit by_address, node.block.last, exits)
    prove every variant: Int, to: Destination, view: View {
      if found.may_leave(id, variant, to, view) { runner.lists(exits, variant, to, view) }
    } by {
      machine.state_is_kept(before, found.machine, node.entry.state)
    }

    prove records(by_address, found, id)
  }

  by_address
}

fn add_unknown(edit by_address: ByAddress, address: Address, variants: VariantSet) {
  claim keeps(by_address, old by_address)
  claim every variant: Int {
    if variants.has(variant) { is_unknown(by_address, address, variant) }
  }

  by_address.get_or_insert(address, Ways {}).unknown.add_all(variants)
}

fn add_exits(edit by_address: ByAddress, address: Address, exits: [Exit]) {
  claim keeps(by_address, old by_address)
  claim every exit in exits {
    every variant: Int {
      if exit.variants.has(variant) and exit.to is :jump(target) | :call(target) {
        lists(by_address, address, variant, target)
      }
    }
  }

  for index, exit in exits {
    invariant keeps(by_address, old by_address)
    invariant every done in 0..index {
      every variant: Int {
        if exits[done].variants.has(variant) and exits[done].to is :jump(target) | :call(target) {
          lists(by_address, address, variant, target)
        }
      }
    }

    :jump(target) | :call(target) = exit.to else continue
    edit ways = by_address.get_or_insert(address, Ways {})
    ways.known.get_or_insert(target, VariantSet.new()).add_all(exit.variants)
  }
}

pub fn Targets.are_all_known(self) -> Bool { @by_address.all((_, ways) => ways.unknown.is_empty()) }

pub fn Targets.write<E>(self, write: fn(Str) fails E) {
  if @by_address.is_empty() { write("none\n") }
  for address in @by_address.keys().sorted() {
    instruction = @image.instruction_at(address) else panic("it's a jump or a call")
    write("{address_text(address)}  {instruction}\n")

    var sharing = Map<Text, List<Text>>()
    for index, model in @roster.models {
      list = @by_address[address].list_on(@roster.positions[index]) else continue
      sharing.get_or_insert(list, []).push(model.name)
    }

    for list, names in sharing { write("  {names.join(", ")}: {list}\n") }
  }
}

// Returns one list for all of a model's variants, or none if they don't reach the instruction.
fn Ways.list_on(self, variants: [Size]) -> Text? {
  if variants.any(variant => @unknown.has(variant)) { return "unknown" }
  taken =
    @known.keys().filter(target => variants.any(variant => @known[target].has(variant))).sorted()
  if taken.is_empty() { none } else { taken.map(target => address_text(target)).join(" ") }
}
