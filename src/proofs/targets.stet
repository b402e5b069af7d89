// Why lists that record the whole graph have every target of a real run.
part of targets

spec fn keeps(by_address: ByAddress, earlier: ByAddress) -> Bool {
  (every address: Address, variant: Int {
    if is_unknown(earlier, address, variant) { is_unknown(by_address, address, variant) }
  })
    and every address: Address, variant: Int, target: Address {
      if lists(earlier, address, variant, target) { lists(by_address, address, variant, target) }
    }
}

spec fn records_lost(by_address: ByAddress, node: Node) -> Bool {
  every variant: Int {
    if node.lost.has(variant) { is_unknown(by_address, node.block.last, variant) }
  }
}

// Each target that the graph has for this node is in the lists.
spec fn records(by_address: ByAddress, graph: Graph, id: NodeId) -> Bool {
  node = graph.node(id) else return true
  graph.machine.image.steering_register(node.block.last) is none
    or every variant: Int, target: Address {
      if leads_to(graph, id, variant, target) {
        lists(by_address, node.block.last, variant, target)
      }
    }
}

proof fn no_target_is_missed(by_address: ByAddress, graph: Graph, variant: Int) {
  require graph.is_finished(), 0 <= variant < graph.machine.fleet.size
  require every id: NodeId { records(by_address, graph, id) }
  require every node in graph.nodes { records_lost(by_address, node) }
  require every address: Address { not is_unknown(by_address, address, variant) }
  claim lists_every_target(
    by_address,
    graph.machine.image,
    variant,
    graph.machine.fleet[variant].features,
  )

  (image, features) = (graph.machine.image, graph.machine.fleet[variant].features)
  prove every run: Run {
    real = processor.after(image, features, run.inputs)
    if real.chosen_target(image) is some(target) { lists(by_address, real.pc, variant, target) }
  } by {
    soundness.every_target_is_found(graph, variant, run.inputs)
    real = processor.after(image, features, run.inputs)
    if real.chosen_target(image) is some(target) {
      prove image.steering_register(real.pc) is not none
    }
  }
}
