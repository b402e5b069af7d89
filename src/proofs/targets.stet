// Why lists that record the whole graph have every target of a real run.
part of targets

spec fn keeps(by_address: ByAddress, earlier: ByAddress) -> Bool {
  (every address: Address, model: Int {
    if is_unknown(earlier, address, model) { is_unknown(by_address, address, model) }
  })
    and every address: Address, model: Int, target: Address {
      if lists(earlier, address, model, target) { lists(by_address, address, model, target) }
    }
}

spec fn records_lost(by_address: ByAddress, node: Node) -> Bool {
  every model: Int {
    if node.lost.has(model) { is_unknown(by_address, node.block.last, model) }
  }
}

// Each target that the graph has for this node is in the lists.
spec fn records(by_address: ByAddress, graph: Graph, id: NodeId) -> Bool {
  node = graph.node(id) else return true
  graph.machine.image.steering_register(node.block.last) is none
    or every model: Int, target: Address {
      if leads_to(graph, id, model, target) { lists(by_address, node.block.last, model, target) }
    }
}

proof fn no_target_is_missed(by_address: ByAddress, graph: Graph, model: Int) {
  require graph.is_finished(), 0 <= model < graph.machine.fleet.size
  require every id: NodeId { records(by_address, graph, id) }
  require every node in graph.nodes { records_lost(by_address, node) }
  require every address: Address { not is_unknown(by_address, address, model) }
  claim lists_every_target(
    by_address,
    graph.machine.image,
    model,
    graph.machine.fleet[model].features,
  )

  (image, features) = (graph.machine.image, graph.machine.fleet[model].features)
  prove every run: Run {
    real = processor.after(image, features, run.inputs)
    if real.chosen_target(image) is some(target) { lists(by_address, real.pc, model, target) }
  } by {
    soundness.every_target_is_found(graph, model, run.inputs)
    real = processor.after(image, features, run.inputs)
    if real.chosen_target(image) is some(target) {
      prove image.steering_register(real.pc) is not none
    }
  }
}
