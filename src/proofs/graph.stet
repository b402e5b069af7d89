// What it means for the search to have left no path open, and the lemmas that keep it so.
part of graph

// One model's part of the graph

pub spec fn Graph.node(self, id: NodeId) -> Node? { @nodes.get(Int(id)) }

pub spec fn Graph.entry(self, id: NodeId, model: Int) -> View? {
  (try @node(id)).entry.view(@machine, model)
}

pub spec fn Graph.arrival(self, id: NodeId, model: Int) -> View? {
  (try @node(id)).arrivals.view(@machine, model)
}

pub spec fn Graph.return_view(self, callee: Context, model: Int) -> View? {
  (try @callees.get(callee)).returns.view(@machine, model)
}

pub spec fn Graph.is_outdated(self, id: NodeId, model: Int) -> Bool {
  @node(id) is some(node) and node.outdated.has(model)
}

pub spec fn Graph.is_lost(self, id: NodeId, model: Int) -> Bool {
  @node(id) is some(node) and node.lost.has(model)
}

pub spec fn Graph.calls(self, id: NodeId, callee: Context, model: Int) -> Bool {
  @node(id) is not none
    and @callees.get(callee) is some(called)
    and called.callers.get(id) is some(models)
    and models.has(model)
}

// The node has something that the search hasn't looked at yet.
pub spec fn Graph.waits(self, id: NodeId, model: Int) -> Bool {
  0 <= model < @machine.fleet.size and (@arrival(id, model) is not none or @is_outdated(id, model))
}

pub spec fn lists(calls: [(NodeId, ModelSet)], id: NodeId, model: Int) -> Bool {
  any call in calls { call.0 == id and call.1.has(model) }
}

// Each state is stored, each block is straight, and each place has its own node.
pub spec fn Graph.is_whole(self) -> Bool {
  (every node in @nodes {
    @machine.has(node.entry.state)
      and @machine.has(node.arrivals.state)
      and node.block.runs_straight(@machine.image)
  })
    and (every _, callee in @callees { @machine.has(callee.returns.state) })
    and every key, id in @node_ids {
      @node(id) is some(node)
        and node.context == key.0.context
        and node.block.first == key.0.address
    }
}

// Paths

pub spec fn Graph.holds(self, id: NodeId, model: Int, view: View) -> Bool {
  views.has(@entry(id, model), view) or views.has(@arrival(id, model), view)
}

// The model is known to come to this place, in some pass, with all that the view allows.
pub spec fn Graph.reaches(self, place: Place, model: Int, view: View) -> Bool {
  opaque
  any pass: Pass? {
    @node_ids.get((place, pass)) is some(id) and @holds(id, model, view)
  }
}

// The call that ends the node is followed into the callee, and on from each known return.
pub spec fn Graph.follows_call(
  self,
  id: NodeId,
  model: Int,
  target: Address,
  view: View,
  callee: Context,
) -> Bool {
  opaque
  node = @node(id) else return false
  callee != outermost
    and @calls(id, callee, model)
    and @reaches(Place { context: callee, address: target }, model, view.entering())
    and if @return_view(callee, model) is some(at_return) and not @is_outdated(id, model) {
      @reaches(node.after_call(), model, view.resume(at_return))
    } else {
      true
    }
}

// This way out of the node is followed, or else is reported as unknown.
pub spec fn Graph.follows(self, id: NodeId, model: Int, to: Destination, view: View) -> Bool {
  opaque
  node = @node(id) else return false
  match to {
    :jump(address) => @reaches(Place { context: node.context, address }, model, view)
    :call(target) => any callee: Context { @follows_call(id, model, target, view, callee) }
    :caller => node.context == outermost or views.has(@return_view(node.context, model), view)
    :unknown => @is_lost(id, model)
  }
}

pub spec fn Graph.may_leave(self, id: NodeId, model: Int, to: Destination, view: View) -> Bool {
  @node(id) is some(node)
    and 0 <= model < @machine.fleet.size
    and @entry(id, model) is some(entered)
    and entered.may_leave(
      @machine.image,
      @machine.fleet[model].features,
      @machine.step_limit(model),
      node.block,
      to,
      view,
    )
}

pub spec fn Graph.is_settled(self, id: NodeId, model: Int) -> Bool {
  opaque
  every to: Destination, view: View {
    if @may_leave(id, model, to, view) { @follows(id, model, to, view) }
  }
}

pub spec fn Graph.is_closed(self) -> Bool {
  every id: NodeId, model: Int { @is_settled(id, model) }
}

pub const start = Place { context: outermost, address: 0 }

// Every model is followed from reset, along every way out of every node, and nothing is waiting.
pub spec fn Graph.is_finished(self) -> Bool {
  @is_whole()
    and @is_closed()
    and (every model in 0..@machine.fleet.size { @reaches(start, model, views.at_reset()) })
    and every id: NodeId, model: Int { not @waits(id, model) }
}

// Changes

pub spec fn Graph.waits_no_more_than(self, earlier: Graph) -> Bool {
  every id: NodeId, model: Int {
    if @waits(id, model) { earlier.waits(id, model) }
  }
}

pub spec fn Graph.keeps_arrivals_of(self, earlier: Graph) -> Bool {
  (every place: Place, model: Int, view: View {
    if earlier.reaches(place, model, view) { @reaches(place, model, view) }
  })
    and every callee: Context, model: Int, view: View {
      if views.has(earlier.return_view(callee, model), view) {
        views.has(@return_view(callee, model), view)
      }
    }
}

// The node is entered as it was, and is outdated if one of its callees has a new way to return.
pub spec fn Graph.keeps_node_of(self, earlier: Graph, id: NodeId, model: Int) -> Bool {
  @entry(id, model) == earlier.entry(id, model)
    and (if earlier.node(id) is some(was) {
      @node(id) is some(node) and node.context == was.context and node.block == was.block
    } else {
      true
    })
    and (@is_lost(id, model) or not earlier.is_lost(id, model))
    and (@is_outdated(id, model)
      or not earlier.is_outdated(id, model)
      or not 0 <= model < @machine.fleet.size)
    and every callee: Context {
      if earlier.calls(id, callee, model) {
        @calls(id, callee, model)
          and (@is_outdated(id, model)
            or @return_view(callee, model) == earlier.return_view(callee, model))
      }
    }
}

// More is followed than before, and no node has new ways out.
pub spec fn Graph.extends(self, earlier: Graph) -> Bool {
  @machine.extends(earlier.machine)
    and @keeps_arrivals_of(earlier)
    and every id: NodeId, model: Int { @keeps_node_of(earlier, id, model) }
}

pub proof fn same_but_for_machine(graph: Graph, earlier: Graph) {
  require earlier.is_whole(), graph.machine.extends(earlier.machine)
  require identical(graph.nodes, earlier.nodes),
    identical(graph.node_ids, earlier.node_ids),
    identical(graph.callees, earlier.callees)
  claim graph.is_whole() and graph.extends(earlier) and graph.waits_no_more_than(earlier)

  prove every id: NodeId, model: Int {
    graph.entry(id, model) == earlier.entry(id, model)
      and graph.arrival(id, model) == earlier.arrival(id, model)
  }

  prove every context: Context, model: Int {
    graph.return_view(context, model) == earlier.return_view(context, model)
  }
}

pub proof fn extends_twice(graph: Graph, midway: Graph, earlier: Graph) {
  require graph.extends(midway), midway.extends(earlier)
  claim graph.extends(earlier)
}

pub proof fn stays_followed(
  graph: Graph,
  earlier: Graph,
  id: NodeId,
  model: Int,
  to: Destination,
  view: View,
) {
  require graph.keeps_arrivals_of(earlier),
    graph.keeps_node_of(earlier, id, model),
    graph.machine.extends(earlier.machine)
  require earlier.follows(id, model, to, view)
  claim graph.follows(id, model, to, view)
}

pub proof fn stays_settled(graph: Graph, earlier: Graph, id: NodeId, model: Int) {
  require graph.keeps_arrivals_of(earlier),
    graph.keeps_node_of(earlier, id, model),
    graph.machine.extends(earlier.machine)
  require earlier.is_settled(id, model)
  claim graph.is_settled(id, model)

  prove every to: Destination, view: View {
    if graph.may_leave(id, model, to, view) { graph.follows(id, model, to, view) }
  } by {
    stays_followed(graph, earlier, id, model, to, view)
  }
}
