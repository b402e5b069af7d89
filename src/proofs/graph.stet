// What it means for the search to have left no path open, and the lemmas that keep it so.
part of graph

// One variant's part of the graph

pub spec fn Graph.node(self, id: NodeId) -> Node? { @nodes.get(Int(id)) }

pub spec fn Graph.entry(self, id: NodeId, variant: Int) -> View? {
  (try @node(id)).entry.view(@machine, variant)
}

pub spec fn Graph.arrival(self, id: NodeId, variant: Int) -> View? {
  (try @node(id)).arrivals.view(@machine, variant)
}

pub spec fn Graph.return_view(self, callee: Context, variant: Int) -> View? {
  (try @callees.get(callee)).returns.view(@machine, variant)
}

pub spec fn Graph.is_outdated(self, id: NodeId, variant: Int) -> Bool {
  @node(id) is some(node) and node.outdated.has(variant)
}

pub spec fn Graph.is_lost(self, id: NodeId, variant: Int) -> Bool {
  @node(id) is some(node) and node.lost.has(variant)
}

pub spec fn Graph.calls(self, id: NodeId, callee: Context, variant: Int) -> Bool {
  @node(id) is not none
    and @callees.get(callee) is some(called)
    and called.callers.get(id) is some(variants)
    and variants.has(variant)
}

// The node has something that the search hasn't looked at yet.
pub spec fn Graph.waits(self, id: NodeId, variant: Int) -> Bool {
  0 <= variant < @machine.fleet.size
    and (@arrival(id, variant) is not none or @is_outdated(id, variant))
}

pub spec fn lists(calls: [(NodeId, VariantSet)], id: NodeId, variant: Int) -> Bool {
  any call in calls { call.0 == id and call.1.has(variant) }
}

// Each state is stored, each block is straight, and each place has its own node.
pub spec fn Graph.is_whole(self) -> Bool {
  (every node in @nodes {
    @machine.has(node.entry.state)
      and @machine.has(node.arrivals.state)
      and node.block.runs_straight(@machine.image)
  })
    and (every _, callee in @callees { @machine.has(callee.returns.state) })
    and every key, id in @node_ids {
      @node(id) is some(node)
        and node.context == key.0.context
        and node.block.first == key.0.address
    }
}

// Paths

pub spec fn Graph.holds(self, id: NodeId, variant: Int, view: View) -> Bool {
  views.has(@entry(id, variant), view) or views.has(@arrival(id, variant), view)
}

// The variant is known to come to this place, in some pass, with all that the view allows.
pub spec fn Graph.reaches(self, place: Place, variant: Int, view: View) -> Bool {
  opaque
  any pass: Pass? {
    @node_ids.get((place, pass)) is some(id) and @holds(id, variant, view)
  }
}

// The call that ends the node is followed into the callee, and on from each known return.
pub spec fn Graph.follows_call(
  self,
  id: NodeId,
  variant: Int,
  target: Address,
  view: View,
  callee: Context,
) -> Bool {
  opaque
  node = @node(id) else return false
  callee != outermost
    and @calls(id, callee, variant)
    and @reaches(Place { context: callee, address: target }, variant, view.entering())
    and if @return_view(callee, variant) is some(at_return) and not @is_outdated(id, variant) {
      @reaches(node.after_call(), variant, view.resume(at_return))
    } else {
      true
    }
}

// This way out of the node is followed, or else is reported as unknown.
pub spec fn Graph.follows(self, id: NodeId, variant: Int, to: Destination, view: View) -> Bool {
  opaque
  node = @node(id) else return false
  match to {
    :jump(address) => @reaches(Place { context: node.context, address }, variant, view)
    :call(target) => any callee: Context { @follows_call(id, variant, target, view, callee) }
    :caller => node.context == outermost or views.has(@return_view(node.context, variant), view)
    :unknown => @is_lost(id, variant)
  }
}

pub spec fn Graph.may_leave(self, id: NodeId, variant: Int, to: Destination, view: View) -> Bool {
  @node(id) is some(node)
    and 0 <= variant < @machine.fleet.size
    and @entry(id, variant) is some(entered)
    and entered.may_leave(
      @machine.image,
      @machine.fleet[variant].features,
      @machine.step_limit(variant),
      node.block,
      to,
      view,
    )
}

pub spec fn Graph.is_settled(self, id: NodeId, variant: Int) -> Bool {
  opaque
  every to: Destination, view: View {
    if @may_leave(id, variant, to, view) { @follows(id, variant, to, view) }
  }
}

pub spec fn Graph.is_closed(self) -> Bool {
  every id: NodeId, variant: Int { @is_settled(id, variant) }
}

pub const start = Place { context: outermost, address: 0 }

// Every variant is followed from reset, along every way out of every node, and nothing is waiting.
pub spec fn Graph.is_finished(self) -> Bool {
  @is_whole()
    and @is_closed()
    and (every variant in 0..@machine.fleet.size { @reaches(start, variant, views.at_reset()) })
    and every id: NodeId, variant: Int { not @waits(id, variant) }
}

// Changes

pub spec fn Graph.waits_no_more_than(self, earlier: Graph) -> Bool {
  every id: NodeId, variant: Int {
    if @waits(id, variant) { earlier.waits(id, variant) }
  }
}

pub spec fn Graph.keeps_arrivals_of(self, earlier: Graph) -> Bool {
  (every place: Place, variant: Int, view: View {
    if earlier.reaches(place, variant, view) { @reaches(place, variant, view) }
  })
    and every callee: Context, variant: Int, view: View {
      if views.has(earlier.return_view(callee, variant), view) {
        views.has(@return_view(callee, variant), view)
      }
    }
}

// The node is entered as it was, and is outdated if one of its callees has a new way to return.
pub spec fn Graph.keeps_node_of(self, earlier: Graph, id: NodeId, variant: Int) -> Bool {
  @entry(id, variant) == earlier.entry(id, variant)
    and (if earlier.node(id) is some(was) {
      @node(id) is some(node) and node.context == was.context and node.block == was.block
    } else {
      true
    })
    and (@is_lost(id, variant) or not earlier.is_lost(id, variant))
    and (@is_outdated(id, variant)
      or not earlier.is_outdated(id, variant)
      or not 0 <= variant < @machine.fleet.size)
    and every callee: Context {
      if earlier.calls(id, callee, variant) {
        @calls(id, callee, variant)
          and (@is_outdated(id, variant)
            or @return_view(callee, variant) == earlier.return_view(callee, variant))
      }
    }
}

// More is followed than before, and no node has new ways out.
pub spec fn Graph.extends(self, earlier: Graph) -> Bool {
  @machine.extends(earlier.machine)
    and @keeps_arrivals_of(earlier)
    and every id: NodeId, variant: Int { @keeps_node_of(earlier, id, variant) }
}

pub proof fn same_but_for_machine(graph: Graph, earlier: Graph) {
  require earlier.is_whole(), graph.machine.extends(earlier.machine)
  require identical(graph.nodes, earlier.nodes),
    identical(graph.node_ids, earlier.node_ids),
    identical(graph.callees, earlier.callees)
  claim graph.is_whole() and graph.extends(earlier) and graph.waits_no_more_than(earlier)

  prove every id: NodeId, variant: Int {
    graph.entry(id, variant) == earlier.entry(id, variant)
      and graph.arrival(id, variant) == earlier.arrival(id, variant)
  }

  prove every context: Context, variant: Int {
    graph.return_view(context, variant) == earlier.return_view(context, variant)
  }
}

pub proof fn extends_twice(graph: Graph, midway: Graph, earlier: Graph) {
  require graph.extends(midway), midway.extends(earlier)
  claim graph.extends(earlier)
}

pub proof fn stays_followed(
  graph: Graph,
  earlier: Graph,
  id: NodeId,
  variant: Int,
  to: Destination,
  view: View,
) {
  require graph.keeps_arrivals_of(earlier),
    graph.keeps_node_of(earlier, id, variant),
    graph.machine.extends(earlier.machine)
  require earlier.follows(id, variant, to, view)
  claim graph.follows(id, variant, to, view)
}

pub proof fn stays_settled(graph: Graph, earlier: Graph, id: NodeId, variant: Int) {
  require graph.keeps_arrivals_of(earlier),
    graph.keeps_node_of(earlier, id, variant),
    graph.machine.extends(earlier.machine)
  require earlier.is_settled(id, variant)
  claim graph.is_settled(id, variant)

  prove every to: Destination, view: View {
    if graph.may_leave(id, variant, to, view) { graph.follows(id, variant, to, view) }
  } by {
    stays_followed(graph, earlier, id, variant, to, view)
  }
}
