// The nodes that have to be run again, and for which variants.
//
// The order matters, since a computed jump is followed only while its targets are still known. So
// each variant's nodes come out in just the order that they would if it were listed alone: a
// callee's before its caller's, and within a context, by pass and then by address.
import ./contexts { Context, Contexts, Pass }
import ./graph { NodeId }
import ./instructions { Address }
import ./variants { VariantSet, both }

pub data Task { node: NodeId, pass: Pass? = none, address: Address, variants: VariantSet }

fn Task.precedes(self, other: Task, contexts: Contexts) -> Bool {
  if @pass == other.pass {
    @address < other.address
  } else {
    contexts.pass_precedes(@pass, other.pass)
  }
}

// One context's tasks, with the next one last.
type Queue { tasks: List<Task> = [], is_in_backlog: Bool = false }

pub type Worklist {
  queues: List<Queue> = [],
  // The calls that are being worked on, innermost last, with the variants that made each.
  calls: List<(Context, VariantSet)> = [],
  // Every context that has a task is here, to be visited once there's no call to work on.
  backlog: Heap<Context> = Heap(),
  // These go ahead of the backlog, all together, once there's no call to work on.
  postponed: Map<Context, VariantSet> = Map(),
  // The variants that have begun each target of a call through a register.
  begun: Map<Context, VariantSet> = Map(),
  // The variants that have found a new target since each caller last ran out of tasks.
  finding: Map<Context, VariantSet> = Map(),
}
  // No task is stranded.
  claim every context, queue in @queues {
    every variant: Int {
      if queue.waits_for(variant) { queue.is_in_backlog or is_called(@calls, context, variant) }
    }
  }
  claim every context, queue in @queues {
    if queue.is_in_backlog {
      any listed in @backlog.items() { Int(listed) == context }
    }
  }

spec fn is_called(calls: [(Context, VariantSet)], context: Int, variant: Int) -> Bool {
  any call in calls { Int(call.0) == context and call.1.has(variant) }
}

spec fn Queue.waits_for(self, variant: Int) -> Bool {
  any task in @tasks { task.variants.has(variant) }
}

pub spec fn Task.has(self, node: NodeId, variant: Int) -> Bool {
  @node == node and @variants.has(variant)
}

spec fn Queue.has(self, node: NodeId, variant: Int) -> Bool {
  any task in @tasks { task.has(node, variant) }
}

pub spec fn Worklist.has(self, node: NodeId, variant: Int) -> Bool {
  any queue in @queues { queue.has(node, variant) }
}

pub fn Worklist.new() -> Worklist { Worklist {} }

pub fn Worklist.add(edit self, contexts: Contexts, context: Context, take task: Task) {
  claim every node: NodeId, variant: Int {
    if (old self).has(node, variant) or (old task).has(node, variant) { @has(node, variant) }
  }

  @queues.grow_to(Int(context) + 1, Queue {})
  @queues[Int(context)].add(contexts, task)
  if not replace(edit @queues[Int(context)].is_in_backlog, true) {
    @backlog.push(context, (a, b) => contexts.precedes(a, b))
  }
}

fn Queue.add(edit self, contexts: Contexts, take task: Task) {
  claim @is_in_backlog == old @is_in_backlog
  claim every node: NodeId, variant: Int {
    if (old self).has(node, variant) or (old task).has(node, variant) { @has(node, variant) }
  }

  position = @tasks.partition_point(queued => task.precedes(queued, contexts))
  if edit @tasks.get(position) is some(queued) and queued.node == task.node {
    queued.variants.add_all(task.variants)
  } else {
    @tasks.insert(position, task)
  }
}

// Puts these variants' tasks in the callee ahead of all their others.
pub fn Worklist.begin_call(edit self, callee: Context, take variants: VariantSet) {
  claim identical(@queues, old @queues)

  if not variants.is_empty() { @calls.push((callee, variants)) }
}

// Puts these variants' tasks in the context behind those of the calls in progress.
pub fn Worklist.postpone(edit self, context: Context, variants: VariantSet) {
  claim identical(@queues, old @queues)

  if not variants.is_empty() {
    @postponed.get_or_insert(context, VariantSet.new()).add_all(variants)
  }
}

// Returns the variants that have a task in the context.
pub fn Worklist.waiting_in(self, context: Context) -> VariantSet {
  @queues.get(Int(context))?.waiting() else VariantSet.new()
}

pub fn Worklist.calls_in_progress(self) -> Size { @calls.size }

// The calls from position `first` on are one instruction's targets. While a variant keeps finding
// new ones, they and their caller go ahead of the old ones. Otherwise an index that counts through
// 256 tasks would have each of them analyzed again for each that follows it.
pub fn Worklist.favor_new_targets(edit self, caller: Context, first: Size) {
  claim identical(@queues, old @queues)

  var new_calls = copy @calls[first..]
  var calling = VariantSet.new(), having_several = VariantSet.new(), having_old = VariantSet.new()
  edit finding = @finding.get_or_insert(caller, VariantSet.new())
  for edit call in new_calls {
    having_several.add_all(both(call.1, calling))
    calling.add_all(call.1)

    edit earlier = @begun.get_or_insert(call.0, VariantSet.new())
    having_old.add_all(both(call.1, earlier))
    call.1.remove_all(earlier)
    finding.add_all(call.1)
    earlier.add_all(call.1)
  }

  favored = both(both(having_several, having_old), finding)
  @begin_call(caller, favored)
  for (callee, variants) in new_calls { @begin_call(callee, both(variants, favored)) }
}

pub fn Worklist.next(edit self, contexts: Contexts) -> Task? {
  // A task leaves only by being returned, and none is returned only when none is left.
  claim every node: NodeId, variant: Int {
    if (old self).has(node, variant) {
      result is some(task) and (task.has(node, variant) or @has(node, variant))
    }
  }

  loop {
    invariant every node: NodeId, variant: Int {
      if (old self).has(node, variant) { @has(node, variant) }
    }

    if @calls.last() is some((context, variants)) {
      if @queues[Int(context)].take_first(variants) is some(task) { return task }
      if edit @finding.get(context) is some(finding) { finding.remove_all(variants) }
      @calls.pop()
    } else if not @postponed.is_empty() {
      @calls = replace(edit @postponed, Map()).into_list()
      @calls.sort_with((a, b) => contexts.precedes(a.0, b.0))
    } else {
      context = try @backlog.pop((a, b) => contexts.precedes(a, b))
      @queues[Int(context)].is_in_backlog = false
      @calls.push((context, @queues[Int(context)].waiting()))
    }
  }
}

fn Queue.waiting(self) -> VariantSet {
  claim every variant: Int { result.has(variant) == @waits_for(variant) }

  var waiting = VariantSet.new()
  for task in @tasks { waiting.add_all(task.variants) }
  waiting
}

// Takes these variants out of the first task that has any of them.
fn Queue.take_first(edit self, variants: VariantSet) -> Task? {
  claim @is_in_backlog == old @is_in_backlog
  claim every variant: Int {
    if @waits_for(variant) { (old self).waits_for(variant) }
  }

  claim if result is none {
    identical(self, old self)
      and every variant: Int { not (variants.has(variant) and @waits_for(variant)) }
  }

  claim every node: NodeId, variant: Int {
    if (old self).has(node, variant) {
      @has(node, variant) or (result is some(task) and task.has(node, variant))
    }
  }

  position = try @tasks.find_last_where(task => task.variants.has_any(variants))
  if variants.has_all(@tasks[position].variants) { return @tasks.remove(position) }

  var taken = copy @tasks[position]
  taken.variants.retain_all(variants)
  @tasks[position].variants.remove_all(variants)
  taken
}
