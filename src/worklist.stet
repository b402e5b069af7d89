// The nodes that have to be run again, and for which models.
//
// The order matters, since a computed jump is followed only while its targets are still known. So
// each model's nodes come out in just the order that they would if it were listed alone: a callee's
// before its caller's, and within a context, by pass and then by address.
import ./contexts { Context, Contexts, Pass }
import ./graph { NodeId }
import ./instructions { Address }
import ./models { ModelSet, both }

pub data Task { node: NodeId, pass: Pass? = none, address: Address, models: ModelSet }

fn Task.precedes(self, other: Task, contexts: Contexts) -> Bool {
  if @pass == other.pass {
    @address < other.address
  } else {
    contexts.pass_precedes(@pass, other.pass)
  }
}

// One context's tasks, with the next one last.
type Queue { tasks: List<Task> = [], is_in_backlog: Bool = false }

pub type Worklist {
  queues: List<Queue> = [],
  // The calls that are being worked on, innermost last, with the models that made each.
  calls: List<(Context, ModelSet)> = [],
  // Every context that has a task is here, to be visited once there's no call to work on.
  backlog: Heap<Context> = Heap(),
  // These go ahead of the backlog, all together, once there's no call to work on.
  postponed: Map<Context, ModelSet> = Map(),
  // The models that have begun each target of a call through a register.
  begun: Map<Context, ModelSet> = Map(),
  // The models that have found a new target since each caller last ran out of tasks.
  finding: Map<Context, ModelSet> = Map(),
}
  // No task is stranded.
  claim every context, queue in @queues {
    every model: Int {
      if queue.waits_for(model) { queue.is_in_backlog or is_called(@calls, context, model) }
    }
  }
  claim every context, queue in @queues {
    if queue.is_in_backlog {
      any listed in @backlog.items() { Int(listed) == context }
    }
  }

spec fn is_called(calls: [(Context, ModelSet)], context: Int, model: Int) -> Bool {
  any call in calls { Int(call.0) == context and call.1.has(model) }
}

spec fn Queue.waits_for(self, model: Int) -> Bool {
  any task in @tasks { task.models.has(model) }
}

pub spec fn Task.has(self, node: NodeId, model: Int) -> Bool {
  @node == node and @models.has(model)
}

spec fn Queue.has(self, node: NodeId, model: Int) -> Bool {
  any task in @tasks { task.has(node, model) }
}

pub spec fn Worklist.has(self, node: NodeId, model: Int) -> Bool {
  any queue in @queues { queue.has(node, model) }
}

pub fn Worklist.new() -> Worklist { Worklist {} }

pub fn Worklist.add(edit self, contexts: Contexts, context: Context, take task: Task) {
  claim every node: NodeId, model: Int {
    if (old self).has(node, model) or (old task).has(node, model) { @has(node, model) }
  }

  @queues.grow_to(Int(context) + 1, Queue {})
  @queues[Int(context)].add(contexts, task)
  if not replace(edit @queues[Int(context)].is_in_backlog, true) {
    @backlog.push(context, (a, b) => contexts.precedes(a, b))
  }
}

fn Queue.add(edit self, contexts: Contexts, take task: Task) {
  claim @is_in_backlog == old @is_in_backlog
  claim every node: NodeId, model: Int {
    if (old self).has(node, model) or (old task).has(node, model) { @has(node, model) }
  }

  position = @tasks.partition_point(queued => task.precedes(queued, contexts))
  if edit @tasks.get(position) is some(queued) and queued.node == task.node {
    queued.models.add_all(task.models)
  } else {
    @tasks.insert(position, task)
  }
}

// Puts these models' tasks in the callee ahead of all their others.
pub fn Worklist.begin_call(edit self, callee: Context, take models: ModelSet) {
  claim identical(@queues, old @queues)

  if not models.is_empty() { @calls.push((callee, models)) }
}

// Puts these models' tasks in the context behind those of the calls in progress.
pub fn Worklist.postpone(edit self, context: Context, models: ModelSet) {
  claim identical(@queues, old @queues)

  if not models.is_empty() {
    @postponed.get_or_insert(context, ModelSet.new()).add_all(models)
  }
}

// Returns the models that have a task in the context.
pub fn Worklist.waiting_in(self, context: Context) -> ModelSet {
  @queues.get(Int(context))?.waiting() else ModelSet.new()
}

pub fn Worklist.calls_in_progress(self) -> Size { @calls.size }

// The calls from position `first` on are one instruction's targets. While a model keeps finding new
// ones, they and their caller go ahead of the old ones. Otherwise an index that counts through 256
// tasks would have each of them analyzed again for each that follows it.
pub fn Worklist.favor_new_targets(edit self, caller: Context, first: Size) {
  claim identical(@queues, old @queues)

  var new_calls = copy @calls[first..]
  var calling = ModelSet.new(), having_several = ModelSet.new(), having_old = ModelSet.new()
  edit finding = @finding.get_or_insert(caller, ModelSet.new())
  for edit call in new_calls {
    having_several.add_all(both(call.1, calling))
    calling.add_all(call.1)

    edit earlier = @begun.get_or_insert(call.0, ModelSet.new())
    having_old.add_all(both(call.1, earlier))
    call.1.remove_all(earlier)
    finding.add_all(call.1)
    earlier.add_all(call.1)
  }

  favored = both(both(having_several, having_old), finding)
  @begin_call(caller, favored)
  for (callee, models) in new_calls { @begin_call(callee, both(models, favored)) }
}

pub fn Worklist.next(edit self, contexts: Contexts) -> Task? {
  // A task leaves only by being returned, and none is returned only when none is left.
  claim every node: NodeId, model: Int {
    if (old self).has(node, model) {
      result is some(task) and (task.has(node, model) or @has(node, model))
    }
  }

  loop {
    invariant every node: NodeId, model: Int {
      if (old self).has(node, model) { @has(node, model) }
    }

    if @calls.last() is some((context, models)) {
      if @queues[Int(context)].take_first(models) is some(task) { return task }
      if edit @finding.get(context) is some(finding) { finding.remove_all(models) }
      @calls.pop()
    } else if not @postponed.is_empty() {
      @calls = replace(edit @postponed, Map()).into_list()
      @calls.sort_with((a, b) => contexts.precedes(a.0, b.0))
    } else {
      context = try @backlog.pop((a, b) => contexts.precedes(a, b))
      @queues[Int(context)].is_in_backlog = false
      @calls.push((context, @queues[Int(context)].waiting()))
    }
  }
}

fn Queue.waiting(self) -> ModelSet {
  claim every model: Int { result.has(model) == @waits_for(model) }

  var waiting = ModelSet.new()
  for task in @tasks { waiting.add_all(task.models) }
  waiting
}

// Takes these models out of the first task that has any of them.
fn Queue.take_first(edit self, models: ModelSet) -> Task? {
  claim @is_in_backlog == old @is_in_backlog
  claim every model: Int {
    if @waits_for(model) { (old self).waits_for(model) }
  }

  claim if result is none {
    identical(self, old self) and every model: Int { not (models.has(model) and @waits_for(model)) }
  }

  claim every node: NodeId, model: Int {
    if (old self).has(node, model) {
      @has(node, model) or (result is some(task) and task.has(node, model))
    }
  }

  position = try @tasks.find_last_where(task => task.models.has_any(models))
  if models.has_all(@tasks[position].models) { return @tasks.remove(position) }

  var taken = copy @tasks[position]
  taken.models.retain_all(models)
  @tasks[position].models.remove_all(models)
  taken
}
