// The nodes that have to be run again, and for which models.
//
// The order matters, since a computed jump is followed only while its target is still known. So
// each model's nodes come out in just the order that they would if it were listed alone: a callee's
// before its caller's, and within a context, the lowest address first.
import ./contexts { Context, Contexts }
import ./graph { NodeId }
import ./instructions { Address }
import ./models { ModelSet }

pub data Task { node: NodeId, address: Address, models: ModelSet }

// One context's tasks, with the lowest address last.
type Queue { tasks: List<Task> = [], is_in_backlog: Bool = false }

pub type Worklist {
  queues: List<Queue> = [],
  // The calls that are being worked on, innermost last, with the models that made each.
  calls: List<(Context, ModelSet)> = [],
  // Every context that has a task is here, to be visited once there's no call to work on.
  backlog: Heap<Context> = Heap(),
}

pub fn Worklist.new() -> Worklist { Worklist {} }

pub fn Worklist.add(edit self, contexts: Contexts, context: Context, take task: Task) {
  @queues.grow_to(Int(context) + 1, Queue {})
  edit queue = @queues[Int(context)]
  position = queue.tasks.partition_point(queued => queued.address > task.address)
  if edit queue.tasks.get(position) is some(queued) and queued.node == task.node {
    queued.models.add_all(task.models)
  } else {
    queue.tasks.insert(position, task)
  }

  if not replace(edit queue.is_in_backlog, true) {
    @backlog.push(context, (a, b) => contexts.precedes(a, b))
  }
}

// Puts these models' tasks in the callee ahead of all their others.
pub fn Worklist.begin_call(edit self, callee: Context, take models: ModelSet) {
  if not models.is_empty() { @calls.push((callee, models)) }
}

pub fn Worklist.next(edit self, contexts: Contexts) -> Task? {
  loop {
    if @calls.last() is some((context, models)) {
      if @queues[Int(context)].take_first(models) is some(task) { return task }
      @calls.pop()
    } else {
      context = try @backlog.pop((a, b) => contexts.precedes(a, b))
      edit queue = @queues[Int(context)]
      queue.is_in_backlog = false
      var waiting = ModelSet.new()
      for task in queue.tasks { waiting.add_all(task.models) }
      @begin_call(context, waiting)
    }
  }
}

// Takes these models out of the first task that has any of them.
fn Queue.take_first(edit self, models: ModelSet) -> Task? {
  position = try @tasks.find_last_where(task => task.models.has_any(models))
  if models.has_all(@tasks[position].models) { return @tasks.remove(position) }

  var taken = copy @tasks[position]
  taken.models.retain_all(models)
  @tasks[position].models.remove_all(models)
  taken
}
