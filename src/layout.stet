// Decides where everything goes in the board's RAM.
import ./board { Board, SharedId, Task, TaskId }
import ./controller { Level }
import ./plan { Plan }
import ./queue { queue_bytes }

// Entering an interrupt pushes a return address and the old mask.
pub const frame_bytes = 3

pub type Purpose = stack | ready(Level) | inbox(TaskId) | shared(SharedId)
pub data Region { purpose: Purpose, address: Size, bytes: Size }

pub type Layout { pub readonly regions: List<Region> = [], pub readonly bytes: Size = 0 }
  // The total is exactly what the regions take, and no two of them overlap.
  claim @bytes == @regions.sum(region => region.bytes)
  claim every region in @regions { region.address + region.bytes <= @bytes }
  claim every at, region in @regions {
    every before in @regions[..at] { before.address + before.bytes <= region.address }
  }

fn Layout.add(edit self, purpose: Purpose, bytes: Size) {
  @regions.push(Region { purpose, address: @bytes, bytes })
  @bytes += bytes
}

pub fn Layout.of(board: Board, plan: Plan) -> Layout {
  var layout = Layout {}

  // The stack comes first and grows down, so that it would overflow into a fault and not into data.
  layout.add(:stack, stack_bytes(board, plan))
  for dispatcher in plan.dispatchers {
    layout.add(:ready(dispatcher.level), queue_bytes(ready_slots(board, plan, dispatcher.level), 1))
  }

  for id, task in board.tasks {
    if task.trigger is :started(inbox) {
      layout.add(:inbox(id), queue_bytes(inbox.limit, inbox.message_bytes))
    }
  }

  for id, shared in board.shared { layout.add(:shared(id), shared.bytes) }
  layout
}

pub fn Layout.stack_top(self) -> Size { @regions[0].bytes }

// A dispatcher has a slot for every start that its tasks' inboxes can hold, so it never overflows.
pub fn ready_slots(board: Board, plan: Plan, level: Level) -> Size {
  var slots = 0
  for id, task in board.tasks {
    if plan.levels[id] == level and task.trigger is :started(inbox) { slots += inbox.limit }
  }

  slots
}

// A running task keeps its frame, its message, its own stack and one old mask for each held lock.
pub fn task_stack_bytes(task: Task) -> Size {
  var held = 0, most_held = 0
  for step in task.steps {
    held += Int(step is :lock(_)) - Int(step is :unlock(_))
    most_held = max(most_held, held)
  }

  frame_bytes + Int(task.message_bytes()) + task.stack_bytes + most_held
}

// All tasks share one stack, which holds at most one task of each level.
pub fn stack_bytes(board: Board, plan: Plan) -> Size {
  var deepest = Map<Level, Size>()
  for id, task in board.tasks {
    edit bytes = deepest.get_or_insert(plan.levels[id], 0)
    bytes = max(bytes, task_stack_bytes(task))
  }

  deepest.values().sum()
}
