// Decides where everything goes in the board's RAM.
import ./board { Board, SharedId, Step, Task, TaskId }
import ./controller { Level, max_level }
import ./plan { Plan }
import ./queue { queue_bytes, queue_size }
import ./timers { timers_bytes, timers_size }

// Entering an interrupt pushes a return address and the old mask.
pub const frame_bytes = 3

pub type Purpose =
  | stack
  | ready(Level)
  | inbox(TaskId)
  | shared(SharedId)
  | alarm_timers         // a timer for each delayed start, with its task's number
  | task_timers(TaskId)  // the timers of one task, with their messages

pub data Region { purpose: Purpose, address: Size, bytes: Size }

pub type Layout { pub readonly regions: List<Region> = [], pub readonly bytes: Size = 0 }
  // The total is exactly what the regions take, and no two of them overlap.
  claim @bytes == @regions.sum(region => region.bytes)
  claim every region in @regions { region.address + region.bytes <= @bytes }
  claim every at, region in @regions {
    every before in @regions[..at] { before.address + before.bytes <= region.address }
  }

fn Layout.add(edit self, purpose: Purpose, bytes: Size) {
  @regions.push(Region { purpose, address: @bytes, bytes })
  @bytes += bytes
}

// README.md's table of costs. It's none for a region that the board has no use for.
pub spec fn cost(board: Board, plan: Plan, purpose: Purpose) -> Int? {
  match purpose {
    :stack => stack_size_up_to(board, plan, max_level) + alarm_stack_size(board, plan)
    :ready(level) => if any dispatcher in plan.dispatchers { dispatcher.level == level } {
      queue_size(total_limit(board, plan, level, board.tasks.size), 1)
    } else {
      none
    }
    :inbox(id) => if id < board.tasks.size and board.tasks[id].trigger is :started(inbox) {
      queue_size(inbox.limit, inbox.message_bytes)
    } else {
      none
    }
    :shared(id) => if id < board.shared.size { Int(board.shared[id].bytes) } else { none }
    :alarm_timers => if plan.alarm_level is none {
      none
    } else {
      timers_size(delayed_limit(board, plan, board.tasks.size), 1)
    }
    :task_timers(id) => if plan.delayed.get(id) == true
        and board.tasks.get(id)?.trigger is some(:started(inbox)) {
      timers_size(inbox.limit, inbox.message_bytes)
    } else {
      none
    }
  }
}

pub spec fn Layout.has(self, purpose: Purpose) -> Bool {
  any region in @regions { region.purpose == purpose }
}

// No region is there twice, and each has exactly its cost.
pub spec fn Layout.wastes_nothing(self, board: Board, plan: Plan) -> Bool {
  (every region in @regions { cost(board, plan, region.purpose) == region.bytes })
    and every b in 0..@regions.size {
      every a in 0..b { @regions[a].purpose != @regions[b].purpose }
    }
}

pub spec fn Layout.is_exact(self, board: Board, plan: Plan) -> Bool {
  @regions.size > 0
    and @regions[0].purpose is :stack
    and @regions[0].address == 0
    and @wastes_nothing(board, plan)
    and (every dispatcher in plan.dispatchers { @has(:ready(dispatcher.level)) })
    and (every id, task in board.tasks {
      if task.trigger is :started(_) { @has(:inbox(id)) }
    })
    and (every id in 0..board.shared.size { @has(:shared(id)) })
    and (if plan.alarm_level is not none { @has(:alarm_timers) })
    and every id, task in board.tasks {
      if plan.delayed.get(id) == true and task.trigger is :started(_) { @has(:task_timers(id)) }
    }
}

pub fn Layout.of(board: Board, plan: Plan) -> Layout {
  proved require plan.suits(board)
  claim result.is_exact(board, plan)

  var layout = Layout {}

  // The stack comes first and grows down, so that it would overflow into a fault and not into data.
  layout.add(:stack, stack_for_tasks(board, plan) + stack_for_alarm(board, plan))
  for done, dispatcher in plan.dispatchers {
    invariant every region in layout.regions {
      region.purpose is :stack
        or any d in 0..done { region.purpose == :ready(plan.dispatchers[d].level) }
    }

    invariant every d in 0..done { layout.has(:ready(plan.dispatchers[d].level)) }

    layout.add(:ready(dispatcher.level), queue_bytes(ready_slots(board, plan, dispatcher.level), 1))
  }

  for id, task in board.tasks {
    invariant every region in layout.regions {
      region.purpose is :stack | :ready(_) or (region.purpose is :inbox(owner) and owner < id)
    }

    invariant every t in 0..id {
      if board.tasks[t].trigger is :started(_) { layout.has(:inbox(t)) }
    }

    if task.trigger is :started(inbox) {
      layout.add(:inbox(id), queue_bytes(inbox.limit, inbox.message_bytes))
    }
  }

  for id, shared in board.shared {
    invariant every region in layout.regions {
      region.purpose is :stack | :ready(_) | :inbox(_)
        or (region.purpose is :shared(other) and other < id)
    }

    invariant every other in 0..id { layout.has(:shared(other)) }

    layout.add(:shared(id), shared.bytes)
  }

  if plan.alarm_level is not none {
    layout.add(:alarm_timers, timers_bytes(alarm_slots(board, plan), 1))
  }

  for id, task in board.tasks {
    invariant layout.wastes_nothing(board, plan)
    invariant every region in layout.regions {
      if region.purpose is :task_timers(owner) { owner < id }
    }

    invariant every t in 0..id {
      if plan.delayed[t] and board.tasks[t].trigger is :started(_) { layout.has(:task_timers(t)) }
    }

    if plan.delayed[id] and task.trigger is :started(inbox) {
      layout.add(:task_timers(id), timers_bytes(inbox.limit, inbox.message_bytes))
    }
  }

  layout
}

pub fn Layout.stack_top(self) -> Size { @regions[0].bytes }

// The limits of one level's started tasks, among the first `count` tasks.
pub spec fn total_limit(board: Board, plan: Plan, level: Int, count: Int) -> Int {
  decreases count

  if not 0 < count <= min(board.tasks.size, plan.levels.size) { return 0 }
  rest = total_limit(board, plan, level, count - 1)
  if plan.levels[count - 1] == level and board.tasks[count - 1].trigger is :started(inbox) {
    rest + inbox.limit
  } else {
    rest
  }
}

// A dispatcher has a slot for every start that its tasks' inboxes can hold, so it never overflows.
pub fn ready_slots(board: Board, plan: Plan, level: Level) -> Size {
  claim result == total_limit(board, plan, level, board.tasks.size)

  var slots = 0
  for id, task in board.tasks {
    if plan.levels[id] == level and task.trigger is :started(inbox) { slots += inbox.limit }
  }

  slots
}

// The limits of the tasks that are ever delayed, among the first `count` tasks.
pub spec fn delayed_limit(board: Board, plan: Plan, count: Int) -> Int {
  decreases count

  if not 0 < count <= min(board.tasks.size, plan.delayed.size) { return 0 }
  rest = delayed_limit(board, plan, count - 1)
  if plan.delayed[count - 1] and board.tasks[count - 1].trigger is :started(inbox) {
    rest + inbox.limit
  } else {
    rest
  }
}

// The alarm has a slot for every start that can be delayed at once, so it never overflows.
pub fn alarm_slots(board: Board, plan: Plan) -> Size {
  claim result == delayed_limit(board, plan, board.tasks.size)

  var slots = 0
  for id, task in board.tasks {
    if plan.delayed[id] and task.trigger is :started(inbox) { slots += inbox.limit }
  }

  slots
}

// How many locks are held after these steps.
pub spec fn lock_depth(steps: [Step]) -> Int {
  steps.count(step => step is :lock(_)) - steps.count(step => step is :unlock(_))
}

// The most locks that are held at once in the first `count` steps.
spec fn most_locks(steps: [Step], count: Int) -> Int {
  require 0 <= count <= steps.size
  decreases count
  claim result >= 0 and every done in 0..=count { lock_depth(steps[..done]) <= result }

  if count == 0 {
    0
  } else {
    max(most_locks(steps, count - 1), lock_depth(steps[..count]))
  }
}

pub spec fn task_stack_size(task: Task) -> Int {
  message = if task.trigger is :started(inbox) { Int(inbox.message_bytes) } else { 0 }
  3 + message + task.stack_bytes + most_locks(task.steps, task.steps.size)
}

pub spec fn alarm_stack_size(board: Board, plan: Plan) -> Int {
  if plan.alarm_level is none { 0 } else { 3 + Int(board.alarm_stack_bytes) }
}

// The most stack that a task of one level needs, among the first `count` tasks.
pub spec fn level_stack_size(board: Board, plan: Plan, level: Int, count: Int) -> Int {
  decreases count
  claim result >= 0
  claim if count <= min(board.tasks.size, plan.levels.size) {
    every id in 0..count {
      if plan.levels[id] == level { task_stack_size(board.tasks[id]) <= result }
    }
  }

  if not 0 < count <= min(board.tasks.size, plan.levels.size) { return 0 }
  rest = level_stack_size(board, plan, level, count - 1)
  if plan.levels[count - 1] == level {
    max(rest, task_stack_size(board.tasks[count - 1]))
  } else {
    rest
  }
}

// The stack for all the levels up to this one.
pub spec fn stack_size_up_to(board: Board, plan: Plan, level: Int) -> Int {
  decreases level + 1
  claim result >= 0

  if level < 0 { return 0 }
  stack_size_up_to(board, plan, level - 1) + level_stack_size(board, plan, level, board.tasks.size)
}

// A running task keeps its frame, its message, its own stack and one byte for each held lock.
pub fn task_stack_bytes(task: Task) -> Size {
  claim result == task_stack_size(task)

  var held = 0, most_held = 0
  for done, step in task.steps {
    invariant held == lock_depth(task.steps[..done]) and most_held == most_locks(task.steps, done)

    held += Int(step is :lock(_)) - Int(step is :unlock(_))
    most_held = max(most_held, held)
  }

  frame_bytes + Int(task.message_bytes()) + task.stack_bytes + most_held
}

// All tasks share one stack, which holds at most one task of each level.
fn stack_for_tasks(board: Board, plan: Plan) -> Size {
  claim result == stack_size_up_to(board, plan, max_level)

  var deepest = List<Size>.filled(max_level + 1, 0)
  for id, task in board.tasks {
    invariant every level, bytes in deepest { bytes == level_stack_size(board, plan, level, id) }

    edit bytes = deepest[plan.levels[id]]
    bytes = max(bytes, task_stack_bytes(task))
  }

  prove every count in 0..=deepest.size {
    deepest[..count].sum() == stack_size_up_to(board, plan, count - 1)
  }

  deepest.sum()
}

// The alarm can interrupt the deepest nesting, so its frame and its own stack go on top of that.
fn stack_for_alarm(board: Board, plan: Plan) -> Size {
  claim result == alarm_stack_size(board, plan)

  if plan.alarm_level is none { 0 } else { frame_bytes + Int(board.alarm_stack_bytes) }
}
