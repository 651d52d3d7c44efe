// What the proofs assume of a Board. The parser is proved to accept no other.
import ./board { Board, SharedId, Start, Step, Task }
import ./message { fits }

pub spec fn can_start(tasks: [Task], start: Start) -> Bool {
  start.task < tasks.size
    and tasks[start.task].trigger is :started(inbox)
    and fits(start.message, inbox.message_bytes)
}

// Only a board that has an alarm can delay a start.
pub spec fn can_make(board: Board, start: Start) -> Bool {
  can_start(board.tasks, start) and (start.after is none or board.alarm is not none)
}

pub spec fn delays(start: Start, task: Int) -> Bool {
  start.task == task and start.after is not none
}

pub spec fn any_delays(steps: [Step], task: Int) -> Bool {
  any step in steps { step is :start(start) and delays(start, task) }
}

// Says that a boot or a step delays a start of this task.
pub spec fn is_delayed(board: Board, task: Int) -> Bool {
  (any start in board.boot { delays(start, task) })
    or any other in board.tasks { any_delays(other.steps, task) }
}

// The other locks keep their order.
pub spec fn unlocked(held: [SharedId], shared: SharedId) -> [SharedId] {
  if held.find_last_where(other => other == shared) is some(at) { held.without(at) } else { held }
}

// The locks that a task holds after these steps, oldest first.
pub spec fn held_after(steps: [Step]) -> [SharedId] {
  last = steps.last() else return []
  held = held_after(steps[..steps.size - 1])
  match last {
    :lock(shared) => held + [shared]
    :unlock(shared) => unlocked(held, shared)
    else => held
  }
}

// Each step names something that's there, and only unlocks what the task holds.
pub spec fn are_valid_steps(board: Board, steps: [Step]) -> Bool {
  every at, step in steps {
    match step {
      :work(_) | :cancel(_) => true
      :lock(shared) => shared < board.shared.size and not held_after(steps[..at]).has(shared)
      :unlock(shared) => held_after(steps[..at]).has(shared)
      :start(start) => can_make(board, start)
    }
  }
}

pub spec fn has_separate_lines(board: Board) -> Bool {
  every a, first in board.peripherals {
    every b, second in board.peripherals { a == b or first.line != second.line }
  }
}

pub spec fn has_separate_handlers(board: Board) -> Bool {
  every a, first in board.tasks {
    if first.trigger is :handler(peripheral) {
      peripheral < board.peripherals.size
        and every b, second in board.tasks { a == b or first.trigger != second.trigger }
    }
  }
}

// The alarm is a listed peripheral, which has no handler and no firings.
pub spec fn has_alarm_to_itself(board: Board) -> Bool {
  if board.alarm is some(alarm) {
    alarm < board.peripherals.size
      and (every task in board.tasks { task.trigger != :handler(alarm) })
      and every firing in board.firings { firing.peripheral != alarm }
  }
}

// This much is true of a board that's only partly read.
pub spec fn is_well_formed(board: Board) -> Bool {
  has_separate_lines(board)
    and has_separate_handlers(board)
    and has_alarm_to_itself(board)
    and (every task in board.tasks {
      are_valid_steps(board, task.steps) and held_after(task.steps).is_empty()
    })
    and (every start in board.boot { can_make(board, start) })
    and every firing in board.firings { firing.peripheral < board.peripherals.size }
}

pub spec fn cancels_only_the_delayed(board: Board) -> Bool {
  every task in board.tasks {
    every step in task.steps {
      if step is :cancel(other) { is_delayed(board, other) }
    }
  }
}

pub spec fn is_valid(board: Board) -> Bool {
  is_well_formed(board) and cancels_only_the_delayed(board)
}

// A start that's made in a run is only delayed if the board delays its task somewhere.
pub spec fn is_valid_start(board: Board, start: Start) -> Bool {
  can_start(board.tasks, start) and (start.after is none or is_delayed(board, start.task))
}
