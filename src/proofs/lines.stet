// How the controller's registers stand for the tasks that wait, and why it picks the first in line.
import ../board { Board, Start, TaskId }
import ../controller { Controller }
import ../image { Image }
import ../linkage { entry_of, is_dispatcher_line, is_handler_line, is_runnable, number_of }
import ../schedule { are_within_limits, first_in_line, rank }
import ../tables { line_row_bytes }

pub spec fn is_started(board: Board, task: TaskId) -> Bool {
  task < board.tasks.size and board.tasks[task].trigger is :started(_)
}

pub spec fn task_level(image: Image, task: TaskId) -> Int { image.plan.levels.get(task) else 0 }

// It's -1 for a handler.
pub spec fn dispatcher_of(board: Board, image: Image, task: TaskId) -> Int {
  if not is_started(board, task) { return -1 }
  image.plan.dispatchers.find_where(dispatcher => dispatcher.level == task_level(image, task))
    else -1
}

// The line whose interrupt leads to a task, and below, what that line's registers should hold.
pub spec fn line_of(board: Board, image: Image, task: TaskId) -> Int {
  claim 0 <= result < 64

  if task < board.tasks.size and board.tasks[task].trigger is :handler(peripheral) {
    return board.peripherals.get(peripheral)?.line else 0
  }

  image.plan.dispatchers.get(dispatcher_of(board, image, task))?.line else 0
}

pub spec fn register_of(board: Board, image: Image, task: TaskId) -> Int {
  2 * task_level(image, task) + if is_started(board, task) { 0 } else { 1 }
}

pub spec fn vector_of(board: Board, image: Image, task: TaskId) -> Int {
  require task < board.tasks.size

  if is_started(board, task) {
    1 + dispatcher_of(board, image, task)
  } else {
    entry_of(board, image.plan, task)
  }
}

pub spec fn is_alarm_set_up(board: Board, image: Image, controller: Controller) -> Bool {
  if image.plan.alarm_level is some(level) {
    board.alarm_line() is some(line)
      and controller.enable_bit(line)
      and controller.priority(line) == 2 * level
      and controller.vector(line) == 1 + image.plan.dispatchers.size
  }
}

// Every task's line is set up for it, and so is the alarm's. Any other peripheral's line is only
// enabled for its own handler.
pub spec fn is_set_up(board: Board, image: Image, controller: Controller) -> Bool {
  (every task in 0..board.tasks.size {
    line = line_of(board, image, task)
    controller.enable_bit(line)
      and controller.priority(line) == register_of(board, image, task)
      and controller.vector(line) == vector_of(board, image, task)
  })
    and is_alarm_set_up(board, image, controller)
    and every id, peripheral in board.peripherals {
      if controller.enable_bit(peripheral.line) and board.alarm != id {
        any task in board.tasks { task.trigger == :handler(id) }
      }
    }
}

// A line is pending just if one of its tasks is waiting.
pub spec fn has_pending(
  board: Board,
  image: Image,
  controller: Controller,
  waiting: [Start],
) -> Bool {
  every line in 0..64 {
    controller.pending_bit(line)
      == any start in waiting { line_of(board, image, start.task) == line }
  }
}

// Just the rows' lines are enabled, and each has the registers of one of its rows.
pub spec fn has_loaded(controller: Controller, rows: [[u8; line_row_bytes]]) -> Bool {
  (every row in rows { controller.enable_bit(row[0]) }) and every line in 0..64 {
    if controller.enable_bit(line) {
      any row in rows {
        row[0] == line
          and row[1] == controller.priority(line)
          and row.load_le16(2) == controller.vector(line)
      }
    }
  }
}

pub proof fn loading_sets_up(board: Board, image: Image, controller: Controller) {
  require is_runnable(board, image), has_loaded(controller, image.tables.lines)
  claim is_set_up(board, image, controller)

  prove every task in 0..board.tasks.size {
    (any row in image.tables.lines { row[0] == line_of(board, image, task) })
      and every row in image.tables.lines {
        if row[0] == line_of(board, image, task) {
          row[1] == register_of(board, image, task)
            and row.load_le16(2) == vector_of(board, image, task)
        }
      }
  }
}

// Two tasks only share a line if they share a dispatcher.
pub proof fn lines_are_separate(board: Board, image: Image, a: TaskId, b: TaskId) {
  require is_runnable(board, image), a < board.tasks.size, b < board.tasks.size
  claim (line_of(board, image, a) == line_of(board, image, b))
    == (a == b
      or is_started(board, a) and dispatcher_of(board, image, a) == dispatcher_of(board, image, b))
}

// The controller orders tasks as the rules do.
proof fn registers_follow_rank(board: Board, image: Image, a: TaskId, b: TaskId) {
  require is_runnable(board, image), a < board.tasks.size, b < board.tasks.size
  claim (rank(board, a) <= rank(board, b))
    == (register_of(board, image, a) < register_of(board, image, b)
      or register_of(board, image, a) == register_of(board, image, b)
        and line_of(board, image, a) >= line_of(board, image, b))
}

pub proof fn winner_is_first_in_line(
  board: Board,
  image: Image,
  controller: Controller,
  waiting: [Start],
) {
  require is_runnable(board, image), is_set_up(board, image, controller)
  require are_within_limits(board, waiting), has_pending(board, image, controller, waiting)
  claim (controller.winner() is none)
    == every start in waiting { task_level(image, start.task) <= controller.mask }
  claim if controller.winner() is some(won) and waiting.size > 0 {
    first = waiting[first_in_line(board, waiting)].task
    won.line == line_of(board, image, first) and won.priority == register_of(board, image, first)
  }

  if controller.winner() is some(won) {
    first = waiting[first_in_line(board, waiting)].task
    if waiting.first_where(start => line_of(board, image, start.task) == won.line) is some(start) {
      registers_follow_rank(board, image, start.task, first)
    }
  }
}
