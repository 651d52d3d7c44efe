// What it means for an image to be right for a board, row by row. `Image.of` is proved to meet it.
import ./board { Board, Task, address_space }
import ./image { Image, Instruction }
import ./layout { Layout, Purpose, delayed_limit, total_limit }
import ./masks { is_queue_mask, is_shared_mask }
import ./plan { Dispatcher, Plan }
import ./ram { Span }
import ./tables {
  AlarmRow, DispatcherRow, TaskRow, dispatcher_row_bytes, line_row_bytes, task_row_bytes,
}
import ./validity { is_valid }

pub spec fn alarms(plan: Plan) -> Int {
  if plan.alarm_level is none { 0 } else { 1 }
}

// The idle loop comes first, then each dispatcher, then any alarm's code, and then each task's.
pub spec fn entry_of(board: Board, plan: Plan, task: Int) -> Int {
  require 0 <= task <= board.tasks.size
  claim result > plan.dispatchers.size + alarms(plan)

  1
    + plan.dispatchers.size
    + alarms(plan)
    + board.tasks[..task].sum(before => before.steps.size + 2)
}

// A started task's row in its table.
pub spec fn number_of(board: Board, task: Int) -> Int {
  if 0 <= task <= board.tasks.size {
    board.tasks[..task].count(before => before.trigger is :started(_))
  } else {
    0
  }
}

pub spec fn has_code(code: [Instruction], entry: Int, id: Size, task: Task) -> Bool {
  0 <= entry
    and entry + task.steps.size + 2 <= code.size
    and code[entry] == :begin(id)
    and (every at, step in task.steps { code[entry + 1 + at] == :step(id, step) })
    and code[entry + 1 + task.steps.size] == :end(id)
}

// Says that the span has just the bytes that were costed for this purpose.
pub spec fn fills_region(layout: Layout, purpose: Purpose, span: Span) -> Bool {
  any region in layout.regions {
    region.purpose == purpose
      and region.address == span.address
      and region.address + region.bytes == span.end
  }
}

pub spec fn is_dispatcher_line(plan: Plan, number: Int, row: [u8; line_row_bytes]) -> Bool {
  0 <= number < plan.dispatchers.size
    and row[0] == plan.dispatchers[number].line
    and row[1] == 2 * plan.dispatchers[number].level
    and row[2] + 256 * Int(row[3]) == 1 + number
}

pub spec fn is_handler_line(
  board: Board,
  plan: Plan,
  task: Int,
  row: [u8; line_row_bytes],
) -> Bool {
  0 <= task < min(board.tasks.size, plan.levels.size)
    and board.tasks[task].trigger is :handler(peripheral)
    and peripheral < board.peripherals.size
    and row[0] == board.peripherals[peripheral].line
    and row[1] == 2 * plan.levels[task] + 1
    and row[2] + 256 * Int(row[3]) == entry_of(board, plan, task)
}

pub spec fn is_alarm_line(board: Board, plan: Plan, row: [u8; line_row_bytes]) -> Bool {
  plan.alarm_level is some(level)
    and board.alarm is some(peripheral)
    and peripheral < board.peripherals.size
    and row[0] == board.peripherals[peripheral].line
    and row[1] == 2 * level
    and row[2] + 256 * Int(row[3]) == 1 + plan.dispatchers.size
}

// There's a row for each dispatcher, for an alarm that's used, and for each handler among the first
// `count` tasks, and no other.
pub spec fn are_line_rows(
  board: Board,
  plan: Plan,
  count: Int,
  rows: [[u8; line_row_bytes]],
) -> Bool {
  rows.size == plan.dispatchers.size + alarms(plan) + count - number_of(board, count)
    and (plan.alarm_level is none or any row in rows { is_alarm_line(board, plan, row) })
    and (every number in 0..plan.dispatchers.size {
      any row in rows { is_dispatcher_line(plan, number, row) }
    })
    and (every id, task in board.tasks {
      if id < count and task.trigger is :handler(_) {
        any row in rows { is_handler_line(board, plan, id, row) }
      }
    })
    and every row in rows {
      (any number in 0..plan.dispatchers.size { is_dispatcher_line(plan, number, row) })
        or is_alarm_line(board, plan, row)
        or any id in 0..count { is_handler_line(board, plan, id, row) }
    }
}

pub spec fn is_dispatcher_row(
  board: Board,
  plan: Plan,
  layout: Layout,
  dispatcher: Dispatcher,
  bytes: [u8; dispatcher_row_bytes],
) -> Bool {
  DispatcherRow.read(bytes) is some(row)
    and row.line == dispatcher.line
    and is_queue_mask(board, plan, dispatcher.level, row.mask)
    and row.ready.slots == total_limit(board, plan, dispatcher.level, board.tasks.size)
    and fills_region(layout, :ready(dispatcher.level), row.ready.span())
}

pub spec fn is_task_row(
  board: Board,
  plan: Plan,
  layout: Layout,
  task: Size,
  bytes: [u8; task_row_bytes],
) -> Bool {
  task < min(board.tasks.size, plan.levels.size)
    and board.tasks[task].trigger is :started(inbox)
    and TaskRow.read(bytes) is some(row)
    and row.entry == entry_of(board, plan, task)
    and row.dispatcher < plan.dispatchers.size
    and plan.dispatchers[row.dispatcher].level == plan.levels[task]
    and row.inbox.slots == inbox.limit
    and row.inbox.slot_bytes == inbox.message_bytes
    and fills_region(layout, :inbox(task), row.inbox.span())
}

// The first `count` dispatchers have their rows and their code.
pub spec fn has_dispatchers(board: Board, plan: Plan, image: Image, count: Int) -> Bool {
  count <= plan.dispatchers.size
    and image.tables.dispatchers.size == count
    and image.code.size > count
    and image.code[0] is :idle
    and every number, bytes in image.tables.dispatchers {
      is_dispatcher_row(board, plan, image.layout, plan.dispatchers[number], bytes)
        and image.code[1 + number] is :dispatch(own)
        and own == number
    }
}

pub spec fn begins_at(layout: Layout, purpose: Purpose, address: Int) -> Bool {
  any region in layout.regions { region.purpose == purpose and region.address == address }
}

// Each started task among the first `count` has a row, which leads to its timers if it's delayed.
pub spec fn has_delay_rows(board: Board, plan: Plan, image: Image, count: Int) -> Bool {
  0 <= count <= min(board.tasks.size, plan.delayed.size)
    and image.tables.delays.size == number_of(board, count)
    and every id in 0..count {
      if board.tasks[id].trigger is :started(_) {
        image.tables.delays.get(number_of(board, id)) is some(row)
          and if plan.delayed[id] {
            begins_at(image.layout, :task_timers(id), row.load_le16(0))
          } else {
            row.load_le16(0) == 0
          }
      }
    }
}

// The alarm has its code and its rows if a start is delayed, and otherwise nothing.
pub spec fn has_alarm(board: Board, plan: Plan, image: Image) -> Bool {
  if plan.alarm_level is none {
    return image.tables.alarm is none and image.tables.delays.is_empty()
  }

  image.code.get(1 + plan.dispatchers.size) == :release
    and image.tables.alarm is some(bytes)
    and AlarmRow.read(bytes) is some(row)
    and row.timers.slots == delayed_limit(board, plan, board.tasks.size)
    and begins_at(image.layout, :alarm_timers, row.timers.address)
    and has_delay_rows(board, plan, image, board.tasks.size)
}

// The first `count` tasks have their rows and their code.
pub spec fn has_tasks(board: Board, plan: Plan, image: Image, count: Int) -> Bool {
  0 <= count <= board.tasks.size
    and image.code.size == entry_of(board, plan, count)
    and image.numbers.size == count
    and image.tables.tasks.size == number_of(board, count)
    and (every id in 0..count {
      has_code(image.code, entry_of(board, plan, id), id, board.tasks[id])
    })
    and every id in 0..count {
      if board.tasks[id].trigger is :started(_) {
        image.numbers[id] is some(number)
          and number == number_of(board, id)
          and number < image.tables.tasks.size
          and is_task_row(board, plan, image.layout, id, image.tables.tasks[number])
      }
    }
}

pub spec fn is_linked(board: Board, plan: Plan, image: Image) -> Bool {
  image.layout.is_exact(board, plan)
    and image.code.size <= address_space
    and are_line_rows(board, plan, board.tasks.size, image.tables.lines)
    and has_dispatchers(board, plan, image, plan.dispatchers.size)
    and has_alarm(board, plan, image)
    and has_tasks(board, plan, image, board.tasks.size)
    and image.tables.masks.size == board.shared.size
    and every shared, mask in image.tables.masks { is_shared_mask(board, plan, shared, mask) }
}

// All that the proofs about a run rely on.
pub spec fn is_runnable(board: Board, image: Image) -> Bool {
  is_valid(board) and image.plan.suits(board) and is_linked(board, image.plan, image)
}
