// How the queues in RAM stand for the starts that wait. delayed.stet does the same for timers.
import ../board { Board, Start, TaskId }
import ../image { Image }
import ../layout { Layout, Purpose, total_limit }
import ../linkage { entry_of, fills_region, is_runnable, number_of }
import ../queue { Queue, one_queue_is_kept }
import ../ram { are_apart, same_outside }
import ../schedule { are_within_limits, count_of, limit_of, without_task }
import ../tables { DispatcherRow, Rows, TaskRow }
import ./lines { dispatcher_of, is_started, line_of, lines_are_separate, task_level }

pub spec fn rows_of(board: Board, image: Image, id: TaskId) -> Rows? {
  opaque

  if not is_started(board, id) { return none }
  task = try TaskRow.read(try image.tables.tasks.get(number_of(board, id)))
  Rows {
    number: try u8.of(number_of(board, id)),
    task,
    dispatcher: try DispatcherRow.read(try image.tables.dispatchers.get(task.dispatcher)),
  }
}

pub spec fn messages_for(waiting: [Start], task: Int) -> [Int] {
  claim result.size == count_of(waiting, task)

  waiting.filter(start => start.task == task).map(start => Int(start.message))
}

pub spec fn numbers_for(board: Board, image: Image, waiting: [Start], line: Int) -> [Int] {
  waiting
    .filter(start => line_of(board, image, start.task) == line)
    .map(start => number_of(board, start.task))
}

// A task's inbox has its messages, and its dispatcher's ready queue has the numbers, oldest first.
pub spec fn has_queues_of(
  board: Board,
  image: Image,
  ram: [u8],
  waiting: [Start],
  task: TaskId,
) -> Bool {
  if rows_of(board, image, task) is some(rows) {
    rows.task.inbox.holds(ram, messages_for(waiting, task))
      and rows.dispatcher.ready.holds(
        ram,
        numbers_for(board, image, waiting, line_of(board, image, task)),
      )
  }
}

pub spec fn has_queues(board: Board, image: Image, ram: [u8], waiting: [Start]) -> Bool {
  ram.size == image.layout.bytes
    and every task in 0..board.tasks.size { has_queues_of(board, image, ram, waiting, task) }
}

pub spec fn stack_end(layout: Layout) -> Int { layout.regions.first()?.bytes else 0 }

pub spec fn is_above_stack(layout: Layout, queue: Queue) -> Bool {
  stack_end(layout) <= queue.address and queue.end() <= layout.bytes
}

// What the kernel finds when it looks a task up.
pub proof fn looks_up(board: Board, image: Image, id: TaskId) {
  require is_runnable(board, image), is_started(board, id)
  claim image.numbers[id] is some(number) and number == number_of(board, id)
  claim rows_of(board, image, id) is some(rows)
    and rows.number == number_of(board, id)
    and TaskRow.read(image.tables.tasks[number_of(board, id)]) == rows.task
    and rows.task.dispatcher == dispatcher_of(board, image, id)
    and DispatcherRow.read(image.tables.dispatchers[rows.task.dispatcher]) == rows.dispatcher
    and rows.task.entry == entry_of(board, image.plan, id)
    and rows.task.inbox.slots == limit_of(board, id)
    and rows.task.inbox.slot_bytes == board.tasks[id].message_bytes()
    and rows.dispatcher.line == line_of(board, image, id)
    and rows.dispatcher.ready.slots
      == total_limit(board, image.plan, task_level(image, id), board.tasks.size)
  claim rows_of(board, image, id) is some(rows)
    and fills_region(image.layout, :inbox(id), rows.task.inbox.span())
    and fills_region(image.layout, :ready(image.plan.levels[id]), rows.dispatcher.ready.span())
  claim rows_of(board, image, id) is some(rows)
    and is_above_stack(image.layout, rows.task.inbox)
    and is_above_stack(image.layout, rows.dispatcher.ready)
    and are_apart(rows.task.inbox.span(), rows.dispatcher.ready.span())
}

proof fn queues_are_apart(board: Board, image: Image, a: TaskId, b: TaskId) {
  require is_runnable(board, image), is_started(board, a), is_started(board, b), a != b
  claim rows_of(board, image, a) is some(first)
    and rows_of(board, image, b) is some(second)
    and are_apart(first.task.inbox.span(), second.task.inbox.span())
    and are_apart(first.task.inbox.span(), second.dispatcher.ready.span())
    and are_apart(first.dispatcher.ready.span(), second.task.inbox.span())
    and if line_of(board, image, a) == line_of(board, image, b) {
      first.dispatcher == second.dispatcher
    } else {
      are_apart(first.dispatcher.ready.span(), second.dispatcher.ready.span())
    }

  looks_up(board, image, a)
  looks_up(board, image, b)
  lines_are_separate(board, image, a, b)
}

pub proof fn queues_start_empty(board: Board, image: Image, ram: [u8]) {
  require is_runnable(board, image), ram.size == image.layout.bytes, every byte in ram { byte == 0 }
  claim has_queues(board, image, ram, [])

  prove every task in 0..board.tasks.size { has_queues_of(board, image, ram, [], task) } by {
    if rows_of(board, image, task) is some(rows) { looks_up(board, image, task) }
  }
}

pub proof fn stack_leaves_queues(
  board: Board,
  image: Image,
  before: [u8],
  after: [u8],
  waiting: [Start],
) {
  require is_runnable(board, image), has_queues(board, image, before, waiting)
  require same_outside(after, before, 0, stack_end(image.layout))
  claim has_queues(board, image, after, waiting)

  prove every task in 0..board.tasks.size { has_queues_of(board, image, after, waiting, task) } by {
    if rows_of(board, image, task) is some(rows) {
      looks_up(board, image, task)
      one_queue_is_kept(rows.task.inbox, before, after)
      one_queue_is_kept(rows.dispatcher.ready, before, after)
    }
  }
}

// Says that two lists differ only in what belongs in one task's two queues.
pub spec fn differ_only_for(
  board: Board,
  image: Image,
  a: [Start],
  b: [Start],
  task: TaskId,
) -> Bool {
  (every other in 0..board.tasks.size {
    other == task or messages_for(a, other) == messages_for(b, other)
  })
    and every line in 0..64 {
      line == line_of(board, image, task)
        or numbers_for(board, image, a, line) == numbers_for(board, image, b, line)
    }
}

// Changing one task's two queues leaves all the others alone.
pub proof fn other_queues_are_kept(
  board: Board,
  image: Image,
  task: TaskId,
  before: [u8],
  after: [u8],
  waiting: [Start],
  next: [Start],
) {
  require is_runnable(board, image),
    has_queues(board, image, before, waiting),
    after.size == before.size
  require differ_only_for(board, image, waiting, next, task),
    has_queues_of(board, image, after, next, task)
  require rows_of(board, image, task) is some(rows) and every i in 0..after.size {
    rows.task.inbox.address <= i < rows.task.inbox.end()
      or rows.dispatcher.ready.address <= i < rows.dispatcher.ready.end()
      or after[i] == before[i]
  }

  claim has_queues(board, image, after, next)

  prove every other in 0..board.tasks.size { has_queues_of(board, image, after, next, other) } by {
    if other != task and rows_of(board, image, other) is some(rows) {
      queues_are_apart(board, image, task, other)
      one_queue_is_kept(rows.task.inbox, before, after)
      if line_of(board, image, other) != line_of(board, image, task) {
        one_queue_is_kept(rows.dispatcher.ready, before, after)
      }
    }
  }
}

pub proof fn joins_at_the_back(board: Board, image: Image, waiting: [Start], start: Start) {
  spec next = waiting + [start]
  spec line = line_of(board, image, start.task)
  claim differ_only_for(board, image, waiting, next, start.task)
  claim messages_for(next, start.task) == messages_for(waiting, start.task) + [Int(start.message)]
  claim numbers_for(board, image, next, line)
    == numbers_for(board, image, waiting, line) + [number_of(board, start.task)]
}

pub proof fn leaves_from_the_front(board: Board, image: Image, waiting: [Start], at: Int) {
  require 0 <= at < waiting.size

  spec start = waiting[at]
  spec next = waiting.without(at)
  spec line = line_of(board, image, start.task)

  require every earlier in waiting[..at] { line_of(board, image, earlier.task) != line }

  claim differ_only_for(board, image, waiting, next, start.task)
  claim messages_for(waiting, start.task) == [Int(start.message)] + messages_for(next, start.task)
  claim numbers_for(board, image, waiting, line)
    == [number_of(board, start.task)] + numbers_for(board, image, next, line)

  prove waiting == waiting[..at] + [start] + waiting[at + 1..]
  prove next == waiting[..at] + waiting[at + 1..]
}

pub proof fn leaves_altogether(board: Board, image: Image, waiting: [Start], task: TaskId) {
  spec next = without_task(waiting, task)
  claim differ_only_for(board, image, waiting, next, task) and messages_for(next, task).is_empty()

  if waiting.last() is some(last) {
    earlier = waiting[..waiting.size - 1]
    leaves_altogether(board, image, earlier, task)
    joins_at_the_back(board, image, earlier, last)
    joins_at_the_back(board, image, without_task(earlier, task), last)
  }
}

pub proof fn numbers_are_dropped(board: Board, image: Image, waiting: [Start], task: TaskId) {
  require is_runnable(board, image), is_started(board, task)
  require every start in waiting { start.task < board.tasks.size }

  spec (line, own) = (line_of(board, image, task), number_of(board, task))
  claim numbers_for(board, image, without_task(waiting, task), line)
    == numbers_for(board, image, waiting, line).filter(number => number != own)

  // In its ready queue, a task's number stands for that task alone.
  prove every start in waiting {
    if line_of(board, image, start.task) == line {
      (number_of(board, start.task) == own) == (start.task == task)
    }
  }

  unique_number_is_dropped(board, image, waiting, task, line, own)
}

proof fn unique_number_is_dropped(
  board: Board,
  image: Image,
  waiting: [Start],
  task: TaskId,
  line: Int,
  own: Int,
) {
  require every start in waiting {
    if line_of(board, image, start.task) == line {
      (number_of(board, start.task) == own) == (start.task == task)
    }
  }

  claim numbers_for(board, image, without_task(waiting, task), line)
    == numbers_for(board, image, waiting, line).filter(number => number != own)

  if waiting.size > 0 {
    unique_number_is_dropped(board, image, waiting[..waiting.size - 1], task, line, own)
  }
}

pub proof fn has_numbers_if_any_wait(board: Board, image: Image, waiting: [Start]) {
  claim every line in 0..64 {
    (numbers_for(board, image, waiting, line).size > 0)
      == any start in waiting { line_of(board, image, start.task) == line }
  }
}

// A ready queue has a slot for every start that its tasks' limits let wait.
pub proof fn ready_has_room(board: Board, image: Image, waiting: [Start], task: TaskId) {
  require is_runnable(board, image), is_started(board, task), are_within_limits(board, waiting)
  claim numbers_for(board, image, waiting, line_of(board, image, task)).size
    <= total_limit(board, image.plan, task_level(image, task), board.tasks.size)

  first_tasks_fit(board, image, waiting, task, board.tasks.size)
}

proof fn first_tasks_fit(board: Board, image: Image, waiting: [Start], task: TaskId, count: Int) {
  require is_runnable(board, image),
    is_started(board, task),
    are_within_limits(board, waiting),
    0 <= count <= board.tasks.size
  decreases count
  claim waiting.count(
    start => start.task < count and line_of(board, image, start.task) == line_of(board, image, task)
  ) <= total_limit(board, image.plan, task_level(image, task), count)

  if count > 0 {
    first_tasks_fit(board, image, waiting, task, count - 1)
    lines_are_separate(board, image, task, count - 1)
  }
}
