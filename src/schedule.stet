// NOTES.md's scheduling rules, written as plainly as they can be, for the proofs alone. The machine
// and the reference scheduler are each proved to follow them, and so to agree with each other.
// guarantees.stet says what follows from them.
part guarantees, proofs/schedule

import ./board { Board, PeripheralId, SharedId, Start, Step, TaskId, Ticks }
import ./masks { locks }
import ./validity { can_start, held_after, is_delayed, is_valid, is_valid_start, unlocked }
import ./world { Event, Input, is_valid_input }

// A task that has begun and not ended.
pub spec data Frame { task: TaskId, next_step: Int = 0, worked: Int = 0 }

// A delayed start that isn't in line yet, as it will be then, and the tick at which it falls due.
pub spec data Delayed { start: Start, due: Int }

pub spec data Schedule {
  waiting: List<Start> = [],    // starts and firings, oldest first
  frames: List<Frame> = [],     // The last one is running, and has preempted the others.
  delayed: List<Delayed> = [],  // in the order that they fall due
  now: Int = 0,                 // This clock never wraps.
}

pub spec data Move { event: Event, next: Schedule }

pub spec fn priority_of(board: Board, task: TaskId) -> Int {
  if task < board.tasks.size { board.tasks[task].priority } else { 0 }
}

pub spec fn steps_of(board: Board, task: TaskId) -> [Step] {
  if task < board.tasks.size { board.tasks[task].steps } else { [] }
}

// How many runs of a task may wait. A peripheral is remembered just once.
pub spec fn limit_of(board: Board, task: TaskId) -> Int {
  if task < board.tasks.size and board.tasks[task].trigger is :started(inbox) {
    inbox.limit
  } else {
    1
  }
}

pub spec fn count_of(waiting: [Start], task: Int) -> Int {
  waiting.count(start => start.task == task)
}

pub spec fn without_task(waiting: [Start], task: Int) -> [Start] {
  waiting.filter(start => start.task != task)
}

pub spec fn delayed_for(delayed: [Delayed], task: Int) -> [Delayed] {
  delayed.filter(each => each.start.task == task)
}

// Those that are due together go in the order that they were made.
pub spec fn with_delayed(delayed: [Delayed], new: Delayed) -> [Delayed] {
  delayed.filter(other => other.due <= new.due)
    + [new]
    + delayed.filter(other => other.due > new.due)
}

// The priority of the most urgent task that locks the data, among the first `count`.
pub spec fn ceiling(board: Board, shared: Int, count: Int) -> Int {
  require 0 <= count <= board.tasks.size
  decreases count
  claim result >= 0
  claim every id in 0..count {
    if locks(board.tasks[id], shared) { board.tasks[id].priority <= result }
  }

  claim result == 0 or any id in 0..count {
    locks(board.tasks[id], shared) and board.tasks[id].priority == result
  }

  if count == 0 { return 0 }
  (task, rest) = (board.tasks[count - 1], ceiling(board, shared, count - 1))
  if locks(task, shared) { max(rest, task.priority) } else { rest }
}

// A task's priority while it holds these locks.
pub spec fn raised_priority(board: Board, task: TaskId, held: [SharedId]) -> Int {
  claim result >= priority_of(board, task)
  claim every shared in held { result >= ceiling(board, shared, board.tasks.size) }
  claim result == priority_of(board, task)
    or any shared in held { result == ceiling(board, shared, board.tasks.size) }

  last = held.last() else return priority_of(board, task)
  max(raised_priority(board, task, held[..held.size - 1]), ceiling(board, last, board.tasks.size))
}

pub spec fn Frame.held(self, board: Board) -> [SharedId] {
  steps = steps_of(board, @task)
  if 0 <= @next_step <= steps.size { held_after(steps[..@next_step]) } else { [] }
}

// The priority that a task has to beat. Any task beats the idle loop.
pub spec fn running_priority(board: Board, frames: [Frame]) -> Int {
  frame = frames.last() else return -1
  raised_priority(board, frame.task, frame.held(board))
}

// Waiting tasks go by priority. Among equals, handlers go first, by line.
pub spec fn rank(board: Board, task: TaskId) -> Int {
  if task < board.tasks.size
      and board.tasks[task].trigger is :handler(peripheral)
      and peripheral < board.peripherals.size {
    65 * priority_of(board, task) + 64 - board.peripherals[peripheral].line
  } else {
    65 * priority_of(board, task)
  }
}

// The position of the oldest of those that rank highest.
pub spec fn first_in_line(board: Board, waiting: [Start]) -> Int {
  require waiting.size > 0
  claim 0 <= result < waiting.size
  claim every at, other in waiting {
    rank(board, other.task) < rank(board, waiting[result].task)
      or rank(board, other.task) == rank(board, waiting[result].task) and result <= at
  }

  last = waiting.size - 1
  if last == 0 { return 0 }
  best = first_in_line(board, waiting[..last])
  if rank(board, waiting[last].task) > rank(board, waiting[best].task) { last } else { best }
}

// The position of the waiting task that begins now, if one does.
pub spec fn Schedule.next_to_begin(self, board: Board) -> Int? {
  if @waiting.is_empty() { return none }
  first = first_in_line(board, @waiting)
  if priority_of(board, @waiting[first].task) > running_priority(board, @frames) {
    first
  } else {
    none
  }
}

pub spec fn Schedule.must_release(self) -> Bool { @delayed.size > 0 and @delayed[0].due <= @now }

// How many of these ticks pass before a delayed start falls due.
pub spec fn Schedule.quiet_ticks(self, most: Ticks) -> Ticks {
  if @delayed.size > 0 and 0 < @delayed[0].due - @now < most {
    @delayed[0].due - @now
  } else {
    most
  }
}

pub spec fn Schedule.apply(self, board: Board, input: Input) -> Move {
  move = match input {
    :boot(start) => @start(board, start)
    :fire(peripheral) => @fire(board, peripheral)
    :run(most) => if @must_release() { @release() } else { @run(board, @quiet_ticks(most)) }
  }

  Move { ..move, next: Schedule { ..move.next, now: @now + move.event.ticks() } }
}

pub spec fn Schedule.run(self, board: Board, most: Ticks) -> Move {
  if @next_to_begin(board) is some(at) { @begin(at) } else { @advance(board, most) }
}

pub spec fn Schedule.is_full(self, board: Board, task: TaskId) -> Bool {
  count_of(@waiting, task) + delayed_for(@delayed, task).size >= limit_of(board, task)
}

pub spec fn Schedule.start(self, board: Board, start: Start) -> Move {
  if @is_full(board, start.task) { return Move { event: :refused(start), next: self } }
  if start.after is some(ticks) {
    new = Delayed { start: Start { ..start, after: none }, due: @now + ticks }
    next = Schedule { ..self, delayed: with_delayed(@delayed, new) }
    return Move { event: :started(start), next }
  }

  Move { event: :started(start), next: Schedule { ..self, waiting: @waiting + [start] } }
}

// The first delayed start falls due, and takes its place in line.
pub spec fn Schedule.release(self) -> Move {
  require @delayed.size > 0

  start = @delayed[0].start
  next = Schedule { ..self, waiting: @waiting + [start], delayed: @delayed[1..] }
  Move { event: :due(start), next }
}

// A run that has begun is a frame, and so is left alone.
pub spec fn Schedule.cancel(self, task: TaskId) -> Move {
  dropped = count_of(@waiting, task) + delayed_for(@delayed, task).size
  delayed = @delayed.filter(each => each.start.task != task)
  next = Schedule { ..self, waiting: without_task(@waiting, task), delayed }
  Move { event: :cancelled(task, Size.of(dropped) else 0), next }
}

pub spec fn Schedule.fire(self, board: Board, peripheral: PeripheralId) -> Move {
  task = board.tasks.find_where(task => task.trigger == :handler(peripheral))
    else return Move { event: :ignored(peripheral), next: self }

  if count_of(@waiting, task) > 0 { return Move { event: :missed(peripheral), next: self } }
  waiting = @waiting + [Start { task, message: 0 }]
  Move { event: :fired(peripheral), next: Schedule { ..self, waiting } }
}

pub spec fn Schedule.begin(self, at: Int) -> Move {
  require 0 <= at < @waiting.size

  frames = @frames + [Frame { task: @waiting[at].task }]
  next = Schedule { ..self, waiting: @waiting.without(at), frames }
  Move { event: :began(@waiting[at]), next }
}

// The running task takes its next step.
pub spec fn Schedule.advance(self, board: Board, most: Ticks) -> Move {
  frame = @frames.last() else return Move { event: :idled(most), next: self }
  (task, below) = (frame.task, @frames[..@frames.size - 1])
  step = steps_of(board, task).get(frame.next_step)
    else return Move { event: :ended(task), next: Schedule { ..self, frames: below } }

  next = Schedule { ..self, frames: below + [Frame { task, next_step: frame.next_step + 1 }] }
  match step {
    :work(total) if 0 < total - frame.worked <= most => Move {
      event: :worked(task, total - frame.worked),
      next,
    }
    :work(_) => {
      frames = below + [Frame { ..frame, worked: frame.worked + most }]
      Move { event: :worked(task, most), next: Schedule { ..self, frames } }
    }
    :lock(shared) => Move { event: :locked(task, shared), next }
    :unlock(shared) => Move { event: :unlocked(task, shared), next }
    :start(start) => next.start(board, start)
    :cancel(other) => next.cancel(other)
  }
}
