// NOTES.md's scheduling rules, written as plainly as they can be, for the proofs alone. The machine
// and the reference scheduler are each proved to follow them, and so to agree with each other.
part proofs/schedule

import ./board { Board, PeripheralId, SharedId, Start, Step, TaskId, Ticks }
import ./masks { locks }
import ./validity { can_start, held_after, is_delayed, is_valid, unlocked }
import ./world { Event, Input }

// A task that has begun and not ended.
pub spec data Frame { task: TaskId, next_step: Int = 0, worked: Int = 0 }

// A delayed start that isn't in line yet, as it will be then, and the tick at which it falls due.
pub spec data Delayed { start: Start, due: Int }

pub spec data Schedule {
  waiting: List<Start> = [],    // starts and firings, oldest first
  frames: List<Frame> = [],     // The last one is running, and has preempted the others.
  delayed: List<Delayed> = [],  // in the order that they fall due
  now: Int = 0,                 // This clock never wraps.
}

pub spec data Move { event: Event, next: Schedule }

pub spec fn priority_of(board: Board, task: TaskId) -> Int {
  if task < board.tasks.size { board.tasks[task].priority } else { 0 }
}

pub spec fn steps_of(board: Board, task: TaskId) -> [Step] {
  if task < board.tasks.size { board.tasks[task].steps } else { [] }
}

// How many runs of a task may wait. A peripheral is remembered just once.
pub spec fn limit_of(board: Board, task: TaskId) -> Int {
  if task < board.tasks.size and board.tasks[task].trigger is :started(inbox) {
    inbox.limit
  } else {
    1
  }
}

pub spec fn count_of(waiting: [Start], task: Int) -> Int {
  waiting.count(start => start.task == task)
}

pub spec fn without_task(waiting: [Start], task: Int) -> [Start] {
  waiting.filter(start => start.task != task)
}

pub spec fn delayed_for(delayed: [Delayed], task: Int) -> [Delayed] {
  delayed.filter(each => each.start.task == task)
}

// Those that are due together go in the order that they were made.
pub spec fn with_delayed(delayed: [Delayed], new: Delayed) -> [Delayed] {
  delayed.filter(other => other.due <= new.due)
    + [new]
    + delayed.filter(other => other.due > new.due)
}

// The priority of the most urgent task that locks the data, among the first `count`.
pub spec fn ceiling(board: Board, shared: Int, count: Int) -> Int {
  require 0 <= count <= board.tasks.size
  decreases count
  claim result >= 0
  claim every id in 0..count {
    if locks(board.tasks[id], shared) { board.tasks[id].priority <= result }
  }

  claim result == 0 or any id in 0..count {
    locks(board.tasks[id], shared) and board.tasks[id].priority == result
  }

  if count == 0 { return 0 }
  (task, rest) = (board.tasks[count - 1], ceiling(board, shared, count - 1))
  if locks(task, shared) { max(rest, task.priority) } else { rest }
}

// A task's priority while it holds these locks.
pub spec fn raised_priority(board: Board, task: TaskId, held: [SharedId]) -> Int {
  claim result >= priority_of(board, task)
  claim every shared in held { result >= ceiling(board, shared, board.tasks.size) }
  claim result == priority_of(board, task)
    or any shared in held { result == ceiling(board, shared, board.tasks.size) }

  last = held.last() else return priority_of(board, task)
  max(raised_priority(board, task, held[..held.size - 1]), ceiling(board, last, board.tasks.size))
}

pub spec fn Frame.held(self, board: Board) -> [SharedId] {
  steps = steps_of(board, @task)
  if 0 <= @next_step <= steps.size { held_after(steps[..@next_step]) } else { [] }
}

// The priority that a task has to beat. Any task beats the idle loop.
pub spec fn running_priority(board: Board, frames: [Frame]) -> Int {
  frame = frames.last() else return -1
  raised_priority(board, frame.task, frame.held(board))
}

// Waiting tasks go by priority. Among equals, handlers go first, by line.
pub spec fn rank(board: Board, task: TaskId) -> Int {
  if task < board.tasks.size
      and board.tasks[task].trigger is :handler(peripheral)
      and peripheral < board.peripherals.size {
    65 * priority_of(board, task) + 64 - board.peripherals[peripheral].line
  } else {
    65 * priority_of(board, task)
  }
}

// The position of the oldest of those that rank highest.
pub spec fn first_in_line(board: Board, waiting: [Start]) -> Int {
  require waiting.size > 0
  claim 0 <= result < waiting.size
  claim every at, other in waiting {
    rank(board, other.task) < rank(board, waiting[result].task)
      or rank(board, other.task) == rank(board, waiting[result].task) and result <= at
  }

  last = waiting.size - 1
  if last == 0 { return 0 }
  best = first_in_line(board, waiting[..last])
  if rank(board, waiting[last].task) > rank(board, waiting[best].task) { last } else { best }
}

// The position of the waiting task that begins now, if one does.
pub spec fn Schedule.next_to_begin(self, board: Board) -> Int? {
  if @waiting.is_empty() { return none }
  first = first_in_line(board, @waiting)
  if priority_of(board, @waiting[first].task) > running_priority(board, @frames) {
    first
  } else {
    none
  }
}

pub spec fn Schedule.must_release(self) -> Bool { @delayed.size > 0 and @delayed[0].due <= @now }

// How many of these ticks pass before a delayed start falls due.
pub spec fn Schedule.quiet_ticks(self, most: Ticks) -> Ticks {
  if @delayed.size > 0 and 0 < @delayed[0].due - @now < most {
    @delayed[0].due - @now
  } else {
    most
  }
}

pub spec fn Schedule.apply(self, board: Board, input: Input) -> Move {
  move = match input {
    :boot(start) => @start(board, start)
    :fire(peripheral) => @fire(board, peripheral)
    :run(most) => if @must_release() { @release() } else { @run(board, @quiet_ticks(most)) }
  }

  Move { ..move, next: Schedule { ..move.next, now: @now + move.event.ticks() } }
}

pub spec fn Schedule.run(self, board: Board, most: Ticks) -> Move {
  if @next_to_begin(board) is some(at) { @begin(at) } else { @advance(board, most) }
}

pub spec fn Schedule.is_full(self, board: Board, task: TaskId) -> Bool {
  count_of(@waiting, task) + delayed_for(@delayed, task).size >= limit_of(board, task)
}

pub spec fn Schedule.start(self, board: Board, start: Start) -> Move {
  if @is_full(board, start.task) { return Move { event: :refused(start), next: self } }
  if start.after is some(ticks) {
    new = Delayed { start: Start { ..start, after: none }, due: @now + ticks }
    next = Schedule { ..self, delayed: with_delayed(@delayed, new) }
    return Move { event: :started(start), next }
  }

  Move { event: :started(start), next: Schedule { ..self, waiting: @waiting + [start] } }
}

// The first delayed start falls due, and takes its place in line.
pub spec fn Schedule.release(self) -> Move {
  require @delayed.size > 0

  start = @delayed[0].start
  next = Schedule { ..self, waiting: @waiting + [start], delayed: @delayed[1..] }
  Move { event: :due(start), next }
}

// A run that has begun is a frame, and so is left alone.
pub spec fn Schedule.cancel(self, task: TaskId) -> Move {
  dropped = count_of(@waiting, task) + delayed_for(@delayed, task).size
  delayed = @delayed.filter(each => each.start.task != task)
  next = Schedule { ..self, waiting: without_task(@waiting, task), delayed }
  Move { event: :cancelled(task, Size.of(dropped) else 0), next }
}

pub spec fn Schedule.fire(self, board: Board, peripheral: PeripheralId) -> Move {
  task = board.tasks.find_where(task => task.trigger == :handler(peripheral))
    else return Move { event: :ignored(peripheral), next: self }

  if count_of(@waiting, task) > 0 { return Move { event: :missed(peripheral), next: self } }
  waiting = @waiting + [Start { task, message: 0 }]
  Move { event: :fired(peripheral), next: Schedule { ..self, waiting } }
}

pub spec fn Schedule.begin(self, at: Int) -> Move {
  require 0 <= at < @waiting.size

  frames = @frames + [Frame { task: @waiting[at].task }]
  next = Schedule { ..self, waiting: @waiting.without(at), frames }
  Move { event: :began(@waiting[at]), next }
}

// The running task takes its next step.
pub spec fn Schedule.advance(self, board: Board, most: Ticks) -> Move {
  frame = @frames.last() else return Move { event: :idled(most), next: self }
  (task, below) = (frame.task, @frames[..@frames.size - 1])
  step = steps_of(board, task).get(frame.next_step)
    else return Move { event: :ended(task), next: Schedule { ..self, frames: below } }

  next = Schedule { ..self, frames: below + [Frame { task, next_step: frame.next_step + 1 }] }
  match step {
    :work(total) if 0 < total - frame.worked <= most => Move {
      event: :worked(task, total - frame.worked),
      next,
    }
    :work(_) => {
      frames = below + [Frame { ..frame, worked: frame.worked + most }]
      Move { event: :worked(task, most), next: Schedule { ..self, frames } }
    }
    :lock(shared) => Move { event: :locked(task, shared), next }
    :unlock(shared) => Move { event: :unlocked(task, shared), next }
    :start(start) => next.start(board, start)
    :cancel(other) => next.cancel(other)
  }
}

// What the rules guarantee

// No task has more starts waiting than its limit.
pub spec fn are_within_limits(board: Board, waiting: [Start]) -> Bool {
  (every start in waiting { start.after is none })
    and (every start in waiting {
      can_start(board.tasks, start)
        or start.task < board.tasks.size
          and board.tasks[start.task].trigger is :handler(_)
          and start.message == 0
    })
    and every task in 0..board.tasks.size { count_of(waiting, task) <= limit_of(board, task) }
}

pub spec fn Frame.is_sound(self, board: Board) -> Bool {
  steps = steps_of(board, @task)
  @task < board.tasks.size
    and 0 <= @next_step <= steps.size
    and (@worked == 0 or steps.get(@next_step) is some(:work(total)) and 0 < @worked < total)
}

// Each task is more urgent than all those that it has preempted, even with their locks.
pub spec fn are_nested(board: Board, frames: [Frame]) -> Bool {
  (every frame in frames { frame.is_sound(board) }) and every b, above in frames {
    every a in 0..b {
      raised_priority(board, frames[a].task, frames[a].held(board)) < priority_of(board, above.task)
    }
  }
}

// They're in order, none is overdue, and none is further off than the alarm can count.
pub spec fn are_on_time(delayed: [Delayed], now: Int) -> Bool {
  (every each in delayed { now <= each.due <= now + 65_535 }) and every b in 0..delayed.size {
    every a in 0..b { delayed[a].due <= delayed[b].due }
  }
}

// Each delayed start has a slot, so that it's never refused when it falls due.
pub spec fn have_slots(board: Board, waiting: [Start], delayed: [Delayed]) -> Bool {
  (every each in delayed {
    can_start(board.tasks, each.start)
      and each.start.after is none
      and is_delayed(board, each.start.task)
  })
    and every task in 0..board.tasks.size {
      count_of(waiting, task) + delayed_for(delayed, task).size <= limit_of(board, task)
    }
}

pub spec fn Schedule.is_sound(self, board: Board) -> Bool {
  are_within_limits(board, @waiting)
    and are_nested(board, @frames)
    and have_slots(board, @waiting, @delayed)
    and @now >= 0
    and are_on_time(@delayed, @now)
}

pub spec fn is_valid_start(board: Board, start: Start) -> Bool {
  can_start(board.tasks, start) and (start.after is none or is_delayed(board, start.task))
}

pub spec fn is_valid_input(board: Board, input: Input) -> Bool {
  match input {
    :boot(start) => is_valid_start(board, start)
    :fire(peripheral) => peripheral < board.peripherals.size and board.alarm != peripheral
    :run(_) => true
  }
}

pub proof fn stays_sound(board: Board, schedule: Schedule, input: Input) {
  require is_valid(board), schedule.is_sound(board), is_valid_input(board, input)
  claim schedule.apply(board, input).next.is_sound(board)

  match input {
    :boot(start) => start_stays_sound(board, schedule, start)
    :fire(peripheral) => fire_stays_sound(board, schedule, peripheral)
    :run(most) => if schedule.must_release() {
      release_stays_sound(board, schedule)
    } else {
      run_stays_sound(board, schedule, schedule.quiet_ticks(most))
    }
  }
}

pub proof fn holds_only_its_own_locks(steps: [Step], shared: SharedId) {
  claim if held_after(steps).has(shared) { steps.has(:lock(shared)) }

  if steps.size > 0 { holds_only_its_own_locks(steps[..steps.size - 1], shared) }
}

// An unlock gives up a lock that the task holds, and none of its others.
pub proof fn unlocks_what_it_holds(board: Board, frame: Frame, shared: SharedId) {
  require is_valid(board), steps_of(board, frame.task).get(frame.next_step) == :unlock(shared)

  spec before = frame.held(board)
  spec after = Frame { task: frame.task, next_step: frame.next_step + 1 }.held(board)
  claim shared < board.shared.size and before.has(shared) and after == unlocked(before, shared)
  claim is_permutation(after + [shared], before)

  holds_only_its_own_locks(steps_of(board, frame.task)[..frame.next_step], shared)
}

// Two tasks never hold the same shared data at once.
pub proof fn has_one_holder(board: Board, schedule: Schedule, shared: SharedId, a: Int, b: Int) {
  require schedule.is_sound(board), 0 <= a < b < schedule.frames.size
  claim not (schedule.frames[a].held(board).has(shared)
    and schedule.frames[b].held(board).has(shared))

  above = schedule.frames[b]
  holds_only_its_own_locks(steps_of(board, above.task)[..above.next_step], shared)
}

// No task begins while a more urgent one waits, or ahead of an older start of the same priority.
pub proof fn nobody_jumps_the_queue(board: Board, schedule: Schedule, at: Int, other: Int) {
  require schedule.next_to_begin(board) == at, 0 <= other < schedule.waiting.size

  spec first = schedule.waiting[at]
  spec passed = priority_of(board, schedule.waiting[other].task)
  claim passed <= priority_of(board, first.task)
  claim if other < at and can_start(board.tasks, first) { passed < priority_of(board, first.task) }
}

// The board is never idle while a task has something to do.
pub proof fn idles_only_when_done(board: Board, schedule: Schedule, input: Input) {
  require schedule.apply(board, input).event is :idled(_)
  claim schedule.waiting.is_empty() and schedule.frames.is_empty()
}

// A delayed start is noted for exactly N ticks on. It stays noted until a cancel drops it, or until
// just that tick, when it moves to the back of the line with its message. Nothing else falls due.
pub proof fn falls_due_once(board: Board, schedule: Schedule, input: Input) {
  require is_valid(board), schedule.is_sound(board), is_valid_input(board, input)

  spec move = schedule.apply(board, input)
  spec (before, after) = (schedule, move.next)
  claim match move.event {
    :started(start) if start.after is some(ticks) => {
      new = Delayed {
        start: Start { task: start.task, message: start.message },
        due: before.now + ticks,
      }

      is_permutation(after.delayed, before.delayed + [new]) and after.waiting == before.waiting
    }
    :due(start) => before.delayed == [Delayed { start, due: before.now }] + after.delayed
      and after.waiting == before.waiting + [start]
    :cancelled(task, dropped) => after.delayed
        == before.delayed.filter(each => each.start.task != task)
      and after.waiting == before.waiting.filter(start => start.task != task)
      and dropped
        == before.delayed.size - after.delayed.size + before.waiting.size - after.waiting.size
    else => after.delayed == before.delayed
  }

  // There's no other way into the line, or out of it to run, so a cancelled start never runs.
  claim move.event is :fired(_) or every start in after.waiting {
    before.waiting.has(start)
      or move.event == :due(start)
      or move.event == :started(start) and start.after is none
  }

  claim if move.event is :began(start) { before.waiting.has(start) }
}

// Says that a start of the task is in line, or delayed.
pub spec fn Schedule.has_start_of(self, task: TaskId) -> Bool {
  (any start in @waiting { start.task == task }) or any each in @delayed { each.start.task == task }
}

// No start that was made before a cancel ever begins. The cancel leaves the task with none, it has
// none until it's started again, and it can't begin without one.
pub proof fn cancel_is_final(board: Board, schedule: Schedule, input: Input, task: TaskId) {
  require board.tasks.get(task)?.trigger is some(:started(_))

  spec move = schedule.apply(board, input)
  claim if move.event is :cancelled(other, _) { not move.next.has_start_of(other) }
  claim if move.next.has_start_of(task) {
    schedule.has_start_of(task) or move.event is :started(start) and start.task == task
  }

  claim if move.event is :began(start) { schedule.has_start_of(start.task) }
}

// Says that nothing is left of the task that could start it again.
pub spec fn Schedule.has_stopped(self, task: TaskId) -> Bool {
  not @has_start_of(task) and every frame in @frames { frame.task != task }
}

// A cancel stops a task, even one that repeats itself, if it comes from another that's no more
// urgent. The task stays stopped until something else starts it.
pub proof fn is_stopped_by_an_equal(board: Board, schedule: Schedule, input: Input, task: TaskId) {
  require schedule.is_sound(board), board.tasks.get(task)?.trigger is some(:started(_))

  spec move = schedule.apply(board, input)
  claim if move.event is :cancelled(other, _) and schedule.frames.last() is some(canceller) {
    canceller.task == other
      or priority_of(board, canceller.task) > priority_of(board, other)
      or move.next.has_stopped(other)
  }

  claim if schedule.has_stopped(task) {
    move.next.has_stopped(task) or move.event is :started(start) and start.task == task
  }

  cancel_is_final(board, schedule, input, task)
}

// No task or lock makes a delayed start late. The clock never passes one, and no task moves while
// one is due.
pub proof fn is_never_late(board: Board, schedule: Schedule, input: Input) {
  require is_valid(board), schedule.is_sound(board), is_valid_input(board, input)

  spec move = schedule.apply(board, input)
  claim every each in schedule.delayed { schedule.now + move.event.ticks() <= each.due }
  claim if input is :run(_) and any each in schedule.delayed { each.due == schedule.now } {
    move.event is :due(_)
  }
}

// A new delayed start goes behind those that are due with it, and leaves their order alone.
pub proof fn ties_keep_their_order(delayed: [Delayed], now: Int, new: Delayed, tick: Int) {
  require are_on_time(delayed, now)
  claim with_delayed(delayed, new).filter(each => each.due == tick)
    == (delayed + [new]).filter(each => each.due == tick)

  at = delayed.find_where(other => other.due > new.due) else delayed.size
  goes_between(delayed, now, new, at)
  prove delayed == delayed[..at] + delayed[at..]
  if tick == new.due { filter_none(delayed[at..], each => each.due == tick) }
}
