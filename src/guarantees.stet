// What the rules in schedule.stet guarantee, as README.md cites it. To trust one of these, read its
// `require`s and its claims, and the rules. The lines after the claims only guide the prover.
//
// Some are about a schedule that `is_sound`. That rules out no run, since the machine and the
// reference are proved to begin with a sound one, and to keep it so.
part of schedule

// Shared data (rule 5 in NOTES.md)

// Two tasks never hold the same shared data at once.
pub proof fn has_one_holder(board: Board, schedule: Schedule, shared: SharedId, a: Int, b: Int) {
  require schedule.is_sound(board), 0 <= a < b < schedule.frames.size
  claim not (schedule.frames[a].held(board).has(shared)
    and schedule.frames[b].held(board).has(shared))

  above = schedule.frames[b]
  holds_only_its_own_locks(steps_of(board, above.task)[..above.next_step], shared)
}

// An unlock gives up a lock that the task holds, and none of its others.
pub proof fn unlocks_what_it_holds(board: Board, frame: Frame, shared: SharedId) {
  require is_valid(board), steps_of(board, frame.task).get(frame.next_step) == :unlock(shared)

  spec before = frame.held(board)
  spec after = Frame { task: frame.task, next_step: frame.next_step + 1 }.held(board)
  claim shared < board.shared.size and before.has(shared) and after == unlocked(before, shared)
  claim is_permutation(after + [shared], before)

  holds_only_its_own_locks(steps_of(board, frame.task)[..frame.next_step], shared)
}

// Starts and cancels (rule 7)

// No task begins while a more urgent one waits, or ahead of an older start of the same priority.
pub proof fn nobody_jumps_the_queue(board: Board, schedule: Schedule, at: Int, other: Int) {
  require schedule.next_to_begin(board) == at, 0 <= other < schedule.waiting.size

  spec first = schedule.waiting[at]
  spec passed = priority_of(board, schedule.waiting[other].task)
  claim passed <= priority_of(board, first.task)
  claim if other < at and can_start(board.tasks, first) { passed < priority_of(board, first.task) }
}

// The board is never idle while a task has something to do.
pub proof fn idles_only_when_done(board: Board, schedule: Schedule, input: Input) {
  require schedule.apply(board, input).event is :idled(_)
  claim schedule.waiting.is_empty() and schedule.frames.is_empty()
}

// A start only gets into the line by being made without a delay, or by falling due, and nothing
// begins that wasn't in line.
pub proof fn only_what_was_started_begins(board: Board, schedule: Schedule, input: Input) {
  require is_valid(board), schedule.is_sound(board), is_valid_input(board, input)

  spec move = schedule.apply(board, input)
  claim move.event is :fired(_) or every start in move.next.waiting {
    schedule.waiting.has(start)
      or move.event == :due(start)
      or move.event == :started(start) and start.after is none
  }

  claim if move.event is :began(start) { schedule.waiting.has(start) }
}

// A cancel drops and counts all of its task's starts, and the others keep their order.
pub proof fn cancel_drops_just_its_task(board: Board, schedule: Schedule, input: Input) {
  require is_valid(board), schedule.is_sound(board), is_valid_input(board, input)

  spec move = schedule.apply(board, input)
  spec (before, after) = (schedule, move.next)
  claim if move.event is :cancelled(task, dropped) {
    after.delayed == before.delayed.filter(each => each.start.task != task)
      and after.waiting == before.waiting.filter(start => start.task != task)
      and dropped
        == before.delayed.size - after.delayed.size + before.waiting.size - after.waiting.size
  }
}

// Says that a start of the task is in line, or delayed.
pub spec fn Schedule.has_start_of(self, task: TaskId) -> Bool {
  (any start in @waiting { start.task == task }) or any each in @delayed { each.start.task == task }
}

// No start that was made before a cancel ever begins. The cancel leaves the task with none, it has
// none until it's started again, and it can't begin without one.
pub proof fn cancel_is_final(board: Board, schedule: Schedule, input: Input, task: TaskId) {
  require board.tasks.get(task)?.trigger is some(:started(_))

  spec move = schedule.apply(board, input)
  claim if move.event is :cancelled(other, _) { not move.next.has_start_of(other) }
  claim if move.next.has_start_of(task) {
    schedule.has_start_of(task) or move.event is :started(start) and start.task == task
  }

  claim if move.event is :began(start) { schedule.has_start_of(start.task) }
}

// Delays (rule 8)

// A delayed start is noted for exactly N ticks on. It stays noted until a cancel drops it, or until
// just that tick, when it moves to the back of the line with its message. Nothing else falls due.
pub proof fn falls_due_once(board: Board, schedule: Schedule, input: Input) {
  require is_valid(board), schedule.is_sound(board), is_valid_input(board, input)

  spec move = schedule.apply(board, input)
  spec (before, after) = (schedule, move.next)
  claim match move.event {
    :started(start) if start.after is some(ticks) => {
      new = Delayed {
        start: Start { task: start.task, message: start.message },
        due: before.now + ticks,
      }

      is_permutation(after.delayed, before.delayed + [new]) and after.waiting == before.waiting
    }
    :due(start) => before.delayed == [Delayed { start, due: before.now }] + after.delayed
      and after.waiting == before.waiting + [start]
    :cancelled(task, _) => after.delayed == before.delayed.filter(each => each.start.task != task)
    else => after.delayed == before.delayed
  }
}

// No task or lock makes a delayed start late. The clock never passes one, and no task moves while
// one is due.
pub proof fn is_never_late(board: Board, schedule: Schedule, input: Input) {
  require is_valid(board), schedule.is_sound(board), is_valid_input(board, input)

  spec move = schedule.apply(board, input)
  claim every each in schedule.delayed { schedule.now + move.event.ticks() <= each.due }
  claim if input is :run(_) and any each in schedule.delayed { each.due == schedule.now } {
    move.event is :due(_)
  }
}

// A new delayed start goes behind those that are due with it, and leaves their order alone.
pub proof fn ties_keep_their_order(delayed: [Delayed], now: Int, new: Delayed, tick: Int) {
  require are_on_time(delayed, now)
  claim with_delayed(delayed, new).filter(each => each.due == tick)
    == (delayed + [new]).filter(each => each.due == tick)

  at = delayed.find_where(other => other.due > new.due) else delayed.size
  goes_between(delayed, now, new, at)
  prove delayed == delayed[..at] + delayed[at..]
  if tick == new.due { filter_none(delayed[at..], each => each.due == tick) }
}

// Stopping a task (rule 9)

// Says that nothing is left of the task that could start it again.
pub spec fn Schedule.has_stopped(self, task: TaskId) -> Bool {
  not @has_start_of(task) and every frame in @frames { frame.task != task }
}

// A cancel stops a task, even one that repeats itself, if it comes from another that's no more
// urgent. The task stays stopped until something else starts it.
pub proof fn is_stopped_by_an_equal(board: Board, schedule: Schedule, input: Input, task: TaskId) {
  require schedule.is_sound(board), board.tasks.get(task)?.trigger is some(:started(_))

  spec move = schedule.apply(board, input)
  claim if move.event is :cancelled(other, _) and schedule.frames.last() is some(canceller) {
    canceller.task == other
      or priority_of(board, canceller.task) > priority_of(board, other)
      or move.next.has_stopped(other)
  }

  claim if schedule.has_stopped(task) {
    move.next.has_stopped(task) or move.event is :started(start) and start.task == task
  }

  cancel_is_final(board, schedule, input, task)
}
