// What's true of every Schedule that a run reaches, and why each kind of move keeps it so. Last
// come the lemmas about the rules that other proofs use.
part of schedule

// No task has more starts waiting than its limit.
pub spec fn are_within_limits(board: Board, waiting: [Start]) -> Bool {
  (every start in waiting { start.after is none })
    and (every start in waiting {
      can_start(board.tasks, start)
        or start.task < board.tasks.size
          and board.tasks[start.task].trigger is :handler(_)
          and start.message == 0
    })
    and every task in 0..board.tasks.size { count_of(waiting, task) <= limit_of(board, task) }
}

pub spec fn Frame.is_sound(self, board: Board) -> Bool {
  steps = steps_of(board, @task)
  @task < board.tasks.size
    and 0 <= @next_step <= steps.size
    and (@worked == 0 or steps.get(@next_step) is some(:work(total)) and 0 < @worked < total)
}

// Each task is more urgent than all those that it has preempted, even with their locks.
pub spec fn are_nested(board: Board, frames: [Frame]) -> Bool {
  (every frame in frames { frame.is_sound(board) }) and every b, above in frames {
    every a in 0..b {
      raised_priority(board, frames[a].task, frames[a].held(board)) < priority_of(board, above.task)
    }
  }
}

// They're in order, none is overdue, and none is further off than the alarm can count.
pub spec fn are_on_time(delayed: [Delayed], now: Int) -> Bool {
  (every each in delayed { now <= each.due <= now + 65_535 }) and every b in 0..delayed.size {
    every a in 0..b { delayed[a].due <= delayed[b].due }
  }
}

// Each delayed start has a slot, so that it's never refused when it falls due.
pub spec fn have_slots(board: Board, waiting: [Start], delayed: [Delayed]) -> Bool {
  (every each in delayed {
    can_start(board.tasks, each.start)
      and each.start.after is none
      and is_delayed(board, each.start.task)
  })
    and every task in 0..board.tasks.size {
      count_of(waiting, task) + delayed_for(delayed, task).size <= limit_of(board, task)
    }
}

pub spec fn Schedule.is_sound(self, board: Board) -> Bool {
  are_within_limits(board, @waiting)
    and are_nested(board, @frames)
    and have_slots(board, @waiting, @delayed)
    and @now >= 0
    and are_on_time(@delayed, @now)
}

pub proof fn stays_sound(board: Board, schedule: Schedule, input: Input) {
  require is_valid(board), schedule.is_sound(board), is_valid_input(board, input)
  claim schedule.apply(board, input).next.is_sound(board)

  match input {
    :boot(start) => start_stays_sound(board, schedule, start)
    :fire(peripheral) => fire_stays_sound(board, schedule, peripheral)
    :run(most) => if schedule.must_release() {
      release_stays_sound(board, schedule)
    } else {
      run_stays_sound(board, schedule, schedule.quiet_ticks(most))
    }
  }
}

pub proof fn start_stays_sound(board: Board, schedule: Schedule, start: Start) {
  require schedule.is_sound(board), is_valid_start(board, start)
  claim schedule.start(board, start).next.is_sound(board)

  if start.after is some(ticks) {
    new = Delayed { start: Start { ..start, after: none }, due: schedule.now + ticks }
    at = schedule.delayed.find_where(other => other.due > new.due) else schedule.delayed.size
    goes_between(schedule.delayed, schedule.now, new, at)
  }
}

proof fn fire_stays_sound(board: Board, schedule: Schedule, peripheral: PeripheralId) {
  require schedule.is_sound(board)
  claim schedule.fire(board, peripheral).next.is_sound(board)
}

pub proof fn release_stays_sound(board: Board, schedule: Schedule) {
  require schedule.is_sound(board), schedule.must_release()
  claim schedule.release().next.is_sound(board)
}

proof fn cancel_stays_sound(board: Board, schedule: Schedule, task: TaskId) {
  require schedule.is_sound(board)
  claim schedule.cancel(task).next.is_sound(board)

  prove every other in 0..board.tasks.size {
    delayed_for(schedule.cancel(task).next.delayed, other).size
      <= delayed_for(schedule.delayed, other).size
  } by {
    cancel_leaves_the_others(schedule.delayed, task, other)
  }
}

proof fn run_stays_sound(board: Board, schedule: Schedule, most: Ticks) {
  require is_valid(board), schedule.is_sound(board)

  spec move = schedule.run(board, most)
  claim move.next.is_sound(board) and move.next.now == schedule.now
  claim move.event.ticks() == 0
    or move.event.ticks() <= most and move.next.delayed == schedule.delayed

  if schedule.next_to_begin(board) is none
      and schedule.frames.last() is some(frame)
      and steps_of(board, frame.task).get(frame.next_step) is some(step) {
    below = schedule.frames[..schedule.frames.size - 1]
    next = Schedule {
      ..schedule,
      frames: below + [Frame { task: frame.task, next_step: frame.next_step + 1 }],
    }

    if step is :start(start) { start_stays_sound(board, next, start) }
    if step is :cancel(task) { cancel_stays_sound(board, next, task) }
  }
}

// Lemmas

proof fn holds_only_its_own_locks(steps: [Step], shared: SharedId) {
  claim if held_after(steps).has(shared) { steps.has(:lock(shared)) }

  if steps.size > 0 { holds_only_its_own_locks(steps[..steps.size - 1], shared) }
}

// In a list that's in order, a new delayed start's two neighbors settle where it goes.
pub proof fn goes_between(delayed: [Delayed], now: Int, new: Delayed, at: Int) {
  require are_on_time(delayed, now), 0 <= at <= delayed.size
  require at == 0 or delayed[at - 1].due <= new.due, at == delayed.size or delayed[at].due > new.due
  claim with_delayed(delayed, new) == delayed[..at] + [new] + delayed[at..]

  filter_all(delayed[..at], other => other.due <= new.due)
  filter_none(delayed[at..], other => other.due <= new.due)
  filter_none(delayed[..at], other => other.due > new.due)
  filter_all(delayed[at..], other => other.due > new.due)
}

pub proof fn own_are_on_time(delayed: [Delayed], now: Int, task: Int) {
  require are_on_time(delayed, now)
  claim are_on_time(delayed_for(delayed, task), now)
}

// A new delayed start takes the same place among its task's own as it does among them all.
pub proof fn joins_its_own(delayed: [Delayed], now: Int, new: Delayed, task: Int) {
  require are_on_time(delayed, now)

  spec (before, after) = (delayed_for(delayed, task), delayed_for(with_delayed(delayed, new), task))
  claim if task == new.start.task {
    after == with_delayed(before, new) and after.size == before.size + 1
  } else {
    after == before
  }

  at = delayed.find_where(other => other.due > new.due) else delayed.size
  goes_between(delayed, now, new, at)
  (sooner, later) = (delayed_for(delayed[..at], task), delayed_for(delayed[at..], task))
  prove delayed == delayed[..at] + delayed[at..]
  prove before == sooner + later
  prove after == sooner + delayed_for([new], task) + later
  prove every other in sooner { other.due <= new.due }
  prove every other in later { other.due > new.due }
  own_are_on_time(delayed, now, task)
  goes_between(before, now, new, sooner.size)
}

pub proof fn cancel_leaves_the_others(delayed: [Delayed], task: Int, other: Int) {
  claim delayed_for(delayed.filter(each => each.start.task != task), other)
    == if other == task { [] } else { delayed_for(delayed, other) }

  if delayed.size > 0 {
    cancel_leaves_the_others(delayed[..delayed.size - 1], task, other)
  }
}
