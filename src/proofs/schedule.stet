// Why each kind of move keeps a Schedule sound.
part of schedule

// In a list that's in order, a new delayed start's two neighbors settle where it goes.
pub proof fn goes_between(delayed: [Delayed], now: Int, new: Delayed, at: Int) {
  require are_on_time(delayed, now), 0 <= at <= delayed.size
  require at == 0 or delayed[at - 1].due <= new.due, at == delayed.size or delayed[at].due > new.due
  claim with_delayed(delayed, new) == delayed[..at] + [new] + delayed[at..]

  filter_all(delayed[..at], other => other.due <= new.due)
  filter_none(delayed[at..], other => other.due <= new.due)
  filter_none(delayed[..at], other => other.due > new.due)
  filter_all(delayed[at..], other => other.due > new.due)
}

pub proof fn own_are_on_time(delayed: [Delayed], now: Int, task: Int) {
  require are_on_time(delayed, now)
  claim are_on_time(delayed_for(delayed, task), now)
}

// A new delayed start takes the same place among its task's own as it does among them all.
pub proof fn joins_its_own(delayed: [Delayed], now: Int, new: Delayed, task: Int) {
  require are_on_time(delayed, now)

  spec (before, after) = (delayed_for(delayed, task), delayed_for(with_delayed(delayed, new), task))
  claim if task == new.start.task {
    after == with_delayed(before, new) and after.size == before.size + 1
  } else {
    after == before
  }

  at = delayed.find_where(other => other.due > new.due) else delayed.size
  goes_between(delayed, now, new, at)
  (sooner, later) = (delayed_for(delayed[..at], task), delayed_for(delayed[at..], task))
  prove delayed == delayed[..at] + delayed[at..]
  prove before == sooner + later
  prove after == sooner + delayed_for([new], task) + later
  prove every other in sooner { other.due <= new.due }
  prove every other in later { other.due > new.due }
  own_are_on_time(delayed, now, task)
  goes_between(before, now, new, sooner.size)
}

pub proof fn cancel_leaves_the_others(delayed: [Delayed], task: Int, other: Int) {
  claim delayed_for(delayed.filter(each => each.start.task != task), other)
    == if other == task { [] } else { delayed_for(delayed, other) }

  if delayed.size > 0 {
    cancel_leaves_the_others(delayed[..delayed.size - 1], task, other)
  }
}

pub proof fn start_stays_sound(board: Board, schedule: Schedule, start: Start) {
  require schedule.is_sound(board), is_valid_start(board, start)
  claim schedule.start(board, start).next.is_sound(board)

  if start.after is some(ticks) {
    new = Delayed { start: Start { ..start, after: none }, due: schedule.now + ticks }
    at = schedule.delayed.find_where(other => other.due > new.due) else schedule.delayed.size
    goes_between(schedule.delayed, schedule.now, new, at)
  }
}

proof fn fire_stays_sound(board: Board, schedule: Schedule, peripheral: PeripheralId) {
  require schedule.is_sound(board)
  claim schedule.fire(board, peripheral).next.is_sound(board)
}

pub proof fn release_stays_sound(board: Board, schedule: Schedule) {
  require schedule.is_sound(board), schedule.must_release()
  claim schedule.release().next.is_sound(board)
}

proof fn cancel_stays_sound(board: Board, schedule: Schedule, task: TaskId) {
  require schedule.is_sound(board)
  claim schedule.cancel(task).next.is_sound(board)

  prove every other in 0..board.tasks.size {
    delayed_for(schedule.cancel(task).next.delayed, other).size
      <= delayed_for(schedule.delayed, other).size
  } by {
    cancel_leaves_the_others(schedule.delayed, task, other)
  }
}

proof fn run_stays_sound(board: Board, schedule: Schedule, most: Ticks) {
  require is_valid(board), schedule.is_sound(board)

  spec move = schedule.run(board, most)
  claim move.next.is_sound(board) and move.next.now == schedule.now
  claim move.event.ticks() == 0
    or move.event.ticks() <= most and move.next.delayed == schedule.delayed

  if schedule.next_to_begin(board) is none
      and schedule.frames.last() is some(frame)
      and steps_of(board, frame.task).get(frame.next_step) is some(step) {
    below = schedule.frames[..schedule.frames.size - 1]
    next = Schedule {
      ..schedule,
      frames: below + [Frame { task: frame.task, next_step: frame.next_step + 1 }],
    }

    if step is :start(start) { start_stays_sound(board, next, start) }
    if step is :cancel(task) { cancel_stays_sound(board, next, task) }
  }
}
