// How the reference scheduler's jobs stand for a Schedule, and why its heap gives the right one.
part of reference

spec fn is_new_job(board: Board, job: Job, start: Start) -> Bool {
  job.start == start
    and start.task < board.tasks.size
    and job.priority == priority_of(board, start.task)
    and job.next_step == 0
    and job.worked == 0
    and job.holds.is_empty()
    and match board.tasks[start.task].trigger {
      :handler(peripheral) => job.standing is :handler
        and peripheral < board.peripherals.size
        and job.turn == board.peripherals[peripheral].line
      :started(_) => job.standing is :started
    }
}

// Says that these are the holds and the priority of a task that has these locks.
spec fn are_holds(
  board: Board,
  task: TaskId,
  held: [SharedId],
  holds: [Hold],
  priority: Int,
) -> Bool {
  priority == raised_priority(board, task, held)
    and holds.size == held.size
    and every at, hold in holds {
      hold.shared == held[at] and hold.priority_before == raised_priority(board, task, held[..at])
    }
}

spec fn is_begun_job(board: Board, job: Job, frame: Frame) -> Bool {
  job.start.task == frame.task
    and job.next_step == frame.next_step
    and job.worked == frame.worked
    and are_holds(board, frame.task, frame.held(board), job.holds, job.priority)
}

spec fn are_ceilings(board: Board, ceilings: [Priority]) -> Bool {
  ceilings.size == board.shared.size
    and every shared, known in ceilings { known == ceiling(board, shared, board.tasks.size) }
}

// There's a job for each that waits, and the starts' serial numbers rise.
spec fn are_arrivals(board: Board, jobs: [Job], starts: Int, waiting: [Start]) -> Bool {
  jobs.size == waiting.size
    and (every at, job in jobs { is_new_job(board, job, waiting[at]) })
    and every b, job in jobs {
      if job.standing is :started {
        job.turn <= starts and every a in 0..b {
          if jobs[a].standing is :started { jobs[a].turn < job.turn }
        }
      }
    }
}

spec fn are_preempted(board: Board, jobs: [Job], frames: [Frame]) -> Bool {
  jobs.size <= frames.size and every at, job in jobs {
    job.standing is :preempted and is_begun_job(board, job, frames[at])
  }
}

spec fn is_heap_of(heap: [Job], arrivals: [Job], preempted: [Job]) -> Bool {
  is_heap(heap, goes_before) and is_permutation(heap, arrivals + preempted)
}

spec fn Reference.knows_board(self) -> Bool {
  is_valid(@board)
    and are_ceilings(@board, @ceilings)
    and @handlers.size == @board.peripherals.size
    and every peripheral, handler in @handlers {
      handler == @board.tasks.find_where(task => task.trigger == :handler(peripheral))
    }
}

spec fn Reference.has_waiting(self, waiting: [Start]) -> Bool {
  is_heap_of(@ready.items(), @arrivals, @preempted)
    and are_arrivals(@board, @arrivals, @starts, waiting)
    and @waiting.size == @board.tasks.size
    and every task, count in @waiting { count == count_of(waiting, task) }
}

spec fn Reference.has_frames(self, frames: [Frame]) -> Bool {
  are_preempted(@board, @preempted, frames) and match @running {
    some(job) =>
      frames.size == @preempted.size + 1 and is_begun_job(@board, job, frames[@preempted.size])
    none => frames.size == @preempted.size
  }
}

spec fn as_delayed(timers: [Timer]) -> [Delayed] {
  timers.map(timer => Delayed { start: timer.start, due: timer.due })
}

spec fn Reference.has_timers(self, delayed: [Delayed]) -> Bool {
  as_delayed(@timers.items()) == delayed
    and @delayed.size == @board.tasks.size
    and every task, count in @delayed { count == delayed_for(delayed, task).size }
}

spec fn Reference.shows(self, schedule: Schedule) -> Bool {
  @has_waiting(schedule.waiting) and @has_frames(schedule.frames) and @has_timers(schedule.delayed)
}

spec fn Reference.has_made(self, move: Move, event: Event) -> Bool {
  event == move.event and @shows(move.next)
}

pub spec fn Reference.is_in_step(self) -> Bool {
  @knows_board() and @schedule.is_sound(@board) and @shows(@schedule) and @now == @schedule.now
}

proof fn timers_are_dropped(timers: [Timer], task: TaskId) {
  claim as_delayed(timers.filter(timer => timer.start.task != task))
    == as_delayed(timers).filter(each => each.start.task != task)

  if timers.size > 0 { timers_are_dropped(timers[..timers.size - 1], task) }
}

proof fn arrivals_are_dropped(
  board: Board,
  jobs: [Job],
  starts: Int,
  waiting: [Start],
  task: TaskId,
) {
  require are_arrivals(board, jobs, starts, waiting)
  claim are_arrivals(
    board,
    jobs.filter(job => job.survives_cancel(task)),
    starts,
    without_task(waiting, task),
  )

  if jobs.size > 0 {
    arrivals_are_dropped(board, jobs[..jobs.size - 1], starts, waiting[..jobs.size - 1], task)
  }
}

proof fn is_an_order(jobs: [Job]) { claim is_strict_weak_order(jobs, goes_before) }

// The top of the heap is the first in line, or the job that was preempted last.
proof fn top_of_heap(reference: Reference) {
  spec board = reference.board
  spec schedule = reference.schedule
  spec heap = reference.ready.items()

  require reference.is_in_step(), heap.size > 0

  claim every start in schedule.waiting { priority_of(board, start.task) <= heap[0].priority }
  claim if heap[0].standing is :preempted {
    reference.preempted.last() == heap[0]
  } else {
    schedule.waiting.size > 0
      and reference.arrivals[first_in_line(board, schedule.waiting)] == heap[0]
      and every job in reference.preempted { job.priority < heap[0].priority }
  }

  prove every job in reference.preempted { not goes_before(job, heap[0]) }
  prove reference.arrivals.has(heap[0]) or reference.preempted.has(heap[0])
}
