// An ordinary software scheduler: preemptive, with fixed priorities, one ready queue and
// priority-ceiling mutexes. It's the yardstick for the tables, so it works from the board's own
// priorities, and must never use the plan, the masks or the controller.
part proofs/reference

import ./board { Board, PeripheralId, Priority, SharedId, Start, TaskId, Tick, Ticks }
import ./schedule {
  Delayed, Frame, Move, Schedule, are_on_time, delayed_for, goes_between, joins_its_own,
  cancel_leaves_the_others, with_delayed, ceiling, count_of, first_in_line, priority_of,
  raised_priority, stays_sound, without_task,
}
import ./validity { is_valid, unlocked }
import ./world { Event, Input, is_valid_input }

// Among jobs of one priority, these go in this order.
type Standing = preempted | handler | started

// A lock that a job holds, with the priority that the job has from those that it took earlier.
type Hold { shared: SharedId, priority_before: Priority }

type Job {
  start: Start,
  priority: Priority,
  standing: Standing,
  turn: Int,  // a handler's line, or a start's serial number
  next_step: Size = 0,
  worked: Tick = 0,
  holds: List<Hold> = [],  // oldest first
}

// The clock can reach the largest Int, so a start can be due later than that.
type Timer { start: Start, due: u64 }

fn goes_before(a: Job, b: Job) -> Bool {
  (-a.priority, Int(a.standing), a.turn) < (-b.priority, Int(b.standing), b.turn)
}

// A job that was preempted is in the ready queue too, but it has begun.
fn Job.survives_cancel(self, task: TaskId) -> Bool {
  @start.task != task or @standing is :preempted
}

// Leaves the job as if it had taken only its other locks.
fn Job.unlock(
  edit self,
  shared: SharedId,
  ceilings: [Priority],
  board: ProofOnly<Board>,
  held: ProofOnly<List<SharedId>>,
) {
  proved require are_ceilings(board, ceilings)
    and are_holds(board, @start.task, held, @holds, @priority)
  spec rest = unlocked(held, shared)
  claim are_holds(board, @start.task, rest, @holds, @priority)

  at = @holds.find_last_where(hold => hold.shared == shared)
    else panic("a task only unlocks what it holds")

  @priority = @holds[at].priority_before
  for slot in at..@holds.size - 1 {
    invariant @holds.size == held.size and rest == held.without(at)
    invariant are_holds(board, @start.task, rest[..slot], @holds[..slot], @priority)

    later = @holds[slot + 1].shared
    @holds[slot] = Hold { shared: later, priority_before: @priority }
    @priority = max(@priority, ceilings[later])
  }

  @holds.pop()
}

pub type Reference {
  pub readonly board: read Board,
  ceilings: List<Priority>,        // by shared data
  handlers: List<TaskId?>,         // by peripheral
  waiting: List<Int>,              // by task, its jobs that haven't begun
  delayed: List<Int>,              // by task, its timers
  timers: Deque<Timer> = Deque(),  // soonest first
  now: u64 = 0,
  ready: Heap<Job> = Heap(),
  running: Job? = none,
  starts: Int = 0,

  // For the proofs: what the rules say has happened, and the jobs of `ready` in their order.
  pub readonly schedule: ProofOnly<Schedule> = proof_only(Schedule {}),
  arrivals: ProofOnly<List<Job>> = proof_only([]),
  preempted: ProofOnly<List<Job>> = proof_only([]),
}

pub fn Reference.new(board: Board) -> Reference {
  proved require is_valid(board)
  claim result.is_in_step() and result.board == board and result.schedule == Schedule {}

  var ceilings = List<Priority>.filled(board.shared.size, 0)
  for task in board.tasks {
    for step in task.steps {
      if step is :lock(shared) { ceilings[shared] = max(ceilings[shared], task.priority) }
    }
  }

  handlers = List.filled_by(board.peripherals.size, peripheral => board.handler_of(peripheral))
  none_yet = List.filled(board.tasks.size, 0)
  Reference { board, ceilings, handlers, waiting: none_yet, delayed: none_yet }
}

pub fn Reference.apply(edit self, input: Input) -> Event {
  proved require @is_in_step() and is_valid_input(@board, input)
  spec move = (old @schedule).apply(old @board, input)
  claim @is_in_step() and @board == old @board and result == move.event and @schedule == move.next

  proof stays_sound(@board, @schedule, input)
  event = match input {
    :boot(start) => @start(start)
    :fire(peripheral) => @fire(peripheral)
    :run(ticks) => @release() else @reschedule() else @run(@quiet_ticks(ticks))
  }

  @now += u64(event.ticks())
  @schedule = proof_only(move.next)
  event
}

fn Reference.make_ready(edit self, start: Start, standing: Standing, turn: Int) {
  @waiting[start.task] += 1
  job = Job { start, priority: @board.tasks[start.task].priority, standing, turn }
  @arrivals = proof_only(@arrivals + [job])
  @ready.push(job, goes_before)
}

fn Reference.start(edit self, start: Start) -> Event {
  proved require @has_waiting(@schedule.waiting) and @has_timers(@schedule.delayed)
  proved require @schedule.is_sound(@board) and @now == @schedule.now
  spec move = (old @schedule).start(old @board, start)
  claim result == move.event and @has_waiting(move.next.waiting) and @has_timers(move.next.delayed)

  :started(inbox) = @board.tasks[start.task].trigger else panic("a handler can't be started")
  if @waiting[start.task] + @delayed[start.task] == inbox.limit { return :refused(start) }
  match start.after {
    some(ticks) => @set_timer(Timer { start: Start { ..start, after: none }, due: @now + ticks })
    none => @join_line(start)
  }

  :started(start)
}

fn Reference.join_line(edit self, start: Start) {
  proved require @has_waiting(@schedule.waiting)
    and @board.tasks.get(start.task)?.trigger is some(:started(_))
  claim @has_waiting(@schedule.waiting + [start])

  @starts += 1
  @make_ready(start, :started, @starts)
}

fn Reference.set_timer(edit self, timer: Timer) {
  proved require @has_timers(@schedule.delayed) and are_on_time(@schedule.delayed, @schedule.now)
  spec new = Delayed { start: timer.start, due: timer.due }
  claim @has_timers(with_delayed(@schedule.delayed, new))

  var at = @timers.size
  while at > 0 and @timers[at - 1].due > timer.due { at -= 1 }
  proof goes_between(@schedule.delayed, @schedule.now, new, at)
  @timers.insert(at, timer)
  @delayed[timer.start.task] += 1
  prove every task, count in @delayed {
    count == delayed_for(with_delayed(@schedule.delayed, new), task).size
  } by {
    joins_its_own(@schedule.delayed, @schedule.now, new, task)
  }
}

// Puts the first delayed start in line, if it's due.
fn Reference.release(edit self) -> Event? {
  proved require @is_in_step()
  claim if @schedule.must_release() {
    result is some(event) and @has_made(@schedule.release(), event)
  } else {
    result is none and @shows(@schedule)
  }

  Timer { start, due } = try @timers.first()
  if due > @now { return none }
  @timers.pop_front()
  @delayed[start.task] -= 1
  @join_line(start)
  :due(start)
}

fn Reference.cancel(edit self, task: TaskId) -> Event {
  proved require @has_waiting(@schedule.waiting) and @has_timers(@schedule.delayed)
  proved require every job in @preempted { job.standing is :preempted }
  spec move = (old @schedule).cancel(task)
  claim result == move.event and @has_waiting(move.next.waiting) and @has_timers(move.next.delayed)

  :cancelled(task, @drop_timers(task) + @drop_waiting(task))
}

fn Reference.drop_timers(edit self, task: TaskId) -> Int {
  proved require @has_timers(@schedule.delayed)
  spec next = (old @schedule).cancel(task).next.delayed
  claim result == delayed_for(@schedule.delayed, task).size and @has_timers(next)

  dropped = replace(edit @delayed[task], 0)
  if dropped > 0 { @timers.retain(timer => timer.start.task != task) }
  proof timers_are_dropped((old @timers).items(), task)
  prove every other, count in @delayed { count == delayed_for(next, other).size } by {
    cancel_leaves_the_others(@schedule.delayed, task, other)
  }

  dropped
}

fn Reference.drop_waiting(edit self, task: TaskId) -> Int {
  proved require @has_waiting(@schedule.waiting)
  proved require every job in @preempted { job.standing is :preempted }
  claim result == count_of(@schedule.waiting, task)
  claim @has_waiting(without_task(@schedule.waiting, task))

  dropped = replace(edit @waiting[task], 0)
  if dropped > 0 {
    proof arrivals_are_dropped(@board, @arrivals, @starts, @schedule.waiting, task)
    @ready.retain(job => job.survives_cancel(task), goes_before)
    @arrivals = proof_only(@arrivals.filter(job => job.survives_cancel(task)))
  }

  dropped
}

fn Reference.quiet_ticks(self, most: Ticks) -> Ticks {
  proved require @is_in_step() and not @schedule.must_release()
  claim result == @schedule.quiet_ticks(most)

  if @timers.first() is some(timer) { min(most, Int(timer.due - @now)) } else { most }
}

fn Reference.fire(edit self, peripheral: PeripheralId) -> Event {
  proved require @is_in_step()
  claim @has_made(@schedule.fire(@board, peripheral), result)

  task = @handlers[peripheral] else return :ignored(peripheral)
  if @waiting[task] > 0 { return :missed(peripheral) }
  @make_ready(Start { task, message: 0 }, :handler, @board.peripherals[peripheral].line)
  :fired(peripheral)
}

// Switches to the first ready job if it outranks the running one, and says if that job is new.
fn Reference.reschedule(edit self) -> Event? {
  proved require @is_in_step()
  claim if @schedule.next_to_begin(@board) is some(at) {
    result is some(event) and @has_made(@schedule.begin(at), event)
  } else {
    result is none and @shows(@schedule) and (@running is none) == @schedule.frames.is_empty()
  }

  best = (try @ready.peek()).priority
  proof top_of_heap(self)
  if @running is some(job) and job.priority >= best { return none }
  spec before = self
  next = try @ready.pop(goes_before)
  proof is_an_order(before.ready.items())
  event: Event? = if next.standing is :preempted { none } else { :began(next.start) }
  if event is none {
    @preempted = proof_only(@preempted[..@preempted.size - 1])
    prove @running is none and @schedule.next_to_begin(@board) is none
    prove is_permutation(before.arrivals + before.preempted, @arrivals + @preempted + [next])
    prove @has_waiting(@schedule.waiting)
  } else {
    @waiting[next.start.task] -= 1
    spec first = first_in_line(@board, @schedule.waiting)
    @arrivals = proof_only(@arrivals.without(first))
    prove @schedule.next_to_begin(@board) == first
    prove is_permutation(before.arrivals + before.preempted, @arrivals + @preempted + [next])
    prove @has_waiting(@schedule.waiting.without(first))
    prove is_begun_job(@board, next, Frame { task: next.start.task })
  }

  if replace(edit @running, next) is some(job) {
    @preempted = proof_only(@preempted + [Job { ..job, standing: :preempted }])
    @ready.push(Job { ..job, standing: :preempted }, goes_before)
  }

  event
}

fn Reference.run(edit self, most: Ticks) -> Event {
  proved require @is_in_step() and (@running is none) == @schedule.frames.is_empty()
  claim @has_made(@schedule.advance(@board, most), result)

  edit job = @running else return :idled(most)
  task = job.start.task
  step = @board.tasks[task].steps.get(job.next_step) else {
    @running = none
    return :ended(task)
  }

  match step {
    :work(total) => {
      ticks = min(most, total - job.worked)
      job.worked += ticks
      if job.worked == total { (job.next_step, job.worked) = (job.next_step + 1, 0) }
      :worked(task, ticks)
    }
    :lock(shared) => {
      job.next_step += 1
      job.holds.push(Hold { shared, priority_before: job.priority })
      job.priority = max(job.priority, @ceilings[shared])
      :locked(task, shared)
    }
    :unlock(shared) => {
      job.next_step += 1
      job.unlock(
        shared,
        @ceilings,
        proof_only(@board),
        proof_only(@schedule.frames[@schedule.frames.size - 1].held(@board)),
      )
      :unlocked(task, shared)
    }
    :start(start) => {
      job.next_step += 1
      @start(start)
    }
    :cancel(other) => {
      job.next_step += 1
      @cancel(other)
    }
  }
}
