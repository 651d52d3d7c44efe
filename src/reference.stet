// An ordinary software scheduler: preemptive, with fixed priorities, one ready queue and
// priority-ceiling mutexes. It's the yardstick for the tables, so it works from the board's own
// priorities, and must never use the plan, the masks or the controller.
import ./board { Board, PeripheralId, Priority, Start, TaskId, Tick, Ticks }
import ./world { Event, Input }

// Among jobs of one priority, these go in this order.
type Standing = preempted | handler | started

type Job {
  start: Start,
  priority: Priority,
  standing: Standing,
  turn: Int,  // a handler's line, or a start's serial number
  next_step: Size = 0,
  worked: Tick = 0,
  priorities_before_locks: List<Priority> = [],
}

fn goes_before(a: Job, b: Job) -> Bool {
  (-a.priority, Int(a.standing), a.turn) < (-b.priority, Int(b.standing), b.turn)
}

pub type Reference {
  board: read Board,
  ceilings: List<Priority>,  // by shared data
  handlers: List<TaskId?>,   // by peripheral
  waiting: List<Int>,        // by task, its jobs that haven't begun
  ready: Heap<Job> = Heap(),
  running: Job? = none,
  starts: Int = 0,
}

pub fn Reference.new(board: Board) -> Reference {
  var ceilings = List<Priority>.filled(board.shared.size, 0)
  for task in board.tasks {
    for step in task.steps {
      if step is :lock(shared) { ceilings[shared] = max(ceilings[shared], task.priority) }
    }
  }

  handlers = List.filled_by(board.peripherals.size, peripheral => board.handler_of(peripheral))
  Reference { board, ceilings, handlers, waiting: List.filled(board.tasks.size, 0) }
}

pub fn Reference.apply(edit self, input: Input) -> Event {
  match input {
    :boot(start) => @start(start)
    :fire(peripheral) => @fire(peripheral)
    :run(ticks) => @reschedule() else @run(ticks)
  }
}

fn Reference.make_ready(edit self, start: Start, standing: Standing, turn: Int) {
  @waiting[start.task] += 1
  priority = @board.tasks[start.task].priority
  @ready.push(Job { start, priority, standing, turn }, goes_before)
}

fn Reference.start(edit self, start: Start) -> Event {
  :started(inbox) = @board.tasks[start.task].trigger else panic("a handler can't be started")
  if @waiting[start.task] == inbox.limit { return :refused(start) }
  @starts += 1
  @make_ready(start, :started, @starts)
  :started(start)
}

fn Reference.fire(edit self, peripheral: PeripheralId) -> Event {
  task = @handlers[peripheral] else return :ignored(peripheral)
  if @waiting[task] > 0 { return :missed(peripheral) }
  @make_ready(Start { task, message: 0 }, :handler, @board.peripherals[peripheral].line)
  :fired(peripheral)
}

// Switches to the first ready job if it outranks the running one, and says if that job is new.
fn Reference.reschedule(edit self) -> Event? {
  best = (try @ready.peek()).priority
  if @running is some(job) and job.priority >= best { return none }
  next = try @ready.pop(goes_before)
  event: Event? = if next.standing is :preempted { none } else { :began(next.start) }
  if event is not none { @waiting[next.start.task] -= 1 }
  if replace(edit @running, next) is some(job) {
    @ready.push(Job { ..job, standing: :preempted }, goes_before)
  }

  event
}

fn Reference.run(edit self, most: Ticks) -> Event {
  edit job = @running else return :idled(most)
  task = job.start.task
  step = @board.tasks[task].steps.get(job.next_step) else {
    @running = none
    return :ended(task)
  }

  match step {
    :work(total) => {
      ticks = min(most, total - job.worked)
      job.worked += ticks
      if job.worked == total { (job.next_step, job.worked) = (job.next_step + 1, 0) }
      :worked(task, ticks)
    }
    :lock(shared) => {
      job.next_step += 1
      job.priorities_before_locks.push(job.priority)
      job.priority = max(job.priority, @ceilings[shared])
      :locked(task, shared)
    }
    :unlock(shared) => {
      job.next_step += 1
      job.priority = job.priorities_before_locks.pop() else panic("locks nest")
      :unlocked(task, shared)
    }
    :start(start) => {
      job.next_step += 1
      @start(start)
    }
  }
}
