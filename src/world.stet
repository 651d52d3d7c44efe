// The clock and the peripherals that drive a scheduler, and the events that it answers with.
import ./board { Board, PeripheralId, SharedId, Start, TaskId, Tick, Ticks }
import ./validity { is_valid, is_valid_start }

pub type Input =
  | boot(Start)
  | fire(PeripheralId)
  | run(Ticks)  // Take one step, of at most this many ticks.

// What the proofs assume of an input. `World.next` is proved to give no other.
pub spec fn is_valid_input(board: Board, input: Input) -> Bool {
  match input {
    :boot(start) => is_valid_start(board, start)
    :fire(peripheral) => peripheral < board.peripherals.size and board.alarm != peripheral
    :run(_) => true
  }
}

pub type Event =
  | fired(PeripheralId)
  | missed(PeripheralId)   // Its handler was already waiting, and will run only once.
  | ignored(PeripheralId)  // It has no handler.
  | started(Start)
  | refused(Start)           // The task's limit was reached.
  | due(Start)               // A delayed start has taken its place in line.
  | cancelled(TaskId, Size)  // This many of the task's starts were dropped.
  | began(Start)
  | locked(TaskId, SharedId)
  | unlocked(TaskId, SharedId)
  | worked(TaskId, Ticks)
  | ended(TaskId)
  | idled(Ticks)

// Switching costs are ignored, so only working and idling take time.
pub fn Event.ticks(self) -> Tick {
  if self is :worked(_, ticks) | :idled(ticks) { ticks } else { 0 }
}

pub type World {
  pub readonly board: read Board,
  pub readonly end: Tick,
  pub readonly now: Tick = 0,
  booted: Size = 0,
  upcoming: Heap<(Tick, Size)>,  // when each of the board's firings comes next
}

pub fn World.new(board: Board, end: Tick) -> World {
  claim result.now == 0 and result.end == end

  firsts = List.filled_by(board.firings.size, at => (board.firings[at].first, Size(at)))
  World { board, end, upcoming: Heap.of(firsts, (a, b) => a < b) }
}

// All of a tick's firings come before any task moves at that tick.
pub fn World.next(edit self) -> Input? {
  claim if result is some(input) and is_valid(@board) { is_valid_input(@board, input) }
  claim (result is none) == (@now >= @end) and @now == old @now and @end == old @end

  if @now >= @end { return none }
  if @board.boot.get(@booted) is some(start) {
    @booted += 1
    return :boot(start)
  }

  (tick, at) = @upcoming.peek() else return :run(@end - @now)
  if tick > @now { return :run(min(tick, @end) - @now) }
  firing = @board.firings[at]
  if firing.period is some(period) and period < @end - tick {
    @upcoming.replace_first((tick + period, at), (a, b) => a < b)
  } else {
    @upcoming.pop((a, b) => a < b)
  }

  :fire(firing.peripheral)
}

pub fn World.advance(edit self, event: Event) { @now += event.ticks() }

pub fn Event.describe(self, board: Board) -> Text {
  match self {
    :fired(peripheral) => "{board.peripherals[peripheral].name} fires"
    :missed(peripheral) => "{board.peripherals[peripheral].name} fires: missed"
    :ignored(peripheral) => "{board.peripherals[peripheral].name} fires: no handler"
    :started(start) => "start {with_message(board, start)}{delay_of(start)}"
    :refused(start) => "start {with_message(board, start)}{delay_of(start)}: refused"
    :due(start) => "{with_message(board, start)} is due"
    :cancelled(task, dropped) => "cancel {board.tasks[task].name}: {dropped} dropped"
    :began(start) => "{with_message(board, start)} begins"
    :locked(task, shared) => "{board.tasks[task].name} locks {board.shared[shared].name}"
    :unlocked(task, shared) => "{board.tasks[task].name} unlocks {board.shared[shared].name}"
    :worked(task, ticks) => "{board.tasks[task].name} works {ticks}"
    :ended(task) => "{board.tasks[task].name} ends"
    :idled(ticks) => "idle {ticks}"
  }
}

fn with_message(board: Board, start: Start) -> Text {
  task = board.tasks[start.task]
  if task.message_bytes() == 0 { task.name } else { "{task.name}({start.message})" }
}

fn delay_of(start: Start) -> Text {
  if start.after is some(ticks) { " after {ticks}" } else { "" }
}
