// Checks the machine's events against the rules themselves. That would catch a mistake that the
// reference scheduler shared.
import ./board { SharedId }
import ./compare { compare }
import ./samples { link, locking_board, random_board }

type Audit {
  waiting: List<Start> = [],  // oldest first
  unfinished: List<TaskId> = [],
  held: List<(TaskId, SharedId)> = [],
  delayed: List<(i128, Start)> = [],  // oldest first, each with the tick at which it's due
}

fn Audit.count(self, task: TaskId?) -> Int { @waiting.count(start => start.task == task) }

fn Audit.is_full(self, board: Board, task: TaskId) -> Bool {
  delayed = @delayed.count(((_, start)) => start.task == task)
  board.tasks[task].trigger is :started(inbox) and @count(task) + delayed >= inbox.limit
}

// A task may wait for a less urgent one only while data is held that it, or a task at least as
// urgent, uses.
fn Audit.may_wait(self, board: Board, waiter: TaskId, runner: TaskId) -> Bool {
  priority = board.tasks[waiter].priority
  priority <= board.tasks[runner].priority or board.tasks.any(user => {
    user.priority >= priority and @held.any(((_, shared)) => user.steps.has(:lock(shared)))
  })
}

fn Audit.begin(edit self, board: Board, start: Start) {
  task = board.tasks[start.task]
  expect @unfinished.all(other => board.tasks[other].priority < task.priority)
  expect @waiting.all(other => board.tasks[other.task].priority <= task.priority)
  oldest = @waiting.find_where(other => {
    peer = board.tasks[other.task]
    other.task == start.task
      or task.is_started() and peer.is_started() and peer.priority == task.priority
  })

  expect oldest is some(at) and @waiting.remove(at) == start
  @unfinished.push(start.task)
}

fn Audit.add(edit self, board: Board, tick: i128, event: Event) {
  // No task moves while a start is due, and no stretch of time goes past one.
  if event is not :fired(_) | :missed(_) | :ignored(_) | :due(_) {
    expect @delayed.all(((due, _)) => due >= tick + max(event.ticks(), 1))
  }

  match event {
    :fired(peripheral) => {
      task = board.handler_of(peripheral) else panic("a peripheral with no handler interrupted")
      expect @count(task) == 0
      @waiting.push(Start { task, message: 0 })
    }
    :missed(peripheral) => expect @count(board.handler_of(peripheral)) == 1
    :ignored(peripheral) => expect board.handler_of(peripheral) is none
    :started(start) => {
      expect not @is_full(board, start.task)
      match start.after {
        some(ticks) => @delayed.push((tick + ticks, Start { ..start, after: none }))
        none => @waiting.push(start)
      }
    }
    :due(start) => {
      oldest = @delayed.find_where(((due, _)) => due == tick)
      expect oldest is some(at) and @delayed.remove(at).1 == start
      @waiting.push(start)
    }
    :cancelled(task, dropped) => {
      expect dropped == @count(task) + @delayed.count(((_, start)) => start.task == task)
      @waiting.retain(start => start.task != task)
      @delayed.retain(((_, start)) => start.task != task)
    }
    :refused(start) => expect @is_full(board, start.task)
    :began(start) => @begin(board, start)
    :locked(task, shared) => {
      expect @held.all(((_, other)) => other != shared)
      @held.push((task, shared))
    }
    :unlocked(task, shared) => {
      expect @unfinished.last() == task and @held.has((task, shared))
      @held.retain(((_, other)) => other != shared)
    }
    :worked(task, _) => {
      expect @unfinished.last() == task
      expect @waiting.all(start => @may_wait(board, start.task, task))
    }
    :ended(task) => expect @unfinished.pop() == task
    :idled(_) => expect @waiting.is_empty() and @unfinished.is_empty()
  }
}

// The stack that's in use once this event has been added, or while it happens if it's the alarm's.
fn Audit.stack_depth(self, board: Board, event: Event) -> Int {
  tasks =
    @unfinished.sum(id => 3 + Int(board.tasks[id].message_bytes()) + board.tasks[id].stack_bytes)
  alarm = if event is :due(_) { 3 + Int(board.alarm_stack_bytes) } else { 0 }
  tasks + @held.size + alarm
}

fn audit_run(board: Board, ticks: Tick) {
  var audit = Audit {}, deepest = 0
  compare(board, link(board), ticks, (pair, machine) => {
    audit.add(board, pair.tick, pair.controller)
    deepest = max(deepest, audit.stack_depth(board, pair.controller))
    expect machine.most_stack_used() == deepest
    if audit.unfinished.is_empty() {
      expect machine.stack_used() == 0 and machine.controller.mask == 0
    }
  })
}

test "any board runs in the reference's order, in its costed RAM, and by the rules" (seed: u64) {
  audit_run(random_board(seed), 300)
}

test "it does so too with many locks held, and unlocked in any order" (seed: u64) {
  audit_run(locking_board(seed), 200)
}

test "it does so too while the alarm's count wraps, even at the end of time" (seed: u64) {
  from = each(65_536 - 100, Int.max_value() - 200)
  var board = random_board(seed)

  // The board idles until then. Its boots become steps, as a `cancel` may rely on their delays.
  while board.boot.pop() is some(start) { board.tasks[0].steps.push(:start(start)) }
  for edit firing in board.firings { firing.first += from }
  audit_run(board, from + 200)
}
