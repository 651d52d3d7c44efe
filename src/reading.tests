// The proofs start from the board that was read. These tests make a board without the parser,
// write it out, and expect to read the same one back.
import random { Rng }
import ./board { Board, Firing, Inbox, Peripheral, Shared, Start, Step, Task, Trigger }
import ./parse { parse }
import ./samples { add_cancels }

// The ends of a range are as likely as the rest of it.
fn number(edit rng: Rng, low: Int, high: Int = Int.max_value()) -> Int {
  match rng.below(3) {
    0 => low
    1 => high
    else => low + Int(rng.next() % (u64(high - low) + 1))
  }
}

fn any_start(edit rng: Rng, board: Board) -> Start {
  task = rng.below(board.tasks.count(task => task.is_started()))
  bytes = min(Int(board.tasks[task].message_bytes()), 8)
  var start = Start { task, message: if bytes == 0 { 0 } else { rng.next() >> (64 - 8 * bytes) } }
  if board.alarm is not none and rng.chance(0.5) { start.after = u16(number(edit rng, 1, 65_535)) }
  start
}

fn any_steps(edit rng: Rng, board: Board) -> List<Step> {
  var steps: List<Step> = [:work(number(edit rng, 1))]
  for shared in 0..board.shared.size {
    steps.insert(rng.below(steps.size + 1), :start(any_start(edit rng, board)))
    if rng.chance(0.5) {
      at = rng.below(steps.size + 1)
      steps.insert(at, :unlock(shared))
      steps.insert(rng.below(at + 1), :lock(shared))
    }
  }

  steps
}

fn any_task(edit rng: Rng, name: Str, trigger: Trigger) -> Task {
  stack_bytes = u16(number(edit rng, 0, 65_535))
  Task { name, priority: number(edit rng, 0), trigger, stack_bytes, steps: [] }
}

// A valid board, which needn't have a plan. Its started tasks come before its handlers.
fn any_board(edit rng: Rng) -> Board {
  var board = Board {
    lines: number(edit rng, 0, 64),
    levels: number(edit rng, 0, 127),
    ram: number(edit rng, 0, 65_536),
  }

  for n in 0..rng.below(4) {
    board.shared.push(Shared { name: "x_{n}", bytes: u16(number(edit rng, 0, 65_535)) })
  }

  for n in 0..rng.between(1, 3) {
    (limit, message_bytes) = (u16(number(edit rng, 1, 65_535)), u8(number(edit rng, 0, 255)))
    board.tasks.push(any_task(edit rng, "t-{n}", :started(Inbox { limit, message_bytes })))
  }

  for id, line in rng.sample(List.filled_by(board.lines, n => n), min(board.lines, 3)) {
    board.peripherals.push(Peripheral { name: "P{id}", line })
    if board.alarm is none and rng.chance(0.3) {
      board.alarm = id
      board.alarm_stack_bytes = u16(number(edit rng, 0, 65_535))
      continue
    }

    if rng.chance(0.5) { board.tasks.push(any_task(edit rng, "P{id}", :handler(id))) }
    for _ in 0..rng.below(3) {
      var firing = Firing { peripheral: id, first: number(edit rng, 0), period: none }
      if rng.chance(0.5) { firing.period = number(edit rng, 1) }
      board.firings.push(firing)
    }
  }

  for id in 0..board.tasks.size { board.tasks[id].steps = any_steps(edit rng, board) }
  for _ in 0..rng.below(3) { board.boot.push(any_start(edit rng, board)) }
  add_cancels(edit rng, edit board)
  board
}

fn start_text(board: Board, start: Start) -> Text {
  name = board.tasks[start.task].name
  after = if start.after is some(ticks) { " after {ticks}" } else { "" }
  if start.message == 0 { "{name}{after}" } else { "{name} {start.message}{after}" }
}

fn task_text(board: Board, task: Task) -> Text {
  var text = "task {task.name} priority {task.priority}"
  match task.trigger {
    :handler(id) => text.add(" on {board.peripherals[id].name}")
    :started(inbox) => {
      if inbox.limit != 1 { text.add(" limit {inbox.limit}") }
      if inbox.message_bytes != 0 { text.add(" message {inbox.message_bytes}") }
    }
  }

  if task.stack_bytes != 0 { text.add(" stack {task.stack_bytes}") }
  for step in task.steps {
    text.add(match step {
      :work(ticks) => "\n  work {ticks}"
      :lock(id) => "\n  lock {board.shared[id].name}"
      :unlock(id) => "\n\tunlock {board.shared[id].name}"
      :start(start) => "\nstart {start_text(board, start)}"
      :cancel(id) => "\n  cancel {board.tasks[id].name}"
    })
  }

  text
}

fn firing_text(board: Board, firing: Firing) -> Text {
  period = if firing.period is some(ticks) { " every {ticks}" } else { "" }
  "fire {board.peripherals[firing.peripheral].name} at {firing.first}{period}"
}

// The board's file, a line at a time. The kinds of statement are mixed, and each keeps its order.
fn file_lines(edit rng: Rng, board: Board) -> List<Text> {
  var kinds: List<List<Text>> = [
    ["lines {board.lines}"],
    ["levels {board.levels}"],
    board.peripherals.map(peripheral => "peripheral {peripheral.name} line {peripheral.line}"),
    board.shared.map(shared => "shared {shared.name} bytes {shared.bytes}"),
    board.tasks.map(task => task_text(board, task)),
    board.boot.map(start => "boot {start_text(board, start)}"),
    board.firings.map(firing => firing_text(board, firing)),
  ]

  if board.ram != 65_536 { kinds.push(["ram {board.ram}"]) }
  if board.alarm is some(id) {
    stack = if board.alarm_stack_bytes == 0 { "" } else { " stack {board.alarm_stack_bytes}" }
    kinds.push(["alarm {board.peripherals[id].name}{stack}"])
  }

  comments = ["", " ", "#", " # ram 1", "\t## 5 µs # work 1", " # \u{5d0}\u{200f}"]
  var lines = List<Text>()
  while kinds.any(kind => not kind.is_empty()) {
    kinds.retain(kind => not kind.is_empty())
    statement = kinds[rng.below(kinds.size)].remove(0)
    for line in statement.lines() {
      if rng.chance(0.2) { lines.push(comments[rng.below(comments.size)]) }
      lines.push(line + comments[rng.below(comments.size)])
    }
  }

  lines
}

test "any board is read back from its file" (seed: u64) {
  var rng = random.new(seed), text = ""
  board = any_board(edit rng)
  for line in file_lines(edit rng, board) {
    text.add(line + ["\n", "\r\n", "\r\r\n", "\n\u{c}\n"][rng.below(4)])
  }

  expect parse(text) == board
}

// These are the other characters that Unicode says end a line.
const rare_endings = ["\r", "\u{b}", "\u{c}", "\u{85}", "\u{2028}", "\u{2029}"]

test "however a line ends, the file is read as the same board or is refused there" (seed: u64) {
  var rng = random.new(seed)
  board = any_board(edit rng)
  lines = file_lines(edit rng, board)
  at = rng.between(1, lines.size - 1)
  for ending in rare_endings {
    found = parse(lines[..at].join("\n") + ending + lines[at..].join("\n")) catch mistake {
      expect mistake.line_number == at
      continue
    }

    expect found == board
  }
}
