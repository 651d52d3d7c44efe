// Boards for the tests of every module.
import random
import ./board { Board }
import ./image { Image }
import ./parse { parse }
import ./plan { Plan, delayed_tasks }

pub const weather_text: Str = embed "../examples/weather.board"

pub fn weather() -> Board { parse(weather_text) }

pub const robot_text: Str = embed "../examples/robot.board"

pub fn robot() -> Board { parse(robot_text) }

// Reads a board whose statements are separated by "; ".
pub fn board_of(statements: Str) -> Board { parse(statements.replace("; ", "\n")) }

pub fn link(board: Board) -> Image { Image.of(board, Plan.of(board)) }

// The weather station's image, with a mask that's too low to keep `sample` out of `reading`.
pub fn weather_with_wrong_mask() -> Image {
  var image = link(weather())
  image.tables.masks[0] = 1
  image
}

// A board that always has a plan. Priorities often tie, peripherals sit on any line, and the load
// runs from idle to hopeless. Half of them have an alarm, and delays that often end together.
pub fn random_board(seed: u64) -> Board {
  var rng = random.new(seed)
  priorities = if rng.chance(0.2) { 40 } else { rng.between(1, 4) }
  (peripherals, started) = (rng.between(1, 5), rng.between(1, 2 * priorities))
  has_alarm = rng.chance(0.5)
  fewest = peripherals + priorities + Int(has_alarm)
  var lines = List.filled_by(if rng.chance(0.5) { 64 } else { fewest }, n => n)
  rng.shuffle(edit lines)

  var text = "lines {lines.size}; levels {priorities + Int(has_alarm)}"
  if has_alarm {
    text.add("; peripheral rtc line {lines[peripherals]}; alarm rtc")
  }

  for n in 0..3 { text.add("; shared x{n} bytes {n}") }
  sizes = List.filled_by(started, _ => [0, 1, 2, 9][rng.below(4)])
  for n, size in sizes {
    text.add("; task t{n} priority {7 * rng.below(priorities)} limit {rng.between(1, 3)}")
    text.add(" message {size} stack {rng.below(3)}{random_steps(edit rng, sizes, has_alarm)}")
  }

  for n in 0..peripherals {
    text.add("; peripheral p{n} line {lines[n]}")
    text.add("; fire p{n} at {rng.below(10)} every {rng.between(1, 60)}")
    if rng.chance(0.2) { continue }
    text.add("; task h{n} priority {7 * rng.below(priorities)} on p{n}")
    text.add(random_steps(edit rng, sizes, has_alarm))
  }

  for _ in 0..rng.below(4) {
    text.add("; boot {random_start(edit rng, sizes, has_alarm)}")
  }

  var board = board_of(text)
  add_cancels(edit rng, edit board)
  if has_alarm { board.alarm_stack_bytes = u16(rng.below(9)) }
  board
}

// Has some of the tasks that are delayed be cancelled, at any step of any task.
pub fn add_cancels(edit rng: random.Rng, edit board: Board) {
  for id, is_delayed in delayed_tasks(board) {
    while is_delayed and rng.chance(0.4) {
      edit steps = board.tasks[rng.below(board.tasks.size)].steps
      steps.insert(rng.below(steps.size + 1), :cancel(id))
    }
  }
}

fn random_start(edit rng: random.Rng, sizes: [Int], has_alarm: Bool) -> Text {
  task = rng.below(sizes.size)
  longest = [3, 12, 60, 65_535][rng.below(4)]
  after = if has_alarm and rng.chance(0.6) { " after {rng.between(1, longest)}" } else { "" }
  if sizes[task] == 0 { return "t{task}{after}" }
  "t{task} {rng.next() >> (64 - 8 * min(sizes[task], 8))}{after}"
}

fn random_steps(edit rng: random.Rng, sizes: [Int], has_alarm: Bool) -> Text {
  var text = "", held = List<Int>()
  for _ in 0..rng.below(9) {
    shared = rng.below(3)
    match rng.below(4) {
      0 => text.add("; start {random_start(edit rng, sizes, has_alarm)}")
      1 if not held.has(shared) => {
        held.push(shared)
        text.add("; lock x{shared}")
      }
      2 => if not held.is_empty() { text.add("; unlock x{held.remove(rng.below(held.size))}") }
      else => text.add("; work {rng.between(1, 4)}")
    }
  }

  if not text.contains("work") { text.add("; work 1") }
  rng.shuffle(edit held)
  for shared in held { text.add("; unlock x{shared}") }
  text
}

// A board whose tasks hold many locks at once, and unlock them in any order. A more urgent task
// uses less of the data, so that the masks differ.
pub fn locking_board(seed: u64) -> Board {
  var rng = random.new(seed), text = "lines 4; levels 4"
  for n in 0..8 { text.add("; shared x{n} bytes 1") }
  for n in 0..4 {
    text.add("; peripheral p{n} line {n}; fire p{n} at {rng.below(9)} every {rng.between(20, 60)}")
    text.add("; task h{n} priority {n} on p{n} stack {rng.below(3)}; work 1")
    var held = List<Int>()
    for _ in 0..24 >> n {
      shared = rng.below(8 - 2 * n)
      if held.find(shared) is some(at) {
        text.add("; unlock x{held.remove(at)}")
      } else {
        held.push(shared)
        text.add("; lock x{shared}")
      }

      if rng.chance(0.5) { text.add("; work 1") }
    }

    for shared in held { text.add("; unlock x{shared}") }
  }

  board_of(text)
}
