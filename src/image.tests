import ./samples { board_of, link, random_board, robot, weather }

test "the weather station's tables, worked out by hand" {
  tables = link(weather()).tables
  expect tables.lines == [[0, 9, 3, 0], [1, 2, 1, 0], [2, 7, 7, 0], [4, 4, 2, 0]]
  expect tables.dispatchers == [[1, 3, 44, 0, 4, 0], [4, 4, 50, 0, 1, 0]]
  expect tables.tasks
    == [[11, 0, 1, 53, 0, 1, 0, 0], [18, 0, 0, 55, 0, 2, 0, 0], [26, 0, 0, 57, 0, 2, 0, 2]]

  expect tables.masks == [2, 1]
  expect tables.bytes() == 54
}

test "the robot's tables, worked out by hand" {
  tables = link(robot()).tables
  expect tables.lines == [[0, 7, 4, 0], [1, 8, 3, 0], [2, 2, 1, 0], [3, 4, 2, 0]]
  expect tables.dispatchers == [[2, 1, 17, 0, 1, 0], [3, 4, 20, 0, 3, 0]]
  expect tables.alarm == [33, 0, 3, 0] and tables.delays == [[43, 0], [46, 0], [0, 0]]
  expect tables.bytes() == 4 * 4 + 2 * 6 + 3 * 8 + 4 + 3 * 2
}

test "an image fits in exactly its RAM, and not in a byte less" {
  expect link(Board { ..weather(), ram: 91 }) succeeds
  expect link(Board { ..weather(), ram: 90 }) fails TooLarge.ram(_)
  expect link(Board { ..robot(), ram: 53 }) succeeds
  expect link(Board { ..robot(), ram: 52 }) fails TooLarge.ram(_)
}

test "a task's number has to fit in a byte" {
  var text = "lines 1; levels 1"
  for n in 0..256 { text.add("; task t{n} priority 1; work 1") }
  expect link(board_of(text)).numbers[255] == 255
  expect link(board_of(text + "; task last priority 1; work 1")) fails TooLarge.started_tasks(257)
}

test "the code has to fit in 16-bit addresses" {
  var board = board_of("lines 1; levels 1; task a priority 1; work 1")
  board.tasks[0].steps.grow_to(65_532, :work(1))
  expect link(board).code.size == 65_536
  board.tasks[0].steps.push(:work(1))
  expect link(board) fails TooLarge.code(65_537)
}

test "the alarm's code takes an address" {
  var board = board_of(
    "lines 2; levels 2; peripheral p line 0; alarm p; task a priority 1; work 1; boot a after 1"
  )
  board.tasks[0].steps.grow_to(65_531, :work(1))
  expect link(board).code.size == 65_536
  board.tasks[0].steps.push(:work(1))
  expect link(board) fails TooLarge.code(65_537)
}

fn delays_a_start(board: Board) -> Bool {
  board.boot.any(start => start.after is not none) or board.tasks.any(task => {
    task.steps.any(step => step is :start(start) and start.after is not none)
  })
}

test "a peripheral's line leads to its own handler, or has no row" (seed: u64) {
  board = random_board(seed)
  image = link(board)
  rows = image.tables.lines.map(row => LineRow.decode(row))
  for id, peripheral in board.peripherals {
    targets = rows.filter(row => row.line == peripheral.line).map(row => image.code[row.vector])
    match board.handler_of(id) {
      some(task) => expect targets == [:begin(task)]
      none if board.alarm == id and delays_a_start(board) => expect targets == [:release]
      none => expect targets.is_empty()
    }
  }
}
