import ./samples { board_of, weather }

test "the weather station's dispatchers skip the peripherals' lines" {
  plan = Plan.of(weather())
  expect plan.levels == [4, 3, 2, 1, 1]
  expect plan.dispatchers == [Dispatcher { level: 1, line: 1 }, Dispatcher { level: 2, line: 4 }]
}

test "a plan needs a level for each priority, and a line for each that has a started task" {
  (lines, levels) = (each(1..5), each(0..5))
  board = board_of("""
    lines {lines}; levels {levels}; peripheral pin line 0
    task a priority 0; work 1; task b priority 0; work 1
    task c priority 9223372036854775807; work 1
    task d priority 5 on pin; work 1
    """)

  if lines >= 3 and levels >= 3 {
    expect Plan.of(board).levels == [1, 1, 3, 2]
  } else {
    expect Plan.of(board) fails Shortage { of_levels, of_lines }
      and of_levels == (levels < 3)
      and of_lines == (lines < 3)
  }
}

test "a board with no tasks needs nothing" {
  plan = Plan.of(board_of("lines 0; levels 0"))
  expect plan.levels.is_empty() and plan.dispatchers.is_empty()
}

test "the alarm takes the level above every task's, but only if a start is delayed" {
  (levels, after) = (each(1..5), each("", " after 1"))
  board = board_of("""
    lines 3; levels {levels}; peripheral rtc line 0; alarm rtc; boot b{after}
    task a priority 9; work 1; task b priority 5; work 1
    """)

  if levels < (if after == "" { 2 } else { 3 }) {
    expect Plan.of(board) fails Shortage { of_levels: true, of_lines: false }
  } else {
    plan = Plan.of(board)
    expect plan.levels == [2, 1] and plan.delayed == [false, after != ""]
    expect plan.alarm_level == if after == "" { none } else { 3 }
  }
}
