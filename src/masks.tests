import ./samples { board_of, weather }

test "shared data is masked at the level of its most urgent user" {
  expect shared_masks(weather(), Plan.of(weather())) == [2, 1]
}

test "data that nobody locks masks nothing" {
  board = board_of("lines 1; levels 1; shared x bytes 1; task a priority 1; work 1")
  expect shared_masks(board, Plan.of(board)) == [0]
}

test "a dispatcher's queues are masked at the level of their most urgent starter" {
  plan = Plan.of(weather())
  expect queue_mask(weather(), plan, 1) == 3 and queue_mask(weather(), plan, 2) == 4
}

test "a start from below masks the dispatcher itself" {
  board =
    board_of("lines 2; levels 2; task a priority 1; start b; work 1; task b priority 2; work 1")
  expect queue_mask(board, Plan.of(board), 2) == 2
}

test "the alarm is a starter of just the tasks that are delayed" {
  board = board_of("""
    lines 4; levels 4; peripheral rtc line 0; alarm rtc; boot c after 1
    task a priority 1; start b; start a after 2; work 1; task b priority 2; work 1
    task c priority 3; work 1
    """)

  expect [1, 2, 3].map(level => queue_mask(board, Plan.of(board), level)) == [4, 2, 4]
}
