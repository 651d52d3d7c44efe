import ./samples { board_of, robot, weather }

test "the weather station's RAM, worked out by hand" {
  layout = Layout.of(weather(), Plan.of(weather()))
  expect weather().tasks.map(task => task_stack_bytes(task)) == [3, 7, 12, 11, 22]
  expect layout.bytes == 91
  expect layout.regions.map(region => (region.purpose, region.address, region.bytes)) == [
    (:stack, 0, 3 + 7 + 12 + 22),
    (:ready(1), 44, 2 + 4),
    (:ready(2), 50, 2 + 1),
    (:inbox(2), 53, 2),
    (:inbox(3), 55, 2),
    (:inbox(4), 57, 2 + 2 * 2),
    (:shared(0), 63, 4),
    (:shared(1), 67, 24),
  ]
}

test "handlers of one priority need just one frame between them" {
  board = board_of("""
    lines 2; levels 1; peripheral p line 0; peripheral q line 1
    task a priority 1 on p; work 1; task b priority 1 on q; work 1
    """)

  expect Layout.of(board, Plan.of(board)).bytes == 3
}

test "the robot's RAM, worked out by hand" {
  layout = Layout.of(robot(), Plan.of(robot()))
  expect layout.regions.map(region => (region.purpose, region.address, region.bytes)) == [
    (:stack, 0, 3 + 4 + 7 + 3),
    (:ready(1), 17, 2 + 1),
    (:ready(2), 20, 2 + 3),
    (:inbox(1), 25, 2),
    (:inbox(2), 27, 2 + 2),
    (:inbox(3), 31, 2),
    (:alarm_timers, 33, 1 + 3 * 3),
    (:task_timers(1), 43, 1 + 2),
    (:task_timers(2), 46, 1 + 2 * 3),
  ]
}

test "delays add just the alarm's frame and stack, its timers, and each task's own" {
  (count, limit, message) = (each(1, 20), each(1, 2, 255, 256, 65_535), each(0, 1, 255))
  (stack, own) = each(("", 0), (" stack 6", 6), (" stack 65535", 65_535))
  var text = "lines 2; levels 2; peripheral rtc line 0; alarm rtc{stack}"
  for n in 0..count {
    text.add("; task t{n} priority 1 limit {limit} message {message}; work 1; start t{n} after 1")
  }

  (delaying, plain) = (board_of(text), board_of(text.replace(" after 1", "")))
  (more, less) = (Layout.of(delaying, Plan.of(delaying)), Layout.of(plain, Plan.of(plain)))
  order = (if count * limit > 255 { 2 } else { 1 }) + 3 * count * limit
  per_task = (if limit > 255 { 2 } else { 1 }) + limit * (message + 2)
  expect more.stack_top() == less.stack_top() + 3 + own
  expect more.bytes == less.bytes + 3 + own + order + count * per_task
}
