import ./samples { board_of, weather }

test "the weather station's RAM, worked out by hand" {
  layout = Layout.of(weather(), Plan.of(weather()))
  expect weather().tasks.map(task => task_stack_bytes(task)) == [3, 7, 12, 11, 22]
  expect layout.bytes == 91
  expect layout.regions.map(region => (region.purpose, region.address, region.bytes)) == [
    (:stack, 0, 3 + 7 + 12 + 22),
    (:ready(1), 44, 2 + 4),
    (:ready(2), 50, 2 + 1),
    (:inbox(2), 53, 2),
    (:inbox(3), 55, 2),
    (:inbox(4), 57, 2 + 2 * 2),
    (:shared(0), 63, 4),
    (:shared(1), 67, 24),
  ]
}

test "handlers of one priority need just one frame between them" {
  board = board_of("""
    lines 2; levels 1; peripheral p line 0; peripheral q line 1
    task a priority 1 on p; work 1; task b priority 1 on q; work 1
    """)

  expect Layout.of(board, Plan.of(board)).bytes == 3
}
