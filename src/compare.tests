import ./samples { board_of, link, weather, weather_with_wrong_mask }

fn run(board: Board, image: Image) {
  compare(board, image, 200, (_, _) => {})
}

test "the weather station runs as it does under the reference scheduler" {
  expect run(weather(), link(weather())) succeeds
}

test "a mask that's too low in the tables is caught" {
  expect run(weather(), weather_with_wrong_mask()) fails Divergence { .. }
}

test "two priorities that are merged in the tables are caught" {
  var image = link(weather())
  image.tables.lines[3][1] = image.tables.lines[1][1]
  expect run(weather(), image) fails Divergence { .. }
}

test "the stack is used to its last byte when every level is nested" {
  board = board_of("""
    lines 3; levels 3; shared x bytes 1; shared y bytes 1; boot a
    task a priority 1 stack 5; lock x; lock y; start b 300; unlock y; unlock x; work 1
    task b priority 2 message 2; start c 18446744073709551615; work 1
    task c priority 3 message 11 stack 1; work 1
    """)

  image = link(board)
  var most = 0
  compare(board, image, 10, (_, machine) => { most = machine.most_stack_used() })
  expect most == 10 + 5 + 15 and most == image.layout.stack_top()
}

test "the alarm's bytes are the stack's last when it interrupts the deepest nesting" {
  own = each(0, 6, 65_000)
  board = board_of("""
    lines 3; levels 3; peripheral rtc line 0; alarm rtc stack {own}; shared x bytes 1; boot a
    task a priority 1 stack 5; start b; work 1
    task b priority 2; start a after 1; lock x; work 2; unlock x
    """)

  image = link(board)
  var most = 0
  compare(board, image, 2, (_, machine) => { most = machine.most_stack_used() })
  expect most == 8 + 4 + 3 + own and most == image.layout.stack_top()
}

test "the mask comes down just as far as the locks that are still held allow" {
  board = board_of("""
    lines 4; levels 4; shared x bytes 1; shared y bytes 1; shared z bytes 1; boot a
    task a priority 1; lock z; lock x; unlock z; lock y; unlock x; work 1; unlock y
    task b priority 2; lock x; work 1; unlock x
    task c priority 3; lock y; work 1; unlock y
    task d priority 4; lock z; work 1; unlock z
    """)

  var seen = List<(Int, Int)>()
  compare(board, link(board), 10, (pair, machine) => {
    if pair.controller is :locked(_, _) | :unlocked(_, _) {
      seen.push((machine.controller.mask, machine.stack_used()))
    }
  })

  expect seen == [(4, 4), (4, 5), (2, 4), (3, 5), (3, 4), (1, 3)]
}
