// These follow the advice that an explanation gives, to see that it can cure the shortage.
import ./plan { Plan }
import ./samples { board_of, link }

fn shortage_of(board: Board) -> Shortage {
  _ = Plan.of(board) catch shortage { return shortage }
  Shortage { of_levels: false, of_lines: false }
}

fn small_board(lines: Int, levels: Int, more: Str = "") -> Board {
  board_of("""
    lines {lines}; levels {levels}; peripheral pin line 0; task h priority 3 on pin; work 1
    task a priority 2; work 1; task b priority 1; work 1{more}
    """)
}

test "making priorities equal is advised just when it can help" {
  board = if each(false, true) {
    small_board(each(2..=4), each(0..=4), "; peripheral rtc line 1; alarm rtc; boot a after 1")
  } else {
    small_board(each(1..=3), each(0..=3))
  }

  var merged = copy board
  for edit task in merged.tasks { task.priority = 0 }
  (before, after) = (shortage_of(board), shortage_of(merged))
  if before.of_levels {
    expect too_few_levels(board).contains("equal") == not after.of_levels
  }

  if before.of_lines {
    expect too_few_lines(board).contains("equal") == not after.of_lines
  }
}

test "a board that has nothing to lower is still told how to get enough RAM" {
  board = Board { ..small_board(3, 3), ram: each(0..19) }
  expect link(board) fails TooLarge.ram(layout)
    and explain_size(board, :ram(layout)).contains("use a board with more RAM")
  expect link(Board { ..board, ram: 19 }) succeeds
}
