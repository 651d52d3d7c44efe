// Each story was worked out by hand.
import ./samples { board_of }
import ./world { World }

fn story(tasks: Str) -> Text {
  board = board_of("lines 8; levels 8; peripheral p line 6; peripheral q line 5; {tasks}")
  var world = World(board, 10), reference = Reference(board), events = List<Text>()
  while world.next() is some(input) {
    event = reference.apply(input)
    world.advance(event)
    events.push(event.describe(board))
  }

  events.join(", ")
}

test "a more urgent task preempts at once, and the other resumes before its equals" {
  expect story("""
    task a priority 1; work 3; task b priority 1; work 1; task h priority 2 on p; work 1
    boot a; boot b; fire p at 1
    """)
    == "start a, start b, a begins, a works 1, p fires, h begins, h works 1, h ends, "
      + "a works 2, a ends, b begins, b works 1, b ends, idle 5"
}

test "among equals, handlers go by line, and then starts in order" {
  expect story("""
    task a priority 1; work 1; task g priority 1 on p; work 1; task h priority 1 on q; work 1
    boot a; fire p at 0; fire q at 0
    """)
    == "start a, p fires, q fires, h begins, h works 1, h ends, g begins, g works 1, g ends, "
      + "a begins, a works 1, a ends, idle 7"
}

test "a lock holds back its other users until the unlock" {
  expect story("""
    shared x bytes 1; boot a
    task a priority 1; lock x; start b; work 2; unlock x; work 1
    task b priority 2; lock x; work 1; unlock x
    """)
    == "start a, a begins, a locks x, start b, a works 2, a unlocks x, b begins, b locks x, "
      + "b works 1, b unlocks x, b ends, a works 1, a ends, idle 6"
}

test "an unlock out of order lets in just the tasks that the other locks don't keep out" {
  others = """
    shared x bytes 1; shared y bytes 1; boot a; fire p at 1; fire q at 1
    task g priority 2 on p; lock x; work 1; unlock x
    task h priority 3 on q; lock y; work 1; unlock y
    """

  g_runs = "g begins, g locks x, g works 1, g unlocks x, g ends"
  h_runs = "h begins, h locks y, h works 1, h unlocks y, h ends"
  expect story("task a priority 1; lock x; lock y; work 1; unlock x; work 1; unlock y; {others}")
    == "start a, a begins, a locks x, a locks y, a works 1, p fires, q fires, a unlocks x, "
      + "a works 1, a unlocks y, {h_runs}, {g_runs}, a ends, idle 6"

  expect story("task a priority 1; lock y; lock x; work 1; unlock y; work 1; unlock x; {others}")
    == "start a, a begins, a locks y, a locks x, a works 1, p fires, q fires, a unlocks y, "
      + "{h_runs}, a works 1, a unlocks x, {g_runs}, a ends, idle 6"
}

test "a limit counts the starts that wait, and not the one that's running" {
  expect story("task a priority 1 message 1; start a 3; start a 4; work 10; boot a 1; boot a 2")
    == "start a(1), start a(2): refused, a(1) begins, start a(3), start a(4): refused, a works 10"
}

test "a peripheral is remembered once, and only if it has a handler" {
  expect story("task h priority 1 on p; work 9; fire p at 0 every 4; fire q at 4")
    == "p fires, h begins, h works 4, p fires, q fires: no handler, h works 4, p fires: missed, "
      + "h works 1, h ends, h begins, h works 1"
}

test "a period that runs past the end of time fires once" {
  expect story("fire p at 9 every 9223372036854775807; fire q at 10")
    == "idle 9, p fires: no handler, idle 1"
}

test "starts fall due after the firings and before any task moves, in the order they were made" {
  expect story("""
    alarm q; boot b 1 after 3; boot a; fire p at 3
    task a priority 2; work 1; start b 2 after 2; work 2; start b 3
    task b priority 1 limit 3 message 1; work 3
    """)
    == "start b(1) after 3, start a, a begins, a works 1, start b(2) after 2, a works 2, "
      + "p fires: no handler, b(1) is due, b(2) is due, start b(3), a ends, b(1) begins, "
      + "b works 3, b ends, b(2) begins, b works 3, b ends, b(3) begins, b works 1"
}

test "a delayed start counts against the limit until it begins" {
  expect story("""
    alarm q; task b priority 1 message 1; start b 4 after 5; work 4
    boot b 1 after 2; boot b 2; boot b 3 after 1
    """)
    == "start b(1) after 2, start b(2): refused, start b(3) after 1: refused, idle 2, b(1) is due, "
      + "b(1) begins, start b(4) after 5, b works 4, b ends, idle 1, b(4) is due, b(4) begins, "
      + "start b(4) after 5, b works 3"
}
