// Cancels, on whole boards.
import server/scenarios { CommandResult, run_command, write_file }
import ../main { with_tool }
import ../run { report, rows_named, with_alarm }
import ../samples { board_of, link, robot_text }

// What a cancel drops

test "a cancelled start frees its slot, splits nothing and takes no stack" {
  output = with_alarm(
    9,
    """
      task a priority 1; cancel b; start b after 2; start b after 3; cancel b; start b after 9; work 5
      task b priority 1 limit 2; work 1; boot a
      """,
    true,
  )

  expect output.contains("""
         0     1  -         cancel b: 0 dropped           cancel b: 0 dropped
         0     1  -         start b after 2               start b after 2
         0     1  -         start b after 3               start b after 3
         0     1  -         cancel b: 2 dropped           cancel b: 2 dropped
         0     1  -         start b after 9               start b after 9
         0     1  -         a works 5                     a works 5
         5     0  -         a ends                        a ends
         5     0  -         idle 4                        idle 4
    """)

  expect output.contains("Deepest stack: 3 of 6 bytes.")
}

test "a timeout that's cancelled as it falls due never runs, and leaves nothing pending" {
  statements = """
    task ask priority 2; start timeout after 5; work 5; cancel timeout
    task timeout priority 1; work 1
    boot ask
    """

  expect with_alarm(12, statements, traces: true) == """
    Trace
      tick  mask  pending   controller                    reference
         0     0  2         start ask                     start ask
         0     2  -         ask begins                    ask begins
         0     2  -         start timeout after 5         start timeout after 5
         0     2  -         ask works 5                   ask works 5
         5     2  0         timeout is due                timeout is due
         5     2  -         cancel timeout: 1 dropped     cancel timeout: 1 dropped
         5     0  -         ask ends                      ask ends
         5     0  -         idle 7                        idle 7

    The first 12 ticks (# runs, L runs with a lock, - waits)
               controller    reference
               0         10  0         10
      ask      #####.......  #####.......
      timeout  ............  ............

    Totals
      task     finished  ticks  starts refused  firings missed  starts cancelled
      ask             1      5               0               0                 0
      timeout         0      0               0               0                 1

    Deepest stack: 6 of 9 bytes.
    Same order: the controller and the reference agree on 8 events in 12 ticks.

    """
}

test "a cancel frees the slots of plain, due and delayed starts, and leaves the others in order" {
  statements = """
    task boss priority 2; start log 1; start beep 2 after 1; work 2
    start log 3; start beep 4; start beep 5 after 9; start log 6; cancel beep
    start beep 7; start beep 8 after 1; start beep 9; work 1
    task log priority 1 limit 3 message 1; work 1
    task beep priority 1 limit 3 message 1; work 1
    boot boss
    """

  expect with_alarm(14, statements, traces: true) == """
    Trace
      tick  mask  pending   controller                    reference
         0     0  2         start boss                    start boss
         0     2  -         boss begins                   boss begins
         0     2  0         start log(1)                  start log(1)
         0     2  0         start beep(2) after 1         start beep(2) after 1
         0     2  0         boss works 1                  boss works 1
         1     2  0         beep(2) is due                beep(2) is due
         1     2  0         boss works 1                  boss works 1
         2     2  0         start log(3)                  start log(3)
         2     2  0         start beep(4)                 start beep(4)
         2     2  0         start beep(5) after 9         start beep(5) after 9
         2     2  0         start log(6)                  start log(6)
         2     2  0         cancel beep: 3 dropped        cancel beep: 3 dropped
         2     2  0         start beep(7)                 start beep(7)
         2     2  0         start beep(8) after 1         start beep(8) after 1
         2     2  0         start beep(9)                 start beep(9)
         2     2  0         boss works 1                  boss works 1
         3     2  0         beep(8) is due                beep(8) is due
         3     0  0         boss ends                     boss ends
         3     1  0         log(1) begins                 log(1) begins
         3     1  0         log works 1                   log works 1
         4     0  0         log ends                      log ends
         4     1  0         log(3) begins                 log(3) begins
         4     1  0         log works 1                   log works 1
         5     0  0         log ends                      log ends
         5     1  0         log(6) begins                 log(6) begins
         5     1  0         log works 1                   log works 1
         6     0  0         log ends                      log ends
         6     1  0         beep(7) begins                beep(7) begins
         6     1  0         beep works 1                  beep works 1
         7     0  0         beep ends                     beep ends
         7     1  0         beep(9) begins                beep(9) begins
         7     1  0         beep works 1                  beep works 1
         8     0  0         beep ends                     beep ends
         8     1  -         beep(8) begins                beep(8) begins
         8     1  -         beep works 1                  beep works 1
         9     0  -         beep ends                     beep ends
         9     0  -         idle 5                        idle 5

    The first 14 ticks (# runs, L runs with a lock, - waits)
            controller      reference
            0         10    0         10
      boss  ###...........  ###...........
      log   ---###........  ---###........
      beep  .-----###.....  .-----###.....

    Totals
      task  finished  ticks  starts refused  firings missed  starts cancelled
      boss         1      3               0               0                 0
      log          3      3               0               0                 0
      beep         3      3               0               0                 3

    Deepest stack: 6 of 10 bytes.
    Same order: the controller and the reference agree on 37 events in 14 ticks.

    """
}

test "a cancel drops the starts behind a run that has begun, whether it's preempted or running" {
  output = with_alarm(8, """
    task a priority 1 limit 2; start a; start b; work 1; start a; start a after 9; cancel a; work 1
    task b priority 2; cancel a; work 2
    boot a
    """)

  expect rows_named(output, "a").map(words => words[1..].join(" "))
    == ["--##.... --##....", "1 2 0 0 3"]
}

test "cancelling a task that nothing delays is a mistake" with scenarios {
  with_tool(() => {
    text = """
      lines 2
      levels 2
      peripheral rtc line 0
      alarm rtc
      task a priority 1
        start a
        cancel a
        work 1
      """

    stderr = "plain:7: nothing delays 'a', so there's nothing to cancel\n"
    write_file("plain", text)
    expect run_command("plan plain") == CommandResult { exit_code: 2, stderr }
  })
}

// Debouncing

test "a button is debounced, even if it bounces just as the start falls due" {
  output = with_alarm(40, """
    peripheral button line 0
    task press priority 2 on button; cancel settle; start settle after 5; work 1
    task settle priority 1 limit 2; work 2
    fire button at 1; fire button at 3; fire button at 6; fire button at 20; fire button at 25
    """)

  expect output == """
    The first 40 ticks (# runs, L runs with a lock, - waits)
              controller                                reference
              0         10        20        30          0         10        20        30
      press   .#.#..#.............#....#..............  .#.#..#.............#....#..............
      settle  ...........##.................##........  ...........##.................##........

    Totals
      task    finished  ticks  starts refused  firings missed  starts cancelled
      press          5      5               0               0                 0
      settle         2      4               0               0                 3

    Deepest stack: 3 of 9 bytes.
    Same order: the controller and the reference agree on 47 events in 40 ticks.

    """
}

test "a bounce at the very tick that the wait ends begins it again" {
  board = board_of(robot_text.replace("fire button at 3\n", ""))
  expect report(board, link(board), 24, false) == """
    The first 24 ticks (# runs, L runs with a lock, - waits)
              controller                reference
              0         10        20    0         10        20
      press   .#....#.................  .#....#.................
      settle  ...........#............  ...........#............
      beep    ..............##..##....  ..............##..##....
      drive   #-####-####-##--##--####  #-####-####-##--##--####

    Totals
      task    finished  ticks  starts refused  firings missed  starts cancelled
      press          2      2               0               0                 0
      settle         1      1               0               0                 1
      beep           2      4               0               0                 0
      drive          1     17               0               0                 0

    Deepest stack: 11 of 17 bytes.
    Same order: the controller and the reference agree on 38 events in 24 ticks.

    """
}

// Stopping a task that repeats itself

const polling: Str =
  "peripheral button line 0; boot poll; task poll priority 1; work 1; start poll after 10"

test "a handler of its own priority stops a task that repeats itself, even as it falls due" {
  stop = "task stop priority 1 on button; cancel poll; work 1"
  expect with_alarm(30, "{polling}; {stop}; fire button at 11") == """
    The first 30 ticks (# runs, L runs with a lock, - waits)
            controller                      reference
            0         10        20          0         10        20
      poll  #.............................  #.............................
      stop  ...........#..................  ...........#..................

    Totals
      task  finished  ticks  starts refused  firings missed  starts cancelled
      poll         1      1               0               0                 1
      stop         1      1               0               0                 0

    Deepest stack: 3 of 6 bytes.
    Same order: the controller and the reference agree on 13 events in 30 ticks.

    """
}

test "a run that has begun isn't cancelled, and the start that it makes afterward stands" {
  stop = "task stop priority 2 on button; cancel poll; work 1"
  expect with_alarm(30, "{polling}; {stop}; fire button at 12") == """
    The first 30 ticks (# runs, L runs with a lock, - waits)
            controller                      reference
            0         10        20          0         10        20
      poll  #..........#-..........#......  #..........#-..........#......
      stop  ............#.................  ............#.................

    Totals
      task  finished  ticks  starts refused  firings missed  starts cancelled
      poll         3      3               0               0                 0
      stop         1      1               0               0                 0

    Deepest stack: 6 of 9 bytes.
    Same order: the controller and the reference agree on 23 events in 30 ticks.

    """
}

test "a cancel from its own priority stops a task that repeats itself, whenever it comes" {
  stop = each(
    "task stop priority 1 on button",
    "task press priority 2 on button; start stop; work 1; task stop priority 1",
  )

  tick = each(0..=24)
  output = with_alarm(40, "{polling}; {stop}; cancel poll; work 1; fire button at {tick}")
  (poll_marks, stop_marks) = (rows_named(output, "poll")[0][1], rows_named(output, "stop")[0][1])
  expect stop_marks.find('#') is some(at) and poll_marks[at..] == ".".repeat(40 - at)
}
