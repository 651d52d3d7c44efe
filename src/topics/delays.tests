// Delayed starts and the alarm, on whole boards. src/timers.tests has the lists of timers alone,
// and src/reference.tests has the reference's stories.
import server/scenarios { CommandResult, run_command, write_file }
import ../main { weather_plan, weather_run, with_tool }
import ../run { with_alarm }
import ../samples { weather_text }

const blinking: Str = """
  lines 6
  levels 4
  peripheral rtc line 1
  alarm rtc stack 6
  ram 36
  task blink priority 2
    work 1
    start blink after 6
  task crunch priority 1 stack 4
    work 20
  boot blink after 3
  boot crunch
  """

// When a delayed start runs

test "a trace shows each delayed start, and the pending bit that it sets when it's due" {
  output =
    with_alarm(3, "task a priority 1 message 1; work 1; boot a 1 after 2; boot a 3 after 1", true)
  expect output.starts_with("""
    Trace
      tick  mask  pending   controller                    reference
         0     0  -         start a(1) after 2            start a(1) after 2
         0     0  -         start a(3) after 1: refused   start a(3) after 1: refused
         0     0  -         idle 2                        idle 2
         2     0  0         a(1) is due                   a(1) is due
         2     1  -         a(1) begins                   a(1) begins

    """)
}

test "a delay leaves the board free until it's due, and then takes the alarm's stack"
    with scenarios {
  with_tool(() => {
    (alarm, stack) = each(("alarm rtc", "10 of 13"), ("alarm rtc stack 6", "16 of 19"))
    drawing = """
      The first 30 ticks (# runs, L runs with a lock, - waits)
                controller                      reference
                0         10        20          0         10        20
        blink   ...#......#......#......#.....  ...#......#......#......#.....
        crunch  ###-######-######-#####.......  ###-######-######-#####.......

      Totals
        task    finished  ticks  starts refused  firings missed
        blink          4      4               0               0
        crunch         1     20               0               0

      Deepest stack: {stack} bytes.
      Same order: the controller and the reference agree on 30 events in 30 ticks.

      """

    write_file("blink", blinking.replace("alarm rtc stack 6", alarm))
    expect run_command("run blink --ticks 30") == CommandResult { stdout: drawing }
  })
}

test "no lock holds the alarm back, and starts that are due together keep their order" {
  output = with_alarm(14, """
    shared bus bytes 2
    task boss priority 2; start a after 5; start b 7 after 3; work 1; start c after 2
    lock bus; work 4; start d; work 1; unlock bus
    task d priority 1; work 1
    task c priority 1; work 1
    task b priority 1 message 1; work 1
    task a priority 1; lock bus; work 1; unlock bus
    boot boss
    """)

  expect output == """
    The first 14 ticks (# runs, L runs with a lock, - waits)
            controller      reference
            0         10    0         10
      boss  #LLLLL........  #LLLLL........
      d     .....----#....  .....----#....
      c     ...----#......  ...----#......
      b     ...---#.......  ...---#.......
      a     .....---L.....  .....---L.....

    Totals
      task  finished  ticks  starts refused  firings missed
      boss         1      6               0               0
      d            1      1               0               0
      c            1      1               0               0
      b            1      1               0               0
      a            1      1               0               0

    Deepest stack: 7 of 11 bytes.
    Same order: the controller and the reference agree on 31 events in 14 ticks.

    """
}

test "delayed starts count against the limit, and may overtake each other" {
  output = with_alarm(16, """
    task send priority 1; start beep 1 after 10; start beep 2 after 4; start beep 3 after 1
    start beep 4; work 5; start beep 5; work 1
    task beep priority 2 limit 2 message 1; work 2
    boot send
    """)

  expect output == """
    The first 16 ticks (# runs, L runs with a lock, - waits)
            controller        reference
            0         10      0         10
      send  ####--#--#--....  ####--#--#--....
      beep  ....##.##.##....  ....##.##.##....

    Totals
      task  finished  ticks  starts refused  firings missed
      send         1      6               0               0
      beep         3      6               2               0

    Deepest stack: 7 of 10 bytes.
    Same order: the controller and the reference agree on 23 events in 16 ticks.

    """
}

test "the longest delay is exact while the alarm's count wraps" {
  output = with_alarm(196_606, """
    task slow priority 2; start slow after 65535; work 1
    task quick priority 1; start quick after 1000; work 2
    boot slow after 65535; boot quick
    """)

  expect output.ends_with("""
    Totals
      task   finished  ticks  starts refused  firings missed
      slow          2      3               0               0
      quick       197    394               0               0

    Deepest stack: 3 of 9 bytes.
    Same order: the controller and the reference agree on 1,199 events in 196,606 ticks.

    """)
}

// What the alarm costs

test "an alarm changes nothing on a board with no delayed start" with scenarios {
  with_tool(() => {
    write_file("named", weather_text + each("alarm watchdog\n", "alarm watchdog stack 65535\n"))
    expect run_command("plan named") == CommandResult { stdout: weather_plan }
    expect run_command("run named") == CommandResult { stdout: weather_run }
  })
}

test "the alarm's stack is costed, and can be too much" with scenarios {
  with_tool(() => {
    tables = """
      Tasks
        task    priority  level  stack
        blink          2      2      3
        crunch         1      1      7

      Interrupt lines
        line  peripheral  runs          level  flash
           0  (spare)     dispatcher 0      1  00 02 01 00
           1  rtc         alarm             3  01 06 03 00
           2  (spare)     dispatcher 1      2  02 04 02 00
           3  (spare)     (left alone)
           4  (spare)     (left alone)
           5  (spare)     (left alone)

      Dispatchers
        number  line  queue mask  slots  flash              tasks
             0     0           1      1  00 01 13 00 01 00  crunch
             1     2           3      1  02 03 16 00 01 00  blink

      Started tasks
        number  task    dispatcher  limit  message  flash
             0  blink            1      1        0  04 00 01 19 00 01 00 00
             1  crunch           0      1        0  08 00 00 1b 00 01 00 00

      Alarm
        timers at  slots  flash
               29      1  1d 00 01 00

      Delayed starts
        number  task    timers at  flash
             0  blink          33  21 00
             1  crunch     (none)  00 00

      Masking levels
        none

      RAM
        address  bytes  use
              0     19  stack, for the deepest task of each level
             19      3  ready queue of level 1
             22      3  ready queue of level 2
             25      2  inbox of blink
             27      2  inbox of crunch
             29      4  order of all delayed starts
             33      3  delayed starts of blink

      Memory cost
        RAM:   36 bytes of 36, leaving 0
        Flash: 48 bytes of tables

      """

    write_file("fits", blinking)
    expect run_command("plan fits") == CommandResult { stdout: tables }

    for (text, bytes) in [
      (blinking.replace("ram 36", "ram 35"), 36),
      (blinking.replace("stack 6", "stack 65535"), 65_565),
    ] {
      write_file("small", text)
      outcome = run_command("plan small")
      expect outcome.exit_code == 1 and outcome.stdout == ""
      expect outcome.stderr.contains("the plan needs {bytes} bytes")
    }
  })
}

test "queues and timers take wider counters from 256 slots on" with scenarios {
  with_tool(() => {
    text = """
      lines 4
      levels 2
      peripheral watchdog line 0
      peripheral rtc line 1
      alarm rtc stack 2
      shared unused bytes 3
      task narrow priority 7 limit 255 message 1
        work 1
      task wide priority 7 limit 256 message 1
        work 1
      boot narrow 1 after 1
      boot wide 2 after 1
      """

    stdout = """
      Tasks
        task    priority  level  stack
        narrow         7      1      4
        wide           7      1      4

      Interrupt lines
        line  peripheral  runs          level  flash
           0  watchdog    (left alone)
           1  rtc         alarm             2  01 04 02 00
           2  (spare)     dispatcher 0      1  02 02 01 00
           3  (spare)     (left alone)

      Dispatchers
        number  line  queue mask  slots  flash              tasks
             0     2           2    511  02 02 09 00 ff 01  narrow, wide

      Started tasks
        number  task    dispatcher  limit  message  flash
             0  narrow           0    255        1  03 00 00 0c 02 ff 00 01
             1  wide             0    256        1  06 00 00 0d 03 00 01 01

      Alarm
        timers at  slots  flash
             1044    511  14 04 ff 01

      Delayed starts
        number  task    timers at  flash
             0  narrow       2579  13 0a
             1  wide         3345  11 0d

      Masking levels
        shared data  mask  flash  locked by
        unused          0  00

      RAM
        address  bytes  use
              0      9  stack, for the deepest task of each level
              9    515  ready queue of level 1
            524    257  inbox of narrow
            781    260  inbox of wide
           1041      3  shared unused
           1044   1535  order of all delayed starts
           2579    766  delayed starts of narrow
           3345    770  delayed starts of wide

      Memory cost
        RAM:   4,115 bytes of 65,536, leaving 61,421
        Flash: 39 bytes of tables

      """

    write_file("wide", text)
    expect run_command("plan wide") == CommandResult { stdout }
  })
}

// Boards that are refused

const delaying: Str = """
  lines 4
  levels 2
  peripheral rtc line 0
  alarm rtc
  task a priority 2
    work 1
    start b after 5
  task b priority 1
    work 1
  boot a
  """

test "a shortage of levels names the alarm" with scenarios {
  with_tool(() => {
    write_file("small", delaying)
    stderr = """
      Too few priority levels: the tasks need 3, and the board has 2.
      Each priority needs a level of its own:
        priority 2: a
        priority 1: b
      The alarm (rtc) needs one more above those, for delayed starts.
      Priorities are never merged for you. Make some of them equal, or use a board with more levels.

      """

    expect run_command("plan small") == CommandResult { exit_code: 1, stderr }
  })
}

test "a delay that the alarm can't count is a mistake" with scenarios {
  with_tool(() => {
    write_file("long", delaying.replace("after 5", "after 65536"))
    stderr = "long:7: 'after' needs a number from 1 to 65535, not '65536'\n"
    expect run_command("plan long") == CommandResult { exit_code: 2, stderr }
  })
}

test "an alarm's stack of more than 65535 bytes is a mistake" with scenarios {
  with_tool(() => {
    text = "lines 2\nlevels 2\nperipheral rtc line 0\nalarm rtc stack 65536\n"
    stderr = "deep:4: 'stack' needs a number from 0 to 65535, not '65536'\n"
    write_file("deep", text)
    expect run_command("plan deep") == CommandResult { exit_code: 2, stderr }
  })
}
