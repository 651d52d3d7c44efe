// These tests run the real main on a simulated machine.
import server/scenarios { CommandResult, run_command, start_command, write_file }
import ./samples { link, robot_text, weather, weather_text }

const weather_plan: Str = embed "../test/weather.plan"
const robot_plan: Str = embed "../test/robot.plan"
const weather_run: Str = embed "../test/weather.run"

fn with_tool(scene: fn()) {
  scenarios.run(
    main,
    autostart: false,
    files: [("weather", weather_text), ("robot", robot_text)],
    scene,
  )
}

test "plan prints the tables and their cost" with scenarios {
  with_tool(() => {
    expect run_command("plan weather") == CommandResult { stdout: weather_plan }
    expect run_command("plan robot") == CommandResult { stdout: robot_plan }
  })
}

test "run draws both schedules, and gives its verdict" with scenarios {
  with_tool(() => {
    expect run_command("run weather") == CommandResult { stdout: weather_run }
    expect run_command("run weather --ticks 0").stdout.ends_with("0 events in 0 ticks.\n")
    expect run_command("run weather --ticks -1").exit_code == 2
  })
}

test "an alarm changes nothing on a board with no delayed start" with scenarios {
  with_tool(() => {
    write_file("named", weather_text + each("alarm watchdog\n", "alarm watchdog stack 65535\n"))
    expect run_command("plan named") == CommandResult { stdout: weather_plan }
    expect run_command("run named") == CommandResult { stdout: weather_run }
  })
}

const blinking: Str = """
  lines 6
  levels 4
  peripheral rtc line 1
  alarm rtc stack 6
  ram 36
  task blink priority 2
    work 1
    start blink after 6
  task crunch priority 1 stack 4
    work 20
  boot blink after 3
  boot crunch
  """

test "the alarm's stack is costed, used when a start falls due, and can be too much"
    with scenarios {
  with_tool(() => {
    tables = """
      Tasks
        task    priority  level  stack
        blink          2      2      3
        crunch         1      1      7

      Interrupt lines
        line  peripheral  runs          level  flash
           0  (spare)     dispatcher 0      1  00 02 01 00
           1  rtc         alarm             3  01 06 03 00
           2  (spare)     dispatcher 1      2  02 04 02 00
           3  (spare)     (left alone)
           4  (spare)     (left alone)
           5  (spare)     (left alone)

      Dispatchers
        number  line  queue mask  slots  flash              tasks
             0     0           1      1  00 01 13 00 01 00  crunch
             1     2           3      1  02 03 16 00 01 00  blink

      Started tasks
        number  task    dispatcher  limit  message  flash
             0  blink            1      1        0  04 00 01 19 00 01 00 00
             1  crunch           0      1        0  08 00 00 1b 00 01 00 00

      Alarm
        timers at  slots  flash
               29      1  1d 00 01 00

      Delayed starts
        number  task    timers at  flash
             0  blink          33  21 00
             1  crunch     (none)  00 00

      Masking levels
        none

      RAM
        address  bytes  use
              0     19  stack, for the deepest task of each level
             19      3  ready queue of level 1
             22      3  ready queue of level 2
             25      2  inbox of blink
             27      2  inbox of crunch
             29      4  order of all delayed starts
             33      3  delayed starts of blink

      Memory cost
        RAM:   36 bytes of 36, leaving 0
        Flash: 48 bytes of tables

      """

    drawing = """
      The first 30 ticks (# runs, L runs with a lock, - waits)
                controller                      reference
                0         10        20          0         10        20
        blink   ...#......#......#......#.....  ...#......#......#......#.....
        crunch  ###-######-######-#####.......  ###-######-######-#####.......

      Totals
        task    finished  ticks  starts refused  firings missed
        blink          4      4               0               0
        crunch         1     20               0               0

      Deepest stack: 16 of 19 bytes.
      Same order: the controller and the reference agree on 30 events in 30 ticks.

      """

    write_file("fits", blinking)
    expect run_command("plan fits") == CommandResult { stdout: tables }
    expect run_command("run fits --ticks 30") == CommandResult { stdout: drawing }

    for (text, bytes) in [
      (blinking.replace("ram 36", "ram 35"), 36),
      (blinking.replace("stack 6", "stack 65535"), 65_565),
    ] {
      write_file("small", text)
      outcome = run_command("plan small")
      expect outcome.exit_code == 1 and outcome.stdout == ""
      expect outcome.stderr.contains("the plan needs {bytes} bytes")
    }
  })
}

test "shortages of levels and of lines are explained together" with scenarios {
  with_tool(() => {
    write_file("small", weather_text.replace("lines 8", "lines 4").replace("levels 4", "levels 3"))
    stderr = """
      Too few priority levels: the tasks need 4, and the board has 3.
      Each priority needs a level of its own:
        priority 40: tick
        priority 30: request
        priority 20: sample
        priority 10: record, report
      Priorities are never merged for you. Make some of them equal, or use a board with more levels.

      Too few spare lines: the tasks need 2, and the board has 1 spare out of 4.
      Each priority with started tasks needs a line for its dispatcher:
        priority 20: sample
        priority 10: record, report
      Lines that peripherals keep: 0 (timer), 2 (serial), 3 (watchdog).
      Make some of those priorities equal, or use a board with more spare lines.

      """

    expect run_command("plan small") == CommandResult { exit_code: 1, stderr }
  })
}

const delaying: Str = """
  lines 4
  levels 2
  peripheral rtc line 0
  alarm rtc
  task a priority 2
    work 1
    start b after 5
  task b priority 1
    work 1
  boot a
  """

test "a shortage of levels names the alarm" with scenarios {
  with_tool(() => {
    write_file("small", delaying)
    stderr = """
      Too few priority levels: the tasks need 3, and the board has 2.
      Each priority needs a level of its own:
        priority 2: a
        priority 1: b
      The alarm (rtc) needs one more above those, for delayed starts.
      Priorities are never merged for you. Make some of them equal, or use a board with more levels.

      """

    expect run_command("plan small") == CommandResult { exit_code: 1, stderr }
  })
}

test "a delay that the alarm can't count is a mistake" with scenarios {
  with_tool(() => {
    write_file("long", delaying.replace("after 5", "after 65536"))
    stderr = "long:7: 'after' needs a number from 1 to 65535, not '65536'\n"
    expect run_command("plan long") == CommandResult { exit_code: 2, stderr }
  })
}

test "a board with no spare line isn't told to merge its priorities" with scenarios {
  with_tool(() => {
    write_file("full", "lines 1\nlevels 1\nperipheral pin line 0\ntask a priority 1\nwork 1\n")
    stderr = """
      Too few spare lines: the tasks need 1, and the board has 0 spare out of 1.
      Each priority with started tasks needs a line for its dispatcher:
        priority 1: a
      Lines that peripherals keep: 0 (pin).
      Use a board with more spare lines.

      """

    expect run_command("plan full") == CommandResult { exit_code: 1, stderr }
  })
}

test "a shortage of RAM shows where the bytes go" with scenarios {
  with_tool(() => {
    write_file("small", weather_text.replace("ram 160", "ram 90"))
    outcome = run_command("plan small")
    expect outcome.exit_code == 1 and outcome.stdout == ""
    expect outcome.stderr.starts_with(
      "Too little RAM: the plan needs 91 bytes, and the board has 90"
    )
    expect outcome.stderr.contains("24  shared history")
  })
}

test "a file that's missing or wrong is named" with scenarios {
  with_tool(() => {
    write_file("typo", weather_text.replace("start record", "start recrod"))
    write_file("empty", "")
    for (file, stderr) in [
      ("nothing", "nothing: no such file or folder\n"),
      ("typo", "typo:26: there's no task named 'recrod'\n"),
      ("empty", "empty: 'lines N' is missing\n"),
    ] {
      expect run_command("plan {file}") == CommandResult { exit_code: 2, stderr }
    }
  })
}

test "a mistake that quotes the file doesn't send its escape codes to the terminal" with scenarios {
  with_tool(() => {
    write_file("colored", "\u{1b}[8mlines 2\n")
    stderr = "colored:1: unknown statement '\u{fffd}[8mlines'\n"
    expect run_command("plan colored") == CommandResult { exit_code: 2, stderr }
  })
}

test "locks that overlap cost only the most that are held at once" with scenarios {
  with_tool(() => {
    write_file(
      "logger",
      """
        lines 4
        levels 3
        peripheral adc line 0
        shared raw bytes 2
        shared cooked bytes 2
        shared packet bytes 4
        ram 24
        task sample priority 2 on adc
          lock raw
          work 1
          unlock raw
          lock cooked
          unlock cooked
          lock packet
          unlock packet
        task logger priority 1 stack 2
          lock raw
          lock cooked
          work 2
          unlock raw
          lock packet
          work 2
          unlock cooked
          work 1
          unlock packet
          work 2
        boot logger
        fire adc at 1
        """,
    )

    tables = """
      Tasks
        task    priority  level  stack
        sample         2      2      4
        logger         1      1      7

      Interrupt lines
        line  peripheral  runs          level  flash
           0  adc         sample            2  00 05 02 00
           1  (spare)     dispatcher 0      1  01 02 01 00
           2  (spare)     (left alone)
           3  (spare)     (left alone)

      Dispatchers
        number  line  queue mask  slots  flash              tasks
             0     1           1      1  01 01 0b 00 01 00  logger

      Started tasks
        number  task    dispatcher  limit  message  flash
             0  logger           0      1        0  0b 00 00 0e 00 01 00 00

      Masking levels
        shared data  mask  flash  locked by
        raw             2  02     sample, logger
        cooked          2  02     sample, logger
        packet          2  02     sample, logger

      RAM
        address  bytes  use
              0     11  stack, for the deepest task of each level
             11      3  ready queue of level 1
             14      2  inbox of logger
             16      2  shared raw
             18      2  shared cooked
             20      4  shared packet

      Memory cost
        RAM:   24 bytes of 24, leaving 0
        Flash: 25 bytes of tables

      """

    drawing = """
      The first 10 ticks (# runs, L runs with a lock, - waits)
                controller  reference
                0           0
        sample  .----L....  .----L....
        logger  LLLLL-##..  LLLLL-##..

      Totals
        task    finished  ticks  starts refused  firings missed
        sample         1      1               0               0
        logger         1      7               0               0

      Deepest stack: 9 of 11 bytes.
      Same order: the controller and the reference agree on 25 events in 10 ticks.

      """

    expect run_command("plan logger") == CommandResult { stdout: tables }
    expect run_command("run logger --ticks 10") == CommandResult { stdout: drawing }
  })
}

test "a handler unlocks out of order, and locks the same data again" with scenarios {
  with_tool(() => {
    write_file(
      "again",
      """
        lines 4
        levels 3
        peripheral adc line 0
        shared raw bytes 2
        shared cooked bytes 2
        peripheral timer line 1
        task tick priority 3 on timer stack 1
          work 1
        task sample priority 2 on adc
          lock raw
          lock cooked
          work 1
          unlock raw
          work 2
          lock raw
          work 1
          unlock cooked
          work 1
          unlock raw
          work 1
        fire adc at 0 every 10
        fire timer at 2 every 10
        """,
    )

    stdout = """
      The first 20 ticks (# runs, L runs with a lock, - waits)
                controller            reference
                0         10          0         10
        tick    ..#.........#.......  ..#.........#.......
        sample  LL-LLL#...LL-LLL#...  LL-LLL#...LL-LLL#...

      Totals
        task    finished  ticks  starts refused  firings missed
        tick           2      2               0               0
        sample         2     12               0               0

      Deepest stack: 8 of 9 bytes.
      Same order: the controller and the reference agree on 40 events in 20 ticks.

      """

    expect run_command("run again --ticks 20") == CommandResult { stdout }
  })
}

test "the mask stays up until the second unlock, in either order" with scenarios {
  with_tool(() => {
    (first, second) = each(("raw", "cooked"), ("cooked", "raw"))
    write_file(
      "both",
      """
        lines 4
        levels 3
        peripheral adc line 0
        shared raw bytes 2
        shared cooked bytes 2
        task sample priority 2 on adc
          lock raw
          lock cooked
          work 1
          unlock cooked
          unlock raw
        task logger priority 1
          lock raw
          lock cooked
          work 2
          unlock {first}
          work 1
          unlock {second}
          work 1
        boot logger
        fire adc at 1
        """,
    )

    stdout = """
      Trace
        tick  mask  pending   controller                    reference
           0     0  1         start logger                  start logger
           0     1  -         logger begins                 logger begins
           0     2  -         logger locks raw              logger locks raw
           0     2  -         logger locks cooked           logger locks cooked
           0     2  -         logger works 1                logger works 1
           1     2  0         adc fires                     adc fires
           1     2  0         logger works 1                logger works 1
           2     2  0         logger unlocks {first.pad_end(6)}         logger unlocks {first}
           2     2  0         logger works 1                logger works 1
           3     1  0         logger unlocks {second.pad_end(6)}         logger unlocks {second}
           3     2  -         sample begins                 sample begins
           3     2  -         sample locks raw              sample locks raw
           3     2  -         sample locks cooked           sample locks cooked
           3     2  -         sample works 1                sample works 1
           4     2  -         sample unlocks cooked         sample unlocks cooked
           4     2  -         sample unlocks raw            sample unlocks raw
           4     1  -         sample ends                   sample ends
           4     1  -         logger works 1                logger works 1
           5     0  -         logger ends                   logger ends
           5     0  -         idle 1                        idle 1

      The first 6 ticks (# runs, L runs with a lock, - waits)
                controller  reference
                0           0
        sample  .--L..      .--L..
        logger  LLL-#.      LLL-#.

      Totals
        task    finished  ticks  starts refused  firings missed
        sample         1      1               0               0
        logger         1      4               0               0

      Deepest stack: 8 of 10 bytes.
      Same order: the controller and the reference agree on 20 events in 6 ticks.

      """

    expect run_command("run both --ticks 6 --trace") == CommandResult { stdout }
  })
}

test "mistakes with locks are still reported after an unlock out of order" with scenarios {
  with_tool(() => {
    text = """
      lines 4
      levels 3
      peripheral adc line 0
      shared raw bytes 2
      shared cooked bytes 2
      task logger priority 1
        lock raw
        lock cooked
        work 1
        unlock raw

      """

    for (ending, stderr) in [
      ("unlock raw\nunlock cooked", "wrong:11: 'raw' isn't locked\n"),
      ("", "wrong:6: this task never unlocks 'cooked'\n"),
      ("lock cooked\nunlock cooked", "wrong:11: 'cooked' is already locked\n"),
    ] {
      write_file("wrong", text + ending)
      expect run_command("plan wrong") == CommandResult { exit_code: 2, stderr }
    }
  })
}

test "a reader that goes away ends the tool with 141" with scenarios {
  with_tool(() => {
    process = start_command("plan weather")
    process.close_output()
    expect process.wait_for_exit(1m) == 141
  })
}

// No board file leads to a divergence, so this stands in for a main that has linked a wrong mask.
fn main_with_wrong_mask() -> u8 {
  board = weather() catch _ { panic("the example is a valid board") }
  var image = link(board) catch _ { panic("the example fits its board") }
  image.tables.masks[0] = 1
  exit_code_of(() => print_run(board, image, Run { trace: false }))
}

test "a divergence is explained, gives no verdict, and exits with 4" with scenarios {
  scenarios.run(main_with_wrong_mask, autostart: false, () => {
    stderr = """
      The order differs at tick 15. That's a bug in irqplan, so don't use these tables.
        controller: sample begins
        reference:  record works 2

      """

    expect run_command("") == CommandResult { exit_code: 4, stderr }
  })
}
