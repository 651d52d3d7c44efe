// These tests run the real main on a simulated machine.
import server/scenarios { CommandResult, run_command, start_command, write_file }
import ./samples { link, robot_text, weather, weather_text }

const weather_plan: Str = embed "../test/weather.plan"
const robot_plan: Str = embed "../test/robot.plan"
const weather_run: Str = embed "../test/weather.run"

fn with_tool(scene: fn()) {
  scenarios.run(
    main,
    autostart: false,
    files: [("weather", weather_text), ("robot", robot_text)],
    scene,
  )
}

test "plan prints the tables and their cost" with scenarios {
  with_tool(() => {
    expect run_command("plan weather") == CommandResult { stdout: weather_plan }
    expect run_command("plan robot") == CommandResult { stdout: robot_plan }
  })
}

test "run draws both schedules, and gives its verdict" with scenarios {
  with_tool(() => {
    expect run_command("run weather") == CommandResult { stdout: weather_run }
    expect run_command("run weather --ticks 0").stdout.ends_with("0 events in 0 ticks.\n")
    expect run_command("run weather --ticks -1").exit_code == 2
  })
}

test "an alarm changes nothing on a board with no delayed start" with scenarios {
  with_tool(() => {
    write_file("named", weather_text + "alarm watchdog\n")
    expect run_command("plan named") == CommandResult { stdout: weather_plan }
    expect run_command("run named") == CommandResult { stdout: weather_run }
  })
}

test "shortages of levels and of lines are explained together" with scenarios {
  with_tool(() => {
    write_file("small", weather_text.replace("lines 8", "lines 4").replace("levels 4", "levels 3"))
    stderr = """
      Too few priority levels: the tasks need 4, and the board has 3.
      Each priority needs a level of its own:
        priority 40: tick
        priority 30: request
        priority 20: sample
        priority 10: record, report
      Priorities are never merged for you. Make some of them equal, or use a board with more levels.

      Too few spare lines: the tasks need 2, and the board has 1 spare out of 4.
      Each priority with started tasks needs a line for its dispatcher:
        priority 20: sample
        priority 10: record, report
      Lines that peripherals keep: 0 (timer), 2 (serial), 3 (watchdog).
      Make some of those priorities equal, or use a board with more spare lines.

      """

    expect run_command("plan small") == CommandResult { exit_code: 1, stderr }
  })
}

const delaying: Str = """
  lines 4
  levels 2
  peripheral rtc line 0
  alarm rtc
  task a priority 2
    work 1
    start b after 5
  task b priority 1
    work 1
  boot a
  """

test "a shortage of levels names the alarm" with scenarios {
  with_tool(() => {
    write_file("small", delaying)
    stderr = """
      Too few priority levels: the tasks need 3, and the board has 2.
      Each priority needs a level of its own:
        priority 2: a
        priority 1: b
      The alarm (rtc) needs one more above those, for delayed starts.
      Priorities are never merged for you. Make some of them equal, or use a board with more levels.

      """

    expect run_command("plan small") == CommandResult { exit_code: 1, stderr }
  })
}

test "a delay that the alarm can't count is a mistake" with scenarios {
  with_tool(() => {
    write_file("long", delaying.replace("after 5", "after 65536"))
    stderr = "long:7: 'after' needs a number from 1 to 65535, not '65536'\n"
    expect run_command("plan long") == CommandResult { exit_code: 2, stderr }
  })
}

test "a board with no spare line isn't told to merge its priorities" with scenarios {
  with_tool(() => {
    write_file("full", "lines 1\nlevels 1\nperipheral pin line 0\ntask a priority 1\nwork 1\n")
    stderr = """
      Too few spare lines: the tasks need 1, and the board has 0 spare out of 1.
      Each priority with started tasks needs a line for its dispatcher:
        priority 1: a
      Lines that peripherals keep: 0 (pin).
      Use a board with more spare lines.

      """

    expect run_command("plan full") == CommandResult { exit_code: 1, stderr }
  })
}

test "a shortage of RAM shows where the bytes go" with scenarios {
  with_tool(() => {
    write_file("small", weather_text.replace("ram 160", "ram 90"))
    outcome = run_command("plan small")
    expect outcome.exit_code == 1 and outcome.stdout == ""
    expect outcome.stderr.starts_with(
      "Too little RAM: the plan needs 91 bytes, and the board has 90"
    )
    expect outcome.stderr.contains("24  shared history")
  })
}

test "a file that's missing or wrong is named" with scenarios {
  with_tool(() => {
    write_file("typo", weather_text.replace("start record", "start recrod"))
    write_file("empty", "")
    for (file, stderr) in [
      ("nothing", "nothing: no such file or folder\n"),
      ("typo", "typo:26: there's no task named 'recrod'\n"),
      ("empty", "empty: 'lines N' is missing\n"),
    ] {
      expect run_command("plan {file}") == CommandResult { exit_code: 2, stderr }
    }
  })
}

test "a mistake that quotes the file doesn't send its escape codes to the terminal" with scenarios {
  with_tool(() => {
    write_file("colored", "\u{1b}[8mlines 2\n")
    stderr = "colored:1: unknown statement '\u{fffd}[8mlines'\n"
    expect run_command("plan colored") == CommandResult { exit_code: 2, stderr }
  })
}

test "a reader that goes away ends the tool with 141" with scenarios {
  with_tool(() => {
    process = start_command("plan weather")
    process.close_output()
    expect process.wait_for_exit(1m) == 141
  })
}

// No board file leads to a divergence, so this stands in for a main that has linked a wrong mask.
fn main_with_wrong_mask() -> u8 {
  board = weather() catch _ { panic("the example is a valid board") }
  var image = link(board) catch _ { panic("the example fits its board") }
  image.tables.masks[0] = 1
  exit_code_of(() => print_run(board, image, Run { trace: false }))
}

test "a divergence is explained, gives no verdict, and exits with 4" with scenarios {
  scenarios.run(main_with_wrong_mask, autostart: false, () => {
    stderr = """
      The order differs at tick 15. That's a bug in irqplan, so don't use these tables.
        controller: sample begins
        reference:  record works 2

      """

    expect run_command("") == CommandResult { exit_code: 4, stderr }
  })
}
