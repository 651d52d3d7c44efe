// These tests run the real main on a simulated machine, for its arguments, files and exit codes.
// The rules about priorities, locks, delays, cancels and shortages are tested in topics/.
import server/scenarios { CommandResult, run_command, start_command, write_file }
import ./samples { robot_text, weather, weather_text, weather_with_wrong_mask }

pub const weather_plan: Str = embed "../test/weather.plan"
const robot_plan: Str = embed "../test/robot.plan"
pub const weather_run: Str = embed "../test/weather.run"
const readme: Str = embed "../README.md"
const counter_text: Str = embed "../examples/counter.board"

pub fn with_tool(scene: fn()) {
  scenarios.run(
    main,
    autostart: false,
    files: [("weather", weather_text), ("robot", robot_text)],
    scene,
  )
}

test "plan prints the tables and their cost" with scenarios {
  with_tool(() => {
    expect run_command("plan weather") == CommandResult { stdout: weather_plan }
    expect run_command("plan robot") == CommandResult { stdout: robot_plan }
  })
}

test "run draws both schedules, and gives its verdict" with scenarios {
  with_tool(() => {
    expect run_command("run weather") == CommandResult { stdout: weather_run }
    expect run_command("run weather --ticks 0").stdout.ends_with("0 events in 0 ticks.\n")
    expect run_command("run weather --ticks -1").exit_code == 2
  })
}

fn indented(text: Str) -> Text {
  text.lines().map(line => if line.is_empty() { "\n" } else { "    {line}\n" }).join("")
}

test "README.md's first board runs as it shows" with scenarios {
  with_tool(() => {
    command = each("plan examples/counter.board", "run examples/counter.board --ticks 20")
    write_file("examples/counter.board", counter_text)
    outcome = run_command(command)
    expect outcome.exit_code == 0 and readme.contains("\n\n{indented(counter_text)}\n")
    expect readme.contains("tmp/irqplan {command}\n\nIt prints:\n\n{indented(outcome.stdout)}\n")
  })
}

test "a file that's missing or wrong is named" with scenarios {
  with_tool(() => {
    write_file("typo", weather_text.replace("start record", "start recrod"))
    write_file("empty", "")
    for (file, stderr) in [
      ("nothing", "nothing: no such file or folder\n"),
      ("typo", "typo:26: there's no task named 'recrod'\n"),
      ("empty", "empty: 'lines N' is missing\n"),
    ] {
      expect run_command("plan {file}") == CommandResult { exit_code: 2, stderr }
    }
  })
}

test "an extra CR or a form feed at either end of a line is accepted" with scenarios {
  with_tool(() => {
    text = "lines 1\r\r\n\u{c}levels 1\u{c}\ntask a priority 1 limit 2\r\nwork 2\nboot a\nboot a\nboot a\n"
    stdout = """
      The first 4 ticks (# runs, L runs with a lock, - waits)
           controller  reference
           0           0
        a  ####        ####

      Totals
        task  finished  ticks  starts refused  firings missed
        a            1      4               1               0

      Deepest stack: 3 of 3 bytes.
      Same order: the controller and the reference agree on 8 events in 4 ticks.

      """

    write_file("ends", text)
    expect run_command("run ends --ticks 4") == CommandResult { stdout }
  })
}

test "a line break in the middle of a line is refused" with scenarios {
  with_tool(() => {
    text = "lines 2\nlevels 1\n# the serial port\rperipheral uart line 0\n"
    stderr = "stray:3: there's a stray line break (U+000D); lines have to end with LF or CR LF\n"
    write_file("stray", text)
    expect run_command("plan stray") == CommandResult { exit_code: 2, stderr }
  })
}

test "a mistake that quotes the file doesn't send its escape codes to the terminal" with scenarios {
  with_tool(() => {
    write_file("colored", "\u{1b}[8mlines 2\n")
    stderr = "colored:1: unknown statement '\u{fffd}[8mlines'\n"
    expect run_command("plan colored") == CommandResult { exit_code: 2, stderr }
  })
}

test "a reader that goes away ends the tool with 141" with scenarios {
  with_tool(() => {
    process = start_command("plan weather")
    process.close_output()
    expect process.wait_for_exit(1m) == 141
  })
}

// No board file leads to a divergence, so this stands in for a main that has linked a wrong mask.
fn main_with_wrong_mask() -> u8 {
  board = weather() catch _ { panic("the example is a valid board") }
  image = weather_with_wrong_mask() catch _ { panic("the example fits its board") }
  exit_code_of(() => print_run(board, image, Run { trace: false }))
}

test "a divergence is explained, gives no verdict, and exits with 4" with scenarios {
  scenarios.run(main_with_wrong_mask, autostart: false, () => {
    stderr = """
      The order differs at tick 15. That's a bug in irqplan, so don't use these tables.
        controller: sample begins
        reference:  record works 2

      """

    expect run_command("") == CommandResult { exit_code: 4, stderr }
  })
}
