// How the command explains a shortage. src/shortage.tests checks that its advice can work, and
// src/plan.tests and src/image.tests have the exact limits.
import server/scenarios { CommandResult, run_command, write_file }
import ../main { with_tool }
import ../samples { weather_text }

test "shortages of levels and of lines are explained together" with scenarios {
  with_tool(() => {
    write_file("small", weather_text.replace("lines 8", "lines 4").replace("levels 4", "levels 3"))
    stderr = """
      Too few priority levels: the tasks need 4, and the board has 3.
      Each priority needs a level of its own:
        priority 40: tick
        priority 30: request
        priority 20: sample
        priority 10: record, report
      Priorities are never merged for you. Make some of them equal, or use a board with more levels.

      Too few spare lines: the tasks need 2, and the board has 1 spare out of 4.
      Each priority with started tasks needs a line for its dispatcher:
        priority 20: sample
        priority 10: record, report
      Lines that peripherals keep: 0 (timer), 2 (serial), 3 (watchdog).
      Make some of those priorities equal, or use a board with more spare lines.

      """

    expect run_command("plan small") == CommandResult { exit_code: 1, stderr }
  })
}

test "a peripheral with no handler keeps its line, even in a shortage" with scenarios {
  with_tool(() => {
    text = """
      lines 2
      levels 2
      peripheral watchdog line 0
      task a priority 2
        work 1
      task b priority 1
        work 1
      """

    stderr = """
      Too few spare lines: the tasks need 2, and the board has 1 spare out of 2.
      Each priority with started tasks needs a line for its dispatcher:
        priority 2: a
        priority 1: b
      Lines that peripherals keep: 0 (watchdog).
      Make some of those priorities equal, or use a board with more spare lines.

      """

    write_file("short", text)
    expect run_command("plan short") == CommandResult { exit_code: 1, stderr }
  })
}

test "a board with no spare line isn't told to merge its priorities" with scenarios {
  with_tool(() => {
    write_file("full", "lines 1\nlevels 1\nperipheral pin line 0\ntask a priority 1\nwork 1\n")
    stderr = """
      Too few spare lines: the tasks need 1, and the board has 0 spare out of 1.
      Each priority with started tasks needs a line for its dispatcher:
        priority 1: a
      Lines that peripherals keep: 0 (pin).
      Use a board with more spare lines.

      """

    expect run_command("plan full") == CommandResult { exit_code: 1, stderr }
  })
}

test "a shortage of RAM shows where the bytes go" with scenarios {
  with_tool(() => {
    write_file("small", weather_text.replace("ram 160", "ram 90"))
    outcome = run_command("plan small")
    expect outcome.exit_code == 1 and outcome.stdout == ""
    expect outcome.stderr.starts_with(
      "Too little RAM: the plan needs 91 bytes, and the board has 90"
    )
    expect outcome.stderr.contains("24  shared history")
  })
}
