// Explains why a board can't run its tasks.
import ./board { Board, Task, address_space }
import ./image { TooLarge, max_started_tasks }
import ./listing { ram_table }
import ./plan { Shortage, delayed_tasks, priorities, spare_lines, started_tasks }

pub fn explain_shortage(board: Board, shortage: Shortage) -> Text {
  var parts = List<Text>()
  if shortage.of_levels { parts.push(too_few_levels(board)) }
  if shortage.of_lines { parts.push(too_few_lines(board)) }
  parts.join("\n\n")
}

// Even if all the priorities were equal, they'd need one level and one line.
fn advice(available: Int, which: Str, resource: Str) -> Text {
  if available <= 0 { return "Use a board with more {resource}." }
  "Make some of {which} equal, or use a board with more {resource}."
}

fn too_few_levels(board: Board) -> Text {
  var alarm = "", alarm_levels = 0
  if board.alarm is some(id) and delayed_tasks(board).has(true) {
    alarm =
      "\nThe alarm ({board.peripherals[id].name}) needs one more above those, for delayed starts."
    alarm_levels = 1
  }

  """
    Too few priority levels: the tasks need {priorities(board.tasks).size + alarm_levels}, and the board has {board.levels}.
    Each priority needs a level of its own:
    {by_priority(board.tasks)}{alarm}
    Priorities are never merged for you. {advice(board.levels - alarm_levels, "them", "levels")}
    """
}

fn too_few_lines(board: Board) -> Text {
  started = started_tasks(board)
  (needed, spare) = (priorities(started).size, spare_lines(board).size)
  taken = board.peripherals.map(peripheral => "{peripheral.line} ({peripheral.name})")
  """
    Too few spare lines: the tasks need {needed}, and the board has {spare} spare out of {board.lines}.
    Each priority with started tasks needs a line for its dispatcher:
    {by_priority(started)}
    Lines that peripherals keep: {if taken.is_empty() { "none" } else { taken.join(", ") }}.
    {advice(spare, "those priorities", "spare lines")}
    """
}

fn by_priority(tasks: [Task]) -> Text {
  groups = tasks.group_by(task => task.priority)
  priorities(tasks)
    .reversed()
    .map(priority => "  priority {priority}: {groups[priority].map(task => task.name).join(", ")}")
    .join("\n")
}

pub fn explain_size(board: Board, too_large: TooLarge) -> Text {
  match too_large {
    :ram(layout) => "Too little RAM: the plan needs {layout.bytes} bytes, and the board has {board.ram} to spare.\n"
      + ram_table(board, layout)
      + "Lower a limit, or the size of a message, a stack or some shared data.\n"
      + "If that isn't enough, remove a task, or use a board with more RAM."
    :started_tasks(count) => "Too many started tasks: there are {count}, and a queue's one-byte numbers cover {max_started_tasks}."
    :code(count) =>
      "Too much code: the tasks need {count} addresses, and the board has {address_space}."
  }
}
