// Prints the tables and the memory cost. Rows are decoded from the bytes that the machine runs.
import codec
import ./board { Board }
import ./columns { columns }
import ./controller { Line, level_in_register }
import ./image { Image }
import ./layout { Layout, task_stack_bytes }
import ./linkage { is_runnable }
import ./plan { Plan }
import ./tables { AlarmRow, DelayRow, DispatcherRow, LineRow, TaskRow }

pub fn listing(board: Board, plan: Plan, image: Image) -> Text {
  // No tables are printed but those that the proofs are about.
  proved require is_runnable(board, image)
    and image.plan == plan
    and image.layout.bytes <= board.ram

  ram = image.layout.bytes
  """
    Tasks
    {task_table(board, plan)}
    Interrupt lines
    {line_table(board, image)}
    Dispatchers
    {dispatcher_table(board, image)}
    Started tasks
    {started_table(board, image)}
    {delay_tables(board, image)}Masking levels
    {mask_table(board, image)}
    RAM
    {ram_table(board, image.layout)}
    Memory cost
      RAM:   {ram.with_noun("byte")} of {board.ram.with_commas()}, leaving {(board.ram - ram).with_commas()}
      Flash: {image.tables.bytes().with_noun("byte")} of tables

    """
}

fn hex(row: [u8]) -> Text { row.map(byte => codec.hex([byte])).join(" ") }

fn name_at(board: Board, image: Image, entry: u16) -> Text {
  match image.code[entry] {
    :dispatch(number) => "dispatcher {number}"
    :release => "alarm"
    :begin(task) => board.tasks[task].name
    else => panic("a table only points at the beginning of some code")
  }
}

fn task_table(board: Board, plan: Plan) -> Text {
  var rows = List<List<Text>>()
  for id, task in board.tasks {
    rows.push([task.name, "{task.priority}", "{plan.levels[id]}", "{task_stack_bytes(task)}"])
  }

  columns("task|>priority|>level|>stack", rows)
}

fn line_table(board: Board, image: Image) -> Text {
  rows = List.filled_by(board.lines, line => line_cells(board, image, line))
  columns(">line|peripheral|runs|>level|flash", rows)
}

fn line_cells(board: Board, image: Image, line: Line) -> List<Text> {
  owner = board.peripherals.first_where(peripheral => peripheral.line == line)?.name else "(spare)"
  bytes = image.tables.lines.first_where(row => LineRow.decode(row).line == line)
    else return ["{line}", owner, "(left alone)"]

  row = LineRow.decode(bytes)
  [
    "{line}",
    owner,
    name_at(board, image, row.vector),
    "{level_in_register(row.priority)}",
    hex(bytes),
  ]
}

fn dispatcher_table(board: Board, image: Image) -> Text {
  tasks = image.tables.tasks.map(bytes => TaskRow.decode(bytes))
  var rows = List<List<Text>>()
  for number, bytes in image.tables.dispatchers {
    row = DispatcherRow.decode(bytes)
    own = tasks.filter(task => task.dispatcher == number)
    names = own.map(task => name_at(board, image, task.entry)).join(", ")
    rows.push(["{number}", "{row.line}", "{row.mask}", "{row.ready.slots}", hex(bytes), names])
  }

  columns(">number|>line|>queue mask|>slots|flash|tasks", rows)
}

fn started_table(board: Board, image: Image) -> Text {
  var rows = List<List<Text>>()
  for number, bytes in image.tables.tasks {
    TaskRow { entry, dispatcher, inbox } = TaskRow.decode(bytes)
    name = name_at(board, image, entry)
    rows.push(["{number}", name, "{dispatcher}", "{inbox.slots}", "{inbox.slot_bytes}", hex(bytes)])
  }

  columns(">number|task|>dispatcher|>limit|>message|flash", rows)
}

// These have their own titles, since a board with no delayed start doesn't show them.
fn delay_tables(board: Board, image: Image) -> Text {
  alarm = image.tables.alarm else return ""
  timers = AlarmRow.decode(alarm).timers
  var rows = List<List<Text>>()
  for number, bytes in image.tables.delays {
    task = TaskRow.decode(image.tables.tasks[number])
    address = DelayRow.decode(bytes).timers(task).map(own => "{own.address}") else "(none)"
    rows.push(["{number}", name_at(board, image, task.entry), address, hex(bytes)])
  }

  """
    Alarm
    {columns(">timers at|>slots|flash", [["{timers.address}", "{timers.slots}", hex(alarm)]])}
    Delayed starts
    {columns(">number|task|>timers at|flash", rows)}

    """
}

fn mask_table(board: Board, image: Image) -> Text {
  var users = List.filled(board.shared.size, List<Text>())
  for task in board.tasks {
    for step in task.steps {
      if step is :lock(shared) { users[shared].push_unique(task.name) }
    }
  }

  var rows = List<List<Text>>()
  for id, mask in image.tables.masks {
    rows.push([board.shared[id].name, "{mask}", hex([mask]), users[id].join(", ")])
  }

  columns("shared data|>mask|flash|locked by", rows)
}

pub fn ram_table(board: Board, layout: Layout) -> Text {
  var rows = List<List<Text>>()
  for region in layout.regions {
    purpose: Text = match region.purpose {
      :stack => "stack, for the deepest task of each level"
      :ready(level) => "ready queue of level {level}"
      :inbox(task) => "inbox of {board.tasks[task].name}"
      :shared(id) => "shared {board.shared[id].name}"
      :alarm_timers => "order of all delayed starts"
      :task_timers(task) => "delayed starts of {board.tasks[task].name}"
    }

    rows.push(["{region.address}", "{region.bytes}", purpose])
  }

  columns(">address|>bytes|use", rows)
}
