// Links a plan into what goes on the board: the tables, the tasks' code and the layout of RAM.
import ./board { Board, Step, Task, TaskId, address_space }
import ./controller { priority_register }
import ./layout { Layout, Purpose, alarm_slots, ready_slots }
import ./linkage {
  alarms, are_line_rows, has_alarm, has_delay_rows, has_dispatchers, has_tasks, is_dispatcher_line,
  is_linked, has_code, entry_of, number_of,
}
import ./masks { queue_mask, shared_masks }
import ./plan { Plan }
import ./queue { Queue }
import ./tables { AlarmRow, DelayRow, DispatcherRow, LineRow, Tables, TaskRow }
import ./timers { Timers }
import ./validity { has_separate_lines }

// A ready queue has one byte for a task's number.
pub const max_started_tasks = 256

// The simulated processor's instructions. Each takes one address.
pub type Instruction =
  | idle
  | dispatch(u8)
  | release
  | begin(TaskId)
  | step(TaskId, Step)
  | end(TaskId)

pub data Image {
  tables: Tables = Tables {},
  code: List<Instruction> = [:idle],
  layout: Layout,
  numbers: List<u8?> = [],  // For each task, its row in the table of started tasks.
  plan: ProofOnly<Plan>,
}

// Each case has what was needed.
pub type TooLarge = ram(Layout) | started_tasks(Int) | code(Int)

fn check_fit(board: Board, plan: Plan, layout: Layout) {
  if layout.bytes > board.ram { fail TooLarge.ram(layout) }
  started = board.tasks.count(task => task.is_started())
  if started > max_started_tasks { fail TooLarge.started_tasks(started) }
  kernel = 1 + plan.dispatchers.size + Int(plan.alarm_level is not none)
  instructions = kernel + board.tasks.sum(task => task.steps.size + 2)
  if instructions > address_space { fail TooLarge.code(instructions) }
}

pub fn Image.of(board: Board, plan: Plan) -> Image {
  proved require plan.suits(board)
  claim if succeeds { result.layout.bytes <= board.ram }
  claim if succeeds { is_linked(board, plan, result) and result.plan == plan }

  // The flash that's costed has no row to spare. A dispatcher's 10 bytes include its line's row,
  // and so do the alarm's 8.
  spec started = number_of(board, board.tasks.size)
  claim if succeeds {
    result.tables.bytes()
      == 10 * plan.dispatchers.size
        + 8 * started
        + 4 * (board.tasks.size - started)
        + board.shared.size
        + if plan.alarm_level is none { 0 } else { 8 + 2 * started }
  }

  // Whatever else the tables hold, a peripheral's line leads to its own handler or has no row.
  // Only the one that was given as the alarm leads to the kernel, and only if a start is delayed.
  claim if succeeds and has_separate_lines(board) {
    every id, peripheral in board.peripherals {
      every row in result.tables.lines {
        if row[0] == peripheral.line {
          match result.code.get(row.load_le16(2)) {
            some(:begin(task)) => board.tasks.get(task)?.trigger == :handler(id)
            some(:release) => board.alarm == id and plan.alarm_level is not none
            else => false
          }
        }
      }
    }
  }

  // It's only refused for something that the board really lacks.
  claim if fails TooLarge.ram(needed) { needed.is_exact(board, plan) and needed.bytes > board.ram }
  claim if fails TooLarge.started_tasks(needed) { needed == started and needed > 256 }

  claim if fails TooLarge.code(needed) {
    needed == entry_of(board, plan, board.tasks.size) and needed > 65_536
  }

  layout = Layout.of(board, plan)
  check_fit(board, plan, layout)
  addresses = addresses_in(layout)
  var image = Image { layout, plan: proof_only(plan) }
  image.add_dispatchers(board, plan, addresses)
  image.add_alarm(board, plan, addresses)
  image.add_tasks(board, plan, addresses)
  image.tables.lines.sort_by(row => row[0])
  image.tables.masks = shared_masks(board, plan).map(mask => u8(mask))
  image
}

spec fn are_addresses(layout: Layout, addresses: Map<Purpose, Size>) -> Bool {
  every purpose, address in addresses {
    any region in layout.regions { region.purpose == purpose and region.address == address }
  }
}

fn addresses_in(layout: Layout) -> Map<Purpose, Size> {
  claim are_addresses(layout, result)

  Map.of(layout.regions, region => (region.purpose, region.address))
}

fn Image.add_dispatchers(edit self, board: Board, plan: Plan, addresses: Map<Purpose, Size>) {
  proved require @layout.wastes_nothing(board, plan) and are_addresses(@layout, addresses)
  proved require has_dispatchers(board, plan, self, 0)
    and @code.size == 1
    and @tables.lines.is_empty()
  claim has_dispatchers(board, plan, self, plan.dispatchers.size)
    and @code.size == 1 + plan.dispatchers.size
  claim @tables.lines.size == plan.dispatchers.size
    and every at, row in @tables.lines { is_dispatcher_line(plan, at, row) }

  for number, dispatcher in plan.dispatchers {
    invariant has_dispatchers(board, plan, self, number) and @code.size == 1 + number
    invariant @tables.lines.size == number
      and every at, row in @tables.lines { is_dispatcher_line(plan, at, row) }

    (line, level) = (dispatcher.line, dispatcher.level)
    ready = Queue {
      address: u16(addresses[:ready(level)]),
      slots: u16(ready_slots(board, plan, level)),
      slot_bytes: 1,
    }

    priority = priority_register(level, wins_ties: false)
    @tables.lines.push(LineRow { line, priority, vector: u16(@code.size) }.encode())
    mask = queue_mask(board, plan, level)
    @tables.dispatchers.push(DispatcherRow { line, mask, ready }.encode())
    @code.push(:dispatch(u8(number)))
  }
}

fn Image.add_alarm(edit self, board: Board, plan: Plan, addresses: Map<Purpose, Size>) {
  proved require are_addresses(@layout, addresses) and plan.delayed.size == board.tasks.size
  proved require @tables.alarm is none
    and @tables.delays.is_empty()
    and @code.size == 1 + plan.dispatchers.size
  proved require @tables.lines.size == plan.dispatchers.size
    and every at, row in @tables.lines { is_dispatcher_line(plan, at, row) }
  claim has_alarm(board, plan, self) and are_line_rows(board, plan, 0, @tables.lines)
  claim (old @code).is_prefix_of(@code) and @code.size == old @code.size + alarms(plan)

  level = plan.alarm_level else return
  line = board.alarm_line() else panic("a board that delays a start has an alarm")
  priority = priority_register(level, wins_ties: false)
  @tables.lines.push(LineRow { line, priority, vector: u16(@code.size) }.encode())
  @code.push(:release)

  (address, slots) = (u16(addresses[:alarm_timers]), u16(alarm_slots(board, plan)))
  @tables.alarm = AlarmRow { timers: Timers { address, slots, number_bytes: 1 } }.encode()
  for id, task in board.tasks {
    invariant has_delay_rows(board, plan, self, id)

    if task.is_started() {
      own = if plan.delayed[id] { u16(addresses[:task_timers(id)]) } else { 0 }
      @tables.delays.push(DelayRow { address: own }.encode())
    }
  }
}

fn Image.add_tasks(edit self, board: Board, plan: Plan, addresses: Map<Purpose, Size>) {
  proved require @layout.wastes_nothing(board, plan) and are_addresses(@layout, addresses)
  proved require has_tasks(board, plan, self, 0) and are_line_rows(board, plan, 0, @tables.lines)
  claim has_tasks(board, plan, self, board.tasks.size)
  claim are_line_rows(board, plan, board.tasks.size, @tables.lines)
  claim (old @code).is_prefix_of(@code)

  for id, task in board.tasks {
    invariant has_tasks(board, plan, self, id)
    invariant are_line_rows(board, plan, id, @tables.lines)
    invariant (old @code).is_prefix_of(@code)

    (entry, level) = (u16(@code.size), plan.levels[id])
    match task.trigger {
      :handler(peripheral) => {
        // Handlers win ties, so that the order never depends on which lines happen to be spare.
        priority = priority_register(level, wins_ties: true)
        line = board.peripherals[peripheral].line
        @tables.lines.push(LineRow { line, priority, vector: entry }.encode())
        @numbers.push(none)
      }
      :started(limits) => {
        dispatcher = plan.dispatchers.find_where(found => found.level == level)
          else panic("a plan has a dispatcher for every started task")

        address = u16(addresses[:inbox(id)])
        inbox = Queue { address, slots: limits.limit, slot_bytes: limits.message_bytes }
        @numbers.push(u8(@tables.tasks.size))
        @tables.tasks.push(TaskRow { entry, dispatcher: u8(dispatcher), inbox }.encode())
      }
    }

    add_code(edit @code, id, task)
  }
}

fn add_code(edit code: List<Instruction>, id: TaskId, task: Task) {
  claim (old code).is_prefix_of(code) and code.size == old code.size + task.steps.size + 2
  claim has_code(code, old code.size, id, task)

  code.push(:begin(id))
  for step in task.steps { code.push(:step(id, step)) }
  code.push(:end(id))
}
