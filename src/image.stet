// Links a plan into what goes on the board: the tables, the tasks' code and the layout of RAM.
import ./board { Board, Step, TaskId, address_space }
import ./controller { priority_register }
import ./layout { Layout, Purpose, ready_slots }
import ./masks { queue_mask, shared_masks }
import ./plan { Plan }
import ./queue { Queue }
import ./tables { DispatcherRow, LineRow, Tables, TaskRow }

// A ready queue has one byte for a task's number.
pub const max_started_tasks = 256

// The simulated processor's instructions. Each takes one address.
pub type Instruction = idle | dispatch(u8) | begin(TaskId) | step(TaskId, Step) | end(TaskId)

pub data Image {
  tables: Tables = Tables {},
  code: List<Instruction> = [:idle],
  layout: Layout,
  numbers: List<u8?> = [],  // For each task, its row in the table of started tasks.
}

// Each case has what was needed.
pub type TooLarge = ram(Layout) | started_tasks(Int) | code(Int)

fn check_fit(board: Board, plan: Plan, layout: Layout) {
  if layout.bytes > board.ram { fail TooLarge.ram(layout) }
  started = board.tasks.count(task => task.is_started())
  if started > max_started_tasks { fail TooLarge.started_tasks(started) }
  instructions = 1 + plan.dispatchers.size + board.tasks.sum(task => task.steps.size + 2)
  if instructions > address_space { fail TooLarge.code(instructions) }
}

pub fn Image.of(board: Board, plan: Plan) -> Image {
  proved require plan.suits(board)
  claim if succeeds { result.layout.bytes <= board.ram }

  layout = Layout.of(board, plan)
  check_fit(board, plan, layout)
  addresses = Map.of(layout.regions, region => (region.purpose, region.address))
  var image = Image { layout }
  image.add_dispatchers(board, plan, addresses)
  image.add_tasks(board, plan, addresses)
  image.tables.lines.sort_by(row => LineRow.decode(row).line)
  image.tables.masks = shared_masks(board, plan).map(mask => u8(mask))
  image
}

fn Image.add_dispatchers(edit self, board: Board, plan: Plan, addresses: Map<Purpose, Size>) {
  for number, dispatcher in plan.dispatchers {
    (line, level) = (dispatcher.line, dispatcher.level)
    ready = Queue {
      address: u16(addresses[:ready(level)]),
      slots: u16(ready_slots(board, plan, level)),
      slot_bytes: 1,
    }

    priority = priority_register(level, wins_ties: false)
    @tables.lines.push(LineRow { line, priority, vector: u16(@code.size) }.encode())
    mask = queue_mask(board, plan, level)
    @tables.dispatchers.push(DispatcherRow { line, mask, ready }.encode())
    @code.push(:dispatch(u8(number)))
  }
}

fn Image.add_tasks(edit self, board: Board, plan: Plan, addresses: Map<Purpose, Size>) {
  for id, task in board.tasks {
    (entry, level) = (u16(@code.size), plan.levels[id])
    match task.trigger {
      :handler(peripheral) => {
        // Handlers win ties, so that the order never depends on which lines happen to be spare.
        priority = priority_register(level, wins_ties: true)
        line = board.peripherals[peripheral].line
        @tables.lines.push(LineRow { line, priority, vector: entry }.encode())
        @numbers.push(none)
      }
      :started(limits) => {
        dispatcher = plan.dispatchers.find_where(found => found.level == level)
          else panic("a plan has a dispatcher for every started task")

        address = u16(addresses[:inbox(id)])
        inbox = Queue { address, slots: limits.limit, slot_bytes: limits.message_bytes }
        @numbers.push(u8(@tables.tasks.size))
        @tables.tasks.push(TaskRow { entry, dispatcher: u8(dispatcher), inbox }.encode())
      }
    }

    @code.push(:begin(id))
    for step in task.steps { @code.push(:step(id, step)) }
    @code.push(:end(id))
  }
}
