// Reads a board file. Everything that the rest of the program assumes of a Board is checked here.
import ./board {
  Board, Delay, Firing, Inbox, Peripheral, PeripheralId, Shared, SharedId, Start, Step, Task,
  TaskId, Trigger, address_space,
}
import ./controller { max_level, max_lines }
import ./plan { delayed_tasks }
import ./statement { Mistake, Statement, statements }
import ./validity {
  are_valid_steps, can_make, cancels_only_the_delayed, held_after, is_valid, is_well_formed,
}

table Keyword | is_step: Bool | form: Str {
  lines       | false         | "lines N"
  levels      | false         | "levels N"
  ram         | false         | "ram BYTES"
  peripheral  | false         | "peripheral NAME line N"
  alarm       | false         | "alarm PERIPHERAL [stack BYTES]"
  shared      | false         | "shared NAME bytes N"
  task        | false         | "task NAME priority N [on PERIPHERAL | [limit N] [message BYTES]] [stack BYTES]"
  boot        | false         | "boot TASK [MESSAGE] [after TICKS]"
  fire        | false         | "fire PERIPHERAL at TICK [every TICKS]"
  work        | true          | "work TICKS"
  lock        | true          | "lock SHARED"
  unlock      | true          | "unlock SHARED"
  start       | true          | "start TASK [MESSAGE] [after TICKS]"
  cancel      | true          | "cancel TASK"
}

// The names of one kind of thing, numbered in the order that they were declared.
type Names { kind: Text, ids: Map<Text, Size> = Map() }
  claim every _, id in @ids { id < @ids.size }

fn Names.declare(edit self, edit line: Statement) -> Text {
  claim if succeeds { @ids.size == old @ids.size + 1 }

  name = line.name()
  if @ids.has(name) { fail line.mistake("{@kind} '{name}' is declared twice") }
  @ids[name] = @ids.size
  name
}

fn Names.look_up(self, edit line: Statement) -> Size {
  claim if succeeds { result < @ids.size }

  name = line.name()
  @ids.get(name) else fail line.mistake("there's no {@kind} named '{name}'")
}

type Parser {
  board: Board = Board { lines: 0, levels: 0, ram: address_space },
  peripherals: Names = Names { kind: "peripheral" },
  shared: Names = Names { kind: "shared data" },
  tasks: Names = Names { kind: "task" },
}
  claim every method {
    if succeeds and (old self).is_sound() { @is_sound() }
  }

// All that has been read so far is valid, and every name stands for something.
spec fn Parser.is_sound(self) -> Bool {
  is_well_formed(@board)
    and @peripherals.ids.size == @board.peripherals.size
    and @shared.ids.size == @board.shared.size
}

// A statement, with the steps that follow it if it's a task.
type Block { keyword: Keyword, head: Statement, body: List<(Keyword, Statement)> = [] }

fn blocks(text: Str) -> List<Block> {
  var found = List<Block>()
  for line in take statements(text) {
    keyword = Keyword.from_name(line.keyword())
      else fail line.mistake("unknown statement '{line.keyword()}'")

    if not keyword.is_step {
      found.push(Block { keyword, head: line })
    } else if edit found.last() is some(last) and last.keyword is :task {
      last.body.push((keyword, line))
    } else {
      fail line.mistake("'{keyword.name}' belongs below a task")
    }
  }

  found
}

// Calls `handle` to read each statement of one kind.
fn read_each(all: [Block], keyword: Keyword, handle: fn(edit Statement) fails Mistake) {
  for block in all {
    if block.keyword != keyword { continue }
    var line = copy block.head
    handle(edit line)
    line.finish(keyword.form)
  }
}

fn setting(all: [Block], keyword: Keyword, high: Int) -> Int? {
  var value: Int? = none
  read_each(all, keyword, (edit line) => {
    if value is not none { fail line.mistake("'{keyword.name}' is given twice") }
    value = line.number(0, high)
  })

  value
}

fn missing(keyword: Keyword) -> Mistake {
  Mistake { line_number: none, message: "'{keyword.form}' is missing" }
}

// Statements may come in any order, so each kind is read after the kinds that it refers to.
pub fn parse(text: Str) -> Board {
  claim if succeeds { is_valid(result) }

  all = blocks(text)
  var parser = Parser {}
  parser.board.lines = setting(all, :lines, max_lines) else fail missing(:lines)
  parser.board.levels = setting(all, :levels, max_level) else fail missing(:levels)
  if setting(all, :ram, address_space) is some(ram) { parser.board.ram = ram }
  parser.add_each(all, :peripheral)
  parser.add_each(all, :alarm)
  parser.add_each(all, :shared)
  parser.add_each(all, :task)
  tasks = all.filter(block => block.keyword is :task)
  for id, block in tasks {
    invariant parser.is_sound()

    parser.add_steps(id, block)
  }

  parser.add_each(all, :boot)
  parser.add_each(all, :fire)
  check_cancels(parser.board, tasks)
  parser.board
}

// What delays a task may come after its `cancel`, so this waits until all has been read.
fn check_cancels(board: Board, tasks: [Block]) {
  claim if succeeds { cancels_only_the_delayed(board) }

  delayed = delayed_tasks(board)
  for id, task in board.tasks {
    for at, step in task.steps {
      if step is :cancel(other) and not delayed[other] {
        (_, line) = tasks[id].body[at]
        fail line.mistake(
          "nothing delays '{board.tasks[other].name}', so there's nothing to cancel"
        )
      }
    }
  }
}

fn Parser.add_each(edit self, all: [Block], keyword: Keyword) {
  read_each(all, keyword, (edit line) => {
    match keyword {
      :peripheral => @add_peripheral(edit line)
      :alarm => @add_alarm(edit line)
      :shared => @add_shared(edit line)
      :task => @add_task(edit line)
      :boot => @add_boot(edit line)
      :fire => @add_firing(edit line)
      else => panic("settings and steps are read in other ways")
    }
  })
}

fn Parser.add_peripheral(edit self, edit line: Statement) {
  name = @peripherals.declare(edit line)
  if @board.lines == 0 { fail line.mistake("the board has no lines") }
  number = line.labeled("line", 0, @board.lines - 1)
  if @board.peripherals.first_where(other => other.line == number) is some(owner) {
    fail line.mistake("line {number} already belongs to '{owner.name}'")
  }

  @board.peripherals.push(Peripheral { name, line: number })
}

fn Parser.add_alarm(edit self, edit line: Statement) {
  // It's read first, so that a handler or a firing can be checked against it.
  require @board.tasks.is_empty() and @board.firings.is_empty()

  if @board.alarm is not none { fail line.mistake("'alarm' is given twice") }
  @board.alarm = @peripherals.look_up(edit line)
  @board.alarm_stack_bytes = own_stack(edit line)
}

fn own_stack(edit line: Statement) -> u16 {
  if line.accept("stack") { u16(line.number(0, u16.max_value())) } else { 0 }
}

// Reads the name of a peripheral that the kernel hasn't been given. `what` is what it's to have.
fn Parser.free_peripheral(self, edit line: Statement, what: Str) -> PeripheralId {
  claim if succeeds { result < @peripherals.ids.size and @board.alarm != result }

  id = @peripherals.look_up(edit line)
  if @board.alarm == id {
    fail line.mistake("'{@board.peripherals[id].name}' is the alarm, so it can't have {what}")
  }

  id
}

fn Parser.add_shared(edit self, edit line: Statement) {
  name = @shared.declare(edit line)
  @board.shared.push(Shared { name, bytes: u16(line.labeled("bytes", 0, u16.max_value())) })
}

fn Parser.add_task(edit self, edit line: Statement) {
  name = @tasks.declare(edit line)
  priority = line.labeled("priority", 0)
  trigger = @trigger(edit line)
  stack_bytes = own_stack(edit line)
  @board.tasks.push(Task { name, priority, trigger, stack_bytes, steps: [] })
}

fn Parser.trigger(self, edit line: Statement) -> Trigger {
  if line.accept("on") {
    peripheral = @free_peripheral(edit line, "a handler")
    if @board.handler_of(peripheral) is some(other) {
      fail line.mistake("'{@board.tasks[other].name}' already handles that peripheral")
    }

    return :handler(peripheral)
  }

  limit = if line.accept("limit") { line.number(1, u16.max_value()) } else { 1 }
  message_bytes = if line.accept("message") { line.number(0, u8.max_value()) } else { 0 }
  :started(Inbox { limit: u16(limit), message_bytes: u8(message_bytes) })
}

fn Parser.add_steps(edit self, task: TaskId, block: Block) {
  @board.tasks[task].steps = @steps(block)
}

fn Parser.add_boot(edit self, edit line: Statement) { @board.boot.push(@start(edit line)) }

fn Parser.add_firing(edit self, edit line: Statement) {
  var firing = Firing {
    peripheral: @free_peripheral(edit line, "a 'fire'"),
    first: line.labeled("at", 0),
    period: none,
  }

  if line.accept("every") { firing.period = line.number(1) }
  @board.firings.push(firing)
}

fn Parser.start(self, edit line: Statement) -> Start {
  claim if succeeds { can_make(@board, result) }

  task = @tasks.look_up(edit line)
  :started(inbox) = @board.tasks[task].trigger
    else fail line.mistake("only its peripheral can start '{@board.tasks[task].name}'")

  if not line.has_more() or line.is_at("after") {
    return Start { task, message: 0, after: @delay(edit line) }
  }

  if inbox.message_bytes == 0 {
    fail line.mistake("'{@board.tasks[task].name}' takes no message")
  }

  largest = u64.max_value() >> (64 - 8 * min(Int(inbox.message_bytes), 8))
  Start { task, message: line.unsigned(0, largest), after: @delay(edit line) }
}

fn Parser.delay(self, edit line: Statement) -> Delay? {
  if not line.accept("after") { return none }
  ticks = line.number(1, u16.max_value())
  if @board.alarm is none {
    fail line.mistake("'after' needs an alarm; add 'alarm PERIPHERAL'")
  }

  u16(ticks)
}

fn Parser.step(self, keyword: Keyword, take line: Statement) -> Step {
  claim if succeeds and result is :lock(id) { id < @shared.ids.size }
  claim if succeeds and result is :start(start) { can_make(@board, start) }

  step: Step = match keyword {
    :work => :work(line.number(1))
    :lock => :lock(@shared.look_up(edit line))
    :unlock => :unlock(@shared.look_up(edit line))
    :start => :start(@start(edit line))
    :cancel => :cancel(@tasks.look_up(edit line))
    else => panic("a task's body holds only steps")
  }

  line.finish(keyword.form)
  step
}

fn Parser.steps(self, task: Block) -> List<Step> {
  claim if succeeds and @is_sound() {
    are_valid_steps(@board, result) and held_after(result).is_empty()
  }

  var steps = List<Step>(), held = List<SharedId>()
  for (keyword, line) in task.body {
    invariant held == held_after(steps)

    step = @step(keyword, line)
    match step {
      :lock(id) => {
        if held.has(id) {
          fail line.mistake("'{@board.shared[id].name}' is already locked")
        }

        held.push(id)
      }
      :unlock(id) => {
        at = held.find_last(id) else fail line.mistake("'{@board.shared[id].name}' isn't locked")
        _ = held.remove(at)
      }
      :work(_) | :start(_) | :cancel(_) => {}
    }

    steps.push(step)
  }

  if held.last() is some(id) {
    fail task.head.mistake("this task never unlocks '{@board.shared[id].name}'")
  }

  // Otherwise tasks could start each other forever, with the clock standing still.
  if not steps.any(step => step is :work(_)) {
    fail task.head.mistake("this task needs a 'work' step, since no code runs in no time")
  }

  steps
}
