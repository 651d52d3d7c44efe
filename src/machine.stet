// The simulated board: a processor, the interrupt controller, and exactly the RAM that was costed.
// It has no scheduler. The whole kernel is `start`, `dispatch` and `raise_mask`, and all that those
// know comes from the bytes of the tables.
import ./board { Board, PeripheralId, Start, Step, TaskId, Tick, Ticks }
import ./controller { Controller, Interrupt, Level }
import ./image { Image }
import ./linkage { is_runnable }
import ./message { load_message }
import ./proofs/lines { has_loaded, is_set_up, loading_sets_up }
import ./queue { Queue }
import ./tables { DispatcherRow, LineRow, TaskRow, line_row_bytes }
import ./world { Event, Input }

pub type Machine {
  board: read Board,
  image: read Image,
  pub readonly controller: Controller,
  ram: List<u8>,
  program_counter: u16 = 0,
  stack_pointer: Size,
  lowest_stack_pointer: Size,
  worked: List<Tick>,  // How far each task is into a `work` step, which stands for its own code.
}

fn load_controller(rows: [[u8; line_row_bytes]]) -> Controller {
  claim has_loaded(result, rows) and result.mask == 0
  claim every line in 0..64 { not result.pending_bit(line) }

  var controller = Controller()
  for done, bytes in rows {
    invariant has_loaded(controller, rows[..done])

    row = LineRow.decode(bytes)
    controller.enable(row.line, row.priority, row.vector)
  }

  controller
}

pub fn Machine.new(board: Board, image: Image) -> Machine {
  claim if is_runnable(board, image) { is_set_up(board, image, result.controller) }

  controller = load_controller(image.tables.lines)
  proof if is_runnable(board, image) { loading_sets_up(board, image, controller) }
  Machine {
    board,
    image,
    controller,
    ram: List.filled(image.layout.bytes, u8(0)),
    stack_pointer: image.layout.stack_top(),
    lowest_stack_pointer: image.layout.stack_top(),
    worked: List<Tick>.filled(board.tasks.size, 0),
  }
}

pub fn Machine.stack_used(self) -> Int { @image.layout.stack_top() - @stack_pointer }
pub fn Machine.most_stack_used(self) -> Int { @image.layout.stack_top() - @lowest_stack_pointer }

pub fn Machine.apply(edit self, input: Input) -> Event {
  claim never uses Queue.push except [Machine.enqueue]
  claim never uses Queue.pop except [Machine.dequeue]
  claim never uses Queue.count except [Machine.enqueue, Machine.dequeue]

  match input {
    :boot(start) => @start(start)
    :fire(peripheral) => @fire(peripheral)
    :run(ticks) => @run(ticks)
  }
}

// The kernel

// Returns the old mask.
fn Machine.raise_mask(edit self, level: Level) -> Level {
  before = @controller.mask
  @controller.mask = max(before, level)
  before
}

fn Machine.start(edit self, start: Start) -> Event {
  claim @controller.mask == old @controller.mask

  number = @image.numbers[start.task] else panic("a handler can't be started")
  task = TaskRow.decode(@image.tables.tasks[number])
  dispatcher = DispatcherRow.decode(@image.tables.dispatchers[task.dispatcher])
  old_mask = @raise_mask(dispatcher.mask)
  is_queued = @enqueue(dispatcher, task, number, start.message)
  @controller.mask = old_mask
  if is_queued { :started(start) } else { :refused(start) }
}

// Jumps to the task that has waited longest.
fn Machine.dispatch(edit self, number: u8) {
  claim @controller.mask == old @controller.mask

  dispatcher = DispatcherRow.decode(@image.tables.dispatchers[number])
  old_mask = @raise_mask(dispatcher.mask)
  @program_counter = @dequeue(dispatcher)
  @controller.mask = old_mask
}

// The next two are the kernel's critical sections. The simulated kernel takes no time, so nothing
// would interrupt them even with no mask. A real one's would be, and so they insist on it.

// Queues the message if there's room, and sets the dispatcher's pending bit.
fn Machine.enqueue(
  edit self,
  dispatcher: DispatcherRow,
  task: TaskRow,
  number: u8,
  message: u64,
) -> Bool {
  require @controller.mask >= dispatcher.mask
  proved require @controller.mask >= dispatcher.mask

  if not task.inbox.push(edit @ram, message) { return false }
  if not dispatcher.ready.push(edit @ram, number) {
    panic("a ready queue has room for all its inboxes")
  }

  @controller.pend(dispatcher.line)
  true
}

// Moves the oldest waiting task's message to the stack, and returns that task's entry. If more are
// waiting it pends the dispatcher again. Looping over them would keep out the handlers of its
// level.
fn Machine.dequeue(edit self, dispatcher: DispatcherRow) -> u16 {
  require @controller.mask >= dispatcher.mask
  proved require @controller.mask >= dispatcher.mask

  turn = dispatcher.ready.pop(edit @ram) else panic("a dispatcher is only pended for a task")
  task = TaskRow.decode(@image.tables.tasks[@ram[turn]])
  slot = task.inbox.pop(edit @ram) else panic("a ready task has a message")
  @grow_stack(task.inbox.slot_bytes)
  @ram.copy_items(slot, @stack_pointer, task.inbox.slot_bytes)
  if dispatcher.ready.count(@ram) > 0 { @controller.pend(dispatcher.line) }
  task.entry
}

// The hardware

fn Machine.fire(edit self, peripheral: PeripheralId) -> Event {
  line = @board.peripherals[peripheral].line
  if not @controller.is_enabled(line) { return :ignored(peripheral) }
  if @controller.is_pending(line) { return :missed(peripheral) }
  @controller.pend(line)
  :fired(peripheral)
}

fn Machine.grow_stack(edit self, bytes: Size) {
  @stack_pointer = Size.of(@stack_pointer - bytes) else panic("the stack outgrew its costed size")
  @lowest_stack_pointer = min(@lowest_stack_pointer, @stack_pointer)
}

fn Machine.push(edit self, byte: u8) {
  @grow_stack(1)
  @ram[@stack_pointer] = byte
}

fn Machine.pop(edit self) -> u8 {
  @stack_pointer += 1
  @ram[@stack_pointer - 1]
}

fn Machine.enter_interrupt(edit self, interrupt: Interrupt) {
  for byte in @program_counter.be_bytes() { @push(byte) }
  @push(u8(@controller.mask))
  @program_counter = @controller.accept(interrupt)
}

fn Machine.leave_interrupt(edit self) {
  @controller.mask = @pop()
  @program_counter = @pop()
  @program_counter |= u16(@pop()) << 8
}

fn Machine.run(edit self, most: Ticks) -> Event {
  loop {
    if @controller.winner() is some(interrupt) { @enter_interrupt(interrupt) }
    match @image.code[@program_counter] {
      :dispatch(number) => @dispatch(number)
      :idle => return :idled(most)
      :begin(task) => return @begin(task)
      :step(task, step) => return @step(task, step, most)
      :end(task) => return @end(task)
    }
  }
}

// The tasks' own code

fn Machine.begin(edit self, task: TaskId) -> Event {
  message = load_message(@ram[@stack_pointer..@stack_pointer + @board.tasks[task].message_bytes()])
  @grow_stack(@board.tasks[task].stack_bytes)
  @program_counter += 1
  :began(Start { task, message })
}

fn Machine.end(edit self, task: TaskId) -> Event {
  @stack_pointer += Int(@board.tasks[task].stack_bytes) + @board.tasks[task].message_bytes()
  @leave_interrupt()
  :ended(task)
}

fn Machine.step(edit self, task: TaskId, step: Step, most: Ticks) -> Event {
  event: Event = match step {
    :work(total) => {
      ticks = min(most, total - @worked[task])
      @worked[task] += ticks
      if @worked[task] < total { return :worked(task, ticks) }
      @worked[task] = 0
      :worked(task, ticks)
    }
    :lock(shared) => {
      old_mask = @raise_mask(@image.tables.masks[shared])
      @push(u8(old_mask))
      :locked(task, shared)
    }
    :unlock(shared) => {
      @controller.mask = @pop()
      :unlocked(task, shared)
    }
    :start(start) => @start(start)
  }

  @program_counter += 1
  event
}
