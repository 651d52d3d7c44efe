// The simulated board: a processor, the interrupt controller, and exactly the RAM that was costed.
// It has no scheduler. The whole kernel is `start`, `cancel`, `dispatch`, `release` and their
// helpers, and all that those know comes from the bytes of the tables.
part proofs/machine

import ./alarm { Alarm }
import ./board { Board, Delay, PeripheralId, Start, Step, TaskId, Tick, Ticks }
import ./controller { Controller, Interrupt, Level }
import ./image { Image, Instruction }
import ./linkage { entry_of, is_runnable, number_of }
import ./locks {
  byte_for, can_remove, is_removed, lock_byte, lock_is_added, lock_is_found, lock_is_removed,
  mask_is_the_highest, remove_lock,
}
import ./message { fits_below_limit, load_message }
import ./proofs/delayed {
  alarm_has_room, alarm_timers_of, changes_only_timers, finds_alarm_timers, finds_timers,
  first_is_its_own_first, has_timers, keeps_timers, masks_the_alarm, no_timer_is_set,
  other_timer_lists_are_kept, queues_have_no_timer, all_queues_are_kept, stack_leaves_timers,
  timer_is_set, timers_of, all_timer_lists_are_kept, turns_are_dropped,
}
import ./proofs/lines {
  dispatcher_of, has_loaded, has_pending, is_set_up, is_started, task_level, line_of,
  lines_are_separate, loading_sets_up, vector_of, winner_is_first_in_line,
}
import ./proofs/stack {
  bytes_in_use, frame_is_pushed, holds_frames, mask_stands_for_locks, masks_of, own_bytes,
  return_uses_its_bytes, returns_to, stack_has_room, uses_its_bytes,
}
import ./proofs/waiting {
  differ_only_for, has_numbers_if_any_wait, has_queues, joins_at_the_back, leaves_altogether,
  leaves_from_the_front, looks_up, numbers_are_dropped, other_queues_are_kept, queues_start_empty,
  ready_has_room, rows_of, stack_end, stack_leaves_queues,
}
import ./queue { Queue, one_queue_is_kept }
import ./ram { same_outside }
import ./schedule {
  Delayed, Frame, Move, Schedule, are_within_limits, cancel_leaves_the_others, count_of,
  delayed_for, first_in_line, release_stays_sound, start_stays_sound, stays_sound, steps_of,
  unlocks_what_it_holds, with_delayed, without_task,
}
import ./tables { AlarmRow, DelayRow, DispatcherRow, LineRow, Rows, TaskRow, line_row_bytes }
import ./timers { Timers, ticks_until, one_timer_list_is_kept }
import ./validity { can_start, is_delayed, is_valid_start }
import ./world { Event, Input, is_valid_input }

pub type Machine {
  pub readonly board: read Board,
  image: read Image,
  pub readonly controller: Controller,
  alarm: Alarm = Alarm {},
  ram: List<u8>,
  program_counter: u16 = 0,
  stack_pointer: Size,
  lowest_stack_pointer: Size,
  worked: List<Tick>,  // How far each task is into a `work` step, which stands for its own code.
  pub readonly schedule: ProofOnly<Schedule> = proof_only(Schedule {}),  // what the rules say
}

fn load_controller(rows: [[u8; line_row_bytes]]) -> Controller {
  claim has_loaded(result, rows) and result.mask == 0
  claim every line in 0..64 { not result.pending_bit(line) }

  var controller = Controller()
  for bytes in rows {
    row = LineRow.decode(bytes)
    controller.enable(row.line, row.priority, row.vector)
  }

  controller
}

pub fn Machine.new(board: Board, image: Image) -> Machine {
  proved require is_runnable(board, image)
  claim result.is_in_step() and result.board == board and result.schedule == Schedule {}
  claim result.ram.size == image.layout.bytes
  claim never panics

  controller = load_controller(image.tables.lines)
  ram = List.filled(image.layout.bytes, u8(0))
  proof loading_sets_up(board, image, controller)
  proof queues_start_empty(board, image, ram)
  proof no_timer_is_set(board, image, ram)
  Machine {
    board,
    image,
    controller,
    ram,
    stack_pointer: image.layout.stack_top(),
    lowest_stack_pointer: image.layout.stack_top(),
    worked: List<Tick>.filled(board.tasks.size, 0),
  }
}

pub fn Machine.stack_used(self) -> Int { @image.layout.stack_top() - @stack_pointer }
pub fn Machine.most_stack_used(self) -> Int { @image.layout.stack_top() - @lowest_stack_pointer }

pub fn Machine.apply(edit self, input: Input) -> Event {
  proved require @is_in_step() and is_valid_input(@board, input)
  spec move = (old @schedule).apply(old @board, input)
  claim @is_in_step() and @board == old @board and result == move.event and @schedule == move.next

  // It never faults: its stack and its queues never overflow, and it stays inside the costed RAM.
  claim never panics
  claim terminates

  claim never uses Queue.push except [Machine.enqueue, Machine.drop_waiting]
  claim never uses Queue.pop except [Machine.dequeue, Machine.drop_waiting]
  claim never uses Queue.clear except [Machine.drop_waiting]
  claim never uses Queue.remove_all except [Machine.drop_waiting]
  claim never uses Queue.count except [
    Machine.is_full,
    Machine.enqueue,
    Machine.dequeue,
    Machine.drop_waiting,
  ]
  claim never uses Timers.add except [Machine.postpone]
  claim never uses Timers.pop except [Machine.take_timer]
  claim never uses Timers.clear except [Machine.drop_timers]
  claim never uses Timers.remove_all except [Machine.drop_timers]
  claim never uses Timers.count except [
    Machine.is_full,
    Machine.postpone,
    Machine.take_timer,
    Machine.drop_timers,
  ]

  proof stays_sound(@board, @schedule, input)
  proof rings_when_due(self)
  event = match input {
    :boot(start) => @start(start)
    :fire(peripheral) => @fire(peripheral)
    :run(ticks) => if @alarm.is_ringing() { @ring() } else { @run(@alarm.quiet_ticks(ticks)) }
  }

  @alarm.advance(event.ticks())
  @schedule = proof_only(move.next)
  event
}

// The kernel

// Returns the old mask.
fn Machine.raise_mask(edit self, level: Level) -> Level {
  before = @controller.mask
  @controller.mask = max(before, level)
  before
}

fn Machine.start(edit self, start: Start) -> Event {
  proved require @has_starts() and is_valid_start(@board, start)
  spec move = (old @schedule).start(old @board, start)
  claim result == move.event and @has_waiting(move.next.waiting) and @stack() == (old self).stack()
  claim @has_delayed(move.next.delayed) and @controller.mask == old @controller.mask
  claim never panics

  proof looks_up(@board, @image, start.task)
  proof start_stays_sound(@board, @schedule, start)
  proof if start.after is not none { masks_the_alarm(@board, @image, start.task) }
  rows = @look_up(start.task)
  old_mask = @raise_mask(rows.dispatcher.mask)
  is_refused = @is_full(rows, proof_only(start.task))
  if not is_refused {
    match start.after {
      some(delay) => @postpone(rows, start, delay)
      none => @enqueue(rows, start)
    }
  }

  proof if start.after is none {
    all_timer_lists_are_kept(@board, @image, old @ram, @ram, @schedule.delayed)
  }

  @controller.mask = old_mask
  if is_refused { :refused(start) } else { :started(start) }
}

fn Machine.cancel(edit self, id: TaskId) -> Event {
  proved require @has_starts() and is_started(@board, id) and is_delayed(@board, id)
  spec move = (old @schedule).cancel(id)
  claim result == move.event and @has_waiting(move.next.waiting) and @stack() == (old self).stack()
  claim @has_delayed(move.next.delayed) and @controller.mask == old @controller.mask
  claim never panics

  proof looks_up(@board, @image, id)
  proof masks_the_alarm(@board, @image, id)
  rows = @look_up(id)
  old_mask = @raise_mask(rows.dispatcher.mask)
  delayed = @drop_timers(rows, proof_only(id))
  spec halfway = @ram
  waiting = @drop_waiting(rows, proof_only(id))
  proof all_timer_lists_are_kept(@board, @image, halfway, @ram, move.next.delayed)
  @controller.mask = old_mask
  :cancelled(id, Int(delayed) + waiting)
}

fn Machine.dispatch(edit self, number: u8) {
  proved require @is_dispatching() and number == dispatcher_of(@board, @image, @next_task())
  claim @is_beginning()
  claim @controller.mask == old @controller.mask
  claim never panics

  proof looks_up(@board, @image, @next_task())
  dispatcher = DispatcherRow.decode(@image.tables.dispatchers[number])
  old_mask = @raise_mask(dispatcher.mask)
  @dequeue(dispatcher)
  @controller.mask = old_mask
}

// Puts the first delayed start in line, and returns it. The alarm rings again if another is due.
fn Machine.release(edit self) -> Start {
  proved require @has_starts() and @masks_alarm() and @schedule.must_release()
  spec first = (old @schedule).delayed[0].start
  spec next = (old @schedule).release().next
  claim result == first and @has_waiting(next.waiting) and @has_delayed(next.delayed)
  claim @stack() == (old self).stack()
  claim never panics

  proof looks_up(@board, @image, first.task)
  proof masks_the_alarm(@board, @image, first.task)
  proof release_stays_sound(@board, @schedule)
  (rows, message) = @take_timer()
  :begin(id) = @image.code[rows.task.entry] else panic("a task's row points at its code")
  start = Start { task: id, message }
  prove start == first
  spec taken = @ram
  @enqueue(rows, start)
  proof all_timer_lists_are_kept(@board, @image, taken, @ram, @schedule.delayed[1..])
  start
}

fn Machine.look_up(self, id: TaskId) -> Rows {
  proved require is_runnable(@board, @image) and is_started(@board, id)
  claim @has_found(id, result)
  claim never panics

  proof looks_up(@board, @image, id)
  @image.tables.rows(@image.numbers[id] else panic("a handler can't be started or cancelled"))
}

fn Machine.alarm_timers(self) -> Timers {
  proved require is_runnable(@board, @image) and alarm_timers_of(@image) is not none
  claim alarm_timers_of(@image) == result
  claim never panics

  AlarmRow.decode(@image.tables.alarm else panic("no start is delayed without an alarm")).timers
}

// It's none for a task that's never delayed.
fn Machine.own_timers(self, rows: Rows) -> Timers? {
  DelayRow.decode(try @image.tables.delays.get(rows.number)).timers(rows.task)
}

// The rest are the kernel's critical sections. The simulated kernel takes no time, so nothing
// would interrupt them even with no mask. A real one's would be, and so they insist on it.

// A task's delayed starts count against its limit, so its inbox has room when they fall due.
fn Machine.is_full(self, rows: Rows, id: ProofOnly<TaskId>) -> Bool {
  require @controller.mask >= rows.dispatcher.mask
  proved require @controller.mask >= rows.dispatcher.mask
  proved require @has_starts() and @has_found(id, rows)
  claim result == @schedule.is_full(@board, id)
  claim never panics

  proof looks_up(@board, @image, id)
  prove @own_timers(rows) == timers_of(@board, @image, id)
  proof finds_timers(@board, @image, id)
  prove is_delayed(@board, id) or delayed_for(@schedule.delayed, id).is_empty()
  delayed = if @own_timers(rows) is some(own) { own.count(@ram) } else { 0 }
  Int(rows.task.inbox.count(@ram)) + delayed >= rows.task.inbox.slots
}

// Keeps the message in the task's own timers, and its turn in the alarm's.
fn Machine.postpone(edit self, rows: Rows, start: Start, delay: Delay) {
  require @controller.mask >= rows.dispatcher.mask
  proved require @controller.mask >= rows.dispatcher.mask and @masks_alarm()
  proved require @has_starts() and @has_found(start.task, rows)
  proved require is_valid_start(@board, start)
    and start.after == delay
    and not @schedule.is_full(@board, start.task)
  spec new = Delayed { start: Start { ..start, after: none }, due: (old @schedule).now + delay }
  spec next = with_delayed((old @schedule).delayed, new)
  claim @has_waiting(@schedule.waiting) and @has_delayed(next) and @stack() == (old self).stack()
  claim never panics

  proof {
    looks_up(@board, @image, start.task)
    finds_timers(@board, @image, start.task)
    finds_alarm_timers(@board, @image)
    start_stays_sound(@board, @schedule, start)
    alarm_has_room(@board, @image, @schedule.waiting, next)
    prove next.size == @schedule.delayed.size + 1
    prove @own_timers(rows) == timers_of(@board, @image, start.task)
  }

  own = @own_timers(rows) else panic("a task that's delayed has timers")
  all = @alarm_timers()
  own.add(edit @ram, @alarm.count, delay, start.message)
  spec halfway = @ram
  proof one_timer_list_is_kept(all, old @ram, halfway)
  proof fits_below_limit(rows.number, 1)
  all.add(edit @ram, @alarm.count, delay, rows.number)
  proof {
    one_timer_list_is_kept(own, halfway, @ram)
    timer_is_set(@board, @image, old @ram, @ram, @schedule.delayed, @schedule.now, new)
  }

  @alarm.setting = all.first_due(@ram)
  proof timers_leave_waiting_and_stack(old self, self)
}

// Takes the first delayed start from the timers, and returns its task's number and its message.
fn Machine.take_timer(edit self) -> (Rows, u64) {
  proved require @masks_alarm()
  proved require @has_starts() and @schedule.must_release()
  spec first = (old @schedule).delayed[0].start
  claim @has_found(first.task, result.0) and result.1 == first.message
  claim @has_waiting(@schedule.waiting) and @has_delayed(@schedule.delayed[1..])
  claim @stack() == (old self).stack()
  claim never panics

  proof {
    looks_up(@board, @image, first.task)
    finds_timers(@board, @image, first.task)
    first_is_its_own_first(@schedule.delayed)
  }

  all = @alarm_timers()
  number = u8(all.pop(edit @ram))
  spec halfway = @ram
  rows = @image.tables.rows(number)
  prove @own_timers(rows) == timers_of(@board, @image, first.task)
  own = @own_timers(rows) else panic("a task that's delayed has timers")
  proof one_timer_list_is_kept(own, old @ram, halfway)
  message = own.pop(edit @ram)
  proof {
    one_timer_list_is_kept(all, halfway, @ram)
    other_timer_lists_are_kept(
      @board,
      @image,
      first.task,
      old @ram,
      @ram,
      @schedule.delayed,
      @schedule.delayed[1..],
    )
  }

  @alarm.setting = all.first_due(@ram)
  proof timers_leave_waiting_and_stack(old self, self)
  (rows, message)
}

// Returns how many there were. The alarm is set afresh, so that it never rings for one of them.
fn Machine.drop_timers(edit self, rows: Rows, id: ProofOnly<TaskId>) -> u16 {
  require @controller.mask >= rows.dispatcher.mask
  proved require @controller.mask >= rows.dispatcher.mask and @masks_alarm()
  proved require @has_starts() and @has_found(id, rows) and is_delayed(@board, id)
  spec next = (old @schedule).cancel(id).next.delayed
  claim result == delayed_for(@schedule.delayed, id).size
  claim @has_waiting(@schedule.waiting) and @has_delayed(next) and @stack() == (old self).stack()
  claim never panics

  proof {
    looks_up(@board, @image, id)
    finds_timers(@board, @image, id)
    prove @own_timers(rows) == timers_of(@board, @image, id)
  }

  own = @own_timers(rows) else panic("a task that's cancelled has timers")
  dropped = own.count(@ram)
  prove if dropped == 0 { next == @schedule.delayed }
  if dropped == 0 { return 0 }
  all = @alarm_timers()
  own.clear(edit @ram)
  spec halfway = @ram
  proof one_timer_list_is_kept(all, old @ram, halfway)
  all.remove_all(edit @ram, rows.number)
  proof {
    one_timer_list_is_kept(own, halfway, @ram)
    turns_are_dropped(@board, @schedule.delayed, id)
    prove every other in 0..@board.tasks.size {
      delayed_for(next, other)
        == if other == id { [] } else { delayed_for(@schedule.delayed, other) }
    } by {
      cancel_leaves_the_others(@schedule.delayed, id, other)
    }

    other_timer_lists_are_kept(@board, @image, id, old @ram, @ram, @schedule.delayed, next)
  }

  @alarm.setting = all.first_due(@ram)
  proof timers_leave_waiting_and_stack(old self, self)
  dropped
}

// Takes the task's starts out of line, and returns how many there were. The dispatcher stays
// pending only if another task waits for it.
fn Machine.drop_waiting(edit self, rows: Rows, id: ProofOnly<TaskId>) -> u16 {
  require @controller.mask >= rows.dispatcher.mask
  proved require @controller.mask >= rows.dispatcher.mask
  proved require @has_waiting(@schedule.waiting) and @has_found(id, rows)
  spec next = without_task((old @schedule).waiting, id)
  claim result == count_of(@schedule.waiting, id)
  claim @has_waiting(next) and @stack() == (old self).stack()
  claim keeps_timers(@image.layout, old @ram, @ram)
  claim never panics

  proof looks_up(@board, @image, id)
  dropped = rows.task.inbox.count(@ram)
  prove if dropped == 0 { next == @schedule.waiting }
  if dropped == 0 { return 0 }
  rows.task.inbox.clear(edit @ram)
  spec halfway = @ram
  proof one_queue_is_kept(rows.dispatcher.ready, old @ram, halfway)
  rows.dispatcher.ready.remove_all(edit @ram, rows.number)
  proof {
    one_queue_is_kept(rows.task.inbox, halfway, @ram)
    leaves_altogether(@board, @image, @schedule.waiting, id)
    numbers_are_dropped(@board, @image, @schedule.waiting, id)
    other_queues_are_kept(@board, @image, id, old @ram, @ram, @schedule.waiting, next)
  }

  if rows.dispatcher.ready.count(@ram) == 0 { @controller.unpend(rows.dispatcher.line) }
  prove has_pending(@board, @image, @controller, next) by {
    has_numbers_if_any_wait(@board, @image, next)
  }

  dropped
}

// Queues the message, and sets the dispatcher's pending bit.
fn Machine.enqueue(edit self, rows: Rows, start: Start) {
  require @controller.mask >= rows.dispatcher.mask
  proved require @controller.mask >= rows.dispatcher.mask
  proved require @has_waiting(@schedule.waiting) and can_start(@board.tasks, start)
  proved require @has_found(start.task, rows)
  spec next = (old @schedule).waiting + [start]
  proved require are_within_limits(@board, next)
  claim @has_waiting(next) and @stack() == (old self).stack()
  claim keeps_timers(@image.layout, old @ram, @ram)
  claim never panics

  proof looks_up(@board, @image, start.task)
  proof queues_have_no_timer(@board, @image, start.task)
  if not rows.task.inbox.push(edit @ram, start.message) { panic("an accepted start has a slot") }
  spec halfway = @ram
  proof {
    one_queue_is_kept(rows.dispatcher.ready, old @ram, halfway)
    joins_at_the_back(@board, @image, @schedule.waiting, start)
    ready_has_room(@board, @image, next, start.task)
  }

  if not rows.dispatcher.ready.push(edit @ram, rows.number) {
    panic("a ready queue has room for all its inboxes")
  }

  proof one_queue_is_kept(rows.task.inbox, halfway, @ram)
  proof other_queues_are_kept(@board, @image, start.task, old @ram, @ram, @schedule.waiting, next)
  @controller.pend(rows.dispatcher.line)
}

// Moves the oldest waiting task's message to the stack, and jumps to that task. If more are waiting
// it pends its line again. Looping over them here would keep out the handlers of its own level.
fn Machine.dequeue(edit self, dispatcher: DispatcherRow) {
  require @controller.mask >= dispatcher.mask
  proved require @controller.mask >= dispatcher.mask
  proved require @is_dispatching()
    and rows_of(@board, @image, @next_task())?.dispatcher == dispatcher
  claim @is_beginning()
  claim never panics

  spec first = first_in_line(@board, @schedule.waiting)
  spec rest = @schedule.waiting.without(first)
  proof {
    looks_up(@board, @image, @next_task())
    has_room(self)
    next_is_oldest(@board, @image, @schedule, first)
    leaves_from_the_front(@board, @image, @schedule.waiting, first)
  }

  turn = dispatcher.ready.pop(edit @ram) else panic("a dispatcher is only pended for a task")
  prove @ram[turn] == number_of(@board, @next_task())
  task = TaskRow.decode(@image.tables.tasks[@ram[turn]])
  spec halfway = @ram
  proof one_queue_is_kept(task.inbox, old @ram, halfway)
  slot = task.inbox.pop(edit @ram) else panic("a ready task has a message")
  spec popped = @ram
  proof one_queue_is_kept(dispatcher.ready, halfway, popped)
  proof other_queues_are_kept(
    @board,
    @image,
    @next_task(),
    old @ram,
    popped,
    @schedule.waiting,
    rest,
  )
  proof queues_have_no_timer(@board, @image, @next_task())
  proof all_timer_lists_are_kept(@board, @image, old @ram, popped, @schedule.delayed)
  @grow_stack(task.inbox.slot_bytes)
  @ram.copy_items(slot, @stack_pointer, task.inbox.slot_bytes)
  proof stack_leaves_queues(@board, @image, popped, @ram, rest)
  proof stack_leaves_timers(@board, @image, popped, @ram, @schedule.delayed)
  prove @stack()[..task.inbox.slot_bytes] == popped[slot..slot + task.inbox.slot_bytes]
  prove @stack()[task.inbox.slot_bytes..] == (old self).stack()
  if dispatcher.ready.count(@ram) > 0 { @controller.pend(dispatcher.line) }
  prove has_pending(@board, @image, @controller, rest)
  @program_counter = task.entry
}

// The hardware

fn Machine.fire(edit self, peripheral: PeripheralId) -> Event {
  proved require @is_in_step() and is_valid_input(@board, :fire(peripheral))
  claim @has_made(@schedule.fire(@board, peripheral), result)
  claim never panics

  proof fires(self, peripheral)
  line = @board.peripherals[peripheral].line
  if not @controller.is_enabled(line) { return :ignored(peripheral) }
  if @controller.is_pending(line) { return :missed(peripheral) }
  @controller.pend(line)
  :fired(peripheral)
}

// The alarm's level is above every mask, so its interrupt is taken at once.
fn Machine.ring(edit self) -> Event {
  proved require @is_in_step() and @schedule.must_release()
  claim @has_made(@schedule.release(), result)
  claim never panics

  proof alarm_is_free(self)
  @controller.pend(@board.alarm_line() else panic("only a board that has an alarm sets it"))
  interrupt = @controller.winner() else panic("nothing masks the alarm")
  prove @board.alarm_line() == interrupt.line
  @push_frame()
  @program_counter = @controller.accept(interrupt)
  proof stack_leaves_queues(@board, @image, old @ram, @ram, @schedule.waiting)
  proof stack_leaves_timers(@board, @image, old @ram, @ram, @schedule.delayed)
  prove has_pending(@board, @image, @controller, @schedule.waiting)
  :release = @image.code[@program_counter] else panic("nothing outranks the alarm")
  @serve_alarm()
}

fn Machine.grow_stack(edit self, bytes: Size) {
  @stack_pointer = Size.of(@stack_pointer - bytes) else panic("the stack outgrew its costed size")
  @lowest_stack_pointer = min(@lowest_stack_pointer, @stack_pointer)
}

fn Machine.push(edit self, byte: u8) {
  proved require @stack_pointer <= @top() <= @ram.size and @stack_pointer > 0
  claim @stack() == [byte] + (old self).stack() and @stack_pointer == old @stack_pointer - 1
  claim same_outside(@ram, old @ram, 0, @top())
  claim never panics

  @grow_stack(1)
  @ram[@stack_pointer] = byte
}

fn Machine.pop(edit self) -> u8 {
  @stack_pointer += 1
  @ram[@stack_pointer - 1]
}

fn Machine.push_frame(edit self) {
  proved require @stack_pointer <= @top() <= @ram.size and @stack_pointer >= 3
  proved require holds_frames(
    @board,
    @image,
    @stack(),
    @program_counter,
    @controller.mask,
    @schedule.frames,
  )
  claim returns_to(@board, @image, @stack(), @schedule.frames)
    and @stack_pointer == old @stack_pointer - 3
  claim same_outside(@ram, old @ram, 0, @top())
  claim never panics

  @push(u8(@program_counter / 256))
  @push(u8(@program_counter % 256))
  @push(u8(@controller.mask))
}

fn Machine.enter_interrupt(edit self, interrupt: Interrupt) {
  proved require @is_in_step() and @controller.winner() == interrupt
  claim @is_dispatching() or @is_beginning()
  claim @controller.mask == task_level(@image, @next_task())
  claim never panics

  proof interrupts_for_next_task(self)
  proof has_room(self)
  @push_frame()
  @program_counter = @controller.accept(interrupt)
  proof stack_leaves_queues(@board, @image, old @ram, @ram, @schedule.waiting)
  proof stack_leaves_timers(@board, @image, old @ram, @ram, @schedule.delayed)
  proof enters(self)
}

fn Machine.leave_interrupt(edit self) {
  @controller.mask = @pop()
  @program_counter = @pop()
  @program_counter |= u16(@pop()) << 8
}

// This has no loop, and is inlined, since otherwise a step takes a quarter more instructions.
inline fn Machine.run(edit self, most: Ticks) -> Event {
  proved require @is_in_step()
  claim @has_made(@schedule.run(@board, most), result)
  claim never panics
  claim terminates

  proof interrupts_for_next_task(self)
  if @controller.winner() is some(interrupt) { @enter_interrupt(interrupt) }
  proof fetches(self)
  if @image.code[@program_counter] is :dispatch(number) {
    @dispatch(number)
    proof begins_undisturbed(self)
    if @controller.winner() is not none { panic("nothing interrupts a task's beginning") }
  }

  proof fetches(self)
  match @image.code[@program_counter] {
    :dispatch(_) | :release => panic("only an interrupt leads to the kernel's code")
    :idle => :idled(most)
    :begin(task) => @begin(task)
    :step(task, step) => @step(task, step, most)
    :end(task) => @end(task)
  }
}

// The alarm's own code, and the tasks'

// Like a task, it takes its own stack, and gives that back before it returns.
fn Machine.serve_alarm(edit self) -> Event {
  proved require @is_releasing() and @stack_pointer >= @board.alarm_stack_bytes
  claim @has_made(@schedule.release(), result)
  claim never panics

  @grow_stack(@board.alarm_stack_bytes)
  start = @release()
  @stack_pointer += @board.alarm_stack_bytes
  spec frame = @stack()
  prove frame == (old self).stack()
  prove returns_to(@board, @image, frame, @schedule.frames)
  prove @stack_pointer + 3 <= @top() and @ram[@stack_pointer] == frame[0] and frame[0] <= 127
  @leave_interrupt()
  prove @stack() == frame[3..]
  :due(start)
}

fn Machine.begin(edit self, task: TaskId) -> Event {
  proved require @is_beginning()
    and task == @next_task()
    and @controller.mask == task_level(@image, task)
  claim @schedule.next_to_begin(@board) is some(at) and @has_made(@schedule.begin(at), result)
  claim never panics

  proof has_room(self)
  message = load_message(@ram[@stack_pointer..@stack_pointer + @board.tasks[task].message_bytes()])
  @grow_stack(@board.tasks[task].stack_bytes)
  @program_counter += 1
  proof begins(old self, self)
  :began(Start { task, message })
}

fn Machine.end(edit self, task: TaskId) -> Event {
  proved require @is_at(:end(task))
  claim @has_made(@schedule.advance(@board, 1), result)
  claim never panics

  @stack_pointer += Int(@board.tasks[task].stack_bytes) + @board.tasks[task].message_bytes()
  @leave_interrupt()
  proof stack_leaves_starts(old self, self, @schedule.waiting)
  prove @stack() == (old self).stack()[@stack_pointer - old @stack_pointer..]
  :ended(task)
}

fn Machine.step(edit self, task: TaskId, step: Step, most: Ticks) -> Event {
  proved require @is_at(:step(task, step))
  claim @has_made(@schedule.advance(@board, most), result)
  claim never panics

  event: Event = match step {
    :work(total) => {
      ticks = min(most, total - @worked[task])
      @worked[task] += ticks
      if @worked[task] < total { return :worked(task, ticks) }
      @worked[task] = 0
      :worked(task, ticks)
    }
    :lock(shared) => {
      proof has_room_to_lock(self, task, shared)
      own = @image.tables.masks[shared]
      old_mask = @raise_mask(own)
      @push(lock_byte(old_mask, own))
      :locked(task, shared)
    }
    :unlock(shared) => {
      proof can_unlock(self, task, shared)
      (own, top) = (@image.tables.masks[shared], @image.layout.stack_top())
      @controller.mask = remove_lock(edit @ram[@stack_pointer..top], @controller.mask, own)
      @stack_pointer += 1
      :unlocked(task, shared)
    }
    :start(start) => @start(start)
    :cancel(other) => @cancel(other)
  }

  @program_counter += 1
  proof if step is not :start(_) | :cancel(_) {
    stack_leaves_starts(old self, self, @schedule.waiting)
  }

  proof steps_on(old self, self, task, step)
  event
}
