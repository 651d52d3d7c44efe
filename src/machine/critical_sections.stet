// The kernel's critical sections, which alone use the queues and the timers. The simulated kernel
// takes no time, so nothing would interrupt them even with no mask. A real one's would be, and so
// they insist on it.
part of machine

// A task's delayed starts count against its limit, so its inbox has room when they fall due.
fn Machine.is_full(self, rows: Rows, id: ProofOnly<TaskId>) -> Bool {
  require @controller.mask >= rows.dispatcher.mask
  proved require @controller.mask >= rows.dispatcher.mask
  proved require @has_starts() and @has_found(id, rows)
  claim result == @schedule.is_full(@board, id)
  claim never panics

  proof looks_up(@board, @image, id)
  prove @own_timers(rows) == timers_of(@board, @image, id)
  proof finds_timers(@board, @image, id)
  prove is_delayed(@board, id) or delayed_for(@schedule.delayed, id).is_empty()
  delayed = if @own_timers(rows) is some(own) { own.count(@ram) } else { 0 }
  Int(rows.task.inbox.count(@ram)) + delayed >= rows.task.inbox.slots
}

// Keeps the message in the task's own timers, and its turn in the alarm's.
fn Machine.postpone(edit self, rows: Rows, start: Start, delay: Delay) {
  require @controller.mask >= rows.dispatcher.mask
  proved require @controller.mask >= rows.dispatcher.mask and @masks_alarm()
  proved require @has_starts() and @has_found(start.task, rows)
  proved require is_valid_start(@board, start)
    and start.after == delay
    and not @schedule.is_full(@board, start.task)
  spec new = Delayed { start: Start { ..start, after: none }, due: (old @schedule).now + delay }
  spec next = with_delayed((old @schedule).delayed, new)
  claim @has_waiting(@schedule.waiting) and @has_delayed(next) and @stack() == (old self).stack()
  claim never panics

  proof {
    looks_up(@board, @image, start.task)
    finds_timers(@board, @image, start.task)
    finds_alarm_timers(@board, @image)
    start_stays_sound(@board, @schedule, start)
    alarm_has_room(@board, @image, @schedule.waiting, next)
    prove next.size == @schedule.delayed.size + 1
    prove @own_timers(rows) == timers_of(@board, @image, start.task)
  }

  own = @own_timers(rows) else panic("a task that's delayed has timers")
  all = @alarm_timers()
  own.add(edit @ram, @alarm.count, delay, start.message)
  spec halfway = @ram
  proof one_timer_list_is_kept(all, old @ram, halfway)
  proof fits_below_limit(rows.number, 1)
  all.add(edit @ram, @alarm.count, delay, rows.number)
  proof {
    one_timer_list_is_kept(own, halfway, @ram)
    timer_is_set(@board, @image, old @ram, @ram, @schedule.delayed, @schedule.now, new)
  }

  @alarm.setting = all.first_due(@ram)
  proof timers_leave_waiting_and_stack(old self, self)
}

// Takes the first delayed start from the timers, and returns its task's number and its message.
fn Machine.take_timer(edit self) -> (Rows, u64) {
  proved require @masks_alarm()
  proved require @has_starts() and @schedule.must_release()
  spec first = (old @schedule).delayed[0].start
  claim @has_found(first.task, result.0) and result.1 == first.message
  claim @has_waiting(@schedule.waiting) and @has_delayed(@schedule.delayed[1..])
  claim @stack() == (old self).stack()
  claim never panics

  proof {
    looks_up(@board, @image, first.task)
    finds_timers(@board, @image, first.task)
    first_is_its_own_first(@schedule.delayed)
  }

  all = @alarm_timers()
  number = u8(all.pop(edit @ram))
  spec halfway = @ram
  rows = @image.tables.rows(number)
  prove @own_timers(rows) == timers_of(@board, @image, first.task)
  own = @own_timers(rows) else panic("a task that's delayed has timers")
  proof one_timer_list_is_kept(own, old @ram, halfway)
  message = own.pop(edit @ram)
  proof {
    one_timer_list_is_kept(all, halfway, @ram)
    other_timer_lists_are_kept(
      @board,
      @image,
      first.task,
      old @ram,
      @ram,
      @schedule.delayed,
      @schedule.delayed[1..],
    )
  }

  @alarm.setting = all.first_due(@ram)
  proof timers_leave_waiting_and_stack(old self, self)
  (rows, message)
}

// Returns how many there were. The alarm is set afresh, so that it never rings for one of them.
fn Machine.drop_timers(edit self, rows: Rows, id: ProofOnly<TaskId>) -> u16 {
  require @controller.mask >= rows.dispatcher.mask
  proved require @controller.mask >= rows.dispatcher.mask and @masks_alarm()
  proved require @has_starts() and @has_found(id, rows) and is_delayed(@board, id)
  spec next = (old @schedule).cancel(id).next.delayed
  claim result == delayed_for(@schedule.delayed, id).size
  claim @has_waiting(@schedule.waiting) and @has_delayed(next) and @stack() == (old self).stack()
  claim never panics

  proof {
    looks_up(@board, @image, id)
    finds_timers(@board, @image, id)
    prove @own_timers(rows) == timers_of(@board, @image, id)
  }

  own = @own_timers(rows) else panic("a task that's cancelled has timers")
  dropped = own.count(@ram)
  prove if dropped == 0 { next == @schedule.delayed }
  if dropped == 0 { return 0 }
  all = @alarm_timers()
  own.clear(edit @ram)
  spec halfway = @ram
  proof one_timer_list_is_kept(all, old @ram, halfway)
  all.remove_all(edit @ram, rows.number)
  proof {
    one_timer_list_is_kept(own, halfway, @ram)
    turns_are_dropped(@board, @schedule.delayed, id)
    prove every other in 0..@board.tasks.size {
      delayed_for(next, other)
        == if other == id { [] } else { delayed_for(@schedule.delayed, other) }
    } by {
      cancel_leaves_the_others(@schedule.delayed, id, other)
    }

    other_timer_lists_are_kept(@board, @image, id, old @ram, @ram, @schedule.delayed, next)
  }

  @alarm.setting = all.first_due(@ram)
  proof timers_leave_waiting_and_stack(old self, self)
  dropped
}

// Takes the task's starts out of line, and returns how many there were. The dispatcher stays
// pending only if another task waits for it.
fn Machine.drop_waiting(edit self, rows: Rows, id: ProofOnly<TaskId>) -> u16 {
  require @controller.mask >= rows.dispatcher.mask
  proved require @controller.mask >= rows.dispatcher.mask
  proved require @has_waiting(@schedule.waiting) and @has_found(id, rows)
  spec next = without_task((old @schedule).waiting, id)
  claim result == count_of(@schedule.waiting, id)
  claim @has_waiting(next) and @stack() == (old self).stack()
  claim keeps_timers(@image.layout, old @ram, @ram)
  claim never panics

  proof looks_up(@board, @image, id)
  dropped = rows.task.inbox.count(@ram)
  prove if dropped == 0 { next == @schedule.waiting }
  if dropped == 0 { return 0 }
  rows.task.inbox.clear(edit @ram)
  spec halfway = @ram
  proof one_queue_is_kept(rows.dispatcher.ready, old @ram, halfway)
  rows.dispatcher.ready.remove_all(edit @ram, rows.number)
  proof {
    one_queue_is_kept(rows.task.inbox, halfway, @ram)
    leaves_altogether(@board, @image, @schedule.waiting, id)
    numbers_are_dropped(@board, @image, @schedule.waiting, id)
    other_queues_are_kept(@board, @image, id, old @ram, @ram, @schedule.waiting, next)
  }

  if rows.dispatcher.ready.count(@ram) == 0 { @controller.unpend(rows.dispatcher.line) }
  prove has_pending(@board, @image, @controller, next) by {
    has_numbers_if_any_wait(@board, @image, next)
  }

  dropped
}

// Queues the message, and sets the dispatcher's pending bit.
fn Machine.enqueue(edit self, rows: Rows, start: Start) {
  require @controller.mask >= rows.dispatcher.mask
  proved require @controller.mask >= rows.dispatcher.mask
  proved require @has_waiting(@schedule.waiting) and can_start(@board.tasks, start)
  proved require @has_found(start.task, rows)
  spec next = (old @schedule).waiting + [start]
  proved require are_within_limits(@board, next)
  claim @has_waiting(next) and @stack() == (old self).stack()
  claim keeps_timers(@image.layout, old @ram, @ram)
  claim never panics

  proof looks_up(@board, @image, start.task)
  proof queues_have_no_timer(@board, @image, start.task)
  if not rows.task.inbox.push(edit @ram, start.message) { panic("an accepted start has a slot") }
  spec halfway = @ram
  proof {
    one_queue_is_kept(rows.dispatcher.ready, old @ram, halfway)
    joins_at_the_back(@board, @image, @schedule.waiting, start)
    ready_has_room(@board, @image, next, start.task)
  }

  if not rows.dispatcher.ready.push(edit @ram, rows.number) {
    panic("a ready queue has room for all its inboxes")
  }

  proof one_queue_is_kept(rows.task.inbox, halfway, @ram)
  proof other_queues_are_kept(@board, @image, start.task, old @ram, @ram, @schedule.waiting, next)
  @controller.pend(rows.dispatcher.line)
}

// Moves the oldest waiting task's message to the stack, and jumps to that task. If more are waiting
// it pends its line again. Looping over them here would keep out the handlers of its own level.
fn Machine.dequeue(edit self, dispatcher: DispatcherRow) {
  require @controller.mask >= dispatcher.mask
  proved require @controller.mask >= dispatcher.mask
  proved require @is_dispatching()
    and rows_of(@board, @image, @next_task())?.dispatcher == dispatcher
  claim @is_beginning()
  claim never panics

  spec first = first_in_line(@board, @schedule.waiting)
  spec rest = @schedule.waiting.without(first)
  proof {
    looks_up(@board, @image, @next_task())
    has_room(self)
    next_is_oldest(@board, @image, @schedule, first)
    leaves_from_the_front(@board, @image, @schedule.waiting, first)
  }

  turn = dispatcher.ready.pop(edit @ram) else panic("a dispatcher is only pended for a task")
  prove @ram[turn] == number_of(@board, @next_task())
  task = TaskRow.decode(@image.tables.tasks[@ram[turn]])
  spec halfway = @ram
  proof one_queue_is_kept(task.inbox, old @ram, halfway)
  slot = task.inbox.pop(edit @ram) else panic("a ready task has a message")
  spec popped = @ram
  proof one_queue_is_kept(dispatcher.ready, halfway, popped)
  proof other_queues_are_kept(
    @board,
    @image,
    @next_task(),
    old @ram,
    popped,
    @schedule.waiting,
    rest,
  )
  proof queues_have_no_timer(@board, @image, @next_task())
  proof all_timer_lists_are_kept(@board, @image, old @ram, popped, @schedule.delayed)
  @grow_stack(task.inbox.slot_bytes)
  @ram.copy_items(slot, @stack_pointer, task.inbox.slot_bytes)
  proof stack_leaves_queues(@board, @image, popped, @ram, rest)
  proof stack_leaves_timers(@board, @image, popped, @ram, @schedule.delayed)
  prove @stack()[..task.inbox.slot_bytes] == popped[slot..slot + task.inbox.slot_bytes]
  prove @stack()[task.inbox.slot_bytes..] == (old self).stack()
  if dispatcher.ready.count(@ram) > 0 { @controller.pend(dispatcher.line) }
  prove has_pending(@board, @image, @controller, rest)
  @program_counter = task.entry
}
