// The kernel: `start`, `cancel`, `dispatch` and `release`. All that it decides comes from the bytes
// of the tables and of RAM, and only its proofs read the Board. Events name a task by its id, so it
// also asks the image for an id's number, and for the id at an entry.
part of machine

fn Machine.start(edit self, start: Start) -> Event {
  proved require @has_starts() and is_valid_start(@board, start)
  spec move = (old @schedule).start(old @board, start)
  claim result == move.event and @has_waiting(move.next.waiting) and @stack() == (old self).stack()
  claim @has_delayed(move.next.delayed) and @controller.mask == old @controller.mask
  claim never panics

  proof start_stays_sound(@board, @schedule, start)
  proof if start.after is not none { masks_the_alarm(@board, @image, start.task) }
  rows = @look_up(start.task)
  old_mask = @raise_mask(rows.dispatcher.mask)
  is_refused = @is_full(rows, proof_only(start.task))
  if not is_refused {
    match start.after {
      some(delay) => @postpone(rows, start, delay)
      none => @enqueue(rows, start)
    }
  }

  proof if start.after is none {
    all_timer_lists_are_kept(@board, @image, old @ram, @ram, @schedule.delayed)
  }

  @controller.mask = old_mask
  if is_refused { :refused(start) } else { :started(start) }
}

fn Machine.cancel(edit self, id: TaskId) -> Event {
  proved require @has_starts() and is_started(@board, id) and is_delayed(@board, id)
  spec move = (old @schedule).cancel(id)
  claim result == move.event and @has_waiting(move.next.waiting) and @stack() == (old self).stack()
  claim @has_delayed(move.next.delayed) and @controller.mask == old @controller.mask
  claim never panics

  proof masks_the_alarm(@board, @image, id)
  rows = @look_up(id)
  old_mask = @raise_mask(rows.dispatcher.mask)
  delayed = @drop_timers(rows, proof_only(id))
  spec halfway = @ram
  waiting = @drop_waiting(rows, proof_only(id))
  proof all_timer_lists_are_kept(@board, @image, halfway, @ram, move.next.delayed)
  @controller.mask = old_mask
  :cancelled(id, Int(delayed) + waiting)
}

// A dispatcher's interrupt leads here.
fn Machine.dispatch(edit self, number: u8) {
  proved require @is_dispatching() and number == dispatcher_of(@board, @image, @next_task())
  claim @is_beginning()
  claim @controller.mask == old @controller.mask
  claim never panics

  proof looks_up(@board, @image, @next_task())
  dispatcher = DispatcherRow.decode(@image.tables.dispatchers[number])
  old_mask = @raise_mask(dispatcher.mask)
  @dequeue(dispatcher)
  @controller.mask = old_mask
}

// Puts the first delayed start in line, and returns it. The alarm rings again if another is due.
fn Machine.release(edit self) -> Start {
  proved require @has_starts() and @masks_alarm() and @schedule.must_release()
  spec first = (old @schedule).delayed[0].start
  spec next = (old @schedule).release().next
  claim result == first and @has_waiting(next.waiting) and @has_delayed(next.delayed)
  claim @stack() == (old self).stack()
  claim never panics

  proof looks_up(@board, @image, first.task)
  proof masks_the_alarm(@board, @image, first.task)
  proof release_stays_sound(@board, @schedule)
  (rows, message) = @take_timer()
  :begin(id) = @image.code[rows.task.entry] else panic("a task's row points at its code")
  start = Start { task: id, message }
  prove start == first
  spec taken = @ram
  @enqueue(rows, start)
  proof all_timer_lists_are_kept(@board, @image, taken, @ram, @schedule.delayed[1..])
  start
}

fn Machine.look_up(self, id: TaskId) -> Rows {
  proved require is_runnable(@board, @image) and is_started(@board, id)
  claim @has_found(id, result)
  claim never panics

  @image.tables.rows(@image.numbers[id] else panic("a handler can't be started or cancelled"))
}

fn Machine.alarm_timers(self) -> Timers {
  proved require is_runnable(@board, @image) and alarm_timers_of(@image) is not none
  claim alarm_timers_of(@image) == result
  claim never panics

  AlarmRow.decode(@image.tables.alarm else panic("no start is delayed without an alarm")).timers
}

// It's none for a task that's never delayed.
fn Machine.own_timers(self, rows: Rows) -> Timers? {
  DelayRow.decode(try @image.tables.delays.get(rows.number)).timers(rows.task)
}
