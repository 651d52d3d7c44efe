// Stands in for the code that a kit maker writes: the tasks' own, and the alarm's. It takes the
// stack and the time that the Board declares, and calls the kernel.
part of machine

fn Machine.begin(edit self, task: TaskId) -> Event {
  proved require @is_beginning()
    and task == @next_task()
    and @controller.mask == task_level(@image, task)
  claim @schedule.next_to_begin(@board) is some(at) and @has_made(@schedule.begin(at), result)
  claim never panics

  proof has_room(self)
  message = load_message(@ram[@stack_pointer..@stack_pointer + @board.tasks[task].message_bytes()])
  @grow_stack(@board.tasks[task].stack_bytes)
  @program_counter += 1
  proof begins(old self, self)
  :began(Start { task, message })
}

fn Machine.end(edit self, task: TaskId) -> Event {
  proved require @is_at(:end(task))
  claim @has_made(@schedule.advance(@board, 1), result)
  claim never panics

  @stack_pointer += Int(@board.tasks[task].stack_bytes) + @board.tasks[task].message_bytes()
  @leave_interrupt()
  proof stack_leaves_starts(old self, self, @schedule.waiting)
  prove @stack() == (old self).stack()[@stack_pointer - old @stack_pointer..]
  :ended(task)
}

fn Machine.step(edit self, task: TaskId, step: Step, most: Ticks) -> Event {
  proved require @is_at(:step(task, step))
  claim @has_made(@schedule.advance(@board, most), result)
  claim never panics

  event: Event = match step {
    :work(total) => {
      ticks = min(most, total - @worked[task])
      @worked[task] += ticks
      if @worked[task] < total { return :worked(task, ticks) }
      @worked[task] = 0
      :worked(task, ticks)
    }
    :lock(shared) => {
      proof has_room_to_lock(self, task, shared)
      own = @image.tables.masks[shared]
      old_mask = @raise_mask(own)
      @push(lock_byte(old_mask, own))
      :locked(task, shared)
    }
    :unlock(shared) => {
      proof can_unlock(self, task, shared)
      (own, top) = (@image.tables.masks[shared], @image.layout.stack_top())
      @controller.mask = remove_lock(edit @ram[@stack_pointer..top], @controller.mask, own)
      @stack_pointer += 1
      :unlocked(task, shared)
    }
    :start(start) => @start(start)
    :cancel(other) => @cancel(other)
  }

  @program_counter += 1
  proof if step is not :start(_) | :cancel(_) {
    stack_leaves_starts(old self, self, @schedule.waiting)
  }

  proof steps_on(old self, self, task, step)
  event
}

// The alarm's code. Like a task, it takes its own stack, and gives that back before it returns.
fn Machine.serve_alarm(edit self) -> Event {
  proved require @is_releasing() and @stack_pointer >= @board.alarm_stack_bytes
  claim @has_made(@schedule.release(), result)
  claim never panics

  @grow_stack(@board.alarm_stack_bytes)
  start = @release()
  @stack_pointer += @board.alarm_stack_bytes
  prove @stack() == (old self).stack()
  @leave_interrupt()
  :due(start)
}
