// What the processor and the peripherals do: interrupts, the mask, the stack, and fetching code.
part of machine

fn Machine.fire(edit self, peripheral: PeripheralId) -> Event {
  proved require @is_in_step() and is_valid_input(@board, :fire(peripheral))
  claim @has_made(@schedule.fire(@board, peripheral), result)
  claim never panics

  proof fires(self, peripheral)
  line = @board.peripherals[peripheral].line
  if not @controller.is_enabled(line) { return :ignored(peripheral) }
  if @controller.is_pending(line) { return :missed(peripheral) }
  @controller.pend(line)
  :fired(peripheral)
}

// The alarm's level is above every mask, so its interrupt is taken at once.
fn Machine.ring(edit self) -> Event {
  proved require @is_in_step() and @schedule.must_release()
  claim @has_made(@schedule.release(), result)
  claim never panics

  proof alarm_is_free(self)
  @controller.pend(@board.alarm_line() else panic("only a board that has an alarm sets it"))
  interrupt = @controller.winner() else panic("nothing masks the alarm")
  prove @board.alarm_line() == interrupt.line
  @push_frame()
  @program_counter = @controller.accept(interrupt)
  proof stack_leaves_queues(@board, @image, old @ram, @ram, @schedule.waiting)
  proof stack_leaves_timers(@board, @image, old @ram, @ram, @schedule.delayed)
  prove has_pending(@board, @image, @controller, @schedule.waiting)
  :release = @image.code[@program_counter] else panic("nothing outranks the alarm")
  @serve_alarm()
}

// Returns the old mask.
fn Machine.raise_mask(edit self, level: Level) -> Level {
  before = @controller.mask
  @controller.mask = max(before, level)
  before
}

fn Machine.grow_stack(edit self, bytes: Size) {
  @stack_pointer = Size.of(@stack_pointer - bytes) else panic("the stack outgrew its costed size")
  @lowest_stack_pointer = min(@lowest_stack_pointer, @stack_pointer)
}

fn Machine.push(edit self, byte: u8) {
  proved require @stack_pointer <= @top() <= @ram.size and @stack_pointer > 0
  claim @stack() == [byte] + (old self).stack() and @stack_pointer == old @stack_pointer - 1
  claim same_outside(@ram, old @ram, 0, @top())
  claim never panics

  @grow_stack(1)
  @ram[@stack_pointer] = byte
}

fn Machine.pop(edit self) -> u8 {
  @stack_pointer += 1
  @ram[@stack_pointer - 1]
}

fn Machine.push_frame(edit self) {
  proved require @stack_pointer <= @top() <= @ram.size and @stack_pointer >= 3
  proved require holds_frames(
    @board,
    @image,
    @stack(),
    @program_counter,
    @controller.mask,
    @schedule.frames,
  )
  claim returns_to(@board, @image, @stack(), @schedule.frames)
    and @stack_pointer == old @stack_pointer - 3
  claim same_outside(@ram, old @ram, 0, @top())
  claim never panics

  @push(u8(@program_counter / 256))
  @push(u8(@program_counter % 256))
  @push(u8(@controller.mask))
}

fn Machine.enter_interrupt(edit self, interrupt: Interrupt) {
  proved require @is_in_step() and @controller.winner() == interrupt
  claim @is_dispatching() or @is_beginning()
  claim @controller.mask == task_level(@image, @next_task())
  claim never panics

  proof interrupts_for_next_task(self)
  proof has_room(self)
  @push_frame()
  @program_counter = @controller.accept(interrupt)
  proof stack_leaves_queues(@board, @image, old @ram, @ram, @schedule.waiting)
  proof stack_leaves_timers(@board, @image, old @ram, @ram, @schedule.delayed)
  proof enters(self)
}

fn Machine.leave_interrupt(edit self) {
  @controller.mask = @pop()
  @program_counter = @pop()
  @program_counter |= u16(@pop()) << 8
}

// This has no loop, and is inlined, since otherwise a step takes a quarter more instructions.
inline fn Machine.run(edit self, most: Ticks) -> Event {
  proved require @is_in_step()
  claim @has_made(@schedule.run(@board, most), result)
  claim never panics
  claim terminates

  proof interrupts_for_next_task(self)
  if @controller.winner() is some(interrupt) { @enter_interrupt(interrupt) }
  proof fetches(self)
  if @image.code[@program_counter] is :dispatch(number) {
    @dispatch(number)
    proof begins_undisturbed(self)
    if @controller.winner() is not none { panic("nothing interrupts a task's beginning") }
  }

  proof fetches(self)
  match @image.code[@program_counter] {
    :dispatch(_) | :release => panic("only an interrupt leads to the kernel's code")
    :idle => :idled(most)
    :begin(task) => @begin(task)
    :step(task, step) => @step(task, step, most)
    :end(task) => @end(task)
  }
}
