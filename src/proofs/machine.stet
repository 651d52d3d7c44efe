// How the machine's registers and RAM stand for a Schedule, and why each of its moves keeps that.
// An interrupt takes it from `is_in_step` through `is_dispatching` and `is_beginning`, and back.
part of machine

spec fn Machine.top(self) -> Int { stack_end(@image.layout) }

spec fn Machine.stack(self) -> [u8] {
  if @stack_pointer <= @top() <= @ram.size { @ram[@stack_pointer..@top()] } else { [] }
}

spec fn Machine.is_sound(self) -> Bool {
  is_runnable(@board, @image)
    and is_set_up(@board, @image, @controller)
    and @schedule.is_sound(@board)
    and @stack_pointer <= @top() <= @ram.size
    and @alarm.count == @schedule.now % 65_536
}

spec fn Machine.has_waiting(self, waiting: [Start]) -> Bool {
  @is_sound()
    and has_queues(@board, @image, @ram, waiting)
    and has_pending(@board, @image, @controller, waiting)
}

// The alarm is set for the first delayed start, and for nothing else.
spec fn Machine.has_delayed(self, delayed: [Delayed]) -> Bool {
  has_timers(@board, @image, @ram, delayed)
    and if @alarm.setting is some(setting) {
      delayed.size > 0 and setting == delayed[0].due % 65_536
    } else {
      delayed.is_empty()
    }
}

spec fn Machine.has_starts(self) -> Bool {
  @has_waiting(@schedule.waiting) and @has_delayed(@schedule.delayed)
}

spec fn Machine.masks_alarm(self) -> Bool {
  @image.plan.alarm_level is some(level) and @controller.mask >= level
}

// Says that these are the task's rows.
spec fn Machine.has_found(self, id: TaskId, rows: Rows) -> Bool {
  is_started(@board, id) and rows_of(@board, @image, id) == rows
}

spec fn Machine.has_worked(self, frames: [Frame]) -> Bool {
  @worked.size == @board.tasks.size
    and (every frame in frames { @worked.get(frame.task) == frame.worked })
    and every task, ticks in @worked {
      ticks == 0 or any frame in frames { frame.task == task }
    }
}

spec fn Machine.has_frames(self, frames: [Frame]) -> Bool {
  @has_worked(frames)
    and holds_frames(@board, @image, @stack(), @program_counter, @controller.mask, frames)
}

spec fn Machine.has_made(self, move: Move, event: Event) -> Bool {
  event == move.event
    and @has_waiting(move.next.waiting)
    and @has_frames(move.next.frames)
    and @has_delayed(move.next.delayed)
}

pub spec fn Machine.is_in_step(self) -> Bool { @has_starts() and @has_frames(@schedule.frames) }

// It has taken the alarm's interrupt, and the start that's due is still in its timers.
spec fn Machine.is_releasing(self) -> Bool {
  @schedule.must_release()
    and @has_starts()
    and @masks_alarm()
    and @has_worked(@schedule.frames)
    and returns_to(@board, @image, @stack(), @schedule.frames)
}

spec fn Machine.next_task(self) -> TaskId {
  if @schedule.next_to_begin(@board) is some(at) { @schedule.waiting[at].task } else { 0 }
}

// It has taken a dispatcher's interrupt, and the next task to begin is still in its queues.
spec fn Machine.is_dispatching(self) -> Bool {
  at = @schedule.next_to_begin(@board) else return false
  task = @schedule.waiting[at].task
  is_started(@board, task) and @has_accepted(task)
}

spec fn Machine.has_accepted(self, task: TaskId) -> Bool {
  @is_sound()
    and task < @board.tasks.size
    and has_queues(@board, @image, @ram, @schedule.waiting)
    and (every line in 0..64 {
      @controller.pending_bit(line)
        == (line != line_of(@board, @image, task)
          and any start in @schedule.waiting { line_of(@board, @image, start.task) == line })
    })
    and @program_counter == vector_of(@board, @image, task)
    and @has_delayed(@schedule.delayed)
    and @has_worked(@schedule.frames)
    and returns_to(@board, @image, @stack(), @schedule.frames)
}

// It's at the entry of the next task to begin, with that task's message on the stack.
spec fn Machine.is_beginning(self) -> Bool {
  at = @schedule.next_to_begin(@board) else return false
  Start { task, message, after: _ } = @schedule.waiting[at]
  bytes = @board.tasks.get(task)?.message_bytes() else return false
  @has_waiting(@schedule.waiting.without(at))
    and @program_counter == entry_of(@board, @image.plan, task)
    and @has_delayed(@schedule.delayed)
    and @has_worked(@schedule.frames)
    and bytes <= @stack().size
    and little_endian(@stack()[..bytes]) == message
    and returns_to(@board, @image, @stack()[bytes..], @schedule.frames)
}

// No task may begin, and this instruction is the running task's next.
spec fn Machine.is_at(self, instruction: Instruction) -> Bool {
  @is_in_step()
    and @schedule.next_to_begin(@board) is none
    and instruction == next_instruction(@board, @schedule.frames)
}

spec fn next_instruction(board: Board, frames: [Frame]) -> Instruction {
  frame = frames.last() else return :idle
  step = steps_of(board, frame.task).get(frame.next_step) else return :end(frame.task)
  :step(frame.task, step)
}

spec fn Machine.is_set_up_like(self, before: Machine) -> Bool {
  identical(@board, before.board)
    and identical(@image, before.image)
    and @schedule == before.schedule
    and @alarm == before.alarm
    and @controller.is_set_up_like(before.controller)
    and @stack_pointer <= @top()
}

// What the running task does to its stack and its mask leaves the waiting and the delayed tasks
// alone.
proof fn stack_leaves_starts(before: Machine, after: Machine, waiting: [Start]) {
  require before.has_waiting(waiting), after.is_set_up_like(before)
  require after.controller.pending == before.controller.pending,
    same_outside(after.ram, before.ram, 0, before.top())
  require before.has_delayed(before.schedule.delayed)
  claim after.has_waiting(waiting) and after.has_delayed(before.schedule.delayed)

  stack_leaves_queues(before.board, before.image, before.ram, after.ram, waiting)
  stack_leaves_timers(before.board, before.image, before.ram, after.ram, before.schedule.delayed)
}

// What the kernel does to the timers leaves the waiting tasks and the stack alone.
proof fn timers_leave_waiting_and_stack(before: Machine, after: Machine) {
  require before.has_waiting(before.schedule.waiting),
    changes_only_timers(before.image.layout, before.ram, after.ram)
  require identical(after, Machine {
    ..before,
    ram: after.ram,
    alarm: Alarm { ..before.alarm, setting: after.alarm.setting },
  })

  claim after.has_waiting(before.schedule.waiting) and after.stack() == before.stack()

  all_queues_are_kept(before.board, before.image, before.ram, after.ram, before.schedule.waiting)
}

proof fn rings_when_due(machine: Machine) {
  require machine.is_in_step()
  claim machine.alarm.is_ringing() == machine.schedule.must_release()
  claim if machine.alarm.setting is some(setting) {
    ticks_until(setting, machine.alarm.count)
      == machine.schedule.delayed[0].due - machine.schedule.now
  }
}

// No task shares the alarm's line or reaches its level, and the stack has room for it.
proof fn alarm_is_free(machine: Machine) {
  spec (board, image, schedule) = (machine.board, machine.image, machine.schedule)

  require machine.is_in_step(), schedule.must_release()

  claim image.plan.alarm_level is some(level)
    and board.alarm_line() is some(line)
    and machine.controller.mask < level
    and not machine.controller.pending_bit(line)
    and every other in 0..64 {
      if machine.controller.pending_bit(other) { machine.controller.priority(other) < 2 * level }
    }

  claim machine.stack_pointer >= 3 + Int(board.alarm_stack_bytes)
  claim image.code.get(1 + image.plan.dispatchers.size) == :release

  prove image.plan.delayed[schedule.delayed[0].start.task]
  prove every task in 0..board.tasks.size { board.alarm_line() != line_of(board, image, task) }
  stack_has_room(board, image, schedule.frames)
  uses_its_bytes(
    board,
    image,
    machine.stack(),
    machine.program_counter,
    machine.controller.mask,
    schedule.frames,
  )
}

proof fn interrupts_for_next_task(machine: Machine) {
  spec (board, image, schedule) = (machine.board, machine.image, machine.schedule)

  require machine.is_in_step()

  claim (machine.controller.winner() is none) == (schedule.next_to_begin(board) is none)
  claim if machine.controller.winner() is some(won) and schedule.next_to_begin(board) is some(at) {
    won.line == line_of(board, image, schedule.waiting[at].task)
      and won.priority / 2 == task_level(image, schedule.waiting[at].task)
  }

  winner_is_first_in_line(board, image, machine.controller, schedule.waiting)
}

proof fn begins_undisturbed(machine: Machine) {
  spec (board, image, schedule) = (machine.board, machine.image, machine.schedule)

  require machine.is_beginning(), machine.controller.mask == task_level(image, machine.next_task())

  claim machine.controller.winner() is none

  if schedule.next_to_begin(board) is some(at) {
    winner_is_first_in_line(board, image, machine.controller, schedule.waiting.without(at))
  }
}

proof fn fetches(machine: Machine) {
  spec (board, image, schedule) = (machine.board, machine.image, machine.schedule)
  spec instruction = image.code.get(machine.program_counter)
  claim if machine.is_in_step() { instruction == next_instruction(board, schedule.frames) }
  claim if machine.is_beginning() and schedule.next_to_begin(board) is some(at) {
    instruction == :begin(schedule.waiting[at].task)
  }

  claim if machine.is_dispatching() and schedule.next_to_begin(board) is some(at) {
    instruction is some(:dispatch(number))
      and number == dispatcher_of(board, image, schedule.waiting[at].task)
  }
}

// A handler waits in its pending bit, and in no queue.
proof fn handler_has_no_queue(
  board: Board,
  image: Image,
  ram: [u8],
  task: TaskId,
  waiting: [Start],
  next: [Start],
) {
  require is_runnable(board, image), task < board.tasks.size, not is_started(board, task)
  require has_queues(board, image, ram, waiting), differ_only_for(board, image, waiting, next, task)
  claim has_queues(board, image, ram, next)

  has_own_line(board, image, task)
}

proof fn has_own_line(board: Board, image: Image, task: TaskId) {
  require is_runnable(board, image), task < board.tasks.size, not is_started(board, task)
  claim every other in 0..board.tasks.size {
    other == task or line_of(board, image, other) != line_of(board, image, task)
  }
}

proof fn fires(machine: Machine, peripheral: PeripheralId) {
  spec (board, image, schedule) = (machine.board, machine.image, machine.schedule)
  spec move = schedule.fire(board, peripheral)

  require machine.is_in_step(), is_valid_input(board, :fire(peripheral))

  spec line = board.peripherals[peripheral].line
  claim has_queues(board, image, machine.ram, move.next.waiting)
  claim machine.controller.enable_bit(line) == (move.event is not :ignored(_))
  claim move.event is :ignored(_)
    or machine.controller.pending_bit(line) == (move.event is :missed(_))

  if board.tasks.find_where(task => task.trigger == :handler(peripheral)) is some(task) {
    start = Start { task, message: 0 }
    has_own_line(board, image, task)
    joins_at_the_back(board, image, schedule.waiting, start)
  }
}

// The next task to begin is the oldest on its line.
proof fn next_is_oldest(board: Board, image: Image, schedule: Schedule, at: Int) {
  require is_runnable(board, image), schedule.is_sound(board), schedule.next_to_begin(board) == at

  spec task = schedule.waiting[at].task
  claim every earlier in schedule.waiting[..at] {
    line_of(board, image, earlier.task) != line_of(board, image, task)
  }
}

// A handler needs no dispatcher, as its vector is its entry.
proof fn enters(machine: Machine) {
  spec (board, image, schedule) = (machine.board, machine.image, machine.schedule)

  require schedule.next_to_begin(board) is some(at)
    and machine.has_accepted(schedule.waiting[at].task)

  claim machine.is_dispatching() or machine.is_beginning()

  if schedule.next_to_begin(board) is some(at)
      and not is_started(board, schedule.waiting[at].task) {
    task = schedule.waiting[at].task
    next_is_oldest(board, image, schedule, at)
    leaves_from_the_front(board, image, schedule.waiting, at)
    has_own_line(board, image, task)
    handler_has_no_queue(
      board,
      image,
      machine.ram,
      task,
      schedule.waiting,
      schedule.waiting.without(at),
    )
    prove count_of(schedule.waiting.without(at), task) == 0
    prove has_pending(board, image, machine.controller, schedule.waiting.without(at))
    prove machine.is_beginning()
  }
}

proof fn begins(before: Machine, after: Machine) {
  spec (board, image, schedule) = (before.board, before.image, before.schedule)
  spec task = before.next_task()

  require before.is_beginning(),
    before.controller.mask == task_level(image, task),
    after.is_set_up_like(before)
  require after.ram == before.ram,
    after.worked == before.worked,
    identical(after.controller, before.controller)
  require after.program_counter == before.program_counter + 1
  require after.stack_pointer == before.stack_pointer - board.tasks[task].stack_bytes

  claim schedule.next_to_begin(board) is some(at)
    and after.has_made(schedule.begin(at), :began(schedule.waiting[at]))

  if schedule.next_to_begin(board) is some(at) {
    stack_leaves_starts(before, after, schedule.waiting.without(at))
    frame_is_pushed(board, image, after.stack(), schedule.frames, task)
    prove every frame in schedule.frames { frame.task != task }
  }
}

// The running task has finished a step.
proof fn steps_on(before: Machine, after: Machine, task: TaskId, step: Step) {
  spec (board, image, frames) = (before.board, before.image, before.schedule.frames)
  spec (stack, mask) = (before.stack(), before.controller.mask)

  require before.is_at(:step(task, step)),
    identical(after.board, board),
    identical(after.image, image)
  require after.program_counter == before.program_counter + 1
  require if step is :work(_) {
    after.worked == before.worked.with_item_at(task, 0)
  } else {
    after.worked == before.worked
  }

  require match step {
    :lock(shared) => after.stack() == [u8(byte_for(mask, image.tables.masks[shared]))] + stack
      and after.controller.mask == max(mask, image.tables.masks[shared])
    :unlock(shared) =>
      is_removed(stack, mask, image.tables.masks[shared], after.stack(), after.controller.mask)
    :work(_) | :start(_) | :cancel(_) => after.stack() == stack and after.controller.mask == mask
  }

  spec top = frames[frames.size - 1]
  spec next = Frame { task, next_step: top.next_step + 1 }
  claim after.has_frames(frames[..frames.size - 1] + [next])

  prove steps_of(board, task)[..next.next_step][..top.next_step]
    == steps_of(board, task)[..top.next_step]
  (level, masks) = (task_level(image, task), masks_of(image, top.held(board)))
  if step is :lock(shared) {
    own = Int(image.tables.masks[shared])
    lock_is_added(stack[..masks.size], mask, level, masks, own, after.stack()[0])
    prove next.held(board) == top.held(board) + [shared]
    prove masks_of(image, next.held(board)) == masks + [own]
    prove after.stack()[..masks.size + 1] == [after.stack()[0]] + stack[..masks.size]
  }

  if step is :unlock(shared) {
    unlocks_what_it_holds(board, top, shared)
    which = top.held(board).find_last_where(other => other == shared) else 0
    prove next.held(board) == top.held(board).without(which)
    lock_is_removed(stack, mask, level, masks, which, after.stack(), after.controller.mask)
    prove masks_of(image, next.held(board)) == masks.without(which)
  }

  if step is :work(_) | :start(_) | :cancel(_) { prove top.held(board) == next.held(board) }
  mask_stands_for_locks(
    board,
    image,
    next,
    after.stack()[..next.held(board).size],
    after.controller.mask,
  )
  prove after.stack()[next.held(board).size + own_bytes(board, task) + 3..]
    == stack[top.held(board).size + own_bytes(board, task) + 3..]
  prove after.has_worked(frames[..frames.size - 1] + [next])
}

// The stack has room for all that the next task to begin has yet to put on it.
proof fn has_room(machine: Machine) {
  spec (board, image, schedule) = (machine.board, machine.image, machine.schedule)
  spec (task, stack) = (machine.next_task(), machine.stack())

  require machine.is_sound(), schedule.next_to_begin(board) is not none

  claim if machine.is_in_step() { machine.stack_pointer >= 3 }
  claim if machine.is_dispatching() { machine.stack_pointer >= board.tasks[task].message_bytes() }
  claim if machine.is_beginning() { machine.stack_pointer >= board.tasks[task].stack_bytes }

  stack_has_room(board, image, schedule.frames + [Frame { task }])
  if machine.is_in_step() {
    uses_its_bytes(
      board, image, stack, machine.program_counter, machine.controller.mask, schedule.frames,
    )
  }

  if machine.is_dispatching() { return_uses_its_bytes(board, image, stack, schedule.frames) }
  if machine.is_beginning() {
    return_uses_its_bytes(board, image, stack[board.tasks[task].message_bytes()..], schedule.frames)
  }
}

proof fn has_room_to_lock(machine: Machine, task: TaskId, shared: Size) {
  spec (board, image, schedule) = (machine.board, machine.image, machine.schedule)

  require machine.is_at(:step(task, :lock(shared)))

  claim machine.stack_pointer > 0
    and shared < image.tables.masks.size
    and image.tables.masks[shared] <= 127

  top = schedule.frames[schedule.frames.size - 1]
  next = Frame { task, next_step: top.next_step + 1 }
  stack_has_room(board, image, schedule.frames[..schedule.frames.size - 1] + [next])
  uses_its_bytes(
    board,
    image,
    machine.stack(),
    machine.program_counter,
    machine.controller.mask,
    schedule.frames,
  )
}

proof fn can_unlock(machine: Machine, task: TaskId, shared: Size) {
  spec (board, image, schedule) = (machine.board, machine.image, machine.schedule)

  require machine.is_at(:step(task, :unlock(shared)))

  claim shared < image.tables.masks.size
    and image.tables.masks[shared] <= 127
    and can_remove(machine.stack(), machine.controller.mask, image.tables.masks[shared])

  top = schedule.frames[schedule.frames.size - 1]
  held = top.held(board)
  unlocks_what_it_holds(board, top, shared)
  which = held.find_last_where(other => other == shared) else 0
  lock_is_found(
    machine.stack(),
    machine.controller.mask,
    task_level(image, task),
    masks_of(image, held),
    which,
  )
}

// In whatever order the running task has unlocked, the mask covers its own level and all that it
// still holds, and is no higher.
pub proof fn masks_just_what_is_held(machine: Machine, frame: Frame) {
  spec (image, mask) = (machine.image, machine.controller.mask)
  spec (level, held) = (task_level(image, frame.task), frame.held(machine.board))

  require machine.is_in_step(), machine.schedule.frames.last() == frame

  claim level <= mask and every own in masks_of(image, held) { own <= mask }
  claim mask == level or masks_of(image, held).has(mask)

  mask_is_the_highest(machine.stack()[..held.size], mask, level, masks_of(image, held))
}
