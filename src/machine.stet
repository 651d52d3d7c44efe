// The simulated board: a processor, the interrupt controller, and exactly the RAM that was costed.
// It has no scheduler. This file has its state and its one step, `apply`, and its parts are:
// - machine/hardware.stet: interrupts, the stack, and fetching the next instruction
// - machine/kernel.stet: the kernel's four calls, with machine/critical_sections.stet beneath them
// - machine/tasks.stet: the code that calls the kernel, which is the tasks' own and the alarm's
part machine/hardware, machine/kernel, machine/critical_sections, machine/tasks, proofs/machine

import ./alarm { Alarm }
import ./board { Board, Delay, PeripheralId, Start, Step, TaskId, Tick, Ticks }
import ./controller { Controller, Interrupt, Level }
import ./image { Image, Instruction }
import ./linkage { entry_of, is_runnable, number_of }
import ./locks {
  byte_for, can_remove, is_removed, lock_byte, lock_is_added, lock_is_found, lock_is_removed,
  mask_is_the_highest, remove_lock,
}
import ./message { fits_below_limit, load_message }
import ./proofs/delayed {
  alarm_has_room, alarm_timers_of, all_queues_are_kept, all_timer_lists_are_kept,
  changes_only_timers, finds_alarm_timers, finds_timers, first_is_its_own_first, has_timers,
  keeps_timers, masks_the_alarm, no_timer_is_set, other_timer_lists_are_kept, queues_have_no_timer,
  stack_leaves_timers, timer_is_set, timers_of, turns_are_dropped,
}
import ./proofs/lines {
  dispatcher_of, has_loaded, has_pending, is_set_up, is_started, line_of, lines_are_separate,
  loading_sets_up, task_level, vector_of, winner_is_first_in_line,
}
import ./proofs/stack {
  bytes_in_use, frame_is_pushed, holds_frames, mask_stands_for_locks, masks_of, own_bytes,
  return_uses_its_bytes, returns_to, stack_has_room, uses_its_bytes,
}
import ./proofs/waiting {
  differ_only_for, has_numbers_if_any_wait, has_queues, joins_at_the_back, leaves_altogether,
  leaves_from_the_front, looks_up, numbers_are_dropped, other_queues_are_kept, queues_start_empty,
  ready_has_room, rows_of, stack_end, stack_leaves_queues,
}
import ./queue { Queue, one_queue_is_kept }
import ./ram { same_outside }
import ./schedule {
  Delayed, Frame, Move, Schedule, are_within_limits, cancel_leaves_the_others, count_of,
  delayed_for, first_in_line, release_stays_sound, start_stays_sound, stays_sound, steps_of,
  unlocks_what_it_holds, with_delayed, without_task,
}
import ./tables { AlarmRow, DelayRow, DispatcherRow, LineRow, Rows, TaskRow, line_row_bytes }
import ./timers { Timers, one_timer_list_is_kept, ticks_until }
import ./validity { can_start, is_delayed, is_valid_start }
import ./world { Event, Input, is_valid_input }

pub type Machine {
  pub readonly board: read Board,
  image: read Image,
  pub readonly controller: Controller,
  alarm: Alarm = Alarm {},
  ram: List<u8>,
  program_counter: u16 = 0,
  stack_pointer: Size,
  lowest_stack_pointer: Size,
  worked: List<Tick>,  // How far each task is into a `work` step, which stands for its own code.
  pub readonly schedule: ProofOnly<Schedule> = proof_only(Schedule {}),  // what the rules say
}

fn load_controller(rows: [[u8; line_row_bytes]]) -> Controller {
  claim has_loaded(result, rows) and result.mask == 0
  claim every line in 0..64 { not result.pending_bit(line) }

  var controller = Controller()
  for bytes in rows {
    row = LineRow.decode(bytes)
    controller.enable(row.line, row.priority, row.vector)
  }

  controller
}

pub fn Machine.new(board: Board, image: Image) -> Machine {
  proved require is_runnable(board, image)
  claim result.is_in_step() and result.board == board and result.schedule == Schedule {}
  claim result.ram.size == image.layout.bytes
  claim never panics

  controller = load_controller(image.tables.lines)
  ram = List.filled(image.layout.bytes, u8(0))
  proof loading_sets_up(board, image, controller)
  proof queues_start_empty(board, image, ram)
  proof no_timer_is_set(board, image, ram)
  Machine {
    board,
    image,
    controller,
    ram,
    stack_pointer: image.layout.stack_top(),
    lowest_stack_pointer: image.layout.stack_top(),
    worked: List<Tick>.filled(board.tasks.size, 0),
  }
}

pub fn Machine.stack_used(self) -> Int { @image.layout.stack_top() - @stack_pointer }
pub fn Machine.most_stack_used(self) -> Int { @image.layout.stack_top() - @lowest_stack_pointer }

pub fn Machine.apply(edit self, input: Input) -> Event {
  proved require @is_in_step() and is_valid_input(@board, input)
  spec move = (old @schedule).apply(old @board, input)
  claim @is_in_step() and @board == old @board and result == move.event and @schedule == move.next

  // It never faults: its stack and its queues never overflow, and it stays inside the costed RAM.
  claim never panics
  claim terminates

  claim never uses Queue.push except [Machine.enqueue, Machine.drop_waiting]
  claim never uses Queue.pop except [Machine.dequeue, Machine.drop_waiting]
  claim never uses Queue.clear except [Machine.drop_waiting]
  claim never uses Queue.remove_all except [Machine.drop_waiting]
  claim never uses Queue.count except [
    Machine.is_full,
    Machine.enqueue,
    Machine.dequeue,
    Machine.drop_waiting,
  ]
  claim never uses Timers.add except [Machine.postpone]
  claim never uses Timers.pop except [Machine.take_timer]
  claim never uses Timers.clear except [Machine.drop_timers]
  claim never uses Timers.remove_all except [Machine.drop_timers]
  claim never uses Timers.count except [
    Machine.is_full,
    Machine.postpone,
    Machine.take_timer,
    Machine.drop_timers,
  ]

  proof stays_sound(@board, @schedule, input)
  proof rings_when_due(self)
  event = match input {
    :boot(start) => @start(start)
    :fire(peripheral) => @fire(peripheral)
    :run(ticks) => if @alarm.is_ringing() { @ring() } else { @run(@alarm.quiet_ticks(ticks)) }
  }

  @alarm.advance(event.ticks())
  @schedule = proof_only(move.next)
  event
}
