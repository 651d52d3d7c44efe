// How the one stack stands for the tasks that have begun, and why it fits in its region.
import ../board { Board, SharedId, Step, TaskId }
import ../image { Image }
import ../layout { alarm_stack_size, lock_depth, stack_size_up_to, task_stack_size }
import ../linkage { entry_of, is_runnable }
import ../locks { are_lock_bytes, mask_is_the_highest }
import ../schedule {
  Frame, are_nested, ceiling, priority_of, raised_priority, running_priority, steps_of,
}
import ../validity { are_valid_steps, held_after }
import ./lines { task_level }
import ./waiting { stack_end }

// Says that a mask holds back just the tasks that a priority does, and never the alarm.
pub spec fn stands_for(board: Board, image: Image, mask: Int, priority: Int) -> Bool {
  0 <= mask < (image.plan.alarm_level else 128) and every task in 0..board.tasks.size {
    (task_level(image, task) <= mask) == (priority_of(board, task) <= priority)
  }
}

// A task's message and its own stack.
pub spec fn own_bytes(board: Board, task: TaskId) -> Int {
  claim result >= 0

  if task < board.tasks.size {
    Int(board.tasks[task].stack_bytes) + board.tasks[task].message_bytes()
  } else {
    0
  }
}

pub spec fn masks_of(image: Image, held: [SharedId]) -> [Int] {
  held.map(shared => Int(image.tables.masks.get(shared) else 0))
}

// From the stack pointer up, a task has a byte for each lock that it holds, then its own bytes, and
// then the mask and the address that it will return to.
pub spec fn holds_frames(
  board: Board,
  image: Image,
  stack: [u8],
  address: Int,
  mask: Int,
  frames: [Frame],
) -> Bool {
  decreases frames.size

  if not stands_for(board, image, mask, running_priority(board, frames)) { return false }
  frame = frames.last() else return address == 0 and stack.is_empty()
  held = frame.held(board)
  base = held.size + own_bytes(board, frame.task)
  frame.task < board.tasks.size
    and address == entry_of(board, image.plan, frame.task) + 1 + frame.next_step
    and base + 3 <= stack.size
    and are_lock_bytes(
      stack[..held.size],
      mask,
      task_level(image, frame.task),
      masks_of(image, held),
    )
    and holds_frames(
      board,
      image,
      stack[base + 3..],
      stack[base + 1] + 256 * Int(stack[base + 2]),
      stack[base],
      frames[..frames.size - 1],
    )
}

// Says that leaving the interrupt would go back to these frames.
pub spec fn returns_to(board: Board, image: Image, stack: [u8], frames: [Frame]) -> Bool {
  stack.size >= 3
    and holds_frames(board, image, stack[3..], stack[1] + 256 * Int(stack[2]), stack[0], frames)
}

// The highest of a task's level and its locks' masks holds back just what its raised priority does.
pub proof fn mask_stands_for_locks(
  board: Board,
  image: Image,
  frame: Frame,
  bytes: [u8],
  mask: Int,
) {
  spec (task, held) = (frame.task, frame.held(board))

  require is_runnable(board, image), frame.is_sound(board)
  require are_lock_bytes(bytes, mask, task_level(image, task), masks_of(image, held))

  claim stands_for(board, image, mask, raised_priority(board, task, held))

  mask_is_the_highest(bytes, mask, task_level(image, task), masks_of(image, held))
  prove every shared in held {
    shared < image.tables.masks.size
      and stands_for(
        board,
        image,
        image.tables.masks[shared],
        ceiling(board, shared, board.tasks.size),
      )
  }
}

pub proof fn frame_is_pushed(
  board: Board,
  image: Image,
  stack: [u8],
  frames: [Frame],
  task: TaskId,
) {
  require is_runnable(board, image), task < board.tasks.size, own_bytes(board, task) <= stack.size
  require returns_to(board, image, stack[own_bytes(board, task)..], frames)
  claim holds_frames(
    board,
    image,
    stack,
    entry_of(board, image.plan, task) + 1,
    task_level(image, task),
    frames + [Frame { task }],
  )
}

pub spec fn bytes_in_use(board: Board, frames: [Frame]) -> Int {
  frame = frames.last() else return 0
  bytes_in_use(board, frames[..frames.size - 1])
    + frame.held(board).size
    + own_bytes(board, frame.task)
    + 3
}

pub proof fn uses_its_bytes(
  board: Board,
  image: Image,
  stack: [u8],
  address: Int,
  mask: Int,
  frames: [Frame],
) {
  require holds_frames(board, image, stack, address, mask, frames)
  decreases frames.size
  claim stack.size == bytes_in_use(board, frames)

  if frames.last() is some(frame) {
    base = frame.held(board).size + own_bytes(board, frame.task)
    uses_its_bytes(
      board,
      image,
      stack[base + 3..],
      stack[base + 1] + 256 * Int(stack[base + 2]),
      stack[base],
      frames[..frames.size - 1],
    )
  }
}

pub proof fn return_uses_its_bytes(board: Board, image: Image, stack: [u8], frames: [Frame]) {
  require returns_to(board, image, stack, frames)
  claim stack.size == bytes_in_use(board, frames) + 3

  uses_its_bytes(board, image, stack[3..], stack[1] + 256 * Int(stack[2]), stack[0], frames)
}

// However the tasks preempt each other, they need no more stack than was costed, and they leave
// room for the alarm.
pub proof fn stack_has_room(board: Board, image: Image, frames: [Frame]) {
  require is_runnable(board, image), are_nested(board, frames)
  claim bytes_in_use(board, frames) + alarm_stack_size(board, image.plan) <= stack_end(image.layout)

  fits_levels(board, image, frames, 127)
}

proof fn fits_levels(board: Board, image: Image, frames: [Frame], level: Int) {
  require is_runnable(board, image), are_nested(board, frames), level >= 0
  require if frames.last() is some(frame) { task_level(image, frame.task) <= level }
  decreases level
  claim bytes_in_use(board, frames) <= stack_size_up_to(board, image.plan, level)

  if frames.last() is some(frame) {
    if task_level(image, frame.task) < level {
      fits_levels(board, image, frames, level - 1)
    } else {
      fits_levels(board, image, frames[..frames.size - 1], level - 1)
      depth_counts_held(board, steps_of(board, frame.task), frame.next_step)
    }
  }
}

proof fn depth_counts_held(board: Board, steps: [Step], count: Int) {
  require are_valid_steps(board, steps), 0 <= count <= steps.size
  decreases count
  claim held_after(steps[..count]).size == lock_depth(steps[..count])

  if count > 0 { depth_counts_held(board, steps, count - 1) }
}
