// What the kit maker describes: a board, the tasks to run on it, and what its peripherals will do.
import ./controller { Level, Line, max_lines }

// The board has 16-bit addresses.
pub const address_space = 1 << 16

// Each of these is a position in one of the Board's lists.
pub type TaskId = Size
pub type SharedId = Size
pub type PeripheralId = Size

// A higher priority is more urgent. Only the order matters, so there may be gaps.
pub type Priority = Int where it >= 0
pub type Tick = Int where it >= 0
pub type Ticks = Int where it >= 1
pub type LineCount = Int where 0 <= it <= max_lines
pub type RamSize = Int where 0 <= it <= address_space
pub type Limit = u16 where it >= 1
pub type Delay = u16 where it >= 1  // The alarm counts ticks in 16 bits.

pub data Peripheral { name: Text, line: Line }
pub data Shared { name: Text, bytes: u16 }
pub data Start { task: TaskId, message: u64, after: Delay? = none }
pub type Step = work(Ticks) | lock(SharedId) | unlock(SharedId) | start(Start) | cancel(TaskId)

pub type Trigger =
  | handler(PeripheralId)  // The task runs when the peripheral fires.
  | started(Inbox)         // It runs once for each start.

// `limit` starts may wait, each with its message.
pub data Inbox { limit: Limit, message_bytes: u8 }

pub data Task {
  name: Text,
  priority: Priority,
  trigger: Trigger,
  stack_bytes: u16,
  steps: List<Step>,
}

pub data Firing { peripheral: PeripheralId, first: Tick, period: Ticks? }

pub data Board {
  lines: LineCount,
  levels: Level,
  ram: RamSize,
  peripherals: List<Peripheral> = [],
  alarm: PeripheralId? = none,  // The kernel has this one to itself, to time delayed starts.
  alarm_stack_bytes: u16 = 0,
  shared: List<Shared> = [],
  tasks: List<Task> = [],
  boot: List<Start> = [],
  firings: List<Firing> = [],
}

pub fn Task.is_started(self) -> Bool { @trigger is :started(_) }

pub fn Task.message_bytes(self) -> u8 {
  match @trigger {
    :handler(_) => 0
    :started(inbox) => inbox.message_bytes
  }
}

pub fn Board.handler_of(self, peripheral: PeripheralId) -> TaskId? {
  @tasks.find_where(task => task.trigger == :handler(peripheral))
}

pub fn Board.alarm_line(self) -> Line? { @peripherals.get(try @alarm)?.line }
