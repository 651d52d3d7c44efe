// The kernel's tables, byte for byte as they go in flash. Numbers are little-endian.
import ./controller { Level, Line, max_level, max_lines }
import ./queue { Queue }
import ./timers { Timers }

pub const line_row_bytes = 4
pub const dispatcher_row_bytes = 6
pub const task_row_bytes = 8
pub const alarm_row_bytes = 4
pub const delay_row_bytes = 2

// What boot writes to the controller. A line that has no row is never touched.
pub data LineRow { line: Line, priority: u8, vector: u16 }

// `ready` holds the numbers of the tasks that wait. `mask` guards it and those tasks' inboxes.
pub data DispatcherRow { line: Line, mask: Level, ready: Queue } where ready.slot_bytes == 1

// Only a task that can be started has a row. A handler's vector points straight at its code.
pub data TaskRow { entry: u16, dispatcher: u8, inbox: Queue }

// `timers` holds the numbers of the tasks whose starts are delayed, in the order that they fall
// due.
pub data AlarmRow { timers: Timers } where timers.number_bytes == 1

// Where a started task's own timers are. It's 0, the stack's address, if the task is never delayed.
pub data DelayRow { address: u16 }

// A started task's number, its row and its dispatcher's row.
pub data Rows { number: u8, task: TaskRow, dispatcher: DispatcherRow }

pub data Tables {
  lines: List<[u8; line_row_bytes]> = [],
  dispatchers: List<[u8; dispatcher_row_bytes]> = [],
  tasks: List<[u8; task_row_bytes]> = [],
  masks: List<u8> = [],

  // A board with no delayed start has neither of these. Otherwise each started task has a row.
  alarm: [u8; alarm_row_bytes]? = none,
  delays: List<[u8; delay_row_bytes]> = [],
}

pub fn Tables.bytes(self) -> Int {
  @lines.size * line_row_bytes
    + @dispatchers.size * dispatcher_row_bytes
    + @tasks.size * task_row_bytes
    + @masks.size
    + (if @alarm is none { 0 } else { alarm_row_bytes })
    + @delays.size * delay_row_bytes
}

pub fn Tables.rows(self, number: u8) -> Rows {
  task = TaskRow.decode(@tasks[number])
  Rows { number, task, dispatcher: DispatcherRow.decode(@dispatchers[task.dispatcher]) }
}

fn low(word: u16) -> u8 { u8(word % 256) }
fn high(word: u16) -> u8 { u8(word / 256) }

pub fn LineRow.encode(self) -> [u8; line_row_bytes] {
  claim LineRow.decode(result) == self

  [u8(@line), @priority, low(@vector), high(@vector)]
}

pub fn LineRow.decode(row: [u8; line_row_bytes]) -> LineRow {
  LineRow { line: row[0], priority: row[1], vector: row.load_le16(2) }
}

// The row that these bytes stand for, or none if a field is out of range.
pub spec fn DispatcherRow.read(row: [u8; dispatcher_row_bytes]) -> DispatcherRow? {
  if row[0] >= max_lines or row[1] > max_level or row.load_le16(4) == 0 { return none }
  ready = Queue { address: row.load_le16(2), slots: row.load_le16(4), slot_bytes: 1 }
  DispatcherRow { line: row[0], mask: row[1], ready }
}

pub fn DispatcherRow.encode(self) -> [u8; dispatcher_row_bytes] {
  claim DispatcherRow.read(result) == self

  (address, slots) = (@ready.address, @ready.slots)
  [u8(@line), u8(@mask), low(address), high(address), low(slots), high(slots)]
}

pub fn DispatcherRow.decode(row: [u8; dispatcher_row_bytes]) -> DispatcherRow {
  claim DispatcherRow.read(row) == result

  ready = Queue { address: row.load_le16(2), slots: row.load_le16(4), slot_bytes: 1 }
  DispatcherRow { line: row[0], mask: row[1], ready }
}

pub spec fn TaskRow.read(row: [u8; task_row_bytes]) -> TaskRow? {
  if row.load_le16(5) == 0 { return none }
  inbox = Queue { address: row.load_le16(3), slots: row.load_le16(5), slot_bytes: row[7] }
  TaskRow { entry: row.load_le16(0), dispatcher: row[2], inbox }
}

pub fn TaskRow.encode(self) -> [u8; task_row_bytes] {
  claim TaskRow.read(result) == self

  Queue { address, slots, slot_bytes } = @inbox
  [
    low(@entry),
    high(@entry),
    @dispatcher,
    low(address),
    high(address),
    low(slots),
    high(slots),
    slot_bytes,
  ]
}

pub fn TaskRow.decode(row: [u8; task_row_bytes]) -> TaskRow {
  claim TaskRow.read(row) == result

  inbox = Queue { address: row.load_le16(3), slots: row.load_le16(5), slot_bytes: row[7] }
  TaskRow { entry: row.load_le16(0), dispatcher: row[2], inbox }
}

pub spec fn AlarmRow.read(row: [u8; alarm_row_bytes]) -> AlarmRow? {
  if row.load_le16(2) == 0 { return none }
  AlarmRow {
    timers: Timers { address: row.load_le16(0), slots: row.load_le16(2), number_bytes: 1 },
  }
}

pub fn AlarmRow.encode(self) -> [u8; alarm_row_bytes] {
  claim AlarmRow.read(result) == self

  [low(@timers.address), high(@timers.address), low(@timers.slots), high(@timers.slots)]
}

pub fn AlarmRow.decode(row: [u8; alarm_row_bytes]) -> AlarmRow {
  claim AlarmRow.read(row) == result

  AlarmRow {
    timers: Timers { address: row.load_le16(0), slots: row.load_le16(2), number_bytes: 1 },
  }
}

pub fn DelayRow.encode(self) -> [u8; delay_row_bytes] {
  claim DelayRow.decode(result) == self

  [low(@address), high(@address)]
}

pub fn DelayRow.decode(row: [u8; delay_row_bytes]) -> DelayRow {
  DelayRow { address: row.load_le16(0) }
}

// A task's timers have the shape of its inbox.
pub fn DelayRow.timers(self, task: TaskRow) -> Timers? {
  if @address == 0 { return none }
  Timers { address: @address, slots: task.inbox.slots, number_bytes: task.inbox.slot_bytes }
}
