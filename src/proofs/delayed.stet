// How the timers in RAM stand for the delayed starts. waiting.stet does the same for queues.
import ../board { Board, Start, TaskId }
import ../image { Image }
import ../layout { Layout, Purpose, cost, delayed_limit }
import ../linkage { begins_at, fills_region, is_runnable, number_of }
import ../queue { one_queue_is_kept }
import ../ram { are_apart, same_outside }
import ../schedule {
  Delayed, are_on_time, delayed_for, goes_between, have_slots, joins_its_own, limit_of,
  own_are_on_time, with_delayed,
}
import ../tables { AlarmRow, DelayRow }
import ../timers { Timer, Timers, is_added, is_slot_for, one_timer_list_is_kept, ticks_until }
import ../validity { is_delayed }
import ./lines { is_started }
import ./waiting { has_queues, has_queues_of, looks_up, rows_of, stack_end }

pub spec fn alarm_timers_of(image: Image) -> Timers? {
  opaque

  AlarmRow.read(try image.tables.alarm)?.timers
}

pub spec fn timers_of(board: Board, image: Image, id: TaskId) -> Timers? {
  opaque

  row = DelayRow.decode(try image.tables.delays.get(number_of(board, id)))
  row.timers((try rows_of(board, image, id)).task)
}

pub spec fn turns_of(board: Board, delayed: [Delayed]) -> [Timer] {
  delayed.map(each => Timer { due: each.due % 65_536, number: number_of(board, each.start.task) })
}

pub spec fn messages_of(delayed: [Delayed]) -> [Timer] {
  delayed.map(each => Timer { due: each.due % 65_536, number: each.start.message })
}

pub spec fn has_timers_of(
  board: Board,
  image: Image,
  ram: [u8],
  delayed: [Delayed],
  task: TaskId,
) -> Bool {
  if timers_of(board, image, task) is some(own) {
    own.holds(ram, messages_of(delayed_for(delayed, task)))
  }
}

// The alarm's timers have each start's turn, and its task's own timers have its message.
pub spec fn has_timers(board: Board, image: Image, ram: [u8], delayed: [Delayed]) -> Bool {
  (if alarm_timers_of(image) is some(all) { all.holds(ram, turns_of(board, delayed)) })
    and every task in 0..board.tasks.size { has_timers_of(board, image, ram, delayed, task) }
}

pub spec fn is_timer_byte(layout: Layout, address: Int) -> Bool {
  opaque

  any region in layout.regions {
    region.purpose is :alarm_timers | :task_timers(_)
      and region.address <= address < region.address + region.bytes
  }
}

pub spec fn keeps_timers(layout: Layout, before: [u8], after: [u8]) -> Bool {
  after.size == before.size
    and every i in 0..after.size { not is_timer_byte(layout, i) or after[i] == before[i] }
}

pub spec fn changes_only_timers(layout: Layout, before: [u8], after: [u8]) -> Bool {
  after.size == before.size
    and every i in 0..after.size { is_timer_byte(layout, i) or after[i] == before[i] }
}

pub spec fn is_set_aside(layout: Layout, timers: Timers) -> Bool {
  timers.end() <= layout.bytes
    and every i in timers.address..timers.end() { is_timer_byte(layout, i) }
}

pub proof fn finds_alarm_timers(board: Board, image: Image) {
  require is_runnable(board, image)
  claim (alarm_timers_of(image) is none) == (image.plan.alarm_level is none)
  claim if alarm_timers_of(image) is some(all) {
    image.tables.alarm is some(bytes)
      and AlarmRow.read(bytes)?.timers == all
      and all.number_bytes == 1
      and all.slots == delayed_limit(board, image.plan, board.tasks.size)
      and fills_region(image.layout, :alarm_timers, all.span())
  }

  claim if alarm_timers_of(image) is some(all) { is_set_aside(image.layout, all) }
}

// What the kernel finds when it looks up a task's timers.
pub proof fn finds_timers(board: Board, image: Image, id: TaskId) {
  require is_runnable(board, image), id < board.tasks.size
  claim (timers_of(board, image, id) is not none)
    == (is_started(board, id) and is_delayed(board, id))
  claim if timers_of(board, image, id) is some(own) {
    own.slots == limit_of(board, id)
      and own.number_bytes == board.tasks[id].message_bytes()
      and fills_region(image.layout, :task_timers(id), own.span())
  }

  claim if timers_of(board, image, id) is some(own) {
    is_set_aside(image.layout, own)
      and alarm_timers_of(image) is some(all)
      and are_apart(own.span(), all.span())
  }

  finds_alarm_timers(board, image)
  if is_started(board, id) {
    looks_up(board, image, id)
    if timers_of(board, image, id) is some(own) {
      prove image.plan.delayed[id] and begins_at(image.layout, :task_timers(id), own.address)
      prove cost(board, image.plan, :task_timers(id)) == own.end() - own.address
    }
  }
}

// A delayed task's queue mask holds the alarm back.
pub proof fn masks_the_alarm(board: Board, image: Image, id: TaskId) {
  require is_runnable(board, image), is_started(board, id), is_delayed(board, id)
  claim rows_of(board, image, id) is some(rows) and image.plan.alarm_level == rows.dispatcher.mask

  looks_up(board, image, id)
}

pub proof fn queues_have_no_timer(board: Board, image: Image, id: TaskId) {
  require is_runnable(board, image), is_started(board, id)
  claim rows_of(board, image, id) is some(rows)
    and (every i in rows.task.inbox.address..rows.task.inbox.end() {
      not is_timer_byte(image.layout, i)
    })
    and every i in rows.dispatcher.ready.address..rows.dispatcher.ready.end() {
      not is_timer_byte(image.layout, i)
    }

  looks_up(board, image, id)
}

pub proof fn no_timer_is_set(board: Board, image: Image, ram: [u8]) {
  require is_runnable(board, image), ram.size == image.layout.bytes, every byte in ram { byte == 0 }
  claim has_timers(board, image, ram, [])

  prove every task in 0..board.tasks.size { has_timers_of(board, image, ram, [], task) } by {
    finds_timers(board, image, task)
  }
}

// Changing anything but the timers leaves all of them alone.
pub proof fn all_timer_lists_are_kept(
  board: Board,
  image: Image,
  before: [u8],
  after: [u8],
  delayed: [Delayed],
) {
  require is_runnable(board, image), has_timers(board, image, before, delayed)
  require keeps_timers(image.layout, before, after)
  claim has_timers(board, image, after, delayed)

  if alarm_timers_of(image) is some(all) { one_timer_list_is_kept(all, before, after) }
  prove every task in 0..board.tasks.size { has_timers_of(board, image, after, delayed, task) } by {
    finds_timers(board, image, task)
    if timers_of(board, image, task) is some(own) { one_timer_list_is_kept(own, before, after) }
  }
}

pub proof fn stack_leaves_timers(
  board: Board,
  image: Image,
  before: [u8],
  after: [u8],
  delayed: [Delayed],
) {
  require is_runnable(board, image), has_timers(board, image, before, delayed)
  require same_outside(after, before, 0, stack_end(image.layout))
  claim has_timers(board, image, after, delayed)

  all_timer_lists_are_kept(board, image, before, after, delayed)
}

// Changing only timers leaves all the queues alone.
pub proof fn all_queues_are_kept(
  board: Board,
  image: Image,
  before: [u8],
  after: [u8],
  waiting: [Start],
) {
  require is_runnable(board, image), has_queues(board, image, before, waiting)
  require changes_only_timers(image.layout, before, after)
  claim has_queues(board, image, after, waiting)

  prove every task in 0..board.tasks.size { has_queues_of(board, image, after, waiting, task) } by {
    if rows_of(board, image, task) is some(rows) {
      queues_have_no_timer(board, image, task)
      one_queue_is_kept(rows.task.inbox, before, after)
      one_queue_is_kept(rows.dispatcher.ready, before, after)
    }
  }
}

// Changing the alarm's timers and one task's own leaves all the others alone.
pub proof fn other_timer_lists_are_kept(
  board: Board,
  image: Image,
  task: TaskId,
  before: [u8],
  after: [u8],
  delayed: [Delayed],
  next: [Delayed],
) {
  require is_runnable(board, image), task < board.tasks.size, after.size == before.size
  require has_timers(board, image, before, delayed), has_timers_of(board, image, after, next, task)
  require every other in 0..board.tasks.size {
    other == task or delayed_for(next, other) == delayed_for(delayed, other)
  }

  require alarm_timers_of(image) is some(all)
    and all.holds(after, turns_of(board, next))
    and timers_of(board, image, task) is some(own)
    and every i in 0..after.size {
      all.address <= i < all.end() or own.address <= i < own.end() or after[i] == before[i]
    }

  claim has_timers(board, image, after, next) and changes_only_timers(image.layout, before, after)

  finds_alarm_timers(board, image)
  finds_timers(board, image, task)
  prove every other in 0..board.tasks.size { has_timers_of(board, image, after, next, other) } by {
    if other != task and timers_of(board, image, other) is some(theirs) {
      finds_timers(board, image, other)
      one_timer_list_is_kept(theirs, before, after)
    }
  }
}

// The alarm's count wraps, but no start is so far off that it could be taken for a sooner one.
proof fn wraps_safely(due: Int, now: Int) {
  require 0 <= now <= due <= now + 65_535
  claim ticks_until(due % 65_536, now % 65_536) == due - now
}

proof fn slot_is_right(delayed: [Delayed], timers: [Timer], now: Int, new: Delayed, slot: Int) {
  require now >= 0, are_on_time(delayed, now), timers.size == delayed.size
  require every at, timer in timers { timer.due == delayed[at].due % 65_536 }
  require is_slot_for(timers, slot, now % 65_536, new.due - now)
  claim with_delayed(delayed, new) == delayed[..slot] + [new] + delayed[slot..]

  // The search compared wrapped counts, and the rules compare ticks.
  if slot > 0 { wraps_safely(delayed[slot - 1].due, now) }
  if slot < delayed.size { wraps_safely(delayed[slot].due, now) }
  goes_between(delayed, now, new, slot)
}

proof fn turn_is_added(board: Board, delayed: [Delayed], after: [Timer], now: Int, new: Delayed) {
  spec before = turns_of(board, delayed)
  spec turn = Timer { due: new.due % 65_536, number: number_of(board, new.start.task) }

  require 0 <= now < new.due, are_on_time(delayed, now)
  require is_added(before, after, now % 65_536, new.due - now, turn.number)

  claim after == turns_of(board, with_delayed(delayed, new))

  prove every slot in 0..=before.size {
    if is_slot_for(before, slot, now % 65_536, new.due - now) {
      turns_of(board, with_delayed(delayed, new)) == before[..slot] + [turn] + before[slot..]
    }
  } by {
    slot_is_right(delayed, before, now, new, slot)
  }
}

proof fn message_is_added(delayed: [Delayed], after: [Timer], now: Int, new: Delayed) {
  spec before = messages_of(delayed)
  spec timer = Timer { due: new.due % 65_536, number: new.start.message }

  require 0 <= now < new.due, are_on_time(delayed, now)
  require is_added(before, after, now % 65_536, new.due - now, timer.number)

  claim after == messages_of(with_delayed(delayed, new))

  prove every slot in 0..=before.size {
    if is_slot_for(before, slot, now % 65_536, new.due - now) {
      messages_of(with_delayed(delayed, new)) == before[..slot] + [timer] + before[slot..]
    }
  } by {
    slot_is_right(delayed, before, now, new, slot)
  }
}

// Adding a start to the alarm's timers and to its task's own is all that it takes to delay it.
pub proof fn timer_is_set(
  board: Board,
  image: Image,
  before: [u8],
  after: [u8],
  delayed: [Delayed],
  now: Int,
  new: Delayed,
) {
  spec (task, count, delay) = (new.start.task, now % 65_536, new.due - now)
  spec next = with_delayed(delayed, new)

  require is_runnable(board, image), task < board.tasks.size, after.size == before.size
  require has_timers(board, image, before, delayed), 0 <= now < new.due, are_on_time(delayed, now)
  require alarm_timers_of(image) is some(all)
    and timers_of(board, image, task) is some(own)
    and all.is_sound(after)
    and own.is_sound(after)
    and is_added(all.items(before), all.items(after), count, delay, number_of(board, task))
    and is_added(own.items(before), own.items(after), count, delay, new.start.message)
    and every i in 0..after.size {
      all.address <= i < all.end() or own.address <= i < own.end() or after[i] == before[i]
    }

  claim has_timers(board, image, after, next) and changes_only_timers(image.layout, before, after)

  if alarm_timers_of(image) is some(all) and timers_of(board, image, task) is some(own) {
    turn_is_added(board, delayed, all.items(after), now, new)
    own_are_on_time(delayed, now, task)
    message_is_added(delayed_for(delayed, task), own.items(after), now, new)
    joins_its_own(delayed, now, new, task)

    other_timer_lists_are_kept(board, image, task, before, after, delayed, next)
  }
}

pub proof fn first_is_its_own_first(delayed: [Delayed]) {
  require delayed.size > 0

  spec task = delayed[0].start.task
  claim delayed_for(delayed, task) == [delayed[0]] + delayed_for(delayed[1..], task)
  claim every other: TaskId {
    other == task or delayed_for(delayed[1..], other) == delayed_for(delayed, other)
  }
}

proof fn numbers_differ(board: Board, a: TaskId, b: TaskId) {
  require is_started(board, a), is_started(board, b)
  claim (number_of(board, a) == number_of(board, b)) == (a == b)
}

pub proof fn turns_are_dropped(board: Board, delayed: [Delayed], task: TaskId) {
  require is_started(board, task), every each in delayed { is_started(board, each.start.task) }
  claim turns_of(board, delayed).filter(timer => timer.number != number_of(board, task))
    == turns_of(board, delayed.filter(each => each.start.task != task))

  if delayed.last() is some(last) {
    numbers_differ(board, task, last.start.task)
    turns_are_dropped(board, delayed[..delayed.size - 1], task)
  }
}

// The alarm has a slot for every start that the limits let be delayed.
pub proof fn alarm_has_room(board: Board, image: Image, waiting: [Start], delayed: [Delayed]) {
  require is_runnable(board, image), have_slots(board, waiting, delayed)
  claim delayed.size <= delayed_limit(board, image.plan, board.tasks.size)

  first_delays_fit(board, image, waiting, delayed, board.tasks.size)
}

proof fn first_delays_fit(
  board: Board,
  image: Image,
  waiting: [Start],
  delayed: [Delayed],
  count: Int,
) {
  require is_runnable(board, image),
    have_slots(board, waiting, delayed),
    0 <= count <= board.tasks.size
  decreases count
  claim delayed.count(each => each.start.task < count) <= delayed_limit(board, image.plan, count)

  if count > 0 {
    first_delays_fit(board, image, waiting, delayed, count - 1)
    prove delayed.count(each => each.start.task < count)
      == delayed.count(each => each.start.task < count - 1) + delayed_for(delayed, count - 1).size
  }
}
