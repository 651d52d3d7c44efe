// A list of timers in the board's RAM: a count, and then the slots, soonest first. Each slot has
// the alarm's count at which it falls due, and then a number. Zeroed RAM is an empty list.
part proofs/timers

import ./board { Delay, Limit }
import ./counter { Counter, counter_bytes }
import ./message { fits, load_message, store_message }
import ./ram { Span, same_outside }

pub data Timers { address: u16, slots: Limit, number_bytes: u8 }

// What README.md says that a list of timers costs.
pub spec fn timers_size(slots: Int, number_bytes: Int) -> Int {
  (if slots > 255 { 2 } else { 1 }) + slots * (2 + number_bytes)
}

pub fn timers_bytes(slots: Size, number_bytes: u8) -> Size {
  claim result == timers_size(slots, number_bytes)

  counter_bytes(slots) + slots * (2 + Int(number_bytes))
}

// The address after the list's last byte.
pub spec fn Timers.end(self) -> Int { @address + timers_size(@slots, @number_bytes) }
pub spec fn Timers.span(self) -> Span { Span { address: @address, end: @end() } }

pub spec data Timer { due: Int, number: Int }

// Says that the list has just these timers, in this order.
pub spec fn Timers.holds(self, ram: [u8], timers: [Timer]) -> Bool {
  @is_sound(ram) and @items(ram) == timers
}

// The ticks from one of the alarm's counts to another.
pub spec fn ticks_until(due: Int, now: Int) -> Int {
  if due >= now { due - now } else { due + 65_536 - now }
}

// Says that the timer before this slot is due within `delay` ticks, and that the one in it isn't.
pub spec fn is_slot_for(timers: [Timer], slot: Int, now: Int, delay: Int) -> Bool {
  0 <= slot <= timers.size
    and (slot == 0 or ticks_until(timers[slot - 1].due, now) <= delay)
    and (slot == timers.size or ticks_until(timers[slot].due, now) > delay)
}

pub spec fn is_added(before: [Timer], after: [Timer], now: Int, delay: Int, number: Int) -> Bool {
  any slot in 0..=before.size {
    is_slot_for(before, slot, now, delay)
      and after == before[..slot] + [Timer { due: (now + delay) % 65_536, number }] + before[slot..]
  }
}

fn Timers.used(self) -> Counter { Counter { address: @address, most: @slots } }

fn Timers.slot_address(self, slot: Int) -> Int {
  proved require 0 <= slot <= @slots
  claim result == @place(slot)
  claim never panics

  @address + counter_bytes(@slots) + slot * (2 + Int(@number_bytes))
}

pub fn Timers.count(self, ram: [u8]) -> u16 {
  proved require @is_sound(ram)
  claim result == @items(ram).size and result == @stored_count(ram)
  claim never panics

  @used().load(ram)
}

fn Timers.due(self, ram: [u8], slot: Int) -> u16 {
  proved require @is_sound(ram) and 0 <= slot < @items(ram).size
  claim result == @items(ram)[slot].due
  claim never panics

  ram.load_le16(@slot_address(slot))
}

fn Timers.number(self, ram: [u8], slot: Int) -> u64 {
  proved require @is_sound(ram) and 0 <= slot < @items(ram).size
  proved require @items(ram)[slot].number <= u64.max_value()
  claim result == @items(ram)[slot].number
  claim never panics

  at = @slot_address(slot) + 2
  load_message(ram[at..at + @number_bytes])
}

pub fn Timers.first_due(self, ram: [u8]) -> u16? {
  proved require @is_sound(ram)
  claim if result is some(due) { @items(ram).first()?.due == due } else { @items(ram).is_empty() }
  claim never panics

  if @count(ram) == 0 { none } else { @due(ram, 0) }
}

// The slot for a timer that goes after all those which fall due within `delay` ticks. The alarm's
// count wraps, so timers are compared by the ticks that they have left.
fn Timers.slot_for(self, ram: [u8], now: u16, delay: Delay) -> Int {
  proved require @is_sound(ram)
  claim is_slot_for(@items(ram), result, now, delay)
  claim never panics
  claim terminates

  var low = 0, high = Int(@count(ram))
  while low < high {
    invariant 0 <= low <= high <= @items(ram).size
    invariant low == 0 or ticks_until(@items(ram)[low - 1].due, now) <= delay
    invariant high == @items(ram).size or ticks_until(@items(ram)[high].due, now) > delay

    middle = (low + high) / 2
    if @due(ram, middle) -% now <= delay { low = middle + 1 } else { high = middle }
  }

  low
}

pub fn Timers.add(self, edit ram: [u8], now: u16, delay: Delay, number: u64) {
  proved require @is_sound(ram) and @items(ram).size < @slots and fits(number, @number_bytes)
  claim @is_sound(ram) and is_added(@items(old ram), @items(ram), now, delay, number)
  claim same_outside(ram, old ram, @address, @end())
  claim never panics

  spec before = ram
  count = Int(@count(ram))
  if count >= @slots { panic("a timer is only added to a list that has room") }
  slot = @slot_for(ram, now, delay)
  at = @slot_address(slot)
  ram.copy_items(at, @slot_address(slot + 1), @slot_address(count) - at)
  ram.store_le16(at, now +% delay)
  store_message(edit ram[at + 2..at + 2 + @number_bytes], number)
  @used().store(edit ram, count + 1)
  proof {
    spec new = Timer { due: (now + delay) % 65_536, number }
    slots_are_moved(self, before, ram, 0, 0, slot)
    slots_are_moved(self, before, ram, slot, slot + 1, count - slot)
    prove @item(ram, slot) == new
  }
}

fn Timers.remove(self, edit ram: [u8], slot: Int) {
  proved require @is_sound(ram) and 0 <= slot < @items(ram).size
  claim @holds(ram, @items(old ram).without(slot))
  claim same_outside(ram, old ram, @address, @end())
  claim never panics

  spec before = ram
  count = Int(@count(ram))
  proof slots_are_in_order(self, slot + 1, count)
  next = @slot_address(slot + 1)
  ram.copy_items(next, @slot_address(slot), @slot_address(count) - next)
  @used().store(edit ram, count - 1)
  proof slots_are_moved(self, before, ram, 0, 0, slot)
  proof slots_are_moved(self, before, ram, slot + 1, slot, count - slot - 1)
}

// Removes the soonest timer, and returns its number.
pub fn Timers.pop(self, edit ram: [u8]) -> u64 {
  proved require @is_sound(ram)
    and @items(ram).size > 0
    and @items(ram)[0].number <= u64.max_value()
  claim result == @items(old ram)[0].number and @holds(ram, @items(old ram)[1..])
  claim same_outside(ram, old ram, @address, @end())
  claim never panics

  number = @number(ram, 0)
  @remove(edit ram, 0)
  number
}

pub fn Timers.remove_all(self, edit ram: [u8], number: u64) {
  proved require @is_sound(ram) and every timer in @items(ram) { timer.number <= u64.max_value() }
  claim @holds(ram, @items(old ram).filter(timer => timer.number != number))
  claim same_outside(ram, old ram, @address, @end())
  claim never panics

  spec all = @items(ram)
  for slot in reverse 0..Int(@count(ram)) {
    invariant @holds(ram, all[..slot] + all[slot..].filter(timer => timer.number != number))

    if @number(ram, slot) == number { @remove(edit ram, slot) }
  }
}

pub fn Timers.clear(self, edit ram: [u8]) {
  proved require @is_sound(ram)
  claim @holds(ram, []) and same_outside(ram, old ram, @address, @end())
  claim never panics

  @used().store(edit ram, 0)
}
