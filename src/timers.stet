// A list of timers in the board's RAM: a count, and then the slots, soonest first. Each slot has
// the alarm's count at which it falls due, and then a number. Zeroed RAM is an empty list.
import ./board { Delay, Limit }
import ./message { load_message, store_message }
import ./queue { counter_bytes }

pub data Timers { address: u16, slots: Limit, number_bytes: u8 }

// What README.md says that a list of timers costs.
pub spec fn timers_size(slots: Int, number_bytes: Int) -> Int {
  (if slots > 255 { 2 } else { 1 }) + slots * (2 + number_bytes)
}

pub fn timers_bytes(slots: Size, number_bytes: u8) -> Size {
  claim result == timers_size(slots, number_bytes)

  counter_bytes(slots) + slots * (2 + Int(number_bytes))
}

fn Timers.slot_address(self, slot: Int) -> Int {
  @address + counter_bytes(@slots) + slot * (2 + Int(@number_bytes))
}

pub fn Timers.count(self, ram: [u8]) -> u16 {
  if counter_bytes(@slots) == 1 { ram[@address] } else { ram.load_le16(@address) }
}

fn Timers.set_count(self, edit ram: [u8], count: Int) {
  if counter_bytes(@slots) == 1 {
    ram[@address] = u8(count)
  } else {
    ram.store_le16(@address, u16(count))
  }
}

fn Timers.due(self, ram: [u8], slot: Int) -> u16 { ram.load_le16(@slot_address(slot)) }

fn Timers.number(self, ram: [u8], slot: Int) -> u64 {
  at = @slot_address(slot) + 2
  load_message(ram[at..at + @number_bytes])
}

pub fn Timers.first_due(self, ram: [u8]) -> u16? {
  if @count(ram) == 0 { none } else { @due(ram, 0) }
}

// The slot for a timer that goes after all those which fall due within `delay` ticks. The alarm's
// count wraps, so timers are compared by the ticks that they have left.
fn Timers.slot_for(self, ram: [u8], now: u16, delay: Delay) -> Int {
  var low = 0, high = Int(@count(ram))
  while low < high {
    middle = (low + high) / 2
    if @due(ram, middle) -% now <= delay { low = middle + 1 } else { high = middle }
  }

  low
}

pub fn Timers.add(self, edit ram: [u8], now: u16, delay: Delay, number: u64) {
  count = Int(@count(ram))
  if count >= @slots { panic("a timer is only added to a list that has room") }
  slot = @slot_for(ram, now, delay)
  at = @slot_address(slot)
  ram.copy_items(at, @slot_address(slot + 1), @slot_address(count) - at)
  ram.store_le16(at, now +% delay)
  store_message(edit ram[at + 2..at + 2 + @number_bytes], number)
  @set_count(edit ram, count + 1)
}

fn Timers.remove(self, edit ram: [u8], slot: Int) {
  count = Int(@count(ram))
  next = @slot_address(slot + 1)
  ram.copy_items(next, @slot_address(slot), @slot_address(count) - next)
  @set_count(edit ram, count - 1)
}

// Removes the soonest timer, and returns its number.
pub fn Timers.pop(self, edit ram: [u8]) -> u64 {
  number = @number(ram, 0)
  @remove(edit ram, 0)
  number
}

pub fn Timers.remove_all(self, edit ram: [u8], number: u64) {
  for slot in reverse 0..Int(@count(ram)) {
    if @number(ram, slot) == number { @remove(edit ram, slot) }
  }
}

pub fn Timers.clear(self, edit ram: [u8]) { @set_count(edit ram, 0) }
