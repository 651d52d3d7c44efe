// A ring buffer in the board's RAM: a count, the index of the oldest slot, and then the slots.
// Zeroed RAM is an empty queue.
part proofs/queue

import ./board { Limit }
import ./counter { Counter, counter_bytes }
import ./message { fits, store_message }
import ./ram { Span, same_outside }

pub data Queue { address: u16, slots: Limit, slot_bytes: u8 }

// What README.md says that a queue costs.
pub spec fn queue_size(slots: Int, slot_bytes: Int) -> Int {
  (if slots > 255 { 4 } else { 2 }) + slots * slot_bytes
}

pub fn queue_bytes(slots: Size, slot_bytes: u8) -> Size {
  claim result == queue_size(slots, slot_bytes)

  2 * counter_bytes(slots) + slots * slot_bytes
}

fn Queue.used(self) -> Counter { Counter { address: @address, most: @slots } }

fn Queue.oldest(self) -> Counter {
  Counter { address: @address + counter_bytes(@slots), most: @slots }
}

fn Queue.slot_address(self, slot: Int) -> Int {
  @address + 2 * counter_bytes(@slots) + slot * @slot_bytes
}

fn Queue.wrapped(self, slot: Int) -> Int {
  if slot < @slots { slot } else { slot - @slots }
}

// The address after the queue's last byte.
pub spec fn Queue.end(self) -> Int { @address + queue_size(@slots, @slot_bytes) }
pub spec fn Queue.span(self) -> Span { Span { address: @address, end: @end() } }

// Says that the queue has just these numbers, oldest first.
pub spec fn Queue.holds(self, ram: [u8], numbers: [Int]) -> Bool {
  @is_sound(ram) and @items(ram) == numbers
}

pub fn Queue.count(self, ram: [u8]) -> u16 {
  proved require @is_sound(ram)
  claim result == @items(ram).size
  claim never panics

  @used().load(ram)
}

// Adds a number at the back, or returns false if the queue is full.
pub fn Queue.push(self, edit ram: [u8], number: u64) -> Bool {
  proved require @is_sound(ram) and fits(number, @slot_bytes)
  claim result == (@items(old ram).size < @slots)
  claim if result { @holds(ram, @items(old ram) + [Int(number)]) } else { ram == old ram }
  claim same_outside(ram, old ram, @address, @end())
  claim never panics

  spec before = ram
  count = Int(@count(ram))
  if count >= @slots { return false }
  slot = @wrapped(count + @oldest().load(ram))
  at = @slot_address(slot)
  store_message(edit ram[at..at + @slot_bytes], number)
  @used().store(edit ram, count + 1)
  proof {
    prove @counter(ram, 0) == count + 1 and @counter(ram, 1) == @counter(before, 1)
    prove every other in 0..@slots {
      if other != slot { @number_in(ram, other) == @number_in(before, other) }
    } by {
      slots_are_apart(self, slot, other)
    }

    prove @number_in(ram, slot) == number
  }

  true
}

// Frees the slot at the front, and returns its address. It can be read until the next push.
pub fn Queue.pop(self, edit ram: [u8]) -> Size? {
  proved require @is_sound(ram)
  claim (result is none) == @items(old ram).is_empty()
  claim if result is some(at) {
    @address <= at
      and at + @slot_bytes <= @end()
      and @items(old ram) == [little_endian(ram[at..at + @slot_bytes])] + @items(ram)
  } else {
    ram == old ram
  }

  claim @is_sound(ram) and same_outside(ram, old ram, @address, @end())
  claim never panics

  spec before = ram
  count = Int(@count(ram))
  if count == 0 { return none }
  oldest = Int(@oldest().load(ram))
  @oldest().store(edit ram, @wrapped(oldest + 1))
  @used().store(edit ram, count - 1)
  proof {
    prove @counter(ram, 0) == count - 1 and @counter(ram, 1) == @wrapped(oldest + 1)
    prove every slot in 0..@slots { @number_in(ram, slot) == @number_in(before, slot) } by {
      slot_is_kept(self, before, ram, slot)
    }

    prove every k in 0..count - 1 { @item(ram, k) == @item(before, k + 1) }
  }

  @slot_address(oldest)
}

// For a queue of single bytes. The others go once around the ring, and so keep their order.
pub fn Queue.remove_all(self, edit ram: [u8], number: u8) {
  proved require @is_sound(ram) and @slot_bytes == 1
  claim @holds(ram, @items(old ram).filter(other => other != number))
  claim same_outside(ram, old ram, @address, @end())
  claim never panics

  spec all = @items(ram)
  for done in 0..Int(@count(ram)) {
    invariant @holds(ram, all[done..] + all[..done].filter(other => other != number))

    slot = @pop(edit ram) else panic("a queue has as many as it counts")
    oldest = ram[slot]
    if oldest != number and not @push(edit ram, oldest) { panic("a pop frees a slot") }
  }
}

pub fn Queue.clear(self, edit ram: [u8]) {
  proved require @is_sound(ram)
  claim @holds(ram, []) and same_outside(ram, old ram, @address, @end())
  claim never panics

  @used().store(edit ram, 0)
}
