// A ring buffer in the board's RAM: a count, the index of the oldest slot, and then the slots.
// Zeroed RAM is an empty queue.
import ./board { Limit }

pub data Queue { address: u16, slots: Limit, slot_bytes: u8 }

fn counter_bytes(slots: Size) -> Int {
  if slots <= 255 { 1 } else { 2 }
}

pub fn queue_bytes(slots: Size, slot_bytes: u8) -> Size {
  2 * counter_bytes(slots) + slots * slot_bytes
}

fn Queue.oldest_address(self) -> Int { @address + counter_bytes(@slots) }

fn Queue.slot_address(self, slot: Int) -> Int {
  @address + 2 * counter_bytes(@slots) + slot * @slot_bytes
}

fn Queue.load(self, ram: [u8], at: Int) -> u16 {
  if counter_bytes(@slots) == 1 { ram[at] } else { ram.load_le16(at) }
}

fn Queue.store(self, edit ram: [u8], at: Int, value: Int) {
  if counter_bytes(@slots) == 1 { ram[at] = u8(value) } else { ram.store_le16(at, u16(value)) }
}

fn Queue.wrapped(self, slot: Int) -> Int {
  if slot < @slots { slot } else { slot - @slots }
}

pub fn Queue.count(self, ram: [u8]) -> u16 { @load(ram, @address) }

// Takes a slot at the back, and returns its address for the caller to fill.
pub fn Queue.push(self, edit ram: [u8]) -> Size? {
  claim (result is none) == (@count(old ram) >= @slots)
  claim if result is none { ram == old ram } else { @count(ram) == @count(old ram) + 1 }

  count = Int(@count(ram))
  if count >= @slots { return none }
  @store(edit ram, @address, count + 1)
  @slot_address(@wrapped(count + @load(ram, @oldest_address())))
}

// Frees the slot at the front, and returns its address. It can be read until the next push.
pub fn Queue.pop(self, edit ram: [u8]) -> Size? {
  claim (result is none) == (@count(old ram) == 0)
  claim if result is none { ram == old ram } else { @count(ram) == @count(old ram) - 1 }

  count = Int(@count(ram))
  if count == 0 { return none }
  oldest = Int(@load(ram, @oldest_address()))
  @store(edit ram, @oldest_address(), @wrapped(oldest + 1))
  @store(edit ram, @address, count - 1)
  @slot_address(oldest)
}
