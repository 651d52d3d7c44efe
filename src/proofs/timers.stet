// What the bytes of a list of timers stand for, and why moving them moves the timers.
part of timers

spec fn Timers.stored_count(self, ram: [u8]) -> Int {
  require @end() <= ram.size

  Counter { address: @address, most: @slots }.value(ram)
}

spec fn Timers.place(self, slot: Int) -> Int {
  claim if 0 <= slot <= @slots {
    @address + timers_size(@slots, 0) - 2 * @slots <= result <= @end()
  }

  claim if 0 <= slot < @slots { result + 2 + @number_bytes <= @end() }

  @address + (if @slots > 255 { 2 } else { 1 }) + slot * (2 + @number_bytes)
}

pub spec fn Timers.is_sound(self, ram: [u8]) -> Bool {
  @end() <= ram.size and @stored_count(ram) <= @slots
}

spec fn Timers.item(self, ram: [u8], slot: Int) -> Timer {
  if not (@end() <= ram.size and 0 <= slot < @slots) { return Timer { due: 0, number: 0 } }
  at = @place(slot)
  Timer {
    due: ram[at] + 256 * ram[at + 1],
    number: little_endian(ram[at + 2..at + 2 + @number_bytes]),
  }
}

pub spec fn Timers.items(self, ram: [u8]) -> [Timer] {
  opaque

  if @is_sound(ram) {
    range_list(0, @stored_count(ram)).map(slot => @item(ram, slot))
  } else {
    []
  }
}

proof fn slots_are_in_order(timers: Timers, a: Int, b: Int) {
  require a <= b
  claim timers.place(a) <= timers.place(b)
  claim timers.place(a + 1) == timers.place(a) + 2 + timers.number_bytes
  claim timers.place(b + 1) == timers.place(b) + 2 + timers.number_bytes
}

// The bytes of `count` slots have gone from one place to another, or to the same one.
proof fn slots_are_moved(
  timers: Timers,
  before: [u8],
  after: [u8],
  from: Int,
  to: Int,
  count: Int,
) {
  require timers.end() <= before.size, after.size == before.size
  require 0 <= from, 0 <= to, 0 <= count, max(from, to) + count <= timers.slots
  require every i in timers.place(to)..timers.place(to + count) {
    after.get(i) == before.get(i - timers.place(to) + timers.place(from))
  }

  decreases count
  claim every slot in to..to + count {
    timers.item(after, slot) == timers.item(before, slot - to + from)
  }

  if count > 0 { slots_are_moved(timers, before, after, from, to, count - 1) }
}

// What a list holds depends on its own bytes alone.
pub proof fn one_timer_list_is_kept(timers: Timers, before: [u8], after: [u8]) {
  require timers.is_sound(before), after.size == before.size
  require every i in timers.address..timers.end() { after[i] == before[i] }
  claim timers.holds(after, timers.items(before))
}
