// What the bytes of a queue stand for, and why changing one slot leaves the others alone.
part of queue

// Counter 0 is the count, and counter 1 is the index of the oldest slot.
spec fn Queue.counter(self, ram: [u8], n: Int) -> Int {
  require @end() <= ram.size and 0 <= n <= 1

  Counter { address: @address + if @slots <= 255 { n } else { 2 * n }, most: @slots }.value(ram)
}

spec fn Queue.place(self, slot: Int) -> Int {
  claim if 0 <= slot < @slots {
    @address + queue_size(@slots, 0) <= result and result + @slot_bytes <= @end()
  }

  @address + queue_size(@slots, 0) + slot * @slot_bytes
}

spec fn Queue.number_in(self, ram: [u8], slot: Int) -> Int {
  require @end() <= ram.size and 0 <= slot < @slots

  little_endian(ram[@place(slot)..@place(slot) + @slot_bytes])
}

pub spec fn Queue.is_sound(self, ram: [u8]) -> Bool {
  @end() <= ram.size and @counter(ram, 0) <= @slots and @counter(ram, 1) < @slots
}

spec fn Queue.item(self, ram: [u8], k: Int) -> Int {
  if not (@is_sound(ram) and 0 <= k < @slots) { return 0 }
  slot = @counter(ram, 1) + k
  @number_in(ram, if slot < @slots { slot } else { slot - @slots })
}

pub spec fn Queue.items(self, ram: [u8]) -> [Int] {
  opaque

  if @is_sound(ram) { range_list(0, @counter(ram, 0)).map(k => @item(ram, k)) } else { [] }
}

proof fn slots_are_apart(queue: Queue, a: Int, b: Int) {
  claim a == b
    or queue.place(a) + queue.slot_bytes <= queue.place(b)
    or queue.place(b) + queue.slot_bytes <= queue.place(a)
}

proof fn slot_is_kept(queue: Queue, before: [u8], after: [u8], slot: Int) {
  spec from = queue.place(slot)
  spec to = from + queue.slot_bytes

  require queue.end() <= before.size, after.size == before.size, 0 <= slot < queue.slots
  require every i in from..to { after[i] == before[i] }

  claim queue.number_in(after, slot) == queue.number_in(before, slot)
}

// What a queue holds depends on its own bytes alone.
pub proof fn one_queue_is_kept(queue: Queue, before: [u8], after: [u8]) {
  require queue.is_sound(before), after.size == before.size
  require every i in queue.address..queue.end() { after[i] == before[i] }
  claim queue.holds(after, queue.items(before))
}
