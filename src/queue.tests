import ./message { load_message }

type Call = push([u8; 3]) | pop | clear | remove_like(u8)

// Makes each call on a queue and on a Deque, with a guard byte on each side of the queue.
fn check_against_deque(slots: Limit, slot_bytes: u8, calls: [Call]) {
  queue = Queue { address: 1, slots, slot_bytes }
  size = queue_bytes(slots, slot_bytes)
  var ram = List.filled(size + 2, u8(0)), model = Deque<List<u8>>()
  (ram[0], ram[size + 1]) = (0xaa, 0xaa)
  for call in calls {
    match call {
      :push(bytes) => {
        is_queued = queue.push(edit ram, load_message(bytes[..slot_bytes]))
        expect is_queued == (model.size != slots)
        if is_queued { model.push_back(bytes[..slot_bytes]) }
      }
      :pop => {
        slot = queue.pop(edit ram)
        expect slot.map(at => copy ram[at..at + slot_bytes]) == model.pop_front()
      }
      :clear => {
        queue.clear(edit ram)
        model.clear()
      }
      :remove_like(at) => if slot_bytes == 1 {
        number = if model.get(at % 8) is some(bytes) { bytes[0] } else { at }
        queue.remove_all(edit ram, number)
        model.retain(bytes => bytes[0] != number)
      }
    }

    expect queue.count(ram) == model.size and ram.first() == 0xaa and ram.last() == 0xaa
  }
}

test "a queue is first in, first out, and stays in its bytes" (shape: u8, calls: List<Call>) {
  check_against_deque(1 + shape % 4, shape / 4 % 4, calls)
}

test "a queue fills and wraps around, with narrow and with wide counters" {
  slots = each(255, 256, 300)
  var calls = List<Call>()
  for pops in [slots - 7, slots + 1] {
    for n in 0..=slots {
      calls.push(:push([u8(n % 256), u8(n / 256), u8(pops % 256)]))
    }

    calls.grow_by(pops, :pop)
  }

  check_against_deque(u16(slots), 3, calls)
}

test "a number is removed from a full queue that has wrapped, and the rest keep their order" {
  slots = each(5, 255, 256, 300)
  pushes = List<Call>.filled_by(slots, n => :push([u8(n % 3), 0, 0]))
  pops = List<Call>.filled(slots, :pop)
  check_against_deque(
    u16(slots),
    1,
    pushes + pops[..2] + pushes + [:remove_like(1)] + pushes + pops,
  )
}

expect queue_bytes(255, 2) == 512
expect queue_bytes(256, 0) == 4
