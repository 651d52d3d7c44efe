type Call = add(Delay, [u8; 3]) | wait(u16) | pop | remove_all(u8) | clear

// Makes each call on a list in RAM and on a List whose clock never wraps, with a guard byte on each
// side of the one in RAM.
fn check_against_list(slots: Limit, number_bytes: u8, calls: [Call]) {
  timers = Timers { address: 1, slots, number_bytes }
  size = timers_bytes(slots, number_bytes)
  var ram = List.filled(size + 2, u8(0)), model = List<(Int, u64)>(), now = 0
  (ram[0], ram[size + 1]) = (0xaa, 0xaa)
  for call in calls {
    match call {
      :add(delay, bytes) => if model.size < slots {
        number = load_message(bytes[..number_bytes])
        timers.add(edit ram, u16.wrap(now), delay, number)
        model.push((now + delay, number))
        model.sort_by(timer => timer.0)
      }
      :wait(ticks) => now = min(now + ticks, model.first()?.0 else Int.max_value())
      :pop => if not model.is_empty() { expect timers.pop(edit ram) == model.remove(0).1 }
      :remove_all(at) => {
        number = model.get(at % 4)?.1 else 0
        timers.remove_all(edit ram, number)
        model.retain(timer => timer.1 != number)
      }
      :clear => {
        timers.clear(edit ram)
        model.clear()
      }
    }

    held = List.filled_by(timers.count(ram), at => (timers.due(ram, at), timers.number(ram, at)))
    expect held == model.map(timer => (u16.wrap(timer.0), timer.1))
    expect timers.first_due(ram) == held.first()?.0 and ram.first() == 0xaa and ram.last() == 0xaa
  }
}

test "timers stay in order and in their bytes as the count wraps" (shape: u8, calls: List<Call>) {
  check_against_list(1 + shape % 8, shape / 8 % 4, calls)
}

test "a list fills and empties, with ties, and with a narrow and a wide count" {
  slots = each(255, 256, 300)
  var calls: List<Call> = [:wait(65_530)]
  for n in 0..slots {
    calls.push(:add(u16([7, 65_535, 1, 6][n % 4]), [u8(n % 256), u8(n / 256), 9]))
  }

  calls.grow_by(slots, :pop)
  check_against_list(u16(slots), 3, calls)
}

expect timers_bytes(255, 1) == 766
expect timers_bytes(256, 0) == 514
