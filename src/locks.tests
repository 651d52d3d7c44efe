type Call = lock(u8) | unlock(u8)

// Makes each call on a stack and on a plain list of masks, and then unlocks the rest, oldest first.
// Under the locks is a byte of the task's own, which may look like one of theirs.
fn check_against_list(level: Level, top: Level, under: u8, calls: [Call]) {
  var stack: List<u8> = [under], mask = level, held = List<Level>()
  for call in calls + List.filled(calls.size, Call.unlock(0)) {
    match call {
      :lock(choice) => {
        own = level + Int(choice) % (top - level + 1)
        stack.insert(0, lock_byte(mask, own))
        mask = max(mask, own)
        held.push(own)
      }
      :unlock(choice) => if not held.is_empty() {
        mask = remove_lock(edit stack, mask, held.remove(Int(choice) % held.size))
        _ = stack.remove(0)
      }
    }

    expect mask == (held.max() else level) and stack.last() == under
  }
}

test "the mask is the highest that's held, after any locks and unlocks" (
  under: u8,
  calls: List<Call>,
) {
  (level, top) = each((1, 3), (1, 127), (124, 127))
  check_against_list(level, top, under, calls)
}

test "four locks with any masks are unlocked in every order" {
  for masks in 0..256 {
    locks = [0, 2, 4, 6].map(shift => Call.lock(u8(masks >> shift)))
    for order in 0..24 {
      unlocks = [order / 6, order / 2 % 3, order % 2].map(at => Call.unlock(u8(at)))
      check_against_list(1, 4, 255, locks + unlocks)
    }
  }
}
