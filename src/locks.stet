// The bytes that a task's locks take on the stack, one for each, newest first.
//
// Between them, these bytes and the controller's mask have the task's level and the mask of each
// lock that it holds, and the controller has the highest. So whichever lock is given up, the new
// mask can be found. Saving just the old masks would lose a lock that's taken under a higher one.
part proofs/locks

import ./controller { Level }

// A level takes seven bits. The eighth says that an older byte may have a higher one. It's clear in
// the task's oldest byte, so no search goes past that, and locks that nest need no search at all.
const look_further: u8 = 128

fn level_in(byte: u8) -> Level { byte % look_further }

// What to push for a lock whose mask is `own`: whichever of the two the controller won't keep.
pub fn lock_byte(mask: Level, own: Level) -> u8 {
  claim result == byte_for(mask, own)

  if own >= mask { u8(mask) } else { u8(own) + look_further }
}

// The position of the newest of the bytes that have the highest level.
fn highest(stack: [u8]) -> Size {
  proved require any byte in stack { byte < 128 }
  claim is_highest(stack, result)
  claim never panics
  claim terminates

  var best = 0, at = 0
  while stack[at] >= look_further {
    invariant every i in 0..=at { stack[i] % 128 <= stack[best] % 128 }
    decreases stack.size - at

    at += 1
    if level_in(stack[at]) > level_in(stack[best]) { best = at }
  }

  best
}

// Gives up a lock whose mask is `own`, which frees the stack's first byte. Returns the new mask.
pub fn remove_lock(edit stack: [u8], mask: Level, own: Level) -> Level {
  proved require can_remove(stack, mask, own)
  claim is_removed(old stack, mask, own, stack[1..], result)
  claim never panics
  claim terminates

  at = if own == mask {
    highest(stack)
  } else {
    stack.find_where(byte => level_in(byte) == own) else panic("a task only unlocks what it holds")
  }

  next = if own == mask { level_in(stack[at]) } else { mask }
  if at > 0 { stack.copy_items(0, 1, at) }
  next
}
