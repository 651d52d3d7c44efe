// How a task's lock bytes stand for the masks that it holds, and why locks and unlocks keep that.
part of locks

spec fn levels_in(bytes: [u8]) -> [Int] { bytes.map(byte => Int(byte) % 128) }

// Says that these are the bytes and the mask of a task of this level, whose locks have these masks.
pub spec fn are_lock_bytes(bytes: [u8], mask: Int, level: Int, held: [Int]) -> Bool {
  bytes.size == held.size
    and 0 <= level <= mask < 128
    and is_permutation([mask] + levels_in(bytes), [level] + held)
    and (every byte in bytes { level <= byte % 128 <= mask })
    and (bytes.is_empty() or bytes[bytes.size - 1] == level)
    and every older in 0..bytes.size {
      every newer in 0..older { bytes[newer] >= 128 or bytes[older] % 128 <= bytes[newer] }
    }
}

pub proof fn mask_is_the_highest(bytes: [u8], mask: Int, level: Int, held: [Int]) {
  require are_lock_bytes(bytes, mask, level, held)
  claim every own in held { level <= own <= mask }
  claim mask == level or held.has(mask)
}

pub spec fn byte_for(mask: Int, own: Int) -> Int {
  if own >= mask { mask } else { own + 128 }
}

pub proof fn lock_is_added(bytes: [u8], mask: Int, level: Int, held: [Int], own: Int, byte: u8) {
  require are_lock_bytes(bytes, mask, level, held), level <= own < 128, byte == byte_for(mask, own)
  claim are_lock_bytes([byte] + bytes, max(mask, own), level, held + [own])

  mask_is_the_highest(bytes, mask, level, held)
}

spec fn search_end(stack: [u8]) -> Int { stack.find_where(byte => byte < 128) else stack.size }

spec fn is_highest(stack: [u8], at: Int) -> Bool {
  0 <= at <= search_end(stack) < stack.size
    and (every i in 0..=search_end(stack) { stack[i] % 128 <= stack[at] % 128 })
    and every i in 0..at { stack[i] % 128 < stack[at] % 128 }
}

pub spec fn can_remove(stack: [u8], mask: Int, own: Int) -> Bool {
  if own == mask {
    any byte in stack { byte < 128 }
  } else {
    any byte in stack { byte % 128 == own }
  }
}

spec fn is_byte_to_remove(stack: [u8], mask: Int, own: Int, at: Int) -> Bool {
  if own == mask { return is_highest(stack, at) }
  0 <= at < stack.size and stack[at] % 128 == own and every i in 0..at { stack[i] % 128 != own }
}

pub spec fn is_removed(before: [u8], mask: Int, own: Int, after: [u8], next: Int) -> Bool {
  any at in 0..before.size {
    is_byte_to_remove(before, mask, own, at)
      and after == before.without(at)
      and next == if own == mask { Int(before[at]) % 128 } else { mask }
  }
}

// The search for a lock that's held ends among its own task's bytes.
pub proof fn lock_is_found(stack: [u8], mask: Int, level: Int, held: [Int], which: Int) {
  require 0 <= which < held.size <= stack.size,
    are_lock_bytes(stack[..held.size], mask, level, held)
  claim can_remove(stack[..held.size], mask, held[which]) and can_remove(stack, mask, held[which])
}

pub proof fn lock_is_removed(
  before: [u8],
  mask: Int,
  level: Int,
  held: [Int],
  which: Int,
  after: [u8],
  next: Int,
) {
  require 0 <= which < held.size <= before.size,
    are_lock_bytes(before[..held.size], mask, level, held)
  require is_removed(before, mask, held[which], after, next)
  claim after.size == before.size - 1 and after[held.size - 1..] == before[held.size..]
  claim are_lock_bytes(after[..held.size - 1], next, level, held.without(which))

  prove every at in 0..before.size {
    if is_byte_to_remove(before, mask, held[which], at)
        and after == before.without(at)
        and next == if held[which] == mask { Int(before[at]) % 128 } else { mask } {
      after[held.size - 1..] == before[held.size..]
        and are_lock_bytes(after[..held.size - 1], next, level, held.without(which))
    }
  } by {
    byte_is_removed(before[..held.size], mask, level, held, which, at)
  }
}

proof fn byte_is_removed(bytes: [u8], mask: Int, level: Int, held: [Int], which: Int, at: Int) {
  require 0 <= which < held.size, are_lock_bytes(bytes, mask, level, held)
  require is_byte_to_remove(bytes, mask, held[which], at)

  spec next = if held[which] == mask { Int(bytes[at]) % 128 } else { mask }
  claim are_lock_bytes(bytes.without(at), next, level, held.without(which))

  prove levels_in(bytes.without(at)) == levels_in(bytes).without(at)
  prove every byte in bytes { byte % 128 <= next }
  prove ([next] + levels_in(bytes).without(at)).has(level)
  prove bytes.size == 1 or at < bytes.size - 1
}
