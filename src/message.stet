// A message is a little-endian number, padded with zeros to the size of its slot.

// Says that the message can be written in this many bytes.
pub spec fn fits(message: Int, bytes: Int) -> Bool {
  decreases bytes

  if bytes <= 0 { message == 0 } else { fits(message / 256, bytes - 1) }
}

pub proof fn fits_below_limit(message: Int, bytes: Int) {
  require bytes >= 0, 0 <= message < 1 << (8 * min(bytes, 8))
  decreases bytes
  claim fits(message, bytes)

  if bytes > 0 { fits_below_limit(message / 256, bytes - 1) }
}

pub fn store_message(edit slot: [u8], message: u64) {
  claim if fits(message, slot.size) { little_endian(slot) == message }

  var rest = message
  for at, edit byte in slot {
    invariant rest == shifted(message, at)

    byte = u8.wrap(rest)
    rest >>= 8
  }

  proof reads_back(slot, message)
}

pub fn load_message(slot: [u8]) -> u64 {
  proved require little_endian(slot) <= u64.max_value()
  claim result == little_endian(slot)
  claim never panics

  var message: u64 = 0
  for at, byte in reverse slot {
    proof high_bytes_are_smaller(slot, at)
    message = (message << 8) | byte
  }

  message
}

spec fn shifted(message: Int, bytes: Int) -> Int {
  decreases bytes
  claim if bytes > 0 { result == shifted(message, bytes - 1) / 256 }

  if bytes <= 0 { message } else { shifted(message / 256, bytes - 1) }
}

proof fn reads_back(slot: [u8], message: Int) {
  require message >= 0, every i in 0..slot.size { slot[i] == shifted(message, i) % 256 }
  decreases slot.size
  claim if fits(message, slot.size) { little_endian(slot) == message }

  if slot.size > 0 { reads_back(slot[1..], message / 256) }
}

proof fn high_bytes_are_smaller(slot: [u8], at: Int) {
  require 0 <= at <= slot.size
  claim little_endian(slot[at..]) <= little_endian(slot)

  if at > 0 { high_bytes_are_smaller(slot, at - 1) }
}
