// A counter in the board's RAM, as a queue or a list of timers has. It counts up to their number of
// slots, and so takes one byte, or two if there are more than 255.
import ./board { Limit }
import ./ram { same_outside }

pub data Counter { address: Size, most: Limit }

pub fn counter_bytes(most: Size) -> Int {
  if most <= 255 { 1 } else { 2 }
}

// The address after the counter's last byte.
pub spec fn Counter.end(self) -> Int {
  @address + if @most <= 255 { 1 } else { 2 }
}

pub spec fn Counter.value(self, ram: [u8]) -> Int {
  require @end() <= ram.size

  if @most <= 255 { ram[@address] } else { ram[@address] + 256 * ram[@address + 1] }
}

pub fn Counter.load(self, ram: [u8]) -> u16 {
  proved require @end() <= ram.size
  claim result == @value(ram)
  claim never panics

  if counter_bytes(@most) == 1 { ram[@address] } else { ram.load_le16(@address) }
}

pub fn Counter.store(self, edit ram: [u8], value: Int) {
  proved require @end() <= ram.size and 0 <= value <= @most
  claim same_outside(ram, old ram, @address, @end()) and @value(ram) == value
  claim never panics

  if counter_bytes(@most) == 1 {
    ram[@address] = u8(value)
  } else {
    ram.store_le16(@address, u16(value))
  }
}
