// The invented interrupt controller. It knows nothing of tasks: it has a pending bit, an enable
// bit, a priority register and a vector for each line, and one mask register.

pub const max_lines = 64
pub const max_level = 127

pub type Line = Int where 0 <= it < max_lines

// A higher level is more urgent. Level 0 is the idle loop's, and can't interrupt anything.
pub type Level = Int where 0 <= it <= max_level

// A priority register has the level in its top seven bits. The low bit only decides which of two
// pending lines of one level goes first, and never lets one interrupt the other.
pub fn priority_register(level: Level, wins_ties: Bool) -> u8 {
  claim level_in_register(result) == level and (result % 2 == 1) == wins_ties

  u8(level * 2 + Int(wins_ties))
}

pub fn level_in_register(priority: u8) -> Level { priority >> 1 }

pub data Interrupt { line: Line, priority: u8 }

pub type Controller {
  pub mask: Level = 0,  // Only a line above this level can interrupt.
  pub readonly pending: u64 = 0,
  enabled: u64 = 0,

  // The priority registers, stored sideways: bit n of `planes[k]` is bit k of line n's register.
  planes: [u64; 8] = [0; 8],
  vectors: [u16; max_lines] = [0; max_lines],
}

pub fn Controller.new() -> Controller {
  claim result.mask == 0
  claim every line in 0..64 { not result.pending_bit(line) and not result.enable_bit(line) }

  Controller {}
}

fn bit(line: Line) -> u64 { u64(1) << line }

pub fn Controller.is_pending(self, line: Line) -> Bool {
  claim result == @pending_bit(line)

  (@pending & bit(line)) != 0
}

pub fn Controller.is_enabled(self, line: Line) -> Bool {
  claim result == @enable_bit(line)

  (@enabled & bit(line)) != 0
}

// A line's priority register from bit `low` up, read back one bit at a time.
spec fn top_bits(planes: [u64; 8], line: Int, low: Int) -> Int {
  decreases 8 - low

  if not 0 <= low < 8 { return 0 }
  2 * top_bits(planes, line, low + 1) + Int(has_bit(planes[low], line))
}

// A line's four registers, as the claims read them.
pub spec fn Controller.pending_bit(self, line: Int) -> Bool { has_bit(@pending, line) }
pub spec fn Controller.enable_bit(self, line: Int) -> Bool { has_bit(@enabled, line) }
pub spec fn Controller.priority(self, line: Int) -> Int { top_bits(@planes, line, 0) }
pub spec fn Controller.vector(self, line: Line) -> Int { @vectors[line] }

pub spec fn Controller.is_asking(self, line: Int) -> Bool {
  @pending_bit(line) and @enable_bit(line)
}

// Says that only the mask and the pending bits may differ.
pub spec fn Controller.is_set_up_like(self, other: Controller) -> Bool {
  @enabled == other.enabled and @planes == other.planes and @vectors == other.vectors
}

pub fn Controller.enable(edit self, line: Line, priority: u8, vector: u16) {
  claim @enable_bit(line) and @priority(line) == priority and @vector(line) == vector
  claim @mask == old @mask and @pending == old @pending
  claim every other in 0..64 {
    if other != line {
      @enable_bit(other) == (old self).enable_bit(other)
        and @priority(other) == (old self).priority(other)
        and @vector(other) == (old self).vector(other)
    }
  }

  spec before = @planes
  for k in 0..8 {
    invariant every j in 0..8 {
      every n in 0..64 {
        has_bit(@planes[j], n)
          == if j < k and n == line { has_bit(priority, j) } else { has_bit(before[j], n) }
      }
    }

    @planes[k] = (@planes[k] & ~bit(line)) | (u64((priority >> k) & 1) << line)
  }

  proof reads_back(@planes, line, priority, 0)

  @vectors[line] = vector
  @enabled |= bit(line)
}

pub fn Controller.pend(edit self, line: Line) {
  claim every n in 0..64 { @pending_bit(n) == (n == line or (old self).pending_bit(n)) }
  claim @mask == old @mask and @is_set_up_like(old self)

  @pending |= bit(line)
}

pub fn Controller.unpend(edit self, line: Line) {
  claim every n in 0..64 { @pending_bit(n) == (n != line and (old self).pending_bit(n)) }
  claim @mask == old @mask and @is_set_up_like(old self)

  @pending &= ~bit(line)
}

// Returns the highest priority among the asking lines, and the lines that have it. Like a hardware
// arbiter, it compares them all at once, from the top bit down.
fn arbitrate(planes: [u64; 8], asking: u64) -> (u8, u64) {
  claim (result.1 == 0) == (asking == 0)
  claim every line in 0..64 {
    has_bit(result.1, line) == (has_bit(asking, line) and top_bits(planes, line, 0) == result.0)
  }

  claim every line in 0..64 {
    if has_bit(asking, line) { top_bits(planes, line, 0) <= result.0 }
  }

  var rivals = asking, priority: u8 = 0
  for k in reverse 0..8 {
    // The rivals are the asking lines whose priorities begin with the best bits found so far.
    invariant every line in 0..64 {
      has_bit(rivals, line) == (has_bit(asking, line) and top_bits(planes, line, k) == priority)
    }

    ahead = rivals & planes[k]
    rivals = if ahead != 0 { ahead } else { rivals }
    priority = priority * 2 + u8(Int(ahead != 0))
  }

  (priority, rivals)
}

// Chooses the line that interrupts now.
pub fn Controller.winner(self) -> Interrupt? {
  claim if result is some(won) {
    @is_asking(won.line) and won.priority == @priority(won.line) and won.priority / 2 > @mask
  }

  claim every line in 0..64 {
    if @is_asking(line) {
      match result {
        some(won) =>
          @priority(line) < won.priority or @priority(line) == won.priority and won.line <= line
        none => @priority(line) / 2 <= @mask
      }
    }
  }

  asking = @pending & @enabled
  if asking == 0 { return none }
  (priority, lines) = arbitrate(@planes, asking)
  if level_in_register(priority) <= @mask { return none }

  Interrupt { line: lines.trailing_zeros(), priority }
}

// Clears the winner's pending bit, masks its level, and returns its handler's address.
pub fn Controller.accept(edit self, interrupt: Interrupt) -> u16 {
  claim every n in 0..64 {
    @pending_bit(n) == (n != interrupt.line and (old self).pending_bit(n))
  }

  claim @mask == interrupt.priority / 2 and @is_set_up_like(old self)
  claim result == @vector(interrupt.line)

  @unpend(interrupt.line)
  @mask = level_in_register(interrupt.priority)
  @vectors[interrupt.line]
}

proof fn reads_back(planes: [u64; 8], line: Int, priority: u8, low: Int) {
  require 0 <= low <= 8, every k in 0..8 { has_bit(planes[k], line) == has_bit(priority, k) }
  decreases 8 - low
  claim top_bits(planes, line, low) == u64(priority) >> low

  if low < 8 { reads_back(planes, line, priority, low + 1) }
}
