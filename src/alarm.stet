// The invented one-shot alarm. It counts ticks in 16 bits, and wraps. It rings when its count
// equals its setting, which the kernel then has to change or clear.
import ./board { Tick, Ticks }

pub data Alarm { count: u16 = 0, setting: u16? = none }

pub fn Alarm.is_ringing(self) -> Bool { @setting == @count }

// How many of these ticks pass before it rings.
pub fn Alarm.quiet_ticks(self, most: Ticks) -> Ticks {
  require not @is_ringing()

  if @setting is some(setting) { min(most, setting -% @count) } else { most }
}

pub fn Alarm.advance(edit self, ticks: Tick) { @count +%= u16.wrap(ticks) }
