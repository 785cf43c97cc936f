// Keeps a lone wild reading from the PID controller, which would answer it with a burst of heat.
//
// Only the next reading can show whether a jump was wild or the start of a change that lasts. So a
// jump waits for a tick, and is then trusted only as far as the next reading bears it out.

import ./units { Celsius }

// A change up to this size is trusted at once, so that true readings aren't delayed.
const max_blip: Celsius = 2

pub type SpikeFilter {
  pub readonly last_reading: Celsius? = none,
  pub readonly last_trusted: Celsius? = none,
}

pub fn SpikeFilter.new() -> SpikeFilter {
  claim result.last_reading is none and result.last_trusted is none

  SpikeFilter {}
}

// Takes one reading, and returns the temperature to steer by.
pub fn SpikeFilter.tick(edit self, reading: Celsius) -> Celsius {
  claim self == (old self).after(reading) and result == (old self).trusted(reading)

  // A change that lasts is acted on by its second reading, however noisy it is.
  claim if old @last_reading is some(last) { min(last, reading) <= result <= max(last, reading) }

  claim never allocates
  claim terminates

  (last, was) = (@last_reading else reading, @last_trusted else reading)

  // Without the second test, a thermometer whose every other reading is wild wouldn't be followed.
  is_plausible = are_close(reading, last) or are_close(reading, was)
  trusted = if is_plausible { reading } else { median(was, last, reading) }
  self = SpikeFilter { last_reading: reading, last_trusted: trusted }
  trusted
}

fn are_close(one: Celsius, other: Celsius) -> Bool {
  (i128(one.units) - other.units).abs() <= max_blip.units
}

pub fn median(first: Celsius, second: Celsius, third: Celsius) -> Celsius {
  max(min(first, second), min(max(first, second), third))
}

// The rest of this file says what the calls above have to do. It shares no helper or constant with
// them, so that one slip can't change both.

pub spec fn SpikeFilter.after(self, reading: Celsius) -> SpikeFilter {
  SpikeFilter { last_reading: reading, last_trusted: @trusted(reading) }
}

// A reading within 2 C of the last one, or of what was last trusted, is taken as true. Otherwise
// what's trusted moves only as far as the last two readings both go.
pub spec fn SpikeFilter.trusted(self, reading: Celsius) -> Celsius {
  last = @last_reading else return reading
  was = @last_trusted else return reading
  if last - 2 <= reading <= last + 2 or was - 2 <= reading <= was + 2 { return reading }
  if last > was and reading > was { return min(last, reading) }
  if last < was and reading < was { return max(last, reading) }
  was
}
