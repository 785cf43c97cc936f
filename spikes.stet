// Keeps a lone wild reading from the PID controller, which would answer it with a burst of heat.
//
// Only the next reading can show whether a jump was wild or the start of a change that lasts. So a
// jump waits for a tick, and is then trusted only as far as the next reading bears it out.

import ./units { Celsius }

// A change up to this size is trusted at once, so that true readings aren't delayed.
const max_blip: Celsius = 2

// A reading as it came, and the temperature that was trusted on that tick.
pub data Sample { reading: Celsius, trusted: Celsius }

pub type SpikeFilter { pub readonly last: Sample? = none }

pub fn SpikeFilter.new() -> SpikeFilter {
  claim result.last is none

  SpikeFilter {}
}

// Takes one reading, and returns the temperature to steer by.
pub fn SpikeFilter.tick(edit self, reading: Celsius) -> Celsius {
  claim self == (old self).after(reading) and result == (old self).trusted(reading)

  // A change that lasts is acted on by its second reading, however noisy it is.
  claim if old @last is some(last) {
    min(last.reading, reading) <= result <= max(last.reading, reading)
  }

  claim never allocates
  claim terminates

  last = @last else Sample { reading, trusted: reading }

  // Without the second test, a thermometer whose every other reading is wild wouldn't be followed.
  is_plausible = are_close(reading, last.reading) or are_close(reading, last.trusted)
  trusted = if is_plausible { reading } else { median(last.trusted, last.reading, reading) }
  @last = Sample { reading, trusted }
  trusted
}

fn are_close(one: Celsius, other: Celsius) -> Bool {
  (i128(one.units) - other.units).abs() <= max_blip.units
}

pub fn median(first: Celsius, second: Celsius, third: Celsius) -> Celsius {
  max(min(first, second), min(max(first, second), third))
}

// The rest of this file says what the calls above have to do. It shares no helper or constant with
// them, so that one slip can't change both.

pub spec fn SpikeFilter.after(self, reading: Celsius) -> SpikeFilter {
  SpikeFilter { last: Sample { reading, trusted: @trusted(reading) } }
}

// A reading within 2 C of the last one, or of what was last trusted, is taken as true. Otherwise
// what's trusted moves only as far as the last two readings both go.
pub spec fn SpikeFilter.trusted(self, reading: Celsius) -> Celsius {
  sample = @last else return reading
  (last, was) = (sample.reading, sample.trusted)
  if last - 2 <= reading <= last + 2 or was - 2 <= reading <= was + 2 { return reading }
  if last > was and reading > was { return min(last, reading) }
  if last < was and reading < was { return max(last, reading) }
  was
}
