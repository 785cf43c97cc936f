// Finds the temperature that a trial measures from. It's the median of the first three readings,
// since any one of them may be off.

import ./spikes { median }
import ./units { Celsius }

pub type Baseline =
  | no_readings
  | one_reading(Celsius)
  | two_readings(Celsius, Celsius)
  | known(Celsius)

// Takes one reading, and returns the baseline if it's now known.
pub fn Baseline.tick(edit self, reading: Celsius) -> Celsius? {
  claim @follows(old self, reading)
  claim if self is :known(start) { result == start } else { result is none }
  claim never allocates
  claim terminates

  match self {
    :no_readings => self = :one_reading(reading)
    :one_reading(first) => self = :two_readings(first, reading)
    :two_readings(first, second) => self = :known(median(first, second, reading))
    :known(_) => {}
  }

  if self is :known(start) { start } else { none }
}

// The rest of this file says what the call above has to do. It shares no helper with it, so that
// one slip can't change both.

// Whether this is one reading on from `before`.
pub spec fn Baseline.follows(self, before: Baseline, reading: Celsius) -> Bool {
  match before {
    :no_readings => self == :one_reading(reading)
    :one_reading(first) => self == :two_readings(first, reading)
    :two_readings(first, second) => self == :known(middle(first, second, reading))
    :known(_) => self == before
  }
}

pub spec fn middle(first: Celsius, second: Celsius, third: Celsius) -> Celsius {
  if second <= first <= third or third <= first <= second { return first }
  if first <= second <= third or third <= second <= first { second } else { third }
}
