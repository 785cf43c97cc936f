// The rule for deciding that the thermometer is stuck: the controller keeps asking for heat, and
// the reading never rises.

import ./units { Celsius }

pub type StopTicks = Int where it >= 1

pub type Watchdog {
  pub readonly stop_ticks: StopTicks,
  pub readonly ticks_stuck: Int where it >= 0 = 0,  // the latest readings in a row that counted

  // As it came, however wild. A Watchdog also works alone, so it keeps its own.
  pub readonly last_reading: Celsius? = none,
}
  claim @ticks_stuck < @stop_ticks

pub fn Watchdog.new(stop_ticks: StopTicks) -> Watchdog {
  claim result.stop_ticks == stop_ticks and result.ticks_stuck == 0 and result.last_reading is none

  Watchdog { stop_ticks }
}

// Returns whether this reading completes a run. The next run then starts from nothing.
pub fn Watchdog.tick(edit self, target: Celsius, reading: Celsius, is_automatic: Bool) -> Bool {
  claim @follows(old self, target, reading, is_automatic, result)
  claim never allocates
  claim terminates

  counts = is_automatic and reading < target and reading <= (@last_reading else reading)
  run = if counts { @ticks_stuck + 1 } else { 0 }
  is_stuck = run == @stop_ticks
  @ticks_stuck = if is_stuck { 0 } else { run }
  @last_reading = reading
  is_stuck
}

// Whether this is one reading on from `before`, with `is_stuck` as its verdict.
pub spec fn Watchdog.follows(
  self,
  before: Watchdog,
  target: Celsius,
  reading: Celsius,
  is_automatic: Bool,
  is_stuck: Bool,
) -> Bool {
  has_risen = before.last_reading is some(last) and reading > last
  restarts = has_risen or reading >= target or not is_automatic

  @stop_ticks == before.stop_ticks
    and @last_reading == reading
    and is_stuck == (not restarts and before.ticks_stuck + 1 >= @stop_ticks)
    and @ticks_stuck == if restarts or is_stuck { 0 } else { before.ticks_stuck + 1 }
}
