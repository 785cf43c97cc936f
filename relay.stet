// Turns a share of power into a relay's on-time. The relay closes at the start of each cycle and
// opens once it has had its share, so it switches at most twice in a cycle.

import ./units { Percent }

// A Percent's units in 100%. A tick of on-time is split into this many parts.
const whole = 10_000

// The upper limit is over a quarter of an hour, even at a thousand ticks a second.
pub type CycleTicks = Int where 1 <= it <= 1_000_000

pub type Relay {
  pub readonly cycle_ticks: CycleTicks,
  pub readonly ticks_left: Size = 0,  // in this cycle. At 0, the next tick starts a new one.
  pub readonly on_ticks_left: Size = 0,

  // The parts of a tick that earlier cycles were owed. Paying them later lets a short cycle
  // deliver, on average, a demand that's finer than one tick in the cycle.
  owed: Int where 0 <= it < whole = whole / 2,
}
  claim @on_ticks_left <= @ticks_left < @cycle_ticks

pub fn Relay.new(cycle_ticks: CycleTicks) -> Relay {
  claim result.cycle_ticks == cycle_ticks and result.ticks_left == 0

  Relay { cycle_ticks }
}

// Returns whether the relay is on for this tick. Only a cycle's first tick looks at the demand.
pub fn Relay.tick(edit self, demand: Percent) -> Bool {
  claim @follows(old self, demand, result)
  claim never allocates
  claim terminates

  if @ticks_left == 0 {
    due = demand.units * @cycle_ticks + @owed
    @ticks_left = @cycle_ticks
    @on_ticks_left = due / whole
    @owed = due % whole
  }

  is_on = @on_ticks_left > 0
  if is_on { @on_ticks_left -= 1 }
  @ticks_left -= 1
  is_on
}

// Whether this relay is one tick on from `before`. A cycle's first tick plans its on-time, and the
// others keep to that plan. The on-time comes first, and what rounding leaves over is still owed.
pub spec fn Relay.follows(self, before: Relay, demand: Percent, is_on: Bool) -> Bool {
  planned = @on_ticks_left + if is_on { 1 } else { 0 }
  @cycle_ticks == before.cycle_ticks
    and is_on == (planned > 0)
    and if before.ticks_left == 0 {
      @ticks_left == @cycle_ticks - 1
        and is_within_a_tick(planned, @cycle_ticks, demand)
        and planned * 10_000 + @owed == demand.units * @cycle_ticks + before.owed
    } else {
      @ticks_left == before.ticks_left - 1
        and planned == before.on_ticks_left
        and @owed == before.owed
    }
}

// Whether on_ticks is less than one tick from the demand's share of a cycle. So 0% is never on, and
// 100% is never off.
pub spec fn is_within_a_tick(on_ticks: Int, cycle_ticks: Int, demand: Percent) -> Bool {
  (on_ticks - 1) * 10_000 < demand.units * cycle_ticks < (on_ticks + 1) * 10_000
}
