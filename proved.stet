// Laws about several calls, each written as a function that makes them. Users can't import these.

import ./relay { Relay, is_within_a_tick }
import ./units { Percent }

// Runs one whole cycle, with a new demand on every tick, and counts the ticks that the relay is on.
pub fn run_relay_cycle(edit relay: Relay, demands: [Percent]) -> Int {
  require relay.ticks_left == 0 and demands.size == relay.cycle_ticks
  claim is_within_a_tick(result, demands.size, demands[0])

  // The next cycle is ready to start, so the law holds of that one too.
  claim relay.ticks_left == 0 and relay.cycle_ticks == demands.size

  var on_ticks = 0
  for done, demand in demands {
    invariant relay.cycle_ticks == demands.size
    invariant if done == 0 {
      relay.ticks_left == 0 and on_ticks == 0
    } else {
      relay.ticks_left == demands.size - done
        and is_within_a_tick(on_ticks + relay.on_ticks_left, demands.size, demands[0])
    }

    if relay.tick(demand) { on_ticks += 1 }
  }

  on_ticks
}
