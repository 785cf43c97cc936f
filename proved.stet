// Laws about several calls, each written as a function that makes them. Users can't import these.

import ./relay { Relay, is_within_a_tick }
import ./stages { Progress, Recipe, Stage }
import ./units { Celsius, Percent }

// Runs one whole cycle, with a new demand on every tick, and counts the ticks that the relay is on.
pub fn run_relay_cycle(edit relay: Relay, demands: [Percent]) -> Int {
  require relay.ticks_left == 0 and demands.size == relay.cycle_ticks
  claim is_within_a_tick(result, demands.size, demands[0])

  // The next cycle is ready to start, so the law holds of that one too.
  claim relay.ticks_left == 0 and relay.cycle_ticks == demands.size

  var on_ticks = 0
  for done, demand in demands {
    invariant relay.cycle_ticks == demands.size
    invariant if done == 0 {
      relay.ticks_left == 0 and on_ticks == 0
    } else {
      relay.ticks_left == demands.size - done
        and is_within_a_tick(on_ticks + relay.on_ticks_left, demands.size, demands[0])
    }

    if relay.tick(demand) { on_ticks += 1 }
  }

  on_ticks
}

// Feeds a new stage its readings until it ends. Returns how many that took, or none if it goes on.
pub fn run_stage(edit progress: Progress, readings: [Celsius]) -> Int? {
  proved require progress.is_fresh()

  spec recipe = old progress.recipe
  spec stage = old progress.stage
  spec needed = if stage == :holding { recipe.spoil_ticks } else { recipe.dwell_ticks }

  claim (result is none) == (progress.stage == stage)

  // It ends only after a full run of readings that count toward its end.
  claim if result is some(used) {
    needed <= used <= readings.size
      and every i in used - needed..used { counts_toward_end(recipe, stage, readings[i]) }
  }

  // And it does end, if it's given such a run.
  claim if readings.size >= needed
      and readings.all(each => counts_toward_end(recipe, stage, each)) {
    result == needed
  }

  first_stage = progress.stage
  for done, reading in readings {
    invariant progress.stage == stage and progress.recipe == recipe
    invariant run_length(progress) <= done and run_length(progress) < needed
    invariant every i in done - run_length(progress)..done {
      counts_toward_end(recipe, stage, readings[i])
    }

    invariant run_length(progress) == done
      or not counts_toward_end(recipe, stage, readings[done - run_length(progress) - 1])

    progress.tick(reading)
    if progress.stage != first_stage { return done + 1 }
  }

  none
}

spec fn counts_toward_end(recipe: Recipe, stage: Stage, reading: Celsius) -> Bool {
  match stage {
    :melting => -recipe.tolerance <= reading - recipe.melt <= recipe.tolerance
    :cooling => -recipe.tolerance <= reading - recipe.cool <= recipe.tolerance
    :holding => reading > recipe.spoils_above
  }
}

spec fn run_length(progress: Progress) -> Int {
  if progress.stage == :holding { progress.ticks_too_warm } else { progress.ticks_on_target }
}
