// Joins the watchdog, the stages, the PID controller and the heater's relay: a reading goes in, and
// the settings of both relays come out.

import ./pid { OutsideLimits, Pid, Tuning }
import ./relay { CycleTicks, Relay }
import ./stages { Progress, Recipe }
import ./units { Celsius, Percent, Switches }
import ./watchdog { StopTicks, Watchdog }

pub type Controller {
  pub readonly progress: Progress,
  pub readonly pid: Pid,
  pub readonly heater: Relay,
  pub readonly watchdog: Watchdog,

  // Whether the thermometer has seemed stuck since control was last given back.
  pub readonly is_stopped: Bool = false,
}
  // While it's stopped, the operator has the heater, and the batch waits at the start of melting.
  claim if @is_stopped {
    @pid.mode == :manual and @progress.stage == :melting and @progress.is_fresh()
  }

pub fn Controller.new(
  recipe: Recipe = Recipe {},
  tuning: Tuning = Tuning {},
  cycle_ticks: CycleTicks = 10,
  stop_ticks: StopTicks = 300,
) -> Controller {
  claim result.progress == Progress(recipe)
  claim result.pid == Pid(tuning) and result.heater == Relay(cycle_ticks)
  claim result.watchdog == Watchdog(stop_ticks) and not result.is_stopped

  Controller {
    progress: Progress(recipe),
    pid: Pid(tuning),
    heater: Relay(cycle_ticks),
    watchdog: Watchdog(stop_ticks),
  }
}

// Call this once a tick, even under manual control, and set the relays as it says.
pub fn Controller.tick(edit self, reading: Celsius) -> Switches {
  // It stops exactly when the watchdog says so, and no reading ends a stop.
  claim @watchdog.follows(
    old @watchdog,
    @progress.recipe.aim(old @progress.stage),
    reading,
    old @pid.mode == :automatic,
    @has_just_stopped(old self),
  )

  claim if old @is_stopped { @is_stopped }

  // Each other part moves on by exactly one tick, whoever has the heater, except that a stop
  // abandons the batch and takes the heater over.
  claim if @is_stopped {
    @progress == Progress(old @progress.recipe)
  } else {
    @progress.follows(old @progress, reading)
  }

  claim {
    taken = if @has_just_stopped(old self) { (old @pid).taken_over_at_low() } else { old @pid }
    @pid.follows(
      if @ended_cooling(old self) { taken.without_integral() } else { taken },
      @progress.recipe.aim(@progress.stage),
      reading,
    )
  }

  claim @pid.tuning == old @pid.tuning
  claim @heater.follows(old @heater, @pid.output, result.heater)
  claim result.cooler == (@progress.stage == :cooling)

  // The integral doesn't move toward a limit that the output is at, except that it's cleared as
  // cooling ends.
  claim if @pid.output == @pid.tuning.high { @pid.integral_term() <= (old @pid).integral_term() }
  claim if @pid.output == @pid.tuning.low and not @ended_cooling(old self) {
    @pid.integral_term() >= (old @pid).integral_term()
  }

  claim never allocates
  claim terminates

  was_cooling = @progress.stage == :cooling

  // The watchdog goes first, so a reading that stops the controller can't also finish a stage.
  if @watchdog.tick(@progress.target(), reading, @pid.mode == :automatic) { @stop() }
  if not @is_stopped { @progress.tick(reading) }
  is_cooling = @progress.stage == :cooling

  // The heat that balanced the cooler would overshoot the holding temperature by over a degree.
  if was_cooling and not is_cooling { @pid.clear_integral() }
  demand = @pid.tick(@progress.target(), reading)

  // The cooler runs for the whole stage, and the heater trims against it. Switching it by the
  // reading would set two loops against each other, both with a late thermometer.
  Switches { heater: @heater.tick(demand), cooler: is_cooling }
}

fn Controller.stop(edit self) {
  @pid.take_over_at_low()
  @progress = Progress(@progress.recipe)
  @is_stopped = true
}

// Gives the operator the heater, from its next cycle. The stages and the cooler carry on, and so
// does a stop.
pub fn Controller.take_over(edit self, output: Percent) fails OutsideLimits {
  claim succeeds == (@pid.tuning.low <= output <= @pid.tuning.high)
  claim if succeeds { @pid.is_taken_over(old @pid, output) } else { @pid == old @pid }
  claim @progress == old @progress and @heater == old @heater
  claim @watchdog == old @watchdog and @is_stopped == old @is_stopped

  @pid.take_over(output)
}

// Ends manual control, and any stop.
pub fn Controller.give_back(edit self) {
  claim @pid.is_given_back(old @pid)
  claim @progress == old @progress and @heater == old @heater
  claim @watchdog == old @watchdog and not @is_stopped

  @is_stopped = false
  @pid.give_back()
}

spec fn Controller.ended_cooling(self, before: Controller) -> Bool {
  before.progress.stage == :cooling and @progress.stage != :cooling
}

spec fn Controller.has_just_stopped(self, before: Controller) -> Bool {
  @is_stopped and not before.is_stopped
}
