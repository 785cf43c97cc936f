// Joins the stages, the PID controller and the heater's relay: a reading goes in, and the settings
// of both relays come out.

import ./pid { OutsideLimits, Pid, Tuning }
import ./relay { CycleTicks, Relay }
import ./stages { Progress, Recipe }
import ./units { Celsius, Percent, Switches }

pub type Controller {
  pub readonly progress: Progress,
  pub readonly pid: Pid,
  pub readonly heater: Relay,
}

pub fn Controller.new(
  recipe: Recipe = Recipe {},
  tuning: Tuning = Tuning {},
  cycle_ticks: CycleTicks = 10,
) -> Controller {
  claim result.progress == Progress(recipe)
  claim result.pid == Pid(tuning) and result.heater == Relay(cycle_ticks)

  Controller { progress: Progress(recipe), pid: Pid(tuning), heater: Relay(cycle_ticks) }
}

// Call this once a tick, even under manual control, and set the relays as it says.
pub fn Controller.tick(edit self, reading: Celsius) -> Switches {
  // Each part moves on by exactly one tick, whoever has the heater.
  claim @progress.follows(old @progress, reading)
  claim @pid.follows(
    if @ended_cooling(old self) { (old @pid).without_integral() } else { old @pid },
    @progress.recipe.aim(@progress.stage),
    reading,
  )

  claim @pid.tuning == old @pid.tuning
  claim @heater.follows(old @heater, @pid.output, result.heater)
  claim result.cooler == (@progress.stage == :cooling)

  // The integral doesn't move toward a limit that the output is at, except that it's cleared as
  // cooling ends.
  claim if @pid.output == @pid.tuning.high { @pid.integral_term() <= (old @pid).integral_term() }
  claim if @pid.output == @pid.tuning.low and not @ended_cooling(old self) {
    @pid.integral_term() >= (old @pid).integral_term()
  }

  claim never allocates
  claim terminates

  was_cooling = @progress.stage == :cooling
  @progress.tick(reading)
  is_cooling = @progress.stage == :cooling

  // The heat that balanced the cooler would overshoot the holding temperature by over a degree.
  if was_cooling and not is_cooling { @pid.clear_integral() }
  demand = @pid.tick(@progress.target(), reading)

  // The cooler runs for the whole stage, and the heater trims against it. Switching it by the
  // reading would set two loops against each other, both with a late thermometer.
  Switches { heater: @heater.tick(demand), cooler: is_cooling }
}

// Gives the operator the heater, from its next cycle. The stages and the cooler carry on.
pub fn Controller.take_over(edit self, output: Percent) fails OutsideLimits {
  claim succeeds == (@pid.tuning.low <= output <= @pid.tuning.high)
  claim if succeeds { @pid.is_taken_over(old @pid, output) } else { @pid == old @pid }
  claim @progress == old @progress and @heater == old @heater

  @pid.take_over(output)
}

pub fn Controller.give_back(edit self) {
  claim @pid.is_given_back(old @pid)
  claim @progress == old @progress and @heater == old @heater

  @pid.give_back()
}

spec fn Controller.ended_cooling(self, before: Controller) -> Bool {
  before.progress.stage == :cooling and @progress.stage != :cooling
}
