// What the tests of a whole controller share.

import ../controller { Controller }
import ../pid { Gains, Tuning }
import ../relay { CycleTicks }
import ../stages { Stage }
import ../units { Celsius, Percent, Switches }
import ../vat { Vat, VatSetup }

pub const slow_vat = VatSetup { probe_lag_ticks: 60, delay_ticks: 63 }

pub type BatchTick = Int where 0 <= it <= 3600

// A controller that runs a simulated vat.
pub data Kitchen { controller: Controller, vat: Vat }

pub fn Kitchen.new(
  controller: Controller = Controller(),
  setup: VatSetup = VatSetup {},
) -> Kitchen {
  Kitchen { controller, vat: Vat(setup) }
}

pub fn Kitchen.tick(edit self) -> ignorable Switches { @misread(@vat.reading()) }

// Runs a tick on which the controller gets this reading in place of the thermometer's.
pub fn Kitchen.misread(edit self, reading: Celsius) -> ignorable Switches {
  switches = @controller.tick(reading)
  @vat.tick(switches)
  switches
}

pub fn Kitchen.run(edit self, ticks: Int) {
  for _ in 0..ticks { @tick() }
}

pub fn Kitchen.finish_trial(edit self) {
  while @controller.trial_status() == :running { @tick() }
}

pub fn Kitchen.stage(self) -> Stage { @controller.progress.stage }

pub fn Kitchen.gains(self) -> Gains {
  Tuning { proportional, integral, derivative, .. } = @controller.pid.tuning
  Gains { proportional, integral, derivative }
}

pub fn Kitchen.is_near(self, target: Celsius, margin: Celsius) -> Bool {
  target - margin <= @vat.chocolate() <= target + margin
}

// Runs a batch of dark chocolate, and expects it to be good, as README.md defines that.
pub fn Kitchen.expect_good_batch(edit self) {
  var ticks = 0, ticks_left = 1800, has_been_ready = false
  while ticks_left > 0 {
    was_holding = @stage() == :holding
    @tick()
    ticks += 1
    if has_been_ready { ticks_left -= 1 }
    if @controller.progress.is_ready() { has_been_ready = true }

    expect @vat.chocolate() <= 50 and not @controller.is_stopped
    expect @stage() == :holding or not was_holding
    expect if has_been_ready { @is_near(31.5, 1) } else { ticks < 7200 }
    expect @controller.pid.output <= @controller.pid.tuning.high
  }
}

// Runs for this long, and expects each stage in turn to bring the chocolate's true temperature
// close to its target. That's stricter about overshoot than expect_good_batch.
pub fn Kitchen.expect_accurate_stages(edit self, ticks: Int) {
  recipe = @controller.progress.recipe
  var stages: List<Stage> = [:melting]
  for _ in 0..ticks {
    before = @stage()
    @tick()
    if @stage() != before {
      expect @is_near(recipe.target(before), 0.5)
      stages.push(@stage())
    }

    // It never overshoots a stage's target by more than a degree.
    match @stage() {
      :melting => expect @vat.chocolate() <= recipe.melt + 1
      :cooling => expect @vat.chocolate() >= recipe.cool - 1
      :holding => expect @vat.chocolate() <= recipe.hold + 1
    }
  }

  expect stages == [:melting, :cooling, :holding]
  expect @controller.progress.is_ready() and @is_near(recipe.hold, 0.1)
}

// A ready batch, just after the operator has had the heater for this long.
pub fn boosted(ticks: Int, tuning: Tuning = Tuning {}, output: Percent = 100) -> Kitchen {
  var kitchen = Kitchen(Controller(tuning: tuning))
  kitchen.run(3600)
  kitchen.controller.take_over(output) catch e { panic("{e}") }
  kitchen.run(ticks)
  kitchen.controller.give_back()
  kitchen
}

pub fn on_trial(tuning: Tuning = Tuning {}, cycle_ticks: CycleTicks = 10) -> Controller {
  var controller = Controller(tuning: tuning, cycle_ticks: cycle_ticks)
  controller.start_trial() catch e { panic("{e}") }
  controller
}

// Gives a controller the same reading for this many ticks, with no vat.
pub fn feed(edit controller: Controller, reading: Celsius, ticks: Int) {
  for _ in 0..ticks { _ = controller.tick(reading) }
}
