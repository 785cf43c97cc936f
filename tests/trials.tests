// A controller finds its own gains. trial.tests and pulse.tests try those parts alone.

import ../controller { Controller }
import ../pid { Gains, OutsideLimits, Pid, Tuning, are_gains_near }
import ../pulse { TrialTicks }
import ../stages { Progress, Stage }
import ../trial { TrialStatus }
import ../units { Celsius, Percent, Switches }
import ../vat { VatSetup }
import ./helpers { Kitchen, feed, on_trial, slow_vat }

// The true reading may move by a hundredth too, and a jump of over 2 C fails a trial.
type Blip = Celsius where -1.99 <= it <= 1.99

// A vat from the README's ranges, which starts at its room's temperature.
data RestingVat {
  room: Celsius where 18 <= it <= 24,
  heater_rise: Celsius where 0.15 <= it <= 0.6,
  probe_lag_ticks: Int where 5 <= it <= 90,
  delay_ticks: Int where 0 <= it <= 63,
}

// The gains after a trial in the slow vat, whose readings are rounded to this many thousandths.
fn learned_with_readings_to(step: Int) -> Gains {
  var kitchen = Kitchen(on_trial(), slow_vat)
  while kitchen.controller.trial_status() == :running {
    kitchen.misread(Celsius.units((kitchen.vat.reading().units + step / 2) / step * step))
  }

  status = kitchen.controller.trial_status()
  if status != :succeeded { panic("{status}") }
  kitchen.gains()
}

// Asking for a trial, and while it runs.

test "a trial is refused after another, a reading or a take-over, or if the limits are equal" {
  var running = on_trial(), has_read = Controller(), taken_over = Controller()
  var pinned = Controller(tuning: Tuning { low: 40, high: 40 })
  feed(edit has_read, 20, 1)
  taken_over.take_over(0)
  if each(false, true) { taken_over.give_back() }

  expect running.start_trial(1, 1) fails :already_asked
  expect has_read.start_trial() fails :already_read
  expect taken_over.start_trial() fails :taken_over
  expect pinned.start_trial() fails :equal_limits

  expect running == on_trial()
  expect [has_read, taken_over, pinned].all(refused => refused.trial_status() == :not_asked)
}

test "a trial that's refused for several reasons gives the first" {
  var controller = Controller(tuning: Tuning { low: 40, high: 40 })
  expect controller.start_trial() fails :equal_limits
  controller.take_over(40)
  expect controller.start_trial() fails :taken_over
  feed(edit controller, 20, 1)
  expect controller.start_trial() fails :already_read
}

test "the heater finishes its cycle after a trial's heat limit" {
  var controller = Controller(), drawing = ""
  controller.start_trial(heat_limit: 5)
  for _ in 0..15 {
    drawing.add(if controller.tick(20).heater { "#" } else { "." })
  }

  expect drawing == "##########....."
}

test "none of a trial's readings counts toward melting, even the one that ends it" {
  var controller = on_trial()
  for degrees in 30..=44 by 2 { feed(edit controller, Celsius.units(degrees * 1000), 1) }
  if each(false, true) { feed(edit controller, 44.5, 1) }
  expect controller.trial_status() == :running

  feed(edit controller, 45, 1)
  expect controller.trial_status() == :failed(:too_warm)
  feed(edit controller, 45, 119)
  expect controller.progress.stage == :melting
  feed(edit controller, 45, 1)
  expect controller.progress.stage == :cooling
}

// Failures.

test "a trial's readings count toward a stop, and giving control back doesn't resume it" {
  var controller = on_trial()
  feed(edit controller, 20, 299)
  expect controller.trial_status() == :running and not controller.is_stopped
  feed(edit controller, 20, 1)
  expect controller.trial_status() == :failed(:stopped) and controller.is_stopped
  expect controller.pid.mode == :manual and controller.pid.output == 0

  controller.give_back()
  expect not controller.is_stopped
  feed(edit controller, 20, 3)
  expect controller.pid.output == 10 and controller.trial_status() == :failed(:stopped)
  expect controller.pid.tuning == Tuning { proportional: 40, integral: 0.12, derivative: 2200 }
}

test "a stop beats every other way that a reading could end a trial, even a success" {
  (readings, stop_ticks, low, otherwise) = each<(List<Celsius>, Int, Percent, TrialStatus)>(
    ([31], 1, 0, :failed(:too_warm)),
    ([20, 17], 2, 0, :failed(:unsteady)),
    ([20, 20, 20, 20], 4, 10, :failed(:out_of_heat)),
    ([20, 20], 2, 0, :failed(:out_of_time)),
    ([20, 20, 21, 21, 22, 22, 22, 22], 3, 0, :succeeded),
  )

  stops = each(true, false)
  needed = if stops { stop_ticks } else { stop_ticks + 1 }
  var controller = Controller(tuning: Tuning { low }, stop_ticks: needed)
  controller.start_trial(time_limit: readings.size, heat_limit: 3)
  for reading in readings { feed(edit controller, reading, 1) }
  expect controller.trial_status() == if stops { :failed(:stopped) } else { otherwise }
  if stops {
    expect controller.pid.output == low and controller.pid.tuning == Tuning { low }
  }
}

test "with a lower limit of 0%, too short a heat limit fails a trial as stopped" {
  (heat_limit, ends_at, ending) =
    each<(TrialTicks, Int, TrialStatus)>((20, 458, :failed(:stopped)), (21, 214, :succeeded))

  var kitchen = Kitchen()
  kitchen.controller.start_trial(heat_limit: heat_limit)
  kitchen.run(ends_at - 1)
  expect kitchen.controller.trial_status() == :running
  kitchen.run(1)
  expect kitchen.controller.trial_status() == ending
  expect (kitchen.controller.pid.tuning == Tuning {}) == (ending != :succeeded)
}

test "a trial whose first reading is too warm never heats" {
  var controller = on_trial()
  expect controller.tick(30.001) == Switches { heater: false, cooler: false }
  expect controller.trial_status() == :failed(:too_warm) and not controller.is_stopped
  expect controller.pid.mode == :manual and controller.pid.output == 0
}

test "a jump of over two degrees fails a trial" {
  var controller = on_trial()
  feed(edit controller, 20, 1)
  feed(edit controller, 22, 1)
  expect controller.trial_status() == :running
  feed(edit controller, 19.999, 1)
  expect controller.trial_status() == :failed(:unsteady) and controller.pid.output == 0
}

test "the wildest readings only fail a trial" {
  var hottest = on_trial(), coldest = on_trial()
  feed(edit hottest, 20, 1)
  feed(edit hottest, Celsius.units(Int.max_value()), 1)
  feed(edit coldest, 20, 1)
  feed(edit coldest, Celsius.units(Int.min_value()), 1)
  expect hottest.trial_status() == :failed(:too_warm)
  expect coldest.trial_status() == :failed(:unsteady)
}

test "a trial that sees no rise keeps to its heat limit, and runs out of time or heat" {
  (time_limit, heat_limit, low, ticks, ending) = each<(Int, Int, Percent, Int, TrialStatus)>(
    (1800, 300, 0, 1800, :failed(:out_of_time)),
    (50, 5, 0, 50, :failed(:out_of_time)),
    (1, 1, 0, 1, :failed(:out_of_time)),
    (50, 5, 10, 6, :failed(:out_of_heat)),
    (50, 5, 0.01, 6, :failed(:out_of_heat)),
    (50, 50, 10, 50, :failed(:out_of_time)),
  )

  var controller = Controller(tuning: Tuning { low }), ticks_heated = 0
  if time_limit == 1800 {
    controller.start_trial()
  } else {
    controller.start_trial(time_limit, heat_limit)
  }

  for tick in 0..ticks {
    expect controller.trial_status() == :running
    expect not controller.tick(if tick % 2 == 0 { 20 } else { 20.001 }).cooler
    if controller.pid.output > low { ticks_heated += 1 }
  }

  expect controller.trial_status() == ending and not controller.is_stopped
  expect controller.pid.mode == :manual and controller.pid.output == low
  expect ticks_heated == min(heat_limit, time_limit - 1)
}

test "with a lower limit above 0%, a trial fails when it runs out of heat, and keeps the gains" {
  heat_limit = each(30, 40)
  var kitchen = Kitchen(Controller(tuning: Tuning { low: 10 }))
  kitchen.controller.start_trial(heat_limit: heat_limit)
  kitchen.run(heat_limit)
  expect kitchen.controller.trial_status() == :running

  kitchen.tick()
  expect kitchen.controller.trial_status() == :failed(:out_of_heat)
  expect kitchen.controller.pid.mode == :manual and kitchen.controller.pid.output == 10
  expect not kitchen.controller.is_stopped
  expect kitchen.controller.pid.tuning
    == Tuning { proportional: 40, integral: 0.12, derivative: 2200, low: 10 }

  kitchen.controller.give_back()
  kitchen.expect_good_batch()
}

test "only a setting that's accepted interrupts a trial" {
  var controller = on_trial(Tuning { high: 80 })
  feed(edit controller, 20, each(0, 10))
  expect controller.take_over(90) fails OutsideLimits { .. }
  controller.give_back()
  expect controller.trial_status() == :running

  controller.take_over(30)
  expect controller.trial_status() == :failed(:interrupted) and not controller.is_stopped
  feed(edit controller, 20, 1)
  expect controller.pid.output == 30
  expect controller.start_trial() fails :already_asked
}

// Successes, and the gains that they find.

test "after a success, control is automatic, with the new gains and the integral at its lowest" {
  tuning = Tuning { low: 5, derivative: each(0, 1_000_000), smoothing_ticks: 50 }
  var kitchen = Kitchen(on_trial(tuning))
  kitchen.finish_trial()
  expect kitchen.controller.trial_status() == :succeeded
  expect kitchen.controller.progress == Progress() and kitchen.controller.pid.output == 5

  // It's like a new one that has the same gains, and has only seen the last reading.
  var fresh = Pid(kitchen.controller.pid.tuning)
  fresh.tick_at(5, kitchen.controller.watchdog.last_reading else panic("it has had readings"))
  expect kitchen.controller.pid == fresh and fresh.tuning.proportional != 40

  kitchen.controller.take_over(50)
  expect kitchen.controller.trial_status() == :succeeded
}

test "a trial in the default vat keeps its gains and its timing" {
  var kitchen = Kitchen(on_trial())
  for tick in 1..=2071 {
    kitchen.tick()
    stage = if tick < 905 { Stage.melting } else if tick < 1788 { :cooling } else { :holding }
    expect kitchen.controller.trial_status() == if tick < 216 { :running } else { :succeeded }
    expect kitchen.stage() == stage and kitchen.controller.progress.is_ready() == (tick == 2071)
  }

  expect kitchen.controller.pid.tuning
    == Tuning { proportional: 36.795989, integral: 0.124732, derivative: 1085.481682 }
}

test "a trial makes a good batch in the default vat" {
  var kitchen = Kitchen(on_trial())
  kitchen.expect_good_batch()
  expect kitchen.controller.trial_status() == :succeeded
}

test "the gains from a trial make a good batch in a slow vat, and another with no trial" {
  var first = Kitchen(on_trial(), slow_vat)
  first.expect_good_batch()
  expect first.controller.trial_status() == :succeeded

  learned = first.controller.pid.tuning
  var second = Kitchen(Controller(tuning: learned), slow_vat)
  second.expect_good_batch()
  expect second.controller.trial_status() == :not_asked
}

test "a trial makes a good batch with a capped heater and a longer cycle, and keeps the cap" {
  setup = VatSetup { heater_rise: 0.6, probe_lag_ticks: 60, delay_ticks: 40 }
  var kitchen = Kitchen(on_trial(Tuning { high: 50 }, 20), setup)
  kitchen.expect_good_batch()
  expect kitchen.controller.trial_status() == :succeeded

  Tuning { low, high, smoothing_ticks, handover_step, .. } = kitchen.controller.pid.tuning
  expect low == 0 and high == 50 and smoothing_ticks == 8 and handover_step == 5
}

test "a trial succeeds with enough heat, or with a lower limit of 0%" {
  (low, heat_limit) = each<(Percent, TrialTicks)>((10, 300), (0, 30))
  var kitchen = Kitchen(Controller(tuning: Tuning { low }))
  kitchen.controller.start_trial(heat_limit: heat_limit)
  kitchen.expect_good_batch()
  expect kitchen.controller.trial_status() == :succeeded
}

test "readings to a tenth of a degree give nearly the same gains" {
  expect are_gains_near(learned_with_readings_to(100), learned_with_readings_to(10))
}

test "a trial whose first reading is off still makes a good batch" {
  var kitchen = Kitchen(on_trial())
  kitchen.misread(each(18.1, 19, 21, 21.9))
  kitchen.expect_good_batch()
  expect kitchen.controller.trial_status() == :succeeded
}

// pulse.tests tries blips later in a trial.
test "no one reading decides what a trial measures from" (resting: RestingVat, blip: Blip) {
  RestingVat { room, heater_rise, probe_lag_ticks, delay_ticks } = resting
  setup = VatSetup { start: room, room, heater_rise, probe_lag_ticks, delay_ticks }
  var clean = Kitchen(on_trial(), setup)
  clean.run(each(0..3))
  var misled = copy clean
  misled.misread(misled.vat.reading() + blip)

  clean.finish_trial()
  misled.finish_trial()
  expect misled.controller.trial_status() == :succeeded
  expect are_gains_near(misled.gains(), clean.gains())
}
