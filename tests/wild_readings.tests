// A thermometer now and then reports nonsense. trials.tests has what that does to a trial.

import ../controller { Controller }
import ../stages { Recipe }
import ../units { Celsius }
import ../vat { VatSetup }
import ./helpers { BatchTick, Kitchen, boosted, feed, on_trial }

type Excess = Celsius where 2.1 <= it <= 1_000_000

// Gives a ready batch one wild reading, and judges the next 1,800 ticks.
fn Kitchen.expect_to_hold_after(edit self, wild: Celsius) {
  expect @controller.progress.is_ready()
  @misread(wild)
  for _ in 0..1800 {
    @tick()
    expect @is_near(31.5, 1)
    expect @stage() == :holding and not @controller.is_stopped
  }
}

// Puts an error in one reading. Returns the most that this changes the heater's total on-time, over
// the next minute.
fn ticks_changed_by(error: Celsius, take calm: Kitchen) -> Int {
  var misled = copy calm, extra_ticks = 0, most = 0
  for tick in 0..60 {
    ours = misled.misread(misled.vat.reading() + if tick == 0 { error } else { 0 })
    theirs = calm.tick()

    // It restarts a dwell, so a stage may last longer.
    if misled.stage() != calm.stage() { break }
    if ours.heater { extra_ticks += 1 }
    if theirs.heater { extra_ticks -= 1 }
    most = max(most, extra_ticks.abs())
  }

  most
}

// A lone wild reading does no harm.

test "a wild reading at any point doesn't spoil the batch" {
  var kitchen = Kitchen()
  glitch_at = each(0..36) * 100
  wild = Celsius.units(each(Int.min_value(), Int.max_value()))
  for tick in 0..4500 {
    if tick == glitch_at { kitchen.misread(wild) } else { kitchen.tick() }
    if kitchen.stage() == :holding { expect kitchen.vat.chocolate() < 32.5 }
  }

  expect kitchen.controller.progress.is_ready() and kitchen.is_near(31.5, 0.1)
}

test "one wild reading doesn't spoil ready chocolate in a vat with a strong heater" {
  setup = VatSetup { heater_rise: 0.6, probe_lag_ticks: 60, delay_ticks: 40 }
  var kitchen = Kitchen(on_trial(cycle_ticks: 20), setup)
  kitchen.run(each(6000..=6019) - 1)
  kitchen.expect_to_hold_after(each(85, 40, 20, -127))
}

test "one wild reading doesn't lead to a stop in the default vat" {
  var kitchen = Kitchen()
  kitchen.run(2402)
  kitchen.expect_to_hold_after(85)
}

test "a lone wild reading never sets off a burst of heat" (at: BatchTick, excess: Excess) {
  var kitchen = Kitchen()
  kitchen.run(1 + at)

  // The relay rounds by up to a tick. On a steep climb, steering by the reading before can add one.
  may_climb = kitchen.stage() != :cooling and not kitchen.controller.progress.is_ready()
  allowed = if may_climb { 2 } else { 1 }
  expect ticks_changed_by(each(excess, -excess), kitchen) <= allowed
}

test "on a steep climb, a wild reading as a cycle starts is worth two ticks of heat" {
  var kitchen = Kitchen()
  kitchen.run(each(530, 540, 1550))
  expect ticks_changed_by(each(2.1, -100), kitchen) == 2
}

// What still gets through.

test "a change that lasts is acted on by its second reading" {
  var controller = Controller()
  feed(edit controller, 45, 2)
  feed(edit controller, 30, 2)
  expect controller.pid.output == 100
}

test "it takes two wild readings in a row to end a ramp early, and that doesn't spoil the batch" {
  var kitchen = boosted(10)
  kitchen.tick()
  kitchen.misread(Celsius.units(Int.min_value()))
  expect kitchen.controller.pid.mode == :catching_up
  kitchen.misread(Celsius.units(Int.min_value()))
  expect kitchen.controller.pid.mode == :automatic

  for _ in 0..900 {
    kitchen.tick()
    expect kitchen.vat.chocolate() < 32.5
  }

  expect kitchen.controller.progress.is_ready()
}

test "a wild first reading is taken as true, and costs a cycle of heat" {
  var controller = Controller()
  for tick in 1..=20 {
    expect controller.tick(if tick == 1 { -127 } else { 45 }).heater == (tick <= 10)
    expect controller.pid.output == if tick <= 2 { 100 } else { 0 }
  }
}

test "a wild reading restarts the run toward a stop if it's high, and adds to it if it's low" {
  (wild, stops_at) = each<(Celsius, Int)>((85, 600), (-127, 300))
  var controller = Controller()
  for tick in 1..=stops_at {
    feed(edit controller, if tick == 300 { wild } else { 20 }, 1)
    expect controller.is_stopped == (tick == stops_at)
  }
}

test "a lone wild reading starts a ready batch again, if one warm reading spoils it" {
  var controller = Controller(Recipe { dwell_ticks: 1, spoil_ticks: 1 })
  for reading in [Celsius(45), 27, 31.5, 31.5, 85] {
    feed(edit controller, reading, 1)
    expect controller.progress.is_ready() == (reading == 31.5)
  }

  expect controller.progress.stage == :melting and not controller.is_stopped
}
