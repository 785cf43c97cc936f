import sim
import tasks

import ./pid { Gains, are_gains_near }
import ./stages { Stage }
import ./tests/helpers { BatchTick, Kitchen, boosted, feed, on_trial, slow_vat }
import ./vat { VatSetup }

test "dark, milk and white chocolate are each tempered within an hour" {
  recipe = each(
    Recipe {},
    Recipe { melt: 45, cool: 26, hold: 29.5, spoils_above: 32 },
    Recipe { melt: 40, cool: 25, hold: 28.5, spoils_above: 31 },
  )

  var kitchen = Kitchen(Controller(recipe))
  kitchen.expect_accurate_stages(3600)
}

test "the same gains cope with other rooms, heaters and thermometers" {
  setup = VatSetup {
    room: each(15, 26),
    heater_rise: each(0.16, 0.25),
    probe_lag_ticks: each(1, 30),
    delay_ticks: each(0, 20),
  }

  var kitchen = Kitchen(setup: setup)
  kitchen.expect_accurate_stages(4500)
}

test "a wild reading at any point doesn't spoil the batch" {
  var kitchen = Kitchen()
  glitch_at = each(0..36) * 100
  wild = Celsius.units(each(Int.min_value(), Int.max_value()))
  for tick in 0..4500 {
    if tick == glitch_at { kitchen.misread(wild) } else { kitchen.tick() }
    if kitchen.stage() == :holding { expect kitchen.vat.chocolate() < 32.5 }
  }

  expect kitchen.controller.progress.is_ready() and kitchen.is_near(31.5, 0.1)
}

test "the operator's setting reaches the heater at its next cycle" {
  var controller = Controller(cycle_ticks: 4), drawing = ""
  for tick in 0..12 {
    if tick == 2 { controller.take_over(25) }
    drawing.add(if controller.tick(20).heater { "#" } else { "." })
  }

  expect drawing == "#####...#..."
}

test "a batch that the operator interrupts still finishes" {
  var kitchen = Kitchen()
  kitchen.run(each(300, 1300, 2400))
  kitchen.controller.take_over(each(0, 50, 100))
  kitchen.run(120)
  kitchen.controller.give_back()
  kitchen.run(5000)
  expect kitchen.controller.progress.is_ready() and kitchen.is_near(31.5, 0.1)
}

test "chocolate that the operator overheats is tempered again" {
  var kitchen = Kitchen()
  kitchen.run(3600)
  kitchen.controller.take_over(100)
  kitchen.run(180)
  expect kitchen.stage() == :melting
  kitchen.controller.give_back()
  kitchen.expect_accurate_stages(3600)
}

test "a ready batch survives the ramp down from 20 seconds at full power" {
  var kitchen = boosted(20), outputs = List<Percent>()
  for _ in 0..900 {
    kitchen.tick()
    outputs.push(kitchen.controller.pid.output)
    expect kitchen.stage() == :holding and kitchen.vat.chocolate() < 33
  }

  expect outputs[..3] == [100, 95, 90]
  expect kitchen.controller.progress.is_ready()
}

type BriefTicks = Int where 0 <= it <= 20

test "after any brief setting, the ramp costs under a degree, and doesn't spoil the batch" (
  ticks: BriefTicks,
  output: Percent,
) {
  var ramped = boosted(ticks, output: output)
  var at_once = boosted(ticks, Tuning { handover_step: 100 }, output)

  // The ramp's heat has reached the chocolate well within five minutes.
  for _ in 0..300 {
    ramped.tick()
    at_once.tick()
    expect ramped.stage() == :holding and ramped.vat.chocolate() < 34
    expect ramped.is_near(at_once.vat.chocolate(), 1)
  }
}

test "a gentler ramp that's chosen on purpose is followed, even if it spoils the batch" {
  var kitchen = boosted(20, Tuning { handover_step: 1 })
  kitchen.run(300)
  expect kitchen.stage() == :melting
}

test "a working thermometer can stop the controller, by sitting just below the target" {
  var kitchen = boosted(15, output: 7.14)
  for _ in 0..900 {
    if not kitchen.controller.is_stopped { kitchen.tick() }
  }

  expect kitchen.controller.is_stopped and kitchen.is_near(31.5, 0.1)
}

test "it takes two wild readings in a row to end a ramp early, and that doesn't spoil the batch" {
  var kitchen = boosted(10)
  kitchen.tick()
  kitchen.misread(Celsius.units(Int.min_value()))
  expect kitchen.controller.pid.mode == :catching_up
  kitchen.misread(Celsius.units(Int.min_value()))
  expect kitchen.controller.pid.mode == :automatic

  for _ in 0..900 {
    kitchen.tick()
    expect kitchen.vat.chocolate() < 32.5
  }

  expect kitchen.controller.progress.is_ready()
}

test "the heater gets a whole cycle's worth of a ramp at once" {
  (cycle_ticks, second_cycle) = each((10, 1), (60, 36), (100, 100))
  var controller = Controller(tuning: Tuning { handover_step: 1 }, cycle_ticks: cycle_ticks)
  controller.take_over(0)
  controller.give_back()
  for expected in [0, second_cycle] {
    var on_ticks = 0
    for _ in 0..cycle_ticks {
      if controller.tick(20).heater { on_ticks += 1 }
    }

    expect on_ticks == expected
  }
}

test "a thermometer that sticks just below the target doesn't burn a ready batch" {
  var kitchen = Kitchen()
  kitchen.run(3600)
  for tick in 1..=7200 {
    kitchen.misread(31.4)
    expect kitchen.vat.chocolate() < 32.5
    if tick >= 300 {
      expect kitchen.controller.is_stopped and not kitchen.controller.progress.is_ready()
    }
  }
}

type StuckReading = Celsius where 15 <= it < 45

test "a thermometer that sticks below the target never keeps a batch going" (
  sticks_at: BatchTick,
  stuck: StuckReading,
) {
  var kitchen = Kitchen(), ticks_below = 0
  kitchen.run(sticks_at)
  reading = each(stuck, kitchen.controller.progress.target() - 0.1, Celsius.units(Int.min_value()))
  for _ in 0..1000 {
    ticks_below = if reading < kitchen.controller.progress.target() { ticks_below + 1 } else { 0 }
    switches = kitchen.controller.tick(reading)

    // The first stuck reading may be a rise, and the heater finishes its cycle.
    if ticks_below > 310 {
      expect kitchen.controller.is_stopped
      expect not switches.heater and not switches.cooler
      expect not kitchen.controller.progress.is_ready()
    }
  }
}

test "the 300th stuck reading stops the controller, until control is given back" {
  var controller = Controller()
  feed(edit controller, 20, 299)
  expect not controller.is_stopped and controller.pid.output == 100
  feed(edit controller, 20, 1)
  expect controller.is_stopped and controller.pid.mode == :manual and controller.pid.output == 0

  feed(edit controller, 45, 500)
  expect controller.is_stopped and controller.pid.output == 0
  expect controller.progress.stage == :melting
  controller.take_over(30)
  expect controller.is_stopped

  controller.give_back()
  expect not controller.is_stopped
  feed(edit controller, 45, 1)
  expect controller.pid.output == 30
  feed(edit controller, 45, 118)
  expect controller.progress.stage == :melting
  feed(edit controller, 45, 1)
  expect controller.progress.stage == :cooling
}

test "the smallest rise restarts the run toward a stop" {
  var controller = Controller()
  feed(edit controller, 20, 299)
  feed(edit controller, 20.001, 300)
  expect not controller.is_stopped
  feed(edit controller, 20.001, 1)
  expect controller.is_stopped
}

test "readings above the target, or under manual control, never stop it" {
  var too_warm = Controller(), by_hand = Controller()
  feed(edit too_warm, 46, 1000)
  by_hand.take_over(100)
  feed(edit by_hand, 20, 1000)
  expect not too_warm.is_stopped and not by_hand.is_stopped
}

test "a stop lets the heater finish its cycle, and then holds it at the lower limit" {
  var controller = Controller(tuning: Tuning { low: 25 }, cycle_ticks: 8), drawing = ""
  for tick in 1..=328 {
    drawing.add(if controller.tick(20).heater { "#" } else { "." })
    expect controller.is_stopped == (tick >= 300)
    expect controller.pid.output == if tick >= 300 { 25 } else { 100 }
  }

  expect drawing == "#".repeat(304) + "##......".repeat(3)
}

test "a stop turns the cooler off and abandons the batch, on the same tick" {
  var controller = Controller()
  feed(edit controller, 45, 120)
  feed(edit controller, 26, 298)
  expect controller.tick(26).cooler and controller.progress.stage == :cooling
  expect not controller.tick(26).cooler
  expect controller.is_stopped and controller.progress == Progress()
}

test "the run can be any length from 1, and a reading at the target doesn't count" {
  stop_ticks = each(1, 2, 1000)
  var stuck = Controller(stop_ticks: stop_ticks), at_target = Controller(stop_ticks: stop_ticks)
  feed(edit stuck, 44, stop_ticks - 1)
  expect not stuck.is_stopped
  feed(edit stuck, 44, 1)
  expect stuck.is_stopped

  feed(edit at_target, 45, 120)
  expect not at_target.is_stopped
}

test "a change of stage doesn't restart the run toward a stop" {
  var controller = Controller()
  feed(edit controller, 44.9, 120)
  feed(edit controller, 26.9, 120)
  feed(edit controller, 26.8, 59)
  expect controller.progress.stage == :holding and not controller.is_stopped
  feed(edit controller, 26.8, 1)
  expect controller.is_stopped
}

test "a reading that stops the controller doesn't also finish its stage" {
  var melting = Controller(stop_ticks: 120), cooling = Controller(stop_ticks: 120)
  feed(edit melting, 44.9, 119)
  expect not melting.tick(44.9).cooler
  expect melting.is_stopped and melting.progress == Progress()

  feed(edit cooling, 45, 120)
  feed(edit cooling, 26.9, 120)
  expect cooling.is_stopped and cooling.progress == Progress()
}

test "a thermometer that's still stuck stops it again, a full run after the ramp ends" {
  var controller = Controller(tuning: Tuning { handover_step: 0.25 })
  feed(edit controller, 20, 300)
  controller.give_back()
  feed(edit controller, 20, 400)
  expect controller.pid.mode == :catching_up
  feed(edit controller, 20, 1)
  expect controller.pid.mode == :automatic

  feed(edit controller, 20, 299)
  expect not controller.is_stopped
  feed(edit controller, 20, 1)
  expect controller.is_stopped
}

test "a call that changes nothing doesn't put off a stop, or end one" {
  var controller = Controller(tuning: Tuning { high: 80 })
  feed(edit controller, 20, 299)
  controller.give_back()
  expect controller.take_over(90) fails OutsideLimits { .. }
  feed(edit controller, 20, 1)
  expect controller.take_over(90) fails OutsideLimits { .. }
  expect controller.is_stopped and controller.pid.output == 0
}

test "the stop misses a reading that's stuck at the target, or wrong but flickering" {
  (even, odd) = each<(Celsius, Celsius)>((31.5, 31.5), (31.39, 31.4))
  var kitchen = Kitchen()
  kitchen.run(3600)
  for tick in 0..7200 {
    kitchen.misread(if tick % 2 == 0 { even } else { odd })
  }

  expect not kitchen.controller.is_stopped and kitchen.controller.progress.is_ready()
  if even != odd { expect kitchen.vat.chocolate() > 90 }
}

test "an undisturbed batch never stops in a whole day, and keeps its timing" {
  var kitchen = Kitchen(), total_output = 0
  for tick in 1..=86_400 {
    kitchen.tick()
    total_output += kitchen.controller.pid.output.units
    stage = if tick < 801 { Stage.melting } else if tick < 1470 { :cooling } else { :holding }
    expect kitchen.stage() == stage and not kitchen.controller.is_stopped
    expect kitchen.controller.progress.is_ready() == (tick >= 1795)
  }

  // This pins every tick's output, and not just the stages.
  expect total_output == 105_858_449
}

test "chocolate that has set is melted and cooled again before it's called ready" {
  var kitchen = Kitchen()
  kitchen.run(3600)
  kitchen.controller.take_over(0)
  kitchen.run(7200)
  expect kitchen.is_near(20, 0.5) and kitchen.stage() == :melting

  kitchen.controller.give_back()
  var after_an_hour = copy kitchen
  after_an_hour.expect_accurate_stages(3600)

  kitchen.run(1900)
  expect kitchen.controller.progress.is_ready() and not kitchen.controller.is_stopped
}

test "a dwell of readings below 24.5 starts the batch again, whoever has the heater" {
  var controller = Controller()
  if each(false, true) { controller.take_over(60) }
  feed(edit controller, 45, 120)
  feed(edit controller, 27, 120)
  expect controller.progress.stage == :holding

  feed(edit controller, 24.499, 119)
  feed(edit controller, 24.5, 1)
  feed(edit controller, 24.499, 119)
  expect controller.progress.stage == :holding
  feed(edit controller, 24.499, 1)
  expect controller.progress.stage == :melting and not controller.is_stopped
}

type Operator = absent | in_control | meddling

test "each stage takes exactly its readings, whatever the operator does" {
  operator = each(Operator.all)
  var controller = Controller()
  if operator == :in_control { controller.take_over(60) }

  script: List<(Celsius, Int, Stage)> = [
    (45, 120, :melting),
    (27, 120, :cooling),
    (34.001, 10, :holding),
    (45, 120, :melting),
  ]

  for (reading, ticks, stage) in script {
    for tick in 0..ticks {
      if operator == :meddling and tick % 7 == 0 { controller.take_over(60) }
      if operator == :meddling and tick % 7 == 3 { controller.give_back() }

      expect controller.progress.stage == stage
      switches = controller.tick(reading)
      expect switches.cooler == (controller.progress.stage == :cooling)
    }
  }

  expect controller.progress.stage == :cooling
}

// A controller that's one reading from the end of cooling. Its integral has learned 30%.
fn nearly_cooled() -> Controller {
  tuning = Tuning { proportional: 0, integral: 0, derivative: 0, low: 10, handover_step: 100 }
  var controller = Controller(tuning: tuning)
  feed(edit controller, 45, 120)
  controller.take_over(30)
  controller.give_back()
  feed(edit controller, 27, 119)
  controller
}

test "the integral goes back to the lower limit as cooling ends" {
  var controller = nearly_cooled()
  expect controller.pid.output == 30
  feed(edit controller, 27, 1)
  expect controller.progress.stage == :holding and controller.pid.output == 10
}

test "it does so even if the operator is holding the output at its lower limit" {
  var controller = nearly_cooled()
  controller.take_over(10)
  feed(edit controller, 27, 1)
  controller.give_back()
  feed(edit controller, 27, 2)
  expect controller.pid.mode == :automatic and controller.pid.output == 10
}

test "the defaults are the ones that the README gives" {
  controller = Controller()
  expect controller.progress.recipe == Recipe {
    melt: 45,
    cool: 27,
    hold: 31.5,
    dwell_ticks: 120,
    tolerance: 0.5,
    spoil_ticks: 10,
    spoils_above: 34,
    cold_margin: 2,
  }

  expect controller.heater.cycle_ticks == 10 and controller.pid.tuning.handover_step == 5
  expect controller.pid.output == 0 and controller.watchdog.stop_ticks == 300
}

test "a trial's readings count toward a stop, and giving control back doesn't resume it" {
  var controller = on_trial()
  feed(edit controller, 20, 299)
  expect controller.trial_status() == :running and not controller.is_stopped
  feed(edit controller, 20, 1)
  expect controller.trial_status() == :failed(:stopped) and controller.is_stopped
  expect controller.pid.mode == :manual and controller.pid.output == 0

  controller.give_back()
  expect not controller.is_stopped
  feed(edit controller, 20, 3)
  expect controller.pid.output == 10 and controller.trial_status() == :failed(:stopped)
  expect controller.pid.tuning == Tuning { proportional: 40, integral: 0.12, derivative: 2200 }
}

test "a trial that sees no rise keeps to its heat limit, and runs out of time or heat" {
  (time_limit, heat_limit, low, ticks, ending) = each<(Int, Int, Percent, Int, TrialStatus)>(
    (1800, 300, 0, 1800, :failed(:out_of_time)),
    (50, 5, 0, 50, :failed(:out_of_time)),
    (1, 1, 0, 1, :failed(:out_of_time)),
    (50, 5, 10, 6, :failed(:out_of_heat)),
    (50, 5, 0.01, 6, :failed(:out_of_heat)),
    (50, 50, 10, 50, :failed(:out_of_time)),
  )

  var controller = Controller(tuning: Tuning { low }), ticks_heated = 0
  if time_limit == 1800 {
    controller.start_trial()
  } else {
    controller.start_trial(time_limit, heat_limit)
  }

  for tick in 0..ticks {
    expect controller.trial_status() == :running
    expect not controller.tick(if tick % 2 == 0 { 20 } else { 20.001 }).cooler
    if controller.pid.output > low { ticks_heated += 1 }
  }

  expect controller.trial_status() == ending and not controller.is_stopped
  expect controller.pid.mode == :manual and controller.pid.output == low
  expect ticks_heated == min(heat_limit, time_limit - 1)
}

test "the heater finishes its cycle after a trial's heat limit" {
  var controller = Controller(), drawing = ""
  controller.start_trial(heat_limit: 5)
  for _ in 0..15 {
    drawing.add(if controller.tick(20).heater { "#" } else { "." })
  }

  expect drawing == "##########....."
}

test "a trial whose first reading is too warm never heats" {
  var controller = on_trial()
  expect controller.tick(30.001) == Switches { heater: false, cooler: false }
  expect controller.trial_status() == :failed(:too_warm) and not controller.is_stopped
  expect controller.pid.mode == :manual and controller.pid.output == 0
}

test "none of a trial's readings counts toward melting, even the one that ends it" {
  var controller = on_trial()
  for degrees in 30..=44 by 2 { feed(edit controller, Celsius.units(degrees * 1000), 1) }
  if each(false, true) { feed(edit controller, 44.5, 1) }
  expect controller.trial_status() == :running

  feed(edit controller, 45, 1)
  expect controller.trial_status() == :failed(:too_warm)
  feed(edit controller, 45, 119)
  expect controller.progress.stage == :melting
  feed(edit controller, 45, 1)
  expect controller.progress.stage == :cooling
}

test "a jump of over two degrees fails a trial" {
  var controller = on_trial()
  feed(edit controller, 20, 1)
  feed(edit controller, 22, 1)
  expect controller.trial_status() == :running
  feed(edit controller, 19.999, 1)
  expect controller.trial_status() == :failed(:unsteady) and controller.pid.output == 0
}

test "the wildest readings only fail a trial" {
  var hottest = on_trial(), coldest = on_trial()
  feed(edit hottest, 20, 1)
  feed(edit hottest, Celsius.units(Int.max_value()), 1)
  feed(edit coldest, 20, 1)
  feed(edit coldest, Celsius.units(Int.min_value()), 1)
  expect hottest.trial_status() == :failed(:too_warm)
  expect coldest.trial_status() == :failed(:unsteady)
}

test "only a setting that's accepted interrupts a trial" {
  var controller = on_trial(Tuning { high: 80 })
  feed(edit controller, 20, each(0, 10))
  expect controller.take_over(90) fails OutsideLimits { .. }
  controller.give_back()
  expect controller.trial_status() == :running

  controller.take_over(30)
  expect controller.trial_status() == :failed(:interrupted) and not controller.is_stopped
  feed(edit controller, 20, 1)
  expect controller.pid.output == 30
  expect controller.start_trial() fails :already_asked
}

test "a trial is refused after another, a reading or a take-over, or if the limits are equal" {
  var running = on_trial(), has_read = Controller(), taken_over = Controller()
  var pinned = Controller(tuning: Tuning { low: 40, high: 40 })
  feed(edit has_read, 20, 1)
  taken_over.take_over(0)
  if each(false, true) { taken_over.give_back() }

  expect running.start_trial(1, 1) fails :already_asked
  expect has_read.start_trial() fails :already_read
  expect taken_over.start_trial() fails :taken_over
  expect pinned.start_trial() fails :equal_limits

  expect running == on_trial()
  expect [has_read, taken_over, pinned].all(refused => refused.trial_status() == :not_asked)
}

test "after a success, control is automatic, with the new gains and the integral at its lowest" {
  tuning = Tuning { low: 5, derivative: each(0, 1_000_000), smoothing_ticks: 50 }
  var kitchen = Kitchen(on_trial(tuning))
  kitchen.finish_trial()
  expect kitchen.controller.trial_status() == :succeeded
  expect kitchen.controller.progress == Progress() and kitchen.controller.pid.output == 5

  // It's like a new one that has the same gains, and has only seen the last reading.
  var fresh = Pid(kitchen.controller.pid.tuning)
  fresh.tick_at(5, kitchen.controller.watchdog.last_reading else panic("it has had readings"))
  expect kitchen.controller.pid == fresh and fresh.tuning.proportional != 40

  kitchen.controller.take_over(50)
  expect kitchen.controller.trial_status() == :succeeded
}

test "the gains from a trial make a good batch in a slow vat, and another with no trial" {
  var first = Kitchen(on_trial(), slow_vat)
  first.expect_good_batch()
  expect first.controller.trial_status() == :succeeded

  learned = first.controller.pid.tuning
  var second = Kitchen(Controller(tuning: learned), slow_vat)
  second.expect_good_batch()
  expect second.controller.trial_status() == :not_asked
}

// The gains after a trial in the slow vat, whose readings are rounded to this many thousandths.
fn learned_with_readings_to(step: Int) -> Gains {
  var kitchen = Kitchen(on_trial(), slow_vat)
  while kitchen.controller.trial_status() == :running {
    kitchen.misread(Celsius.units((kitchen.vat.reading().units + step / 2) / step * step))
  }

  status = kitchen.controller.trial_status()
  if status != :succeeded { panic("{status}") }
  kitchen.gains()
}

test "readings to a tenth of a degree give nearly the same gains" {
  expect are_gains_near(learned_with_readings_to(100), learned_with_readings_to(10))
}

test "a trial makes a good batch in the default vat" {
  var kitchen = Kitchen(on_trial())
  kitchen.expect_good_batch()
  expect kitchen.controller.trial_status() == :succeeded
}

test "a trial makes a good batch with a capped heater and a longer cycle, and keeps the cap" {
  setup = VatSetup { heater_rise: 0.6, probe_lag_ticks: 60, delay_ticks: 40 }
  var kitchen = Kitchen(on_trial(Tuning { high: 50 }, 20), setup)
  kitchen.expect_good_batch()
  expect kitchen.controller.trial_status() == :succeeded

  Tuning { low, high, smoothing_ticks, handover_step, .. } = kitchen.controller.pid.tuning
  expect low == 0 and high == 50 and smoothing_ticks == 8 and handover_step == 5
}

fn sharing(
  pause_ticks: Int,
  recipe: Recipe = Recipe {},
  cycle_ticks: CycleTicks = 10,
) -> Controller {
  Controller(recipe, cycle_ticks: cycle_ticks, shared_circuit: SharedCircuit { pause_ticks })
}

// Draws a tick as # for the heater, c for the cooler, ! for both and . for neither.
fn mark(switches: Switches) -> Str {
  match (switches.heater, switches.cooler) {
    (true, true) => "!"
    (true, false) => "#"
    (false, true) => "c"
    (false, false) => "."
  }
}

fn draw(edit controller: Controller, readings: [Celsius]) -> Text {
  var drawing = ""
  for reading in readings { drawing.add(mark(controller.tick(reading))) }
  drawing
}

const hasty = Recipe { dwell_ticks: 1 }

test "on a shared circuit, the cooler waits for heat that came before cooling began" {
  var controller = sharing(2, hasty)
  controller.take_over(30)
  expect draw(edit controller, [40, 40, 40, 45]) == "###." and controller.progress.stage == :cooling
  expect draw(edit controller, [45]) == "." and controller.progress.stage == :cooling
  expect draw(edit controller, List.filled(15, 45)) == "ccc..###..ccc.."
}

test "it waits for a trial's heat too" {
  var controller = sharing(2, hasty)
  controller.start_trial()
  expect draw(edit controller, List.filled(9, 20) + [45]) == "##########"
  expect draw(edit controller, [45]) == "." and controller.progress.stage == :cooling
  expect draw(edit controller, [45, 45]) == ".c"
}

test "on a shared circuit, the heater keeps its cycles when cooling ends" {
  var controller = sharing(2, hasty)
  controller.take_over(0)
  expect draw(edit controller, [45, 40, 35, 30]) == "cccc"
  expect draw(edit controller, [27]) == "." and controller.progress.stage == :holding
  controller.take_over(100)
  expect draw(edit controller, List.filled(15, 31.5)) == ".....##########"
}

test "full power that's set at the last moment of a cooling cycle is all delivered" {
  var controller = sharing(2, hasty)
  expect draw(edit controller, List.filled(10, 45)) == "cccccccc.."
  controller.take_over(100)
  expect draw(edit controller, List.filled(10, 45)) == "##########"
}

test "a pause has to be 0 or more, and shorter than a cycle" {
  (cycle_ticks, pause_ticks, is_accepted) = each(
    (10, 0, true),
    (10, 9, true),
    (10, -1, false),
    (10, 10, false),
    (1, 0, true),
    (1, 1, false),
  )

  sim.allow_panics(1)
  made: Controller? = tasks.isolated(() => sharing(pause_ticks, cycle_ticks: cycle_ticks)) catch _ {
    none
  }

  expect (made is not none) == is_accepted
}

test "with no shared circuit, the heater is on for 69 of the cooler's 669 ticks" {
  var kitchen = Kitchen(), drawing = ""
  for _ in 0..3600 { drawing.add(mark(kitchen.tick())) }
  expect drawing.count("!") == 69 and drawing.count("c") == 669 - 69
}

// Runs the default vat until it's ready, and draws its ticks.
fn draw_batch(controller: Controller) -> Text {
  var kitchen = Kitchen(controller), drawing = ""
  while not kitchen.controller.progress.is_ready() and drawing.size < 7200 {
    drawing.add(mark(kitchen.tick()))
  }

  drawing
}

test "a shared circuit leaves melting as it was, and never has both relays within a pause" {
  pause_ticks = each(0..10)
  var shared = Kitchen(sharing(pause_ticks)), separate = Kitchen()
  for _ in 0..800 {
    shared.tick()
    separate.tick()
    expect shared.stage() == :melting and shared.vat == separate.vat
    expect shared.controller.pid == separate.controller.pid
  }

  shared.tick()
  expect shared.stage() == :cooling

  drawing = draw_batch(sharing(pause_ticks))
  expect drawing.contains("c") and not drawing.contains("!")
  for too_few in 0..pause_ticks {
    gap = ".".repeat(too_few)
    expect not drawing.contains("#{gap}c") and not drawing.contains("c{gap}#")
  }
}

test "a longer pause makes the default batch take longer" {
  (pause_ticks, ready_at) = each((0, 1799), (2, 1902), (9, 3029))
  expect draw_batch(sharing(pause_ticks)).size == ready_at
}

test "the default vat makes a good batch on a shared circuit, with any pause" {
  var kitchen = Kitchen(sharing(each(0..10)))
  kitchen.expect_good_batch()
}

test "milk and white chocolate are tempered on a shared circuit too" {
  recipe = each(
    Recipe { melt: 45, cool: 26, hold: 29.5, spoils_above: 32 },
    Recipe { melt: 40, cool: 25, hold: 28.5, spoils_above: 31 },
  )

  var kitchen = Kitchen(sharing(each(0, 2, 9), recipe))
  kitchen.expect_accurate_stages(4500)
}

test "a trial ends on the same tick, with the same gains, on a shared circuit" {
  var shared = Kitchen(sharing(2)), separate = Kitchen()
  shared.controller.start_trial()
  separate.controller.start_trial()
  while separate.controller.trial_status() == :running {
    shared.tick()
    separate.tick()
    expect shared.controller.trial_status() == separate.controller.trial_status()
  }

  expect shared.controller.trial_status() == :succeeded
  expect shared.controller.pid.tuning == separate.controller.pid.tuning
}

test "a lower limit that leaves the cooler no room keeps a batch from cooling" {
  (pause_ticks, cools) = each((4, true), (5, false))
  shared_circuit = SharedCircuit { pause_ticks }
  drawing = draw_batch(Controller(tuning: Tuning { low: 10 }, shared_circuit: shared_circuit))
  expect drawing.contains("c") == cools
}

type ShortCycle = Int where 1 <= it <= 8

// Perhaps a setting from the operator, and then a few readings at one stage's target.
data Spell { output: Percent?, stage: Stage, ticks: ShortCycle }

test "while cooling, the cooler has exactly the ticks that are a pause clear of any heat" (
  cycle_ticks: ShortCycle,
  spells: List<Spell>,
) {
  pause_ticks = each(0..cycle_ticks)
  var controller = sharing(pause_ticks, hasty, cycle_ticks), drawing = ""
  for spell in spells {
    if spell.output is some(output) { controller.take_over(output) } else { controller.give_back() }
    for _ in 0..spell.ticks {
      switches = controller.tick(hasty.target(spell.stage))
      is_clear = not switches.heater
        and not drawing.last_bytes(pause_ticks).contains("#")
        and drawing.size % cycle_ticks < cycle_ticks - pause_ticks

      expect switches.cooler == (is_clear and controller.progress.stage == :cooling)
      if switches.heater { expect not drawing.last_bytes(pause_ticks).contains("c") }
      drawing.add(mark(switches))
    }
  }
}

test "the README's slow vat and capped heater make good batches on a shared circuit" {
  (setup, tuning, cycle_ticks) = each<(VatSetup, Tuning, CycleTicks)>(
    (slow_vat, Tuning {}, 10),
    (VatSetup { heater_rise: 0.6, probe_lag_ticks: 60, delay_ticks: 40 }, Tuning { high: 50 }, 20),
  )

  circuit = SharedCircuit { pause_ticks: each(0, 2, cycle_ticks - 1) }
  var controller = Controller(tuning: tuning, cycle_ticks: cycle_ticks, shared_circuit: circuit)
  controller.start_trial()
  var kitchen = Kitchen(controller, setup)
  kitchen.expect_good_batch()
}

// Gives a ready batch one wild reading, and judges the next 1,800 ticks.
fn Kitchen.expect_to_hold_after(edit self, wild: Celsius) {
  expect @controller.progress.is_ready()
  @misread(wild)
  for _ in 0..1800 {
    @tick()
    expect @is_near(31.5, 1)
    expect @stage() == :holding and not @controller.is_stopped
  }
}

test "one wild reading doesn't spoil ready chocolate in a vat with a strong heater" {
  setup = VatSetup { heater_rise: 0.6, probe_lag_ticks: 60, delay_ticks: 40 }
  var kitchen = Kitchen(on_trial(cycle_ticks: 20), setup)
  kitchen.run(each(6000..=6019) - 1)
  kitchen.expect_to_hold_after(each(85, 40, 20, -127))
}

test "one wild reading doesn't lead to a stop in the default vat" {
  var kitchen = Kitchen()
  kitchen.run(2402)
  kitchen.expect_to_hold_after(85)
}

// Puts an error in one reading. Returns the most that this changes the heater's total on-time, over
// the next minute.
fn ticks_changed_by(error: Celsius, take calm: Kitchen) -> Int {
  var misled = copy calm, extra_ticks = 0, most = 0
  for tick in 0..60 {
    ours = misled.misread(misled.vat.reading() + if tick == 0 { error } else { 0 })
    theirs = calm.tick()

    // It restarts a dwell, so a stage may last longer.
    if misled.stage() != calm.stage() { break }
    if ours.heater { extra_ticks += 1 }
    if theirs.heater { extra_ticks -= 1 }
    most = max(most, extra_ticks.abs())
  }

  most
}

type Excess = Celsius where 2.1 <= it <= 1_000_000

test "a lone wild reading never sets off a burst of heat" (at: BatchTick, excess: Excess) {
  var kitchen = Kitchen()
  kitchen.run(1 + at)

  // The relay rounds by up to a tick. On a steep climb, steering by the reading before can add one.
  may_climb = kitchen.stage() != :cooling and not kitchen.controller.progress.is_ready()
  allowed = if may_climb { 2 } else { 1 }
  expect ticks_changed_by(each(excess, -excess), kitchen) <= allowed
}

test "on a steep climb, a wild reading as a cycle starts is worth two ticks of heat" {
  var kitchen = Kitchen()
  kitchen.run(each(530, 540, 1550))
  expect ticks_changed_by(each(2.1, -100), kitchen) == 2
}

test "a change that lasts is acted on by its second reading" {
  var controller = Controller()
  feed(edit controller, 45, 2)
  feed(edit controller, 30, 2)
  expect controller.pid.output == 100
}

test "chocolate that sets while cooling is melted and cooled again before it's called ready" {
  var kitchen = Kitchen()
  kitchen.run(900)
  kitchen.controller.take_over(0)
  kitchen.run(1614 - 900)
  expect kitchen.stage() == :cooling

  switches = kitchen.tick()
  expect kitchen.stage() == :melting and not switches.cooler
  expect kitchen.controller.pid.mode == :manual and not kitchen.controller.is_stopped

  kitchen.run(8100 - 1615)
  kitchen.controller.give_back()
  var stages = List<Stage>()
  for tick in 8101..=9913 {
    kitchen.tick()
    stages.push_unique(kitchen.stage())
    expect kitchen.controller.progress.is_ready() == (tick == 9913)
  }

  expect stages == [:melting, :cooling, :holding]
}

test "a trial whose first reading is off still makes a good batch" {
  var kitchen = Kitchen(on_trial())
  kitchen.misread(each(18.1, 19, 21, 21.9))
  kitchen.expect_good_batch()
  expect kitchen.controller.trial_status() == :succeeded
}

// The true reading may move by a hundredth too, and a jump of over 2 C fails a trial.
type Blip = Celsius where -1.99 <= it <= 1.99

// A vat from the README's ranges, which starts at its room's temperature.
data RestingVat {
  room: Celsius where 18 <= it <= 24,
  heater_rise: Celsius where 0.15 <= it <= 0.6,
  probe_lag_ticks: Int where 5 <= it <= 90,
  delay_ticks: Int where 0 <= it <= 63,
}

// pulse.tests tries blips later in a trial.
test "no one reading decides what a trial measures from" (resting: RestingVat, blip: Blip) {
  RestingVat { room, heater_rise, probe_lag_ticks, delay_ticks } = resting
  setup = VatSetup { start: room, room, heater_rise, probe_lag_ticks, delay_ticks }
  var clean = Kitchen(on_trial(), setup)
  clean.run(each(0..3))
  var misled = copy clean
  misled.misread(misled.vat.reading() + blip)

  clean.finish_trial()
  misled.finish_trial()
  expect misled.controller.trial_status() == :succeeded
  expect are_gains_near(misled.gains(), clean.gains())
}

test "every whole upper limit from 30% makes a good batch in the default vat" {
  tuning = Tuning { high: Percent(each(30..=100)) }
  var kitchen = Kitchen(Controller(tuning: tuning))
  kitchen.expect_good_batch()
}

test "a capped heater makes a good batch after a trial, on a shared circuit, or with colder water" {
  circuit = SharedCircuit { pause_ticks: 2 }
  (controller, setup) = each(
    (on_trial(Tuning { high: 30 }), VatSetup {}),
    (on_trial(Tuning { high: 40 }), VatSetup {}),
    (Controller(tuning: Tuning { high: 40 }, shared_circuit: circuit), VatSetup {}),
    (Controller(tuning: Tuning { high: 80 }), VatSetup { cold_water: 4 }),
  )

  var kitchen = Kitchen(controller, setup)
  kitchen.expect_good_batch()
}

type Cap = Percent where it >= 30
type ColdWater = Celsius where 4 <= it <= 18

test "the cooler never loses a batch by overpowering the heater" (
  high: Cap,
  cold_water: ColdWater,
) {
  circuit = each<SharedCircuit?>(none, SharedCircuit { pause_ticks: 0 })
  controller = Controller(tuning: Tuning { high }, shared_circuit: circuit)
  var kitchen = Kitchen(controller, VatSetup { cold_water }), ticks = 0
  while kitchen.stage() != :holding {
    was_cooling = kitchen.stage() == :cooling
    kitchen.tick()
    ticks += 1
    expect ticks < 7200 and not kitchen.controller.is_stopped
    if was_cooling { expect kitchen.stage() != :melting }
  }

  expect kitchen.is_near(27, 1)
}

// A controller that has just begun cooling, with the operator holding the upper limit of 40%.
fn cooling_at_cap(stop_ticks: StopTicks = 300) -> Controller {
  var controller = Controller(tuning: Tuning { high: 40 }, stop_ticks: stop_ticks)
  controller.take_over(40) catch e { panic("{e}") }
  feed(edit controller, 45, 120)
  feed(edit controller, 27, 2)
  controller
}

test "the cooler first rests after a dwell below its target, or half a stop's run if that's less" {
  (stop_ticks, patience) = each((300, 120), (100, 50))
  var controller = cooling_at_cap(stop_ticks)
  feed(edit controller, 26, patience - 1)
  feed(edit controller, 27, 1)
  for _ in 1..patience { expect controller.tick(26).cooler }
  expect not controller.tick(26).cooler and controller.progress.stage == :cooling
}

test "it rests sooner once the temperature is over halfway through the cold margin" {
  var controller = cooling_at_cap()
  for reading in [Celsius(25.5), -127, 25.5] { expect controller.tick(reading).cooler }
  expect not controller.tick(25.499).cooler
}

test "from then on, it rests on each reading below the target with the output at its limit" {
  var controller = cooling_at_cap()
  feed(edit controller, 26, 120)
  expect controller.tick(27).cooler
  expect not controller.tick(26.999).cooler
  expect controller.tick(85).cooler
  expect not controller.tick(26).cooler
  controller.take_over(39.99)
  expect controller.tick(26).cooler
}

test "a wild reading doesn't put off the cooler's rest, but starting the batch again does" {
  var controller = cooling_at_cap()
  feed(edit controller, 26, 118)
  feed(edit controller, 85, 1)
  expect not controller.tick(26).cooler

  feed(edit controller, 24, 120)
  feed(edit controller, 45, 120)
  for _ in 0..119 { expect controller.tick(26).cooler }
}

test "with a lower limit above 0%, a trial fails when it runs out of heat, and keeps the gains" {
  heat_limit = each(30, 40)
  var kitchen = Kitchen(Controller(tuning: Tuning { low: 10 }))
  kitchen.controller.start_trial(heat_limit: heat_limit)
  kitchen.run(heat_limit)
  expect kitchen.controller.trial_status() == :running

  kitchen.tick()
  expect kitchen.controller.trial_status() == :failed(:out_of_heat)
  expect kitchen.controller.pid.mode == :manual and kitchen.controller.pid.output == 10
  expect not kitchen.controller.is_stopped
  expect kitchen.controller.pid.tuning
    == Tuning { proportional: 40, integral: 0.12, derivative: 2200, low: 10 }

  kitchen.controller.give_back()
  kitchen.expect_good_batch()
}

test "a trial succeeds with enough heat, or with a lower limit of 0%" {
  (low, heat_limit) = each<(Percent, TrialTicks)>((10, 300), (0, 30))
  var kitchen = Kitchen(Controller(tuning: Tuning { low }))
  kitchen.controller.start_trial(heat_limit: heat_limit)
  kitchen.expect_good_batch()
  expect kitchen.controller.trial_status() == :succeeded
}

test "a trial in the default vat keeps its gains and its timing" {
  var kitchen = Kitchen(on_trial())
  for tick in 1..=2071 {
    kitchen.tick()
    stage = if tick < 905 { Stage.melting } else if tick < 1788 { :cooling } else { :holding }
    expect kitchen.controller.trial_status() == if tick < 216 { :running } else { :succeeded }
    expect kitchen.stage() == stage and kitchen.controller.progress.is_ready() == (tick == 2071)
  }

  expect kitchen.controller.pid.tuning
    == Tuning { proportional: 36.795989, integral: 0.124732, derivative: 1085.481682 }
}

test "with a lower limit of 0%, too short a heat limit fails a trial as stopped" {
  (heat_limit, ends_at, ending) =
    each<(TrialTicks, Int, TrialStatus)>((20, 458, :failed(:stopped)), (21, 214, :succeeded))

  var kitchen = Kitchen()
  kitchen.controller.start_trial(heat_limit: heat_limit)
  kitchen.run(ends_at - 1)
  expect kitchen.controller.trial_status() == :running
  kitchen.run(1)
  expect kitchen.controller.trial_status() == ending
  expect (kitchen.controller.pid.tuning == Tuning {}) == (ending != :succeeded)
}

test "a wild reading restarts the run toward a stop if it's high, and adds to it if it's low" {
  (wild, stops_at) = each<(Celsius, Int)>((85, 600), (-127, 300))
  var controller = Controller()
  for tick in 1..=stops_at {
    feed(edit controller, if tick == 300 { wild } else { 20 }, 1)
    expect controller.is_stopped == (tick == stops_at)
  }
}

test "a wild first reading is taken as true, and costs a cycle of heat" {
  var controller = Controller()
  for tick in 1..=20 {
    expect controller.tick(if tick == 1 { -127 } else { 45 }).heater == (tick <= 10)
    expect controller.pid.output == if tick <= 2 { 100 } else { 0 }
  }
}

test "a lone wild reading starts a ready batch again, if one warm reading spoils it" {
  var controller = Controller(Recipe { dwell_ticks: 1, spoil_ticks: 1 })
  for reading in [Celsius(45), 27, 31.5, 31.5, 85] {
    feed(edit controller, reading, 1)
    expect controller.progress.is_ready() == (reading == 31.5)
  }

  expect controller.progress.stage == :melting and not controller.is_stopped
}

test "the integral goes back to the lower limit if the chocolate sets while cooling" {
  tuning = Tuning { proportional: 0, integral: 0, derivative: 0, low: 10, handover_step: 100 }
  var controller = Controller(Recipe { dwell_ticks: 3 }, tuning)
  feed(edit controller, 45, 3)
  controller.take_over(30)
  controller.give_back()
  for reading in [Celsius(26), 26, 24, 24] {
    feed(edit controller, reading, 1)
    expect controller.progress.stage == :cooling and controller.pid.output == 30
  }

  expect not controller.tick(24).cooler
  expect controller.progress.stage == :melting and controller.pid.output == 10
}

test "the cooler rests on a shared circuit too, and comes back once the vat is warmer" {
  circuit = SharedCircuit { pause_ticks: 2 }
  recipe = Recipe { dwell_ticks: 3 }
  var controller = Controller(recipe, Tuning { high: 40 }, shared_circuit: circuit)
  controller.take_over(40)
  expect draw(edit controller, [45, 45, 45] + List.filled(7, 28)) == "####..cc.."
  expect draw(edit controller, List.filled(10, 26)) == "####......"
  expect draw(edit controller, List.filled(10, 28)) == "####..cc.."
}

test "a trial that's refused for several reasons gives the first" {
  var controller = Controller(tuning: Tuning { low: 40, high: 40 })
  expect controller.start_trial() fails :equal_limits
  controller.take_over(40)
  expect controller.start_trial() fails :taken_over
  feed(edit controller, 20, 1)
  expect controller.start_trial() fails :already_read
}
