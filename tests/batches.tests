// Whole batches, and how a controller moves them from stage to stage.

import ../controller { Controller }
import ../pid { Tuning }
import ../stages { Recipe, Stage }
import ../units { Celsius }
import ../vat { VatSetup }
import ./helpers { Kitchen, feed }

type Operator = absent | in_control | meddling

// A controller that's one reading from the end of cooling. Its integral has learned 30%.
fn nearly_cooled() -> Controller {
  tuning = Tuning { proportional: 0, integral: 0, derivative: 0, low: 10, handover_step: 100 }
  var controller = Controller(tuning: tuning)
  feed(edit controller, 45, 120)
  controller.take_over(30)
  controller.give_back()
  feed(edit controller, 27, 119)
  controller
}

test "the defaults are the ones that the README gives" {
  controller = Controller()
  expect controller.progress.recipe == Recipe {
    melt: 45,
    cool: 27,
    hold: 31.5,
    dwell_ticks: 120,
    tolerance: 0.5,
    spoil_ticks: 10,
    spoils_above: 34,
    cold_margin: 2,
  }

  expect controller.heater.cycle_ticks == 10 and controller.pid.tuning.handover_step == 5
  expect controller.pid.output == 0 and controller.watchdog.stop_ticks == 300
}

test "dark, milk and white chocolate are each tempered within an hour" {
  recipe = each(
    Recipe {},
    Recipe { melt: 45, cool: 26, hold: 29.5, spoils_above: 32 },
    Recipe { melt: 40, cool: 25, hold: 28.5, spoils_above: 31 },
  )

  var kitchen = Kitchen(Controller(recipe))
  kitchen.expect_accurate_stages(3600)
}

test "the same gains cope with other rooms, heaters and thermometers" {
  setup = VatSetup {
    room: each(15, 26),
    heater_rise: each(0.16, 0.25),
    probe_lag_ticks: each(1, 30),
    delay_ticks: each(0, 20),
  }

  var kitchen = Kitchen(setup: setup)
  kitchen.expect_accurate_stages(4500)
}

test "an undisturbed batch never stops in a whole day, and keeps its timing" {
  var kitchen = Kitchen(), total_output = 0
  for tick in 1..=86_400 {
    kitchen.tick()
    total_output += kitchen.controller.pid.output.units
    stage = if tick < 801 { Stage.melting } else if tick < 1470 { :cooling } else { :holding }
    expect kitchen.stage() == stage and not kitchen.controller.is_stopped
    expect kitchen.controller.progress.is_ready() == (tick >= 1795)
  }

  // This pins every tick's output, and not just the stages.
  expect total_output == 105_858_449
}

test "each stage takes exactly its readings, whatever the operator does" {
  operator = each(Operator.all)
  var controller = Controller()
  if operator == :in_control { controller.take_over(60) }

  script: List<(Celsius, Int, Stage)> = [
    (45, 120, :melting),
    (27, 120, :cooling),
    (34.001, 10, :holding),
    (45, 120, :melting),
  ]

  for (reading, ticks, stage) in script {
    for tick in 0..ticks {
      if operator == :meddling and tick % 7 == 0 { controller.take_over(60) }
      if operator == :meddling and tick % 7 == 3 { controller.give_back() }

      expect controller.progress.stage == stage
      switches = controller.tick(reading)
      expect switches.cooler == (controller.progress.stage == :cooling)
    }
  }

  expect controller.progress.stage == :cooling
}

// Starting again.

test "chocolate that the operator overheats is tempered again" {
  var kitchen = Kitchen()
  kitchen.run(3600)
  kitchen.controller.take_over(100)
  kitchen.run(180)
  expect kitchen.stage() == :melting
  kitchen.controller.give_back()
  kitchen.expect_accurate_stages(3600)
}

test "chocolate that has set is melted and cooled again before it's called ready" {
  var kitchen = Kitchen()
  kitchen.run(3600)
  kitchen.controller.take_over(0)
  kitchen.run(7200)
  expect kitchen.is_near(20, 0.5) and kitchen.stage() == :melting

  kitchen.controller.give_back()
  var after_an_hour = copy kitchen
  after_an_hour.expect_accurate_stages(3600)

  kitchen.run(1900)
  expect kitchen.controller.progress.is_ready() and not kitchen.controller.is_stopped
}

test "chocolate that sets while cooling is melted and cooled again before it's called ready" {
  var kitchen = Kitchen()
  kitchen.run(900)
  kitchen.controller.take_over(0)
  kitchen.run(1614 - 900)
  expect kitchen.stage() == :cooling

  switches = kitchen.tick()
  expect kitchen.stage() == :melting and not switches.cooler
  expect kitchen.controller.pid.mode == :manual and not kitchen.controller.is_stopped

  kitchen.run(8100 - 1615)
  kitchen.controller.give_back()
  var stages = List<Stage>()
  for tick in 8101..=9913 {
    kitchen.tick()
    stages.push_unique(kitchen.stage())
    expect kitchen.controller.progress.is_ready() == (tick == 9913)
  }

  expect stages == [:melting, :cooling, :holding]
}

test "a dwell of readings below 24.5 starts the batch again, whoever has the heater" {
  var controller = Controller()
  if each(false, true) { controller.take_over(60) }
  feed(edit controller, 45, 120)
  feed(edit controller, 27, 120)
  expect controller.progress.stage == :holding

  feed(edit controller, 24.499, 119)
  feed(edit controller, 24.5, 1)
  feed(edit controller, 24.499, 119)
  expect controller.progress.stage == :holding
  feed(edit controller, 24.499, 1)
  expect controller.progress.stage == :melting and not controller.is_stopped
}

// The integral as cooling ends.

test "the integral goes back to the lower limit as cooling ends" {
  var controller = nearly_cooled()
  expect controller.pid.output == 30
  feed(edit controller, 27, 1)
  expect controller.progress.stage == :holding and controller.pid.output == 10
}

test "it does so even if the operator is holding the output at its lower limit" {
  var controller = nearly_cooled()
  controller.take_over(10)
  feed(edit controller, 27, 1)
  controller.give_back()
  feed(edit controller, 27, 2)
  expect controller.pid.mode == :automatic and controller.pid.output == 10
}

test "the integral goes back to the lower limit if the chocolate sets while cooling" {
  tuning = Tuning { proportional: 0, integral: 0, derivative: 0, low: 10, handover_step: 100 }
  var controller = Controller(Recipe { dwell_ticks: 3 }, tuning)
  feed(edit controller, 45, 3)
  controller.take_over(30)
  controller.give_back()
  for reading in [Celsius(26), 26, 24, 24] {
    feed(edit controller, reading, 1)
    expect controller.progress.stage == :cooling and controller.pid.output == 30
  }

  expect not controller.tick(24).cooler
  expect controller.progress.stage == :melting and controller.pid.output == 10
}
