// The cooler rests when the heater is too weak to hold the vat against it.

import ../circuit { SharedCircuit }
import ../controller { Controller }
import ../pid { Tuning }
import ../units { Celsius, Percent }
import ../vat { VatSetup }
import ../watchdog { StopTicks }
import ./helpers { Kitchen, feed, on_trial }

type Cap = Percent where it >= 30
type ColdWater = Celsius where 4 <= it <= 18

// A controller that has just begun cooling, with the operator holding the upper limit of 40%.
fn cooling_at_cap(stop_ticks: StopTicks = 300) -> Controller {
  var controller = Controller(tuning: Tuning { high: 40 }, stop_ticks: stop_ticks)
  controller.take_over(40) catch e { panic("{e}") }
  feed(edit controller, 45, 120)
  feed(edit controller, 27, 2)
  controller
}

// When it rests.

test "the cooler first rests after a dwell below its target, or half a stop's run if that's less" {
  (stop_ticks, patience) = each((300, 120), (100, 50))
  var controller = cooling_at_cap(stop_ticks)
  feed(edit controller, 26, patience - 1)
  feed(edit controller, 27, 1)
  for _ in 1..patience { expect controller.tick(26).cooler }
  expect not controller.tick(26).cooler and controller.progress.stage == :cooling
}

test "it rests sooner once the temperature is over halfway through the cold margin" {
  var controller = cooling_at_cap()
  for reading in [Celsius(25.5), -127, 25.5] { expect controller.tick(reading).cooler }
  expect not controller.tick(25.499).cooler
}

test "from then on, it rests on each reading below the target with the output at its limit" {
  var controller = cooling_at_cap()
  feed(edit controller, 26, 120)
  expect controller.tick(27).cooler
  expect not controller.tick(26.999).cooler
  expect controller.tick(85).cooler
  expect not controller.tick(26).cooler
  controller.take_over(39.99)
  expect controller.tick(26).cooler
}

test "a wild reading doesn't put off the cooler's rest, but starting the batch again does" {
  var controller = cooling_at_cap()
  feed(edit controller, 26, 118)
  feed(edit controller, 85, 1)
  expect not controller.tick(26).cooler

  feed(edit controller, 24, 120)
  feed(edit controller, 45, 120)
  for _ in 0..119 { expect controller.tick(26).cooler }
}

// Whole batches.

test "every whole upper limit from 30% makes a good batch in the default vat" {
  tuning = Tuning { high: Percent(each(30..=100)) }
  var kitchen = Kitchen(Controller(tuning: tuning))
  kitchen.expect_good_batch()
}

test "a capped heater makes a good batch after a trial, on a shared circuit, or with colder water" {
  circuit = SharedCircuit { pause_ticks: 2 }
  (controller, setup) = each(
    (on_trial(Tuning { high: 30 }), VatSetup {}),
    (on_trial(Tuning { high: 40 }), VatSetup {}),
    (Controller(tuning: Tuning { high: 40 }, shared_circuit: circuit), VatSetup {}),
    (Controller(tuning: Tuning { high: 80 }), VatSetup { cold_water: 4 }),
  )

  var kitchen = Kitchen(controller, setup)
  kitchen.expect_good_batch()
}

test "the cooler never loses a batch by overpowering the heater" (
  high: Cap,
  cold_water: ColdWater,
) {
  circuit = each<SharedCircuit?>(none, SharedCircuit { pause_ticks: 0 })
  controller = Controller(tuning: Tuning { high }, shared_circuit: circuit)
  var kitchen = Kitchen(controller, VatSetup { cold_water }), ticks = 0
  while kitchen.stage() != :holding {
    was_cooling = kitchen.stage() == :cooling
    kitchen.tick()
    ticks += 1
    expect ticks < 7200 and not kitchen.controller.is_stopped
    if was_cooling { expect kitchen.stage() != :melting }
  }

  expect kitchen.is_near(27, 1)
}
