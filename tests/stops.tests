// A thermometer that seems stuck stops the controller.

import ../controller { Controller }
import ../pid { OutsideLimits, Tuning }
import ../stages { Progress }
import ../units { Celsius }
import ./helpers { BatchTick, Kitchen, boosted, feed }

type StuckReading = Celsius where 15 <= it < 45

// Which readings stop it.

test "the 300th stuck reading stops the controller, until control is given back" {
  var controller = Controller()
  feed(edit controller, 20, 299)
  expect not controller.is_stopped and controller.pid.output == 100
  feed(edit controller, 20, 1)
  expect controller.is_stopped and controller.pid.mode == :manual and controller.pid.output == 0

  feed(edit controller, 45, 500)
  expect controller.is_stopped and controller.pid.output == 0
  expect controller.progress.stage == :melting
  controller.take_over(30)
  expect controller.is_stopped

  controller.give_back()
  expect not controller.is_stopped
  feed(edit controller, 45, 1)
  expect controller.pid.output == 30
  feed(edit controller, 45, 118)
  expect controller.progress.stage == :melting
  feed(edit controller, 45, 1)
  expect controller.progress.stage == :cooling
}

test "the smallest rise restarts the run toward a stop" {
  var controller = Controller()
  feed(edit controller, 20, 299)
  feed(edit controller, 20.001, 300)
  expect not controller.is_stopped
  feed(edit controller, 20.001, 1)
  expect controller.is_stopped
}

test "readings above the target, or under manual control, never stop it" {
  var too_warm = Controller(), by_hand = Controller()
  feed(edit too_warm, 46, 1000)
  by_hand.take_over(100)
  feed(edit by_hand, 20, 1000)
  expect not too_warm.is_stopped and not by_hand.is_stopped
}

test "the run can be any length from 1, and a reading at the target doesn't count" {
  stop_ticks = each(1, 2, 1000)
  var stuck = Controller(stop_ticks: stop_ticks), at_target = Controller(stop_ticks: stop_ticks)
  feed(edit stuck, 44, stop_ticks - 1)
  expect not stuck.is_stopped
  feed(edit stuck, 44, 1)
  expect stuck.is_stopped

  feed(edit at_target, 45, 120)
  expect not at_target.is_stopped
}

test "a change of stage doesn't restart the run toward a stop" {
  var controller = Controller()
  feed(edit controller, 44.9, 120)
  feed(edit controller, 26.9, 120)
  feed(edit controller, 26.8, 59)
  expect controller.progress.stage == :holding and not controller.is_stopped
  feed(edit controller, 26.8, 1)
  expect controller.is_stopped
}

test "a thermometer that's still stuck stops it again, a full run after the ramp ends" {
  var controller = Controller(tuning: Tuning { handover_step: 0.25 })
  feed(edit controller, 20, 300)
  controller.give_back()
  feed(edit controller, 20, 400)
  expect controller.pid.mode == :catching_up
  feed(edit controller, 20, 1)
  expect controller.pid.mode == :automatic

  feed(edit controller, 20, 299)
  expect not controller.is_stopped
  feed(edit controller, 20, 1)
  expect controller.is_stopped
}

test "a call that changes nothing doesn't put off a stop, or end one" {
  var controller = Controller(tuning: Tuning { high: 80 })
  feed(edit controller, 20, 299)
  controller.give_back()
  expect controller.take_over(90) fails OutsideLimits { .. }
  feed(edit controller, 20, 1)
  expect controller.take_over(90) fails OutsideLimits { .. }
  expect controller.is_stopped and controller.pid.output == 0
}

// What a stop does.

test "a stop lets the heater finish its cycle, and then holds it at the lower limit" {
  var controller = Controller(tuning: Tuning { low: 25 }, cycle_ticks: 8), drawing = ""
  for tick in 1..=328 {
    drawing.add(if controller.tick(20).heater { "#" } else { "." })
    expect controller.is_stopped == (tick >= 300)
    expect controller.pid.output == if tick >= 300 { 25 } else { 100 }
  }

  expect drawing == "#".repeat(304) + "##......".repeat(3)
}

test "a stop turns the cooler off and abandons the batch, on the same tick" {
  var controller = Controller()
  feed(edit controller, 45, 120)
  feed(edit controller, 26, 298)
  expect controller.tick(26).cooler and controller.progress.stage == :cooling
  expect not controller.tick(26).cooler
  expect controller.is_stopped and controller.progress == Progress()
}

test "a reading that stops the controller doesn't also finish its stage" {
  var melting = Controller(stop_ticks: 120), cooling = Controller(stop_ticks: 120)
  feed(edit melting, 44.9, 119)
  expect not melting.tick(44.9).cooler
  expect melting.is_stopped and melting.progress == Progress()

  feed(edit cooling, 45, 120)
  feed(edit cooling, 26.9, 120)
  expect cooling.is_stopped and cooling.progress == Progress()
}

// What that catches in a vat, and what it gets wrong.

test "a thermometer that sticks just below the target doesn't burn a ready batch" {
  var kitchen = Kitchen()
  kitchen.run(3600)
  for tick in 1..=7200 {
    kitchen.misread(31.4)
    expect kitchen.vat.chocolate() < 32.5
    if tick >= 300 {
      expect kitchen.controller.is_stopped and not kitchen.controller.progress.is_ready()
    }
  }
}

test "a thermometer that sticks below the target never keeps a batch going" (
  sticks_at: BatchTick,
  stuck: StuckReading,
) {
  var kitchen = Kitchen(), ticks_below = 0
  kitchen.run(sticks_at)
  reading = each(stuck, kitchen.controller.progress.target() - 0.1, Celsius.units(Int.min_value()))
  for _ in 0..1000 {
    ticks_below = if reading < kitchen.controller.progress.target() { ticks_below + 1 } else { 0 }
    switches = kitchen.controller.tick(reading)

    // The first stuck reading may be a rise, and the heater finishes its cycle.
    if ticks_below > 310 {
      expect kitchen.controller.is_stopped
      expect not switches.heater and not switches.cooler
      expect not kitchen.controller.progress.is_ready()
    }
  }
}

test "the stop misses a reading that's stuck at the target, or wrong but flickering" {
  (even, odd) = each<(Celsius, Celsius)>((31.5, 31.5), (31.39, 31.4))
  var kitchen = Kitchen()
  kitchen.run(3600)
  for tick in 0..7200 {
    kitchen.misread(if tick % 2 == 0 { even } else { odd })
  }

  expect not kitchen.controller.is_stopped and kitchen.controller.progress.is_ready()
  if even != odd { expect kitchen.vat.chocolate() > 90 }
}

test "a working thermometer can stop the controller, by sitting just below the target" {
  var kitchen = boosted(15, output: 7.14)
  for _ in 0..900 {
    if not kitchen.controller.is_stopped { kitchen.tick() }
  }

  expect kitchen.controller.is_stopped and kitchen.is_near(31.5, 0.1)
}
