// An operator takes the heater over, and gives it back.

import ../controller { Controller }
import ../pid { Tuning }
import ../units { Percent }
import ./helpers { Kitchen, boosted }

type BriefTicks = Int where 0 <= it <= 20

test "the operator's setting reaches the heater at its next cycle" {
  var controller = Controller(cycle_ticks: 4), drawing = ""
  for tick in 0..12 {
    if tick == 2 { controller.take_over(25) }
    drawing.add(if controller.tick(20).heater { "#" } else { "." })
  }

  expect drawing == "#####...#..."
}

test "a batch that the operator interrupts still finishes" {
  var kitchen = Kitchen()
  kitchen.run(each(300, 1300, 2400))
  kitchen.controller.take_over(each(0, 50, 100))
  kitchen.run(120)
  kitchen.controller.give_back()
  kitchen.run(5000)
  expect kitchen.controller.progress.is_ready() and kitchen.is_near(31.5, 0.1)
}

test "a ready batch survives the ramp down from 20 seconds at full power" {
  var kitchen = boosted(20), outputs = List<Percent>()
  for _ in 0..900 {
    kitchen.tick()
    outputs.push(kitchen.controller.pid.output)
    expect kitchen.stage() == :holding and kitchen.vat.chocolate() < 33
  }

  expect outputs[..3] == [100, 95, 90]
  expect kitchen.controller.progress.is_ready()
}

test "after any brief setting, the ramp costs under a degree, and doesn't spoil the batch" (
  ticks: BriefTicks,
  output: Percent,
) {
  var ramped = boosted(ticks, output: output)
  var at_once = boosted(ticks, Tuning { handover_step: 100 }, output)

  // The ramp's heat has reached the chocolate well within five minutes.
  for _ in 0..300 {
    ramped.tick()
    at_once.tick()
    expect ramped.stage() == :holding and ramped.vat.chocolate() < 34
    expect ramped.is_near(at_once.vat.chocolate(), 1)
  }
}

test "a gentler ramp that's chosen on purpose is followed, even if it spoils the batch" {
  var kitchen = boosted(20, Tuning { handover_step: 1 })
  kitchen.run(300)
  expect kitchen.stage() == :melting
}

test "the heater gets a whole cycle's worth of a ramp at once" {
  (cycle_ticks, second_cycle) = each((10, 1), (60, 36), (100, 100))
  var controller = Controller(tuning: Tuning { handover_step: 1 }, cycle_ticks: cycle_ticks)
  controller.take_over(0)
  controller.give_back()
  for expected in [0, second_cycle] {
    var on_ticks = 0
    for _ in 0..cycle_ticks {
      if controller.tick(20).heater { on_ticks += 1 }
    }

    expect on_ticks == expected
  }
}
