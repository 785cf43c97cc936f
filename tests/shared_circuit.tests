// The heater and the cooler share one circuit.

import sim
import tasks

import ../circuit { SharedCircuit }
import ../controller { Controller }
import ../pid { Tuning }
import ../relay { CycleTicks }
import ../stages { Recipe, Stage }
import ../units { Celsius, Percent, Switches }
import ../vat { VatSetup }
import ./helpers { Kitchen, slow_vat }

const hasty = Recipe { dwell_ticks: 1 }

type ShortCycle = Int where 1 <= it <= 8

// Perhaps a setting from the operator, and then a few readings at one stage's target.
data Spell { output: Percent?, stage: Stage, ticks: ShortCycle }

fn sharing(
  pause_ticks: Int,
  recipe: Recipe = Recipe {},
  cycle_ticks: CycleTicks = 10,
) -> Controller {
  Controller(recipe, cycle_ticks: cycle_ticks, shared_circuit: SharedCircuit { pause_ticks })
}

// Draws a tick as # for the heater, c for the cooler, ! for both and . for neither.
fn mark(switches: Switches) -> Str {
  match (switches.heater, switches.cooler) {
    (true, true) => "!"
    (true, false) => "#"
    (false, true) => "c"
    (false, false) => "."
  }
}

fn draw(edit controller: Controller, readings: [Celsius]) -> Text {
  var drawing = ""
  for reading in readings { drawing.add(mark(controller.tick(reading))) }
  drawing
}

// Runs the default vat until it's ready, and draws its ticks.
fn draw_batch(controller: Controller) -> Text {
  var kitchen = Kitchen(controller), drawing = ""
  while not kitchen.controller.progress.is_ready() and drawing.size < 7200 {
    drawing.add(mark(kitchen.tick()))
  }

  drawing
}

// The pause between the relays.

test "a pause has to be 0 or more, and shorter than a cycle" {
  (cycle_ticks, pause_ticks, is_accepted) = each(
    (10, 0, true),
    (10, 9, true),
    (10, -1, false),
    (10, 10, false),
    (1, 0, true),
    (1, 1, false),
  )

  sim.allow_panics(1)
  made: Controller? = tasks.isolated(() => sharing(pause_ticks, cycle_ticks: cycle_ticks)) catch _ {
    none
  }

  expect (made is not none) == is_accepted
}

test "on a shared circuit, the cooler waits for heat that came before cooling began" {
  var controller = sharing(2, hasty)
  controller.take_over(30)
  expect draw(edit controller, [40, 40, 40, 45]) == "###." and controller.progress.stage == :cooling
  expect draw(edit controller, [45]) == "." and controller.progress.stage == :cooling
  expect draw(edit controller, List.filled(15, 45)) == "ccc..###..ccc.."
}

test "it waits for a trial's heat too" {
  var controller = sharing(2, hasty)
  controller.start_trial()
  expect draw(edit controller, List.filled(9, 20) + [45]) == "##########"
  expect draw(edit controller, [45]) == "." and controller.progress.stage == :cooling
  expect draw(edit controller, [45, 45]) == ".c"
}

test "on a shared circuit, the heater keeps its cycles when cooling ends" {
  var controller = sharing(2, hasty)
  controller.take_over(0)
  expect draw(edit controller, [45, 40, 35, 30]) == "cccc"
  expect draw(edit controller, [27]) == "." and controller.progress.stage == :holding
  controller.take_over(100)
  expect draw(edit controller, List.filled(15, 31.5)) == ".....##########"
}

test "full power that's set at the last moment of a cooling cycle is all delivered" {
  var controller = sharing(2, hasty)
  expect draw(edit controller, List.filled(10, 45)) == "cccccccc.."
  controller.take_over(100)
  expect draw(edit controller, List.filled(10, 45)) == "##########"
}

test "the cooler rests on a shared circuit too, and comes back once the vat is warmer" {
  circuit = SharedCircuit { pause_ticks: 2 }
  recipe = Recipe { dwell_ticks: 3 }
  var controller = Controller(recipe, Tuning { high: 40 }, shared_circuit: circuit)
  controller.take_over(40)
  expect draw(edit controller, [45, 45, 45] + List.filled(7, 28)) == "####..cc.."
  expect draw(edit controller, List.filled(10, 26)) == "####......"
  expect draw(edit controller, List.filled(10, 28)) == "####..cc.."
}

test "while cooling, the cooler has exactly the ticks that are a pause clear of any heat" (
  cycle_ticks: ShortCycle,
  spells: List<Spell>,
) {
  pause_ticks = each(0..cycle_ticks)
  var controller = sharing(pause_ticks, hasty, cycle_ticks), drawing = ""
  for spell in spells {
    if spell.output is some(output) { controller.take_over(output) } else { controller.give_back() }
    for _ in 0..spell.ticks {
      switches = controller.tick(hasty.target(spell.stage))
      is_clear = not switches.heater
        and not drawing.last_bytes(pause_ticks).contains("#")
        and drawing.size % cycle_ticks < cycle_ticks - pause_ticks

      expect switches.cooler == (is_clear and controller.progress.stage == :cooling)
      if switches.heater { expect not drawing.last_bytes(pause_ticks).contains("c") }
      drawing.add(mark(switches))
    }
  }
}

// Whole batches.

test "with no shared circuit, the heater is on for 69 of the cooler's 669 ticks" {
  var kitchen = Kitchen(), drawing = ""
  for _ in 0..3600 { drawing.add(mark(kitchen.tick())) }
  expect drawing.count("!") == 69 and drawing.count("c") == 669 - 69
}

test "a shared circuit leaves melting as it was, and never has both relays within a pause" {
  pause_ticks = each(0..10)
  var shared = Kitchen(sharing(pause_ticks)), separate = Kitchen()
  for _ in 0..800 {
    shared.tick()
    separate.tick()
    expect shared.stage() == :melting and shared.vat == separate.vat
    expect shared.controller.pid == separate.controller.pid
  }

  shared.tick()
  expect shared.stage() == :cooling

  drawing = draw_batch(sharing(pause_ticks))
  expect drawing.contains("c") and not drawing.contains("!")
  for too_few in 0..pause_ticks {
    gap = ".".repeat(too_few)
    expect not drawing.contains("#{gap}c") and not drawing.contains("c{gap}#")
  }
}

test "a longer pause makes the default batch take longer" {
  (pause_ticks, ready_at) = each((0, 1799), (2, 1902), (9, 3029))
  expect draw_batch(sharing(pause_ticks)).size == ready_at
}

test "the default vat makes a good batch on a shared circuit, with any pause" {
  var kitchen = Kitchen(sharing(each(0..10)))
  kitchen.expect_good_batch()
}

test "milk and white chocolate are tempered on a shared circuit too" {
  recipe = each(
    Recipe { melt: 45, cool: 26, hold: 29.5, spoils_above: 32 },
    Recipe { melt: 40, cool: 25, hold: 28.5, spoils_above: 31 },
  )

  var kitchen = Kitchen(sharing(each(0, 2, 9), recipe))
  kitchen.expect_accurate_stages(4500)
}

test "the README's slow vat and capped heater make good batches on a shared circuit" {
  (setup, tuning, cycle_ticks) = each<(VatSetup, Tuning, CycleTicks)>(
    (slow_vat, Tuning {}, 10),
    (VatSetup { heater_rise: 0.6, probe_lag_ticks: 60, delay_ticks: 40 }, Tuning { high: 50 }, 20),
  )

  circuit = SharedCircuit { pause_ticks: each(0, 2, cycle_ticks - 1) }
  var controller = Controller(tuning: tuning, cycle_ticks: cycle_ticks, shared_circuit: circuit)
  controller.start_trial()
  var kitchen = Kitchen(controller, setup)
  kitchen.expect_good_batch()
}

test "a trial ends on the same tick, with the same gains, on a shared circuit" {
  var shared = Kitchen(sharing(2)), separate = Kitchen()
  shared.controller.start_trial()
  separate.controller.start_trial()
  while separate.controller.trial_status() == :running {
    shared.tick()
    separate.tick()
    expect shared.controller.trial_status() == separate.controller.trial_status()
  }

  expect shared.controller.trial_status() == :succeeded
  expect shared.controller.pid.tuning == separate.controller.pid.tuning
}

test "a lower limit that leaves the cooler no room keeps a batch from cooling" {
  (pause_ticks, cools) = each((4, true), (5, false))
  shared_circuit = SharedCircuit { pause_ticks }
  drawing = draw_batch(Controller(tuning: Tuning { low: 10 }, shared_circuit: shared_circuit))
  expect drawing.contains("c") == cools
}
