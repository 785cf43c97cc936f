// Learns the gains of a thousand different vats. At least 950 have to go on to make a good batch,
// both with no shared circuit and with each pause that one can have.
import random
import tempering { Celsius, Controller, SharedCircuit, Stage, Vat, VatSetup }

const vats = 1000
const needed = 950

fn main() -> u8 {
  if not are_enough_good("no shared circuit", none) { return 1 }
  for pause_ticks in 0..10 {
    if not are_enough_good("a pause of {pause_ticks}", SharedCircuit { pause_ticks }) { return 1 }
  }

  0
}

fn are_enough_good(label: Str, circuit: SharedCircuit?) -> Bool {
  var good = 0
  for seed in 0..vats {
    if fault_in(draw_vat(seed), circuit) is some(fault) {
      Console.print("vat {seed}: {fault}")
    } else {
      good += 1
    }
  }

  Console.print("{good} of {vats} batches were good with {label}")
  good >= needed
}

fn draw_vat(seed: Int) -> VatSetup {
  var rng = random.new(seed)
  VatSetup {
    start: Celsius.units(rng.between(15_000, 25_000)),
    room: Celsius.units(rng.between(18_000, 24_000)),
    cold_water: Celsius.units(rng.between(13_000, 18_000)),
    heater_rise: Celsius.units(rng.between(150, 600)),
    probe_lag_ticks: rng.between(5, 90),
    delay_ticks: rng.between(0, 63),
  }
}

// Runs a trial and its batch, and judges them by the chocolate's true temperature.
fn fault_in(setup: VatSetup, circuit: SharedCircuit?) -> Text? {
  var controller = Controller(shared_circuit: circuit), vat = Vat(setup)
  var ready_at: Int? = none, tick = 0
  controller.start_trial() catch e { return "{e}" }

  while tick < if ready_at is some(at) { at + 1800 } else { 7200 } {
    was_holding = controller.progress.stage == Stage.holding
    vat.tick(controller.tick(vat.reading()))
    tick += 1
    if ready_at is none and controller.progress.is_ready() { ready_at = tick }

    if controller.trial_status() is :failed(reason) { return "the trial failed: {reason}" }
    if controller.is_stopped { return "it stopped" }
    if was_holding and controller.progress.stage != Stage.holding { return "it restarted" }
    if vat.chocolate() > 50 { return "it passed 50 C" }
    if ready_at is not none and not (30.5 <= vat.chocolate() <= 32.5) {
      return "it strayed to {vat.chocolate()} C"
    }
  }

  if ready_at is none { "it was never ready" } else { none }
}
