// Learns the gains of a thousand different vats. At least 950 have to go on to make a good batch,
// with no shared circuit, with each pause that one can have, and with one false reading.
import random
import tempering { Celsius, Controller, SharedCircuit, Stage, Vat, VatSetup }

const vats = 1000
const needed = 950

// Which one of a batch's readings is false.
type Glitch =
  | no_glitch
  | hot_when_ready         // 85 C, 600 ticks after it's ready
  | cold_when_ready        // -127 C, on the first tick of that same cycle
  | first_off_by(Celsius)  // in a vat that starts at its room's temperature

fn main() -> u8 {
  var verdicts: List<Bool> = [
    are_enough_good("no shared circuit"),
    are_enough_good("one reading of 85 C", glitch: :hot_when_ready),
    are_enough_good("one reading of -127 C", glitch: :cold_when_ready),
    are_enough_good("a first reading 1 C low", glitch: :first_off_by(-1)),
    are_enough_good("a first reading 1 C high", glitch: :first_off_by(1)),
  ]

  for pause_ticks in 0..10 {
    verdicts.push(are_enough_good("a pause of {pause_ticks}", SharedCircuit { pause_ticks }))
  }

  if verdicts.has(false) { 1 } else { 0 }
}

fn are_enough_good(
  label: Str,
  circuit: SharedCircuit? = none,
  glitch: Glitch = :no_glitch,
) -> Bool {
  var good = 0
  for seed in 0..vats {
    var setup = draw_vat(seed)
    if glitch is :first_off_by(_) { setup.start = setup.room }
    if fault_in(setup, circuit, glitch) is some(fault) {
      Console.print("vat {seed}: {fault}")
    } else {
      good += 1
    }
  }

  Console.print("{good} of {vats} batches were good with {label}")
  good >= needed
}

// What the thermometer reports on this tick. Ticks count from 1, and a cycle is 10 of them.
fn Glitch.reading(self, truth: Celsius, tick: Int, ready_at: Int?) -> Celsius {
  match self {
    :hot_when_ready if ready_at is some(at) and tick == at + 600 => 85
    :cold_when_ready if ready_at is some(at) and tick == (at + 599) / 10 * 10 + 1 => -127
    :first_off_by(error) if tick == 1 => truth + error
    else => truth
  }
}

fn draw_vat(seed: Int) -> VatSetup {
  var rng = random.new(seed)
  VatSetup {
    start: Celsius.units(rng.between(15_000, 25_000)),
    room: Celsius.units(rng.between(18_000, 24_000)),
    cold_water: Celsius.units(rng.between(13_000, 18_000)),
    heater_rise: Celsius.units(rng.between(150, 600)),
    probe_lag_ticks: rng.between(5, 90),
    delay_ticks: rng.between(0, 63),
  }
}

// Runs a trial and its batch, and judges them by the chocolate's true temperature.
fn fault_in(setup: VatSetup, circuit: SharedCircuit?, glitch: Glitch) -> Text? {
  var controller = Controller(shared_circuit: circuit), vat = Vat(setup)
  var ready_at: Int? = none, tick = 0
  controller.start_trial() catch e { return "{e}" }

  while tick < if ready_at is some(at) { at + 1800 } else { 7200 } {
    was_holding = controller.progress.stage == Stage.holding
    tick += 1
    vat.tick(controller.tick(glitch.reading(vat.reading(), tick, ready_at)))
    if ready_at is none and controller.progress.is_ready() { ready_at = tick }

    if controller.trial_status() is :failed(reason) { return "the trial failed: {reason}" }
    if controller.is_stopped { return "it stopped" }
    if was_holding and controller.progress.stage != Stage.holding { return "it restarted" }
    if vat.chocolate() > 50 { return "it passed 50 C" }
    if ready_at is not none and not (30.5 <= vat.chocolate() <= 32.5) {
      return "it strayed to {vat.chocolate()} C"
    }
  }

  if ready_at is none { "it was never ready" } else { none }
}
