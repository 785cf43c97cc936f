// Runs a batch whose gains, cycle, stages and wait for a stop are all huge. A tick whose work grew
// with a setting, or with how long a stage had lasted, would take hours over it. Then runs it on
// a shared circuit with the longest pause, and a trial that's as large.
import tempering { Celsius, Controller, Recipe, SharedCircuit, Stage, Tuning }

const million = 1_000_000
const time_allowed = 10s

const recipe = Recipe { dwell_ticks: million, spoil_ticks: million }

const tuning = Tuning {
  proportional: 1_000_000,
  integral: 1_000_000,
  derivative: 1_000_000,
  smoothing_ticks: million,
  handover_step: 0.01,
}

// Each stage, and a reading that ends it.
const stages: List<(Stage, Celsius)> = [
  (:melting, 44.5),
  (:cooling, 27.5),
  (:holding, Celsius.units(Int.max_value())),
]

fn main() -> u8 {
  if fault(none) is some(reason) {
    Log.line("the largest batch failed: {reason}")
    return 1
  }

  if fault(SharedCircuit { pause_ticks: million - 1 }) is some(reason) {
    Log.line("the largest batch failed on a shared circuit: {reason}")
    return 1
  }

  if fault_in_trial() is some(reason) {
    Log.line("the largest trial failed: {reason}")
    return 1
  }

  0
}

fn fault(circuit: SharedCircuit?) -> Text? {
  started = Clock.monotonic()
  var controller = Controller(recipe, tuning, million, million, circuit)
  for (stage, reading) in stages {
    for tick in 0..million {
      if controller.progress.stage != stage { return "{stage} isn't the stage at its tick {tick}" }
      if tick % 1000 == 0 and Clock.monotonic() - started > time_allowed {
        return "it ran out of time while {stage}, at tick {tick}"
      }

      // The operator keeps stepping in, so that every mode is timed.
      if tick % 40_000 == 0 {
        controller.take_over(50) catch e { return "{e}" }
      }

      if tick % 40_000 == 10_000 { controller.give_back() }
      _ = controller.tick(reading)
    }
  }

  if controller.progress.stage != Stage.melting { return "the overheated batch didn't restart" }

  // The thermometer then sticks.
  for tick in 0..million {
    if controller.is_stopped { return "it stopped early, at tick {tick}" }
    if tick % 1000 == 0 and Clock.monotonic() - started > time_allowed {
      return "it ran out of time while stuck, at tick {tick}"
    }

    _ = controller.tick(20)
  }

  if not controller.is_stopped { return "the stuck thermometer didn't stop it" }
  none
}

// The readings start at the smallest there is, wait, climb as fast as a trial allows, and level
// off.
fn fault_in_trial() -> Text? {
  started = Clock.monotonic()
  var controller = Controller(recipe, tuning, million, Int.max_value())
  controller.start_trial(Int.max_value(), Int.max_value()) catch e { return "{e}" }
  for tick in 0..4 * million {
    if controller.trial_status() != :running and tick < 2 * million {
      return "it ended early, at tick {tick}"
    }

    if tick % 1000 == 0 and Clock.monotonic() - started > time_allowed {
      return "it ran out of time, at tick {tick}"
    }

    _ = controller.tick(Celsius.units(Int.min_value() + (tick - million).clamp(0, million) * 2000))
  }

  if controller.trial_status() != :succeeded { return "it's {controller.trial_status()}" }
  none
}
