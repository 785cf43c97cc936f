// Tempers a thousand batches, each in a different vat and with a thermometer that now and then
// reports nonsense. Every batch has to come out right, and all of them have to take only seconds.
import random
import tempering { Celsius, Controller, Stage, StopTicks, Vat, VatSetup }

const batches = 1000
const ticks_a_batch = 5000
const time_allowed = 10s

// In these, a working thermometer goes 300 readings without a rise, just below the target, which
// stops the controller. They have to come out right when it waits twice as long.
const falsely_stopped = [55, 175, 243, 270, 304, 549, 783, 787, 909]

fn main() -> u8 {
  started = Clock.monotonic()
  for batch in 0..batches {
    stops = falsely_stopped.has(batch)
    if stops and fault_in(batch, 300) != "it stopped" {
      Log.line("batch {batch} didn't stop")
      return 1
    }

    if fault_in(batch, if stops { 600 } else { 300 }) is some(fault) {
      Log.line("batch {batch}: {fault}")
      return 1
    }
  }

  elapsed = Clock.monotonic() - started
  Console.print("{batches} batches of {ticks_a_batch} ticks took {elapsed.ms()} ms")
  if elapsed <= time_allowed { 0 } else { 1 }
}

// Runs a batch, and judges it by the chocolate's true temperature.
fn fault_in(batch: Int, stop_ticks: StopTicks) -> Text? {
  var rng = random.new(batch), controller = Controller(stop_ticks: stop_ticks)
  var vat = Vat(VatSetup {
    start: Celsius.units(rng.between(10_000, 30_000)),
    room: Celsius.units(rng.between(15_000, 26_000)),
    cold_water: Celsius.units(rng.between(13_000, 18_000)),
    heater_rise: Celsius.units(rng.between(170, 250)),
    probe_lag_ticks: rng.between(1, 30),
    delay_ticks: rng.between(0, 20),
  })

  glitch_every = rng.between(700, 2000)
  var peak: Celsius = 0, lowest_after_melting: Celsius = 100
  for tick in 1..=ticks_a_batch {
    // The last quarter of an hour is clean, since a glitch restarts the wait for readiness.
    is_glitch = tick % glitch_every == 0 and tick < ticks_a_batch - 900
    reading = if is_glitch { Celsius.units(Int.wrap(rng.next())) } else { vat.reading() }
    vat.tick(controller.tick(reading))
    if controller.is_stopped { return "it stopped" }

    chocolate = vat.chocolate()
    peak = max(peak, chocolate)
    if peak >= 44.5 { lowest_after_melting = min(lowest_after_melting, chocolate) }
    if controller.progress.stage == Stage.holding and chocolate > 34 {
      return "it lost its temper at {chocolate}"
    }
  }

  if not (44.5 <= peak <= 47) { return "its peak was {peak}" }
  if not (25 <= lowest_after_melting <= 27.5) { return "it cooled to {lowest_after_melting}" }
  if not (31.4 <= vat.chocolate() <= 31.6) { return "it ended at {vat.chocolate()}" }
  if not controller.progress.is_ready() { return "it isn't ready" }
  none
}
