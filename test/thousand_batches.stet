// Tempers a thousand batches, each in a different vat and with a thermometer that now and then
// reports nonsense. Every batch has to come out right, and all of them have to take only seconds.
import random
import tempering { Celsius, Controller, Stage, Vat, VatSetup }

const batches = 1000
const ticks_a_batch = 5000
const time_allowed = 10s

fn main() -> u8 {
  started = Clock.monotonic()
  for batch in 0..batches {
    if fault_in(batch) is some(fault) {
      Log.line("batch {batch}: {fault}")
      return 1
    }
  }

  elapsed = Clock.monotonic() - started
  Console.print("{batches} batches of {ticks_a_batch} ticks took {elapsed.ms()} ms")
  if elapsed <= time_allowed { 0 } else { 1 }
}

// Runs a batch, and judges it by the chocolate's true temperature.
fn fault_in(batch: Int) -> Text? {
  var rng = random.new(batch), controller = Controller()
  var vat = Vat(VatSetup {
    start: Celsius.units(rng.between(10_000, 30_000)),
    room: Celsius.units(rng.between(15_000, 26_000)),
    cold_water: Celsius.units(rng.between(13_000, 18_000)),
    heater_rise: Celsius.units(rng.between(170, 250)),
    probe_lag_ticks: rng.between(1, 30),
    delay_ticks: rng.between(0, 20),
  })

  glitch_every = rng.between(700, 2000)
  var peak: Celsius = 0, lowest_after_melting: Celsius = 100
  for tick in 1..=ticks_a_batch {
    // The last quarter of an hour is clean, since a glitch restarts the wait for readiness.
    is_glitch = tick % glitch_every == 0 and tick < ticks_a_batch - 900
    reading = if is_glitch { Celsius.units(Int.wrap(rng.next())) } else { vat.reading() }
    vat.tick(controller.tick(reading))
    if controller.is_stopped { return "it stopped" }

    chocolate = vat.chocolate()
    peak = max(peak, chocolate)
    if peak >= 44.5 { lowest_after_melting = min(lowest_after_melting, chocolate) }
    if controller.progress.stage == Stage.holding and chocolate > 34 {
      return "it lost its temper at {chocolate}"
    }
  }

  if not (44.5 <= peak <= 47) { return "its peak was {peak}" }
  if not (25 <= lowest_after_melting <= 27.5) { return "it cooled to {lowest_after_melting}" }
  if not (31.4 <= vat.chocolate() <= 31.6) { return "it ended at {vat.chocolate()}" }
  if not controller.progress.is_ready() { return "it isn't ready" }
  none
}
