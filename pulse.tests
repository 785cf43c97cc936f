import ./pid { are_gains_near }
import ./relay { Relay }
import ./units { Celsius, Switches }
import ./vat { Vat, VatSetup }

// Measures a simulated vat. `distort` takes a tick's number and its reading.
fn measure(setup: VatSetup, take pulse: Pulse, distort: fn(Int, Celsius) -> Celsius) -> Gains {
  var vat = Vat(setup), relay = Relay(pulse.cycle_ticks)
  for tick in 0..1800 {
    phase = pulse.tick(distort(tick, vat.reading()))
    if phase is :measured(gains) { return gains }
    heater = relay.tick(if phase == :heating { pulse.power } else { 0 })
    vat.tick(Switches { heater, cooler: false })
  }

  panic("the vat wasn't measured")
}

test "a vat that loses nothing is measured to the tick" {
  // The heater adds a tenth of a degree a tick, which shows 40 ticks late.
  var pulse = Pulse(300, 100, 1), phase = Phase.heating
  while phase is not :measured(_) {
    phase = pulse.tick(Celsius.units((pulse.readings - 39).clamp(0, pulse.ticks_heated) * 100))
  }

  // So a degree takes 10 ticks at 100%. Rounding each average down adds a tick to the lag.
  expect pulse.ticks_heated == 50
  expect phase == :measured(Gains { proportional: 24.390243, integral: 0.118976, derivative: 500 })
}

test "the measurements are near the simulated vat's own numbers, whatever the power or the cycle" {
  setup = VatSetup {
    heater_rise: each(0.15, 0.6),
    probe_lag_ticks: each(5, 90),
    delay_ticks: each(0, 63),
  }

  (cycle_ticks, power) = (each(1, 10, 30), each<Percent>(50, 100))
  gains = measure(setup, Pulse(300, power, cycle_ticks), (_, reading) => reading)

  // A cycle's on-time comes first, so its heat goes in halfway through that, on average.
  relay_lag = F64(cycle_ticks) * F64(power) / 200.0

  // The jacket is a quarter of the vat's heat capacity, and adds 30 ticks to the lag. The room
  // takes some of the heat meanwhile, so a degree seems to need more, and to show sooner.
  heat_per_degree = 2.0 * F64(gains.derivative)
  lag = heat_per_degree / F64(gains.proportional)
  expect 0.95 <= heat_per_degree / (400.0 / F64(setup.heater_rise)) <= 1.3
  expect 0.7 <= lag / (F64(30 + setup.probe_lag_ticks + setup.delay_ticks) + relay_lag) <= 1.05
}

test "one blip of a degree and a half hardly changes the gains" {
  (blip_at, blip) = (each(1..220), each<Celsius>(-1.5, 1.5))
  clean = measure(VatSetup {}, Pulse(300, 100, 10), (_, reading) => reading)
  blipped = measure(VatSetup {}, Pulse(300, 100, 10), (tick, reading) => {
    if tick == blip_at { reading + blip } else { reading }
  })

  expect are_gains_near(blipped, clean)
}

test "the pulse ends at the heat limit, and the vat is still measured" {
  var pulse = Pulse(3, 100, 10)
  for tick in 0..1000 {
    expect pulse.tick(20) == if tick < 3 { :heating } else { :out_of_heat }
  }

  full = measure(VatSetup {}, Pulse(300, 100, 10), (_, reading) => reading)
  short = measure(VatSetup {}, Pulse(35, 100, 10), (_, reading) => reading)
  expect are_gains_near(short, full)
}

test "readings that jump and stick, or fall back, aren't a measurement" {
  var pulse = Pulse(300, 100, 10)
  for reading in [Celsius(20), 20, 21, 21] { _ = pulse.tick(reading) }
  (next, last) = each<(Celsius, Celsius)>((21, 21), (22, 20.999), (22, 19.5))
  for _ in 0..2 { expect pulse.tick(next) == :watching }
  for _ in 0..1000 { expect pulse.tick(last) == :watching }
}

test "gains that are out of range aren't adopted" {
  (cycle_ticks, is_adopted) = each((40_000, true), (40_001, false))
  var pulse = Pulse(300, 100, cycle_ticks)
  for reading in [Celsius(20), 20, 21, 21, 22, 22, 22] { _ = pulse.tick(reading) }
  expect (pulse.tick(22) is :measured(_)) == is_adopted
}
