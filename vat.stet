// A simulated vat, in which a tick is a second.
//
// The chocolate sits in a water jacket. One relay runs a heater in the jacket, and the other lets
// cold water through it. The chocolate also loses heat to the room. The thermometer's probe takes
// time to reach the chocolate's temperature, and its reports then arrive late.

import ./units { Celsius, Switches }

// The jacket holds water, so the model covers the range in which that's liquid.
pub type VatCelsius = Celsius where 0 <= it <= 100

const max_delay_ticks = 63

pub data VatSetup {
  start: VatCelsius = 20,
  room: VatCelsius = 20,
  cold_water: VatCelsius = 15,

  // How far the heater warms the jacket in a tick.
  heater_rise: VatCelsius = 0.2,

  // The probe's time constant, and how old a reading is when it's reported.
  probe_lag_ticks: Int where it >= 1 = 20,
  delay_ticks: Int where 0 <= it <= max_delay_ticks = 10,
}

// Time constants, in ticks. The chocolate holds three times the heat that the jacket does, so the
// jacket follows it three times as fast as it follows the jacket.
const chocolate_to_jacket = 120
const jacket_to_chocolate = chocolate_to_jacket / 3
const chocolate_to_room = 1500
const jacket_to_cold_water = 150

// Millionths of a degree. In thousandths, a tick's loss to the room would often round to nothing.
type Fine = Int where 0 <= it <= boiling

const boiling = 100_000_000

pub type Vat {
  pub readonly setup: VatSetup,
  bulk: Fine,
  jacket: Fine,

  // The probe's latest temperatures, in a ring.
  probe: [Fine; max_delay_ticks + 1],
  newest: Int where 0 <= it <= max_delay_ticks = 0,
}

pub fn Vat.new(setup: VatSetup = VatSetup {}) -> Vat {
  start = to_fine(setup.start)
  Vat { setup, bulk: start, jacket: start, probe: [start; max_delay_ticks + 1] }
}

// The chocolate's true temperature, which a controller never sees.
pub fn Vat.chocolate(self) -> Celsius { Celsius.units((@bulk + 500) / 1000) }

// What the thermometer reports, to the nearest hundredth of a degree.
pub fn Vat.reading(self) -> Celsius {
  claim never allocates
  claim terminates

  late = @probe[(@newest + @probe.size - @setup.delay_ticks) % @probe.size]
  Celsius.units((late + 5000) / 10_000 * 10)
}

pub fn Vat.tick(edit self, switches: Switches) {
  claim never allocates
  claim terminates

  var jacket = approach(@jacket, @bulk, jacket_to_chocolate)
  if switches.heater { jacket = min(jacket + to_fine(@setup.heater_rise), boiling) }
  if switches.cooler {
    jacket = approach(jacket, to_fine(@setup.cold_water), jacket_to_cold_water)
  }

  warmed = approach(@bulk, @jacket, chocolate_to_jacket)
  @bulk = approach(warmed, to_fine(@setup.room), chocolate_to_room)
  @jacket = jacket

  probe = approach(@probe[@newest], @bulk, @setup.probe_lag_ticks)
  @newest = (@newest + 1) % @probe.size
  @probe[@newest] = probe
}

// One tick of Newton's law of cooling.
fn approach(from: Fine, to: Fine, time_constant: Int) -> Fine {
  require time_constant >= 1
  claim min(from, to) <= result <= max(from, to)

  from + (to - from) / time_constant
}

fn to_fine(temperature: VatCelsius) -> Fine { temperature.units * 1000 }
