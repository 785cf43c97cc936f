// Measures a vat with one pulse of heat, and works out gains that suit it.
//
// A vat stores heat, and its thermometer shows that late. So two numbers describe it: the heat that
// a degree takes, and how late that shows. The pulse lasts until the readings begin to rise. They
// then level off, and how far and how soon they rose gives both numbers.

import ./baseline { Baseline }
import ./pid { Gain, Gains, max_gain }
import ./relay { CycleTicks }
import ./units { Celsius, Percent }

pub type TrialTicks = Int where it >= 1

// A reading less the baseline, in thousandths of a degree.
pub type Rise = i128 where -rise_bound < it < rise_bound

const rise_bound: i128 = 1 << 64

// The pulse ends at this rise. It can't be much more, since a strong heater behind a slow
// thermometer has another 17 degrees on the way by then.
const clear_rise = 1000

// How the measurement is going. Only `heating` asks for more than the lower limit.
pub type Phase =
  | heating
  | out_of_heat  // The heat limit is used up, and the readings haven't clearly risen.
  | watching     // They have risen, but haven't leveled off in a way that gives gains.
  | measured(Gains)

pub type Pulse {
  pub readonly heat_limit: TrialTicks,
  power: Percent,  // how far the pulse is above the lower limit
  cycle_ticks: CycleTicks,
  pub readonly readings: Int where it >= 0 = 0,
  pub readonly ticks_heated: Int where it >= 0 = 0,
  pub readonly baseline: Baseline = :no_readings,
  pub readonly last_rise: Rise = 0,
  total_rise: i128 = 0,
  coast: Coast? = none,  // from when the readings have clearly risen
}
  claim @ticks_heated <= @heat_limit
  claim -rise_bound * @readings <= @total_rise <= rise_bound * @readings

pub fn Pulse.new(heat_limit: TrialTicks, power: Percent, cycle_ticks: CycleTicks) -> Pulse {
  claim result.heat_limit == heat_limit
  claim result.readings == 0 and result.ticks_heated == 0 and result.last_rise == 0
  claim result.baseline == :no_readings and not result.has_risen()

  Pulse { heat_limit, power, cycle_ticks }
}

// Whether the readings have clearly risen, so that no more heat is needed.
pub fn Pulse.has_risen(self) -> Bool { @coast is not none }

// The first call has to come as one of the relay's cycles starts.
pub fn Pulse.tick(edit self, reading: Celsius) -> Phase {
  proved require @readings < Int.max_value()

  claim @follows(old self, reading)
  claim (result == :heating) == @has_just_heated(old self)
  claim (result is :watching | :measured(_)) == @has_risen()
  claim never allocates
  claim terminates

  // Until the baseline is known, no reading counts as a rise.
  start = @baseline.tick(reading) else reading
  rise: Rise = i128(reading.units) - start.units
  previous_rise = replace(edit @last_rise, rise)
  @readings += 1
  @total_rise += rise

  if edit @coast is some(coast) {
    level = coast.tick(rise) else return :watching
    return :measured(@gains(level) else return :watching)
  }

  // It takes two readings in a row, so that one blip doesn't cut the pulse short.
  if rise >= clear_rise and previous_rise >= clear_rise {
    // The slower the vat, the longer that took, and the longer it has to be watched.
    @coast = Coast { window_ticks: @readings.ceil_div(2), level: rise }
    return :watching
  }

  if @ticks_heated == @heat_limit { return :out_of_heat }
  @ticks_heated += 1
  :heating
}

// The gains for readings that have leveled off at this rise. Returns none if no vat could have
// given those readings, or if a gain would be out of range.
fn Pulse.gains(self, level: Rise) -> Gains? {
  if level < clear_rise or @power == 0 { return none }

  // The relay takes the output as a cycle starts, so the heater had whole cycles of the pulse.
  cycles = i128(@ticks_heated.ceil_div(@cycle_ticks))
  heat = cycles * @cycle_ticks * @power.units

  // In millionths of a percent for a tick. Heat is in hundredths, and a level in thousandths.
  heat_per_degree = heat * 10_000_000 / level

  // On average, the ticks from when the relay took a share of heat until the readings showed it.
  taken_at = (cycles - 1) * @cycle_ticks / 2
  shown_at = @readings - @total_rise / level
  lag = shown_at - taken_at
  if lag < 1 { return none }

  // The proportional term would make up an error in one lag. The integral takes five lags to match
  // it, and the derivative looks half a lag ahead. Those made the most good batches in simulation.
  proportional = heat_per_degree / lag
  Gains {
    proportional: try to_gain(proportional),
    integral: try to_gain(proportional / lag / 5),
    derivative: try to_gain(heat_per_degree / 2),
  }
}

fn to_gain(millionths: i128) -> Gain? {
  if 0 <= millionths <= max_gain.units { Gain.units(Int(millionths)) } else { none }
}

// Watches the readings after the pulse. It averages them over windows, so that a coarse or noisy
// thermometer doesn't seem to level off early.
type Coast {
  window_ticks: Int where it >= 1,
  ticks: Int where it >= 0 = 0,  // so far in this window
  total_rise: i128 = 0,          // of those ticks
  level: Rise,                   // the last window's average
  steepest: i128 = 0,            // the biggest climb from one window to the next
}
  claim @ticks < @window_ticks
  claim -(rise_bound - 1) * @ticks <= @total_rise <= (rise_bound - 1) * @ticks

// Returns the level, if this ends a window that climbed at most a quarter as much as the steepest.
// It doesn't wait for a peak, since a warm room or a lower limit above 0% may keep one from coming.
fn Coast.tick(edit self, rise: Rise) -> Rise? {
  total_rise = @total_rise + rise
  if @ticks + 1 < @window_ticks {
    self = Coast { ..self, ticks: @ticks + 1, total_rise }
    return none
  }

  level: Rise = total_rise / @window_ticks
  climb = level - @level
  self = Coast { window_ticks: @window_ticks, level, steepest: max(@steepest, climb) }
  if @steepest > 0 and climb <= @steepest / 4 { level } else { none }
}

// The rest of this file says what Pulse.tick has to do. It shares no helper or constant with it, so
// that one slip can't change both.

// Whether this is one reading on from `before`. Until two readings in a row are a degree above the
// baseline, it heats if it may. This leaves open when the vat then counts as measured.
pub spec fn Pulse.follows(self, before: Pulse, reading: Celsius) -> Bool {
  rise = if @baseline is :known(start) { reading.units - start.units } else { 0 }
  heats = not @has_risen() and before.ticks_heated < before.heat_limit

  @heat_limit == before.heat_limit
    and @readings == before.readings + 1
    and @baseline.follows(before.baseline, reading)
    and @last_rise == rise
    and @has_risen() == (before.has_risen() or (rise >= 1000 and before.last_rise >= 1000))
    and @ticks_heated == before.ticks_heated + if heats { 1 } else { 0 }
}

pub spec fn Pulse.has_just_heated(self, before: Pulse) -> Bool {
  @ticks_heated > before.ticks_heated
}
