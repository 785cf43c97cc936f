// A proportional-integral-derivative controller in fixed-point integers.

import cost
import ./units { Celsius, Percent }

// Percent of output for each degree. The upper limit lets a gain times any error fit in 128 bits.
pub type Gain = Decimal(6) where 0 <= it <= 1_000_000

// The defaults suit the simulated vat, at one tick a second.
pub data Tuning {
  proportional: Gain = 30,  // for each degree of error
  integral: Gain = 0.1,  // for each degree of error, added on every tick
  derivative: Gain = 900,  // for each degree that the reading falls in a tick
  smoothing_ticks: Int where 1 <= it <= 1_000_000 = 8,  // the derivative filter's time constant
  low: Percent = 0,
  high: Percent = 100,
} where low <= high

// The three terms are in billionths of a percent, which is what a Gain's units times a Celsius's
// come to. So the integral gathers even the smallest error, with no rounding.
const term_per_output_unit = 10_000_000
const full_power = 10_000 * term_per_output_unit

type Term = Int where -full_power <= it <= full_power

pub type Pid {
  pub readonly tuning: Tuning,
  pub readonly output: Percent,  // what the last tick returned
  integral: Term,
  derivative: Term = 0,
  last_reading: Celsius? = none,
}
  claim @tuning.low <= @output <= @tuning.high
  claim to_term(@tuning.low) <= @integral <= to_term(@tuning.high)

pub fn Pid.new(tuning: Tuning = Tuning {}) -> Pid {
  claim result.tuning == tuning

  Pid { tuning, output: tuning.low, integral: to_term(tuning.low) }
}

// Takes one tick's reading, and returns the share of power that the heater should have.
pub fn Pid.tick(edit self, target: Celsius, reading: Celsius) -> Percent {
  claim @tuning.low <= result <= @tuning.high
  claim @output == result and @tuning == old @tuning

  // The integral doesn't wind up against either limit.
  claim if result == @tuning.high { @integral <= old @integral }
  claim if result == @tuning.low { @integral >= old @integral }

  claim never allocates
  claim cost.steps() <= 100

  @track_slope(reading)

  error = i128(target.units) - reading.units
  integral =
    limited(@integral + error * @tuning.integral.units, to_term(@tuning.low), to_term(@tuning.high))

  sum = error * @tuning.proportional.units + integral + @derivative
  @output = to_percent(limited(sum, to_term(@tuning.low), to_term(@tuning.high)))

  is_winding_up = if error > 0 { @output == @tuning.high } else { @output == @tuning.low }
  if not is_winding_up { @integral = integral }
  @output
}

// Updates the derivative term. It follows the reading and not the error, so a new target gives no
// kick. It's limited to full power either way, so that a wild reading soon fades from the filter.
fn Pid.track_slope(edit self, reading: Celsius) {
  fall = i128((@last_reading else reading).units) - reading.units
  ticks = @tuning.smoothing_ticks
  weighted = @derivative * (ticks - 1) + fall * @tuning.derivative.units

  // Limiting comes first, so that the division needs only 64 bits.
  @derivative = limited(weighted, -full_power * ticks, full_power * ticks) / ticks
  @last_reading = reading
}

fn limited(value: i128, low: Int, high: Int) -> Int {
  require low <= high
  claim low <= result <= high

  if value < low { low } else if value > high { high } else { Int(value) }
}

fn to_term(share: Percent) -> Term { share.units * term_per_output_unit }

// Rounds to the nearest hundredth of a percent.
fn to_percent(term: Term) -> Percent {
  require term >= 0

  Percent.units((term + term_per_output_unit / 2) / term_per_output_unit)
}
