// A proportional-integral-derivative controller in fixed-point integers.

import ./units { Celsius, Percent }

// Percent of output for each degree. The upper limit lets a gain times any error fit in 128 bits.
pub type Gain = Decimal(6) where 0 <= it <= 1_000_000

pub const max_gain: Gain = 1_000_000

// The part of a Tuning that a trial finds.
pub data Gains { proportional: Gain, integral: Gain, derivative: Gain }

// The defaults suit the simulated vat, at one tick a second.
pub data Tuning {
  proportional: Gain = 40,  // for each degree of error
  integral: Gain = 0.12,  // for each degree of error, added on every tick
  derivative: Gain = 2200,  // for each degree that the reading falls in a tick
  smoothing_ticks: Int where 1 <= it <= 1_000_000 = 8,  // the derivative filter's time constant
  low: Percent = 0,
  high: Percent = 100,

  // The most that the output moves in a tick, on its way from the operator's to the controller's.
  handover_step: Percent where it > 0 = 5,
} where low <= high

// The three terms are in billionths of a percent, which is what a Gain's units times a Celsius's
// come to. So the integral gathers even the smallest error, with no rounding.
const term_per_output_unit = 10_000_000
const full_power = 10_000 * term_per_output_unit

type Term = Int where -full_power <= it <= full_power

// The target less the reading, in thousandths of a degree.
type Error = i128 where -(1 << 64) < it < 1 << 64

pub type Mode =
  | automatic
  | manual       // The output is the operator's.
  | handed_back  // The next tick repeats the operator's output.
  | catching_up  // The output is ramping from the operator's to the controller's.

// The operator asked for an output that the tuning's limits rule out.
pub data OutsideLimits { low: Percent, high: Percent }

OutsideLimits is Shown {
  fn text(self) -> Text { "the output has to be from {@low}% to {@high}%" }
}

pub type Pid {
  pub readonly tuning: Tuning,
  pub readonly mode: Mode = :automatic,
  pub readonly output: Percent,  // the latest, from a tick or from the operator
  integral: Term,
  derivative: Term = 0,

  // What the last tick was given. In a Controller, that's the trusted temperature.
  last_temperature: Celsius? = none,
}
  claim @tuning.low <= @output <= @tuning.high
  claim to_term(@tuning.low) <= @integral <= to_term(@tuning.high)

pub fn Pid.new(tuning: Tuning = Tuning {}) -> Pid {
  claim result.tuning == tuning and result.mode == :automatic
  claim result.output == tuning.low and result.integral == billionths(tuning.low)
  claim result.derivative == 0 and result.last_temperature is none

  Pid { tuning, output: tuning.low, integral: to_term(tuning.low) }
}

// Holds the output where the operator wants it, until give_back. Call it again for a new setting,
// and keep calling tick, so that the derivative is up to date when control comes back.
pub fn Pid.take_over(edit self, output: Percent) fails OutsideLimits {
  claim succeeds == (@tuning.low <= output <= @tuning.high)
  claim if succeeds { @is_taken_over(old self, output) } else { self == old self }

  if not (@tuning.low <= output <= @tuning.high) {
    fail OutsideLimits { low: @tuning.low, high: @tuning.high }
  }

  @mode = :manual
  @output = output
}

// Takes over at the lower limit, which can't be refused.
pub fn Pid.take_over_at_low(edit self) {
  claim @is_taken_over(old self, @tuning.low)

  @mode = :manual
  @output = @tuning.low
}

// Ends manual control. It does nothing if the operator doesn't have control.
pub fn Pid.give_back(edit self) {
  claim @is_given_back(old self)

  if @mode == :manual { @mode = :handed_back }
}

// Forgets the load that the integral has learned, for when that load has gone.
pub fn Pid.clear_integral(edit self) {
  claim self == (old self).without_integral()

  @integral = to_term(@tuning.low)
}

// Replaces the gains, and forgets the derivative term that the old ones gave.
internal fn Pid.set_gains(edit self, gains: Gains) {
  claim self == (old self).with_gains(gains)

  Gains { proportional, integral, derivative } = gains
  @tuning = Tuning { ..@tuning, proportional, integral, derivative }
  @derivative = 0
}

// Takes the reading of a tick whose output a trial has chosen.
internal fn Pid.tick_at(edit self, output: Percent, reading: Celsius) {
  proved require @tuning.low <= output <= @tuning.high

  claim self == (old self).ticked_at(output, reading)

  @track_slope(reading)
  @output = output
}

// Takes one tick's reading, and returns the share of power that the heater should have. Unless it's
// inlined, a batch takes a fifth longer.
pub inline fn Pid.tick(edit self, target: Celsius, reading: Celsius) -> Percent {
  claim @tuning.low <= result <= @tuning.high
  claim @output == result and @tuning == old @tuning
  claim @follows(old self, target, reading)

  // The integral doesn't wind up against either limit.
  claim if result == @tuning.high { @integral <= old @integral }
  claim if result == @tuning.low { @integral >= old @integral }

  // Nor does it while a ramp is holding the output back, on its way up or down.
  claim if old @mode == :catching_up and @mode == :catching_up {
    if result > old @output { @integral <= old @integral } else { @integral >= old @integral }
  }

  // Only the operator starts or ends manual control, and coming back from it makes no jump.
  claim (@mode == :manual) == (old @mode == :manual)
  claim if old @mode is :manual | :handed_back { result == old @output }
  claim if old @mode == :handed_back { @mode == :catching_up }
  claim if old @mode == :catching_up {
    -@tuning.handover_step <= result - old @output <= @tuning.handover_step
  }

  // Whatever the tuning, the output never stands still on a ramp that goes on.
  claim if old @mode == :catching_up and result == old @output { @mode == :automatic }

  claim never allocates
  claim terminates

  @track_slope(reading)
  error = i128(target.units) - reading.units

  match @mode {
    :automatic => _ = @steer(error, @tuning.low, @tuning.high)
    :manual => {}
    :handed_back => {
      @adopt_output(error)
      @mode = :catching_up
    }
    :catching_up => {
      low = max(@tuning.low, @output - @tuning.handover_step)
      high = min(@tuning.high, @output + @tuning.handover_step)
      wanted = @steer(error, low, high)
      if @output == wanted { @mode = :automatic }
    }
  }

  @output
}

// Sets the integral so that the three terms add up to the operator's output. It stays between its
// old value and that output, or a large error or a wild reading would wind it up, and the ramp
// covers what's left. An output that's at a limit says nothing about the load, so it's ignored.
fn Pid.adopt_output(edit self, error: Error) {
  if @output == @tuning.low or @output == @tuning.high { return }

  output = to_term(@output)
  balance = output - error * @tuning.proportional.units - @derivative
  @integral = limited(balance, min(@integral, output), max(@integral, output))
}

// Moves the output as near as it can get to what the three terms add up to, between low and high.
// Returns where it would be if only the tuning's limits applied.
fn Pid.steer(edit self, error: Error, low: Percent, high: Percent) -> Percent {
  require @tuning.low <= low <= high <= @tuning.high

  (floor, ceiling) = (to_term(@tuning.low), to_term(@tuning.high))
  integral = limited(@integral + error * @tuning.integral.units, floor, ceiling)
  sum = error * @tuning.proportional.units + integral + @derivative
  wanted = to_percent(limited(sum, floor, ceiling))
  @output = min(max(wanted, low), high)

  is_winding_up = if error > 0 { @output == high } else { @output == low }
  if not is_winding_up { @integral = integral }
  wanted
}

// Updates the derivative term. It follows the reading and not the error, so a new target gives no
// kick. It's limited to full power either way, so that a wild reading soon fades from the filter.
fn Pid.track_slope(edit self, reading: Celsius) {
  claim @derivative == (old self).derivative_after(reading)

  fall = i128((@last_temperature else reading).units) - reading.units
  ticks = @tuning.smoothing_ticks
  weighted = @derivative * (ticks - 1) + fall * @tuning.derivative.units

  // Limiting comes first, so that the division needs only 64 bits.
  @derivative = limited(weighted, -full_power * ticks, full_power * ticks) / ticks
  @last_temperature = reading
}

fn limited(value: i128, low: Int, high: Int) -> Int {
  require low <= high
  claim low <= result <= high

  if value < low { low } else if value > high { high } else { Int(value) }
}

fn to_term(share: Percent) -> Term {
  claim result == billionths(share)

  share.units * term_per_output_unit
}

// Rounds to the nearest hundredth of a percent.
fn to_percent(term: Term) -> Percent {
  require term >= 0

  Percent.units((term + term_per_output_unit / 2) / term_per_output_unit)
}

// The rest of this file says what the calls above have to do, in exact arithmetic. It shares no
// helper or constant with them, so that one slip can't change both.

// Whether this is `before`, with the operator holding that output and nothing else changed.
pub spec fn Pid.is_taken_over(self, before: Pid, output: Percent) -> Bool {
  self == Pid { ..before, mode: :manual, output }
}

// Whether this is `before`, with any manual control ended and nothing else changed.
pub spec fn Pid.is_given_back(self, before: Pid) -> Bool {
  self == Pid { ..before, mode: if before.mode == :manual { :handed_back } else { before.mode } }
}

pub spec fn Pid.taken_over_at_low(self) -> Pid {
  Pid { ..self, mode: :manual, output: @tuning.low }
}

pub spec fn Pid.without_integral(self) -> Pid { Pid { ..self, integral: billionths(@tuning.low) } }

internal spec fn Pid.with_gains(self, gains: Gains) -> Pid {
  Pid { ..self, tuning: @tuning.with_gains(gains), derivative: 0 }
}

internal spec fn Pid.ticked_at(self, output: Percent, reading: Celsius) -> Pid {
  require @tuning.low <= output <= @tuning.high
  claim result.tuning == @tuning

  Pid { ..self, output, derivative: @derivative_after(reading), last_temperature: reading }
}

internal spec fn Tuning.gains(self) -> Gains {
  Gains { proportional: @proportional, integral: @integral, derivative: @derivative }
}

internal spec fn Tuning.with_gains(self, gains: Gains) -> Tuning {
  Gains { proportional, integral, derivative } = gains
  Tuning { ..self, proportional, integral, derivative }
}

// Lets other modules' claims speak of the integral, which is private.
pub spec fn Pid.integral_term(self) -> Int { @integral }

// Whether this controller is one tick on from `before`.
pub spec fn Pid.follows(self, before: Pid, target: Celsius, reading: Celsius) -> Bool {
  error = target.units - reading.units
  own = before.own_output(error, @derivative)
  (was, step) = (before.output.units, @tuning.handover_step.units)

  // The derivative is kept up in every mode, so it's right when control comes back.
  @tuning == before.tuning
    and @last_temperature == reading
    and @derivative == before.derivative_after(reading)
    and match before.mode {
      :automatic => {
        @mode == :automatic
          and @output.units == own
          and @integral == before.steered_integral(error, @output)
      }
      :manual => @mode == :manual and @output.units == was and @integral == before.integral
      :handed_back => {
        @mode == :catching_up
          and @output.units == was
          and @integral == before.adopted_integral(error, @derivative)
      }
      // The ramp takes a whole step, up or down, until it meets the controller's own output.
      :catching_up => {
        @output.units == was + nearest_between(own - was, -step, step)
          and @mode == if @output.units == own { :automatic } else { :catching_up }
          and @integral == before.steered_integral(error, @output)
      }
    }
}

// The sum of the three terms, to the nearest hundredth of a percent that's within the limits.
spec fn Pid.own_output(self, error: Int, derivative: Int) -> Int {
  sum = error * @tuning.proportional.units + @gathered_integral(error) + derivative
  nearest_between((sum + 5_000_000) / 10_000_000, @tuning.low.units, @tuning.high.units)
}

// The integral with this tick's error added in.
spec fn Pid.gathered_integral(self, error: Int) -> Int {
  sum = @integral + error * @tuning.integral.units
  nearest_between(sum, billionths(@tuning.low), billionths(@tuning.high))
}

// The integral after a tick that steers to this output. It gathers the error, unless that pushes
// on an output which can go no further: it's at a limit, or it has taken a ramp's whole step.
spec fn Pid.steered_integral(self, error: Int, output: Percent) -> Int {
  is_ramp = @mode == :catching_up
  cannot_rise = output == @tuning.high or (is_ramp and output - @output == @tuning.handover_step)
  cannot_fall = output == @tuning.low or (is_ramp and @output - output == @tuning.handover_step)
  is_held = (error > 0 and cannot_rise) or (error < 0 and cannot_fall)
  if is_held { @integral } else { @gathered_integral(error) }
}

// The derivative term, smoothed and kept within 100%. The target plays no part in it.
spec fn Pid.derivative_after(self, reading: Celsius) -> Int {
  claim -billionths(100) <= result <= billionths(100)

  fall = if @last_temperature is some(last) { last.units - reading.units } else { 0 }
  ticks = @tuning.smoothing_ticks
  smoothed = (@derivative * (ticks - 1) + fall * @tuning.derivative.units) / ticks
  nearest_between(smoothed, -billionths(100), billionths(100))
}

// The integral as control comes back. It moves toward the operator's output, and stops early if the
// three terms add up to that. An output that's at a limit leaves it alone.
spec fn Pid.adopted_integral(self, error: Int, derivative: Int) -> Int {
  if not (@tuning.low < @output < @tuning.high) { return @integral }

  output = billionths(@output)
  shortfall = output - (error * @tuning.proportional.units + @integral + derivative)
  @integral + nearest_between(shortfall, 0, output - @integral)
}

// The ends may come in either order.
spec fn nearest_between(value: Int, one_end: Int, other_end: Int) -> Int {
  min(max(value, min(one_end, other_end)), max(one_end, other_end))
}

spec fn billionths(share: Percent) -> Int { share.units * 10_000_000 }
