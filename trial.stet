// The rules for how a trial ends. Its Pulse chooses the output, and does the measuring.

import ./pulse { Pulse, Step, TrialTicks }
import ./spikes { median }
import ./units { Celsius }

// If several come on one reading, the first is the reason.
pub type TrialFailure = stopped | too_warm | unsteady | out_of_heat | out_of_time | interrupted

pub type TrialStatus = not_asked | running | succeeded | failed(TrialFailure)

// How far below the melting temperature the first reading has to be.
const headroom: Celsius = 15

// The most that a reading may differ from the one before it.
const max_jump: Celsius = 2

pub type Trial {
  pub readonly status: TrialStatus = :running,
  pub readonly time_limit: TrialTicks,
  pub readonly pulse: Pulse,
  pub readonly has_other_heat: Bool,  // from a lower limit above 0%
  pub readonly first_reading: Celsius? = none,
  pub readonly last_reading: Celsius? = none,

  // The vat's starting temperature. It's the median of the first three readings, since any one of
  // them may be off. Until it's known, no reading counts as a rise.
  pub readonly baseline: Celsius? = none,
}
  claim @status != :not_asked
  claim if @status == :running { @pulse.readings < @time_limit }
  claim if @baseline is some(baseline) {
    @pulse.readings >= 3
      and @last_reading is some(last)
      and @pulse.last_rise == last.units - baseline.units
  } else {
    @pulse.last_rise == 0
  }

pub fn Trial.new(time_limit: TrialTicks, pulse: Pulse, has_other_heat: Bool = false) -> Trial {
  proved require pulse.readings == 0 and pulse.last_rise == 0

  claim result.status == :running and result.time_limit == time_limit and result.pulse == pulse
  claim result.first_reading is none and result.last_reading is none and result.baseline is none
  claim result.has_other_heat == has_other_heat

  Trial { time_limit, pulse, has_other_heat }
}

// Takes one reading. `is_stuck` says whether that reading stops the controller.
pub fn Trial.tick(edit self, reading: Celsius, melt: Celsius, is_stuck: Bool) -> Step {
  proved require @status == :running

  claim @follows(old self, reading, melt, is_stuck)
  claim (result == :heat) == @has_just_heated(old self)
  claim (result is :adopt(_)) == (@status == :succeeded)
  claim never allocates
  claim terminates

  fault = @fault(reading, melt, is_stuck)
  first = @first_reading else reading
  if @pulse.readings == 2 and @last_reading is some(second) {
    @baseline = median(first, second, reading)
  }

  @first_reading = first
  @last_reading = reading

  step = @pulse.tick(i128(reading.units) - (@baseline else reading).units)
  @status = if fault is some(failure) {
    :failed(failure)
  } else if @has_other_heat and step == :wait and not @pulse.has_risen() {
    // A rise may still come, but the readings couldn't say whose heat it was.
    :failed(:out_of_heat)
  } else if step is :adopt(_) {
    :succeeded
  } else if @pulse.readings == @time_limit {
    :failed(:out_of_time)
  } else {
    :running
  }

  if @status is :failed(_) { :wait } else { step }
}

// The failures that beat a success.
fn Trial.fault(self, reading: Celsius, melt: Celsius, is_stuck: Bool) -> TrialFailure? {
  if is_stuck { return :stopped }
  if reading >= melt { return :too_warm }

  last = @last_reading else {
    return if i128(melt.units) - reading.units < headroom.units { :too_warm } else { none }
  }

  if (i128(reading.units) - last.units).abs() > max_jump.units { :unsteady } else { none }
}

// It does nothing if the trial is over.
pub fn Trial.interrupt(edit self) {
  claim self == (old self).interrupted()

  if @status == :running { @status = :failed(:interrupted) }
}

// The rest of this file says what the calls above have to do. It shares no helper or constant with
// them, so that one slip can't change both.

pub spec fn Trial.is_new(self, time_limit: Int, heat_limit: Int) -> Bool {
  @status == :running
    and @time_limit == time_limit
    and @first_reading is none
    and @last_reading is none
    and @baseline is none
    and @pulse.heat_limit == heat_limit
    and @pulse.readings == 0
    and @pulse.ticks_heated == 0
    and not @pulse.has_risen()
}

pub spec fn Trial.interrupted(self) -> Trial {
  Trial { ..self, status: if @status == :running { :failed(:interrupted) } else { @status } }
}

// Whether the latest tick was one of the pulse's.
pub spec fn Trial.has_just_heated(self, before: Trial) -> Bool {
  @status == :running and @pulse.ticks_heated > before.pulse.ticks_heated
}

// Whether this trial is one reading on from `before`. It leaves open when the vat counts as
// measured, so long as two readings in a row have been a degree above the baseline.
pub spec fn Trial.follows(
  self,
  before: Trial,
  reading: Celsius,
  melt: Celsius,
  is_stuck: Bool,
) -> Bool {
  first = before.first_reading else reading
  is_too_warm = reading >= melt or (before.last_reading is none and reading > melt - 15)
  is_unsteady = before.last_reading is some(last) and not (last - 2 <= reading <= last + 2)
  is_out_of_time = before.pulse.readings + 1 >= before.time_limit
  is_a_degree_up = @baseline is some(baseline)
    and before.last_reading is some(previous)
    and min(previous, reading) >= baseline + 1

  needs_heat = not before.pulse.has_risen() and not is_a_degree_up
  has_heat = before.pulse.ticks_heated < before.pulse.heat_limit

  @time_limit == before.time_limit
    and @has_other_heat == before.has_other_heat
    and @first_reading == first
    and @last_reading == reading
    and (if before.pulse.readings == 2 and before.last_reading is some(second) {
      @baseline == middle(first, second, reading)
    } else {
      @baseline == before.baseline
    })
    and @pulse.heat_limit == before.pulse.heat_limit
    and @pulse.readings == before.pulse.readings + 1
    and @pulse.ticks_heated
      == before.pulse.ticks_heated + (if needs_heat and has_heat { 1 } else { 0 })
    and @pulse.has_risen() != needs_heat
    and if is_stuck {
      @status == :failed(:stopped)
    } else if is_too_warm {
      @status == :failed(:too_warm)
    } else if is_unsteady {
      @status == :failed(:unsteady)
    } else if @has_other_heat and needs_heat and not has_heat {
      @status == :failed(:out_of_heat)
    } else if @status == :succeeded {
      @pulse.has_risen()
    } else {
      @status == if is_out_of_time { :failed(:out_of_time) } else { :running }
    }
}

pub spec fn middle(first: Celsius, second: Celsius, third: Celsius) -> Celsius {
  if second <= first <= third or third <= first <= second { return first }
  if first <= second <= third or third <= second <= first { second } else { third }
}
