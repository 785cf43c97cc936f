// The rules for how a trial ends. Its Pulse does all the measuring, and says how that's going. The
// trial decides whether it may go on.

import ./pid { Gains }
import ./pulse { Pulse, TrialTicks }
import ./units { Celsius }

// If several come on one reading, the first is the reason.
pub type TrialFailure = stopped | too_warm | unsteady | out_of_heat | out_of_time | interrupted

pub type TrialStatus = not_asked | running | succeeded | failed(TrialFailure)

// What the controller has to do on this tick. Except for `heat`, the output is at its lower limit.
pub type Step = heat | wait | adopt(Gains) | give_up

// How far below the melting temperature the first reading has to be.
const headroom: Celsius = 15

// The most that a reading may differ from the one before it.
const max_jump: Celsius = 2

pub type Trial {
  pub readonly status: TrialStatus = :running,
  pub readonly time_limit: TrialTicks,
  pub readonly pulse: Pulse,
  pub readonly has_other_heat: Bool,  // from a lower limit above 0%
}
  claim @status != :not_asked
  claim if @status == :running { @pulse.readings < @time_limit }

pub fn Trial.new(time_limit: TrialTicks, pulse: Pulse, has_other_heat: Bool) -> Trial {
  proved require pulse.readings == 0

  claim result.status == :running and result.time_limit == time_limit and result.pulse == pulse
  claim result.has_other_heat == has_other_heat

  Trial { time_limit, pulse, has_other_heat }
}

// Takes one reading, with any that came before it.
pub fn Trial.tick(edit self, reading: Celsius, previous: Celsius?, melt: Celsius) -> Step {
  proved require @status == :running

  claim @follows(old self, reading, previous, melt)
  claim (result == :heat) == @has_just_heated(old self)
  claim (result is :adopt(_)) == (@status == :succeeded)
  claim (result == :give_up) == (@status is :failed(_))
  claim never allocates
  claim terminates

  phase = @pulse.tick(reading)
  @status = if fault(reading, previous, melt) is some(failure) {
    :failed(failure)
  } else if phase == :out_of_heat and @has_other_heat {
    // A rise may still come, but the readings couldn't say whose heat it was.
    :failed(:out_of_heat)
  } else if phase is :measured(_) {
    :succeeded
  } else if @pulse.readings == @time_limit {
    :failed(:out_of_time)
  } else {
    :running
  }

  if @status is :failed(_) { return :give_up }
  match phase {
    :heating => :heat
    :out_of_heat | :watching => :wait
    :measured(gains) => :adopt(gains)
  }
}

// The failures that beat a success.
fn fault(reading: Celsius, previous: Celsius?, melt: Celsius) -> TrialFailure? {
  if reading >= melt { return :too_warm }

  last = previous else {
    return if i128(melt.units) - reading.units < headroom.units { :too_warm } else { none }
  }

  jump = i128(reading.units) - last.units
  if -max_jump.units <= jump <= max_jump.units { none } else { :unsteady }
}

// Fails the trial for a reason from outside it. It does nothing if the trial is over.
pub fn Trial.abort(edit self, reason: TrialFailure) {
  claim self == (old self).aborted(reason)

  if @status == :running { @status = :failed(reason) }
}

// The rest of this file says what the calls above have to do. It shares no helper or constant with
// them, so that one slip can't change both.

pub spec fn Trial.is_new(self, time_limit: Int, heat_limit: Int) -> Bool {
  @status == :running
    and @time_limit == time_limit
    and @pulse.baseline == :no_readings
    and @pulse.last_rise == 0
    and @pulse.heat_limit == heat_limit
    and @pulse.readings == 0
    and @pulse.ticks_heated == 0
    and not @pulse.has_risen()
}

pub spec fn Trial.aborted(self, reason: TrialFailure) -> Trial {
  Trial { ..self, status: if @status == :running { :failed(reason) } else { @status } }
}

// Whether the latest tick was one of the pulse's.
pub spec fn Trial.has_just_heated(self, before: Trial) -> Bool {
  @status == :running and @pulse.has_just_heated(before.pulse)
}

// Whether this trial is one reading on from `before`. It leaves open when the vat counts as
// measured, so long as two readings in a row have been a degree above the baseline.
pub spec fn Trial.follows(
  self,
  before: Trial,
  reading: Celsius,
  previous: Celsius?,
  melt: Celsius,
) -> Bool {
  is_too_warm = reading >= melt or (previous is none and reading > melt - 15)
  is_unsteady = previous is some(last) and not (last - 2 <= reading <= last + 2)
  is_out_of_time = before.pulse.readings + 1 >= before.time_limit
  is_out_of_heat = not @pulse.has_risen() and before.pulse.ticks_heated >= before.pulse.heat_limit

  @time_limit == before.time_limit
    and @has_other_heat == before.has_other_heat
    and @pulse.follows(before.pulse, reading)
    and if is_too_warm {
      @status == :failed(:too_warm)
    } else if is_unsteady {
      @status == :failed(:unsteady)
    } else if @has_other_heat and is_out_of_heat {
      @status == :failed(:out_of_heat)
    } else if @status == :succeeded {
      @pulse.has_risen()
    } else {
      @status == if is_out_of_time { :failed(:out_of_time) } else { :running }
    }
}
