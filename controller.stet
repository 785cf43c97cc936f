// Joins the watchdog, any trial, the stages, the spike filter, the PID controller, the heater's
// relay, the cooler and any interlock: a reading goes in, and the settings of both relays come out.

import ./circuit { Interlock, SharedCircuit }
import ./cooler { Cooler }
import ./pid { OutsideLimits, Pid, Tuning }
import ./pulse { Pulse, TrialTicks }
import ./relay { CycleTicks, Relay }
import ./spikes { SpikeFilter }
import ./stages { Progress, Recipe }
import ./trial { Step, Trial, TrialStatus }
import ./units { Celsius, Percent, Switches }
import ./watchdog { StopTicks, Watchdog }

pub type Controller {
  pub readonly progress: Progress,
  pub readonly pid: Pid,
  pub readonly heater: Relay,
  pub readonly watchdog: Watchdog,
  internal readonly spikes: SpikeFilter = SpikeFilter(),
  internal readonly cooler: Cooler,
  internal readonly trial: Trial? = none,
  internal readonly interlock: Interlock?,  // on a shared circuit

  // Whether the thermometer has seemed stuck since control was last given back.
  pub readonly is_stopped: Bool = false,
}
  // While it's stopped, the operator has the heater, and the batch waits at the start of melting.
  claim if @is_stopped {
    @pid.mode == :manual and @progress.stage == :melting and @progress.is_fresh()
  }

  // Until the first reading, and while a trial runs, the batch hasn't begun.
  claim if @spikes.last is none or @is_on_trial() {
    @progress == Progress(@progress.recipe)
      and @pid == @pid.without_integral()
      and @cooler.is_fresh()
      and not @is_stopped
  }

  claim if @is_on_trial() {
    @pid.mode == :automatic and @pid.tuning.low < @pid.tuning.high
  }

  // The two parts that keep the last reading agree on it.
  claim @watchdog.last_reading == @spikes.last?.reading

// If several apply, the first is the reason.
pub type TrialRefusal = already_asked | already_read | taken_over | equal_limits

TrialRefusal is Shown {
  fn text(self) -> Text {
    match self {
      :already_asked => "a trial was already asked for"
      :already_read => "a trial has to start before the first reading"
      :taken_over => "a trial can't start once the operator has taken over"
      :equal_limits => "a trial needs an upper output limit that's above the lower one"
    }
  }
}

pub fn Controller.new(
  recipe: Recipe = Recipe {},
  tuning: Tuning = Tuning {},
  cycle_ticks: CycleTicks = 10,
  stop_ticks: StopTicks = 300,
  shared_circuit: SharedCircuit? = none,
) -> Controller {
  // A longer pause would leave the cooler no tick of any cycle.
  require shared_circuit is not some(circuit) or circuit.pause_ticks < cycle_ticks

  claim result.progress == Progress(recipe)
  claim result.pid == Pid(tuning) and result.heater == Relay(cycle_ticks)
  claim result.watchdog == Watchdog(stop_ticks) and not result.is_stopped
  claim result.trial is none and result.spikes == SpikeFilter()
  claim result.cooler == Cooler(recipe, stop_ticks)
  claim if shared_circuit is some(circuit) {
    result.interlock == Interlock(circuit)
  } else {
    result.interlock is none
  }

  Controller {
    progress: Progress(recipe),
    pid: Pid(tuning),
    heater: Relay(cycle_ticks),
    watchdog: Watchdog(stop_ticks),
    cooler: Cooler(recipe, stop_ticks),
    interlock: shared_circuit.map(circuit => Interlock(circuit)),
  }
}

// Has the controller find its own gains before it melts the batch. The vat has to be at rest.
// The time limit counts readings, and the heat limit ticks with the output above its lower limit.
pub fn Controller.start_trial(
  edit self,
  time_limit: TrialTicks = 1800,
  heat_limit: TrialTicks = 300,
) fails TrialRefusal {
  claim fails
    == (old @trial is not none
      or @spikes.last is not none
      or @pid.mode != :automatic
      or @pid.tuning.low == @pid.tuning.high)

  claim if fails { self == old self }
  claim if succeeds {
    @trial is some(trial)
      and trial.is_new(time_limit, heat_limit)
      and trial.has_other_heat == (@pid.tuning.low > 0)
  }

  claim @progress == old @progress and @pid == old @pid and @heater == old @heater
  claim @watchdog == old @watchdog and @is_stopped == old @is_stopped
  claim @interlock == old @interlock and @spikes == old @spikes and @cooler == old @cooler

  if @trial is not none { fail :already_asked }
  if @has_had_reading() { fail :already_read }

  // Only a reading can bring the mode back to automatic.
  if @pid.mode != :automatic { fail :taken_over }
  if @pid.tuning.low == @pid.tuning.high { fail :equal_limits }

  power = @pid.tuning.high - @pid.tuning.low
  @trial = Trial(time_limit, Pulse(heat_limit, power, @heater.cycle_ticks), @pid.tuning.low > 0)
}

fn Controller.has_had_reading(self) -> Bool { @spikes.last is not none }

// Once this is `succeeded`, the new gains are in pid.tuning.
pub fn Controller.trial_status(self) -> TrialStatus {
  claim result == if @trial is some(trial) { trial.status } else { :not_asked }

  @trial?.status else :not_asked
}

// Call this once a tick, even under manual control, and set the relays as it says.
pub fn Controller.tick(edit self, reading: Celsius) -> Switches {
  // Each part moves on by exactly one tick, whoever has the heater.
  claim @spikes == (old @spikes).after(reading)
  claim @follows_watchdog(old self, reading)
  claim if (old self).is_on_trial() {
    @follows_trial(old self, reading)
  } else {
    @follows_batch(old self, reading)
  }

  claim @follows_relays(old self, reading, result)
  claim @has_kept_tuning(old self)
  claim not @has_wound_up(old self)
  claim never allocates
  claim terminates

  previous = @spikes.last?.reading
  trusted = @spikes.tick(reading)

  // The stop goes first, so a reading that stops the controller can't also finish a stage, or make
  // a trial succeed.
  if @watchdog.tick(@progress.target(), reading, @pid.mode == :automatic) { @stop() }

  var wants_cooler = false
  if edit @trial is some(trial) and trial.status == :running {
    step = trial.tick(reading, previous, @progress.recipe.melt)
    take_trial_step(edit @pid, step, trusted)
  } else {
    @tick_batch(reading, trusted)
    wants_cooler = @cooler.tick(@progress, reading, trusted, @pid.output == @pid.tuning.high)
  }

  @switch_relays(wants_cooler)
}

// Fails any trial, abandons the batch, and takes the heater over.
fn Controller.stop(edit self) {
  proved require @spikes.last is not none

  if edit @trial is some(trial) { trial.abort(:stopped) }
  if @progress.stage == :cooling { @pid.clear_integral() }
  @pid.take_over_at_low()
  @progress = Progress(@progress.recipe)
  @is_stopped = true
}

fn take_trial_step(edit pid: Pid, step: Step, trusted: Celsius) {
  pid.tick_at(if step == :heat { pid.tuning.high } else { pid.tuning.low }, trusted)
  match step {
    :heat | :wait => {}
    :adopt(gains) => pid.set_gains(gains)
    :give_up => pid.take_over_at_low()
  }
}

// Counts the reading toward the stage, and then steers for the stage's target.
fn Controller.tick_batch(edit self, reading: Celsius, trusted: Celsius) {
  proved require @spikes.last is not none and not @is_on_trial()

  was_cooling = @progress.stage == :cooling
  if not @is_stopped { @progress.tick(reading) }

  // The heat that balanced the cooler would overshoot the holding temperature by over a degree.
  if was_cooling and @progress.stage != :cooling { @pid.clear_integral() }
  _ = @pid.tick(@progress.target(), trusted)
}

fn Controller.switch_relays(edit self, wants_cooler: Bool) -> Switches {
  heater = @heater.tick(@pid.output)
  edit interlock = @interlock else return Switches { heater, cooler: wants_cooler }
  may_cool = interlock.tick(heater, @heater.ticks_left)
  Switches { heater, cooler: wants_cooler and may_cool }
}

// Gives the operator the heater, from its next cycle. The stages and the cooler carry on, and so
// does a stop, but a trial fails.
pub fn Controller.take_over(edit self, output: Percent) fails OutsideLimits {
  claim succeeds == (@pid.tuning.low <= output <= @pid.tuning.high)
  claim if succeeds { @pid.is_taken_over(old @pid, output) } else { @pid == old @pid }
  claim @progress == old @progress and @heater == old @heater and @interlock == old @interlock
  claim @watchdog == old @watchdog and @is_stopped == old @is_stopped
  claim @spikes == old @spikes and @cooler == old @cooler
  claim @trial
    == if succeeds and old @trial is some(trial) { trial.aborted(:interrupted) } else { old @trial }

  @pid.take_over(output)
  if edit @trial is some(trial) { trial.abort(:interrupted) }
}

// Ends manual control, and any stop.
pub fn Controller.give_back(edit self) {
  claim @pid.is_given_back(old @pid)
  claim @progress == old @progress and @heater == old @heater and @interlock == old @interlock
  claim @watchdog == old @watchdog and @trial == old @trial and not @is_stopped
  claim @spikes == old @spikes and @cooler == old @cooler

  @is_stopped = false
  @pid.give_back()
}

// The rest of this file says what the calls above have to do.

internal spec fn Controller.is_on_trial(self) -> Bool {
  @trial is some(trial) and trial.status == :running
}

// It stops exactly when the watchdog says so, and no reading ends a stop.
spec fn Controller.follows_watchdog(self, before: Controller, reading: Celsius) -> Bool {
  target = @progress.recipe.aim(before.progress.stage)
  was_automatic = before.pid.mode == :automatic

  @watchdog.follows(before.watchdog, target, reading, was_automatic, @has_just_stopped(before))
    and (@is_stopped or not before.is_stopped)
}

// A trial's readings are its own, so the batch waits while the trial chooses the output.
spec fn Controller.follows_trial(self, before: Controller, reading: Celsius) -> Bool {
  was = before.trial else return false
  trial = @trial else return false
  (tuning, melt) = (before.pid.tuning, before.progress.recipe.melt)
  output = if trial.has_just_heated(was) { tuning.high } else { tuning.low }
  trusted = before.spikes.trusted(reading)
  ticked = before.pid.ticked_at(output, trusted)
  has_moved_on = if @is_stopped {
    trial == was.aborted(:stopped)
  } else {
    trial.follows(was, reading, before.spikes.last?.reading, melt)
  }

  has_waited = @progress == Progress(before.progress.recipe) and @cooler == before.cooler
  has_moved_on and has_waited and match trial.status {
    :succeeded => @pid == ticked.with_gains(@pid.tuning.gains())
    :failed(_) => @pid.follows(before.pid.taken_over_at_low(), melt, trusted)
    :running | :not_asked => @pid == ticked
  }
}

// The stages count the reading as it came, and the PID controller is shielded from a wild one. A
// stop abandons the batch, and takes the heater over.
spec fn Controller.follows_batch(self, before: Controller, reading: Celsius) -> Bool {
  has_moved_on = if @is_stopped {
    @progress == Progress(before.progress.recipe)
  } else {
    @progress.follows(before.progress, reading)
  }

  trusted = before.spikes.trusted(reading)
  taken = if @has_just_stopped(before) { before.pid.taken_over_at_low() } else { before.pid }
  cleared = if @ended_cooling(before) { taken.without_integral() } else { taken }

  has_moved_on
    and @pid.follows(cleared, @progress.recipe.aim(@progress.stage), trusted)
    and @cooler.follows(before.cooler, @progress, trusted)
    and @trial == before.trial
}

// The heater gets the output. The cooler is on whenever it's wanted, except where a shared circuit
// has no room for it.
spec fn Controller.follows_relays(
  self,
  before: Controller,
  reading: Celsius,
  switches: Switches,
) -> Bool {
  is_wanted = @cooler.is_wanted(@progress, reading, @pid.output == @pid.tuning.high)

  @heater.follows(before.heater, @pid.output, switches.heater)
    and if before.interlock is some(was) {
      @interlock is some(interlock)
        and interlock.follows(was, switches.heater)
        and switches.cooler == (is_wanted and was.has_room(switches.heater, @heater.ticks_left))
    } else {
      @interlock is none and switches.cooler == is_wanted
    }
}

// The gains change only as a trial succeeds, and the rest of the tuning never does.
spec fn Controller.has_kept_tuning(self, before: Controller) -> Bool {
  @pid.tuning == before.pid.tuning.with_gains(@pid.tuning.gains())
    and (@pid.tuning == before.pid.tuning
      or (before.is_on_trial() and @trial_status() == :succeeded))
}

// Whether the integral moved toward a limit that the output is at, other than by being cleared as
// cooling ended.
spec fn Controller.has_wound_up(self, before: Controller) -> Bool {
  change = @pid.integral_term() - before.pid.integral_term()

  (@pid.output == @pid.tuning.high and change > 0)
    or (@pid.output == @pid.tuning.low and change < 0 and not @ended_cooling(before))
}

spec fn Controller.ended_cooling(self, before: Controller) -> Bool {
  before.progress.stage == :cooling and @progress.stage != :cooling
}

spec fn Controller.has_just_stopped(self, before: Controller) -> Bool {
  @is_stopped and not before.is_stopped
}
