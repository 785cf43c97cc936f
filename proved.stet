// Laws about several calls, each written as a function that makes them. Users can't import these.
//
// Here they are in order, with the rules that they keep. The numbers are those in NOTES.md.
//
//   Law                    Rules   What it shows
//   run_relay_cycle        5       A relay's on-time matches the demand as its cycle starts.
//   run_cycle              1, 5    So does a controller's heater, which keeps to the limits.
//   hand_back              4       The output starts from the operator's, and doesn't jump.
//   run_until_stopped      8       The first full run of stuck readings is what stops it.
//   run_while_stopped      8       A stop lasts, with the cooler off and nothing ready.
//   run_trial              10, 11  A trial keeps to its limits, and only a success changes gains.
//   run_shared             12      On a shared circuit, the relays are always a pause apart.
//   run_side_by_side               Sharing a circuit changes only when the cooler runs.
//   run_past_wild_reading  13      A lone wild reading gives the same heat as a neighbour.
//   run_stage              6       A stage ends at its first full run of readings, and no sooner.
//   every_recipe_tempers           A recipe's targets are in order, and none loses the batch.
//   run_batch              6, 9    Ready chocolate was melted, cooled and held, and hasn't set.
//
// The rules about a single call are claimed beside its code. Pid claims rule 1, Pid.tick and
// Controller.tick claim rule 3, and `must not panic` in tempering.stet keeps rule 2. For rule 7,
// Controller.tick claims that it ends and never allocates. That its work is bounded is only tested.

must not panic

import ./baseline { Baseline, middle }
import ./circuit { SharedCircuit }
import ./controller { Controller }
import ./pid { Mode, OutsideLimits, Tuning }
import ./pulse { TrialTicks }
import ./relay { CycleTicks, Relay, is_within_a_tick }
import ./stages { Progress, Recipe, Stage }
import ./units { Celsius, Percent, Switches }
import ./watchdog { StopTicks }

// What may happen in a tick: perhaps the operator does something, and then a reading arrives.
pub data Event { operator: Action, reading: Celsius }
pub type Action = nothing | take_over(Percent) | give_back

fn apply(edit controller: Controller, event: Event) -> Switches {
  operate(edit controller, event.operator)
  controller.tick(event.reading)
}

fn operate(edit controller: Controller, action: Action) {
  match action {
    :nothing => {}
    :take_over(output) => controller.take_over(output) catch OutsideLimits(_) {}
    :give_back => controller.give_back()
  }
}

// ---- The heater's cycle ----

// Runs one whole cycle, with a new demand on every tick, and counts the ticks that the relay is on.
pub fn run_relay_cycle(edit relay: Relay, demands: [Percent]) -> Int {
  require relay.ticks_left == 0 and demands.size == relay.cycle_ticks
  claim is_within_a_tick(result, demands.size, demands[0])

  // The next cycle is ready to start, so the law holds of that one too.
  claim relay.ticks_left == 0 and relay.cycle_ticks == demands.size

  var on_ticks = 0
  for done, demand in demands {
    invariant if done == 0 {
      relay.ticks_left == 0 and on_ticks == 0
    } else {
      relay.ticks_left == demands.size - done
        and is_within_a_tick(on_ticks + relay.on_ticks_left, demands.size, demands[0])
    }

    if relay.tick(demand) { on_ticks += 1 }
  }

  on_ticks
}

// Runs one whole cycle. Returns the demand at its start, and the ticks that the heater was on.
pub fn run_cycle(edit controller: Controller, events: [Event]) -> (Percent, Int) {
  require controller.heater.ticks_left == 0 and events.size == controller.heater.cycle_ticks
  claim is_within_a_tick(result.1, events.size, result.0)

  // So the heater itself keeps to the limits, as nearly as whole ticks can.
  claim (result.1 - 1) * 10_000 < (old controller.pid.tuning).high.units * events.size
  claim (result.1 + 1) * 10_000 > (old controller.pid.tuning).low.units * events.size

  // The demand is the real one: if the operator sets it as the cycle starts, it's theirs.
  claim if events[0].operator is :take_over(output) {
    if controller.pid.tuning.low <= output <= controller.pid.tuning.high { result.0 == output }
  }

  // The next cycle is ready to start, so the law holds of that one too.
  claim controller.heater.ticks_left == 0 and controller.heater.cycle_ticks == events.size

  var on_ticks = if apply(edit controller, events[0]).heater { 1 } else { 0 }
  demand = controller.pid.output
  for at in 1..events.size {
    invariant controller.heater.ticks_left == events.size - at
    invariant is_within_a_tick(on_ticks + controller.heater.on_ticks_left, events.size, demand)

    if apply(edit controller, events[at]).heater { on_ticks += 1 }
  }

  (demand, on_ticks)
}

// ---- Handing back ----

// The operator holds an output through any readings, and gives control back. Returns the outputs of
// the next two ticks.
pub fn hand_back(
  edit controller: Controller,
  output: Percent,
  by_hand: [Celsius],
  after: (Celsius, Celsius),
) -> (Percent, Percent) {
  spec tuning = old controller.pid.tuning

  claim succeeds == (tuning.low <= output <= tuning.high)
  claim if succeeds {
    result.0 == output and -tuning.handover_step <= result.1 - output <= tuning.handover_step
  }

  controller.take_over(output)
  for reading in by_hand {
    invariant controller.pid.mode == :manual and controller.pid.output == output
    invariant controller.pid.tuning == tuning

    _ = controller.tick(reading)
  }

  controller.give_back()
  _ = controller.tick(after.0)
  first = controller.pid.output
  _ = controller.tick(after.1)
  (first, controller.pid.output)
}

// ---- Stops ----

// A reading, the one before it, and what the controller was doing as it arrived.
pub data Arrival { reading: Celsius, previous: Celsius?, stage: Stage, mode: Mode }

// Runs a controller until it stops, with any meddling by the operator. Returns what each tick saw.
pub fn run_until_stopped(edit controller: Controller, events: [Event]) -> List<Arrival> {
  require not controller.is_stopped and controller.watchdog.ticks_stuck == 0

  spec recipe = old controller.progress.recipe
  spec needed = old controller.watchdog.stop_ticks

  // It stops only after a full run of stuck readings, and does so at the first one.
  claim controller.is_stopped == has_stuck(recipe, result, needed, result.size)
  claim every end in 0..result.size { not has_stuck(recipe, result, needed, end) }
  claim controller.is_stopped or result.size == events.size

  // The output is then at its lower limit. This law applies again once control is given back.
  claim if controller.is_stopped {
    controller.pid.output == controller.pid.tuning.low and controller.watchdog.ticks_stuck == 0
  }

  var arrivals = List<Arrival>(), previous = controller.watchdog.last_reading
  for done, event in events {
    invariant arrivals.size == done and not controller.is_stopped
    invariant controller.progress.recipe == recipe and controller.watchdog.stop_ticks == needed
    invariant controller.watchdog.last_reading == previous
    invariant every i in done - controller.watchdog.ticks_stuck..done {
      seems_stuck(recipe, arrivals[i])
    }

    invariant controller.watchdog.ticks_stuck == done
      or not seems_stuck(recipe, arrivals[done - controller.watchdog.ticks_stuck - 1])

    // No run has been completed yet.
    invariant every end in 0..=done { not has_stuck(recipe, arrivals, needed, end) }

    operate(edit controller, event.operator)
    (stage, mode) = (controller.progress.stage, controller.pid.mode)
    arrivals.push(Arrival { reading: event.reading, previous, stage, mode })
    previous = event.reading
    _ = controller.tick(event.reading)
    if controller.is_stopped { return arrivals }
  }

  arrivals
}

// Whether the readings just before `end` make a full run toward a stop.
spec fn has_stuck(recipe: Recipe, arrivals: [Arrival], needed: Int, end: Int) -> Bool {
  0 <= needed <= end <= arrivals.size
    and every i in end - needed..end { seems_stuck(recipe, arrivals[i]) }
}

spec fn seems_stuck(recipe: Recipe, arrival: Arrival) -> Bool {
  arrival.reading < recipe.aim(arrival.stage)
    and arrival.reading <= (arrival.previous else arrival.reading)
    and arrival.mode == :automatic
}

// Runs a stopped controller through any readings, with an operator who doesn't give control back.
// Returns whether the cooler ever ran, or the chocolate was ever called ready.
pub fn run_while_stopped(edit controller: Controller, events: [Event]) -> Bool {
  require controller.is_stopped and events.all(event => event.operator != :give_back)

  claim controller.is_stopped and not result

  // Only the operator moves the output.
  claim controller.pid.output == old controller.pid.output
    or any event in events { event.operator == :take_over(controller.pid.output) }

  var has_carried_on = false
  for event in events {
    switches = apply(edit controller, event)
    if switches.cooler or controller.progress.is_ready() { has_carried_on = true }
  }

  has_carried_on
}

// ---- Trials ----

// A trial's readings, those on which the output was above its lower limit, and any use of the
// cooler.
pub data TrialLog { readings: Int, ticks_heated: Int, has_cooled: Bool }

// Asks for a trial, and runs it until it's over, with any meddling by the operator.
pub fn run_trial(
  edit controller: Controller,
  time_limit: TrialTicks,
  heat_limit: TrialTicks,
  events: [Event],
) -> TrialLog {
  spec tuning = old controller.pid.tuning
  spec recipe = old controller.progress.recipe

  // It ends within its time limit, and keeps to its heat limit.
  claim if succeeds {
    result.readings <= time_limit and result.ticks_heated <= heat_limit
  }

  claim if succeeds and controller.is_on_trial() { result.readings == events.size < time_limit }

  // The cooler stays off, and no reading counts toward a stage.
  claim if succeeds {
    not result.has_cooled and controller.progress == Progress(recipe)
  }

  // Only a success changes the gains, and nothing changes the rest of the tuning.
  claim controller.pid.tuning == tuning or controller.trial_status() == :succeeded
  claim controller.pid.tuning == tuning.with_gains(controller.pid.tuning.gains())

  // A success takes a rise of a degree, and leaves control automatic, with nothing in the integral.
  claim if succeeds and controller.trial_status() == :succeeded {
    is_any_reading_a_degree_up(events, result.readings)
      and controller.pid.mode == :automatic
      and controller.pid == controller.pid.without_integral()
  }

  // A lower limit above 0% warms the vat too, so the gains then come only from a pulse that lasted
  // until the readings had clearly risen.
  claim if succeeds and tuning.low > 0 and controller.trial_status() == :succeeded {
    is_clear_rise(events, result.ticks_heated)
  }

  // A failure leaves the operator in control, and the heater isn't left on for them.
  claim if succeeds and controller.trial_status() is :failed(reason) {
    controller.pid.mode == :manual
      and controller.is_stopped == (reason == :stopped)
      and (controller.pid.output == tuning.low or reason == :interrupted)
  }

  controller.start_trial(time_limit, heat_limit)
  var readings = 0, ticks_heated = 0, has_cooled = false
  for done, event in events {
    invariant readings == done and not has_cooled
    invariant controller.pid.tuning == tuning and controller.progress.recipe == recipe
    invariant controller.trial is some(trial)
      and trial.status == :running
      and trial.time_limit == time_limit
      and trial.pulse.heat_limit == heat_limit
      and trial.pulse.readings == done
      and ticks_heated == trial.pulse.ticks_heated
      and trial.pulse.baseline == baseline_so_far(events, done)
      and trial.pulse.last_rise
        == (if done < 3 { 0 } else { events[done - 1].reading.units - baseline_of(events).units })
      and (not trial.pulse.has_risen() or is_any_reading_a_degree_up(events, done))
      and trial.has_other_heat == (tuning.low > 0)

    invariant if tuning.low > 0 and controller.trial is some(trial) {
      if trial.pulse.has_risen() {
        is_clear_rise(events, ticks_heated)
      } else {
        ticks_heated == done
      }
    }

    operate(edit controller, event.operator)
    if controller.trial_status() != :running { break }

    if controller.tick(event.reading).cooler { has_cooled = true }
    readings += 1
    if controller.pid.output > controller.pid.tuning.low { ticks_heated += 1 }
    if controller.trial_status() != :running { break }
  }

  TrialLog { readings, ticks_heated, has_cooled }
}

// Whether a reading before `end` is a degree or more above the baseline.
spec fn is_any_reading_a_degree_up(events: [Event], end: Int) -> Bool {
  3 <= end <= events.size and any at in 0..end { events[at].reading >= baseline_of(events) + 1 }
}

// Whether this reading and the one before it are both a degree or more above the baseline. That's
// what Pulse.has_risen waits for.
spec fn is_clear_rise(events: [Event], at: Int) -> Bool {
  2 <= at < events.size
    and min(events[at - 1].reading, events[at].reading) >= baseline_of(events) + 1
}

spec fn baseline_of(events: [Event]) -> Celsius {
  require events.size >= 3

  middle(events[0].reading, events[1].reading, events[2].reading)
}

// What a pulse knows of its baseline after this many readings.
spec fn baseline_so_far(events: [Event], done: Int) -> Baseline {
  require 0 <= done <= events.size

  match done {
    0 => :no_readings
    1 => :one_reading(events[0].reading)
    2 => :two_readings(events[0].reading, events[1].reading)
    else => :known(baseline_of(events))
  }
}

// ---- A shared circuit ----

// Everything else that a program can choose before the first reading.
pub data Settings {
  recipe: Recipe,
  tuning: Tuning,
  cycle_ticks: CycleTicks,
  stop_ticks: StopTicks,
  trial_limits: (TrialTicks, TrialTicks)?,
}

fn start(settings: Settings, circuit: SharedCircuit?) -> Controller {
  require circuit is not some(shared) or shared.pause_ticks < settings.cycle_ticks

  Settings { recipe, tuning, cycle_ticks, stop_ticks, trial_limits } = settings
  var controller = Controller(recipe, tuning, cycle_ticks, stop_ticks, circuit)
  if trial_limits is some((time_limit, heat_limit)) {
    controller.start_trial(time_limit, heat_limit) catch _ {}
  }

  controller
}

// Runs a new controller on a shared circuit through any readings, with any meddling by the
// operator. Returns each tick's switches.
pub fn run_shared(settings: Settings, circuit: SharedCircuit, events: [Event]) -> List<Switches> {
  require circuit.pause_ticks < settings.cycle_ticks

  spec pause = circuit.pause_ticks

  claim result.size == events.size

  // The breaker never trips: the relays are never on together, or within a pause of each other.
  claim every switches in result { not (switches.heater and switches.cooler) }
  claim are_apart(result, pause)

  var controller = start(settings, circuit), log = List<Switches>()
  for done, event in events {
    invariant log.size == done and are_apart(log, pause)

    // The cooler's wait lasts for a pause after all the heat so far.
    invariant controller.interlock is some(interlock)
      and interlock.pause_ticks == pause
      and every at in 0..done {
        if log[at].heater { at + pause < done + interlock.ticks_to_wait }
      }

    // Once the cooler has run, there's no heat until a cycle that starts over a pause later.
    invariant every at in 0..done {
      if log[at].cooler and at + pause >= done {
        controller.heater.on_ticks_left == 0 and at + pause < done + controller.heater.ticks_left
      }
    }

    log.push(apply(edit controller, event))
  }

  log
}

// Whether every tick of the heater's is more than a pause from every tick of the cooler's.
spec fn are_apart(log: [Switches], pause: Int) -> Bool {
  every heated in 0..log.size {
    every cooled in 0..log.size {
      if log[heated].heater and log[cooled].cooler {
        heated + pause < cooled or cooled + pause < heated
      }
    }
  }
}

// Gives the same events to a new controller on a shared circuit, and to one that isn't. Returns
// whether they always agreed, except that the first may have left the cooler off while cooling.
pub fn run_side_by_side(settings: Settings, circuit: SharedCircuit, events: [Event]) -> Bool {
  require circuit.pause_ticks < settings.cycle_ticks

  claim result

  var shared = start(settings, circuit), separate = start(settings, none)
  for event in events {
    invariant are_same_but_for_interlock(shared, separate) and separate.interlock is none

    (ours, theirs) = (apply(edit shared, event), apply(edit separate, event))
    if not are_same_but_for_interlock(shared, separate) or ours.heater != theirs.heater {
      return false
    }

    if ours.cooler and not theirs.cooler { return false }

    // Alone, the cooler runs only while cooling, and rests only below the cooling temperature.
    is_cooling = separate.progress.stage == :cooling
    may_rest = is_cooling and event.reading < separate.progress.recipe.cool
    if theirs.cooler != is_cooling and not may_rest { return false }
  }

  true
}

// Whether everything is the same that doesn't come from sharing a circuit.
fn are_same_but_for_interlock(one: Controller, other: Controller) -> Bool {
  one.progress == other.progress
    and one.pid == other.pid
    and one.heater == other.heater
    and one.watchdog == other.watchdog
    and one.spikes == other.spikes
    and one.cooler == other.cooler
    and one.trial == other.trial
    and one.is_stopped == other.is_stopped
}

// ---- Wild readings ----

// Runs a controller through events whose reading at `at` is wild, beside a twin that has one of its
// neighbours there. Returns whether they always gave the same heat. The stages and the stop count
// every reading, so the comparison ends if those part the two. A trial would just fail.
pub fn run_past_wild_reading(controller: Controller, events: [Event], at: Int) -> Bool {
  proved require 2 <= at < events.size - 1 and is_lone_and_wild(events, at)
  proved require not controller.is_on_trial()

  claim result

  (before, wild, after) = (events[at - 1].reading, events[at].reading, events[at + 1].reading)

  // The twin has the earlier neighbour, unless the later one begins a change the same way.
  is_change = not are_close(before, after) and (wild > before) == (after > before)
  neighbour = if is_change { after } else { before }

  var misled = copy controller, twin = copy controller
  for done, event in events {
    // The two differ only in what they've counted, and in the last reading that they had.
    invariant have_same_heating_state(misled, twin)

    // The wild reading finds the one before it trusted, and leaves it so.
    invariant if done > 0 { misled.spikes.last?.reading == events[done - 1].reading }
    invariant if at <= done <= at + 1 { misled.spikes.last?.trusted == before }

    operate(edit misled, event.operator)
    operate(edit twin, event.operator)
    readings = (event.reading, if done == at { neighbour } else { event.reading })
    (ours, theirs) = tick_both(edit misled, edit twin, readings)
    if not have_same_stage_and_stop(misled, twin) { break }
    if misled.pid.output != twin.pid.output or ours.heater != theirs.heater { return false }
  }

  true
}

// Two controllers that trust the same temperature give the same heat.
fn tick_both(
  edit one: Controller,
  edit other: Controller,
  readings: (Celsius, Celsius),
) -> (Switches, Switches) {
  proved require have_same_heating_state(one, other)
  proved require one.spikes.trusted(readings.0) == other.spikes.trusted(readings.1)

  claim one.spikes == (old one.spikes).after(readings.0)
  claim other.spikes == (old other.spikes).after(readings.1)
  claim if have_same_stage_and_stop(one, other) {
    have_same_heating_state(one, other) and result.0.heater == result.1.heater
  }

  (one.tick(readings.0), other.tick(readings.1))
}

// Whether the same trusted temperature would get the same heat from each. They may still differ in
// their last readings, and in what they've counted toward a stage or a stop.
spec fn have_same_heating_state(one: Controller, other: Controller) -> Bool {
  have_same_stage_and_stop(one, other)
    and one.progress.recipe == other.progress.recipe
    and one.pid == other.pid
    and one.heater == other.heater
    and not one.is_on_trial()
    and not other.is_on_trial()
}

// Whether this reading is over 2 C above or below both its neighbours, and the two before it agree.
spec fn is_lone_and_wild(events: [Event], at: Int) -> Bool {
  require 2 <= at < events.size - 1

  (before, after) = (events[at - 1].reading, events[at + 1].reading)
  are_close(events[at - 2].reading, before)
    and not (min(before, after) - 2 <= events[at].reading <= max(before, after) + 2)
}

fn are_close(one: Celsius, other: Celsius) -> Bool {
  -2000 <= i128(one.units) - other.units <= 2000
}

fn have_same_stage_and_stop(one: Controller, other: Controller) -> Bool {
  one.progress.stage == other.progress.stage and one.is_stopped == other.is_stopped
}

// ---- The stages ----

// The kinds of run that can end a stage.
type Run = on_target | too_warm | too_cold

// Feeds a new stage its readings until it ends. Returns how many that took, or none if it goes on.
pub fn run_stage(edit progress: Progress, readings: [Celsius]) -> Int? {
  proved require progress.is_fresh()

  spec recipe = old progress.recipe
  spec stage = old progress.stage

  claim (result is none) == (progress.stage == stage)

  // It ends only after a full run of readings that count toward its end.
  claim if result is some(used) {
    any run: Run { has_run(recipe, stage, run, readings, used) }
  }

  // And it does end at the first such run, whatever came before.
  claim every run: Run {
    every end in 0..=readings.size {
      if has_run(recipe, stage, run, readings, end) { result is some(used) and used <= end }
    }
  }

  first_stage = progress.stage
  for done, reading in readings {
    invariant progress.stage == stage and progress.recipe == recipe
    invariant every run: Run {
      if ends(stage, run) {
        is_latest_run(recipe, stage, run, readings, done, run_length(progress, run))
      }
    }

    // No run has been completed yet.
    invariant every run: Run {
      every end in 0..=done { not has_run(recipe, stage, run, readings, end) }
    }

    progress.tick(reading)
    if progress.stage != first_stage { return done + 1 }
  }

  none
}

// Whether the readings just before `end` make a full run, of a kind that ends this stage.
spec fn has_run(recipe: Recipe, stage: Stage, run: Run, readings: [Celsius], end: Int) -> Bool {
  needed = if run == :too_warm { recipe.spoil_ticks } else { recipe.dwell_ticks }
  ends(stage, run)
    and needed <= end <= readings.size
    and every i in end - needed..end { belongs(recipe, stage, run, readings[i]) }
}

spec fn ends(stage: Stage, run: Run) -> Bool {
  match run {
    :on_target => stage != :holding
    :too_warm => stage == :holding
    :too_cold => stage != :melting
  }
}

spec fn belongs(recipe: Recipe, stage: Stage, run: Run, reading: Celsius) -> Bool {
  match run {
    :on_target => recipe.is_on_target(stage, reading)
    :too_warm => reading > recipe.spoils_above
    :too_cold => recipe.is_too_cold(reading)
  }
}

// Whether exactly this many readings in a row, just before `end`, belong to the run.
spec fn is_latest_run(
  recipe: Recipe,
  stage: Stage,
  run: Run,
  readings: [Celsius],
  end: Int,
  length: Int,
) -> Bool {
  0 <= length <= end <= readings.size
    and every i in end - length..end { belongs(recipe, stage, run, readings[i]) }
    and (length == end or not belongs(recipe, stage, run, readings[end - length - 1]))
}

spec fn run_length(progress: Progress, run: Run) -> Int {
  match run {
    :on_target => progress.ticks_on_target
    :too_warm => progress.ticks_too_warm
    :too_cold => progress.ticks_too_cold
  }
}

// No recipe can put the temperatures out of order, or call chocolate spoiled or set while it's on
// target.
pub proof fn every_recipe_tempers(recipe: Recipe, reading: Celsius) {
  claim recipe.aim(:cooling) < recipe.aim(:holding) < recipe.aim(:melting)
  claim if recipe.is_on_target(:holding, reading) {
    reading <= recipe.spoils_above and not recipe.is_too_cold(reading)
  }

  claim if recipe.is_on_target(:cooling, reading) { not recipe.is_too_cold(reading) }
}

// ---- A whole batch ----

// How many ticks had passed when each of these last happened, or 0 if it never did.
pub data BatchLog {
  melted_at: Int,          // Melting ended.
  cooled_at: Int,          // Cooling ended.
  last_uncounted_at: Int,  // A stop or a trial kept a reading from counting toward a stage.
}

// Runs a new controller through any readings, with any meddling by the operator.
pub fn run_batch(edit controller: Controller, events: [Event]) -> BatchLog {
  require controller.progress == Progress(controller.progress.recipe)

  spec recipe = old controller.progress.recipe

  // The cooler never runs on chocolate that hasn't been melted.
  claim if controller.progress.stage != :melting {
    has_dwelt(recipe, :melting, events, result.melted_at)
  }

  // Chocolate is never called ready unless it was melted, then cooled, and has just been held, each
  // for its full time.
  claim if controller.progress.is_ready() {
    has_dwelt(recipe, :cooling, events, result.cooled_at)
      and has_dwelt(recipe, :holding, events, events.size)
      and result.melted_at + recipe.dwell_ticks
        <= result.cooled_at
        <= events.size - recipe.dwell_ticks
  }

  // Nor if it has been overheated since it cooled.
  claim if controller.progress.is_ready() {
    not has_spoiled(recipe, events, result.cooled_at, events.size)
  }

  // Nor if it has been too cold for a whole dwell since it melted.
  claim if controller.progress.is_ready() {
    not has_set(recipe, events, result.melted_at, events.size)
  }

  // Nothing from before a stop, or during one or a trial, counts toward melting.
  claim if controller.progress.stage != :melting {
    result.last_uncounted_at + recipe.dwell_ticks <= result.melted_at
  }

  // And readings that keep to the recipe do make it ready, whatever the operator does, unless they
  // stop the controller or a trial takes them.
  claim if is_by_the_book(recipe, events) and result.last_uncounted_at == 0 {
    controller.progress.is_ready()
  }

  var melted_at = 0, cooled_at = 0, last_uncounted_at = 0
  for done, event in events {
    invariant controller.progress.recipe == recipe
    invariant if is_by_the_book(recipe, events) and last_uncounted_at == 0 {
      (stage, began) = scheduled_stage(recipe, done)
      controller.progress.stage == stage
        and controller.progress.ticks_on_target == min(done - began, recipe.dwell_ticks)
    }

    invariant controller.progress.ticks_on_target
      <= done - match controller.progress.stage {
        :melting => last_uncounted_at
        :cooling => melted_at
        :holding => cooled_at
      }

    invariant every i in done - controller.progress.ticks_on_target..done {
      recipe.is_on_target(controller.progress.stage, events[i].reading)
    }

    // Each stage that's over had its full run.
    invariant if controller.progress.stage != :melting {
      has_dwelt(recipe, :melting, events, melted_at)
        and last_uncounted_at + recipe.dwell_ticks <= melted_at
        and not has_set(recipe, events, melted_at, done)
    }

    invariant if controller.progress.stage == :holding {
      has_dwelt(recipe, :cooling, events, cooled_at)
        and melted_at + recipe.dwell_ticks <= cooled_at
        and not has_spoiled(recipe, events, cooled_at, done)
    }

    invariant if controller.progress.stage == :holding {
      warm_from = done - controller.progress.ticks_too_warm
      warm_from == cooled_at
        or (warm_from > cooled_at and events[warm_from - 1].reading <= recipe.spoils_above)
    }

    invariant if controller.progress.stage != :melting {
      cold_from = done - controller.progress.ticks_too_cold
      cold_from == melted_at
        or (cold_from > melted_at and not recipe.is_too_cold(events[cold_from - 1].reading))
    }

    before = controller.progress.stage
    operate(edit controller, event.operator)
    was_on_trial = controller.trial_status() == :running
    _ = controller.tick(event.reading)
    if controller.is_stopped or was_on_trial {
      last_uncounted_at = done + 1
    } else if controller.progress.stage != before {
      if before == :melting { melted_at = done + 1 }
      if before == :cooling { cooled_at = done + 1 }
    }
  }

  BatchLog { melted_at, cooled_at, last_uncounted_at }
}

// Whether the readings give each stage its full run in turn, and then stay on target.
spec fn is_by_the_book(recipe: Recipe, events: [Event]) -> Bool {
  events.size >= 3 * recipe.dwell_ticks and every at, event in events {
    recipe.is_on_target(scheduled_stage(recipe, at).0, event.reading)
  }
}

// The stage after this many ticks if no reading is off target, and when it began.
spec fn scheduled_stage(recipe: Recipe, ticks: Int) -> (Stage, Int) {
  if ticks < recipe.dwell_ticks { return (:melting, 0) }
  if ticks < 2 * recipe.dwell_ticks { return (:cooling, recipe.dwell_ticks) }
  (:holding, 2 * recipe.dwell_ticks)
}

// Whether the readings just before `end` make a full run at the stage's target.
spec fn has_dwelt(recipe: Recipe, stage: Stage, events: [Event], end: Int) -> Bool {
  recipe.dwell_ticks <= end <= events.size
    and every i in end - recipe.dwell_ticks..end { recipe.is_on_target(stage, events[i].reading) }
}

// Whether the readings between these two times include a full run that's too warm.
spec fn has_spoiled(recipe: Recipe, events: [Event], from: Int, to: Int) -> Bool {
  0 <= from and to <= events.size and any end in from + recipe.spoil_ticks..=to {
    every i in end - recipe.spoil_ticks..end { events[i].reading > recipe.spoils_above }
  }
}

// Whether the readings between these two times include a full run that's too cold.
spec fn has_set(recipe: Recipe, events: [Event], from: Int, to: Int) -> Bool {
  0 <= from and to <= events.size and any end in from + recipe.dwell_ticks..=to {
    every i in end - recipe.dwell_ticks..end { recipe.is_too_cold(events[i].reading) }
  }
}
