# tempering
Chocolate sets glossy, and snaps when it's broken, only if its cocoa butter forms the right kind of
crystal. Otherwise it sets dull, soft and streaked. Tempering gets those crystals in three stages.
Melting clears away the old crystals, cooling starts new ones, and holding the chocolate a little
warmer melts all but the right kind, and keeps it ready to use.

This Stet package takes a vat through those stages, even though its thermometer reports late. Your
program gives the controller a reading on each *tick*, which is usually once a second. The
controller answers with the settings of two relays, one for the heater and one for the cooling
jacket. It's a proportional-integral-derivative (PID) controller in fixed-point integers, and its
*output* is the heater's share of each short *cycle* of ticks. The package comes with a simulated
vat, and has only been tried on simulated ones.

## Running a batch
Add the package to your program with `stet add PATH_TO_THIS_FOLDER kitchen/tempering`.

The controller's *gains* say how strongly it reacts, and they have to suit the vat. The default
gains suit the default simulated vat, and most others need a *trial* first, in which the controller
heats the vat briefly to find its own. Put this in src/main.stet, and run it with
`stet run src/main.stet`:

```stet
import kitchen/tempering { Controller, Vat }

fn main() {
  var controller = Controller(), vat = Vat()

  // The vat has to be at rest. Once the trial succeeds, the batch begins by itself.
  controller.start_trial()

  for second in 1..=7200 {
    // With a real vat, read its thermometer and set its relays here, once a second.
    switches = controller.tick(vat.reading())
    vat.tick(switches)  // switches.heater and switches.cooler

    if controller.trial_status() is :failed(reason) {
      Console.print("the trial failed: {reason}")
      return
    }

    if controller.is_stopped {
      Console.print("stopped: check the thermometer")
      return
    }

    if controller.progress.is_ready() {
      Console.print("ready after {second / 60} minutes, at {vat.chocolate()} C")
      return
    }
  }

  Console.print("not ready after two hours")
}
```

It prints:

```text
ready after 34 minutes, at 31.726 C
```

With a real vat, keep calling `tick` and setting the relays for as long as the vat is on, even after
the chocolate is ready or the controller has stopped.

The demo in this folder charts a whole batch, in which an operator steps in:

    stet build demo/main.stet -o tmp/demo && tmp/demo

### The stages
The controller melts at 45 °C, cools to 27 °C and holds at 31.5 °C. Melting and cooling each end
after a *dwell*, which is 120 readings in a row within 0.5 °C of the target. The same run while
holding makes the chocolate *ready*. The cooler is on while cooling, unless it rests for a capped
heater or shares a circuit, as described below.

While holding, 10 readings in a row above 34 °C start the batch again. So do 120 in a row below
24.5 °C, while cooling or holding, since the chocolate has set. That's a dwell's worth, more than
`cold_margin` (2 °C) below the lowest reading that cooling accepts. Both rules apply whoever has the
heater, and an operator keeps it.

Those numbers are for dark chocolate, and a `Recipe` sets all of them. For milk chocolate, pass
`Recipe { melt: 45, cool: 26, hold: 29.5, spoils_above: 32 }`.

### A good batch
This page calls a batch *good* if it's ready within 7,200 ticks, counting any trial, and then stays
within 1 °C of the holding temperature for 1,800 more, without ever passing 50 °C, stopping or
restarting. That goes by the chocolate's true temperature, and not by the thermometer. Of 1,000
varied vats, 998 make a good batch after a trial, and only 425 do without one.

### The calls
| Call | What it does |
|-|-|
| `Controller(recipe, tuning, cycle_ticks, stop_ticks, shared_circuit)` | Each is optional. The defaults are dark chocolate, gains for the simulated vat, a cycle of 10 ticks, a stop after 300 stuck readings, and no shared circuit. |
| `tick(reading)` | Takes any reading in °C, and returns both relays' settings. Keep calling it under manual control. |
| `take_over(percent)` | Holds the heater's share at that setting, from the next cycle. It fails if that's outside the limits. |
| `give_back()` | Returns to automatic, and ends any stop. The output starts at the operator's, and moves by at most `handover_step` (5%) a tick until it meets the controller's. |
| `progress.stage`, `progress.is_ready()`, `pid.output`, `pid.mode` | Say how the batch is going. |
| `is_stopped` | Says whether the controller has stopped because the thermometer seems stuck. |
| `start_trial(time_limit, heat_limit)` | Has the controller find its own gains before melting. Each limit is optional, and 1 or more. |
| `trial_status()` | Returns `not_asked`, `running`, `succeeded` or `failed(reason)`. |
| `pid.tuning` | Has the gains in use, and can be given to a later controller. |

A `Percent` is from 0 to 100, and `Percent(n)` panics on anything else, before `take_over` can
refuse it. So check an operator's number with `Percent.of(n)`, which returns none if it's out of
range.

Temperatures, percents and gains are written as decimals and stored as integers, so a sensor's
thousandths of a degree are `Celsius.units(n)`. Gains and times count ticks, and the defaults assume
one a second. A `Tuning` holds the gains, and the output's lower and upper limits. The parts `Pid`,
`Relay`, `Progress` and `Watchdog` also work alone.

## Learning a vat's gains
Ask for a trial before the first reading. `start_trial` fails, and changes nothing, if a trial was
already asked for, after any reading, once the operator has taken over, or if the output's two
limits are equal.

**The vat has to be at rest when the trial begins:** not still warming or cooling from earlier use,
and with its thermometer settled. Readings can't show that, so otherwise a trial may succeed with
the wrong gains.

A vat needs only one trial, since later batches can use the same gains. This one has a slow
thermometer:

```stet
import kitchen/tempering { Controller, Vat, VatSetup }

fn main() {
  slow = VatSetup { probe_lag_ticks: 60, delay_ticks: 63 }
  var controller = Controller(), vat = Vat(slow)
  controller.start_trial()

  // The trial comes first, and then the batch melts as usual.
  for _ in 0..7200 { vat.tick(controller.tick(vat.reading())) }
  if controller.trial_status() is :failed(reason) {
    Console.print("the trial failed: {reason}")
    return
  }

  learned = controller.pid.tuning
  Console.print("gains: {learned.proportional}, {learned.integral}, {learned.derivative}")

  // A later batch needs no trial. Another program can pass those numbers in a Tuning.
  var next = Controller(tuning: learned), next_vat = Vat(slow)
  for _ in 0..7200 { next_vat.tick(next.tick(next_vat.reading())) }
  Console.print("the next batch is ready: {next.progress.is_ready()}")
}
```

It prints:

```text
gains: 15.895606, 0.022231, 1136.535838
the next batch is ready: true
```

### How a trial measures
The output is at its upper limit until two readings in a row are 1 °C above the
start, and then at its lower limit until the readings level off. That shows how much heat a degree
takes, and how late it shows, and the gains come from those. It takes about 4 minutes in the default
vat, and 7 in the example's. Meanwhile the stage is melting, the cooler is off, and readings count
toward a stop but not toward a stage. After a success, control is automatic, with the new gains.
The start is the median of the first three readings, so any one of those can be a little off.

The heat limit (300) is the most ticks that the output spends above its lower limit. The heater
still finishes its cycle, so it can be on for up to a cycle longer.

### How a trial fails
| It fails as | When |
|-|-|
| `stopped` | A reading stops the controller. |
| `too_warm` | The first reading is less than 15 °C below the melting temperature, or any is at or above it. |
| `unsteady` | A reading is more than 2 °C from the one before. |
| `out_of_heat` | The lower limit is above 0%, and the trial would go on heating, but has used up its heat limit. |
| `out_of_time` | The last reading that the time limit (1,800) allows brings no success. |
| `interrupted` | The operator takes over. |

The first that applies is the reason, and the first three also beat a success. A failure keeps the
old gains, and leaves the operator in control, at the lower limit or at the setting that interrupted
it. `give_back()` then goes on with the old gains.

**If it runs out of heat,** let the vat come to rest, and try a new controller with a larger heat
limit or a lower limit of 0%. A lower limit above 0% warms the vat too, and readings can't say whose
heat they show. At 0%, a trial that has used up its heat just waits for the rise.

## Taking over by hand
An operator can set the heater's share with `take_over`, while the stages and the cooler carry on.
After `give_back`, the output starts from that setting, and follows a *ramp* to the controller's own
output, by at most the tuning's `handover_step` a tick.

The heater takes a new share only once a cycle, so it gets a cycle's worth of steps at once. That's
up to 50% by default, and the whole ramp with a cycle of 20 ticks. A smaller step is smoother, but
can overheat the chocolate (see Limits).

## Capping the heater
To cap the heater, pass a tuning such as `Tuning { high: 80 }`. In the default vat, every whole
upper limit from 30% to 100% makes a good batch. For a cap in any other vat, run a trial.

A capped heater may be too weak to hold the vat against the cooler. So the cooler starts to *rest*
once the vat has stayed below the cooling temperature for a dwell, or for half of `stop_ticks` if
that's less. It also starts once the vat is over halfway through the cold margin, which by default
is below 25.5 °C. Until the stage ends, it's then off for each reading below the cooling temperature
with the output at its upper limit, so its relay can switch often.

## Sharing one circuit
While cooling, the heater and the cooler are sometimes on together. If that would trip a breaker,
say that they share a circuit, with `Controller(shared_circuit: SharedCircuit { pause_ticks: 2 })`.

They're then never on in the same tick, and after a tick with either one on, the other stays off for
at least the pause. The pause is 0 or more, and shorter than a cycle. Any other panics. A new
controller takes both relays to have let go, so nothing waits on its first tick.

The heater keeps its whole share, and the cooler gives way. It waits for a pause after the heater,
and goes off for the last pause of every cycle, in case the next one starts with heat. So with a
pause above 0, the cooler's relay switches every cycle. With a pause of 2, while cooling:

    heater at 0%    cccccccc..cccccccc..    c is the cooler, and # is the heater
    heater at 30%   ###..ccc..###..ccc..
    heater at 60%   ######....######....

With no trial, the default batch is ready on tick 1,795 with no shared circuit, 1,799 with a pause
of 0, 1,902 with a pause of 2, and 3,029 with a pause of 9. Each of those is good. Run a trial for
any other vat, and keep the lower limit at 0% if you can (see Limits).

## When the thermometer is wrong
### Wild readings
A lone reading that's more than 2 °C above or below both its neighbours doesn't move the heater. The
controller steers by the last temperature that it trusted, until the next reading bears the jump
out. So a change that lasts is acted on by its second reading.

The stages, the stop and a trial's failures count every reading as it came. So a wild one restarts a
dwell or the wait to be ready, and fails a trial. If it completes a run that's too warm or too cold,
as it can alone with a `spoil_ticks` of 1, the batch is melted again.

### A stuck thermometer
The controller *stops* if it keeps asking for heat and the readings never rise. A reading counts
toward a stop if it's below the target, is no higher than the reading before it, and arrives while
control is fully automatic: not manual, and not ramping back. The very first reading can count. One
that doesn't count restarts the run, but a change of stage doesn't. The 300th in a row
(`stop_ticks`, 1 or more) stops the controller on that tick.

A stop is as if the operator had taken over at the lower limit, so the heater finishes the cycle
that it's in. The batch goes back to the start of melting, the cooler goes off, and nothing is
ready. Until `give_back()`, no reading counts toward a stage, and the operator may set the heater.

## Limits
**A real vat still needs its own thermal cutout,** because readings can't prove that a thermometer
is broken.
- The stop misses a reading that's stuck at or above the target, and one that's wrong but flickers.
  Either can be called ready, and one that flickers below the target can burn the chocolate.
- If a reading sticks far below the target, the chocolate can overheat before the stop comes.
- A lower limit above 0% keeps heating while the controller is stopped.
- Blips of 2 °C or less may be taken as true, and can set off a burst of heat. So can two wild
  readings in a row that go the same way, or a wild first reading, which has nothing to be compared
  with. A `Pid` that's used alone takes every reading as true.

**A working thermometer can lose a batch too.** The counts here are from the owner's own 1,000 vats,
each after a trial. They're in the ranges under Which vats were tried, but no test repeats them.
- It can stop the controller, by sitting just below the target. The default vat's doesn't if it's
  left alone, but it can after a hand-back, and so can other vats'. A larger `stop_ticks` makes that
  rarer.
- It's stopped more often if it's coarse or the hold is long. That happened in 95 vats with readings
  to 0.1 °C, and in 32 over nine hours.
- With noise of up to 0.1 °C either way, 998 batches are good. With 0.3 °C, about 680 are.
- With no trial, a slow thermometer can miss an overshoot. With a heater rise of 0.3 and a probe lag
  of 90, the chocolate passes 34 °C while holding, and is later called ready.

**So can some settings.**
- With a lower limit of 0%, too short a heat limit can fail a trial as `stopped`, though the
  thermometer works. In the default vat, a heat limit of 20 does that, and 21 succeeds.
- On a shared circuit, the cooler can't run in a gap that's no longer than two pauses. So a lower
  limit or an operator's setting can keep a batch from ever cooling, as 10% does in the default vat
  with a pause of 5. A longer cycle leaves more room.
- Leaving the cooler room isn't always enough. With a lower limit of 12% and a pause of 4, the
  default vat is still cooling after a day.
- With no trial, a vat other than the default one may make a good batch with no shared circuit, and
  never finish cooling with one.
- A gentle ramp adds heat. Ramping down from full power at 1% a tick warms the simulated chocolate
  by about 2 °C, which can spoil a batch that's being held. At the default step it's about half a
  degree. A very gentle ramp can overheat a melting batch, to 53.9 °C with a step of 0.1%.
- Whatever the step, the controller takes a setting between the limits as the heat that the vat
  needs. So handing back at 99% warms held chocolate more than at 100%, to about 33.4 °C.

## What's proved
For every reading and target that 64 bits can hold, and every tuning and recipe, these hold of a
`Controller`, and of a `Pid`, a `Relay` or a `Progress` that's used alone:
- **The output.** It stays within its limits, under manual control too. Over each cycle, so does
  the heater's on-time, to within a tick.
- **Arithmetic.** Once the settings are accepted, nothing overflows or panics, in the controller or
  the vat.
- **The three terms.** In automatic, outside a trial, the output is their sum, rounded and limited.
  The derivative follows every reading, under manual control too, except that a trial's success
  clears it. A `Controller` aims at its current stage's target, and gives the terms the temperature
  that it trusts, which is always from one of its last two readings to the other.
- **Wild readings.** In a `Controller`, a lone wild reading leaves the output and the heater just as
  one of its neighbours would, on that tick and every later one, unless it changes when a stage
  ends or the controller stops. That's outside a trial, and where the two readings before it are
  within 2 °C of each other.
- **Windup.** The integral doesn't move toward a limit that the output is at, or the way that an
  unfinished ramp is going. The one exception is that a `Controller` sets it back to the lower limit
  as cooling ends or is abandoned.
- **Handing back.** The operator's output holds until control is given back, and the first output
  after that is the same. Unless that output is at a limit, the integral moves toward it on that
  tick, as far as the three terms need. The output then ramps by a whole `handover_step` a tick, or
  by what's left. The ramp ends exactly when it meets the controller's own output, even if wild
  readings made them meet. From then on the output may move by any amount in a tick.
- **The relay.** Over each cycle, the heater's on-time is less than one tick from the demand at its
  start, whatever the readings or the operator do meanwhile. It comes in one piece at the start, and
  what rounding leaves over is carried to the next cycle.
- **The stages.** Each reading counts once, whatever the operator does, unless the controller is
  stopped or the reading is a trial's. No stage is skipped. Melting and cooling each end at their
  first full run of readings on target. The batch starts again at the first that's too cold while
  cooling or holding, or too warm while holding. Only a stop ends a stage sooner.
- **The cooler.** With no shared circuit, it's on exactly while cooling, except for the rests given
  above. It never rests on a reading at or above the cooling temperature.
- **A shared circuit.** A controller never has the heater and the cooler on together, and turns
  neither on until the other has been off for the whole pause. The cooler is off outside cooling.
  While cooling, it's on except for those rests, during heat, for a pause after heat, and for the
  last pause of each cycle. Given the same readings and the same operator, sharing a circuit changes
  only when the cooler runs, with or without a trial.
- **Readiness.** Chocolate is called ready only after a full run of readings at each of the three
  temperatures in turn, all after any stop, and with no full run that's too cold since cooling
  began, or too warm since holding did. Readings that keep to the recipe do make it ready, unless
  they stop the controller or a trial takes them.
- **Stops.** A `Controller` stops exactly when a full run of readings has counted toward a stop, and
  stays stopped until control is given back. Meanwhile the cooler is off, nothing is ready, and the
  output is at the lower limit unless the operator sets it.
- **Trials.** One ends within its time limit, and its output is above the lower limit for no longer
  than its heat limit. Meanwhile the cooler is off, and no reading counts toward a stage. It's
  refused, and it fails, exactly as given above. It never succeeds before a reading is 1 °C above
  the median of its first three. With a lower limit above 0%, it succeeds only if it heated until
  two in a row were. The gains change only as a trial succeeds, and the rest of the tuning never
  does.
- **Work.** A tick always ends, and allocates nothing.

proved.stet begins with a guide to its laws. The proofs don't cover the following:
- **The chocolate itself.** The proofs stop at the readings. They don't say that the chocolate is at
  the temperature that was read, or that it ever reaches a target. A shared circuit changes the
  readings from cooling on, so a batch that's good without one may not be good with one.
- **The rest of a cycle.** The output is what the heater is asked for, and the heater takes it only
  as a cycle starts. So it can stay on after a stop, a take-over or a trial's heat limit.
- **An earlier controller's relays.** On a shared circuit, keep both relays off for the pause
  yourself before a new controller's first tick.
- **That a ramp ever ends.** One can keep missing an output that moves away from it, or that a noisy
  thermometer throws from side to side. Until it ends, a stuck thermometer can't stop the
  controller.

## What's only tested
Tests show the following, for the cases that they try:
- That the proved formulas for the three terms are the textbook's, by comparison with a
  floating-point controller.
- The vat's physics, that the default gains temper its chocolate well, and that the defaults are the
  numbers given above.
- That batches on a shared circuit are good, in the default vat or after a trial, and how long they
  take. Also that a pause that's out of range is rejected.
- That a trial ever succeeds, how it measures, and that the gains it finds are good in the vats
  given below, even if one of its first three readings is off.
- That a capped heater makes a good batch in the default vat.
- That a good batch stays good after a lone wild reading, and that wild readings which come close
  together are ignored too, unless two in a row go the same way.
- That a stop saves a ready batch in the default vat, if the reading sticks just below the target.
- That a ready batch in the default vat isn't overheated by a hand-back after up to 20 seconds at
  any setting.
- That a tick's work is constant. It has no loops. test/thousand_batches.stet times 1,000 batches of
  5,000 ticks, in varied vats and with wild readings mixed in, which take about 0.2 s.
  test/largest_settings.stet times a batch whose cycle, stages and wait for a stop are each a
  million ticks long, with and without the longest pause, and a trial that lasts for millions.

### Which vats were tried
After a trial, the default vat and the slow one in the example each make a good batch. So does one
with a heater rise of 0.6, a probe lag of 60 and a delay of 40, with an upper limit of 50% and a
cycle of 20 ticks. The default vat's thermometer reports half a minute late.

test/thousand_trials.stet draws 1,000 vats evenly from these ranges: start 15 to 25 °C, room 18 to
24 °C, cold water 13 to 18 °C, heater rise 0.15 to 0.6, probe lag 5 to 90, and delay 0 to 63. With
the default settings and a trial, 998 make a good batch. One of the other two passes 50 °C while
melting, and one stops. On a shared circuit, 999 are good, with each pause from 0 to 9. With one
reading of 85 °C or −127 °C once it's ready, 998 are. So are 998 that start at their room's
temperature, with a first reading that's 1 °C low or high. The test asks for 950.

## What's checked at run time
A setting's range, such as `low <= high`, is checked where you build it, and panics if it's wrong.
That a pause is shorter than the cycle is checked as the controller is made.
