# tempering
A Stet package that takes a vat of chocolate through melting, cooling and holding. A fixed-point PID
controller sets the heater relay's share of each short cycle, and a second relay runs the cooling
jacket. It comes with a simulated vat whose thermometer reports half a minute late.

Add it to a program with `stet add PATH_TO_THIS_FOLDER kitchen/tempering`, and then:

```stet
import kitchen/tempering { Controller, Vat }

fn main() {
  var controller = Controller(), vat = Vat()
  for second in 0..3600 {
    // With a real vat, read its thermometer and set its relays here, once a second.
    switches = controller.tick(vat.reading())
    vat.tick(switches)  // switches.heater and switches.cooler

    if controller.is_stopped {
      Console.print("stopped: check the thermometer")
      return
    }

    if controller.progress.is_ready() {
      Console.print("ready after {second / 60} minutes, at {vat.chocolate()} C")
      return
    }
  }
}
```

The demo charts a whole batch, in which an operator steps in:

    stet build demo/main.stet -o tmp/demo && tmp/demo

## Using it
| Call | What it does |
|-|-|
| `Controller(recipe, tuning, cycle_ticks, stop_ticks, shared_circuit)` | Each is optional. The defaults are dark chocolate, gains for the simulated vat, a cycle of 10 ticks, a stop after 300 stuck readings, and no shared circuit. |
| `tick(reading)` | Takes any reading in °C, and returns both relays' settings. Keep calling it under manual control. |
| `take_over(percent)` | Holds the heater's share at that setting, from the next cycle. It fails if that's outside the limits. |
| `give_back()` | Returns to automatic, and ends any stop. The output starts at the operator's, and moves by at most `handover_step` (5%) a tick until it meets the controller's. |
| `progress.stage`, `progress.is_ready()`, `pid.output`, `pid.mode` | Say how the batch is going. |
| `is_stopped` | Says whether the controller has stopped because the thermometer seems stuck. |
| `start_trial(time_limit, heat_limit)` | Has the controller find its own gains before melting. Each limit is optional, and 1 or more. |
| `trial_status()` | Returns `not_asked`, `running`, `succeeded` or `failed(reason)`. |
| `pid.tuning` | Has the gains in use, and can be given to a later controller. |

A `Percent` is from 0 to 100, and `Percent(n)` panics on anything else, before `take_over` can
refuse it. So check an operator's number with `Percent.of(n)`, which returns none if it's out of
range.

For milk chocolate, pass `Recipe { melt: 45, cool: 26, hold: 29.5, spoils_above: 32 }`. To cap the
heater, pass `Tuning { high: 80 }`. Temperatures, percents and gains are written as decimals and
stored as integers, so a sensor's thousandths of a degree are `Celsius.units(n)`. Gains and times
count ticks, and the defaults assume one a second. `Pid`, `Relay`, `Progress` and `Watchdog` also
work alone.

**The stages.** It melts at 45 °C, cools to 27 °C and holds at 31.5 °C. Melting and cooling each end
after 120 readings in a row within 0.5 °C of the target, and the same run while holding makes the
chocolate ready. The cooler is on while cooling, unless it rests or shares a circuit. While
holding, 10 readings in a row above 34 °C start the batch again. So do 120 in a row below 24.5 °C,
while cooling or holding, since the chocolate has set: that's a dwell's worth, more than
`cold_margin` (2 °C) below the lowest reading that cooling accepts. Both apply whoever has the
heater, and an operator keeps it. A `Recipe` sets all of those numbers.

**A capped heater** may be too weak to hold the vat against the cooler. So the cooler starts to
rest once the vat has stayed below the cooling temperature for a dwell, or half of `stop_ticks` if
that's less, or is over halfway through the cold margin: by default, below 25.5 °C. Until the stage
ends, it's then off for each reading below the cooling temperature with the output at its upper
limit, so its relay can switch often. In the default vat, every whole upper limit from 30% to 100%
makes a good batch. For a cap in any other vat, run a trial.

**Choosing `handover_step`.** The heater takes a new share only once a cycle, so it gets a cycle's
worth of steps at once: up to 50% by default, and the whole ramp with a cycle of 20 ticks. A small
step has a cost too. Ramping down from full power at 1% a tick warms the simulated chocolate by
about 2 °C, which can spoil a batch that's being held. At the default it's about half a degree.
Whatever the step, the controller takes a setting between the limits as the heat that the vat needs,
so handing back at 99% warms held chocolate more than at 100%: to about 33.4 °C.

**Wild readings.** A lone reading that's more than 2 °C above or below both its neighbours doesn't
move the heater. The controller steers by the last temperature that it trusted, until the next
reading bears the jump out. So a change that lasts is acted on by its second reading.
- Blips of 2 °C or less may be taken as true, and can still set off a burst of heat. So can two wild
  readings in a row that go the same way, or a wild first reading, which has nothing to be compared
  with.
- The stages, the stop and a trial's failures count every reading as it came. So a wild one restarts
  a dwell or the wait to be ready, and fails a trial. If it completes a run that's too warm or too
  cold, as it can alone with a `spoil_ticks` of 1, the batch is melted again.
- A `Pid` that's used alone takes every reading as true.

**A stuck thermometer.** A reading counts toward a stop if it's below the target, is no higher than
the reading before it, and arrives while control is fully automatic: not manual, and not ramping
back. The very first reading can count. One that doesn't count restarts the run, but a change of
stage doesn't. The 300th in a row (`stop_ticks`, 1 or more) stops the controller on that tick.

A stop is as if the operator had taken over at the lower limit, so the heater finishes the cycle
that it's in. The batch goes back to the start of melting, the cooler goes off, and nothing is
ready. Until `give_back()`, no reading counts toward a stage, and the operator may set the heater.

**A real vat still needs its own thermal cutout,** because readings can't prove that a thermometer
is broken:
- The rule misses a reading that's stuck at or above the target, and one that's wrong but flickers.
  Either can be called ready, and one that flickers below the target can burn the chocolate.
- A lower limit above 0% keeps heating while the controller is stopped.
- A working thermometer can stop it too, by sitting just below the target. The default vat doesn't
  if it's left alone, but it can after a hand-back, and so can other vats. A larger `stop_ticks`
  makes that rarer.

## Sharing one circuit
While cooling, the heater and the cooler are sometimes on together. If that would trip a breaker,
say that they share a circuit:

```stet
import kitchen/tempering { Controller, SharedCircuit, Vat }

fn main() {
  var controller = Controller(shared_circuit: SharedCircuit { pause_ticks: 2 }), vat = Vat()
  for _ in 0..3600 { vat.tick(controller.tick(vat.reading())) }
  Console.print("ready: {controller.progress.is_ready()}")
}
```

They're then never on in the same tick, and after a tick with either one on, the other stays off for
at least the pause. The pause is 0 or more, and shorter than a cycle. Any other panics. A new
controller takes both relays to have let go, so nothing waits on its first tick.

The heater keeps its whole share, and the cooler gives way. It waits for a pause after the heater,
and goes off for the last pause of every cycle, in case the next one starts with heat. So with a
pause above 0, the cooler's relay switches every cycle. With a pause of 2, while cooling:

    heater at 0%    cccccccc..cccccccc..    c is the cooler, and # is the heater
    heater at 30%   ###..ccc..###..ccc..
    heater at 60%   ######....######....

**Keep the lower limit at 0%, or leave the cooler room.** It can't run in a gap that's no longer
than two pauses, so a lower limit or an operator's setting can keep a batch from ever cooling. In
the default vat, a lower limit of 10% does that with a pause of 5. A longer cycle leaves more room.

**Run a trial for any vat but the default one.** The default gains are promised only for that vat.
In another, they may make a good batch with no shared circuit, and never finish cooling with one.

The default batch is ready on tick 1,795 with no shared circuit, 1,799 with a pause of 0, 1,902 with
a pause of 2, and 3,029 with a pause of 9. Each of those is good, in the sense given below.

## Learning a vat's gains
The default gains suit one vat. For another, ask for a trial before the first reading.

**The vat has to be at rest when the trial begins:** not still warming or cooling from earlier use,
and with its thermometer settled. Readings can't show that, so otherwise a trial may succeed with
the wrong gains.

```stet
import kitchen/tempering { Controller, Vat, VatSetup }

fn main() {
  slow = VatSetup { probe_lag_ticks: 60, delay_ticks: 63 }
  var controller = Controller(), vat = Vat(slow)
  controller.start_trial()

  // The trial comes first, and then the batch melts as usual.
  for _ in 0..7200 { vat.tick(controller.tick(vat.reading())) }
  if controller.trial_status() is :failed(reason) {
    Console.print("the trial failed: {reason}")
    return
  }

  learned = controller.pid.tuning
  Console.print("gains: {learned.proportional}, {learned.integral}, {learned.derivative}")

  // A later batch needs no trial. Another program can pass those numbers in a Tuning.
  var next = Controller(tuning: learned), next_vat = Vat(slow)
  for _ in 0..7200 { next_vat.tick(next.tick(next_vat.reading())) }
  Console.print("the next batch is ready: {next.progress.is_ready()}")
}
```

`start_trial` fails, and changes nothing, if a trial was already asked for, after any reading, once
the operator has taken over, or if the output's two limits are equal.

**How it measures.** The output is at its upper limit until two readings in a row are 1 °C above the
start, and then at its lower limit until the readings level off. That shows how much heat a degree
takes, and how late it shows, and the gains come from those. It takes about 4 minutes in the default
vat, and 7 in the example's. Meanwhile the stage is melting, the cooler is off, and readings count
toward a stop but not toward a stage. After a success, control is automatic, with the new gains.
The start is the median of the first three readings, so any one of those can be a little off.

The heat limit (300) is the most ticks that the output spends above its lower limit. The heater
still finishes its cycle, so it can be on for up to a cycle longer.

| It fails as | When |
|-|-|
| `stopped` | A reading stops the controller. |
| `too_warm` | The first reading is less than 15 °C below the melting temperature, or any is at or above it. |
| `unsteady` | A reading is more than 2 °C from the one before. |
| `out_of_heat` | The lower limit is above 0%, and the trial would go on heating, but has used up its heat limit. |
| `out_of_time` | The last reading that the time limit (1,800) allows brings no success. |
| `interrupted` | The operator takes over. |

The first that applies is the reason, and the first three also beat a success. A failure keeps the
old gains, and leaves the operator in control, at the lower limit or at the setting that interrupted
it. `give_back()` then goes on with the old gains.

**If it runs out of heat,** let the vat come to rest, and try a new controller with a larger heat
limit or a lower limit of 0%. A lower limit above 0% warms the vat too, and readings can't say whose
heat they show. At 0%, a trial that has used up its heat just waits for the rise.

**Which vats were tried.** Only simulated ones. A batch is good if it's ready within 7,200 ticks,
counting the trial, and then stays within 1 °C of the holding temperature for 1,800 more, without
ever passing 50 °C, stopping or restarting.
- The default vat and the example's each make a good batch. So does one with a heater rise of 0.6, a
  probe lag of 60 and a delay of 40, with an upper limit of 50% and a cycle of 20 ticks.
- test/thousand_trials.stet draws 1,000 vats evenly from these ranges: start 15 to 25 °C, room 18 to
  24 °C, cold water 13 to 18 °C, heater rise 0.15 to 0.6, probe lag 5 to 90, and delay 0 to 63. With
  the default settings, 998 make a good batch, against 425 with no trial. One of the other two
  passes 50 °C while melting, and one stops. On a shared circuit, 999 do, with each pause from 0 to
  9. With one reading of 85 °C or −127 °C once it's ready, 998 do. So do 998 that start at their
  room's temperature, with a first reading that's 1 °C low or high. The test asks for 950.

## What's proved
For every reading and target that 64 bits can hold, and every tuning and recipe, these hold of a
`Controller`, and of a `Pid`, a `Relay` or a `Progress` that's used alone:
- **Limits.** The output stays within its limits, under manual control too. Over each cycle, so does
  the heater's on-time, to within a tick.
- **Arithmetic.** Once the settings are accepted, nothing overflows or panics, in the controller or
  the vat.
- **The three terms.** In automatic, outside a trial, the output is their sum, rounded and limited.
  The derivative follows every reading, under manual control too, except that a trial's success
  clears it. A `Controller` aims at its current stage's target, and gives the terms the temperature
  that it trusts, which is always from one of its last two readings to the other.
- **Wild readings.** In a `Controller`, a lone wild reading leaves the output and the heater just as
  one of its neighbours would, on that tick and every later one, unless it changes when a stage
  ends or the controller stops. That's outside a trial, and where the two readings before it are
  within 2 °C of each other.
- **Windup.** The integral doesn't move toward a limit that the output is at, or the way that an
  unfinished ramp is going. The one exception is that a `Controller` sets it back to the lower limit
  as cooling ends or is abandoned.
- **Handing back.** The operator's output holds until control is given back, and the first output
  after that is the same. Unless that output is at a limit, the integral moves toward it on that
  tick, as far as the three terms need. The output then ramps by a whole `handover_step` a tick, or
  by what's left. The ramp ends exactly when it meets the controller's own output, even if wild
  readings made them meet. From then on the output may move by any amount in a tick.
- **The relay.** Over each cycle, the heater's on-time is less than one tick from the demand at its
  start, whatever the readings or the operator do meanwhile. It comes in one piece at the start, and
  what rounding leaves over is carried to the next cycle.
- **The stages.** Each reading counts once, whatever the operator does, unless the controller is
  stopped or the reading is a trial's. No stage is skipped. Melting and cooling each end at their
  first full run of readings on target. The batch starts again at the first that's too cold while
  cooling or holding, or too warm while holding. Only a stop ends a stage sooner.
- **The cooler.** With no shared circuit, it's on exactly while cooling, except for the rests given
  above. It never rests on a reading at or above the cooling temperature.
- **A shared circuit.** A controller never has the heater and the cooler on together, and turns
  neither on until the other has been off for the whole pause. The cooler is off outside cooling.
  While cooling, it's on except for those rests, during heat, for a pause after heat, and for the
  last pause of each cycle. Given the same readings and the same operator, sharing a circuit changes
  only when the cooler runs, with or without a trial.
- **Readiness.** Chocolate is called ready only after a full run of readings at each of the three
  temperatures in turn, all after any stop, and with no full run that's too cold since cooling
  began, or too warm since holding did. Readings that keep to the recipe do make it ready, unless
  they stop the controller or a trial takes them.
- **Stops.** A `Controller` stops exactly when a full run of readings has counted toward a stop, and
  stays stopped until control is given back. Meanwhile the cooler is off, nothing is ready, and the
  output is at the lower limit unless the operator sets it.
- **Trials.** One ends within its time limit, and its output is above the lower limit for no longer
  than its heat limit. Meanwhile the cooler is off, and no reading counts toward a stage. It's
  refused, and it fails, exactly as given above. It never succeeds before a reading is 1 °C above
  the median of its first three. With a lower limit above 0%, it succeeds only if it heated until
  two in a row were. The gains change only as a trial succeeds, and the rest of the tuning never
  does.
- **Work.** A tick always ends, and allocates nothing.

The proofs don't cover:
- **The chocolate itself.** The proofs stop at the readings. They don't say that the chocolate is at
  the temperature that was read, or that it ever reaches a target. A shared circuit changes the
  readings from cooling on, so a batch that's good without one may not be good with one.
- **The rest of a cycle.** The output is what the heater is asked for, and the heater takes it only
  as a cycle starts. So it can stay on after a stop, a take-over or a trial's heat limit.
- **An earlier controller's relays.** On a shared circuit, keep both relays off for the pause
  yourself before a new controller's first tick.
- **That a ramp ever ends.** One can keep missing an output that moves away from it, or that a noisy
  thermometer throws from side to side. Until it ends, a stuck thermometer can't stop the
  controller.

## What's only tested
- That the proved formulas for the three terms are the textbook's, by comparison with a
  floating-point controller.
- The vat's physics, that the default gains temper its chocolate well, and that the defaults are the
  numbers given above.
- That batches on a shared circuit are good, in the default vat or after a trial, and how long they
  take. Also that a pause that's out of range is rejected.
- That a trial ever succeeds, how it measures, and that the gains it finds are good in the vats
  given above, even if one of its first three readings is off.
- That a capped heater makes a good batch in the default vat.
- That a good batch stays good after a lone wild reading, and that wild readings which come close
  together are ignored too, unless two in a row go the same way.
- That a stop saves a ready batch in the default vat, if the reading sticks just below the target.
  If it sticks far below, the chocolate can overheat before the stop comes.
- That a ready batch in the default vat isn't overheated by a hand-back after up to 20 seconds at
  any setting.
- That a tick's work is constant. It has no loops. test/thousand_batches.stet times 1,000 batches of
  5,000 ticks, in varied vats and with wild readings mixed in, which take about 0.2 s.
  test/largest_settings.stet times a batch whose cycle, stages and wait for a stop are each a
  million ticks long, with and without the longest pause, and a trial that lasts for millions.

## What's checked at run time
A setting's range, such as `low <= high`, is checked where you build it, and panics if it's wrong.
That a pause is shorter than the cycle is checked as the controller is made.
