# Reviews
Nothing below is still open. Bugs 2 to 5 and question 1 were fixed for the ticket "Five ways to lose
a batch", and its owner decided that the rest stay as they are.

## 2027-01-06, of 494b152
Three bugs, all in how well a batch goes. No proved rule was seen to break.

Everything ran from a separate program that imports the package, with
`vat.tick(controller.tick(vat.reading()))` on each tick. Settings that aren't given are the defaults,
and "good" is in the README's sense.

### What was tried
- The README's examples, its ready ticks and its counts of good batches, the demo, and both timed
  scripts. All were as it says.
- The same vats with and without a shared circuit, and with and without a trial. Also cycles of 1 to
  60, lower and upper limits, short heat limits, milk chocolate, colder water, coarse thermometers,
  and holds of 8 and 24 hours.
- 9 million ticks on a shared circuit, with the wildest readings, the largest proportional and
  derivative gains, and a meddling operator. Nothing panicked, and the relays always kept a pause
  apart. Pauses that are out of range were rejected.
- Trials in a default vat that was still warming from up to 2 minutes of heat, which all made good
  batches. Hand-backs with up to 0.5 °C of noise, whose ramps all ended.

### Bugs
**1. A shared circuit keeps a good batch cooling forever.**
- Input: `Controller(shared_circuit: SharedCircuit { pause_ticks: 2 })`, with no trial, and
  `Vat(VatSetup { probe_lag_ticks: 40, delay_ticks: 60 })`, which is within the README's ranges.
- Right answer: a good batch. With no shared circuit it's good, and ready on tick 2,710. The ticket
  says that cooling "may take a little longer, but batches must still be good". The lower limit is
  0%, so this isn't the open question in NOTES.md.
- What it did: cooling began on tick 1,004, and hadn't ended by tick 86,400. The chocolate kept
  swinging between 26.1 and 28.9 °C, with no stop or other warning. Pauses of 0 and 1 fail too.
  Pauses of 3 to 9 are good, and so is every pause after a trial.
- How often: 425 of the vats in test/thousand_trials.stet are good with no trial. A pause of 0 makes
  21 of those bad, and a pause of 2 makes 9 bad, such as seed 40. Some bad ones become good.

**2. A trial reports success with gains that can't melt the batch.**
- Input: `Controller(tuning: Tuning { low: 10 })`, `start_trial(1800, 30)`, and the default vat,
  which is at rest.
- Right answer: gains that suit the vat, or a failure that keeps the old ones, since a trial succeeds
  only when it has measured the vat. Each setting is fine alone. With no lower limit, this trial
  finds 36.0, 0.120 and 1,080. With no trial, this lower limit makes a good batch.
- What it did: it `succeeded`, and replaced the gains with 0.911, 0.000349 and 237. The batch was
  still melting on tick 7,200, and had never passed 43.5 °C. With a heat limit of 40, it succeeded
  with 7.65, 0.0108 and 543, and the controller stopped on tick 3,817.
- How often: with each of those 1,000 vats starting at its room's temperature and a heat limit of
  30, a lower limit of 3% takes the good batches from 983 to 699. Only 2 of those trials fail.
  With the default heat limit, it takes them only from 998 to 978.

**3. With the heater capped at 40%, the default vat is overcooled, and its thermometer is blamed.**
- Input: `Controller(tuning: Tuning { high: 40 })` and the default vat, left alone.
- Right answer: a good batch. That heater can reach all three temperatures: on a shared circuit with
  a pause of 2, it makes a good batch by tick 3,328. And the README says that the default vat doesn't
  stop if it's left alone.
- What it did: it cooled through 27 °C and on down to 25.9 °C, stopped on tick 2,988 as if the
  thermometer were stuck, and abandoned the batch. Giving control back each time led to 32 stops in
  24 hours, and nothing was ever ready. With `stop_ticks` at a million, it stayed cooling at 25 °C.
- How often: every whole cap from 26% to 41% stops, and so does 43%. A trial doesn't help at 30% or
  40%. The README's own cap of 80% stops too, if the cold water is at 4 °C.

### For the owner to decide
Each of these keeps to the rules as they're written, but could hurt a user.
1. **Should chocolate that sets while cooling be melted again?** The cold rule covers only holding.
   In the default vat, take over at 0% on tick 900, and give back on tick 8,100. The cooler takes the
   chocolate to 16.4 °C, with 6,912 readings below 24.5 °C. It's then warmed to 31.5 °C and called
   ready on tick 8,938, without being melted. That's the harm that rule 10 was added to prevent.
2. **Is a stop after 300 readings soon enough?** If the reading sticks at 20 °C from tick 700, the
   default vat's chocolate reaches 55 °C. With a heater rise of 0.6 and a trial, it reaches 82 °C.
   A reading that flickers between 31.40 and 31.41 never stops it, as the README warns: two hours
   later the chocolate is at 93 °C, and called ready.
3. **Should a working thermometer stop a batch this often?** After a trial, 24 of the 1,000 vats stop
   by the end of an 8-hour hold, against 1 with the half-hour hold that's tested. With readings
   rounded to 0.1 °C, 90 stop even with the half-hour hold.
4. **Should a lower limit that keeps a batch from cooling be refused?** This adds to the question in
   NOTES.md. Leaving the cooler room, as the README advises, isn't always enough. In the default vat,
   12% with a pause of 4, and 9% with a pause of 7, each let it run, and are still cooling after 24
   hours. Both are good with no shared circuit.
5. **Should a new controller wait for a pause?** The ticket says no. But if a program replaces its
   controller while cooling, or restarts, the heater can come on one tick after the cooler, even with
   a pause of 2. That could trip the breaker.
6. **Should a stuck thermometer be caught during a ramp?** No reading counts toward a stop until the
   ramp ends, so a gentle one puts the stop off. With a ready batch in the default vat, take over at
   0%, give back, and stick the reading at 25 °C. The default step stops it after 321 ticks, and the
   chocolate reaches 43 °C. A step of 0.1% takes 1,301 ticks, and it reaches 57 °C.
7. **Is a warning enough for a reading that sticks on target?** If a ready batch's reading sticks at
   31.6 °C, two hours later the chocolate is at 20.4 °C, and still called ready. The thermal cutout
   that the README advises wouldn't catch that.
8. **Should a stop turn the heater right off?** With a lower limit of 30% and a reading stuck at
   20 °C, the default vat's chocolate is at 50 °C after 8 hours, though the controller has stopped.

## 2027-01-06, a second review, of b666c26
Two more bugs, each from one bad reading. No proved rule was seen to break. The code is as it was for
the review above, so its bugs still stand, and the numbers here go on from its numbers.

Everything ran in the same way, from a separate program. Ticks count from 1, and "the 1,000 vats" are
those in test/thousand_trials.stet.

### What was tried
- One wild reading, high or low, on each tick of a default batch or of a cycle, and with more
  smoothing. Blips and noise during a trial. Whole batches with noisy or coarse thermometers.
- The chocolate's true temperature from cooling on, which "good" mostly leaves out until it's ready.
  After a trial, with true readings, no good batch went below 24.5 °C, or above 34 °C while holding.
- Trials with cycles of 1 to 120, which each gave at least 971 good batches in the 1,000 vats. Trials
  with short heat limits, and at ten ticks a second. Starts from 0 to 60 °C, and rooms from 5 to 32 °C.
- Take-overs in each stage, at 0% to 100% and for up to half an hour. With the default step, the
  default vat always ended up ready. Hand-back steps down to 0.01%, whose ramps all ended.
- `Percent.of`, each part used alone with extreme numbers, and changing a controller's fields from
  outside, which the compiler refuses.

### Bugs
**4. One reading that's too hot turns the heater full on, and can spoil a ready batch unnoticed.**
- Input: `Controller(cycle_ticks: 20)` with a trial, and
  `Vat(VatSetup { heater_rise: 0.6, probe_lag_ticks: 60, delay_ticks: 40 })`, which is within the
  README's ranges. It's ready from tick 3,789. On tick 6,000 alone, the reading is 85 °C. A reading of
  40 °C does the same.
- Right answer: the chocolate stays near 31.5 °C, since no reading said that it was cold. Without the
  bad reading, it never passes 31.6 °C from that tick on. The spec expects wild readings, and
  controller.tests says that "a wild reading at any point doesn't spoil the batch".
- What it did: the heater was on for 23 of the next 30 ticks, against 2 otherwise. The chocolate
  reached 34.27 °C, and was above the recipe's 34 °C for 101 ticks. On tick 6,698 it was called ready
  again, without being melted, and with no stop.
- With every default, the harm is a stop. In the default vat, a reading of 85 °C on tick 2,403 stops
  the controller on tick 3,042, and abandons the ready batch. That's rare: 7 of the first 3,999 ticks.
- How often: with the default settings and a trial, 998 of the 1,000 vats are good. One reading of
  85 °C, 600 ticks after each is ready, leaves 746 good: 151 stray by over 1 °C, and 101 stop. A
  reading of −127 °C there leaves 967 good.

**5. If a trial's first reading is a degree low, it reports success with gains that never cool.**
- Input: `Controller()` with a trial, and the default vat, which is at rest at 20 °C. The first
  reading is 19 °C, and all the others are true.
- Right answer: gains that suit the vat, or a failure that keeps the old ones, since a trial succeeds
  only when it has measured the vat. The same blip on the second reading does no harm: it finds 36.8,
  0.125 and 1,085, and the batch is ready on tick 2,071. The README does ask for a settled
  thermometer, but this one isn't drifting, and every later reading shows that the first was wrong.
- What it did: it `succeeded` on tick 79, with 56.8, 0.873 and 369. Cooling began on tick 988, and
  hadn't ended by tick 86,400. The chocolate kept swinging between 26.2 and 28.0 °C, with no warning.
- How often: with each of the 1,000 vats starting at its room's temperature, that blip takes the good
  batches from 998 to 53, and 541 pass 50 °C. None of those trials fails. Blips of up to 1.9 °C on
  later readings took about 1 batch in 250 past 50 °C.

### For the owner to decide
9. **Should a good batch also have to stay below 34 °C while holding?** A slow thermometer can miss
   an overshoot, and the README's sense of "good" allows one before the batch is ready. With no trial
   and `VatSetup { heater_rise: 0.3, probe_lag_ticks: 90 }`, the chocolate is above 34 °C for 140
   ticks, but no reading passes 33.6 °C. It's called ready on tick 2,748. Of the 425 vats that are good
   with no trial, 53 are above 34 °C for 10 ticks or more. After a trial, none is.
10. **Should the default gains cope with a noisy thermometer?** Add noise drawn evenly from −0.3 to
    0.3 °C, which is inside the tolerance. The default vat is then held at 32.2 °C on average, and in
    1,000 runs only 24 batches are good. With a trial, 990 are, and with noise of 0.1 °C, all are.
    Readings that are 0.1 °C low and high by turns, low first, hold it at 32.0 °C, and it isn't ready
    in 8 hours. The README doesn't say how much noise is too much.
11. **Should a heat limit that's too short be blamed on the thermometer?** In the default vat,
    `start_trial(1800, 20)` doesn't give enough heat for a degree. On tick 458 it fails as `stopped`,
    which tells the operator to check a working thermometer. A heat limit of 21 makes a good batch.
12. **Should a gentle ramp be allowed to overheat a melting batch?** With a `handover_step` of 0.1%,
    take over the default vat at 0% after tick 100, and give back 5 ticks later. The ramp lasts 1,936
    ticks, and the chocolate reaches 53.9 °C. The README gives a small step's cost as about 2 °C, for
    a step of 1%.
