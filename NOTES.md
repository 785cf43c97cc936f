# Notes

## Open questions
None.

## Rules that must always hold
1. The heater is never asked for more or less than the limits that I set.
2. No reading, however wild, crashes the controller or overflows its arithmetic.
3. The integral stops growing while the output is at its limit. It may move away from that limit,
   or a controller with only an integral gain couldn't leave its lower limit on a small error.
4. When I give control back, the output starts from my last setting and doesn't jump. That's about
   the output from tick to tick, and not the heater's share from cycle to cycle.
5. Over each cycle, the heater is on for the share that was demanded at its start, to within a tick.
6. My chocolate is melted, cooled and then held, and no stage ends before it has had its time. A
   batch that's abandoned hasn't finished its stage, so it never goes on to the next.
7. Every tick takes a bounded amount of work, and allocates nothing.
8. The controller stops exactly when a full run of stuck readings has come, and stays stopped until
   I give control back. Meanwhile the cooler is off, nothing is ready, and the output is at my lower
   limit unless the operator sets it.
9. Chocolate that has been too cold for a whole dwell, while cooling or holding, isn't called ready
   until it's melted and cooled again.
10. A trial always ends within its time limit, and its output is never above my lower limit for
    longer than its heat limit. While it runs, the cooler is off and no reading counts toward a
    stage.
11. My gains change only when a trial succeeds, and the rest of my tuning never does. With a lower
    limit above 0%, a trial that runs out of heat never changes them.
12. On a shared circuit, the heater and the cooler are never on together, and neither comes on until
    the other has been off for the whole pause.
13. A lone wild reading never sets off a burst of heat.

## Other rules
**The output**
- The output starts at its lower limit.
- The integral is cleared as cooling ends even if the operator has the heater, or the output is at
  its lower limit. A stop while cooling clears it too, and any other stop keeps it.
- The derivative follows the temperature and not the error, is smoothed, and is at most 100% either
  way.

**The stages and the cooler**
- A stage has no time limit of its own. One whose target is out of reach can wait forever.
- A recipe's temperatures, including its cold margin, are from 0 to 100 °C.
- The cooler can rest under manual control, but only if the operator's setting is the upper limit.
- The wait for the cooler's first rest goes by the trusted temperature, so a lone wild reading
  doesn't restart it.

**Wild readings**
- A reading that's within 2 °C of the one before it, or of the last trusted temperature, is trusted
  at once. Otherwise the trusted temperature moves only as far as the last two readings both go.
- Two wild readings in a row may end a ramp, by putting the controller's own output at the same
  limit. So may one, in a `Pid` that's used alone. The output can then jump to the other limit.

**Stops**
- A reading counts toward a stop by the target when it arrives. So one that would both finish a
  stage and complete a run stops the controller.
- The reading on the tick that a ramp ends doesn't count toward a stop. The next one can, and it's
  compared with the reading before it, whoever had the heater then.

**Trials**
- A trial that's refused for several reasons gives the first of these: one was already asked for,
  there has been a reading, the operator has taken over, the limits are equal.
- A trial is running from when it's asked for, so the operator can interrupt it before any reading.
  While it runs, the mode is automatic. The output is at the lower limit on its last tick.
- If a trial's readings make no sense as a vat's, or call for a gain above 1,000,000, it hasn't
  measured the vat. It goes on, without heating, until it has or it fails.

**The simulated vat**
- Its thermometer reports hundredths of a degree, up to 63 ticks late. Its jacket stops warming at
  100 °C.
