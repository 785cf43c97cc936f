# Notes

## Open questions
- What should happen when the thermometer is broken for good? The spec asks only that a wild reading
  can't overflow or push the output past its limits, so every reading is believed. A thermometer
  that's stuck cold keeps the heater at its upper limit, and a real vat needs its own thermal cutout.

## Rules that must always hold
1. The heater is never asked for more or less than the limits that I set.
2. No reading, however wild, crashes the controller or overflows its arithmetic.
3. The integral stops growing while the output is at its limit.
4. When I give control back, the output starts from my last setting and doesn't jump.
5. Over each cycle, the heater is on for the share that was demanded at its start, to within a tick.
6. My chocolate is melted, cooled and then held, and no stage ends before it has had its time.
7. Every tick takes a bounded amount of work, and allocates nothing.
