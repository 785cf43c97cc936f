# tempering
A Stet package that takes a vat of chocolate through melting, cooling and holding. A fixed-point PID
controller sets the heater relay's share of each short cycle, and a second relay runs the cooling
jacket. It comes with a simulated vat whose thermometer reports half a minute late.

Add it to a program with `stet add PATH_TO_THIS_FOLDER kitchen/tempering`, and then:

```stet
import kitchen/tempering { Controller, Vat }

fn main() {
  var controller = Controller(), vat = Vat()
  for second in 0..3600 {
    // With a real vat, read its thermometer and set its relays here, once a second.
    switches = controller.tick(vat.reading())
    vat.tick(switches)  // switches.heater and switches.cooler

    if controller.progress.is_ready() {
      Console.print("ready after {second / 60} minutes, at {vat.chocolate()} C")
      return
    }
  }
}
```

The demo charts a whole batch, in which an operator steps in:

    stet build demo/main.stet -o tmp/demo && tmp/demo

## Using it
| Call | What it does |
|-|-|
| `Controller(recipe, tuning, cycle_ticks)` | Each is optional. The defaults are dark chocolate, gains for the simulated vat, and a cycle of 10 ticks. |
| `tick(reading)` | Takes any reading in °C, and returns both relays' settings. Keep calling it under manual control. |
| `take_over(percent)` | Holds the heater's share at that setting, from the next cycle. It fails if that's outside the limits. |
| `give_back()` | Returns to automatic. The output starts at the operator's, and moves by at most `handover_step` (1%) a tick until it meets the controller's. |
| `progress.stage`, `progress.is_ready()`, `pid.output`, `pid.mode` | Say how the batch is going. |

For milk chocolate, pass `Recipe { melt: 45, cool: 26, hold: 29.5, spoils_above: 32 }`. To cap the
heater, pass `Tuning { high: 80 }`. Temperatures, percents and gains are written as decimals and
stored as integers, so a sensor's thousandths of a degree are `Celsius.units(n)`. Gains and times
count ticks, and the defaults assume one a second. `Pid`, `Relay` and `Progress` also work alone.

**The stages.** It melts at 45 °C, cools to 27 °C and holds at 31.5 °C. Melting and cooling each end
after 120 readings in a row within 0.5 °C of the target, and the same run while holding makes the
chocolate ready. The cooler is on for the whole cooling stage. While holding, 10 readings in a row
above 34 °C start the batch again. A `Recipe` sets all of those numbers.

Every reading is believed, so a real vat needs its own thermal cutout in case the thermometer fails.

## What's proved
For every reading and target that 64 bits can hold, and every tuning and recipe:
- The output stays within its limits, under manual control too.
- Nothing overflows or panics, in the controller or the vat.
- On a tick whose output is at a limit, the integral doesn't move toward that limit, with one
  exception: as cooling ends, a `Controller` sets it back to the lower limit, even if the output is
  there.
- The operator's output holds until control is given back. The first output after that is the same,
  and each one on the ramp that follows differs from the last by at most `handover_step`.
- Over each cycle, the heater's on-time is less than one tick from the demand at its start, whatever
  the readings or the operator do meanwhile.
- No stage is skipped. A stage ends only after its full run of readings, and does end if it begins
  with one. The cooler is on exactly while cooling.
- A tick always ends, and allocates nothing.

## What's only tested
- That the three terms are the textbook's, by comparison with a floating-point controller.
- When the ramp ends, what the integral takes from the operator, and when chocolate counts as ready.
- That the relay's rounding doesn't add up over many cycles.
- That the controller feeds each part the right reading and target, the vat's physics, and that the
  default gains temper its chocolate well.
- That a tick's work is constant. It has no loops, and test/thousand_batches.stet times 1,000 batches
  of 5,000 ticks, in varied vats and with wild readings mixed in. They take about 0.15 s.

A setting's range, such as `low <= high`, is checked where you build it, and panics if it's wrong.
