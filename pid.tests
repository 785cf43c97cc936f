const no_gains = Tuning { proportional: 0, integral: 0, derivative: 0, smoothing_ticks: 1 }
const gentle = Tuning { handover_step: 1 }
const coldest = Celsius.units(Int.min_value())
const hottest = Celsius.units(Int.max_value())

// Whether each gain is within 25% of the right one. The tests of trials share this.
pub fn are_gains_near(found: Gains, right: Gains) -> Bool {
  (found.proportional - right.proportional).abs() * 4 <= right.proportional
    and (found.integral - right.integral).abs() * 4 <= right.integral
    and (found.derivative - right.derivative).abs() * 4 <= right.derivative
}

test "the proportional term follows the error" {
  var pid = Pid(Tuning { ..no_gains, proportional: 10 })
  expect pid.tick(45, 42.5) == 25
  expect pid.tick(45, 44.999) == 0.01
  expect pid.tick(45, 20) == 100
  expect pid.tick(45, 46) == 0
}

test "the integral gathers errors that are too small to show in one tick" {
  var pid = Pid(Tuning { ..no_gains, integral: 0.01 })
  expect pid.tick(45, 44.999) == 0
  for _ in 1..10_000 { _ = pid.tick(45, 44.999) }
  expect pid.output == 0.1
}

test "the derivative opposes a change in the reading, and ignores one in the target" {
  var pid = Pid(Tuning { ..no_gains, derivative: 100, smoothing_ticks: 2 })
  expect pid.tick(30, 30) == 0
  expect pid.tick(45, 30) == 0
  expect pid.tick(45, 29.6) == 20
  expect pid.tick(45, 29.6) == 10
  expect pid.tick(45, 29.62) == 4
}

test "hours at the upper limit leave nothing to unwind" {
  var pid = Pid(Tuning { ..no_gains, proportional: 10, integral: 1, high: 80 })
  for _ in 0..10_000 { expect pid.tick(45, 20) == 80 }
  expect pid.tick(45, 44) == 11
}

test "hours at the lower limit don't drain the integral" {
  var pid = Pid(Tuning { ..no_gains, proportional: 10, integral: 1, low: 5 })
  for _ in 0..20 { _ = pid.tick(45, 44) }
  for _ in 0..10_000 { expect pid.tick(27, 45) == 5 }
  expect pid.tick(27, 27) == 25
}

test "the largest gains and the wildest readings only reach the limits" {
  var pid = Pid(Tuning {
    proportional: 1_000_000,
    integral: 1_000_000,
    derivative: 1_000_000,
    smoothing_ticks: each(1, 1_000_000),
    low: 10,
    high: 90,
  })

  for _ in 0..3 {
    expect pid.tick(hottest, coldest) == 90
    expect pid.tick(coldest, hottest) == 10
  }
}

test "a wild reading is forgotten within two minutes" {
  var pid = Pid()
  for _ in 0..200 { _ = pid.tick(45, 44) }
  for _ in 0..200 { _ = pid.tick(45, 45) }
  settled = pid.output

  _ = pid.tick(45, each(coldest, hottest))
  for _ in 0..120 { _ = pid.tick(45, 45) }
  expect pid.output == settled
}

// The textbook's controller, in floats, with percents and degrees as its units.
type Textbook { integral: F64, derivative: F64 = 0.0, last_reading: F64? = none }

fn Textbook.tick(edit self, tuning: Tuning, target: F64, reading: F64) -> F64 {
  (low, high) = (F64(tuning.low), F64(tuning.high))
  error = target - reading
  slope = reading - (@last_reading else reading)
  @last_reading = reading
  @derivative += (-F64(tuning.derivative) * slope - @derivative) / F64(tuning.smoothing_ticks)
  @derivative = @derivative.clamp(-100.0, 100.0)

  integral = (@integral + F64(tuning.integral) * error).clamp(low, high)
  output = (F64(tuning.proportional) * error + integral + @derivative).clamp(low, high)
  is_pinned = (error > 0.0 and output > high - 0.005) or (error < 0.0 and output < low + 0.005)
  if not is_pinned { @integral = integral }
  output
}

test "it agrees with a floating-point controller to the nearest hundredth" (moves: List<i8>) {
  tuning = Tuning { proportional: 31.7, integral: 0.4137, derivative: 613, low: 5, high: 95 }
  var pid = Pid(tuning), textbook = Textbook { integral: 5.0 }, reading: Celsius = 44
  for move in moves {
    for _ in 0..10 {
      reading += Celsius.units(move)
      exact = textbook.tick(tuning, 45.0, F64(reading))
      expect (F64(pid.tick(45, reading)) - exact).abs() < 0.00501
    }
  }
}

test "the operator's output holds whatever the reading" {
  var pid = Pid()
  pid.take_over(37.5)
  for reading in [coldest, 20, 45, hottest] { expect pid.tick(45, reading) == 37.5 }
}

test "an output outside the limits is refused, and changes nothing" {
  var pid = Pid(Tuning { low: 10, high: 80 })
  expect pid.take_over(each(9.99, 80.01)) fails OutsideLimits { low: 10, high: 80 }
  expect pid == Pid(Tuning { low: 10, high: 80 })
  expect "{OutsideLimits { low: 10, high: 80 }}" == "the output has to be from 10.00% to 80.00%"
}

test "an operator who found the right output leaves the controller with it" {
  var pid = Pid()
  pid.take_over(23)
  pid.give_back()
  for _ in 0..100 { expect pid.tick(45, 45) == 23 }
  expect pid.mode == :automatic
}

test "far from the target, the output ramps from the operator's without winding up" {
  var pid = Pid(gentle)
  pid.take_over(40)
  pid.give_back()
  for percent in 40..=100 { expect pid.tick(45, 20) == Percent(percent) }
  expect pid.mode == :automatic and pid.integral == 0
}

// Hands back at this output, and lists the outputs until the ramp is over.
fn ramp(edit pid: Pid, from: Percent, reading: Celsius) -> List<Percent> {
  pid.take_over(from)
  pid.give_back()
  var outputs = List<Percent>()
  while pid.mode != :automatic and outputs.size < 200 { outputs.push(pid.tick(45, reading)) }
  outputs
}

test "by default, a ramp goes by 5% a tick, up and down" {
  var rising = settled_at(23), falling = settled_at(23)
  expect ramp(edit rising, 0, 45) == [0, 5, 10, 15, 20, 23]
  expect ramp(edit falling, 100, 45) == List.filled_by(16, steps => Percent(100 - 5 * steps)) + [23]
}

test "a ramp down from full power takes every step to the controller's output" {
  var pid = settled_at(23, gentle)
  expect ramp(edit pid, 100, 45) == List.filled_by(78, steps => Percent(100 - steps))
}

test "a ramp down, with the chocolate too warm, doesn't drain the integral" {
  var pid = settled_at(23, gentle)
  expect ramp(edit pid, 100, 46) == List.filled_by(101, steps => Percent(100 - steps))
  expect pid.integral == to_term(23)
}

test "on a ramp, the integral still gathers an error that shortens the ramp" {
  var pid = Pid(Tuning { ..no_gains, integral: 5, handover_step: 20 })
  expect ramp(edit pid, 100, 44) == [100, 80, 60, 40, 20]
  expect pid.tick(45, 45) == 20
}

test "a ramp goes by handover_step either way, and its last step is what's left" {
  var pid = Pid(Tuning { ..no_gains, proportional: 10, handover_step: 12.5 })
  expect ramp(edit pid, 0, 41) == [0, 12.5, 25, 37.5, 40]
  expect ramp(edit pid, 100, 39) == [100, 87.5, 75, 62.5, 60]

  pid = Pid(Tuning { ..no_gains, proportional: 10, handover_step: 0.25 })
  expect ramp(edit pid, 0, 44.94) == [0, 0.25, 0.5, 0.6]
  expect ramp(edit pid, 100, 35.06) == [100, 99.75, 99.5, 99.4]
}

test "near the target, the integral makes up the operator's output, and no ramp is needed" {
  var pid = Pid(Tuning { ..no_gains, proportional: 10 })
  pid.take_over(40)
  pid.give_back()
  for _ in 0..100 { expect pid.tick(45, 44) == 40 }
  expect pid.tick(45, 45) == 30
}

test "the derivative keeps up under manual control, and counts as control comes back" {
  var pid = Pid(Tuning { ..no_gains, derivative: 100, smoothing_ticks: 2 })
  _ = pid.tick(45, 44)
  pid.take_over(40)

  // The reading falls 0.16 a tick, so the derivative goes 8%, 12%, and 14% at the hand-back.
  expect pid.tick(45, 43.84) == 40
  expect pid.tick(45, 43.68) == 40
  pid.give_back()
  expect pid.tick(45, 43.52) == 40

  // That left 26% for the integral, which is all that remains once the reading is steady.
  expect pid.tick(45, 43.37) == 40.5
  for _ in 0..30 { _ = pid.tick(45, 43.37) }
  expect pid.output == 26
}

// A controller whose integral has learned this load.
fn settled_at(load: Percent, tuning: Tuning = Tuning {}) -> Pid {
  var pid = Pid(tuning)
  pid.take_over(load)
  pid.give_back()
  for _ in 0..2 { _ = pid.tick(45, 45) }
  pid
}

test "a wild reading as control comes back makes no jump, and does no lasting harm" {
  wild = each(coldest, hottest)
  var pid = settled_at(23, gentle)
  pid.take_over(30)
  pid.give_back()
  expect pid.tick(45, wild) == 30
  expect 29 <= pid.tick(45, 45) <= 31
  for _ in 0..120 { _ = pid.tick(45, 45) }
  expect pid.mode == :automatic
  expect pid.output == if wild == coldest { 23 } else { 30 }
}

test "a wild reading that meets the operator's output at a limit ends the ramp" {
  var pid = settled_at(23)
  pid.take_over(100)
  pid.give_back()
  expect pid.tick(45, 45) == 100
  expect pid.tick(45, coldest) == 100
  expect pid.mode == :automatic and pid.tick(45, 45) == 0
}

test "handing back at full power or none keeps the load that was learned" {
  var pid = settled_at(23)
  pid.take_over(each(0, 100))
  pid.give_back()
  for _ in 0..100 { _ = pid.tick(45, 45) }
  expect pid.output == 23
}

test "giving back control that nobody took does nothing" {
  var pid = Pid()
  pid.give_back()
  expect pid.tick(45, 20) == 100
}

test "clearing the integral forgets the load" {
  var pid = settled_at(23)
  expect pid.tick(45, 45) == 23
  pid.clear_integral()
  expect pid.tick(45, 45) == 0
}
