const coldest = Celsius.units(Int.min_value())
const hottest = Celsius.units(Int.max_value())

// These rise and level off, and the last of them completes the measurement.
const measurable: List<Celsius> = [20, 20, 21, 21, 22, 22, 22, 22]

// The status after these readings.
fn status_after(
  readings: [Celsius],
  time_limit: TrialTicks = 1800,
  melt: Celsius = 45,
  heat_limit: TrialTicks = 300,
  has_other_heat: Bool = false,
) -> TrialStatus {
  var trial = Trial(time_limit, Pulse(heat_limit, 100, 10), has_other_heat)
  for at, reading in readings {
    if trial.status != :running { panic("it ended before reading {at}") }
    step = trial.tick(reading, readings.get(at - 1), melt)
    if trial.status is :failed(_) and step != :give_up { panic("a failed trial said to {step}") }
  }

  trial.status
}

test "the first reading has to be 15 degrees below the recipe's melting temperature" {
  expect status_after([30]) == :running and status_after([30.001]) == :failed(:too_warm)
  expect status_after([25], melt: 40) == :running
  expect status_after([25.001], melt: 40) == :failed(:too_warm)
}

test "later readings only have to be below the melting temperature" {
  expect status_after([30, 32, 34, 36, 38, 40, 42, 44, 44.999]) == :running
  expect status_after([30, 32, 34, 36, 38, 40, 42, 44, 45]) == :failed(:too_warm)
}

test "a reading may be two degrees from the one before, either way" {
  expect status_after([20, 22, 20, 18]) == :running
  expect status_after([20, each<Celsius>(17.999, 22.001, coldest)]) == :failed(:unsteady)
  expect status_after([coldest, coldest + 2, 44]) == :failed(:unsteady)
}

// A stop comes from the controller, so tests/trials.tests shows that it beats all of these.
test "the first failure in the list is the reason" {
  expect status_after([20, hottest], 2) == :failed(:too_warm)
  expect status_after([20, 30], 2) == :failed(:unsteady)
  expect status_after([20, 30], 2, heat_limit: 1, has_other_heat: true) == :failed(:unsteady)
  expect status_after([20, 20], 2, heat_limit: 1, has_other_heat: true) == :failed(:out_of_heat)
  expect status_after([20, 20], 2) == :failed(:out_of_time)
  expect status_after([20], 1) == :failed(:out_of_time)
}

test "a success beats the time limit, and no other failure" {
  (all_but_last, size) = (measurable[..measurable.size - 1], measurable.size)
  expect status_after(measurable, size) == :succeeded
  expect status_after(all_but_last, size - 1) == :failed(:out_of_time)

  // Each of these ends a window that has hardly climbed, too.
  expect status_after([20, 20, 21, 21, 23, 23, 24, 21.9]) == :failed(:unsteady)
  expect status_after([20, 20, 21, 21, 23, 23, 24, 22]) == :succeeded
  expect status_after([20, 20, 21, 21, 23, 25, 27, 29, 31, 33, 34, 34, 34, 35], melt: 35)
    == :failed(:too_warm)

  expect status_after([20, 20, 21, 21, 23, 25, 27, 29, 31, 33, 34, 34, 34, 35]) == :succeeded
}

test "the degree of rise is counted from the middle one of the first three readings" {
  expect status_after([21.9, 20, 20, 21, 21, 22, 22, 22, 22, 22, 22]) == :succeeded
  expect status_after([19, 20, 20, 20.5] + List.filled(100, 20.999)) == :running
}

test "a trial isn't out of heat if it needs no more than it had" {
  expect status_after(measurable, heat_limit: 3, has_other_heat: true) == :succeeded
  expect status_after(measurable[..3], heat_limit: 2, has_other_heat: true) == :failed(:out_of_heat)
  expect status_after(measurable, heat_limit: 2) == :succeeded
}

test "only a trial that's running can be interrupted" {
  var running = Trial(1, Pulse(300, 100, 10), has_other_heat: false), over = copy running
  _ = over.tick(20, none, 45)
  running.abort(:interrupted)
  over.abort(:interrupted)
  expect running.status == :failed(:interrupted) and over.status == :failed(:out_of_time)
}
