const quick = Recipe { dwell_ticks: 3, spoil_ticks: 2 }

fn after(readings: [Celsius], recipe: Recipe = quick) -> Progress {
  var progress = Progress(recipe)
  for reading in readings { progress.tick(reading) }
  progress
}

test "each stage ends after its dwell, and holding ends in chocolate that's ready" {
  expect after([45, 45]).stage == :melting
  expect after([45, 45, 45]).target() == 27
  expect after([45, 45, 45, 27, 27, 27]).target() == 31.5
  expect not after([45, 45, 45, 27, 27, 27, 31.5, 31.5]).is_ready()
  expect after([45, 45, 45, 27, 27, 27, 31.5, 31.5, 31.5]).is_ready()
}

test "the tolerance includes its ends" {
  expect after([44.5, 45.5, 45]).stage == :cooling
  expect after([45, 45, each(44.499, 45.501)]).stage == :melting
}

test "a wild reading restarts the dwell" {
  wild = Celsius.units(each(Int.min_value(), Int.max_value()))
  expect after([45, 45, wild, 45, 45]).stage == :melting
  expect after([wild, wild, wild]).stage == :melting
}

test "chocolate that was never melted isn't ready" {
  expect not after([27, 27, 27, 31.5, 31.5, 31.5]).is_ready()
}

test "chocolate stays ready only while it's on target" {
  var progress = after([45, 45, 45, 27, 27, 27, 31.5, 31.5, 31.5])
  for _ in 0..1000 { progress.tick(31.5) }
  expect progress.is_ready()
  progress.tick(30)
  expect progress.stage == :holding and not progress.is_ready()
}

test "overheating the chocolate starts the batch again, but a lone warm reading doesn't" {
  expect after([45, 45, 45, 27, 27, 27, 35, 34, 35]).stage == :holding
  expect after([45, 45, 45, 27, 27, 27, 35, 34.001]) == Progress(quick)
}

test "cold readings are counted apart from warm ones" {
  expect after([45, 45, 45, 27, 27, 27, 20, 20, 35, 20, 20, 35]).stage == :holding
  expect after([45, 45, 45, 27, 27, 27, 35, 20, 20, 20]) == Progress(quick)
}

test "a dwell of cold readings while cooling starts the batch again" {
  readings: List<Celsius> = [45, 45, 45, 24.49, 24.49, 24.5, 24.49, 24.49, 24.49]
  for tick in 3..=8 { expect after(readings[..tick]).stage == :cooling }
  expect after(readings) == Progress(quick)
}

test "the recipe sets the cold margin, which may reach below freezing" {
  (cool, cold_margin, lowest) =
    each<(RecipeCelsius, RecipeCelsius, Celsius)>((27, 0, 26.5), (27, 5, 21.5), (0, 2, -2.5))
  recipe = Recipe { ..quick, cool, cold_margin }
  expect after([45, 45, 45, cool, cool, cool, lowest, lowest, lowest], recipe).stage == :holding

  cold = lowest - 0.001
  expect after([45, 45, 45, cool, cool, cool, cold, cold, cold], recipe) == Progress(recipe)
}
