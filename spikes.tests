const coldest = Celsius.units(Int.min_value())
const hottest = Celsius.units(Int.max_value())

fn filtered(readings: [Celsius]) -> List<Celsius> {
  var filter = SpikeFilter(), trusted = List<Celsius>()
  for reading in readings { trusted.push(filter.tick(reading)) }
  trusted
}

test "the first reading, and changes of up to two degrees, are taken as true" {
  expect filtered([85, 83, 85, 87, 85]) == [85, 83, 85, 87, 85]
}

test "a lone wild reading is replaced by the one before" {
  wild = each<Celsius>(coldest, 28.999, 33.101, hottest)
  expect filtered([31, wild, 31.1, 31.2]) == [31, 31, 31.1, 31.2]
}

test "so are wild readings that go opposite ways" {
  expect filtered([31, hottest, coldest, 85, 31.1]) == [31, 31, 31, 31, 31.1]
}

test "a thermometer whose every other reading is wild is still followed, up and down" {
  wild = each<Celsius>(-127, 85)
  expect filtered([31, wild, 32, wild, 33, wild, 32]) == [31, 31, 32, 32, 33, 33, 32]
}

test "a change that lasts is trusted from its second reading, even if it's steep or noisy" {
  expect filtered([45, 30, 30]) == [45, 45, 30]
  expect filtered([45, 40, 35, 30, 30]) == [45, 45, 40, 35, 30]
  expect filtered([20, 50, 47, 50]) == [20, 20, 47, 47]
}

test "a wild reading isn't trusted just because a change comes with it" {
  expect filtered([45, -127, 30, 30]) == [45, 45, 30, 30]
  expect filtered([45, 30, -127, 30]) == [45, 45, 30, 30]
  expect filtered([45, 85, 30, 30]) == [45, 45, 45, 30]
}
