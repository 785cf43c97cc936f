// Draws a tick as # if the relay is on, and as . if it's off.
fn draw(edit relay: Relay, demand: Percent, ticks: Int) -> Text {
  var drawing = ""
  for _ in 0..ticks {
    drawing.add(if relay.tick(demand) { "#" } else { "." })
  }

  drawing
}

test "the on-time comes in one piece at the start of each cycle" {
  var relay = Relay(10)
  expect draw(edit relay, 30, 20) == "###.......###......."
  expect draw(edit relay, 100, 10) == "##########"
  expect draw(edit relay, 0, 10) == ".........."
}

test "a new demand waits for the next cycle" {
  var relay = Relay(10)
  expect draw(edit relay, 50, 2) == "##"
  expect draw(edit relay, 0, 4) == "###."
  expect draw(edit relay, 90, 14) == "....#########."
}

test "a cycle of one tick spreads its on-time out" {
  var relay = Relay(1)
  expect draw(edit relay, 25, 8) == ".#...#.."
}

test "the longest cycle gets its exact share" {
  var relay = Relay(1_000_000)
  expect draw(edit relay, 99.99, 1_000_000).count(".") == 100
}

test "a long cycle's on-time also comes first, and its rounding is carried over" {
  var relay = Relay(100)
  for on_ticks in [3, 2, 3, 2] {
    expect draw(edit relay, 2.5, 100) == "#".repeat(on_ticks) + ".".repeat(100 - on_ticks)
  }
}

type ShortCycle = Int where 1 <= it <= 30

test "rounding doesn't add up over many cycles" (ticks: ShortCycle, demands: List<Percent>) {
  var relay = Relay(ticks), on_ticks = 0, demanded = 0
  for demand in demands {
    on_ticks += draw(edit relay, demand, ticks).count("#")
    demanded += demand.units * ticks
    expect (on_ticks * 10_000 - demanded).abs() <= 5_000
  }
}
