// Takes the heater's ticks, in cycles of 10, and draws a c on each that the cooler may have.
fn draw(pause_ticks: Size, heater: Str) -> Text {
  var interlock = Interlock(SharedCircuit { pause_ticks }), drawing = ""
  for tick, mark in heater.bytes {
    may_cool = interlock.tick(mark == '#', 9 - tick % 10)
    drawing.push_char(if may_cool { 'c' } else { Char(mark) })
  }

  drawing
}

test "the cooler keeps a pause away from the heater, on both sides" {
  expect draw(0, "###.......###.......") == "###ccccccc###ccccccc"
  expect draw(2, "###.......###.......") == "###..ccc..###..ccc.."
}

test "nothing waits on the first tick, and every cycle ends with a pause" {
  expect draw(2, "....................") == "cccccccc..cccccccc.."
  expect draw(9, "....................") == "c.........c........."
}

test "a pause after the heater runs on into the next cycle" {
  expect draw(2, "##########..........") == "##########..cccccc.."
  expect draw(2, "#########...........") == "#########..ccccccc.."
}

test "the cooler gets nothing from a gap that's no longer than two pauses" {
  expect draw(2, "#####.....######....") == "#####..c..######...."
  expect draw(5, "#.........#.........") == "#.........#........."
}
