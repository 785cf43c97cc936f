const off = Switches { heater: false, cooler: false }
const heating = Switches { heater: true, cooler: false }
const cooling = Switches { heater: false, cooler: true }

fn Vat.run(edit self, switches: Switches, ticks: Int) {
  for _ in 0..ticks { @tick(switches) }
}

test "left alone, the chocolate comes to the room's temperature" {
  var vat = Vat(VatSetup { start: each(5, 20, 60) })
  vat.run(off, 30_000)
  expect vat.reading() == 20
}

test "heat that's stored in the jacket warms the chocolate after the heater stops" {
  var vat = Vat()
  vat.run(heating, 300)
  at_switch_off = vat.chocolate()
  vat.run(off, 60)
  expect vat.chocolate() > at_switch_off + 0.5
}

test "the cooler settles the chocolate between the cold water and the room" {
  var vat = Vat(VatSetup { start: 45 })
  vat.run(cooling, 10_000)

  // The path to the water has a time constant of 120 + 3 * 150 ticks, and the room's has 1500.
  expect (F64(vat.chocolate()) - (15.0 + 5.0 * 570.0 / 2070.0)).abs() < 0.02
}

test "a heater that's stuck on can't take the jacket past boiling" {
  var vat = Vat(VatSetup { heater_rise: 100 })
  vat.run(heating, 10_000)
  expect 90 < vat.chocolate() < 100
}

test "a report is exactly as late as the delay" {
  delay_ticks = each(0, 1, 10, max_delay_ticks)
  var prompt = Vat(VatSetup { delay_ticks: 0 }), late = Vat(VatSetup { delay_ticks })
  late.run(heating, delay_ticks)
  for _ in 0..200 {
    expect late.reading() == prompt.reading()
    prompt.tick(heating)
    late.tick(heating)
  }
}

test "the thermometer is half a minute behind chocolate that's warming steadily" {
  var vat = Vat()
  vat.run(heating, 300)
  earlier = vat.chocolate()
  vat.run(heating, 29)
  expect -0.03 < vat.reading() - earlier < 0.03
}
