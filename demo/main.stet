// Tempers a batch of dark chocolate, and charts it. Partway through holding, an operator turns the
// heater off for three minutes, and then gives control back.
import tempering { Celsius, Controller, Vat }

const ticks_a_minute = 60

// The chart has two columns for each degree.
const chart_from: Celsius = 18
const chart_columns = 58

fn main() {
  var controller = Controller(), vat = Vat()
  Console.print("min  stage    control  heater  chocolate  | target  o thermometer  * chocolate")
  for minute in 0..=60 {
    if minute == 42 { controller.take_over(0) }
    if minute == 45 { controller.give_back() }
    Console.print(describe(minute, controller, vat))

    for _ in 0..ticks_a_minute {
      switches = controller.tick(vat.reading())
      vat.tick(switches)
    }
  }
}

fn describe(minute: Int, controller: Controller, vat: Vat) -> Text {
  progress = controller.progress
  stage = if progress.is_ready() { "ready" } else { progress.stage.name }
  control = if controller.pid.mode == :manual { "by hand" } else { "auto" }
  heater = "{F64(controller.pid.output).to_fixed(0)}%"
  chocolate = "{F64(vat.chocolate()).to_fixed(1)} C"
  columns: List<Text> = [
    "{minute}".pad_start(3),
    stage.pad_end(7),
    control.pad_end(7),
    heater.pad_start(6),
    chocolate.pad_start(9),
    chart(progress.target(), vat),
  ]

  columns.join("  ")
}

fn chart(target: Celsius, vat: Vat) -> Text {
  var row = ""
  for column in 0..chart_columns {
    if column == column_of(vat.chocolate()) {
      row.add("*")
    } else if column == column_of(vat.reading()) {
      row.add("o")
    } else {
      row.add(if column == column_of(target) { "|" } else { " " })
    }
  }

  row.trim_end()
}

fn column_of(temperature: Celsius) -> Int { ((temperature - chart_from).units + 250) / 500 }
