// The quantities that the package's modules share. Each is a fixed-point integer.

// A temperature, or a difference of two, in thousandths of a degree. It has no range, because a
// faulty thermometer can report anything.
pub type Celsius = Decimal(3)

// A share of the heater's full power, in hundredths of a percent.
pub type Percent = Decimal(2) where 0 <= it <= 100

// Which of the vat's two relays are on.
pub data Switches { heater: Bool, cooler: Bool }
