// A station keeps the units that it was read in. Nothing is converted, so rounding can't make or
// break a tie.

// A temperature counts tenths of a degree, and rain tenths of a millimeter or hundredths of an
// inch. A day with less rain than `wet_day` is dry.
pub table Units | degrees: Str | depth: Str | rain_places: Int | wet_day: Int {
  metric        | "°C"         | "mm"       | 1                | 10
  us            | "°F"         | "in"       | 2                | 4
}

pub type Quantity = temperature | rain

pub fn Units.places(self, quantity: Quantity) -> Int {
  if quantity == :rain { @rain_places } else { 1 }
}

// Returns how many of a reading's steps make one degree, millimeter or inch.
pub fn Units.steps(self, quantity: Quantity) -> Int { 10.pow(@places(quantity)) }

pub fn Units.symbol(self, quantity: Quantity) -> Str {
  if quantity == :rain { @depth } else { @degrees }
}

pub fn Units.number(self, quantity: Quantity, reading: Int) -> Text {
  steps = @steps(quantity)
  sign = if reading < 0 { "−" } else { "" }
  "{sign}{reading.abs() / steps}.{(reading.abs() % steps).zero_pad(@places(quantity))}"
}

// This is for an axis, where "20" is better than "20.0".
pub fn Units.round_number(self, quantity: Quantity, reading: Int) -> Text {
  number = @number(quantity, reading)
  if reading % @steps(quantity) == 0 { number.cut('.').0 } else { number }
}

pub fn Units.show(self, quantity: Quantity, reading: Int) -> Text {
  "{@number(quantity, reading)} {@symbol(quantity)}"
}

expect Units.metric.show(:temperature, -3) == "−0.3 °C"
expect Units.metric.show(:rain, 1204) == "120.4 mm"
expect Units.us.show(:rain, 104) == "1.04 in"
