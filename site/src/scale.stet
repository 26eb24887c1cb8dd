// The axes of a chart, and the paths that are drawn on them. A position is a percentage.

// A logarithmic axis, on which each doubling takes the same room.
pub data Scale { low: F64, high: F64 } where 0.0 < low < high

pub fn Scale.place(self, value: F64) -> F64 {
  100.0 * (max(value, @low) / @low).ln() / (@high / @low).ln()
}

// Round values to label. It uses the finest series that doesn't crowd the axis.
pub fn Scale.ticks(self, most: Size) -> List<F64> {
  series: List<List<F64>> = [
    [1.0, 1.2, 1.5, 2.0, 2.5, 3.0, 4.0, 5.0, 6.0, 8.0],
    [1.0, 2.0, 3.0, 5.0],
    [1.0, 3.0],
  ]
  for leads in series {
    found = @multiples(leads)
    if found.size <= most { return found }
  }

  @multiples([1.0])
}

// The values on the axis that are one of `leads` times a power of ten.
pub fn Scale.multiples(self, leads: [F64]) -> List<F64> {
  var found = List<F64>(), exponent = @low.log10().floor()
  while 10.0.pow(exponent) <= @high {
    found.extend(leads.map(lead => lead * 10.0.pow(exponent)).filter(it => @low <= it <= @high))
    exponent += 1.0
  }

  found
}

// Up to five evenly spaced round values for a plain axis, of which the last is at least `most`.
pub fn even_ticks(most: F64) -> List<F64> {
  step = Scale { low: most / 5.0, high: most }.multiples([1.0, 2.0, 5.0])[0]
  List.filled_by((most / step).ceil().to_int_clamped(1, 6), at => F64(at + 1) * step)
}

// A point's `up` is measured from the bottom of the chart.
pub data Spot { across: F64, up: F64 }

pub fn line_through(spots: [Spot]) -> Text {
  spots.map(it => "{it.across.to_fixed(2)},{(100.0 - it.up).to_fixed(2)}").join(" ")
}

pub fn area_under(spots: [Spot]) -> Text {
  (some(first), some(last)) = (spots.first(), spots.last()) else return ""
  line_through([Spot { ..first, up: 0.0 }] + spots + [Spot { ..last, up: 0.0 }])
}

// Writes a round amount with no more decimal places than it needs.
pub fn tick_dollars(value: F64) -> Text {
  if value >= 1.0 and value == value.round() {
    return "${value.to_int_clamped(0, Int.max_value()).with_commas()}"
  }

  "${value.to_fixed(if value >= 0.1 { 2 } else if value >= 0.01 { 3 } else { 5 })}"
}

test "each power of ten takes the same room" {
  axis = Scale { low: 1.0, high: 10_000.0 }
  expect [1.0, 10.0, 10_000.0].map(it => axis.place(it).round()) == [0.0, 25.0, 100.0]
}

test "a wider range has sparser ticks" {
  expect Scale { low: 1.9, high: 4.2 }.ticks(7).map(tick_dollars) == ["$2", "$2.50", "$3", "$4"]
  expect Scale { low: 1.9, high: 33.0 }.ticks(7) == [2.0, 3.0, 5.0, 10.0, 20.0, 30.0]
}
