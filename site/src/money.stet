// Money. One resistor costs a fraction of a cent, so prices have five decimal places, and an amount
// is rounded to cents only when it becomes a row of the order.

pub type Usd = Decimal(2)
pub type FineUsd = Decimal(5)

// The upper limit, with the one on stock, keeps a line's cost well inside an Int.
pub type UnitPrice = FineUsd where 0 < it <= 10_000, "must be above 0, and at most 10,000"

const fine_units_per_cent = 1000

// Whether an amount is the nearest cent to one in thousandths of a cent. Half a cent rounds up.
pub spec fn is_to_the_cent(amount: Usd, exact: Int) -> Bool {
  -500 < amount.units * 1000 - exact <= 500
}

// What `count` pieces come to.
pub fn extend(price: UnitPrice, count: Size) -> Usd {
  claim is_to_the_cent(result, price.units * count)

  Usd.units((price.units * count + fine_units_per_cent / 2) / fine_units_per_cent)
}

pub fn to_float(amount: Usd) -> F64 { F64(amount.units) / 100.0 }

pub fn dollars(amount: Usd) -> Text {
  sign = if amount < 0 { "−" } else { "" }
  cents = amount.units.abs()
  "{sign}${(cents / 100).with_commas()}.{(cents % 100).zero_pad(2)}"
}

// Writes an amount's share for one of `count` boards. Under a dollar it has a third decimal place.
pub fn each_of(amount: Usd, count: Size) -> Text {
  require count >= 1

  mills = (i128(amount.units) * 20 + count) / (count * 2)
  if mills < 1000 { "$0.{Int(mills).zero_pad(3)}" } else { dollars(amount.div(count, :half_up)) }
}

// Writes a price with two decimal places, or as many more as it needs.
pub fn price_digits(price: FineUsd) -> Text {
  var digits = price.text()
  for _ in 0..3 {
    if digits.ends_with("0") { digits.truncate(digits.size - 1) }
  }

  digits
}

pub fn unit_dollars(price: FineUsd) -> Text { "${price_digits(price)}" }

expect extend(0.0021, 5000) == 10.50
expect extend(0.00499, 1) == 0.00 and extend(0.005, 1) == 0.01
expect dollars(1234.50) == "$1,234.50" and dollars(0.07) == "$0.07" and dollars(-0.07) == "−$0.07"
expect unit_dollars(0.0021) == "$0.0021" and unit_dollars(100) == "$100.00"
expect each_of(2.00, 3) == "$0.667" and each_of(20.00, 3) == "$6.67"
expect each_of(99.99, 100) == "$1.00"
