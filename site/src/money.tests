test "a total from 120 lines at the limits has a cost per board" {
  expect each_of(5_040_000_000_000_000, 1_000_000) == "$5,040,000,000.00"
}

test "any total's share is right to the last place that's shown" (drawn: Int, boards: u32) {
  (cents, count) = (drawn & Int.max_value(), 1 + Int(boards) % 1_000_000)
  written = each_of(Usd.units(cents), count)
  shown =
    written.replace("$", "").replace(",", "").replace(".", "").to_int() else panic("{written}")
  per_cent = if written.starts_with("$0.") { 10 } else { 1 }
  expect (i128(shown) * count - i128(cents) * per_cent).abs() * 2 <= count
}
