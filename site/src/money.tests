test "a total from 120 lines at the limits has a cost per board" {
  expect each_of(5_040_000_000_000_000, 1_000_000) == "$5,040,000,000.00"
}
