test "each line has to leave all that the lines after it have" {
  item: Item = ("A", :tape)
  reserved = for_later_lines([
    [(:stock(item), 1), (:lot(0), 2)],
    [(:stock(item), 10), (:lot(1), 20)],
    [(:stock(item), 100), (:lot(1), 200)],
  ])

  expect reserved.map(it => [it.stock(item), it.lot(0), it.lot(1)])
    == [[110, 0, 220], [100, 0, 200], [0, 0, 0]]
}
