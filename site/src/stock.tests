import ./fixtures { line_of, own_part, penny_substitute, tape_offer }

test "each part and packaging has the lowest figure that any line gives it" {
  shelf = Stock.stated_on([
    line_of(own_part(), [penny_substitute(true, stock: 900)]),
    line_of(Part { number: "OWN", tape: tape_offer(stock: 0) }, id: 2),
    line_of(own_part(), [penny_substitute(false, stock: 70)], id: 3),
  ])

  expect shelf.left(("OWN", :tape)) == 0 and shelf.left(("OWN", :reel)) == 100_000
  expect shelf.left(("ALT", :tape)) == 70 and shelf.left(("ALT", :reel)) == 0
}
