import ./fixtures { line_of, own_part, penny_substitute, tape_offer }

test "each part and packaging has the lowest figure that any line gives it" {
  unsold = Stock.stated_on([
    line_of(own_part(), [penny_substitute(true, stock: 900)]),
    line_of(Part { number: "OWN", tape: tape_offer(stock: 0) }, id: 2),
    line_of(own_part(), [penny_substitute(false, stock: 70)], id: 3),
  ])

  expect unsold.left(("OWN", :tape)) == 0 and unsold.left(("OWN", :reel)) == 100_000
  expect unsold.left(("ALT", :tape)) == 70 and unsold.left(("ALT", :reel)) == 0
}
