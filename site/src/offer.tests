import ./fixtures { OfferSeed, offer_of, reel_offer, tape_offer }

test "a break's price starts at its own quantity" {
  expect tape_offer().unit_price(99) == 0.10
  expect tape_offer().unit_price(100) == 0.04
  expect tape_offer().unit_price(90_000) == 0.03
}

test "more is ordered when it costs less, but not when it costs the same" {
  // 100 pieces cost $4.00, and so do 40.
  expect tape_offer().cheapest(40) == 40
  expect tape_offer().cheapest(41) == 100

  // Four reels cost $80, and five cost $75.
  expect reel_offer().cheapest(3000) == 3000
  expect reel_offer().cheapest(3001) == 5000
}

test "the cheapest quantity may be several breaks away" {
  expect offer_of(1, 9000, [(1, 1.00), (10, 0.99), (100, 0.01)]).cheapest(5) == 100
}

test "a break that's beyond the stock isn't used" {
  expect tape_offer(stock: 99).cheapest(90) == 90
  expect tape_offer(stock: 99).cheapest(100) is none
  expect reel_offer(stock: 1999).cheapest(1001) is none
}

test "an order is rounded up to the minimum, and then to the multiple" {
  by_twenties = offer_of(20, 500, [(50, 0.10), (110, 0.05)])
  expect by_twenties.cheapest(1) == 60
  expect by_twenties.cheapest(61) == 120
}

test "the cheapest quantity is the one that trying them all finds" (seed: OfferSeed, drawn: u8) {
  (terms, wanted) = (seed.offer(6), Int(drawn) % 40)
  var best: Quantity? = none
  for quantity in max(wanted, 1)..=terms.stock {
    if not terms.sells(quantity) { continue }
    if best is some(found) and terms.cost(found) <= terms.cost(quantity) { continue }
    best = quantity
  }

  expect terms.cheapest(wanted) == best
}
