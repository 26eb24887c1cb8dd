import ./fixtures { offer_of, reel_offer, source_of, tape_offer }

test "a strip is loaded once, however long it is" {
  bought = Purchase(source_of(:tape, tape_offer(), waste: 20), 2500)
  expect (bought.quantity, bought.loadings, bought.wasted(), bought.surplus()) == (2520, 1, 20, 0)
  expect bought.spend() == Spend { placed: 75.00, wasted: 0.60, surplus: 0 }
  expect bought.bargain() is none
}

test "each reel is a loading, so the waste can call for another reel" {
  reels = source_of(:reel, reel_offer(), waste: 20)
  expect Purchase(reels, 1960).quantity == 2000

  bought = Purchase(reels, 1961)
  expect (bought.quantity, bought.wasted(), bought.surplus()) == (3000, 60, 979)
}

test "a reel that's bought only for its price stays sealed, and is all surplus" {
  bought = Purchase(source_of(:reel, reel_offer(), waste: 20), 3500)
  expect (bought.packages(), bought.loadings, bought.surplus()) == (5, 4, 1420)
  expect bought.spend() == Spend { placed: 52.50, wasted: 1.20, surplus: 21.30 }
  expect bought.bargain() == Bargain { enough: 4000, would_cost: 80.00 }
}

test "capacity leaves out the waste, and any stock that's less than a reel" {
  expect source_of(:reel, reel_offer(stock: 2999), waste: 20).capacity() == 1960
  expect source_of(:tape, tape_offer(stock: 2999), waste: 20).capacity() == 2979
}

test "a package that the loading would use up supplies nothing" {
  expect source_of(:reel, reel_offer(), waste: 1000).capacity() == 0
  expect source_of(:tape, tape_offer(stock: 15), waste: 20).capacity() == 0
}

test "every piece of a row pays its break's price, and the row is rounded once" {
  strip = source_of(:tape, offer_of(1, 9000, [(1, 0.0049), (1000, 0.00487), (5000, 0.0048)]))
  expect [1, 50, 990, 1000, 1500, 5000].map(placed => Purchase(strip, placed).amount())
    == [0.00, 0.25, 4.85, 4.87, 7.31, 24.00]
}
