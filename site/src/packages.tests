import ./fixtures { reel_offer, source_of }

test "reels are emptied in turn, and the spare one stays sealed" {
  expect lots(Purchase(source_of(:reel, reel_offer(), waste: 20), 3500)) == [
    Lot { count: 3, placed: 980, wasted: 20 },
    Lot { count: 1, placed: 560, wasted: 20, surplus: 420 },
    Lot { count: 1, surplus: 1000 },
  ]
}

test "the lots hold just what the purchase does" (drawn: u16, waste: u8) {
  bought = Purchase(source_of(each(:reel, :tape), reel_offer(), waste), 1 + Int(drawn))
  expect lots(bought).sum(lot => lot.count * lot.placed) == bought.placed
  expect lots(bought).sum(lot => lot.count * lot.wasted) == bought.wasted()
  expect lots(bought).sum(lot => lot.count * lot.surplus) == bought.surplus()
}
