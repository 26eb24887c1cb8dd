import ./fixtures { reel_offer, source_of }

test "reels are emptied in turn, and the spare one stays sealed" {
  expect batches(Purchase(source_of(:reel, reel_offer(), waste: 20), 3500)) == [
    Batch { count: 3, placed: 980, wasted: 20 },
    Batch { count: 1, placed: 560, wasted: 20, surplus: 420 },
    Batch { count: 1, surplus: 1000 },
  ]
}

test "the batches hold just what the purchase does" (drawn: u16, waste: u8) {
  bought = Purchase(source_of(each(:reel, :tape), reel_offer(), waste), 1 + Int(drawn))
  expect batches(bought).sum(batch => batch.count * batch.placed) == bought.placed
  expect batches(bought).sum(batch => batch.count * batch.wasted) == bought.wasted()
  expect batches(bought).sum(batch => batch.count * batch.surplus) == bought.surplus()
}
