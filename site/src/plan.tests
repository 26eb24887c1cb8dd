import ./fixtures { reel_offer, source_of, tape_offer }

test "the need is met whatever shares are suggested" {
  sources = [source_of(:reel, reel_offer(stock: 2000)), source_of(:tape, tape_offer(stock: 600))]
  expect settle(sources, 2500, [0, 0]).map(it => Int(it.placed)) == [1900, 600]
  expect settle(sources, 2500, [9999, -5]).map(it => Int(it.placed)) == [2000, 500]
  expect settle(sources, 300, [0, 300]).map(it => it.source.packaging) == [:tape]
}
