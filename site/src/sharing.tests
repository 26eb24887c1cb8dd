import random
import ./fixtures { offer_of, source_of }
import ./offer { Packaging, Pieces, Quantity }
import ./picking { Loadable }
import ./source { Source }

fn on_offer(
  number: Str,
  stock: Pieces,
  packaging: Packaging = :tape,
  multiple: Quantity = 1,
  waste: Pieces = 0,
) -> Source {
  Source {
    ..source_of(packaging, offer_of(multiple, stock, [(1, 0.01)]), waste),
    part_number: number,
  }
}

fn tape(number: Str, pieces: Pieces) -> Share { [(:stock((number, :tape)), pieces)] }

test "each line of a chain moves over, and a line that has no part in it is left alone" {
  (a, b, c, d) = (on_offer("A", 10), on_offer("B", 10), on_offer("C", 10), on_offer("D", 50))
  demands = [
    Demand { need: 10, sources: [b, a], share: tape("B", 10) },
    Demand { need: 10, sources: [d], share: tape("D", 50) },
    Demand { need: 10, sources: [c, b], share: tape("C", 10) },
    Demand { need: 10, sources: [c], share: [] },
  ]
  expect cover_more(demands).shares == [tape("A", 10), tape("D", 50), tape("B", 10), tape("C", 10)]
}

test "a covered line keeps its place, and then the first short line that fits gets what's spare" {
  a = on_offer("A", 100)
  demands = [
    Demand { need: 40, sources: [a], share: tape("A", 100) },
    Demand { need: 61, sources: [a], share: [] },
    Demand { need: 50, sources: [a], share: [] },
    Demand { need: 50, sources: [a], share: [] },
  ]
  expect cover_more(demands).shares == [tape("A", 40), [], tape("A", 50), []]
  expect cover_more(demands).ruled_out == [1, 3]
  expect cover_more(demands[..2]) == Findings { shares: none, ruled_out: [1] }
}

test "a search that's cut short suggests nothing, and rules nothing out" {
  (a, b, c) = (on_offer("A", 10), on_offer("B", 10), on_offer("C", 10))
  demands = [
    Demand { need: 10, sources: [c], share: tape("C", 10) },
    Demand { need: 10, sources: [c, b, a], share: [] },
  ]
  expect cover_more(demands, max_steps: 0) == Findings { shares: none, ruled_out: [] }
  expect cover_more(demands).shares is not none
}

test "a line is ruled out once every branch has been tried, though there are pieces enough" {
  reels = on_offer("A", 30, :reel, 10)
  demands = [
    Demand { need: 11, sources: [reels], share: [(:stock(("A", :reel)), 20)] },
    Demand { need: 11, sources: [reels], share: [] },
  ]
  expect cover_more(demands) == Findings { shares: none, ruled_out: [1] }
}

test "a plain shortage is ruled out at once, though a rival has plenty of some other part" {
  (a, b, c) = (on_offer("A", 5000), on_offer("B", 5000), on_offer("C", 500_000))
  need: Size = each(4000, 4001, 6000)
  demands = [
    Demand { need: 6000, sources: [a, b], share: tape("A", 5000) + tape("B", 1000) },
    Demand { need, sources: [a, b], share: [] },
    Demand { need: 6000, sources: [c, a], share: tape("C", 6000) },
  ]
  expect cover_more(demands, max_steps: 0).ruled_out.has(1) == (need > 4000)
}

test "ten lines fit into just the reels and tape that they need" (seed: u64) {
  var rng = random.new(seed)
  orders = List.filled_by(10, _ => (rng.below(5), 100 + rng.below(2900)))
  sources = [
    on_offer("A", orders.sum(it => it.0 * 3000), :reel, 3000, waste: 30),
    on_offer("A", orders.sum(it => it.1), waste: 30),
  ]

  demands =
    orders.map(((reels, strip)) => Demand { need: reels * 2970 + strip - 30, sources, share: [] })
  shares = cover_more(demands).shares else panic("they fit")
  expect shares.map(share => share.sum(it => Int(it.1))) == orders.map(it => it.0 * 3000 + it.1)
}

fn lots_of_x(sizes: [Pieces]) -> List<Loadable> {
  List.filled_by(sizes.size, lot => {
    Loadable { lot, number: "X", rank: 0, pieces: sizes[lot], free: sizes[lot] }
  })
}

fn lot(at: Size, pieces: Pieces) -> Share { [(:lot(at), pieces)] }

test "a line gives up only the part of a lot that the short line can't buy" {
  (x, y, lots) = (on_offer("X", 25), on_offer("Y", 1000), lots_of_x([60]))
  demands = [
    Demand { need: 60, sources: [x, y], lots, share: lot(0, 60) },
    Demand { need: 60, sources: [x], lots, share: [] },
  ]
  expect cover_more(demands).shares == [tape("Y", 35) + lot(0, 25), tape("X", 25) + lot(0, 35)]
}

test "a line keeps its lot if giving up surplus stock is enough" {
  (x, lots) = (on_offer("X", 100), lots_of_x([60]))
  demands = [
    Demand { need: 80, sources: [x], lots, share: tape("X", 100) + lot(0, 60) },
    Demand { need: 80, sources: [x], lots, share: [] },
  ]
  expect cover_more(demands).shares == [tape("X", 20) + lot(0, 60), tape("X", 80)]
}

test "a thousand lots can change hands" {
  lots = lots_of_x(List.filled(1000, 10))
  demands = [
    Demand { need: 10_000, sources: [on_offer("Y", 10_000)], lots, share: lot(0, 10) },
    Demand { need: 10_000, sources: [], lots, share: [] },
  ]
  expect cover_more(demands).shares?.map(it => it.size) == [1, 1000]
}

test "the sums allow for the waste of loading each lot" {
  lots = lots_of_x(List.filled(40, 10))
  need: Size = each(140, 141)
  demands = [
    Demand { need: 140, sources: [], lots, lot_waste: 3, share: lot(0, 10) },
    Demand { need, sources: [], lots, lot_waste: 3, share: [] },
  ]
  expect cover_more(demands, max_steps: 0).ruled_out.has(1) == (need > 140)
}
