import random
import ./fixtures { OfferSeed, offer_of, reel_offer, source_of, tape_offer }
import ./money { FineUsd }
import ./offer { Packaging, Quantity }
import ./plan
import ./slow_model { slow_costs }

fn bought(sources: [Source], need: Size) -> List<Text> {
  purchases = plan.settle(sources, need, cheapest_shares(sources, need).shares)
  purchases.map(it => "{it.source.part_number} {it.source.packaging.name} {it.quantity}")
}

fn reel_and_tape(reel_stock: Pieces = 100_000, tape_stock: Pieces = 100_000) -> List<Source> {
  [source_of(:reel, reel_offer(reel_stock), 20), source_of(:tape, tape_offer(tape_stock), 20)]
}

fn as_substitute(source: Source) -> Source {
  Source { ..source, part_number: "ALT", is_substitute: true }
}

test "tape gives way to a reel, and then makes up the rest after whole reels" {
  // A reel is $20, which buys 666 pieces of tape.
  expect bought(reel_and_tape(), 646) == ["OWN tape 666"]
  expect bought(reel_and_tape(), 647) == ["OWN reel 1000"]

  // Two reels place 1,960, and the strip for the other 140 loses 20 of its own.
  expect bought(reel_and_tape(), 2100) == ["OWN reel 2000", "OWN tape 160"]
}

test "when one packaging runs low, the other takes over" {
  expect bought(reel_and_tape(reel_stock: 1500), 3000) == ["OWN reel 1000", "OWN tape 2040"]
  expect bought(reel_and_tape(tape_stock: 50), 31) == ["OWN reel 1000"]
}

test "a substitute at the same price isn't used" {
  sources = reel_and_tape().map(as_substitute) + reel_and_tape()
  expect bought(sources, 2100) == ["OWN reel 2000", "OWN tape 160"]
}

test "a search that's cut short says so, and its answer still meets the need" {
  found = cheapest_shares(reel_and_tape(), 2100, max_branches: 1)
  expect not found.is_cheapest and found.shares.sum() >= 2100
}

test "equal prices can use up the search, after it has found the cheapest answer" {
  by_twos = source_of(:tape, offer_of(2, 40, [(1, 0.01)]))
  found = cheapest_shares([by_twos, by_twos, by_twos, by_twos], 61)
  expect not found.is_cheapest and found.shares.sum() == 62
}

test "among nine approved parts, the search finds the one with enough reels to reach a break" {
  reels = List.filled_by(9, at => {
    terms = offer_of(5000, if at == 8 { 35_000 } else { 10_000 }, [(5000, 0.003), (25_000, 0.002)])
    source_of(:reel, terms, 60)
  })

  strip = source_of(:tape, offer_of(1, 5000, [(1, 0.10), (100, 0.011), (1000, 0.006)]), 60)

  // Three reels and a strip would do, for $53.04, but five reels are $50.00.
  expect bought(reels + List.filled(9, strip), 16_100) == ["OWN reel 25000"]
}

fn expect_cheapest(sources: [Source], most: Size, every_nth: Quantity, max_branches: Size) {
  for need, cost in slow_costs(sources, most) {
    if need % every_nth != 0 { continue }
    expect (cost is not none) == (need <= plan.capacity(sources))
    if cost is none { continue }
    found = cheapest_shares(sources, need, max_branches)
    expect found.is_cheapest
    expect plan.settle(sources, need, found.shares).sum(it => it.source.offer.cost(it.quantity))
      == cost
  }
}

test "no mix is cheaper than the search's, with odd little price lists" (
  seeds: [OfferSeed; 4],
  waste: u8,
) {
  sources = List.filled_by(4, at => {
    packaging = if at < 2 { Packaging.reel } else { Packaging.tape }
    source = source_of(packaging, seeds[at].offer(if at < 2 { 12 } else { 3 }), Int(waste) % 4)
    if at % 2 == 1 { as_substitute(source) } else { source }
  })

  // These lists are full of equal prices, so the search is given room to finish.
  expect_cheapest(sources, 100, 7, 1_000_000)
}

test "no mix is cheaper than the search's, with prices that fall as a supplier's do" {
  var rng = random.new(u64(each(0..12))), sources = List<Source>()
  waste = rng.below(12)
  for at in 0..6 {
    (packaging, multiple, base) = if at < 3 {
      (Packaging.reel, 100 + 50 * rng.below(4), 40 + rng.below(20))
    } else {
      (Packaging.tape, [1, 5, 10][rng.below(3)], 60 + rng.below(30))
    }

    terms = offer_of(multiple, rng.below(700), [
      (1, FineUsd.units(base * 30)),
      (10, FineUsd.units(base * 14)),
      (100, FineUsd.units(base * 10)),
      (500, FineUsd.units(base * 8)),
    ])

    sources.push(source_of(packaging, terms, waste))
  }

  expect_cheapest(sources, 1500, 7, usual_max_branches)
}

test "wherever the search stops, no one offer would cover the need for less" (
  seeds: [OfferSeed; 6],
  waste: u8,
  drawn: u8,
) {
  sources = List.filled_by(6, at => {
    packaging = if at < 3 { Packaging.reel } else { Packaging.tape }
    source = source_of(packaging, seeds[at].offer(if at < 3 { 12 } else { 3 }), Int(waste) % 4)
    if at % 3 > 0 { as_substitute(source) } else { source }
  })

  need = 1 + Int(drawn) % 40
  cheapest = sources.filter_map(it => slow_costs([it], need)[need]).min() else return
  for max_branches in 0..6 {
    shares = cheapest_shares(sources, need, max_branches).shares
    expect plan.settle(sources, need, shares).sum(it => it.source.offer.cost(it.quantity))
      <= cheapest
  }
}
