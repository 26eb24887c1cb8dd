import random
import ./fixtures { OfferSeed, offer_of, source_of }

test "a split keeps each quantity that's sold in just one of its ranges" (
  offer: OfferSeed,
  seed: u64,
) {
  var rng = random.new(seed)
  terms = offer.offer(6)
  sold = List.filled_by(terms.stock + 1, at => at).filter(it => it == 0 or terms.sells(it))
  if sold.size < 2 { return }
  at = 1 + rng.below(sold.size - 1)
  (low, has) = (sold[rng.below(at)], sold[at])
  whole = Range { low, high: has + rng.below(terms.stock - has + 1) }
  parts = split(whole, Request { draw: 0, has, to_keep: low + rng.below(has - low) }, terms)

  var ranges: List<Range> = [parts.agrees, parts.refuses]
  if parts.between is some(range) { ranges.push(range) }
  for quantity in sold {
    expect ranges.count(it => it.low <= quantity <= it.high)
      == if whole.low <= quantity <= whole.high { 1 } else { 0 }
  }
}

test "a search that won't ask for a lot never says that there's no way, if that might do" {
  lots = [Loadable { lot: 7, number: "X", rank: 0, pieces: 10, free: 10 }]
  tape = source_of(:tape, offer_of(1, 10, [(1, 0.01)]))
  demands = [
    Demand { need: 10, sources: [tape], lots, share: [] },
    Demand { need: 10, sources: [], lots, share: [] },
  ]
  var spent = 0
  contest = Contest(demands, [0, 1])
  expect contest.search(:stock_only, 1000, edit spent) == :stopped
  expect contest.search(:stock_and_lots, 1000, edit spent)
    == :shared([(0, [(:stock(("OWN", :tape)), 10)]), (1, [(:lot(7), 10)])])
}
