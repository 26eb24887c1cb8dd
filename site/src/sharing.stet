// Finds a way to share out the stock that covers a line which the others have left short. It
// ignores prices, and like the search it only makes a suggestion. Its word that there's no way is
// trusted, though, so it has to try every branch before it says so.
//
// The lines take turns, and each takes no more than it needs. If one can't, it asks another to give
// up the difference. That line may give all of it, none or some, and each of those is a branch. A
// branch ends when a line has nobody left to ask.
import ./offer { Pieces }
import ./source { Source }
import ./stock { Item, Stock }
import ./supply { item_of }

// The work is counted in offers looked at. Showing that there's no way can take far more of it than
// finding one, so the search stops here, and the line's shortage is left unsettled.
pub const usual_max_steps = 20_000

// How much of each item one line gets.
pub type Share = List<(Item, Pieces)>

// `sources` have the whole stock, before any line has bought. A short line's `share` is empty.
pub data Demand { need: Size, sources: List<Source>, share: Share }

// `shares` has one for each line, or is none if no more lines are covered than before. `ruled_out`
// has the positions of the lines that no order could cover together with those that have a share.
pub data Findings { shares: List<Share>?, ruled_out: List<Size> }

// Short lines are tried in order, and no line loses its share to another.
pub fn cover_more(take demands: List<Demand>, max_steps: Size = usual_max_steps) -> Findings {
  var hopeful = List<Size>(), ruled_out = List<Size>(), has_gained = false
  for at, it in demands {
    if not it.share.is_empty() { continue }
    if it.need <= it.sources.sum(source => source.capacity()) {
      hopeful.push(at)
    } else {
      ruled_out.push(at)
    }
  }

  for short in hopeful {
    group = competitors(demands, short)
    match share_out(group.map(at => demands[at]), max_steps / hopeful.size) {
      :shared(shares) => {
        for place, at in group { demands[at].share = shares[place] }
        has_gained = true
      }
      :no_way => ruled_out.push(short)
      :stopped => {}
    }
  }

  Findings { shares: if has_gained { demands.map(it => it.share) } else { none }, ruled_out }
}

// For each line, the stock that the lines after it are counting on.
pub fn held_back(shares: [Share]) -> List<Stock> {
  var held = List<Stock>(), later = Stock()
  for share in reverse shares {
    held.push(copy later)
    for (item, count) in share { later.add(item, count) }
  }

  held.reversed()
}

// A short line, then the covered lines that may buy any item that it may, and so on from those.
fn competitors(demands: [Demand], short: Size) -> List<Size> {
  var group: List<Size> = [short], items = Set<Item>(), done = 0
  while done < group.size {
    for at in group[done..] {
      for source in demands[at].sources { items.add(item_of(source)) }
    }

    done = group.size
    for at, it in demands {
      if it.share.is_empty() or group[..done].has(at) { continue }
      if it.sources.any(source => items.has(item_of(source))) { group.push(at) }
    }
  }

  group
}

// One line's use of one offer. `pool` is the position of the item's stock.
type Draw { line: Size, pool: Size, source: Source }

// The orders that a draw may still be given. `low` is 0, or a quantity that's sold.
type Range { low: Pieces, high: Pieces }

type Attempt = covered(List<Pieces>) | hopeless | ask(draw: Size, has: Pieces, to_keep: Pieces)

type Outcome = shared(List<Share>) | no_way | stopped

fn share_out(group: [Demand], max_steps: Size) -> Outcome {
  var draws = List<Draw>(), pools = Map<Item, Size>(), stocks = List<Int>()
  for line, demand in group {
    for source in demand.sources {
      pool = pools.get_or_insert(item_of(source), stocks.size)
      if pool == stocks.size { stocks.push(source.offer.stock) }
      draws.push(Draw { line, pool, source })
    }
  }

  // A plain shortage shows in the sums, either for all the items or for the short line's own.
  own = Set.of(group[0].sources.map(item_of))
  if least_taken(group, Set.of(pools.keys())) > stocks.sum()
      or least_taken(group, own) > group[0].sources.sum(it => Int(it.offer.stock)) {
    return :no_way
  }

  // Giving way usually works, so the fewer lines that refuse to, the sooner a branch is tried.
  // There are many ways to give up just some of the pieces, so those come last.
  var pending = Deque<List<Range>>(), partial = Deque<List<Range>>()
  pending.push_back(draws.map(it => Range { low: 0, high: it.source.offer.stock }))
  for _ in 0..=max_steps / draws.size {
    ranges = pending.pop_front() else partial.pop_front() else break
    match attempt(group, draws, ranges, stocks) {
      :covered(quantities) => return :shared(shares_of(group.size, draws, quantities))
      :hopeless => {}
      :ask(at, has, to_keep) => {
        more = draws[at].source.offer.smallest(to_keep + 1) else panic("it had more than that")
        pending.push_front(narrowed(ranges, at, Range { ..ranges[at], high: to_keep }))
        pending.push_back(narrowed(ranges, at, Range { ..ranges[at], low: has }))
        if more < has {
          partial.push_back(narrowed(ranges, at, Range { low: more, high: has - 1 }))
        }
      }
    }
  }

  if pending.is_empty() and partial.is_empty() { :no_way } else { :stopped }
}

// How many pieces the lines must take from these items, even if each had all the others to itself.
fn least_taken(group: [Demand], items: Set<Item>) -> Int {
  group.sum(it => {
    elsewhere =
      it.sources.sum(source => if items.has(item_of(source)) { 0 } else { source.capacity() })

    // A line that takes any loads the machine at least once.
    if it.need > elsewhere { it.need - elsewhere + it.sources[0].waste } else { 0 }
  })
}

fn attempt(group: [Demand], draws: [Draw], ranges: [Range], stocks: [Int]) -> Attempt {
  var quantities = ranges.map(it => it.low), left: List<Int> = copy stocks, first = 0
  for at, it in draws { left[it.pool] -= quantities[at] }

  for demand in group {
    end = first + demand.sources.size
    var missing = Int(demand.need)
    for at in first..end { missing -= draws[at].source.usable(quantities[at]) }

    // A part-used reel strands the most stock, so it's the last resort.
    for may_leave_some in [false, true] {
      for at in first..end {
        Draw { pool, source, .. } = draws[at]
        per_reel = if source.packaging == :reel { max(1, source.usable_per_reel()) } else { 1 }
        wanted = if may_leave_some { missing } else { missing / per_reel * per_reel }
        room = min(ranges[at].high, quantities[at] + left[pool])
        raised = raise(source, quantities[at], wanted, room)
        missing -= source.usable(raised) - source.usable(quantities[at])
        left[pool] -= raised - quantities[at]
        quantities[at] = raised
      }
    }

    if missing > 0 {
      for at in first..end {
        Draw { pool, source, .. } = draws[at]
        more = raise(source, quantities[at], missing, ranges[at].high) - quantities[at]
        if more == 0 { continue }
        for rival in reverse 0..first {
          if draws[rival].pool == pool and quantities[rival] > ranges[rival].low {
            has = quantities[rival]
            return :ask(rival, has, max(ranges[rival].low, has - (more - left[pool])))
          }
        }
      }

      return :hopeless
    }

    first = end
  }

  :covered(quantities)
}

// The least order that places `missing` more pieces than `quantity` does, or as many more as an
// order of up to `most` can.
fn raise(source: Source, quantity: Pieces, missing: Int, most: Pieces) -> Pieces {
  largest = most / source.offer.multiple * source.offer.multiple
  if not source.offer.sells(largest) { return quantity }
  placed = min(source.usable(quantity) + missing, source.usable(largest))
  if placed <= source.usable(quantity) { quantity } else { source.smallest_for(placed) }
}

fn narrowed(take ranges: List<Range>, at: Size, range: Range) -> List<Range> {
  ranges[at] = range
  ranges
}

fn shares_of(lines: Size, draws: [Draw], quantities: [Pieces]) -> List<Share> {
  var shares = List.filled(lines, Share())
  for at, it in draws {
    if quantities[at] > 0 { shares[it.line].push((item_of(it.source), quantities[at])) }
  }

  shares
}
