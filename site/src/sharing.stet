// Finds a way to share out the stock and the shelf that covers a line which the others have left
// short. It ignores prices, and like the search it only makes a suggestion. Its word that there's
// no way is trusted, though, so it has to try every branch before it says so.
//
// The lines take turns, and each takes no more than it needs. If one can't, it asks another to give
// up the difference. That line may give all of it, none or some, and each of those is a branch. A
// branch ends when a line has nobody left to ask.
import ./offer { Offer, Pieces, PriceBreak }
import ./picking { Loadable }
import ./reserving { Pool, Share }
import ./source { Source }
import ./stock { Item }
import ./supply { item_of }

// The work is counted in offers and lots looked at. Showing that there's no way can take far more
// of it than finding one, so the search stops here, and the line's shortage is left unsettled.
pub const usual_max_steps = 20_000

// `sources` have the whole stock and `lots` are whole too, as they are before any line's turn.
// Loading one of those loses `lot_waste`. A short line's `share` is empty.
pub data Demand {
  need: Size,
  sources: List<Source>,
  share: Share,
  lots: List<Loadable> = [],
  lot_waste: Pieces = 0,
}

fn Demand.has_enough_alone(self) -> Bool {
  @need <= @sources.sum(source => source.capacity()) + picking.capacity(@lots, @lot_waste)
}

// The pools that a line may use, and the pieces in each.
pub fn Demand.pools(self) -> List<(Pool, Pieces)> {
  @sources.map(it => (Pool.stock(item_of(it)), it.offer.stock))
    + @lots.map(it => (Pool.lot(it.lot), it.free))
}

// `shares` has one for each line, or is none if no more lines are covered than before. `ruled_out`
// has the positions of the lines that no order could cover together with those that have a share.
pub data Findings { shares: List<Share>?, ruled_out: List<Size> }

// Short lines are tried in order, and no line loses its share to another.
pub fn cover_more(take demands: List<Demand>, max_steps: Size = usual_max_steps) -> Findings {
  var hopeful = List<Size>(), ruled_out = List<Size>(), has_gained = false
  for at, it in demands {
    if not it.share.is_empty() { continue }
    if it.has_enough_alone() { hopeful.push(at) } else { ruled_out.push(at) }
  }

  if hopeful.is_empty() { return Findings { shares: none, ruled_out } }
  outline = Outline(demands)
  var spent = 0
  for short in hopeful {
    group = competitors(demands, outline, short)
    match make_room(demands, outline, group, max_steps / hopeful.size, edit spent) {
      :shared(shares) => {
        for (at, share) in shares { demands[at].share = share }
        has_gained = true
      }
      :no_way => ruled_out.push(short)
      :stopped => {}
    }
  }

  Findings { shares: if has_gained { demands.map(it => it.share) } else { none }, ruled_out }
}

// A share for every one of these lines, if it finds a way. The line at `neediest` is looked to
// first. The steps that it takes are added to `spent`.
pub fn cover_all(
  demands: [Demand],
  neediest: Size,
  max_steps: Size,
  edit spent: Int,
) -> List<Share>? {
  if not demands.all(it => it.has_enough_alone()) { return none }
  positions: List<Size> = List.filled_by(demands.size, at => at)
  group = [neediest] + positions.filter(at => at != neediest)
  :shared(shares) =
    make_room(demands, Outline(demands), group, max_steps, edit spent) else return none
  shares.sorted_by(it => it.0).map(it => it.1)
}

// A pool, except that all of a part's lots count as one, since there may be a great many.
type Supply = stock(Item) | shelf(Text)

// `capacities` has the most that each line could place from each of its supplies. `totals` has the
// pieces in each supply, less the least that loading each of its lots would waste.
type Outline { capacities: List<List<(Supply, Int)>>, totals: Map<Supply, Int> }

fn Outline.new(demands: [Demand]) -> Outline {
  var capacities = List<List<(Supply, Int)>>(), totals = Map<Supply, Int>()
  var counted = Map<Size, Int>()
  for demand in demands {
    var of_line = List<(Supply, Int)>(), by_part = Map<Text, Int>()
    for source in demand.sources {
      of_line.push((:stock(item_of(source)), source.capacity()))
      totals[:stock(item_of(source))] = source.offer.stock
    }

    for it in demand.lots {
      usable = it.free - demand.lot_waste
      by_part.get_or_insert(it.number, 0) += usable
      more = usable - (counted.get(it.lot) else 0)
      if more <= 0 { continue }
      totals.get_or_insert(:shelf(it.number), 0) += more
      counted[it.lot] = usable
    }

    for number, usable in by_part { of_line.push((:shelf(number), usable)) }
    capacities.push(of_line)
  }

  Outline { capacities, totals }
}

fn Outline.supplies(self, lines: [Size]) -> Set<Supply> {
  Set.of(lines.flat_map(at => @capacities[at].map(it => it.0)))
}

// `shared` has the position of each line that took part, and its share.
type Outcome = shared(List<(Size, Share)>) | no_way | stopped

// `group` has the position of a short line, and then those of the lines that may make room for it.
fn make_room(
  demands: [Demand],
  outline: Outline,
  group: [Size],
  max_steps: Size,
  edit spent: Int,
) -> Outcome {
  // A plain shortage shows in the sums, either for all the supplies or for the short line's own.
  for supplies in [outline.supplies(group), outline.supplies(group[..1])] {
    needed = group.sum(at => least_taken(demands[at], outline.capacities[at], supplies))
    if needed > supplies.map(it => outline.totals[it]).sum() { return :no_way }
  }

  lot_count = group.sum(at => demands[at].lots.size)
  if lot_count == 0 { return share_out(demands, group, max_steps, edit spent) }
  if lot_count > max_steps { return :stopped }

  // It's best if every line keeps its turn at the shelf. Failing that, they keep it until they're
  // asked for a lot. That's one lot at a time, so where many have to move, the short line goes
  // first.
  (as_listed, steps) = (group.sorted(), max_steps / 3)
  stock_only = share_out(demands, as_listed, steps, edit spent, may_ask_for_lots: false)
  if stock_only is :shared(_) { return stock_only }
  in_turn = share_out(demands, as_listed, steps, edit spent)
  if in_turn is :stopped { share_out(demands, group, steps, edit spent) } else { in_turn }
}

// A short line, then the covered lines that may use any supply that it may, and so on from those.
fn competitors(demands: [Demand], outline: Outline, short: Size) -> List<Size> {
  var group: List<Size> = [short], supplies = Set<Supply>(), done = 0
  while done < group.size {
    for at in group[done..] {
      for (it, _) in outline.capacities[at] { supplies.add(it) }
    }

    done = group.size
    for at, it in demands {
      if it.share.is_empty() or group[..done].has(at) { continue }
      if outline.capacities[at].any(((supply, _)) => supplies.has(supply)) { group.push(at) }
    }
  }

  group
}

// How many pieces a line must take from these supplies, even if it had all the others to itself.
fn least_taken(demand: Demand, capacities: [(Supply, Int)], supplies: Set<Supply>) -> Int {
  elsewhere = capacities.sum(((it, capacity)) => if supplies.has(it) { 0 } else { capacity })
  if demand.need <= elsewhere { return 0 }

  // It loads the machine at least once. If that may be a lot, the totals have allowed for it.
  may_be_lot = capacities.any(((it, _)) => it is :shelf(_) and supplies.has(it))
  demand.need - elsewhere + if may_be_lot { 0 } else { demand.sources[0].waste }
}

// One line's use of one offer or lot. `pool` is the position of what it draws on.
type Draw { line: Size, pool: Size, source: Source }

// The orders that a draw may still be given. `low` is 0, or a quantity that's sold.
type Range { low: Pieces, high: Pieces }

type Attempt = covered(List<Pieces>) | hopeless | ask(draw: Size, has: Pieces, to_keep: Pieces)

// A lot is like cut tape: any length can be taken, and it's loaded once. Its price is never read.
fn as_source(lot: Loadable, waste: Pieces) -> Source {
  Source {
    part_number: lot.number,
    is_substitute: lot.rank > 0,
    packaging: :tape,
    offer: Offer { multiple: 1, stock: lot.free, breaks: [PriceBreak { from: 1, price: 1 }] },
    waste,
  }
}

// The lots come last, so that a line asks for stock before it asks for a place on the shelf.
fn Demand.offers(self) -> List<(Pool, Source)> {
  @sources.map(it => (Pool.stock(item_of(it)), it))
    + @lots.map(it => (Pool.lot(it.lot), as_source(it, @lot_waste)))
}

// `group` has the positions of the lines, in the order that they take their turns.
fn share_out(
  demands: [Demand],
  group: [Size],
  max_steps: Size,
  edit spent: Int,
  may_ask_for_lots: Bool = true,
) -> Outcome {
  var draws = List<Draw>(), pools = Map<Pool, Size>(), stocks = List<Int>()
  for line in group {
    for (drawn_on, source) in demands[line].offers() {
      pool = pools.get_or_insert(drawn_on, stocks.size)
      if pool == stocks.size { stocks.push(source.offer.stock) }
      draws.push(Draw { line, pool, source })
    }
  }

  // Giving way usually works, so the fewer lines that refuse to, the sooner a branch is tried.
  // There are many ways to give up just some of the pieces, so those come last.
  var pending = Deque<List<Range>>(), partial = Deque<List<Range>>()
  pending.push_back(draws.map(it => Range { low: 0, high: it.source.offer.stock }))
  for _ in 0..=max_steps / draws.size {
    ranges = pending.pop_front() else partial.pop_front() else break
    spent += draws.size
    match attempt(demands, group, draws, ranges, stocks, may_ask_for_lots) {
      :covered(quantities) => return :shared(shares_of(draws, pools.keys(), quantities))
      :hopeless => {}
      :ask(at, has, to_keep) => {
        more = draws[at].source.offer.smallest(to_keep + 1) else panic("it had more than that")
        pending.push_front(narrowed(ranges, at, Range { ..ranges[at], high: to_keep }))
        pending.push_back(narrowed(ranges, at, Range { ..ranges[at], low: has }))
        if more < has {
          partial.push_back(narrowed(ranges, at, Range { low: more, high: has - 1 }))
        }
      }
    }
  }

  if pending.is_empty() and partial.is_empty() { :no_way } else { :stopped }
}

fn attempt(
  demands: [Demand],
  group: [Size],
  draws: [Draw],
  ranges: [Range],
  stocks: [Int],
  may_ask_for_lots: Bool,
) -> Attempt {
  var quantities = ranges.map(it => it.low), left: List<Int> = copy stocks, first = 0
  for at, it in draws { left[it.pool] -= quantities[at] }

  for line in group {
    demand = demands[line]
    first_lot = first + demand.sources.size
    end = first_lot + demand.lots.size
    var missing = Int(demand.need)
    for at in first_lot..end { missing -= draws[at].source.usable(quantities[at]) }

    // It picks from the shelf first, as it would in a quote.
    var open = List<Loadable>()
    for at in first_lot..end {
      pieces = left[draws[at].pool]
      free = min(ranges[at].high, pieces)
      if quantities[at] == 0 and free > demand.lot_waste {
        open.push(Loadable { ..demand.lots[at - first_lot], lot: at, pieces, free })
      }
    }

    for it in picking.pick(open, max(0, missing), demand.lot_waste) {
      quantities[it.lot] = it.taken()
      left[draws[it.lot].pool] -= it.taken()
      missing -= it.placed
    }

    for at in first..first_lot { missing -= draws[at].source.usable(quantities[at]) }

    // A part-used reel strands the most stock, so it's the last resort.
    for may_leave_some in [false, true] {
      for at in first..end {
        Draw { pool, source, .. } = draws[at]
        per_reel = if source.packaging == :reel { max(1, source.usable_per_reel()) } else { 1 }
        wanted = if may_leave_some { missing } else { missing / per_reel * per_reel }
        room = min(ranges[at].high, quantities[at] + left[pool])
        raised = raise(source, quantities[at], wanted, room)
        missing -= source.usable(raised) - source.usable(quantities[at])
        left[pool] -= raised - quantities[at]
        quantities[at] = raised
      }
    }

    if missing > 0 {
      for at in first..(if may_ask_for_lots { end } else { first_lot }) {
        Draw { pool, source, .. } = draws[at]
        more = raise(source, quantities[at], missing, ranges[at].high) - quantities[at]
        if more == 0 { continue }
        for rival in reverse 0..first {
          if draws[rival].pool == pool and quantities[rival] > ranges[rival].low {
            has = quantities[rival]
            return :ask(rival, has, max(ranges[rival].low, has - (more - left[pool])))
          }
        }
      }

      return :hopeless
    }

    first = end
  }

  :covered(quantities)
}

// The least order that places `missing` more pieces than `quantity` does, or as many more as an
// order of up to `most` can.
fn raise(source: Source, quantity: Pieces, missing: Int, most: Pieces) -> Pieces {
  largest = most / source.offer.multiple * source.offer.multiple
  if not source.offer.sells(largest) { return quantity }
  placed = min(source.usable(quantity) + missing, source.usable(largest))
  if placed <= source.usable(quantity) { quantity } else { source.smallest_for(placed) }
}

fn narrowed(take ranges: List<Range>, at: Size, range: Range) -> List<Range> {
  ranges[at] = range
  ranges
}

fn shares_of(draws: [Draw], pools: [Pool], quantities: [Pieces]) -> List<(Size, Share)> {
  var shares = Map<Size, Share>()
  for at, it in draws {
    if quantities[at] > 0 {
      shares.get_or_insert(it.line, []).push((pools[it.pool], quantities[at]))
    }
  }

  shares.map((line, share) => (line, share))
}
