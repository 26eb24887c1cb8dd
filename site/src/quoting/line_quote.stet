// What one line takes from the shelf and buys, for one size of build.
import ../board { Boards, Line }
import ../leftovers { Leftovers, pieces_of }
import ../money { Usd }
import ../offer { Packaging, Quantity }
import ../picking { Pick, Remnant }
import ../plan
import ../purchase { Purchase, Spend }
import ../reserving { Pool, Reserved, Share }
import ../search
import ../source { Source }
import ../stock { Item, Stock }
import ../supply

// `available` is the most pieces that the line's approved stock and lots could put on boards, and
// `on_shelf` is the lots' part of that. A line that needs more is short, and takes and buys
// nothing. Its shortage `is_unsettled` if the other lines might yet have made room for it.
// `sources` is kept only for the claims.
pub type LineQuote {
  pub readonly line: Line,
  pub readonly need: Size,
  pub readonly available: Int,
  pub readonly on_shelf: Int,
  pub readonly picks: List<Pick> = [],
  pub readonly purchases: List<Purchase> = [],
  pub readonly is_cheapest: Bool = true,
  pub readonly is_unsettled: Bool = false,
  sources: ProofOnly<List<Source>>,
}
  // Only a short line is ever in doubt.
  claim if @is_unsettled { @available < @need }
  // Every approved offer is considered, once, and all that it could place is counted as available.
  claim every packaging: Packaging { supply.has_every_offer(@sources, @line, packaging) }
  claim @sources.all_distinct(supply.item_of)
  claim @available == @on_shelf + @sources.sum(source => source.capacity())
  // It buys only from those, and has one row at most for each part and packaging.
  claim every bought in @purchases { @sources.has(bought.source) }
  claim @purchases.all_distinct(bought => supply.item_of(bought.source))
  // No lot serves a line that its part isn't approved for, and each loses the line's waste, once.
  claim every it in @picks {
    picking.may_use(@line, it.number) and it.wasted == @line.waste
  }
  claim @picks.all_distinct(it => it.lot)

// How many pieces some order would put on boards. A quantity that isn't sold brings none.
spec fn placeable(order: Map<Item, Quantity>, source: Source) -> Int {
  quantity = order.get(supply.item_of(source)) else return 0
  if source.offer.sells(quantity) { source.yields(quantity) } else { 0 }
}

pub fn LineQuote.is_short(self) -> Bool {
  // A buyer is never told that a line is short when some order would have covered it.
  claim every order: Map<Item, Quantity> {
    if result {
      @on_shelf + @sources.sum(source => placeable(order, source)) < @need
    }
  }

  // No source places more than its capacity, so no order places more than is available.
  prove every order: Map<Item, Quantity> {
    @on_shelf + @sources.sum(source => placeable(order, source)) <= @available
  }

  @available < @need
}

// Wherever a line is called short, these words go with it if that's unsettled.
pub const unsettled_words = "the stock might still cover it if shared out another way"

pub spec fn LineQuote.charged(self) -> Int { @purchases.sum(it => it.amount().units) }
pub spec fn LineQuote.in_surplus(self) -> Int { @purchases.sum(it => it.spend().surplus.units) }

pub fn LineQuote.spend(self) -> Spend {
  claim purchase.cents(result) == @charged() and result.surplus.units == @in_surplus()

  purchase.sum_of(@purchases.map(it => it.spend()))
}

pub fn LineQuote.pieces(self) -> Int { @purchases.sum(it => it.quantity) }

pub fn LineQuote.share(self) -> Share {
  bought: Share = @purchases.map(it => (:stock(supply.item_of(it.source)), it.quantity))
  bought + @picks.map(it => (Pool.lot(it.lot), it.taken()))
}

pub fn LineQuote.cost(self) -> Usd? {
  if @is_short() { none } else { @spend().total() }
}

// Code outside this folder takes a shortage as it's given, and can neither raise a doubt nor end
// one.
internal fn LineQuote.set_doubt(edit self, is_in_doubt: Bool) {
  claim @is_unsettled == (@is_short() and is_in_doubt) and is_same_but_for_doubt(self, old self)

  @is_unsettled = @is_short() and is_in_doubt
}

internal spec fn is_same_but_for_doubt(after: LineQuote, before: LineQuote) -> Bool {
  after == LineQuote { ..before, is_unsettled: after.is_unsettled and before.is_short() }
}

spec fn covers(quoted: LineQuote, line: Line, boards: Boards) -> Bool {
  placed = quoted.purchases.sum(bought => Int(bought.placed))
  quoted.line == line
    and quoted.need == line.per_board * boards
    and placed + picking.placed_by(quoted.picks)
      == (if quoted.is_short() { 0 } else { quoted.need })
    and if quoted.is_short() { quoted.picks.is_empty() }
}

internal spec fn ordered(item: Item, lines: [LineQuote]) -> Int {
  lines.sum(quoted => pieces_of(item, quoted.purchases))
}

internal spec fn is_line_for(quoted: LineQuote, line: Line, boards: Boards) -> Bool {
  covers(quoted, line, boards)
    and every source in quoted.sources { supply.is_allowed(source, line, source.offer.stock) }
}

// Whether a line is offered exactly the stock that `earlier` lines have left, less what's reserved.
internal spec fn keeps_to_supply(
  quoted: LineQuote,
  opening: Stock,
  earlier: [LineQuote],
  reserved: Reserved,
) -> Bool {
  every source in quoted.sources {
    item = supply.item_of(source)
    source.offer.stock == max(0, opening.left(item) - ordered(item, earlier) - reserved.stock(item))
  }
}

// Quotes a line from what earlier lines have `left`, without the pieces `reserved` for later ones.
pub fn quote_line(
  line: Line,
  boards: Boards,
  left: Leftovers,
  reserved: Reserved = Reserved(),
) -> LineQuote {
  claim covers(result, line, boards)

  // So the order stays within the stock without any help from the guard in Stock.remove.
  claim every item: Item { pieces_of(item, result.purchases) <= left.unsold.left(item) }
  claim every source in result.sources {
    supply.is_allowed(source, line, reserved.free_of(left.unsold, supply.item_of(source)))
  }

  // The shelf comes first, so a line buys only once its lots have placed all that they can.
  claim every it in result.picks {
    left.lots.get(it.lot) == Remnant { number: it.number, pieces: it.had }
  }

  claim if reserved.has_no_lots() {
    result.on_shelf == picking.all_it_could_place(line, left.lots)
  }

  claim if not result.is_short() {
    picking.placed_by(result.picks) == min(result.need, result.on_shelf)
  }

  sources = supply.sources(line, left.unsold, reserved)
  loadable = picking.loadable(line, left.lots, reserved)
  need: Size = line.per_board * boards
  on_shelf = picking.capacity(loadable, line.waste)
  available = on_shelf + plan.capacity(sources)
  if available < need {
    return LineQuote { line, need, available, on_shelf, sources: proof_only(sources) }
  }

  to_buy: Size = max(0, need - on_shelf)
  found = search.cheapest_shares(sources, to_buy)
  LineQuote {
    line,
    need,
    available,
    on_shelf,
    picks: picking.pick(loadable, need, line.waste),
    purchases: plan.settle(sources, to_buy, found.shares),
    is_cheapest: found.is_cheapest,
    sources: proof_only(sources),
  }
}
