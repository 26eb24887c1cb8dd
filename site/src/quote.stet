// The order for one size of build.
import ./board { Boards, Line }
import ./money { Usd }
import ./offer { Packaging, Pieces, Quantity }
import ./plan
import ./purchase { Purchase, Spend }
import ./search
import ./source { Source }
import ./stock { Item, Stock }
import ./supply

// `available` is the most pieces that the line's approved stock could put on boards. A line that
// needs more than that is short, and buys nothing. `sources` is kept only for the claims.
pub type LineQuote {
  pub readonly line: Line,
  pub readonly need: Size,
  pub readonly available: Int,
  pub readonly purchases: List<Purchase> = [],
  pub readonly is_cheapest: Bool = true,
  sources: ProofOnly<List<Source>>,
}
  // Every approved offer is considered, once, and all that it could place is counted as available.
  claim every packaging: Packaging { supply.has_every_offer(@sources, @line, packaging) }
  claim @sources.all_distinct(supply.item_of)
  claim @available == @sources.sum(source => source.capacity())
  // It buys only from those, and has one row at most for each part and packaging.
  claim every bought in @purchases { @sources.has(bought.source) }
  claim @purchases.all_distinct(bought => supply.item_of(bought.source))

// How many pieces some order would put on boards. A quantity that isn't sold brings none.
spec fn placeable(order: Map<Item, Quantity>, source: Source) -> Int {
  quantity = order.get(supply.item_of(source)) else return 0
  if source.offer.sells(quantity) { source.yields(quantity) } else { 0 }
}

pub fn LineQuote.is_short(self) -> Bool {
  // A buyer is never told that a line is short when some order would have covered it.
  claim every order: Map<Item, Quantity> {
    if result { @sources.sum(source => placeable(order, source)) < @need }
  }

  // No source places more than its capacity, so no order places more than is available.
  prove every order: Map<Item, Quantity> {
    @sources.sum(source => placeable(order, source)) <= @available
  }

  @available < @need
}

pub spec fn LineQuote.charged(self) -> Int { @purchases.sum(it => it.amount().units) }
pub spec fn LineQuote.in_surplus(self) -> Int { @purchases.sum(it => it.spend().surplus.units) }

pub fn LineQuote.spend(self) -> Spend {
  claim purchase.cents(result) == @charged() and result.surplus.units == @in_surplus()

  purchase.sum_of(@purchases.map(it => it.spend()))
}

pub fn LineQuote.pieces(self) -> Int { @purchases.sum(it => it.quantity) }

pub fn LineQuote.cost(self) -> Usd? {
  if @is_short() { none } else { @spend().total() }
}

pub data Quote { boards: Boards, lines: List<LineQuote> }

pub fn Quote.is_complete(self) -> Bool { not @lines.any(it => it.is_short()) }

pub fn Quote.spend(self) -> Spend {
  claim purchase.cents(result) == @lines.sum(it => it.charged())
  claim result.surplus.units == @lines.sum(it => it.in_surplus())

  purchase.sum_of(@lines.map(it => it.spend()))
}

pub fn Quote.total(self) -> Usd {
  claim result.units == @lines.sum(it => it.charged())

  @spend().total()
}

// The stock before any line has bought from it.
pub fn Quote.opening_stock(self) -> Stock { Stock.stated_on(@lines.map(it => it.line)) }

pub fn Quote.short_references(self) -> List<Text> {
  @lines.filter(it => it.is_short()).map(it => it.line.reference)
}

spec fn covers(quoted: LineQuote, line: Line, boards: Boards) -> Bool {
  placed = quoted.purchases.sum(bought => Int(bought.placed))
  quoted.line == line
    and quoted.need == line.per_board * boards
    and placed == if quoted.is_short() { 0 } else { quoted.need }
}

spec fn pieces_of(item: Item, purchases: [Purchase]) -> Int {
  purchases.sum(bought => if supply.item_of(bought.source) == item {
    Int(bought.quantity)
  } else {
    0
  })
}

spec fn ordered(item: Item, lines: [LineQuote]) -> Int {
  lines.sum(quoted => pieces_of(item, quoted.purchases))
}

// Whether a line is offered only what it may buy, with exactly the stock that `earlier` lines have
// left.
spec fn keeps_to_supply(quoted: LineQuote, opening: Stock, earlier: [LineQuote]) -> Bool {
  every source in quoted.sources {
    item = supply.item_of(source)
    supply.is_allowed(source, quoted.line, opening.left(item) - ordered(item, earlier))
  }
}

// Lines that share a part draw on its stock in the order that they're listed.
pub fn quote_build(lines: [Line], boards: Boards) -> Quote {
  claim result.boards == boards and result.lines.size == lines.size
  claim every at, quoted in result.lines { covers(quoted, lines[at], boards) }
  claim every at, quoted in result.lines {
    keeps_to_supply(quoted, Stock.stated_on(lines), result.lines[..at])
  }

  // The supplier is never asked for more of a part than any line says there is.
  claim every line in lines {
    every item: Item {
      every pieces: Pieces {
        if stock.states(line, item, pieces) { ordered(item, result.lines) <= pieces }
      }
    }
  }

  var quotes = List<LineQuote>(), shelf = Stock.stated_on(lines)
  spec opening = shelf
  for done, line in lines {
    invariant quotes.size == done
    invariant every item: Item {
      shelf.left(item) == opening.left(item) - ordered(item, quotes)
    }

    quoted = quote_line(line, boards, shelf)
    take_stock(edit shelf, quoted.purchases)
    quotes.push(quoted)
  }

  Quote { boards, lines: quotes }
}

pub fn quote_line(line: Line, boards: Boards, shelf: Stock) -> LineQuote {
  claim covers(result, line, boards)

  // So the order stays within the stock without any help from the guard in Stock.remove.
  claim every item: Item { pieces_of(item, result.purchases) <= shelf.left(item) }
  claim every source in result.sources {
    supply.is_allowed(source, line, shelf.left(supply.item_of(source)))
  }

  sources = supply.sources(line, shelf)
  need: Size = line.per_board * boards
  available = plan.capacity(sources)
  if available < need {
    return LineQuote { line, need, available, sources: proof_only(sources) }
  }

  found = search.cheapest_shares(sources, need)
  purchases = plan.settle(sources, need, found.shares)
  LineQuote {
    line,
    need,
    available,
    purchases,
    is_cheapest: found.is_cheapest,
    sources: proof_only(sources),
  }
}

pub fn take_stock(edit shelf: Stock, purchases: [Purchase]) {
  claim every item: Item {
    shelf.left(item) == (old shelf).left(item) - pieces_of(item, purchases)
  }

  for bought in purchases { shelf.remove(supply.item_of(bought.source), bought.quantity) }
}
