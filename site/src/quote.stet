// The order for one size of build.
import ./board { Boards, Line }
import ./money { Usd }
import ./plan
import ./purchase { Purchase, Spend }
import ./search
import ./supply { Item, Taken }

// `available` is the most pieces that the line's approved stock could put on boards. A line that
// needs more than that is short, and buys nothing.
pub data LineQuote {
  line: Line,
  need: Size,
  available: Int,
  purchases: List<Purchase> = [],
  is_cheapest: Bool = true,
}

pub fn LineQuote.is_short(self) -> Bool { @available < @need }
pub fn LineQuote.spend(self) -> Spend { purchase.sum_of(@purchases.map(it => it.spend())) }

pub fn LineQuote.pieces(self) -> Int { @purchases.sum(it => it.quantity) }

pub fn LineQuote.cost(self) -> Usd? {
  if @is_short() { none } else { @spend().total() }
}

pub data Quote { boards: Boards, lines: List<LineQuote> }

pub fn Quote.is_complete(self) -> Bool { not @lines.any(it => it.is_short()) }
pub fn Quote.spend(self) -> Spend { purchase.sum_of(@lines.map(it => it.spend())) }
pub fn Quote.total(self) -> Usd { @spend().total() }

pub fn Quote.short_references(self) -> List<Text> {
  @lines.filter(it => it.is_short()).map(it => it.line.reference)
}

spec fn covers(quoted: LineQuote, line: Line, boards: Boards) -> Bool {
  placed = quoted.purchases.sum(bought => Int(bought.placed))
  quoted.line == line and placed == if quoted.is_short() { 0 } else { line.per_board * boards }
}

spec fn pieces_of(item: Item, purchases: [Purchase]) -> Int {
  purchases.sum(bought => if supply.item_of(bought.source) == item {
    Int(bought.quantity)
  } else {
    0
  })
}

spec fn ordered(item: Item, lines: [LineQuote]) -> Int {
  lines.sum(quoted => pieces_of(item, quoted.purchases))
}

// Whether a line buys only what it's allowed to, from the stock that `earlier` lines have left.
spec fn keeps_to_supply(quoted: LineQuote, earlier: [LineQuote]) -> Bool {
  every bought in quoted.purchases {
    supply.is_allowed(bought.source, quoted.line, ordered(supply.item_of(bought.source), earlier))
  }
}

// Lines that share a part draw on its stock in the order that they're listed.
pub fn quote_build(lines: [Line], boards: Boards) -> Quote {
  claim result.boards == boards and result.lines.size == lines.size
  claim every at, quoted in result.lines { covers(quoted, lines[at], boards) }
  claim every at, quoted in result.lines { keeps_to_supply(quoted, result.lines[..at]) }

  var quotes = List<LineQuote>(), taken: Taken = Map()
  for done, line in lines {
    invariant quotes.size == done
    invariant every item: Item { supply.gone(item, taken) == ordered(item, quotes) }
    invariant every at, it in quotes { covers(it, lines[at], boards) }
    invariant every at, it in quotes { keeps_to_supply(it, quotes[..at]) }

    quoted = quote_line(line, boards, taken)
    take_stock(edit taken, quoted.purchases)
    quotes.push(quoted)
  }

  Quote { boards, lines: quotes }
}

pub fn quote_line(line: Line, boards: Boards, taken: Taken) -> LineQuote {
  claim covers(result, line, boards)
  claim every bought in result.purchases {
    supply.is_allowed(bought.source, line, supply.gone(supply.item_of(bought.source), taken))
  }

  sources = supply.sources(line, taken)
  need: Size = line.per_board * boards
  available = plan.capacity(sources)
  if available < need { return LineQuote { line, need, available } }

  found = search.cheapest_shares(sources, need)
  purchases = plan.settle(sources, need, found.shares)
  LineQuote { line, need, available, purchases, is_cheapest: found.is_cheapest }
}

pub fn take_stock(edit taken: Taken, purchases: [Purchase]) {
  claim every item: Item {
    supply.gone(item, taken) == supply.gone(item, old taken) + pieces_of(item, purchases)
  }

  for at, bought in purchases {
    invariant every item: Item {
      supply.gone(item, taken) == supply.gone(item, old taken) + pieces_of(item, purchases[..at])
    }

    taken.get_or_insert(supply.item_of(bought.source), 0) += bought.quantity
  }
}
