// The rules that every quote keeps, whichever stage it comes from. Only the claims use these.
import ../board { Boards, Line }
import ../offer { Pieces }
import ../picking
import ../shelf { Lot }
import ../stock { Item }
import ./line_quote { LineQuote, is_line_for, ordered }
import ./quote { Quote }

// Whether it's a quote for these lines, this many boards and these lots.
internal spec fn is_quote_for(quoted: Quote, lines: [Line], boards: Boards, lots: [Lot]) -> Bool {
  quoted.boards == boards
    and quoted.lots == lots
    and quoted.lines.size == lines.size
    and every at, it in quoted.lines { it.line == lines[at] }
}

internal spec fn is_same_build(after: Quote, before: Quote) -> Bool {
  is_quote_for(after, before.lines.map(it => it.line), before.boards, before.lots)
}

// Each line is covered or short, and buys only what it may. Together they keep within the stock and
// the shelf.
internal spec fn is_sound(quoted: Quote) -> Bool {
  (every it in quoted.lines { is_line_for(it, it.line, quoted.boards) })
    and is_within_stock(quoted)
    and is_within_shelf(quoted)
}

// The supplier is never asked for more of a part than any line says there is.
spec fn is_within_stock(quoted: Quote) -> Bool {
  every it in quoted.lines {
    every item: Item {
      every pieces: Pieces {
        if stock.states(it.line, item, pieces) { ordered(item, quoted.lines) <= pieces }
      }
    }
  }
}

// No lot gives more than it holds.
spec fn is_within_shelf(quoted: Quote) -> Bool {
  (every at, lot in quoted.lots { taken_from(at, quoted.lines) <= lot.pieces })
    and every turn, it in quoted.lines { finds_what_is_left(it, quoted.lots, quoted.lines[..turn]) }
}

internal spec fn taken_from(lot: Int, lines: [LineQuote]) -> Int {
  lines.sum(it => picking.taken_from(lot, it.picks))
}

// Whether each pick is of a lot that's there, and finds in it just what `earlier` lines have left.
internal spec fn finds_what_is_left(quoted: LineQuote, lots: [Lot], earlier: [LineQuote]) -> Bool {
  every it in quoted.picks {
    it.lot < lots.size
      and it.number == lots[it.lot].number
      and it.had == lots[it.lot].pieces - taken_from(it.lot, earlier)
  }
}
