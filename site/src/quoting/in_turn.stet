// Quotes the lines one after another, each from what the earlier ones have left. Every Quote is
// made here, so this is where it's proved to keep within the stock and the shelf.
import ../board { Boards, Line }
import ../offer { Pieces }
import ../picking { Held }
import ../shelf { Lot }
import ../stock { Item, Stock }
import ./line_quote { LineQuote, is_line_for, keeps_to_supply, ordered, quote_line, take_stock }
import ./quote { Quote }

// The supplier is never asked for more of a part than any line says there is.
internal spec fn is_within_stock(quoted: Quote, lines: [Line]) -> Bool {
  every line in lines {
    every item: Item {
      every pieces: Pieces {
        if stock.states(line, item, pieces) { ordered(item, quoted.lines) <= pieces }
      }
    }
  }
}

// Whether each line is quoted, and buys only what it may.
internal spec fn is_quote_for(quoted: Quote, lines: [Line], boards: Boards) -> Bool {
  quoted.boards == boards
    and quoted.lines.size == lines.size
    and every at, it in quoted.lines { is_line_for(it, lines[at], boards) }
}

spec fn taken_from(lot: Int, lines: [LineQuote]) -> Int {
  lines.sum(it => picking.taken_from(lot, it.picks))
}

// Whether each pick is of a lot that's there, and finds in it just what `earlier` lines have left.
spec fn finds_what_is_left(quoted: LineQuote, lots: [Lot], earlier: [LineQuote]) -> Bool {
  every it in quoted.picks {
    it.lot < lots.size
      and it.number == lots[it.lot].number
      and it.had == lots[it.lot].pieces - taken_from(it.lot, earlier)
  }
}

// No lot gives more than it holds.
internal spec fn is_within_shelf(quoted: Quote, lots: [Lot]) -> Bool {
  (every at, lot in lots { taken_from(at, quoted.lines) <= lot.pieces })
    and every turn, it in quoted.lines { finds_what_is_left(it, lots, quoted.lines[..turn]) }
}

internal spec fn is_sound(quoted: Quote, lines: [Line], boards: Boards, lots: [Lot]) -> Bool {
  is_quote_for(quoted, lines, boards)
    and is_within_stock(quoted, lines)
    and is_within_shelf(quoted, lots)
}

// Whether a line counts all that it could place from the lots that `earlier` lines have left.
spec fn counts_every_lot(quoted: LineQuote, lots: [Lot], earlier: [LineQuote]) -> Bool {
  quoted.on_shelf == range_list(0, lots.size).sum(at => {
    picking.could_place(quoted.line, lots[at].number, lots[at].pieces - taken_from(at, earlier))
  })
}

// `held` has the stock that each line must leave unsold, and `lots_held` what it must leave on the
// shelf. They're empty if there's none.
internal fn quote_in_turn(
  lines: [Line],
  boards: Boards,
  lots: [Lot],
  held: [Stock],
  lots_held: [Held] = [],
) -> Quote {
  claim is_quote_for(result, lines, boards)
  claim is_within_stock(result, lines) and is_within_shelf(result, lots)
  claim every at, quoted in result.lines {
    keeps_to_supply(quoted, Stock.stated_on(lines), result.lines[..at], held.get(at))
  }

  claim if lots_held.is_empty() {
    every at, quoted in result.lines { counts_every_lot(quoted, lots, result.lines[..at]) }
  }

  var quotes = List<LineQuote>(), unsold = Stock.stated_on(lines), left = picking.remnants_of(lots)
  spec opening = unsold
  for done, line in lines {
    invariant every item: Item {
      unsold.left(item) == opening.left(item) - ordered(item, quotes)
    }

    invariant every at, it in quotes { is_line_for(it, lines[at], boards) }
    invariant left.size == lots.size and every at, lot in lots {
      left[at].number == lot.number and left[at].pieces == lot.pieces - taken_from(at, quotes)
    }

    invariant every turn, it in quotes { finds_what_is_left(it, lots, quotes[..turn]) }
    invariant if lots_held.is_empty() {
      every turn, it in quotes { counts_every_lot(it, lots, quotes[..turn]) }
    }

    to_leave = lots_held.get(done) else Held()
    quoted = if held.get(done) is some(set_aside) {
      quote_line(line, boards, unsold.without(set_aside), left, to_leave)
    } else {
      quote_line(line, boards, unsold, left, to_leave)
    }

    prove if lots_held.is_empty() { counts_every_lot(quoted, lots, quotes) }
    take_stock(edit unsold, quoted.purchases)
    picking.take_picks(edit left, quoted.picks)
    quotes.push(quoted)
  }

  Quote { boards, lines: quotes, lots }
}
