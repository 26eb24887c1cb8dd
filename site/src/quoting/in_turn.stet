// Quotes the lines one after another, each from what the earlier ones have left. Every Quote is
// made here, so this is where it's proved to keep within the stock and the shelf.
import ../board { Boards, Line }
import ../leftovers { Leftovers }
import ../picking
import ../reserving { Reserved }
import ../shelf { Lot }
import ../stock { Item, Stock }
import ./line_quote { LineQuote, is_line_for, keeps_to_supply, ordered, quote_line }
import ./quote { Quote }
import ./soundness { finds_what_is_left, is_quote_for, is_same_build, is_sound, taken_from }

// Whether a line counts all that it could place from the lots that `earlier` lines have left.
spec fn counts_every_lot(quoted: LineQuote, lots: [Lot], earlier: [LineQuote]) -> Bool {
  quoted.on_shelf == range_list(0, lots.size).sum(at => {
    picking.could_place(quoted.line, lots[at].number, lots[at].pieces - taken_from(at, earlier))
  })
}

// Each line takes and buys what's best for itself, and leaves nothing on purpose.
internal fn quote_in_turn(lines: [Line], boards: Boards, lots: [Lot]) -> Quote {
  claim is_quote_for(result, lines, boards, lots) and is_sound(result)
  claim every at, quoted in result.lines {
    keeps_to_supply(quoted, Stock.stated_on(lines), result.lines[..at], Reserved())
  }

  claim every at, quoted in result.lines { counts_every_lot(quoted, lots, result.lines[..at]) }

  quote_with_reserves(lines, boards, lots, List.filled(lines.size, Reserved()))
}

// Quotes the same build again. `reserved` has what each line must now leave for later ones.
internal fn quote_again(quoted: Quote, reserved: [Reserved]) -> Quote {
  require reserved.size == quoted.lines.size
  claim is_same_build(result, quoted) and is_sound(result)

  quote_with_reserves(quoted.listed(), quoted.boards, quoted.lots, reserved)
}

fn quote_with_reserves(lines: [Line], boards: Boards, lots: [Lot], reserved: [Reserved]) -> Quote {
  require reserved.size == lines.size
  claim is_quote_for(result, lines, boards, lots) and is_sound(result)
  claim every at, quoted in result.lines {
    keeps_to_supply(quoted, Stock.stated_on(lines), result.lines[..at], reserved[at])
  }

  claim every at, quoted in result.lines {
    if reserved[at].has_no_lots() { counts_every_lot(quoted, lots, result.lines[..at]) }
  }

  var quotes = List<LineQuote>(), left = Leftovers(lines, lots)
  spec opening = left.unsold
  for done, line in lines {
    invariant every item: Item {
      left.unsold.left(item) == opening.left(item) - ordered(item, quotes)
    }

    invariant every at, it in quotes { is_line_for(it, lines[at], boards) }
    invariant left.lots.size == lots.size and every at, lot in lots {
      left.lots[at].number == lot.number
        and left.lots[at].pieces == lot.pieces - taken_from(at, quotes)
    }

    invariant every turn, it in quotes { finds_what_is_left(it, lots, quotes[..turn]) }
    invariant every turn, it in quotes {
      if reserved[turn].has_no_lots() { counts_every_lot(it, lots, quotes[..turn]) }
    }

    quoted = quote_line(line, boards, left, reserved[done])
    prove if reserved[done].has_no_lots() { counts_every_lot(quoted, lots, quotes) }
    left.remove(quoted.purchases, quoted.picks)
    quotes.push(quoted)
  }

  Quote { boards, lines: quotes, lots }
}
