// The order for one size of build, and what it comes to.
import ../board { Boards, Line }
import ../demand { Demand }
import ../leftovers { Leftovers }
import ../money { Usd }
import ../picking
import ../purchase { Spend }
import ../reserving { Share }
import ../shelf { Lot }
import ../supply
import ./line_quote { LineQuote }

// `lots` are the shelf's, before any line's turn.
pub data Quote { boards: Boards, lines: List<LineQuote>, lots: List<Lot> }

// The board's lines, as they're listed.
pub fn Quote.listed(self) -> List<Line> { @lines.map(it => it.line) }

// The stock and the lots before any line's turn.
pub fn Quote.opening(self) -> Leftovers { Leftovers(@listed(), @lots) }

pub fn Quote.uses_shelf(self) -> Bool { @lines.any(it => not it.picks.is_empty()) }

pub fn Quote.shares(self) -> List<Share> { @lines.map(it => it.share()) }

pub fn Quote.is_complete(self) -> Bool {
  claim result == every it in @lines { it.available >= it.need }

  not @lines.any(it => it.is_short())
}

pub fn Quote.spend(self) -> Spend {
  claim purchase.cents(result) == @lines.sum(it => it.charged())
  claim result.surplus.units == @lines.sum(it => it.in_surplus())

  purchase.sum_of(@lines.map(it => it.spend()))
}

pub fn Quote.total(self) -> Usd {
  claim result.units == @lines.sum(it => it.charged())

  @spend().total()
}

// The references of the short lines.
pub data Shortages { certain: List<Text>, unsettled: List<Text> }

pub fn Quote.shortages(self) -> Shortages {
  // The printed order never passes for a whole one while a line is missing from it.
  claim (result.certain.is_empty() and result.unsettled.is_empty()) == @is_complete()
  claim every it in @lines {
    if it.is_unsettled {
      result.unsettled.has(it.line.reference)
    } else if it.is_short() {
      result.certain.has(it.line.reference)
    }
  }

  // Nor does it state a shortage as fact that isn't settled.
  claim every reference in result.certain {
    any it in @lines {
      it.line.reference == reference and it.is_short() and not it.is_unsettled
    }
  }

  Shortages {
    certain: @lines
      .filter(it => it.is_short() and not it.is_unsettled)
      .map(it => it.line.reference),
    unsettled: @lines.filter(it => it.is_unsettled).map(it => it.line.reference),
  }
}

pub fn Quote.demands(self) -> List<Demand> {
  opening = @opening()
  @lines.map(it => Demand {
    need: it.need,
    sources: supply.sources(it.line, opening.unsold),
    share: it.share(),
    lots: picking.loadable(it.line, opening.lots),
    lot_waste: it.line.waste,
  })
}

pub fn has_no_new_short(after: Quote, before: Quote) -> Bool {
  claim result
    == (after.lines.size == before.lines.size and every at, it in after.lines {
      if it.is_short() { before.lines[at].is_short() }
    })

  if after.lines.size != before.lines.size { return false }
  for at, it in after.lines {
    if it.is_short() and not before.lines[at].is_short() { return false }
  }

  true
}

pub fn has_fewer_short(after: Quote, before: Quote) -> Bool {
  claim result
    == (after.lines.size == before.lines.size
      and (every at, it in after.lines {
        if it.is_short() { before.lines[at].is_short() }
      })
      and any at, it in after.lines { not it.is_short() and before.lines[at].is_short() })

  has_no_new_short(after, before) and not has_no_new_short(before, after)
}
