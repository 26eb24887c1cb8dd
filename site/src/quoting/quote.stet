// The order for one size of build, and what it comes to.
import ../board { Boards }
import ../money { Usd }
import ../picking { Held }
import ../purchase { Spend }
import ../sharing { Demand, Share }
import ../shelf { Lot }
import ../stock { Stock }
import ../supply
import ./line_quote { LineQuote, take_stock }

// `lots` are the shelf's, before any line's turn.
pub data Quote { boards: Boards, lines: List<LineQuote>, lots: List<Lot> }

pub fn Quote.uses_shelf(self) -> Bool { @lines.any(it => not it.picks.is_empty()) }

pub fn Quote.shares(self) -> List<Share> { @lines.map(it => it.share()) }

// For each line, the pieces on the shelf that the lines after it take.
pub fn Quote.lots_held(self) -> List<Held> { sharing.lots_held_back(@shares()) }

pub fn Quote.is_complete(self) -> Bool {
  claim result == every it in @lines { it.available >= it.need }

  not @lines.any(it => it.is_short())
}

pub fn Quote.spend(self) -> Spend {
  claim purchase.cents(result) == @lines.sum(it => it.charged())
  claim result.surplus.units == @lines.sum(it => it.in_surplus())

  purchase.sum_of(@lines.map(it => it.spend()))
}

pub fn Quote.total(self) -> Usd {
  claim result.units == @lines.sum(it => it.charged())

  @spend().total()
}

// The stock that no line has bought.
pub fn Quote.unsold(self) -> Stock {
  var unsold = Stock.stated_on(@lines.map(it => it.line))
  for it in @lines { take_stock(edit unsold, it.purchases) }
  unsold
}

// The references of the short lines.
pub data Shortages { certain: List<Text>, unsettled: List<Text> }

pub fn Quote.shortages(self) -> Shortages {
  // The printed order never passes for a whole one while a line is missing from it.
  claim (result.certain.is_empty() and result.unsettled.is_empty()) == @is_complete()
  claim every it in @lines {
    if it.is_unsettled {
      result.unsettled.has(it.line.reference)
    } else if it.is_short() {
      result.certain.has(it.line.reference)
    }
  }

  // Nor does it state a shortage as fact that isn't settled.
  claim every reference in result.certain {
    any it in @lines {
      it.line.reference == reference and it.is_short() and not it.is_unsettled
    }
  }

  Shortages {
    certain: @lines
      .filter(it => it.is_short() and not it.is_unsettled)
      .map(it => it.line.reference),
    unsettled: @lines.filter(it => it.is_unsettled).map(it => it.line.reference),
  }
}

pub fn Quote.demands(self) -> List<Demand> {
  (opening, whole_lots) = (Stock.stated_on(@lines.map(it => it.line)), picking.remnants_of(@lots))
  @lines.map(it => Demand {
    need: it.need,
    sources: supply.sources(it.line, opening),
    share: it.share(),
    lots: picking.loadable(it.line, whole_lots, Held()),
    lot_waste: it.line.waste,
  })
}

pub fn has_no_new_short(after: Quote, before: Quote) -> Bool {
  claim result
    == (after.lines.size == before.lines.size and every at, it in after.lines {
      if it.is_short() { before.lines[at].is_short() }
    })

  if after.lines.size != before.lines.size { return false }
  for at, it in after.lines {
    if it.is_short() and not before.lines[at].is_short() { return false }
  }

  true
}

pub fn has_fewer_short(after: Quote, before: Quote) -> Bool {
  claim result
    == (after.lines.size == before.lines.size
      and (every at, it in after.lines {
        if it.is_short() { before.lines[at].is_short() }
      })
      and any at, it in after.lines { not it.is_short() and before.lines[at].is_short() })

  has_no_new_short(after, before) and not has_no_new_short(before, after)
}
