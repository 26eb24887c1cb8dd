// What's on the shelf once a build has been made.
import ./board { Board, Boards }
import ./order
import ./packages
import ./picking { Pick, Remnant }
import ./purchase { Purchase }
import ./quote { Quote, Shortages }
import ./shelf { Lot, Shelf, max_lots }

// All that a quote depends on.
pub data Build { board: Board, boards: Boards, shelf: Shelf, is_shelf_on: Bool }

pub fn Build.quoted(self) -> Quote {
  quote.quote_build(@board.lines, @boards, if @is_shelf_on { @shelf.lots[..] } else { [] })
}

pub type Refusal = short(Shortages) | too_many_lots(Int)

pub fn reason(refusal: Refusal) -> Text {
  match refusal {
    :too_many_lots(count) => "This build can't be recorded. The shelf would have {count.with_commas()} lots, and it holds {max_lots.with_commas()} at most."
    :short(lines) => "This build can't be recorded while a line is short.{order.shortage_sentences(lines)}"
  }
}

pub fn Build.shelf_after(self) -> Shelf {
  quoted = @quoted()
  if not quoted.is_complete() { fail Refusal.short(quoted.shortages()) }
  kept = lots_left(@shelf.lots, quoted.lines.flat_map(it => it.picks))
  purchases = quoted.lines.flat_map(it => it.purchases)

  // An order can have millions of sealed reels, so they're counted before any lot is made.
  count = kept.size + purchases.sum(count_surplus_lots)
  if count > max_lots { fail Refusal.too_many_lots(count) }
  Shelf { lots: kept + purchases.flat_map(surplus_lots) }
}

fn lots_left(lots: [Lot], picks: [Pick]) -> List<Lot> {
  var left = picking.remnants_of(lots)
  picking.take_picks(edit left, picks)
  left.filter_map(it => if it.pieces == 0 {
    none
  } else {
    Lot { number: it.number, pieces: it.pieces }
  })
}

fn count_surplus_lots(bought: Purchase) -> Int {
  packages.batches(bought).sum(it => if it.surplus > 0 { it.count } else { 0 })
}

// Each sealed reel is a lot, and so is what's left of an opened reel or a strip.
fn surplus_lots(bought: Purchase) -> List<Lot> {
  packages.batches(bought).flat_map(it => {
    if it.surplus == 0 { return [] }
    List.filled(it.count, Lot { number: bought.source.part_number, pieces: it.surplus })
  })
}
