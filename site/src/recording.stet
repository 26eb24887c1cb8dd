// What's on the shelf once a build has been made.
import ./build { Build }
import ./order
import ./packages
import ./picking { Pick, Remnant }
import ./purchase { Purchase }
import ./quoting/line_quote { LineQuote }
import ./quoting/quote { Shortages }
import ./shelf { Lot, Shelf, max_lots }

pub type Refusal = short(Shortages) | too_many_lots(Int)

pub fn reason(refusal: Refusal) -> Text {
  match refusal {
    :too_many_lots(count) => "This build can't be recorded. The shelf would have {count.with_commas()} lots, and it holds {max_lots.with_commas()} at most."
    :short(lines) =>
      "This build can't be recorded while a line is short.{order.shortage_sentences(lines)}"
  }
}

spec fn count_of(number: Text, lots: [Lot]) -> Int {
  lots.sum(it => if it.number == number { Int(it.pieces) } else { 0 })
}

spec fn left_of(number: Text, lots: [Remnant]) -> Int {
  lots.sum(it => if it.number == number { Int(it.pieces) } else { 0 })
}

// What's bought of a part, less what's placed and wasted of that.
spec fn spare(number: Text, purchases: [Purchase]) -> Int {
  purchases.sum(it => if it.source.part_number == number {
    it.quantity - it.placed - it.loadings * it.source.waste
  } else {
    0
  })
}

// What's placed and wasted of a part from the shelf.
spec fn used(number: Text, picks: [Pick]) -> Int {
  picks.sum(it => if it.number == number { it.placed + it.wasted } else { 0 })
}

pub fn shelf_after(build: Build) -> Shelf {
  // No piece appears or vanishes.
  spec made = build.quoted()
  claim if succeeds {
    every number: Text {
      count_of(number, result.lots)
        == count_of(number, build.shelf.lots)
          + made.lines.sum(it => spare(number, it.purchases))
          - made.lines.sum(it => used(number, it.picks))
    }
  }

  claim if succeeds { made.is_complete() }

  quoted = build.quoted()
  if not quoted.is_complete() { fail Refusal.short(quoted.shortages()) }
  picks = quoted.lines.flat_map(it => it.picks)
  prove every number: Text {
    used(number, picks) == quoted.lines.sum(it => used(number, it.picks))
  }

  kept = lots_left(build.shelf.lots, picks)

  // An order can have millions of sealed reels, so they're counted before any lot is made.
  count = kept.size + quoted.lines.sum(it => it.purchases.sum(count_surplus_lots))
  if count > max_lots { fail Refusal.too_many_lots(count) }
  Shelf { lots: kept + surplus_of(quoted.lines) }
}

fn surplus_of(lines: [LineQuote]) -> List<Lot> {
  claim every number: Text {
    count_of(number, result) == lines.sum(it => spare(number, it.purchases))
  }

  var lots = List<Lot>()
  for done, line in lines {
    for at, bought in line.purchases {
      invariant every number: Text {
        count_of(number, lots)
          == lines[..done].sum(it => spare(number, it.purchases))
            + spare(number, line.purchases[..at])
      }

      lots.append(surplus_lots(bought))
    }
  }

  lots
}

fn lots_left(lots: [Lot], picks: [Pick]) -> List<Lot> {
  proved require every it in picks { lots.get(it.lot)?.number == it.number }
  claim every number: Text {
    count_of(number, result) == count_of(number, lots) - used(number, picks)
  }

  var left = picking.remnants_of(lots)
  for it in picks {
    invariant left.size == lots.size
      and every place, lot in lots { left[place].number == lot.number }

    left[it.lot].pieces -= it.taken()
  }

  without_empty(left)
}

fn without_empty(left: [Remnant]) -> List<Lot> {
  claim every number: Text { count_of(number, result) == left_of(number, left) }

  var lots = List<Lot>()
  for it in left {
    if it.pieces > 0 { lots.push(Lot { number: it.number, pieces: it.pieces }) }
  }

  lots
}

fn count_surplus_lots(bought: Purchase) -> Int {
  packages.batches(bought).sum(it => if it.surplus > 0 { it.count } else { 0 })
}

// Each sealed reel is a lot, and so is what's left of an opened reel or a strip.
fn surplus_lots(bought: Purchase) -> List<Lot> {
  claim every number: Text { count_of(number, result) == spare(number, [bought]) }

  var found = List<Lot>()
  batches = packages.batches(bought)
  for at, it in batches {
    invariant every number: Text {
      count_of(number, found)
        == if number == bought.source.part_number {
          batches[..at].sum(done => done.count * done.surplus)
        } else {
          0
        }
    }

    if it.surplus > 0 {
      found.append(List.filled(it.count, Lot {
        number: bought.source.part_number,
        pieces: it.surplus,
      }))
    }
  }

  found
}
