// What the earlier lines have left of the stock and the shelf, when it's a line's turn.
import ./board { Line }
import ./picking { Pick, Remnant }
import ./purchase { Purchase }
import ./shelf { Lot }
import ./stock { Item, Stock }
import ./supply

pub data Leftovers { unsold: Stock, lots: List<Remnant> }

// Before the first line's turn, everything is left.
pub fn Leftovers.new(lines: [Line], lots: [Lot]) -> Leftovers {
  Leftovers { unsold: Stock.stated_on(lines), lots: picking.remnants_of(lots) }
}

pub spec fn pieces_of(item: Item, purchases: [Purchase]) -> Int {
  purchases.sum(bought => if supply.item_of(bought.source) == item {
    Int(bought.quantity)
  } else {
    0
  })
}

// Removes what one line buys and picks.
pub fn Leftovers.remove(edit self, purchases: [Purchase], picks: [Pick]) {
  take_stock(edit @unsold, purchases)
  picking.take_picks(edit @lots, picks)
}

fn take_stock(edit unsold: Stock, purchases: [Purchase]) {
  claim every item: Item {
    unsold.left(item) == (old unsold).left(item) - pieces_of(item, purchases)
  }

  for bought in purchases {
    unsold.remove(supply.item_of(bought.source), bought.quantity)
  }
}
