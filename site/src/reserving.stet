// What each line has of the stock and the shelf, and what a line must leave for later ones.
import ./offer { Pieces }
import ./stock { Item, Stock }

// What lines draw on: a supplier's stock of an item, or the lot at a position on the shelf.
pub type Pool = stock(Item) | lot(Size)

// How much of each pool one line gets.
pub type Share = List<(Pool, Pieces)>

// The pieces of each pool that one line must leave for later lines.
pub type Reserved { of_stock: Map<Item, Size> = Map(), of_lots: Map<Size, Size> = Map() }

pub fn Reserved.new() -> Reserved {
  // Nothing is reserved at first, so a line that's given this is offered all that's left.
  claim result.has_no_lots() and every item: Item { result.stock(item) == 0 }

  Reserved {}
}

pub fn Reserved.stock(self, item: Item) -> Size { @of_stock.get(item) else 0 }
pub fn Reserved.lot(self, position: Size) -> Size { @of_lots.get(position) else 0 }

pub spec fn Reserved.has_no_lots(self) -> Bool { @of_lots.is_empty() }

// How much of an item the line may buy.
pub fn Reserved.free_of(self, unsold: Stock, item: Item) -> Pieces {
  // Every piece that's unsold is either free or reserved.
  claim result + min(@stock(item), unsold.left(item)) == unsold.left(item)

  max(0, unsold.left(item) - @stock(item))
}

pub fn Reserved.add(edit self, share: Share) {
  for (pool, count) in share {
    match pool {
      :stock(item) => @of_stock.get_or_insert(item, 0) += count
      :lot(position) => @of_lots.get_or_insert(position, 0) += count
    }
  }
}

// Takes back a share that was added.
pub fn Reserved.release(edit self, share: Share) {
  for (pool, count) in share {
    match pool {
      :stock(item) => @of_stock[item] -= count
      :lot(position) => @of_lots[position] -= count
    }
  }
}

// For each line, the shares of all the lines after it.
pub fn for_later_lines(shares: [Share]) -> List<Reserved> {
  var found = List<Reserved>(), later = Reserved()
  for share in reverse shares {
    found.push(copy later)
    later.add(share)
  }

  found.reverse()
  found
}
