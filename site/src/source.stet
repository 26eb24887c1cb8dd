// An offer as one line of the board sees it, which is with that line's loading waste taken off.
// Each reel is one loading of the machine, and so is a strip of cut tape, however long it is.
import ./offer { Offer, Packaging, Pieces, Quantity }

pub data Source {
  part_number: Text,
  is_substitute: Bool,
  packaging: Packaging,
  offer: Offer,
  waste: Pieces,
}

// What's left of an order once every one of its packages has been loaded.
pub spec fn after_waste(
  quantity: Int,
  packaging: Packaging,
  multiple: Quantity,
  waste: Pieces,
) -> Int {
  packages = if packaging == :reel { quantity / multiple } else { 1 }
  max(0, quantity - packages * waste)
}

pub spec fn Source.yields(self, quantity: Int) -> Int {
  after_waste(quantity, @packaging, @offer.multiple, @waste)
}

// How many pieces of an order can end up on boards.
pub fn Source.usable(self, quantity: Pieces) -> Pieces {
  claim if quantity % @offer.multiple == 0 { result == @yields(quantity) }

  match @packaging {
    :reel => quantity / @offer.multiple * @usable_per_reel()
    :tape => max(0, quantity - @waste)
  }
}

pub fn Source.usable_per_reel(self) -> Pieces { max(0, @offer.multiple - @waste) }

// The most pieces that the whole stock could put on boards.
pub fn Source.capacity(self) -> Pieces {
  claim every quantity: Quantity {
    if @offer.sells(quantity) { @yields(quantity) <= result }
  }

  claim result == 0
    or any quantity: Quantity { @offer.sells(quantity) and @yields(quantity) == result }

  @usable(@offer.largest() else 0)
}

// How many times the machine is loaded to place this many pieces. A spare reel stays sealed.
pub fn Source.loadings(self, placed: Pieces) -> Pieces {
  require 1 <= placed <= @capacity()

  match @packaging {
    :reel => placed.ceil_div(@usable_per_reel())
    :tape => 1
  }
}

// How many pieces the machine gets through to place this many.
pub fn Source.consumed(self, placed: Pieces) -> Int {
  require 1 <= placed <= @capacity()
  claim @offer.largest() is some(most) and result <= most

  placed + @loadings(placed) * @waste
}

// The smallest order that puts this many pieces on boards.
pub fn Source.smallest_for(self, placed: Pieces) -> Pieces {
  @offer.smallest(@consumed(placed)) else panic("it's within the capacity")
}
