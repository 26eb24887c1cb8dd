// What a supplier asks for one part in one packaging, and the cheapest way to get enough of it.
import ./money { UnitPrice }

pub const max_pieces = 100_000_000

pub type Pieces = Int where 0 <= it <= max_pieces, "must be from 0 to 100,000,000"
pub type Quantity = Int where 1 <= it <= max_pieces, "must be from 1 to 100,000,000"

pub table Packaging | label: Str  | multiple_label: Str {
  reel              | "Full reel" | "Pieces per reel"
  tape              | "Cut tape"  | "Order multiple"
}

// An order of at least `from` pieces pays `price` for every one of them.
pub data PriceBreak { from: Quantity, price: UnitPrice }

// `multiple` is the size of a reel, or the step in which tape is cut. The first break's quantity is
// the minimum order.
pub data Offer { multiple: Quantity, stock: Pieces, breaks: List<PriceBreak> }
  where breaks.size >= 1 and are_ascending(breaks)

pub fn are_ascending(breaks: [PriceBreak]) -> Bool {
  claim result == every i in 1..breaks.size { breaks[i - 1].from < breaks[i].from }

  for i in 1..breaks.size {
    if breaks[i - 1].from >= breaks[i].from { return false }
  }

  true
}

// Whether the supplier would accept an order for this many pieces.
pub fn Offer.sells(self, quantity: Int) -> Bool {
  @breaks[0].from <= quantity <= @stock and quantity % @multiple == 0
}

// Whether a break is the last one that a quantity reaches. This goes by the breaks' quantities, and
// not by their places in the list as the code does.
pub spec fn Offer.is_last_reached(self, step: PriceBreak, quantity: Int) -> Bool {
  step.from <= quantity and every other in @breaks { not (step.from < other.from <= quantity) }
}

// The position of the last break that a quantity reaches, or 0 if it's under the minimum order.
fn Offer.tier(self, quantity: Int) -> Size {
  claim result < @breaks.size and (result == 0 or @breaks[result].from <= quantity)
  claim every later in result + 1..@breaks.size { @breaks[later].from > quantity }

  @breaks.find_last_where(step => step.from <= quantity) else 0
}

pub fn Offer.unit_price(self, quantity: Int) -> UnitPrice {
  claim every step in @breaks {
    if @is_last_reached(step, quantity) { result == step.price }
  }

  claim if quantity >= @breaks[0].from {
    any step in @breaks { @is_last_reached(step, quantity) }
  }

  @breaks[@tier(quantity)].price
}

// The exact cost, in the units of a UnitPrice.
pub fn Offer.cost(self, quantity: Pieces) -> Int {
  claim every step in @breaks {
    if @is_last_reached(step, quantity) { result == quantity * step.price.units }
  }

  quantity * @unit_price(quantity).units
}

// The least that can be ordered to get `wanted` pieces, or none if there isn't the stock.
pub fn Offer.smallest(self, wanted: Int) -> Quantity? {
  claim if result is some(chosen) { chosen >= wanted and @sells(chosen) }
  claim every other: Quantity {
    if other >= wanted and @sells(other) { result is some(chosen) and chosen <= other }
  }

  if wanted > @stock { return none }
  quantity = max(wanted, @breaks[0].from).ceil_div(@multiple) * @multiple
  if quantity <= @stock { quantity } else { none }
}

// The most that can be ordered, or none if the stock is under the minimum order.
pub fn Offer.largest(self) -> Quantity? {
  claim if result is some(chosen) { @sells(chosen) }
  claim every other: Quantity {
    if @sells(other) { result is some(chosen) and other <= chosen }
  }

  quantity = @stock / @multiple * @multiple
  if quantity >= @breaks[0].from { quantity } else { none }
}

// The cheaper of two orders is preferred. Of two that cost the same, it's the smaller.
pub spec fn Offer.is_preferred(self, chosen: Quantity, other: Quantity) -> Bool {
  if other < chosen { @cost(chosen) < @cost(other) } else { @cost(chosen) <= @cost(other) }
}

// The cheapest order that has at least `wanted` pieces.
pub fn Offer.cheapest(self, wanted: Int) -> Quantity? {
  claim if result is some(chosen) { chosen >= wanted and @sells(chosen) }
  claim every other: Quantity {
    if other >= wanted and @sells(other) { result is some(chosen) and @is_preferred(chosen, other) }
  }

  // Between two breaks the cost only rises, so the first quantity at each is the one to try.
  var best = try @smallest(wanted)
  for at, step in @breaks {
    invariant every other: Quantity {
      if other >= wanted and @sells(other) {
        if @tier(other) < at { @is_preferred(best, other) } else { best <= other }
      }
    }

    prove every later in at..@breaks.size { step.from <= @breaks[later].from }
    candidate = @smallest(max(wanted, step.from)) else continue
    prove every other: Quantity {
      if other >= candidate and @tier(other) == at { @is_preferred(candidate, other) }
    }

    if @cost(candidate) < @cost(best) { best = candidate }
  }

  best
}
