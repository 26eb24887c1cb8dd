// Small price lists that the tests share, with numbers that are easy to work out by hand.
import ./board { Line, Part, PartNumber, Substitute }
import ./money { FineUsd, UnitPrice }
import ./offer { Offer, Packaging, Pieces, PriceBreak, Quantity }
import ./shelf { Lot }
import ./source { Source }

pub fn offer_of(multiple: Quantity, stock: Pieces, prices: [(Quantity, UnitPrice)]) -> Offer {
  Offer { multiple, stock, breaks: prices.map(((from, price)) => PriceBreak { from, price }) }
}

pub fn tape_offer(stock: Pieces = 100_000) -> Offer {
  offer_of(1, stock, [(1, 0.10), (100, 0.04), (500, 0.03)])
}

pub fn reel_offer(stock: Pieces = 100_000) -> Offer {
  offer_of(1000, stock, [(1000, 0.02), (5000, 0.015)])
}

pub fn source_of(packaging: Packaging, terms: Offer, waste: Pieces = 0) -> Source {
  Source { part_number: "OWN", is_substitute: false, packaging, offer: terms, waste }
}

// The numbers for a generated offer, which is small enough to try every order of.
pub data OfferSeed { multiple: u8, stock: u8, breaks: [(u8, u8); 3] }

// Its prices may rise as well as fall, since a buyer can enter either.
pub fn OfferSeed.offer(self, largest_multiple: Quantity) -> Offer {
  var breaks = List<PriceBreak>(), from = 0
  for (gap, price) in @breaks {
    from += 1 + Int(gap) % 9
    breaks.push(PriceBreak { from, price: FineUsd.units((1 + Int(price) % 20) * 1000) })
  }

  Offer { multiple: 1 + Int(@multiple) % largest_multiple, stock: 40 - Int(@stock) % 41, breaks }
}

// One piece goes on each board, and 20 are lost on each loading.
pub fn line_of(part: Part, substitutes: List<Substitute> = [], id: Int = 1) -> Line {
  Line { id, reference: "R{id}", per_board: 1, waste: 20, part, substitutes }
}

pub fn own_part() -> Part {
  Part { number: "OWN", reel: reel_offer(), tape: tape_offer() }
}

// It's a cent a piece, which is cheaper than anything that the line's own part offers.
pub fn penny_substitute(is_approved: Bool, stock: Pieces = 100_000) -> Substitute {
  Substitute { part: Part { number: "ALT", tape: offer_of(1, stock, [(1, 0.01)]) }, is_approved }
}

pub fn lots_of(number: PartNumber, sizes: [Quantity]) -> List<Lot> {
  sizes.map(pieces => Lot { number, pieces })
}
