// Small price lists and boards that the tests share, with numbers that are easy to work out by
// hand.
import random { Rng }
import ./board { Board, Boards, Line, Part, PartNumber, Substitute }
import ./build { Build }
import ./money { FineUsd, UnitPrice }
import ./offer { Offer, Packaging, Pieces, PriceBreak, Quantity }
import ./parts_file
import ./shelf { Lot, Shelf }
import ./source { Source }

pub fn offer_of(multiple: Quantity, stock: Pieces, prices: [(Quantity, UnitPrice)]) -> Offer {
  Offer { multiple, stock, breaks: prices.map(((from, price)) => PriceBreak { from, price }) }
}

pub fn tape_offer(stock: Pieces = 100_000) -> Offer {
  offer_of(1, stock, [(1, 0.10), (100, 0.04), (500, 0.03)])
}

pub fn reel_offer(stock: Pieces = 100_000) -> Offer {
  offer_of(1000, stock, [(1000, 0.02), (5000, 0.015)])
}

pub fn source_of(packaging: Packaging, terms: Offer, waste: Pieces = 0) -> Source {
  Source { part_number: "OWN", is_substitute: false, packaging, offer: terms, waste }
}

// The numbers for a generated offer, which is small enough to try every order of.
pub data OfferSeed { multiple: u8, stock: u8, breaks: [(u8, u8); 3] }

// Its prices may rise as well as fall, since a buyer can enter either.
pub fn OfferSeed.offer(self, largest_multiple: Quantity) -> Offer {
  var breaks = List<PriceBreak>(), from = 0
  for (gap, price) in @breaks {
    from += 1 + Int(gap) % 9
    breaks.push(PriceBreak { from, price: FineUsd.units((1 + Int(price) % 20) * 1000) })
  }

  Offer { multiple: 1 + Int(@multiple) % largest_multiple, stock: 40 - Int(@stock) % 41, breaks }
}

// One piece goes on each board, and 20 are lost on each loading.
pub fn line_of(part: Part, substitutes: List<Substitute> = [], id: Int = 1) -> Line {
  Line { id, reference: "R{id}", per_board: 1, waste: 20, part, substitutes }
}

pub fn own_part() -> Part {
  Part { number: "OWN", reel: reel_offer(), tape: tape_offer() }
}

// It's a cent a piece, which is cheaper than anything that the line's own part offers.
pub fn penny_substitute(is_approved: Bool, stock: Pieces = 100_000) -> Substitute {
  Substitute { part: Part { number: "ALT", tape: offer_of(1, stock, [(1, 0.01)]) }, is_approved }
}

pub fn lots_of(number: PartNumber, sizes: [Quantity]) -> List<Lot> {
  sizes.map(pieces => Lot { number, pieces })
}

// A parts list with these rows under its headings.
pub fn parts_list(rows: [Text]) -> Text { parts_file.write([]) + rows.join("\n") }

pub fn board_of(rows: [Text]) -> Board {
  Board { name: "Listed", lines: parts_file.read(parts_list(rows)) }
}

pub fn build_of(lines: [Line], boards: Boards, lots: [Lot] = []) -> Build {
  Build { board: Board { name: "Listed", lines }, boards, shelf: Shelf { lots }, is_shelf_on: true }
}

// Text made of what a spreadsheet or a CSV reader would take for something else.
pub fn awkward_text(edit rng: Rng) -> Text {
  pieces: List<Text> = ["0", "17", "-", "+", "=", "@", "E", "'", ",", ";", `"`, "A B", "TRUE", "μ"]
  List.filled_by(1 + rng.below(4), _ => pieces[rng.below(pieces.size)]).join("")
}
