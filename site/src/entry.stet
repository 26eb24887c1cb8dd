// A line or a lot as the text that someone typed, which may be half finished, and how it's read.
import unicode
import ./board { Line, Part, Substitute, max_per_board, max_substitutes }
import ./money { FineUsd, UnitPrice }
import ./offer { Offer, Packaging, PriceBreak, max_pieces }
import ./shelf { Lot }

pub data BreakEntry { from: Text = "", price: Text = "" }

pub data OfferEntry {
  is_sold: Bool = false,
  multiple: Text = "",
  stock: Text = "",
  breaks: List<BreakEntry> = [],
}

pub data PartEntry {
  number: Text = "",
  is_approved: Bool = false,
  reel: OfferEntry = OfferEntry {},
  tape: OfferEntry = OfferEntry {},
}

// The first of `parts` is the line's own, and the rest are its substitutes.
pub data LineEntry {
  reference: Text = "",
  description: Text = "",
  per_board: Text = "",
  waste: Text = "",
  parts: List<PartEntry> = [],
}

// `field` names the field at fault, and `part` is the position of the part that it belongs to.
pub data Mistake { field: Text, message: Text, part: Size? = none }

pub fn BreakEntry.is_blank(self) -> Bool { @from.is_blank() and @price.is_blank() }

pub fn LineEntry.of(line: Line) -> LineEntry {
  LineEntry {
    reference: line.reference,
    description: line.description,
    per_board: "{line.per_board}",
    waste: "{line.waste}",
    parts: [part_entry(line.part, false)]
      + line.substitutes.map(it => part_entry(it.part, it.is_approved)),
  }
}

fn part_entry(part: Part, is_approved: Bool) -> PartEntry {
  PartEntry {
    number: part.number,
    is_approved,
    reel: offer_entry(part.reel),
    tape: offer_entry(part.tape),
  }
}

fn offer_entry(stated: Offer?) -> OfferEntry {
  terms = stated else return OfferEntry {}
  OfferEntry {
    is_sold: true,
    multiple: "{terms.multiple}",
    stock: "{terms.stock}",
    breaks: terms.breaks.map(it => BreakEntry {
      from: "{it.from}",
      price: money.price_digits(it.price),
    }),
  }
}

// Fails with the first Mistake, going from the top of the form down.
pub fn LineEntry.to_line(self, id: Int) -> Line {
  require @parts.size >= 1
  claim if succeeds { result.id == id }

  // A substitute is approved just if it was entered as approved.
  claim if succeeds {
    result.substitutes.size == @parts.size - 1 and every at, substitute in result.substitutes {
      substitute.is_approved == @parts[at + 1].is_approved
    }
  }

  reference = unicode.trim(@reference)
  if reference.is_empty() {
    fail Mistake { field: "reference", message: "Give the line a reference, such as R1-R4." }
  }

  per_board = count_in(@per_board, 1, max_per_board, "per-board", "Pieces per board")
  waste = count_in(@waste, 0, max_pieces, "waste", "Waste per loading")

  var listed = List<Substitute>()
  for at, typed in @parts {
    part = typed.to_part(listed) catch mistake { fail Mistake { ..mistake, part: at } }
    listed.push(Substitute { part, is_approved: typed.is_approved })
  }

  own = listed.remove(0)
  Line {
    id,
    reference,
    description: unicode.trim(@description),
    per_board,
    waste,
    part: own.part,
    substitutes: listed,
  }
}

pub fn LineEntry.mistake(self) -> Mistake? {
  _ = @to_line(0) catch found { return found }
  none
}

fn PartEntry.to_part(self, earlier: [Substitute]) -> Part {
  number = board.read_part_number(@number)
    else fail Mistake { field: "number", message: "Enter the part number." }
  if earlier.any(it => it.part.number == number) {
    fail Mistake { field: "number", message: "{number} is on this line already." }
  }

  if earlier.size > max_substitutes {
    fail Mistake {
      field: "number",
      message: "A line can have {max_substitutes} substitutes at most.",
    }
  }

  if not @tape.is_sold and not @reel.is_sold {
    fail Mistake { field: "sold-tape", message: "Tick cut tape, full reel or both for {number}." }
  }

  tape = @tape.to_offer(:tape)
  Part { number, tape, reel: @reel.to_offer(:reel) }
}

fn OfferEntry.to_offer(self, packaging: Packaging) -> Offer? {
  if not @is_sold { return none }
  multiple =
    count_in(@multiple, 1, max_pieces, "multiple-{packaging.name}", packaging.multiple_label)
  stock = count_in(@stock, 0, max_pieces, "stock-{packaging.name}", "Stock")
  Offer { multiple, stock, breaks: read_breaks(@breaks, packaging) }
}

// The rows may be in any order, and blank ones are skipped.
fn read_breaks(rows: [BreakEntry], packaging: Packaging) -> List<PriceBreak> {
  var breaks = List<PriceBreak>()
  for at, row in rows {
    if row.is_blank() { continue }
    field = "from-{packaging.name}-{at}"
    from = count_in(row.from, 1, max_pieces, field, "A price's quantity")
    if breaks.any(it => it.from == from) {
      fail Mistake { field, message: "There are two prices from {from.with_commas()}." }
    }

    price = read_price(row.price) else fail Mistake {
      field: "price-{packaging.name}-{at}",
      message: "A price has to be from 0.00001 to 10000, with a point and at most five decimals.",
    }

    breaks.push(PriceBreak { from, price })
  }

  if breaks.is_empty() {
    fail Mistake { field: "from-{packaging.name}-0", message: "{packaging.label} needs a price." }
  }

  breaks.sorted_by(it => it.from)
}

pub data LotEntry { number: Text = "", pieces: Text = "" }

// Fails with the first Mistake.
pub fn LotEntry.to_lot(self) -> Lot {
  number = board.read_part_number(@number)
    else fail Mistake { field: "lot-number", message: "Enter the part number." }
  Lot { number, pieces: count_in(@pieces, 1, max_pieces, "lot-pieces", "Pieces") }
}

fn count_in(typed: Str, low: Int, high: Int, field: Str, label: Str) -> Int {
  if read_count(typed) is some(count) and low <= count <= high { return count }
  fail Mistake {
    field,
    message: "{label} has to be a whole number from {low} to {high.with_commas()}.",
  }
}

// Commas have to be where thousands put them, so that "2,5" isn't taken for 25.
pub fn read_count(typed: Str) -> Int? {
  text = unicode.trim(typed)
  count = try text.replace(",", "").to_int()
  if text.has(',') and text != count.with_commas() { none } else { count }
}

fn read_price(typed: Str) -> UnitPrice? {
  text = unicode.trim(typed)
  digits = text.strip_prefix("$") else text
  UnitPrice.of(try FineUsd.read(if digits.starts_with(".") { "0{digits}" } else { "{digits}" }))
}
