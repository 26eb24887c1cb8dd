// The order as a supplier would read it, with a row for each purchase, and the pick list.
import csv
import fields
import ./board { Line }
import ./money { FineUsd, Usd }
import ./picking { Pick }
import ./purchase { Purchase }
import ./quoting/line_quote { LineQuote }
import ./quoting/quote { Quote, Shortages }

pub data OrderRow {
  id: Text,
  reference: Text,
  part_number: Text,
  is_substitute: Bool,
  packaging: Text,
  quantity: Int,
  unit_price: FineUsd,
  amount: Usd,
  placed: Int,
  wasted: Int,
  surplus: Int,
  surplus_value: Usd,
}

pub OrderRow is fields.Fields

spec fn shows(row: OrderRow, line: Line, bought: Purchase) -> Bool {
  row.reference == line.reference
    and row.part_number == bought.source.part_number
    and row.is_substitute == bought.source.is_substitute
    and row.quantity == bought.quantity
    and row.placed == bought.placed
    and row.wasted == bought.loadings * bought.source.waste
    and row.placed + row.wasted + row.surplus == row.quantity
    and row.surplus_value == bought.spend().surplus
    and row.unit_price == bought.unit_price()
    and money.is_to_the_cent(row.amount, row.quantity * row.unit_price.units)
}

pub fn rows(quoted: Quote) -> List<OrderRow> {
  // Someone who adds up the rows gets the total that's printed under them.
  claim result.sum(row => row.amount.units) == quoted.lines.sum(it => it.charged())
  claim result.size == quoted.lines.sum(it => it.purchases.size)
  claim every it in quoted.lines {
    every bought in it.purchases {
      any row in result { shows(row, it.line, bought) }
    }
  }

  quoted.lines.flat_map(rows_of)
}

fn rows_of(quoted: LineQuote) -> List<OrderRow> {
  claim result.size == quoted.purchases.size
    and result.sum(row => row.amount.units) == quoted.charged()
  claim every at, bought in quoted.purchases { shows(result[at], quoted.line, bought) }

  quoted.purchases.map(bought => OrderRow {
    id: "{quoted.line.id} {bought.source.part_number} {bought.source.packaging.name}",
    reference: quoted.line.reference,
    part_number: bought.source.part_number,
    is_substitute: bought.source.is_substitute,
    packaging: packaging_words(bought),
    quantity: bought.quantity,
    unit_price: bought.unit_price(),
    amount: bought.amount(),
    placed: bought.placed,
    wasted: bought.wasted(),
    surplus: bought.surplus(),
    surplus_value: bought.spend().surplus,
  })
}

// One loading of a lot, which `had` this many pieces then.
pub data PickRow {
  id: Text,
  reference: Text,
  part_number: Text,
  is_substitute: Bool,
  had: Int,
  placed: Int,
  wasted: Int,
  left: Int,
}

pub PickRow is fields.Fields

spec fn shows_pick(row: PickRow, line: Line, picked: Pick) -> Bool {
  row.reference == line.reference
    and row.part_number == picked.number
    and row.had == picked.had
    and row.placed == picked.placed
    and row.wasted == picked.wasted
    and row.placed + row.wasted + row.left == row.had
}

pub fn pick_rows(quoted: Quote) -> List<PickRow> {
  claim result.size == quoted.lines.sum(it => it.picks.size)
  claim every it in quoted.lines {
    every picked in it.picks {
      any row in result { shows_pick(row, it.line, picked) }
    }
  }

  quoted.lines.flat_map(it => it.picks.map(picked => pick_row(it.line, picked)))
}

fn pick_row(line: Line, picked: Pick) -> PickRow {
  PickRow {
    id: "{line.id} {picked.lot}",
    reference: line.reference,
    part_number: picked.number,
    is_substitute: picked.number != line.part.number,
    had: picked.had,
    placed: picked.placed,
    wasted: picked.wasted,
    left: picked.left(),
  }
}

pub fn packaging_words(bought: Purchase) -> Text {
  match bought.source.packaging {
    :reel => "{bought.packages().with_noun("reel", "reels")} of {bought.source.offer.multiple.with_commas()}"
    :tape => "Cut tape"
  }
}

pub fn quantity_words(bought: Purchase) -> Text {
  match bought.source.packaging {
    :reel => packaging_words(bought)
    :tape => "{bought.quantity.with_commas()} on cut tape"
  }
}

pub fn unsettled_sentence(references: [Text]) -> Text {
  each_of = if references.size > 1 { "Each of " } else { "" }
  "{each_of}{references.join("; ")} is short, but {line_quote.unsettled_words}."
}

// Each sentence has a space before it.
pub fn shortage_sentences(short: Shortages) -> Text {
  var words = ""
  if not short.certain.is_empty() {
    words.add(" There isn't enough stock for {short.certain.join("; ")}.")
  }

  if not short.unsettled.is_empty() { words.add(" {unsettled_sentence(short.unsettled)}") }
  words
}

pub fn spreadsheet_csv(quoted: Quote) -> Text {
  // Text columns are marked so that a spreadsheet won't turn a part number like 0402 into 402.
  var file = csv.Writer.for_people(',', [:words, :words])
  for cells in file_rows(quoted) { file.write_row(cells) }
  file.take_text()
}

// A supplier's upload looks each part number up exactly as it's written.
pub fn supplier_csv(quoted: Quote) -> Text {
  var file = csv.Writer.for_programs(',')
  for cells in file_rows(quoted) { file.write_row(cells.map(it => without_formula(it))) }
  file.take_text()
}

// Someone may still open the supplier's file in a spreadsheet, which would run such a cell.
fn without_formula(cell: Str) -> Text {
  if cell.bytes.first() is some('=' | '+' | '-' | '@') { "'{cell}" } else { "{cell}" }
}

// A short line gets a row too, so that neither file can be taken for a whole order.
fn file_rows(quoted: Quote) -> List<List<Text>> {
  var found: List<List<Text>> = [
    ["Reference", "Part number", "Packaging", "Quantity", "Unit price", "Amount"],
  ]
  for row in rows(quoted) {
    price = money.price_digits(row.unit_price)
    found.push([
      row.reference,
      row.part_number,
      row.packaging,
      "{row.quantity}",
      price,
      row.amount.text(),
    ])
  }

  for it in quoted.lines {
    if not it.is_short() { continue }
    why = if it.is_unsettled { "SHORT: {line_quote.unsettled_words}" } else { "NOT ENOUGH STOCK" }
    found.push([it.line.reference, it.line.part.number, why, "0", "", ""])
  }

  found
}
