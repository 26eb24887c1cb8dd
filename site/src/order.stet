// The order as a supplier would read it, with a row for each purchase.
import csv
import fields
import ./money { FineUsd, Usd }
import ./purchase { Purchase }
import ./quote { Quote }

pub data OrderRow {
  id: Text,
  reference: Text,
  part_number: Text,
  is_substitute: Bool,
  packaging: Text,
  quantity: Int,
  unit_price: FineUsd,
  amount: Usd,
  placed: Int,
  wasted: Int,
  surplus: Int,
  surplus_value: Usd,
}

pub OrderRow is fields.Fields

pub fn rows(quoted: Quote) -> List<OrderRow> {
  quoted.lines.flat_map(it => it.purchases.map(bought => OrderRow {
    id: "{it.line.id} {bought.source.part_number} {bought.source.packaging.name}",
    reference: it.line.reference,
    part_number: bought.source.part_number,
    is_substitute: bought.source.is_substitute,
    packaging: packaging_words(bought),
    quantity: bought.quantity,
    unit_price: bought.unit_price(),
    amount: bought.amount(),
    placed: bought.placed,
    wasted: bought.wasted(),
    surplus: bought.surplus(),
    surplus_value: bought.spend().surplus,
  }))
}

pub fn packaging_words(bought: Purchase) -> Text {
  match bought.source.packaging {
    :reel => "{bought.packages().with_noun("reel", "reels")} of {bought.source.offer.multiple.with_commas()}"
    :tape => "Cut tape"
  }
}

pub fn quantity_words(bought: Purchase) -> Text {
  match bought.source.packaging {
    :reel => packaging_words(bought)
    :tape => "{bought.quantity.with_commas()} on cut tape"
  }
}

// A short line gets a row too, so that the file can't be taken for a whole order.
pub fn to_csv(quoted: Quote) -> Text {
  var file = csv.Writer.for_people(',')
  file.write_row(["Reference", "Part number", "Packaging", "Quantity", "Unit price", "Amount"])
  for row in rows(quoted) {
    price = money.price_digits(row.unit_price)
    file.write_row([
      row.reference,
      row.part_number,
      row.packaging,
      "{row.quantity}",
      price,
      row.amount.text(),
    ])
  }

  for it in quoted.lines {
    if it.is_short() {
      file.write_row([it.line.reference, it.line.part.number, "NOT ENOUGH STOCK", "0", "", ""])
    }
  }

  file.take_text()
}
