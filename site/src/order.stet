// The order as a supplier would read it, with a row for each purchase.
import fields
import ./money { FineUsd, Usd }
import ./purchase { Purchase }
import ./quote { Quote }

pub data OrderRow {
  id: Text,
  reference: Text,
  part_number: Text,
  is_substitute: Bool,
  packaging: Text,
  quantity: Int,
  unit_price: FineUsd,
  amount: Usd,
  placed: Int,
  wasted: Int,
  surplus: Int,
  surplus_value: Usd,
}

pub OrderRow is fields.Fields

pub fn rows(quoted: Quote) -> List<OrderRow> {
  quoted.lines.flat_map(it => it.purchases.map(bought => OrderRow {
    id: "{it.line.id} {bought.source.part_number} {bought.source.packaging.name}",
    reference: it.line.reference,
    part_number: bought.source.part_number,
    is_substitute: bought.source.is_substitute,
    packaging: packaging_words(bought),
    quantity: bought.quantity,
    unit_price: bought.unit_price(),
    amount: bought.amount(),
    placed: bought.placed,
    wasted: bought.wasted(),
    surplus: bought.surplus(),
    surplus_value: bought.spend().surplus,
  }))
}

pub fn packaging_words(bought: Purchase) -> Text {
  match bought.source.packaging {
    :reel => "{bought.packages().with_noun("reel", "reels")} of {bought.source.offer.multiple.with_commas()}"
    :tape => "Cut tape"
  }
}

pub fn quantity_words(bought: Purchase) -> Text {
  match bought.source.packaging {
    :reel => packaging_words(bought)
    :tape => "{bought.quantity.with_commas()} on cut tape"
  }
}
