import icons { Icon }
import extra/data_table { column }
import ./desk
import ./line_card { OverruledNote }
import ./money
import ./order { OrderRow }
import ./part_label { PartLabel }
import ./spreadsheets
import ./stock

pub view OrderSheet() {
  live columns = [
    column("reference", "Line"),
    column("part_number", "Part"),
    column("packaging", "Packaging"),
    column("placed", "Placed", cell_class: "wide-only"),
    column("wasted", "Waste", cell_class: "wide-only"),
    column("surplus", "Surplus"),
    column("quantity", "Order"),
    column("unit_price", "Each"),
    column("amount", "Amount"),
  ]

  // One long page keeps each column as wide as its cells, so no part number is cut off.
  var query = data_table.Query { page_size: 1_000_000 }
  live table = data_table.table(
    order.rows(desk.quoted),
    row => row.id,
    @columns,
    @query,
    on.query: @query = value,
  )
  live is_complete = desk.quoted.is_complete()

  <section id="order" class="panel" aria-label="The order">
    <header>
      <h2>"Order for {desk.boards.with_noun("board", "boards")}"</h2>
      <button
        class="screen-only"
        disabled={desk.lines.is_empty()}
        on.click={spreadsheets.download_order()}
      >
        <Icon name={icons.download}/>"CSV for a spreadsheet"
      </button>
      <button
        class="screen-only"
        disabled={desk.lines.is_empty()}
        on.click={spreadsheets.download_supplier_order()}
      >
        <Icon name={icons.download}/>"CSV for a supplier's upload"
      </button>
      <button class="screen-only" on.click={Window.print()}>
        <Icon name={icons.printer}/>"Print"
      </button>
      <button class="screen-only" disabled={desk.lines.is_empty()} on.click={desk.record_build()}>
        <Icon name={icons.archive}/>"Record this build"
      </button>
    </header>
    if not @is_complete {
      <p class="alert danger">
        "This order is incomplete.{order.shortage_sentences(desk.quoted.shortages())}"
      </p>
    }
    <data_table.Table table={@table} label="Order" empty="There's nothing to order.">
      view cell(row, field) { <OrderCell row={row} field={field}/> }
    </data_table.Table>
    <p class="order-total">
      if @is_complete { "Total " } else { "Total so far " }
      <strong>{money.dollars(desk.quoted.total())}</strong>
    </p>
    <StockWarnings/>
  </section>
}

// The cards have these on the screen, but they aren't printed.
view StockWarnings() {
  <div class="paper-only stock-warnings">
    for at, figures in stock.overruled(desk.lines) key at {
      for place, figure in figures key place {
        <OverruledNote subject={desk.lines[at].reference} figure={figure}/>
      }
    }
  </div>
}

view OrderCell(row: OrderRow, field: Str) {
  match field {
    "reference" => <b class="designators">{row.reference}</b>
    "part_number" => <PartLabel
      class="wrapping-number"
      number={row.part_number}
      is_substitute={row.is_substitute}
    />
    "packaging" => "{row.packaging}"
    "placed" => "{row.placed.with_commas()}"
    "wasted" => "{row.wasted.with_commas()}"
    "surplus" => {
      if row.surplus > 0 { <small>"({money.dollars(row.surplus_value)})"</small> " " }
      "{row.surplus.with_commas()}"
    }
    "quantity" => <b>{row.quantity.with_commas()}</b>
    "unit_price" => "{money.unit_dollars(row.unit_price)}"
    else => "{money.dollars(row.amount)}"
  }
}
