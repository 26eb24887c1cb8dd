// What to fetch from the shelf, with a row for each loading of a lot.
import extra/data_table { column }
import ./desk
import ./order { PickRow }
import ./part_label { PartLabel }

pub view PickList() {
  live columns = [
    column("reference", "Line"),
    column("part_number", "Part"),
    column("had", "In the lot"),
    column("placed", "Placed"),
    column("wasted", "Wasted"),
    column("left", "Left"),
  ]

  // It's one long page, as the order is, so that all of it is printed.
  var query = data_table.Query { page_size: 1_000_000 }
  live table = data_table.table(
    order.pick_rows(desk.quoted),
    row => row.id,
    @columns,
    @query,
    on.query: @query = value,
  )

  <section id="pick-list" class="panel" aria-label="The pick list">
    <h2>"Pick list for {desk.boards.with_noun("board", "boards")}"</h2>
    <data_table.Table table={@table} label="Pick list">
      view cell(row, field) { <PickCell row={row} field={field}/> }
    </data_table.Table>
  </section>
}

view PickCell(row: PickRow, field: Str) {
  match field {
    "reference" => <b class="designators">{row.reference}</b>
    "part_number" => <PartLabel
      class="wrapping-number"
      number={row.part_number}
      is_substitute={row.is_substitute}
    />
    "had" => <b>{row.had.with_commas()}</b>
    "placed" => "{row.placed.with_commas()}"
    "wasted" => "{row.wasted.with_commas()}"
    else => "{row.left.with_commas()}"
  }
}
