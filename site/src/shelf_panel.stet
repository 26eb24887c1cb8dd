// The shelf's lots, and the ways to change them by hand.
import fields
import icons { Icon }
import extra/data_table { column }
import ./buttons { IconButton, RemoveButton }
import ./desk
import ./lot_editor { LotEditor }
import ./shelf { Lot }
import ./spreadsheets

data LotRow { at: Size, number: Text, pieces: Int }
LotRow is fields.Fields

type Opened = nothing | editor((Size, Lot)?) | file

pub view ShelfPanel() {
  var opened = Opened.nothing

  <section id="shelf" class="panel screen-only" aria-label="The shelf">
    <header>
      <h2>"Shelf " <small>{desk.lots.size.with_noun("lot", "lots")}</small></h2>
      <button on.click={@opened = :editor(none)}><Icon name={icons.plus}/>"Add a lot"</button>
      <button on.click={@opened = :file}><Icon name={icons.upload}/>"Open a shelf…"</button>
      <button on.click={spreadsheets.download_shelf()}>
        <Icon name={icons.download}/>"Save the shelf"
      </button>
    </header>
    if desk.lots.is_empty() {
      <p class="muted">
        "The shelf is empty. Add the reels and strips that you have, or record a build to keep its surplus."
      </p>
    } else {
      <Lots lots={desk.lots} on.recount={@opened = :editor((value, desk.lots[value]))}/>
    }
  </section>
  match @opened {
    :nothing => {}
    :editor(original) => <LotEditor original={original} on.close={@opened = :nothing}/>
    :file => <spreadsheets.ShelfFileDialog
      on.open={
        @opened = :nothing
        desk.open_shelf(value)
      }
      on.close={@opened = :nothing}
    />
  }
}

view Lots(lots: [Lot], on.recount: Size) {
  live columns = [
    column("number", "Part"),
    column("pieces", "Pieces now", searchable: false),
    data_table.actions_column("Changes", width: 96),
  ]

  live rows = List.filled_by(lots.size, at => {
    LotRow { at, number: lots[at].number, pieces: lots[at].pieces }
  })

  live table = data_table.table(@rows, row => "{row.at}", @columns)

  <data_table.Search table={@table} label="Find a part"/>
  <data_table.Table table={@table} label="Lots" empty="No lot has that part." cards={false}>
    view cell(row, field) {
      match field {
        "number" => <span class="part-number">{row.number}</span>
        "pieces" => "{row.pieces.with_commas()}"
        else => {
          name = "lot {row.at + 1}, {row.number}"
          <IconButton label="Recount {name}" icon={icons.pencil} on.click={on.recount(row.at)}/>
          <RemoveButton label="Remove {name}" on.press={desk.remove_lot(row.at, lots[row.at])}/>
        }
      }
    }
  </data_table.Table>
  <data_table.Footer table={@table} label="Pages of lots"/>
}
