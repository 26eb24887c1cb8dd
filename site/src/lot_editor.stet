// The dialog in which a lot is added or recounted. The shelf isn't touched until it's saved.
import ./desk
import ./editor_dialog { EditorDialog }
import ./entry { LotEntry }
import ./shelf { Lot, max_lots }

fn first_entry(original: (Size, Lot)?) -> LotEntry {
  (_, lot) = original else return LotEntry {}
  LotEntry { number: lot.number, pieces: "{lot.pieces}" }
}

// `original` has the position of the lot to recount, and that lot. It's none for a new one.
pub view LotEditor(original: (Size, Lot)?, on.close) {
  var typed = first_entry(original)
  var problem: Text? = none

  fn save() {
    lot = @typed.to_lot() catch mistake {
      Window.focus(mistake.field)
      @problem = mistake.message
      return
    }

    if original is some((at, seen)) {
      if desk.recount_lot(at, seen, lot.pieces) { return on.close() }
      @problem = "The shelf has changed since you opened this lot. Cancel, and find it again."
    } else {
      if desk.add_lot(lot) { return on.close() }
      @problem = "The shelf is full. It holds {max_lots.with_commas()} lots at most."
    }
  }

  <EditorDialog
    aria-labelledby="lot-title"
    has_changes={@typed != first_entry(original)}
    on.close={await on.close()}
  >
    <form on.submit={save()} on.input={@problem = none} autocomplete="off">
      <h2 id="lot-title">
        if original is none { "New lot" } else { "Recount {@typed.number}" }
      </h2>
      if original is none {
        <label>"Part number" <input id="lot-number" value={edit @typed.number}/></label>
      }
      <label>
        "Pieces" <input id="lot-pieces" inputmode="numeric" value={edit @typed.pieces}/>
      </label>
      <small class="muted">
        "A lot is one reel or one strip, and loading it loses the line's waste."
      </small>
      if @problem is some(message) { <p class="danger" role="alert">{message}</p> }
      <footer>
        <button type="button" on.click={on.close()}>"Cancel"</button>
        <button class="primary">"Save lot"</button>
      </footer>
    </form>
  </EditorDialog>
}
