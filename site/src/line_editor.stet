// The dialog in which a line is added or changed. The board isn't touched until it's saved.
import icons { Icon }
import unicode
import widgets/tabs
import ./board { Line, max_substitutes }
import ./desk
import ./editor_dialog { EditorDialog }
import ./entry { LineEntry, Mistake, OfferEntry, PartEntry }
import ./part_fields { PartFields, with_spare_rows }

fn blank_part() -> PartEntry {
  with_spare_rows(PartEntry { tape: OfferEntry { is_sold: true, multiple: "1" } })
}

fn first_entry(original: Line?) -> LineEntry {
  line = original else return LineEntry { per_board: "1", parts: [blank_part()] }
  typed = LineEntry.of(line)
  LineEntry { ..typed, parts: typed.parts.map(it => with_spare_rows(it)) }
}

// `original` is none for a new line.
pub view LineEditor(original: Line?, on.close) {
  var typed = first_entry(original)
  var open_part = 0
  var reported: Mistake? = none

  // The message goes as soon as its mistake is mended.
  live mistake = if @typed.mistake() == @reported { @reported } else { none }
  live meanwhile = board.meanwhile(desk.lines, original)

  fn save(in_place_of: Line?) {
    line = @typed.to_line(0) catch found {
      @open_part = found.part else @open_part
      Window.focus(found.field)
      @reported = found
      return
    }

    if desk.save_line(line, in_place_of) { on.close() }
  }

  live title = if original is some(line) { "Edit {line.reference}" } else { "New line" }

  <EditorDialog
    class="editor"
    aria-labelledby="editor-title"
    has_changes={@typed != first_entry(original)}
    on.close={await on.close()}
  >
    <form on.submit={save(original)} autocomplete="off">
      <h2 id="editor-title">{@title}</h2>
      <LineFields typed={edit @typed}/>
      <PartTabs parts={edit @typed.parts} open_part={edit @open_part}/>
      <footer>
        if @mistake is some(found) { <p class="danger" role="alert">{found.message}</p> }
        if @meanwhile is :changed(_) {
          <p class="danger" role="alert">
            "Another tab has changed this line since you opened it."
          </p>
        } else if @meanwhile is :gone {
          <p class="danger" role="alert">"This line is no longer on the board."</p>
        }
        <button type="button" on.click={on.close()}>"Cancel"</button>
        if @meanwhile is :nothing {
          <button class="primary">"Save line"</button>
        } else {
          <button type="button" on.click={save(none)}>"Add as a new line"</button>
        }
        if @meanwhile is :changed(theirs) {
          <button type="button" on.click={save(theirs)}>
            "Replace {unicode.truncate(theirs.reference, 20)}"
          </button>
        }
      </footer>
    </form>
  </EditorDialog>
}

view LineFields(edit typed: LineEntry) {
  <div class="line-fields">
    <label>
      "Reference" <input id="reference" placeholder="R1-R4" value={edit @typed.reference}/>
    </label>
    <label>
      "Description" <input placeholder="10 kΩ resistor, 0402" value={edit @typed.description}/>
    </label>
    <label>
      "Pieces per board" <input id="per-board" inputmode="numeric" value={edit @typed.per_board}/>
    </label>
    <label>
      "Waste per loading" <input id="waste" inputmode="numeric" value={edit @typed.waste}/>
    </label>
    <small>
      "Waste is the pieces that the machine loses each time it's loaded with a reel or a strip."
    </small>
  </div>
}

view PartTabs(edit parts: List<PartEntry>, edit open_part: Int) {
  live positions: List<Int> = List.filled_by(@parts.size, at => Int(at))

  fn add_substitute() {
    @parts.push(blank_part())
    @open_part = @parts.size - 1
    Window.focus("number")
  }

  fn remove_substitute() {
    _ = @parts.remove(@open_part)
    @open_part = 0
    Window.focus("number")
  }

  <div class="part-tabs">
    <tabs.Tabs
      id="parts"
      aria-label="This line's parts"
      items={@positions}
      selected={@open_part}
      on.select={@open_part = value}
    >
      view label(at) {
        part = @parts.get(at) else return
        if at > 0 {
          <Icon name={if part.is_approved { icons.badge_check } else { icons.lock }}/>
        }
        if not part.number.is_blank() {
          {part.number}
        } else if at == 0 {
          "Main part"
        } else {
          "Substitute {at}"
        }
      }
    </tabs.Tabs>
    <button
      type="button"
      class="ghost small"
      disabled={@parts.size > max_substitutes}
      on.click={add_substitute()}
    >
      <Icon name={icons.plus}/>"Add a substitute"
    </button>
  </div>
  <tabs.Panel id="parts">
    // allow(old-index): it never waits, and it's replaced whenever a part is removed.
    <PartFields
      key={@open_part}
      part={edit @parts[@open_part]}
      is_substitute={@open_part > 0}
      on.remove={remove_substitute()}
    />
  </tabs.Panel>
}
