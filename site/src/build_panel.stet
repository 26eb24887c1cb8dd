// The size of the build, and what it comes to.
import icons { Icon }
import ./board { Boards }
import ./desk
import ./money { dollars }
import ./sizes

const presets: List<Boards> = [10, 100, 250, 1000, 5000]

pub view BuildSize() {
  // The scale holds still while the slider is dragged, or the thumb would jump under the pointer.
  var held_top: Boards? = none
  live stops = sizes.up_to(max(@held_top else 1, sizes.top_for(desk.boards)))
  live position: Int = @stops.find_last_where(size => size <= desk.boards) else 0

  fn slide_to(stop: Int) {
    size = @stops.get(stop) else return
    @held_top = @stops.last()
    desk.set_boards(size)
  }

  <div class="build-size">
    <SizeField/>
    <div class="segmented" role="group" aria-label="Common build sizes">
      for size in presets {
        <button aria-pressed={size == desk.boards} on.click={desk.set_boards(size)}>
          {size.with_commas()}
        </button>
      }
    </div>
    <input
      type="range"
      aria-label="Build size"
      aria-valuetext={desk.boards.with_noun("board", "boards")}
      min="0"
      max={@stops.size - 1}
      value={@position}
      on.input={slide_to(value)}
      on.blur={@held_top = none}
    />
  </div>
}

// The quote follows each key. If it waited for the focus to leave, the page would change under the
// click that took the focus, and that click could miss.
view SizeField() {
  var typed: Boards = desk.boards

  task follow_other_controls {
    restart on desk.boards

    @typed = desk.boards
  }

  <label>
    "Boards to build"
    <input inputmode="numeric" value={edit @typed} on.input={desk.set_boards(@typed)}/>
  </label>
}

pub view ShelfSwitch() {
  <div class="shelf-switch">
    <label>
      <input
        type="checkbox"
        role="switch"
        checked={desk.is_shelf_on}
        on.change={desk.switch_shelf(checked)}
      />
      "Use the shelf"
    </label>
    <a href="#shelf">"{desk.lots.size.with_noun("lot", "lots")} on the shelf"</a>
  </div>
}

pub view ShelfNote() {
  if desk.quoted.uses_shelf() {
    <p class="note good shelf-note">
      <Icon name={icons.archive}/>
      <span>
        "This quote uses pieces from the shelf, which cost nothing. Without the shelf, "
        if desk.without_shelf.is_complete() {
          "the total would be {dollars(desk.without_shelf.total())}."
        } else {
          "the order would be incomplete."
        }
      </span>
    </p>
  }
}

pub view Totals() {
  live spend = desk.quoted.spend()
  live is_complete = desk.quoted.is_complete()

  <dl class="totals">
    <div>
      <dt>
        if @is_complete { "Order total" } else { "Total so far" }
      </dt>
      <dd>{dollars(@spend.total())}</dd>
    </div>
    <div>
      <dt>"Per board"</dt>
      <dd>
        if @is_complete { {money.each_of(@spend.total(), desk.boards)} } else { "—" }
      </dd>
    </div>
    <div class="in-surplus">
      <dt>"Left in surplus"</dt>
      <dd>{dollars(@spend.surplus)}</dd>
    </div>
    <div class="in-waste">
      <dt>"Lost in loading"</dt>
      <dd>{dollars(@spend.wasted)}</dd>
    </div>
  </dl>
}
