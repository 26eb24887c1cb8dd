import icons { Icon }
import router
import widgets/menus
import ./board { Board }
import ./buttons { IconButton }
import ./desk
import ./package_art { Reel }
import ./packages { Batch }
import ./sample
import ./spreadsheets

pub view TopBar() {
  <header class="top-bar">
    <div class="logo" aria-hidden="true">
      <Reel batch={Batch { count: 1, placed: 62, wasted: 6, surplus: 32 }}/>
    </div>
    <hgroup>
      <h1>"Reels and Cut Tape"</h1>
      <p>"A parts quote that notices when ordering more costs less"</p>
    </hgroup>
    <Tools/>
  </header>
}

view Tools() {
  var is_importing = false

  <div class="tools dark">
    <NameField/>
    <IconButton
      label="Undo"
      icon={icons.undo_2}
      disabled={not desk.can_undo}
      on.click={desk.step_back()}
    />
    <IconButton
      label="Redo"
      icon={icons.redo_2}
      disabled={not desk.can_redo}
      on.click={desk.step_forward()}
    />
    <BoardMenu on.import_file={@is_importing = true}/>
    <a class="button ghost" href="#order" aria-label="See the order">
      <Icon name={icons.receipt_text}/><span class="wide-only">"See the order"</span>
    </a>
  </div>
  if @is_importing {
    <spreadsheets.PartsListDialog
      on.open={
        @is_importing = false
        desk.open(value)
      }
      on.close={@is_importing = false}
    />
  }
}

// The name is saved once it's finished, so that a rename is one step of Undo.
view NameField() {
  var unsaved: Text? = none

  task guard_name {
    run while @unsaved is some(typed) and typed != desk.name

    await router.ask_before_leaving("Discard the new name?")
  }

  fn finish() {
    if @unsaved is some(typed) { desk.rename(typed) }
    @unsaved = none
  }

  <input
    aria-label="Board name"
    value={@unsaved else desk.name}
    on.input={@unsaved = value}
    on.change={finish()}
    on.blur={finish()}
  />
}

view BoardMenu(on.import_file) {
  <menus.Menu class="ghost">
    view label() { "Board" <Icon name={icons.chevron_down}/> }
    <menus.MenuItem on.click={desk.open(Board { name: "Untitled board" })}>
      "Start a blank board"
    </menus.MenuItem>
    <menus.MenuItem on.click={desk.open(sample.firefly_badge())}>
      "Open the sample board"
    </menus.MenuItem>
    <menus.MenuItem on.click={on.import_file()}>"Open a parts list…"</menus.MenuItem>
    <menus.MenuItem
      on.click={spreadsheets.download_parts(Board { name: desk.name, lines: desk.lines })}
    >
      "Save the parts list"
    </menus.MenuItem>
  </menus.Menu>
}
