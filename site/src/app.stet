// Reels and Cut Tape quotes a circuit board's parts as a mix of full reels and cut tape.
import widgets/dialog
import widgets/shortcuts { Command }
import widgets/toasts
import widgets/tooltips
import ./build_panel { BuildSize, ShelfNote, ShelfSwitch, Totals }
import ./chart { Chart }
import ./desk
import ./order_sheet { OrderSheet }
import ./parts_panel { PartsPanel }
import ./pick_list { PickList }
import ./replacing
import ./sample
import ./shelf_panel { ShelfPanel }
import ./tips { Tips }
import ./top_bar { TopBar }

// A board that's been worked on is never replaced without a yes to a question about that board.
claim before desk.replace_board(seen, other) {
  seen.lines.is_empty()
    or replacing.are_alike(seen, sample.firefly_badge())
    or (desk.may_replace(seen, other) returned true and dialog.confirm returned true)
}

// Nor is a shelf that has anything on it.
claim before desk.replace_shelf(seen, other) {
  seen.lots.is_empty()
    or (desk.may_replace_shelf(seen, other) returned true and dialog.confirm returned true)
}

// And no build is recorded without a yes to a question about that build.
claim before desk.shelve(seen, after) {
  desk.may_record(seen, after) returned true and dialog.confirm returned true
}

type Shortcut = undo | redo

const commands: List<Command<Shortcut>> = [
  Command { id: :undo, label: "Undo", keys: "mod+z" },
  Command { id: :redo, label: "Redo", keys: "mod+shift+z" },
]

view Page() {
  var listener = shortcuts.Listener()

  fn press(event: KeyEvent) {
    pressed = @listener.press(event, commands) else return
    match pressed {
      :undo => desk.step_back()
      :redo => desk.step_forward()
    }
  }

  <div on.keydown={press(event)}>
    <TopBar/>
    <main>
      <h1 class="paper-only">
        "{desk.name}: parts for {desk.boards.with_noun("board", "boards")}"
      </h1>
      if desk.is_unreadable {
        <p class="alert warning">
          "The board that this browser saved couldn't be read, so this is the sample."
        </p>
      }
      if desk.is_shelf_unreadable {
        <p class="alert warning">
          "The shelf that this browser saved couldn't be read, so this one is empty."
        </p>
      }
      <div class="bench">
        <section class="panel overview" aria-label="The build">
          <BuildSize/>
          <ShelfSwitch/>
          <Totals/>
          <ShelfNote/>
          if not desk.lines.is_empty() {
            <Chart/>
            <Tips/>
          }
        </section>
        <PartsPanel/>
      </div>
      <OrderSheet/>
      if desk.quoted.uses_shelf() { <PickList/> }
      <ShelfPanel/>
      <p class="small-print">
        "Each reel and each strip counts as one loading. Surplus is valued at the price paid. Shipping and tax aren't included. "
        <span class="screen-only">
          "Your board and shelf are saved in this browser only, and the sample's prices are made up."
        </span>
      </p>
    </main>
    <dialog.ConfirmDialog/>
    <toasts.ToastList/>
    <tooltips.Tooltips/>
  </div>
}
