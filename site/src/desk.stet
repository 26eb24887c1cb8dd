// The board that's being quoted and the size of its build, which are saved in the browser. Other
// files can change them only through the functions here.
import storage
import extra/undo
import widgets/dialog
import widgets/toasts
import ./board { Board, Boards, Line }
import ./quote
import ./replacing
import ./sample

const first_build: Boards = 250

var history = undo.History<Board>.new(max_steps: 100)

// Undo mustn't erase what another tab has saved.
live saved_board =
  storage.slot("board", sample.firefly_badge(), on.outside_change: @history.clear())

live saved_boards = storage.slot<Boards>("boards", first_build)

pub live name = @saved_board.value.name
pub live lines = @saved_board.value.lines
pub live boards = @saved_boards.value
pub live quoted = quote.quote_build(@lines, @boards)
pub live is_unreadable = @saved_board.is_unreadable
pub live can_undo = @history.can_undo()
pub live can_redo = @history.can_redo()

pub fn set_boards(count: Boards) { @saved_boards.set(count) }
pub fn remove_line(id: Int) { change(it => it.lines.retain(line => line.id != id)) }

// Returns false, and saves nothing, if `original` has been changed meanwhile.
pub fn save_line(line: Line, original: Line?) -> Bool { change(it => it.save_line(line, original)) }

// A yes is for the board that was asked about, so if another tab changes that, this asks again.
pub action open(other: Board) {
  queue if running

  loop {
    seen = copy @saved_board.value
    if replacing.are_alike(seen, other) { return }
    if replacing.holds_work(seen) and not await may_replace(seen, other) { return }
    if replace_board(seen, other) {
      toasts.show("This replaces “{seen.name}”. Undo brings that back.")
      return
    }
  }
}

pub fn may_replace(seen: Board, other: Board) -> Bool {
  await dialog.confirm(
    "Replace “{seen.name}”?",
    detail: "“{other.name}” would take its place. You can undo that, but not after a reload.",
    accept: "Replace",
    is_destructive: true,
  )
}

// The claim in app.stet says when this may be called.
pub fn replace_board(seen: Board, other: Board) -> Bool {
  change(it => replacing.swap(edit it, seen, other))
}

pub fn rename(typed: Str) {
  if not typed.is_blank() { change(it => it.name = typed.trim()) }
}

pub fn approve(line_id: Int, number: Str) {
  change(it => {
    for edit line in it.lines {
      if line.id == line_id { line.approve(number) }
    }
  })
}

// Saves a change to the board as one step of Undo.
fn change<R: Owned>(make_change: pure fn(edit Board) -> R) -> R {
  (before, outcome) = @saved_board.change(it => {
    unchanged = copy it
    (unchanged, make_change(edit it))
  })

  if before != @saved_board.value { @history.record(before) }
  outcome
}

pub fn step_back() {
  var shown = copy @saved_board.value
  if @history.undo(edit shown) { @saved_board.set(shown) }
}

pub fn step_forward() {
  var shown = copy @saved_board.value
  if @history.redo(edit shown) { @saved_board.set(shown) }
}
