// The board that's being quoted, the size of its build and the shelf, which are saved in the
// browser. Other files can change them only through the functions here.
import json { Json }
import storage
import extra/undo
import widgets/dialog
import widgets/toasts
import ./approving
import ./board { Board, Boards, Line, PartNumber }
import ./build { Build }
import ./combining
import ./offer { Quantity }
import ./quoting/stages
import ./recording
import ./replacing
import ./sample
import ./shelf { Lot, Shelf }

const first_build: Boards = 250

// What Undo brings back.
type Work { board: Board, shelf: Shelf }

var history = undo.History<Work>.new(max_steps: 100)

// Undo mustn't erase what another tab has saved.
live saved_board =
  storage.slot("board", sample.firefly_badge(), on.outside_change: @history.clear())

live saved_shelf = storage.slot("shelf", Shelf {}, on.outside_change: @history.clear())
live saved_boards = storage.slot<Boards>("boards", first_build)
live saved_switch = storage.slot("use-shelf", true)

live work = Work { board: @saved_board.value, shelf: @saved_shelf.value }

pub live this_build = Build {
  board: @saved_board.value,
  boards: @boards,
  shelf: @saved_shelf.value,
  is_shelf_on: @is_shelf_on,
}

pub live name = @saved_board.value.name
pub live lines = @saved_board.value.lines
pub live boards = @saved_boards.value
pub live lots = @saved_shelf.value.lots
pub live is_shelf_on = @saved_switch.value
pub live lots_in_use: List<Lot> = if @is_shelf_on { @lots } else { [] }
pub live quoted = @this_build.quoted()
pub live without_shelf = stages.quote_build(@lines, @boards)
pub live is_unreadable = @saved_board.is_unreadable
pub live is_shelf_unreadable = @saved_shelf.is_unreadable
pub live can_undo = @history.can_undo()
pub live can_redo = @history.can_redo()

pub fn set_boards(count: Boards) { @saved_boards.set(count) }
pub fn switch_shelf(is_on: Bool) { @saved_switch.set(is_on) }
pub fn remove_line(id: Int) { change_board(it => it.lines.retain(line => line.id != id)) }

// An open form knows its line by id, so a line mustn't get the id of one that has gone, even from
// an earlier board or in another tab. So each new line's is drawn, and not counted.
fn draw_id() -> Int { Random.below(1 << 50) }

// Returns false, and saves nothing, if `original` has been changed meanwhile, or has gone.
pub fn save_line(line: Line, original: Line?) -> Bool {
  drawn = draw_id()
  change_board(it => it.save_line(line, original, drawn))
}

// A yes is for the board that was asked about, so if another tab changes that, this asks again.
pub action open(opened: Board) {
  queue if running

  var other = Board { ..opened, lines: [] }
  for line in opened.lines { other.add_line(line, draw_id()) }
  loop {
    seen = copy @saved_board.value
    if replacing.are_alike(seen, other) { return }
    if replacing.holds_work(seen) and not await may_replace(seen, other) { return }
    if replace_board(seen, other) {
      toasts.show("This replaces “{seen.name}”. Undo brings that back.")
      return
    }
  }
}

pub fn may_replace(seen: Board, other: Board) -> Bool {
  await dialog.confirm(
    "Replace “{seen.name}”?",
    detail: "“{other.name}” would take its place. You can undo that, but not after a reload.",
    accept: "Replace",
    is_destructive: true,
  )
}

// A claim in app.stet says when this may be called.
pub fn replace_board(seen: Board, other: Board) -> Bool {
  change_board(it => replacing.swap(edit it, seen, other))
}

pub fn rename(typed: Str) {
  if not typed.is_blank() { change_board(it => it.name = typed.trim()) }
}

pub fn approve(line_id: Int, number: Str) {
  position = @lines.find_where(it => it.id == line_id) else return
  if not accept(approving.approved(@this_build, position, number).board) {
    toasts.show("Another tab has changed the quote, so {number} wasn't approved.")
  }
}

pub fn combine_lines(number: PartNumber) {
  if not accept(combining.combined(@this_build, number, draw_id()).board) {
    toasts.show("Another tab has changed the quote, so the lines weren't combined.")
  }
}

// A card's figure is for the build that's shown, so the board that it offers is good for that build
// only. Returns false, and saves nothing, if the build has changed.
fn accept(offered: Board) -> Bool {
  seen = copy @this_build
  is_still(seen) and change_board(it => replacing.swap(edit it, seen.board, offered))
}

// Another tab may have saved something that this one hasn't yet heard of.
fn is_still(seen: Build) -> Bool {
  @saved_board.read_again()
  @saved_boards.read_again()
  @saved_shelf.read_again()
  @saved_switch.read_again()
  @this_build == seen
}

// Returns false if the shelf is full.
pub fn add_lot(lot: Lot) -> Bool { change_shelf(it => it.add(lot)) }

// Returns false, and saves nothing, if the lot has been changed meanwhile.
pub fn recount_lot(at: Size, seen: Lot, pieces: Quantity) -> Bool {
  change_shelf(it => it.recount(at, seen, pieces))
}

pub fn remove_lot(at: Size, seen: Lot) { change_shelf(it => it.remove(at, seen)) }

// As with the board, a yes is for the shelf that was asked about.
pub action open_shelf(other: Shelf) {
  queue if running

  loop {
    seen = copy @saved_shelf.value
    if not seen.lots.is_empty() and not await may_replace_shelf(seen, other) { return }
    if replace_shelf(seen, other) { return }
  }
}

pub fn may_replace_shelf(seen: Shelf, other: Shelf) -> Bool {
  await dialog.confirm(
    "Replace the shelf's {seen.lots.size.with_noun("lot", "lots")}?",
    detail: "The file has {other.lots.size.with_noun("lot", "lots")}. You can undo that, but not after a reload.",
    accept: "Replace",
    is_destructive: true,
  )
}

// A claim in app.stet says when this may be called.
pub fn replace_shelf(seen: Shelf, other: Shelf) -> Bool {
  change_shelf(it => replacing.swap(edit it, seen, other))
}

// A yes is for the build that was asked about, so if another tab changes that, this asks again.
pub action record_build() {
  skip if running

  loop {
    seen = copy @this_build
    after = recording.shelf_after(seen) catch refusal {
      toasts.show(recording.reason(refusal), kind: :error, duration: 10s)
      return
    }

    if not await may_record(seen, after) { return }
    if shelve(seen, after) {
      toasts.show(
        "The build is recorded. The shelf has {after.lots.size.with_noun("lot", "lots")}."
      )
      return
    }
  }
}

pub fn may_record(seen: Build, after: Shelf) -> Bool {
  await dialog.confirm(
    "Record {seen.boards.with_noun("board", "boards")} of “{seen.board.name}”?",
    detail: "Any pieces on the pick list come off the shelf, and the order's surplus goes on it. That leaves {after.lots.size.with_noun("lot", "lots")}. You can undo that, but not after a reload.",
    accept: "Record",
  )
}

// Returns false, and saves nothing, if the build is no longer the one that was `seen`. A claim in
// app.stet says when this may be called.
pub fn shelve(seen: Build, after: Shelf) -> Bool {
  if not is_still(seen)
      or not @saved_shelf.change(it => replacing.swap(edit it, seen.shelf, after)) {
    return false
  }

  // It's a step even if the shelf ends up as it was, or Undo would take back something else.
  @history.record(Work { board: seen.board, shelf: seen.shelf })
  true
}

fn change_board<R: Owned>(make_change: pure fn(edit Board) -> R) -> R {
  change(@saved_board, make_change, board => Work { ..@work, board })
}

fn change_shelf<R: Owned>(make_change: pure fn(edit Shelf) -> R) -> R {
  change(@saved_shelf, make_change, shelf => Work { ..@work, shelf })
}

// Saves a change as one step of Undo. `work_with` gives the work with an earlier value in its
// place.
fn change<T: Json + Equal + Copy + Owned, R: Owned>(
  saved: storage.slot<T>,
  make_change: pure fn(edit T) -> R,
  work_with: fn(T) -> Work,
) -> R {
  (before, outcome) = saved.change(it => {
    unchanged = copy it
    (unchanged, make_change(edit it))
  })

  if before != saved.value { @history.record(work_with(before)) }
  outcome
}

pub fn step_back() {
  var shown = copy @work
  if @history.undo(edit shown) { restore(shown) }
}

pub fn step_forward() {
  var shown = copy @work
  if @history.redo(edit shown) { restore(shown) }
}

// A step changes the board or the shelf, and what's saved of the other is left alone.
fn restore(step: Work) {
  if step.board != @saved_board.value { @saved_board.set(step.board) }
  if step.shelf != @saved_shelf.value { @saved_shelf.set(step.shelf) }
}
