// The board that's being quoted and the size of its build, which are saved in the browser. Other
// files can change them only through the functions here.
import storage
import ./board { Boards }
import ./quote
import ./sample

const first_build: Boards = 250

live saved_board = storage.slot("board", sample.firefly_badge())
live saved_boards = storage.slot<Boards>("boards", first_build)

pub live name = @saved_board.value.name
pub live lines = @saved_board.value.lines
pub live boards = @saved_boards.value
pub live quoted = quote.quote_build(@lines, @boards)

pub fn set_boards(count: Boards) { @saved_boards.set(count) }

pub fn approve(line_id: Int, number: Str) {
  @saved_board.change(it => {
    for edit line in it.lines {
      if line.id == line_id { line.approve(number) }
    }
  })
}
