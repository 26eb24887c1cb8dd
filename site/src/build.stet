// One build of a board, which is all that a quote depends on.
import ./board { Board, Boards }
import ./quoting/quote { Quote }
import ./quoting/stages
import ./shelf { Shelf }

pub data Build { board: Board, boards: Boards, shelf: Shelf, is_shelf_on: Bool }

pub fn Build.quoted(self) -> Quote {
  stages.quote_build(@board.lines, @boards, if @is_shelf_on { @shelf.lots[..] } else { [] })
}
