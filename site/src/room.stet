// What the other lines of a finished quote leave to one of them, so that it can be quoted in some
// other way. That's what the earlier lines have left, without what the later ones take and buy.
import ./board { Boards, Line }
import ./leftovers { Leftovers }
import ./quoting/line_quote { LineQuote, quote_line }
import ./quoting/quote { Quote }
import ./reserving { Reserved }

// It moves down the lines, so that going through them all takes just one pass.
pub type Room { lines: [LineQuote], position: Size = 0, left: Leftovers, reserved: Reserved }

// It starts at the first line.
pub fn Room.new(whole: Quote) -> Room {
  var reserved = Reserved()
  for at in 1..whole.lines.size { reserved.add(whole.lines[at].share()) }
  Room { lines: whole.lines, left: whole.opening(), reserved }
}

pub fn Room.move_to(edit self, position: Size) {
  require @position <= position < @lines.size

  for at in @position..position {
    @left.remove(@lines[at].purchases, @lines[at].picks)
    @reserved.release(@lines[at + 1].share())
  }

  @position = position
}

// Quotes `line` in the place of the one that it's at.
pub fn Room.quote(self, line: Line, boards: Boards) -> LineQuote {
  quote_line(line, boards, @left, @reserved)
}
