// One line bought in each of three ways, at this size of build and at those around it.
import ./advice
import ./board { Boards, Line, max_boards }
import ./money { Usd }
import ./quoting/line_quote { LineQuote }
import ./quoting/quote { Quote }
import ./room { Room }

pub table Way | label: Str {
  mix         | "Best mix"
  tape        | "Cut tape only"
  reels       | "Reels only"
}

// `costs` has the line's cost at each size, for as long as the stock lasts.
pub data Outcome { key way: Way, quoted: LineQuote, costs: List<(Boards, Usd)> }

const most_sizes = 240

// The comparison runs from one board to this many.
pub fn top_for(boards: Boards) -> Boards { (Int(boards) * 4).clamp(20, max_boards) }

// At every size, the line has the stock and the lots that the other lines leave it in this build.
pub fn compare(whole: Quote, position: Size) -> List<Outcome> {
  chosen = whole.lines[position]
  var room = Room(whole)
  room.move_to(position)
  Way.all.map(way => {
    line = restricted(chosen.line, way)
    Outcome {
      way,
      quoted: if way == :mix { chosen } else { room.quote(line, whole.boards) },
      costs: costs_up_to(top_for(whole.boards), line, room),
    }
  })
}

fn restricted(line: Line, way: Way) -> Line {
  match way {
    :mix => line
    :tape => advice.only_in(:tape, line)
    :reels => advice.only_in(:reel, line)
  }
}

fn costs_up_to(top: Boards, line: Line, room: Room) -> List<(Boards, Usd)> {
  count = min(top, most_sizes)
  var costs = List<(Boards, Usd)>()
  for step in 1..=count {
    boards: Boards = top * step / count
    cost = room.quote(line, boards).cost() else break
    costs.push((boards, cost))
  }

  costs
}
