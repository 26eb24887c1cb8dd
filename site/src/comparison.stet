// One line bought in each of three ways, at this size of build and at those around it.
import ./advice
import ./board { Boards, Line, max_boards }
import ./money { Usd }
import ./picking { Held, Remnant }
import ./quoting/line_quote { LineQuote }
import ./quoting/quote { Quote }
import ./stock { Stock }

pub table Way | label: Str {
  mix         | "Best mix"
  tape        | "Cut tape only"
  reels       | "Reels only"
}

// `costs` has the line's cost at each size, for as long as the stock lasts.
pub data Outcome { key way: Way, quoted: LineQuote, costs: List<(Boards, Usd)> }

const most_sizes = 240

// The comparison runs from one board to this many.
pub fn top_for(boards: Boards) -> Boards { (Int(boards) * 4).clamp(20, max_boards) }

// At every size, the line has the stock and the lots that the other lines leave it in this build.
pub fn compare(whole: Quote, position: Size) -> List<Outcome> {
  chosen = whole.lines[position]
  var unsold = whole.unsold(), lots = picking.remnants_of(whole.lots)
  line_quote.put_back(edit unsold, chosen.purchases)
  for earlier in whole.lines[..position] { picking.take_picks(edit lots, earlier.picks) }
  held = whole.lots_held()[position]

  Way.all.map(way => {
    line = restricted(chosen.line, way)
    Outcome {
      way,
      quoted: if way == :mix {
        chosen
      } else {
        line_quote.quote_line(line, whole.boards, unsold, lots, held)
      },
      costs: costs_up_to(top_for(whole.boards), line, unsold, lots, held),
    }
  })
}

fn restricted(line: Line, way: Way) -> Line {
  match way {
    :mix => line
    :tape => advice.only_in(:tape, line)
    :reels => advice.only_in(:reel, line)
  }
}

fn costs_up_to(
  top: Boards,
  line: Line,
  unsold: Stock,
  lots: [Remnant],
  held: Held,
) -> List<(Boards, Usd)> {
  count = min(top, most_sizes)
  var costs = List<(Boards, Usd)>()
  for step in 1..=count {
    boards: Boards = top * step / count
    cost = line_quote.quote_line(line, boards, unsold, lots, held).cost() else break
    costs.push((boards, cost))
  }

  costs
}
