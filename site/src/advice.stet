// What a buyer might do differently, found by quoting it. None of this changes the order.
import ./board { Line, Part, Substitute }
import ./curve { Priced, Sample }
import ./money { Usd }
import ./offer { Packaging }
import ./picking
import ./quoting/line_quote { LineQuote }
import ./quoting/quote { Quote }
import ./room { Room }
import ./stock { Overruled }

// A line's quote, beside what it would cost on tape alone.
pub data Review { quoted: LineQuote, tape_only: LineQuote, overruled: List<Overruled> }

// Each line's other way is quoted from the stock and the lots that the rest of the order leaves it.
pub fn reviews(whole: Quote) -> List<Review> {
  var found = List<Review>(), room = Room(whole)
  overruled = stock.overruled(whole.listed())
  for at, quoted in whole.lines {
    room.move_to(at)
    tape_only = room.quote(only_in(:tape, quoted.line), whole.boards)
    found.push(Review { quoted, tape_only, overruled: overruled[at] })
  }

  found
}

// The line as it would be if its parts came in just one packaging.
pub fn only_in(packaging: Packaging, line: Line) -> Line {
  substitutes = line.substitutes.map(it => Substitute { ..it, part: part_in(packaging, it.part) })
  Line { ..line, part: part_in(packaging, line.part), substitutes }
}

fn part_in(packaging: Packaging, part: Part) -> Part {
  match packaging {
    :reel => Part { ..part, tape: none }
    :tape => Part { ..part, reel: none }
  }
}

// The line gets `pieces` for `cost`, where `enough` would have cost `would_cost`.
pub data MoreForLess { enough: Int, packaging: Packaging, would_cost: Usd, pieces: Int, cost: Usd }

// That's either a larger quantity of one packaging, or whole reels in place of a shorter strip.
pub fn Review.more_for_less(self) -> List<MoreForLess> {
  same_packaging = @quoted.purchases.filter_map(bought => {
    bargain = try bought.bargain()
    MoreForLess {
      enough: bargain.enough,
      packaging: bought.source.packaging,
      would_cost: bargain.would_cost,
      pieces: bought.quantity,
      cost: bought.amount(),
    }
  })

  if same_packaging.is_empty() and @reels_for_tape() is some(swap) {
    [swap]
  } else {
    same_packaging
  }
}

fn Review.reels_for_tape(self) -> MoreForLess? {
  if @quoted.purchases.any(bought => bought.source.packaging == :tape) { return none }
  (cost, would_cost) = (try @quoted.cost(), try @tape_only.cost())
  (pieces, enough) = (@quoted.pieces(), @tape_only.pieces())
  if pieces <= enough or cost >= would_cost { return none }
  MoreForLess { enough, packaging: :tape, would_cost, pieces, cost }
}

// How many boards an order has the parts for, once its surplus and the rest of the shelf are used.
pub fn boards_covered(whole: Quote) -> Int? {
  var low = try whole.lines.map(it => boards_with(it, picking.count_placed(it.picks))).min()
  lots = picking.remnants_of(whole.lots)
  var high = try whole.lines
    .map(it => boards_with(it, picking.capacity(picking.loadable(it.line, lots), it.line.waste)))
    .min()

  // Lines may share what's left on the shelf, so it's somewhere between those.
  while low < high {
    middle = (low + high + 1) / 2
    if stretches_to(whole, middle) { low = middle } else { high = middle - 1 }
  }

  low
}

// How many boards a line's purchases would do for, along with these pieces from the shelf.
fn boards_with(quoted: LineQuote, from_shelf: Int) -> Int {
  bought = quoted.purchases.sum(it => Int(it.source.usable(it.quantity)))
  (bought + from_shelf) / quoted.line.per_board
}

fn stretches_to(whole: Quote, boards: Size) -> Bool {
  var lots = picking.remnants_of(whole.lots)
  for it in whole.lines {
    picks = picking.pick(picking.loadable(it.line, lots), it.line.per_board * boards, it.line.waste)
    if boards_with(it, picking.count_placed(picks)) < boards { return false }
    picking.take_picks(edit lots, picks)
  }

  true
}

// The build with the lowest cost per board, of those up to a quarter larger, if it saves over 2%.
// On a very cheap board even that may not show, and then there's none.
pub fn better_size(samples: [Sample], current: Sample) -> Priced? {
  now = Priced { boards: current.boards, spend: try current.spend }
  nearby =
    curve.priced(samples).filter(it => now.boards < it.boards <= (now.boards * 5).ceil_div(4))
  best = try nearby.min_by(it => it.per_board())
  if best.per_board() < 0.98 * now.per_board() and as_shown(best) != as_shown(now) {
    best
  } else {
    none
  }
}

fn as_shown(size: Priced) -> Text { money.each_of(size.spend.total(), size.boards) }
