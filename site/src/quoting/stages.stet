// The stages in which a build is quoted.
import ../board { Boards, Line }
import ../reserving { Share }
import ../sharing
import ../shelf { Lot }
import ../stock { Item }
import ../turns
import ./in_turn {
  is_quote_for, is_sound, is_within_shelf, is_within_stock, quote_in_turn, quote_with_reserves,
}
import ./line_quote { is_same_but_for_doubt, ordered }
import ./quote { Quote, has_fewer_short, has_no_new_short }

// Lines that share a part draw on its lots and its stock in the order that they're listed. If that
// leaves one short, the others give way to it where they can, even if they then pay more.
pub fn quote_build(
  lines: [Line],
  boards: Boards,
  lots: [Lot] = [],
  max_steps: Size = sharing.usual_max_steps,
) -> Quote {
  claim is_quote_for(result, lines, boards)
  claim is_within_stock(result, lines) and is_within_shelf(result, lots)

  // No line gives way unless that ends a shortage, and none goes short by it.
  spec unshared = quote_in_turn(lines, boards, lots)
  claim is_same_but_for_doubts(result, unshared) or has_fewer_short(result, unshared)

  in_turn = quote_in_turn(lines, boards, lots)
  quoted = quote_covering(in_turn, lines, boards, lots, max_steps)
  if not has_fewer_short(quoted, in_turn) { return quoted }
  kept = with_turns_kept(quoted, lines, boards, lots, max_steps)
  proof stays_sound(with_same_doubts(kept, quoted), kept, lines, boards, lots)
  with_same_doubts(kept, quoted)
}

// Covers as many more lines than `in_turn` does as it can, whatever that costs the others.
fn quote_covering(
  in_turn: Quote,
  lines: [Line],
  boards: Boards,
  lots: [Lot],
  max_steps: Size,
) -> Quote {
  proved require is_sound(in_turn, lines, boards, lots)
  claim is_sound(result, lines, boards, lots)
  claim is_same_but_for_doubts(result, in_turn) or has_fewer_short(result, in_turn)

  quoted = quote_sharing(in_turn, lines, boards, lots, max_steps)
  if lots.is_empty() or not quoted.lines.any(it => it.is_unsettled) { return quoted }

  // Lots give the search more to try, so it may have stopped where it wouldn't without them.
  bought = quote_sharing(quote_in_turn(lines, boards, []), lines, boards, [], max_steps)
  retried = quote_around(lines, boards, lots, bought.shares())
  if not has_fewer_short(retried, quoted) { return quoted }
  proof stays_sound(with_same_doubts(retried, quoted), retried, lines, boards, lots)
  with_same_doubts(retried, quoted)
}

fn quote_sharing(
  in_turn: Quote,
  lines: [Line],
  boards: Boards,
  lots: [Lot],
  max_steps: Size,
) -> Quote {
  proved require is_sound(in_turn, lines, boards, lots)
  claim is_sound(result, lines, boards, lots)
  claim is_same_but_for_doubts(result, in_turn) or has_fewer_short(result, in_turn)

  if in_turn.is_complete() { return in_turn }
  found = sharing.cover_more(in_turn.demands(), max_steps)
  shares = found.shares else return with_doubts(in_turn, found.ruled_out)
  shared = quote_around(lines, boards, lots, shares)
  if has_fewer_short(shared, in_turn) { return with_doubts(shared, found.ruled_out) }

  // What was ruled out beside those shares may be possible without them.
  with_doubts(in_turn, [])
}

spec fn is_same_but_for_doubts(after: Quote, before: Quote) -> Bool {
  after.boards == before.boards
    and after.lots == before.lots
    and after.lines.size == before.lines.size
    and every at, it in before.lines { is_same_but_for_doubt(after.lines[at], it) }
}

proof fn stays_sound(after: Quote, before: Quote, lines: [Line], boards: Boards, lots: [Lot]) {
  require is_sound(before, lines, boards, lots) and is_same_but_for_doubts(after, before)
  claim is_sound(after, lines, boards, lots)

  prove every item: Item { ordered(item, after.lines) == ordered(item, before.lines) }
}

// A shortage is unsettled unless covering its line has been ruled out.
fn with_doubts(take quoted: Quote, ruled_out: [Size]) -> Quote {
  claim is_same_but_for_doubts(result, quoted)
  claim every at, it in result.lines {
    it.is_unsettled == (it.is_short() and not ruled_out.has(at))
  }

  for at, edit it in quoted.lines { it.set_doubt(not ruled_out.has(at)) }
  quoted
}

// What was ruled out beside the lines that `earlier` covers is ruled out beside more of them too.
fn with_same_doubts(take quoted: Quote, earlier: Quote) -> Quote {
  claim is_same_but_for_doubts(result, quoted)

  positions: List<Size> = List.filled_by(earlier.lines.size, at => at)
  with_doubts(quoted, positions.filter(at => not earlier.lines[at].is_unsettled))
}

// Two or three rounds are usual. The limit is there in case lines keep trading equal offers.
const max_rounds = 10

// Each line buys what's cheapest while leaving later lines their shares. It may not buy its own
// share, which an earlier line could then use, so this is repeated until nothing changes.
fn quote_around(lines: [Line], boards: Boards, lots: [Lot], take shares: List<Share>) -> Quote {
  claim is_quote_for(result, lines, boards)
  claim is_within_stock(result, lines) and is_within_shelf(result, lots)

  var rounds = 0
  loop {
    quoted = quote_with_reserves(lines, boards, lots, reserving.for_later_lines(shares))
    bought = quoted.shares()
    rounds += 1
    if bought == shares or rounds == max_rounds { return quoted }
    shares = bought
  }
}

// Gives each line its turn, unless a later line that's covered would then be short.
fn with_turns_kept(
  quoted: Quote,
  lines: [Line],
  boards: Boards,
  lots: [Lot],
  max_steps: Size,
) -> Quote {
  proved require is_sound(quoted, lines, boards, lots)
  claim is_sound(result, lines, boards, lots) and has_no_new_short(result, quoted)

  reserved = turns.least_reserves(quoted, max_steps, max_rounds) else return quoted
  kept = quote_with_reserves(lines, boards, lots, reserved)
  if has_no_new_short(kept, quoted) { kept } else { quoted }
}
