// The stages in which a build is quoted. First the lines take turns, each for itself. Only if that
// leaves one short do the others give way, even if they then pay more:
//
// 1. `end_shortages` shares out the stock and the shelf afresh, so that more lines are covered.
// 2. `retry_without_shelf` searches again among the stock alone, if that search stopped early.
// 3. `give_turns_back` undoes whatever giving way wasn't needed.
//
// Each stage takes a quote and returns one for the same build. It keeps the one that it was given
// if its own would leave a line newly short.
import ../board { Boards, Line }
import ../reserving { Share }
import ../sharing
import ../shelf { Lot }
import ../turns
import ./doubts { is_same_but_for_doubts, with_doubts, with_same_doubts }
import ./in_turn { quote_again, quote_in_turn }
import ./quote { Quote, has_fewer_short, has_no_new_short }
import ./soundness { is_quote_for, is_same_build, is_sound }

// A stage may go over the lines until nothing changes. Two or three rounds are usual, and the limit
// is there in case lines keep trading equal offers.
const max_rounds = 10

pub fn quote_build(
  lines: [Line],
  boards: Boards,
  lots: [Lot] = [],
  max_steps: Size = sharing.usual_max_steps,
) -> Quote {
  claim is_quote_for(result, lines, boards, lots) and is_sound(result)

  // No line gives way unless that ends a shortage, and none goes short by it.
  spec unshared = quote_in_turn(lines, boards, lots)
  claim is_same_but_for_doubts(result, unshared) or has_fewer_short(result, unshared)

  in_turn = quote_in_turn(lines, boards, lots)
  if in_turn.is_complete() { return in_turn }
  covered = retry_without_shelf(end_shortages(in_turn, max_steps), max_steps)
  if has_fewer_short(covered, in_turn) { give_turns_back(covered, max_steps) } else { covered }
}

// Covers as many more lines as it can, whatever that costs the others.
fn end_shortages(in_turn: Quote, max_steps: Size) -> Quote {
  proved require is_sound(in_turn)
  claim is_same_build(result, in_turn) and is_sound(result)
  claim is_same_but_for_doubts(result, in_turn) or has_fewer_short(result, in_turn)

  if in_turn.is_complete() { return in_turn }
  found = sharing.cover_more(in_turn.demands(), max_steps)
  shares = found.shares else return with_doubts(in_turn, found.ruled_out)
  shared = price_shares(in_turn, shares)
  if has_fewer_short(shared, in_turn) { return with_doubts(shared, found.ruled_out) }

  // What was ruled out beside those shares may be possible without them.
  with_doubts(in_turn, [])
}

// Lots give the search more to try, so it may have stopped where it wouldn't without them. The
// lines still use the shelf, and only their shares of the stock are found without it.
fn retry_without_shelf(take quoted: Quote, max_steps: Size) -> Quote {
  proved require is_sound(quoted)
  claim is_same_build(result, quoted) and is_sound(result)
  claim result == quoted or has_fewer_short(result, quoted)

  if quoted.lots.is_empty() or not quoted.lines.any(it => it.is_unsettled) { return quoted }
  bought = end_shortages(quote_in_turn(quoted.listed(), quoted.boards, []), max_steps)
  retried = price_shares(quoted, bought.shares())
  if has_fewer_short(retried, quoted) { with_same_doubts(retried, quoted) } else { quoted }
}

// Gives each line its turn, unless a later line that's covered would then be short.
fn give_turns_back(take quoted: Quote, max_steps: Size) -> Quote {
  proved require is_sound(quoted)
  claim is_same_build(result, quoted) and is_sound(result)
  claim has_no_new_short(result, quoted)

  reserved = turns.least_reserves(quoted, max_steps, max_rounds) else return quoted
  kept = quote_again(quoted, reserved)
  if has_no_new_short(kept, quoted) { with_same_doubts(kept, quoted) } else { quoted }
}

// Each line buys what's cheapest while leaving later lines their shares. It may not buy its own
// share, which an earlier line could then use, so this is repeated until nothing changes.
fn price_shares(quoted: Quote, take shares: List<Share>) -> Quote {
  claim is_same_build(result, quoted) and is_sound(result)

  var rounds = 0
  loop {
    priced = quote_again(quoted, reserving.for_later_lines(shares))
    bought = priced.shares()
    rounds += 1
    if bought == shares or rounds == max_rounds { return priced }
    shares = bought
  }
}
