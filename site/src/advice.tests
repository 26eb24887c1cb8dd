import random
import ./fixtures { line_of, lots_of, offer_of, own_part, penny_substitute, tape_offer }
import ./page_fixtures { board_of }
import ./purchase { Spend }
import ./random_boards { Limits, random_board, random_lots }

fn approvals(line: Line) -> List<Approval> {
  reviews(quote.quote_build([line], 10))[0].worth_approving
}

test "a substitute is worth approving if it's cheaper, or ends a shortage" {
  expect approvals(line_of(own_part(), [penny_substitute(false)]))
    == [Approval { number: "ALT", saving: 2.70 }]

  sold_out = Part { number: "OWN", tape: tape_offer(stock: 0) }
  expect approvals(line_of(sold_out, [penny_substitute(false)]))
    == [Approval { number: "ALT", saving: none }]
  expect approvals(line_of(sold_out, [penny_substitute(false, stock: 29)])).is_empty()
}

test "a dearer one isn't" {
  dear = Part { number: "ALT", tape: offer_of(1, 1000, [(1, 5.00)]) }
  expect approvals(line_of(own_part(), [Substitute { part: dear, is_approved: false }])).is_empty()
}

test "the line with the least to spare sets how many boards an order covers" {
  lines = [line_of(own_part()), Line { ..line_of(own_part(), id: 2), per_board: 3 }]

  // Each line buys 100, of which 80 can be placed.
  expect boards_covered(quote.quote_build(lines, 22)) == 26
  expect boards_covered(quote.quote_build([], 22)) is none
}

test "a better size is a little larger, and clearly cheaper by the board" {
  now = Sample { boards: 100, spend: Spend { placed: 100.00 } }
  slightly = Sample { boards: 110, spend: Spend { placed: 109.00 } }
  clearly = Sample { boards: 125, spend: Spend { placed: 110.00 } }
  distant = Sample { boards: 126, spend: Spend { placed: 110.00 } }
  expect better_size([now, slightly, distant], now) is none
  expect better_size([now, slightly, clearly, distant], now)?.boards == 125
}

test "a substitute isn't suggested once an earlier line has taken its stock" {
  first = line_of(own_part(), [penny_substitute(true, stock: 30)])
  second = line_of(own_part(), [penny_substitute(false, stock: 30)], id: 2)
  expect reviews(quote.quote_build([first, second], 10))[1].worth_approving.is_empty()
}

test "nor if a later line needs that stock" {
  first = line_of(own_part(), [penny_substitute(false, stock: 30)])
  second = line_of(penny_substitute(false, stock: 30).part, id: 2)
  expect reviews(quote.quote_build([first, second], 10))[0].worth_approving.is_empty()
}

test "its saving goes by the lowest stock that's stated, even on a later line" {
  first = line_of(own_part(), [penny_substitute(false)])
  second = line_of(own_part(), [penny_substitute(false, stock: 29)], id: 2)

  // Those 29 place 9 for $0.29, and the last piece takes $2.10 of OWN. OWN alone would be $3.00.
  expect reviews(quote.quote_build([first, second], 10))[0].worth_approving
    == [Approval { number: "ALT", saving: 0.61 }]
}

// U1 takes X at $1, and Y isn't approved for it. U2 takes Y, of which there's a lot of 100.
fn advice_on_y(boards: Int, price: Str, is_u1_first: Bool) -> List<Usd?> {
  lines = board_of([
    "U1,,1,0,X,main,1,1000,1=1,,,",
    "U1,,,,Y,not approved,1,1000,1={price},,,",
    "U2,,1,0,Y,main,1,1000,1={price},,,",
  ]).lines

  listed = if is_u1_first { lines } else { lines.reversed() }
  reviews(quote.quote_build(listed, boards, lots_of("Y", [100])))
    .flat_map(it => it.worth_approving.map(worth => worth.saving))
}

test "a substitute's lot is worth only what the other lines leave of it" {
  expect advice_on_y(50, "5", each(true, false)) == [50.00]
  expect advice_on_y(70, "5", false) == [30.00]
  expect advice_on_y(100, "5", each(true, false)).is_empty()
}

test "and less what a later line would then have to buy" {
  // U1 would take 70 and save $70, and U2 would buy 40.
  expect advice_on_y(70, "1.50", true) == [10.00]
  expect advice_on_y(70, "5", true).is_empty()
}

test "the order and the shelf do cover as many boards as they're said to" (seed: u64) {
  var rng = random.new(seed)
  lines = random_board(edit rng, Limits { stock: 600, price: 0.20, per_board: 3 })
  quoted = quote.quote_build(lines, 1 + rng.below(30), random_lots(edit rng, 8, 150))
  if not quoted.is_complete() { return }
  covered = boards_covered(quoted) else panic("it has lines")
  expect covered >= quoted.boards

  // That many boards take no more pieces than there are, whichever lines the lots go to.
  expect lines.sum(it => it.per_board * covered)
    <= quoted.lines.sum(it => it.pieces()) + quoted.lots.sum(it => Int(it.pieces))
  for at, it in quote.quote_build(lines, covered, quoted.lots).lines {
    bought = quoted.lines[at].purchases.sum(row => Int(row.source.usable(row.quantity)))
    expect it.purchases.sum(row => Int(row.placed)) <= bought
  }
}
