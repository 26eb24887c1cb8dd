import ./fixtures { line_of, offer_of, own_part, penny_substitute, tape_offer }
import ./purchase { Spend }

fn approvals(line: Line) -> List<Approval> {
  reviews(quote.quote_build([line], 10))[0].worth_approving
}

test "a substitute is worth approving if it's cheaper, or ends a shortage" {
  expect approvals(line_of(own_part(), [penny_substitute(false)]))
    == [Approval { number: "ALT", saving: 2.70 }]

  sold_out = Part { number: "OWN", tape: tape_offer(stock: 0) }
  expect approvals(line_of(sold_out, [penny_substitute(false)]))
    == [Approval { number: "ALT", saving: none }]
  expect approvals(line_of(sold_out, [penny_substitute(false, stock: 29)])).is_empty()
}

test "a dearer one isn't" {
  dear = Part { number: "ALT", tape: offer_of(1, 1000, [(1, 5.00)]) }
  expect approvals(line_of(own_part(), [Substitute { part: dear, is_approved: false }])).is_empty()
}

test "the line with the least to spare sets how many boards an order covers" {
  lines = [line_of(own_part()), Line { ..line_of(own_part(), id: 2), per_board: 3 }]

  // Each line buys 100, of which 80 can be placed.
  expect boards_covered(quote.quote_build(lines, 22)) == 26
  expect boards_covered(quote.quote_build([], 22)) is none
}

test "a better size is a little larger, and clearly cheaper by the board" {
  now = Sample { boards: 100, spend: Spend { placed: 100.00 } }
  slightly = Sample { boards: 110, spend: Spend { placed: 109.00 } }
  clearly = Sample { boards: 125, spend: Spend { placed: 110.00 } }
  distant = Sample { boards: 126, spend: Spend { placed: 110.00 } }
  expect better_size([now, slightly, distant], now) is none
  expect better_size([now, slightly, clearly, distant], now)?.boards == 125
}

test "a substitute isn't suggested once an earlier line has taken its stock" {
  first = line_of(own_part(), [penny_substitute(true, stock: 30)])
  second = line_of(own_part(), [penny_substitute(false, stock: 30)], id: 2)
  expect reviews(quote.quote_build([first, second], 10))[1].worth_approving.is_empty()
}

test "nor if a later line needs that stock" {
  first = line_of(own_part(), [penny_substitute(false, stock: 30)])
  second = line_of(penny_substitute(false, stock: 30).part, id: 2)
  expect reviews(quote.quote_build([first, second], 10))[0].worth_approving.is_empty()
}

test "its saving goes by the lowest stock that's stated, even on a later line" {
  first = line_of(own_part(), [penny_substitute(false)])
  second = line_of(own_part(), [penny_substitute(false, stock: 29)], id: 2)

  // Those 29 place 9 for $0.29, and the last piece takes $2.10 of OWN. OWN alone would be $3.00.
  expect reviews(quote.quote_build([first, second], 10))[0].worth_approving
    == [Approval { number: "ALT", saving: 0.61 }]
}
