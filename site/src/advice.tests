import random
import ./fixtures { line_of, own_part }
import ./purchase { Spend }
import ./quoting/stages
import ./random_boards { Limits, random_board, random_lots }

test "the line with the least to spare sets how many boards an order covers" {
  lines = [line_of(own_part()), Line { ..line_of(own_part(), id: 2), per_board: 3 }]

  // Each line buys 100, of which 80 can be placed.
  expect boards_covered(stages.quote_build(lines, 22)) == 26
  expect boards_covered(stages.quote_build([], 22)) is none
}

test "a better size is a little larger, and clearly cheaper by the board" {
  now = Sample { boards: 100, spend: Spend { placed: 100.00 } }
  slightly = Sample { boards: 110, spend: Spend { placed: 109.00 } }
  clearly = Sample { boards: 125, spend: Spend { placed: 110.00 } }
  distant = Sample { boards: 126, spend: Spend { placed: 110.00 } }
  expect better_size([now, slightly, distant], now) is none
  expect better_size([now, slightly, clearly, distant], now)?.boards == 125
}

// The cost per board, as someone reads it off the page.
fn as_read(total: Usd, boards: Size) -> F64 {
  money.each_of(total, boards).replace("$", "").replace(",", "").to_float()
    else panic("it's a number")
}

test "a size is offered just when it saves over 2% a board, and reads as cheaper" (seed: u64) {
  var rng = random.new(seed)
  cents = 1 + rng.below([30, 1000, 100_000][rng.below(3)])
  (total, larger_total) = (Usd.units(cents), Usd.units(cents + rng.below(cents / 4 + 1)))
  now = Sample { boards: 250, spend: Spend { placed: total } }
  larger = Sample { boards: 300, spend: Spend { placed: larger_total } }

  // At exactly 2%, it depends on how floats are rounded.
  margin = 98 * total.units * 300 - 100 * larger_total.units * 250
  if margin == 0 { return }
  expect (better_size([now, larger], now) is not none)
    == (margin > 0 and as_read(larger_total, 300) < as_read(total, 250))
}

test "the order and the shelf do cover as many boards as they're said to" (seed: u64) {
  var rng = random.new(seed)
  lines = random_board(edit rng, Limits { stock: 600, price: 0.20, per_board: 3 })
  quoted = stages.quote_build(lines, 1 + rng.below(30), random_lots(edit rng, 8, 150))
  if not quoted.is_complete() { return }
  covered = boards_covered(quoted) else panic("it has lines")
  expect covered >= quoted.boards

  // That many boards take no more pieces than there are, whichever lines the lots go to.
  expect lines.sum(it => it.per_board * covered)
    <= quoted.lines.sum(it => it.pieces()) + quoted.lots.sum(it => Int(it.pieces))
  for at, it in stages.quote_build(lines, covered, quoted.lots).lines {
    bought = quoted.lines[at].purchases.sum(row => Int(row.source.usable(row.quantity)))
    expect it.purchases.sum(row => Int(row.placed)) <= bought
  }
}
