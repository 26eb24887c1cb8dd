import random
import ../board { Part, Substitute, max_boards, max_per_board }
import ../fixtures {
  OfferSeed, board_of, line_of, lots_of, offer_of, own_part, penny_substitute, tape_offer,
}
import ../offer { Offer, Pieces, max_pieces }
import ../purchase { Purchase, Spend }
import ../random_boards {
  Limits, covered_lines, crowded_board, random_board, random_lots, tight_board, up_to_shortages,
}
import ../slow_model { can_cover, lowest_stock, offers_on, slow_costs, slow_picks }
import ../source { Source }
import ../stock { Item, Stock }
import ../supply
import ./line_quote { LineQuote, quote_line }
import ./quote { Shortages }

fn rows(quoted: Quote) -> List<Text> {
  quoted.lines.flat_map(it => it.purchases.map(bought => {
    "{it.line.reference} {bought.source.part_number} {bought.quantity}"
  }))
}

test "a line buys for every piece on every board, and its money is accounted for" {
  quoted = quote_build([Line { ..line_of(own_part()), per_board: 4 }], 500)

  // Two reels place 1,960. The other 40 need 60 of tape for $6.00, and 100 cost $4.00.
  expect rows(quoted) == ["R1 OWN 2000", "R1 OWN 100"]
  expect quoted.spend() == Spend { placed: 40.80, wasted: 1.60, surplus: 1.60 }
  expect quoted.total() == 44.00 and quoted.lines[0].purchases[1].bargain()?.would_cost == 6.00
}

test "approval on one line does nothing for another" {
  approved = line_of(own_part(), [penny_substitute(true)])
  unapproved = line_of(own_part(), [penny_substitute(false)], id: 2)
  expect rows(quote_build([approved, unapproved], 10)) == ["R1 ALT 30", "R2 OWN 30"]
}

test "a line goes short sooner than use a substitute that isn't approved" {
  scarce = Part { number: "OWN", tape: tape_offer(stock: 30) }
  lines = [line_of(scarce, [penny_substitute(false)])]
  expect quote_build(lines, 10).is_complete()
  expect not quote_build(lines, 11).is_complete() and rows(quote_build(lines, 11)).is_empty()
}

test "a part and its substitute together cover what neither could alone" {
  scarce = Part { number: "OWN", tape: tape_offer(stock: 30) }
  line = line_of(scarce, [penny_substitute(true, stock: 50)])
  expect rows(quote_build([line], 35)) == ["R1 OWN 25", "R1 ALT 50"]
}

test "two lines can't both have the last of a part" {
  shared = penny_substitute(true, stock: 50)
  lines = [line_of(own_part(), [shared]), line_of(own_part(), [shared], id: 2)]
  expect rows(quote_build(lines, 10)) == ["R1 ALT 30", "R2 OWN 30"]
}

test "a line passes up a cheaper substitute that a later line can't do without" {
  shared = penny_substitute(true, stock: 50)
  lines = [line_of(own_part(), [shared]), line_of(shared.part, id: 2)]
  expect rows(quote_build(lines, 25)) == ["R1 OWN 100", "R2 ALT 45"]
}

fn twins(stock: Pieces) -> List<Line> {
  List.filled_by(2, at => line_of(Part { number: "OWN", tape: tape_offer(stock) }, id: at + 1))
}

test "a line doesn't buy surplus that a later line needs, even to pay less" {
  // 45 pieces cost $4.50, and 100 cost $4.00.
  expect rows(quote_build(twins(each(90, 100, 144)), 25)) == ["R1 OWN 45", "R2 OWN 45"]
  expect rows(quote_build(twins(145), 25)) == ["R1 OWN 100", "R2 OWN 45"]
  expect rows(quote_build(twins(89), 25)) == ["R1 OWN 45"]
}

// U1 and U2 both want S. R2 is short unless R1 passes up its price break.
fn two_contests(u2_substitutes: [Text]) -> List<Line> {
  before: List<Text> = [
    "U1,,1,0,A,main,1,100000,1=10,,,",
    "U1,,,,S,approved,1,100,1=1,,,",
    "U2,,1,0,S,main,1,100,1=1,,,",
  ]
  after: List<Text> = ["R1,,1,0,R,main,1,250,1=0.10; 250=0.02,,,", "R2,,1,0,R,main,1,250,1=0.10,,,"]
  board_of(before + u2_substitutes + after).lines
}

test "a line keeps its cheap part when giving it up would help no short line" {
  lines = two_contests([
    "U2,,,,T,approved,1,100000,1=1.10,,,",
    "U2,,,,R,{each("approved", "not approved")},1,250,1=5,,,",
  ])
  quoted = quote_build(lines, 100)
  expect rows(quoted) == ["U1 S 100", "U2 T 100", "R1 R 100", "R2 R 100"]
  expect quoted.total() == 230.00
}

test "a line gives up its cheap part when a later line has nothing else" {
  quoted = quote_build(two_contests([]), 100)
  expect rows(quoted) == ["U1 A 100", "U2 S 100", "R1 R 100", "R2 R 100"]
  expect quoted.total() == 1120.00
}

fn on_tape(stock: Pieces, id: Int) -> Line {
  Line { ..line_of(Part { number: "OWN", tape: tape_offer(stock) }, id: id), waste: 0 }
}

test "lines that disagree about a part's stock keep to the lowest figure, wherever it's listed" {
  (first, second) = each((50, 1000), (1000, 50))
  lines = [on_tape(first, 1), on_tape(second, 2)]
  expect rows(quote_build(lines, 25)) == ["R1 OWN 25", "R2 OWN 25"]
  expect rows(quote_build(lines, 40)) == ["R1 OWN 40"]
  expect quote_build(lines, 40).shortages() == Shortages { certain: ["R2"], unsettled: [] }
  expect quote_build(lines, 51).shortages() == Shortages { certain: ["R1", "R2"], unsettled: [] }
}

test "a board with no lines costs nothing, and a part with no offers is short" {
  expect quote_build([], 5).total() == 0
  expect quote_build([line_of(Part { number: "OWN" })], 1).shortages().certain == ["R1"]
}

test "the largest numbers that can be entered don't overflow" {
  dearest = offer_of(1, max_pieces, [(1, 10_000)])
  part = Part { number: "OWN", reel: dearest, tape: dearest }
  line = Line { ..line_of(part), per_board: max_per_board, waste: 0 }
  expect quote_build([line], 20_000).total() == 2_000_000_000_000
  expect not quote_build([line], max_boards).is_complete()
}

// This reads the order as a supplier and an assembler would, from its quantities alone.
test "no order oversells a part, or starves a machine" (
  seeds: [OfferSeed; 3],
  drawn: u8,
  lost: u8,
) {
  (boards, waste) = (1 + Int(drawn) % 30, Int(lost) % 4)
  own = Part { number: "OWN", reel: seeds[0].offer(12), tape: seeds[1].offer(3) }
  other = Part { number: "ALT", tape: seeds[2].offer(3) }
  lines = List.filled_by(3, at => {
    Line { ..line_of(own, [Substitute { part: other, is_approved: at != 1 }], id: at), waste }
  })

  var sold = Map<Item, Int>()
  for at, quoted in quote_build(lines, boards).lines {
    var placeable = 0
    for bought in quoted.purchases {
      (number, packaging) = supply.item_of(bought.source)
      expect number == "OWN" or at != 1

      part = if number == "OWN" { own } else { other }
      stated = part.offer_in(packaging) else panic("that isn't on offer")
      sold.get_or_insert((number, packaging), 0) += bought.quantity
      expect sold[(number, packaging)] <= stated.stock

      loadings = if packaging == :reel { Int(bought.quantity) / stated.multiple } else { 1 }
      placeable += bought.quantity - loadings * waste
    }

    expect quoted.is_short() or placeable >= boards
  }
}

// Checks a line against every order that it could make from the stock that's `left`, once it has
// used those `lots`.
fn expect_cheapest(
  quoted: LineQuote,
  line: Line,
  boards: Boards,
  left: Map<Item, Int>,
  lots: [(Text, Int)] = [],
) {
  approved = offers_on(line).filter_map(((it, is_approved)) => {
    if not is_approved { return none }
    Source { ..it, offer: Offer { ..it.offer, stock: left[(it.part_number, it.packaging)] } }
  })

  whole_need = Int(line.per_board) * boards
  need = whole_need - slow_picks(line, whole_need, lots).sum(it => it.1)
  cheapest = slow_costs(approved, need)[need]
  expect quoted.is_short() == (cheapest is none)
  expect quoted.purchases.sum(it => it.quantity * it.unit_price().units) == (cheapest else 0)
}

fn left_after(quotes: [LineQuote], lines: [Line]) -> Map<Item, Int> {
  var left = lowest_stock(lines)
  for it in quotes.flat_map(quoted => quoted.purchases) {
    left[(it.source.part_number, it.source.packaging)] -= it.quantity
  }

  left
}

test "taken in turn, each line is short, or costs, just as trying every order says" (seed: u64) {
  var rng = random.new(seed)
  lines = random_board(edit rng, Limits { stock: 60, price: 0.20, per_board: 3 })
  boards = 1 + rng.below(20)
  quotes = quote_in_turn(lines, boards, []).lines
  for at, it in quotes {
    expect_cheapest(it, lines[at], boards, left_after(quotes[..at], lines))
  }
}

test "a line that gives way gives up no more than the other lines buy" (seed: u64) {
  var rng = random.new(seed)
  lines = random_board(edit rng, Limits { stock: 60, price: 0.20, per_board: 3 })
  for boards in 1..=20 {
    quotes = quote_build(lines, boards).lines
    for at, it in quotes {
      expect_cheapest(it, lines[at], boards, left_after(quotes[..at] + quotes[at + 1..], lines))
    }
  }
}

fn expect_no_needless_shortage(seed: u64, max_steps: Size) {
  var rng = random.new(seed)
  lines = random_board(edit rng, Limits { stock: 30, price: 0.20, per_board: 3 })
  for quoted in up_to_shortages(3, boards => quote_build(lines, boards, max_steps: max_steps)) {
    for it in quoted.lines.filter(it => it.is_short()) {
      expect not can_cover([it.line] + covered_lines(quoted), quoted.boards, lowest_stock(lines))
    }
  }
}

test "no order at all would cover a short line as well as the lines that are covered" (seed: u64) {
  set_time_limit(120s)

  // About one such board in 3,000 needs more than the usual steps, so the search is given room.
  expect_no_needless_shortage(seed, 500_000)
}

test "the usual steps are enough for two boards that have many ways to give up a few pieces" {
  expect_no_needless_shortage(each(1146, 12_499_050), sharing.usual_max_steps)
}

// The claims say nothing of a quote that panics, and the search's arithmetic isn't proved.
test "boards near the limits get a quote, and no one offer alone would be cheaper" (seed: u64) {
  var rng = random.new(seed)
  lines =
    random_board(edit rng, Limits { stock: max_pieces, price: 10_000, per_board: max_per_board })
  boards = 1 + rng.below(10_000)
  expect quote_build(lines, boards).lines.size == lines.size
  first = quote_in_turn(lines, boards, []).lines[0]
  for it in supply.sources(lines[0], Stock.stated_on(lines)) {
    if first.need > it.capacity() { continue }
    expect first.purchases.sum(bought => bought.source.offer.cost(bought.quantity))
      <= it.offer.cost(Purchase(it, first.need).quantity)
  }
}

fn lots_after(quotes: [LineQuote], lots: [Lot]) -> List<(Text, Int)> {
  var left: List<(Text, Int)> = lots.map(it => (it.number, it.pieces))
  for it in quotes.flat_map(quoted => quoted.picks) { left[it.lot].1 -= it.placed + it.wasted }
  left
}

test "taken in turn, each line picks by the rule, and buys the rest as cheaply as it can" (
  seed: u64,
) {
  var rng = random.new(seed)
  lines = random_board(edit rng, Limits { stock: 60, price: 0.20, per_board: 3 })
  (boards, lots) = (1 + rng.below(25), random_lots(edit rng, 8, 25))
  quotes = quote_in_turn(lines, boards, lots).lines
  for at, it in quotes {
    left = lots_after(quotes[..at], lots)
    expect_cheapest(it, lines[at], boards, left_after(quotes[..at], lines), left)
    expect it.picks.map(picked => (Int(picked.lot), Int(picked.placed)))
      == if it.is_short() { [] } else { slow_picks(lines[at], it.need, left) }
  }
}

test "a line that gives way on the shelf gives up no more than the other lines take" (seed: u64) {
  set_time_limit(120s)
  var rng = random.new(seed)
  lines = random_board(edit rng, Limits { stock: 30, price: 0.20, per_board: 3 })
  lots = random_lots(edit rng, 6, 25)
  for boards in 1..=30 {
    quotes = quote_build(lines, boards, lots).lines
    for at, it in quotes {
      others = quotes[..at] + quotes[at + 1..]
      expect_cheapest(it, lines[at], boards, left_after(others, lines), lots_after(others, lots))
    }
  }
}

test "no use of the shelf would cover a line that's called short outright" (seed: u64) {
  set_time_limit(120s)
  var rng = random.new(seed)
  lines = random_board(edit rng, Limits { stock: 15, price: 0.20, per_board: 2 })
    .map(it => Line { ..it, waste: rng.below(3) })
  (lots, max_steps) =
    (random_lots(edit rng, 3, 9), if rng.below(2) == 0 { rng.below(200) } else { 2_000_000 })

  for quoted in up_to_shortages(2, boards => quote_build(lines, boards, lots, max_steps)) {
    for it in quoted.lines.filter(it => it.is_short()) {
      // Given room, the search finds a way if there is one, though it may not show that there's
      // none.
      if it.is_unsettled and max_steps < 200 { continue }
      wanted = [it.line] + covered_lines(quoted)
      expect not can_cover(wanted, quoted.boards, lowest_stock(lines), lots_after([], lots))
    }
  }
}

test "lines that give way elsewhere on the board change no other line's picks" {
  chip = Part { number: "CHIP", tape: tape_offer() }
  others = [(3, 4), (4, 14)].map(((id, per_board)) => Line { ..line_of(chip, id: id), per_board })
  quoted = quote_build(twins(90) + others, 25, lots_of("CHIP", [300, 500]))
  expect rows(quoted) == ["R1 OWN 45", "R2 OWN 45"]
  expect quoted.lines.flat_map(it => it.picks.map(picked => Int(picked.had))) == [300, 500]
}

fn expect_no_harm_from_lots(seed: u64) {
  var rng = random.new(seed)
  lines = tight_board(edit rng, 2 + rng.below(5))
  lots = random_lots(edit rng, 60, 15)
  expect quote_build(lines, 1, lots).is_complete() or not quote_build(lines, 1).is_complete()
}

test "a board that can be bought whole without the shelf is whole with it" (seed: u64) {
  set_time_limit(120s)
  expect_no_harm_from_lots(seed)
}

test "a board that's whole without the shelf stays whole where the lots make the search stop" {
  expect_no_harm_from_lots(911)
}

// A line's turn is what it would take and buy for itself, from all that the earlier lines left.
fn turns_in(quoted: Quote) -> List<LineQuote> {
  var left = quoted.opening(), found = List<LineQuote>()
  for it in quoted.lines {
    found.push(quote_line(it.line, quoted.boards, left))
    left.remove(it.purchases, it.picks)
  }

  found
}

fn expect_turns_kept(seed: u64, max_steps: Size) {
  var rng = random.new(seed)
  lines = random_board(edit rng, Limits { stock: 30, price: 0.20, per_board: 3 })
  lots = random_lots(edit rng, 4, 15)
  for boards in 1..=30 {
    quoted = quote_build(lines, boards, lots, max_steps)
    if not quoted.is_complete() { break }

    // These lines need just what's missing once each has had its turn at the shelf.
    var left = lots_after([], lots), to_buy = List<Line>(), has_lost_turn = false, settled = 0
    for position, turn in turns_in(quoted) {
      it = quoted.lines[position]
      picks = slow_picks(it.line, it.need, left)
      for (at, placed) in picks { left[at].1 -= placed + it.line.waste }
      missing = it.need - picks.sum(picked => picked.1)
      if missing > 0 { to_buy.push(Line { ..it.line, per_board: missing }) }
      if it.picks.map(picked => (Int(picked.lot), Int(picked.placed))) != picks {
        has_lost_turn = true
      }

      // A line that has its whole turn isn't asked to give that up for a later line's lot.
      if not has_lost_turn and it.share() == turn.share() { (to_buy, settled) = ([], position + 1) }
    }

    expect not (has_lost_turn and can_cover(to_buy, 1, left_after(quoted.lines[..settled], lines)))
  }
}

test "no line loses its turn at the shelf if sharing out the stock would do" (seed: u64) {
  set_time_limit(120s)

  // About one such board in 1,000 needs more than the usual steps, so the search is given room.
  expect_turns_kept(seed, 2_000_000)
}

test "the usual steps are enough for a board on which asking for a lot would work too" {
  expect_turns_kept(6_778_888_993_866_304_019, sharing.usual_max_steps)
}

test "a line keeps its turn at the stock, though a later line then gives way on the shelf" {
  lines = board_of([
    "U1,,1,0,A,main,1,100,1=1,,,",
    "U1,,,,B,approved,1,1000,1=10,,,",
    "U2,,1,0,X,main,1,0,1=1,,,",
    "U2,,,,Y,approved,1,1000,1=2,,,",
    "U3,,1,0,X,main,1,0,1=1,,,",
    "U3,,,,A,approved,1,100,1=1,,,",
  ]).lines

  quoted = quote_build(lines, 100, lots_of("X", [100]))
  expect quoted.is_complete() and rows(quoted) == ["U1 A 100", "U2 Y 100"]
}

// Whether the later lines that are covered still could be, if the line at `at` had `instead`.
fn would_leave_enough(quoted: Quote, at: Size, instead: LineQuote) -> Bool {
  earlier = quoted.lines[..at] + [instead]
  left = left_after(earlier, quoted.lines.map(it => it.line))
  lots = lots_after(earlier, quoted.lots)
  later = quoted.lines[at + 1..].filter(it => not it.is_short()).map(it => it.line)
  left.all((_, pieces) => pieces >= 0)
    and lots.all(it => it.1 >= 0)
    and can_cover(later, quoted.boards, left, lots)
}

fn expect_no_needless_giving_way(lines: [Line], boards: Boards, lots: [Lot], max_steps: Size) {
  quoted = quote_build(lines, boards, lots, max_steps)
  for at, turn in turns_in(quoted) {
    it = quoted.lines[at]
    expect it.is_short() or it.share() == turn.share() or not would_leave_enough(quoted, at, turn)
  }
}

test "a line gives up its turn only if a later line would otherwise be short" (seed: u64) {
  set_time_limit(120s)
  var rng = random.new(seed)
  for _ in 0..10 {
    lots = random_lots(edit rng, 3 * rng.below(2), 4)
    expect_no_needless_giving_way(crowded_board(edit rng), 1, lots, sharing.usual_max_steps)
  }
}

test "with reels, minimums and waste too, a line gives up its turn only to save a later line" (
  seed: u64,
) {
  set_time_limit(120s)
  var rng = random.new(seed)
  lines = random_board(edit rng, Limits { stock: 30, price: 0.20, per_board: 3 })
  lots = random_lots(edit rng, 3 * rng.below(2), 9)

  // A few such boards need more than the usual steps, so the search is given room.
  for boards in 1..=20 { expect_no_needless_giving_way(lines, boards, lots, 500_000) }
}

test "giving one line back its turn costs another no more than it has to" (seed: u64) {
  set_time_limit(120s)
  var rng = random.new(seed)
  for _ in 0..10 {
    lines = crowded_board(edit rng)
    before = end_shortages(quote_in_turn(lines, 1, []), sharing.usual_max_steps)
    after = quote_build(lines, 1)
    for at, was in before.lines {
      expect was.is_short()
        or after.lines[at].spend().total() <= was.spend().total()
        or not would_leave_enough(after, at, was)
    }
  }
}

test "every line keeps its cheap part on a board that has 250 separate contests" {
  set_time_limit(120s)
  lines = board_of(List.filled_by(250, at => at).flat_map(at => [
    "U{at}A,,1,0,A,main,1,100000,1=10,,,",
    "U{at}A,,,,S{at},approved,1,100,1=1,,,",
    "U{at}B,,1,0,S{at},main,1,100,1=1,,,",
    "U{at}B,,,,T,approved,1,100000,1=1.10,,,",
    "U{at}B,,,,R{at},approved,1,250,1=5,,,",
    "R{at}A,,1,0,R{at},main,1,250,1=0.10; 250=0.02,,,",
    "R{at}B,,1,0,R{at},main,1,250,1=0.10,,,",
  ])).lines

  expect quote_build(lines, 100).total() == 57_500.00
}

test "a line keeps its cheap part even after a contest so large that it uses up the steps" {
  set_time_limit(120s)
  var listed = List<Text>()
  for at in 0..500 {
    listed.push("C{at},,1,0,{if at < 250 { "DEAR" } else { "CAP" }},main,1,25000,1=2,,,")
    if at < 250 { listed.push("C{at},,,,CAP,approved,1,25000,1=1,,,") }
  }

  contests = two_contests(["U2,,,,T,approved,1,100000,1=1.10,,,", "U2,,,,R,approved,1,250,1=5,,,"])
  expect quote_build(board_of(listed).lines + contests, 100).total() == 100_230.00
}
