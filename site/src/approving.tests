import random
import ./board { Boards, Line, Part, Substitute }
import ./fixtures {
  board_of, build_of, line_of, lots_of, offer_of, own_part, penny_substitute, tape_offer,
}
import ./random_boards { crowded_board, random_lots }
import ./shelf { Lot }

fn approvals(
  lines: [Line],
  position: Size,
  boards: Boards = 10,
  lots: [Lot] = [],
) -> List<Approval> {
  build = build_of(lines, boards, lots)
  shown = build.quoted()
  worth_trying(shown, position, shown.opening())
    .filter_map(number => Approval { number, gain: try gain(build, shown, position, number) })
}

test "a substitute is worth approving if it's cheaper, or ends a shortage" {
  expect approvals([line_of(own_part(), [penny_substitute(false)])], 0)
    == [Approval { number: "ALT", gain: :saving(2.70) }]

  sold_out = Part { number: "OWN", tape: tape_offer(stock: 0) }
  expect approvals([line_of(sold_out, [penny_substitute(false)])], 0)
    == [Approval { number: "ALT", gain: :covered }]
  expect approvals([line_of(sold_out, [penny_substitute(false, stock: 29)])], 0).is_empty()
}

test "a dearer substitute isn't worth approving" {
  dear = Part { number: "ALT", tape: offer_of(1, 1000, [(1, 5.00)]) }
  expect approvals([line_of(own_part(), [Substitute { part: dear, is_approved: false }])], 0)
    .is_empty()
}

test "a substitute isn't suggested once an earlier line has taken its stock" {
  first = line_of(own_part(), [penny_substitute(true, stock: 30)])
  second = line_of(own_part(), [penny_substitute(false, stock: 30)], id: 2)
  expect approvals([first, second], 1).is_empty()
}

test "a substitute isn't suggested if a later line needs its stock" {
  first = line_of(own_part(), [penny_substitute(false, stock: 30)])
  second = line_of(penny_substitute(false, stock: 30).part, id: 2)
  expect approvals([first, second], 0).is_empty()
}

test "a substitute's saving goes by the lowest stock that's stated, even on a later line" {
  first = line_of(own_part(), [penny_substitute(false)])
  second = line_of(own_part(), [penny_substitute(false, stock: 29)], id: 2)

  // Those 29 place 9 for $0.29, and the last piece takes $2.10 of OWN. OWN alone would be $3.00.
  expect approvals([first, second], 0) == [Approval { number: "ALT", gain: :saving(0.61) }]
}

// U1 takes X at $1, and Y isn't approved for it. U2 takes Y, of which there's a lot of 100.
fn advice_on_y(boards: Int, price: Str, is_u1_first: Bool) -> List<Gain> {
  lines = board_of([
    "U1,,1,0,X,main,1,1000,1=1,,,",
    "U1,,,,Y,not approved,1,1000,1={price},,,",
    "U2,,1,0,Y,main,1,1000,1={price},,,",
  ]).lines

  listed = if is_u1_first { lines } else { lines.reversed() }
  approvals(listed, if is_u1_first { 0 } else { 1 }, boards, lots_of("Y", [100])).map(it => it.gain)
}

test "a substitute's lot is worth only what the other lines leave of it" {
  expect advice_on_y(50, "5", each(true, false)) == [:saving(50.00)]
  expect advice_on_y(70, "5", false) == [:saving(30.00)]
  expect advice_on_y(100, "5", each(true, false)).is_empty()
}

test "the saving from a substitute's lot allows for what a later line would then have to buy" {
  // U1 would take 70 and save $70, and U2 would buy 40.
  expect advice_on_y(70, "1.50", true) == [:saving(10.00)]
  expect advice_on_y(70, "5", true).is_empty()
}

test "a short line is advised to approve a part that an earlier line would give up" {
  lines = board_of([
    "U1,,1,0,Y,main,1,10,1=1,,,",
    "U1,,,,Z,approved,1,1000,1=2,,,",
    "U2,,1,0,X,main,1,0,1=1,,,",
    "U2,,,,Y,not approved,1,10,1=1,,,",
  ]).lines

  expect approvals(lines, 1) == [Approval { number: "Y", gain: :covered }]
}

test "a short line isn't advised to approve a part that would only leave a later line short" {
  lines = board_of([
    "U1,,1,0,X,main,1,0,1=1,,,",
    "U1,,,,Y,not approved,1,10,1=0.50,,,",
    "U2,,1,0,Y,main,1,10,1=1,,,",
  ]).lines

  expect approvals(lines, 0).is_empty()
}

test "a cheaper part that frees stock for a short line ends that shortage, and saves nothing" {
  lines = board_of([
    "U1,,1,0,X,main,1,10,1=1,,,",
    "U1,,,,Y,not approved,1,1000,1=0.90,,,",
    "U2,,1,0,X,main,1,10,1=1,,,",
  ]).lines

  expect approvals(lines, 0) == [Approval { number: "Y", gain: :others_covered(["U2"]) }]
}

test "no substitute is left untried that would help its own line" (seed: u64) {
  var rng = random.new(seed)
  build = build_of(crowded_board(edit rng), 1, random_lots(edit rng, 3, 4))
  shown = build.quoted()
  for position, before in shown.lines {
    tried = worth_trying(shown, position, shown.opening())
    for it in before.line.substitutes {
      cost = approved(build, position, it.part.number).quoted().lines[position].cost() else continue
      expect tried.has(it.part.number) or (before.cost() is some(was) and was <= cost)
    }
  }
}
