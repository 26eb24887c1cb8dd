import random
import ./fixtures { board_of, line_of, offer_of, own_part }
import ./random_boards { Limits, random_board }

fn after_combining_x(rows: [Text]) -> List<Line> {
  var shown = board_of(rows)
  combine(edit shown, "X", any_id)
  shown.lines.map(it => Line { ..it, id: 0 })
}

fn lines_of(rows: [Text]) -> List<Line> { board_of(rows).lines.map(it => Line { ..it, id: 0 }) }

test "a combined line takes the first one's place, and the other lines keep their order" {
  expect after_combining_x([
    "R1,,1,0,A,main,1,10,1=1.00,,,",
    "U1,,2,3,X,main,1,10,1=1.00,,,",
    "R2,,1,0,B,main,1,10,1=1.00,,,",
    "R2,,,,X,approved,1,5,1=2.00,,,",
    "U2,Second,3,7,X,main,1,10,1=1.00,,,",
    "R3,,1,0,A,main,1,10,1=1.00,,,",
    "U3,Third,4,5,X,main,1,10,1=1.00,,,",
  ])
    == lines_of([
      "R1,,1,0,A,main,1,10,1=1.00,,,",
      `"U1, U2, U3",Second,9,7,X,main,1,10,1=1.00,,,`,
      "R2,,1,0,B,main,1,10,1=1.00,,,",
      "R2,,,,X,approved,1,5,1=2.00,,,",
      "R3,,1,0,A,main,1,10,1=1.00,,,",
    ])
}

test "a combined line never has the id of a line that was there, even if that's the one drawn" {
  var shown = board_of(["A", "X", "X"].map(it => "U1,,1,0,{it},main,1,10,1=1,,,"))
  ids = shown.lines.map(it => it.id)
  combine(edit shown, "X", ids[each(0..3)])
  expect not ids.has(shown.lines[1].id)
}

test "each of a combined line's offers has the first terms and the lowest stock, approved or not" {
  expect after_combining_x([
    "U1,,1,0,X,main,2,500,2=1.00; 10=0.95,,,",
    "U1,,,,Y,not approved,,,,50,900,50=3.00",
    "U2,,1,0,X,main,1,400,1=0.90,100,800,100=0.80",
    "U3,,1,0,X,main,,,,200,600,200=0.70",
    "U3,,,,Y,approved,5,70,5=4.00,25,0,25=2.00",
  ])
    == lines_of([
      `"U1, U2, U3",,3,0,X,main,2,400,2=1.00; 10=0.95,100,600,100=0.80`,
      `"U1, U2, U3",,,,Y,not approved,5,70,5=4.00,50,0,50=3.00`,
    ])
}

test "a substitute stays approved only if every line lists it and approves it" {
  rows: List<Text> = [
    "U1,,1,0,X,main,1,10,1=1,,,",
    "U1,,,,FIRST ONLY,approved,1,10,1=1,,,",
    "U1,,,,DISPUTED,approved,1,10,1=1,,,",
    "U1,,,,BOTH,approved,1,10,1=1,,,",
    "U2,,1,0,X,main,1,10,1=1,,,",
    "U2,,,,BOTH,approved,1,10,1=1,,,",
    "U2,,,,LAST ONLY,approved,1,10,1=1,,,",
    "U2,,,,DISPUTED,not approved,1,10,1=1,,,",
  ]
  expect as_one(board_of(rows).lines, any_id).substitutes
      .map(it => "{it.part.number} {it.is_approved}")
    == ["FIRST ONLY false", "DISPUTED false", "BOTH true", "LAST ONLY false"]
}

// Its substitutes are numbered from `from` up to `to`.
fn line_with(per_board: board.PerBoard, from: Size = 0, to: Size = 0) -> Line {
  substitutes = List.filled_by(to - from, at => Substitute {
    part: Part { number: "ALT{from + at}", tape: offer_of(1, 10, [(1, 1.00)]) },
    is_approved: true,
  })

  Line { ..line_of(own_part(), substitutes), per_board }
}

test "a combined line may reach its limits, and the refusal says which it would pass" {
  full = as_one([line_with(5000, to: 15), line_with(5000, from: 5, to: 20)], any_id)
  expect full.per_board == 10_000 and full.substitutes.size == 20
  expect as_one([line_with(5000), line_with(5001)], any_id) fails TooLarge {
    per_board: some(10_001),
    substitutes: none,
  }

  expect as_one([line_with(1, to: 15), line_with(1, from: 5, to: 21)], any_id) fails TooLarge {
    per_board: none,
    substitutes: some(21),
  }

  expect as_one(
    [line_with(10_000, to: 20), line_with(10_000, from: 20, to: 40)],
    any_id,
  ) fails TooLarge { per_board: some(20_000), substitutes: some(40) }
}

// The slow model retypes the lines by hand, adding one at a time to the first, which has `id`.
fn retyped(lines: [Line], number: Str, id: Int) -> List<Line> {
  var typed = List<Line>()
  for line in lines {
    if line.part.number == number and typed.find_where(it => it.part.number == number) is some(at) {
      add_line(edit typed[at], line)
    } else {
      typed.push(if line.part.number == number { Line { ..line, id } } else { line })
    }
  }

  typed
}

fn add_line(edit sum: Line, line: Line) {
  sum.reference = "{sum.reference}, {line.reference}"
  if sum.description == "" { sum.description = copy line.description }
  sum.per_board += line.per_board
  sum.waste = max(sum.waste, line.waste)
  sum.part = add_part(sum.part, line.part)
  kept = sum.substitutes.map(ours => {
    theirs = line.substitutes.first_where(it => it.part.number == ours.part.number)
      else return Substitute { ..ours, is_approved: false }
    Substitute {
      part: add_part(ours.part, theirs.part),
      is_approved: ours.is_approved and theirs.is_approved,
    }
  })

  added = line.substitutes.filter(theirs => kept.all(it => it.part.number != theirs.part.number))
  sum.substitutes = kept + added.map(it => Substitute { ..it, is_approved: false })
}

fn add_part(ours: Part, theirs: Part) -> Part {
  Part { ..ours, reel: add_offer(ours.reel, theirs.reel), tape: add_offer(ours.tape, theirs.tape) }
}

fn add_offer(ours: Offer?, theirs: Offer?) -> Offer? {
  first = ours else return theirs
  second = theirs else return ours
  Offer { ..first, stock: min(first.stock, second.stock) }
}

test "combining agrees with retyping the lines" (seed: u64) {
  var rng = random.new(seed)
  most = Limits { stock: 300, price: 0.20, per_board: 4 }
  var lines = random_board(edit rng, most) + random_board(edit rng, most)
  for at, edit line in lines {
    (line.id, line.reference) = (at, "R{at}")
    if rng.below(2) == 0 { line.description = "Number {at}" }
  }

  number: PartNumber = each("A", "B", "C")
  var shown = Board { name: "Drawn", lines }
  combine(edit shown, number, 99)
  expect shown == Board { name: "Drawn", lines: retyped(lines, number, 99) }
}
