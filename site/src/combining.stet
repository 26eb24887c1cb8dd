// Putting one line in the place of all those that have the same own part.
import ./board { Board, Line, Part, PartNumber, Substitute, max_per_board, max_substitutes }
import ./build { Build }
import ./money { Usd }
import ./offer { Offer, Packaging }
import ./picking

// No figure depends on a line's id, so this stands in for it until the lines are combined.
const any_id = 0

// What the one line would have, where that's more than a line may.
pub data TooLarge { per_board: Int?, substitutes: Int? }

// `others` are the references of the lines after the first. `losing_approval` has the substitutes
// that some of the lines approve, and the one line wouldn't.
pub data Proposal {
  number: PartNumber,
  others: List<Text>,
  too_large: TooLarge? = none,
  losing_approval: List<PartNumber> = [],
}

// Has one for each part that's the own part of several lines, under the first one's id.
pub fn proposals(lines: [Line]) -> Map<Int, Proposal> {
  groups = lines.group_by(it => it.part.number).values().filter(it => it.size > 1)
  Map.of(groups, it => (it[0].id, proposal_for(it)))
}

fn proposal_for(lines: [Line]) -> Proposal {
  (number, others) = (lines[0].part.number, lines[1..].map(it => it.reference))
  one = as_one(lines, any_id) catch too_large { return Proposal { number, others, too_large } }
  unapproved = one.substitutes.filter(it => not it.is_approved).map(it => it.part.number)
  losing_approval = unapproved.filter(it => lines.any(line => approves(line, it)))
  Proposal { number, others, losing_approval }
}

// The one line is a new line, and not an edit of the first of them, so an id is `drawn` for it.
pub fn combined(build: Build, number: PartNumber, drawn: Int) -> Build {
  // The shelf, its switch, the size and the board's name stay as they were.
  claim result == Build { ..build, board: Board { ..build.board, lines: result.board.lines } }
  claim is_combined(result.board.lines, build.board.lines, number)

  var after = copy build
  combine(edit after.board, number, drawn) catch _ {
    panic("lines that are too large have no button")
  }

  after
}

// It's none if the order would be incomplete. The whole board is quoted again, since the one line
// may leave other lines more or less of the stock and the shelf.
pub fn total_after(build: Build, number: PartNumber) -> Usd? {
  spec after = combined(build, number, any_id).quoted()
  claim result == if after.is_complete() { some(after.total()) } else { none }

  quoted = combined(build, number, any_id).quoted()
  if quoted.is_complete() { quoted.total() } else { none }
}

spec fn taking(number: Text, lines: [Line]) -> [Line] {
  lines.filter(it => it.part.number == number)
}

spec fn others(number: Text, lines: [Line]) -> [Line] {
  lines.filter(it => it.part.number != number)
}

spec fn is_combined(after: [Line], before: [Line], number: Text) -> Bool {
  first = before.find_where(it => it.part.number == number) else return after == before

  // No other line changes or moves, and the board takes as many pieces as before.
  others(number, after) == others(number, before)
    and after.sum(it => Int(it.per_board)) == before.sum(it => Int(it.per_board))
    and taking(number, after).size == 1
    and first < after.size
    and after[first].part.number == number
    and every line in before {
      if line.part.number == number { is_safe_for(after[first], line) }
    }
}

// Whether `one` may use no part that `line` may not, and allows for no less waste.
spec fn is_safe_for(one: Line, line: Line) -> Bool {
  (every number: Text {
    if picking.may_use(one, number) { picking.may_use(line, number) }
  }) and one.waste >= line.waste
}

// Puts one line where the first of those with this own part was, and removes the rest.
fn combine(edit shown: Board, number: PartNumber, drawn: Int) {
  claim shown.name == old shown.name
  claim if succeeds { is_combined(shown.lines, old shown.lines, number) }

  first = shown.lines.find_where(it => it.part.number == number) else return
  line = as_one(shown.lines.filter(it => it.part.number == number), shown.unused_id(drawn))
  (earlier, rest) = (shown.lines[..first], shown.lines[first..])
  later = rest.filter(it => it.part.number != number)
  prove shown.lines == earlier + rest
  prove taking(number, earlier).is_empty() and taking(number, later).is_empty()
  prove others(number, later) == later
  prove taking(number, shown.lines) == taking(number, rest)
  prove rest.sum(it => Int(it.per_board)) == line.per_board + later.sum(it => Int(it.per_board))
  prove taking(number, earlier + [line]) == [line]
  prove taking(number, earlier + [line] + later) == [line]
  shown.lines = earlier + [line] + later
}

fn as_one(lines: [Line], id: Int) -> Line {
  require lines.size >= 1 and lines.all(it => it.part.number == lines[0].part.number)
  claim if succeeds {
    result.part.number == lines[0].part.number
      and result.per_board == lines.sum(it => Int(it.per_board))
      and every line in lines { is_safe_for(result, line) }
  }

  // Nor does a substitute lose an approval that they all gave it.
  claim if succeeds {
    every number: Text {
      if every line in lines { picking.may_use(line, number) } { picking.may_use(result, number) }
    }
  }

  claim fails == (lines.sum(it => Int(it.per_board)) > 10_000 or substitutes_of(lines).size > 20)

  (per_board, substitutes) = (lines.sum(it => Int(it.per_board)), substitutes_of(lines))
  if per_board > max_per_board or substitutes.size > max_substitutes {
    fail TooLarge {
      per_board: if per_board > max_per_board { per_board } else { none },
      substitutes: if substitutes.size > max_substitutes { Int(substitutes.size) } else { none },
    }
  }

  Line {
    id,
    reference: lines.map(it => it.reference).join(", "),
    description: lines.first_where(it => not it.description.is_blank())?.description else "",
    per_board,
    waste: lines.map(it => it.waste).max() else panic("there's a line"),
    part: merged(lines[0].part.number, lines.map(it => it.part)),
    substitutes,
  }
}

// Any piece of the one line may go in any of the places that these lines had. So a substitute stays
// approved only if they all approve it.
fn substitutes_of(lines: [Line]) -> List<Substitute> {
  // Each that any of them lists is there once, and no other is.
  claim result.all_distinct(it => it.part.number)
  claim every number: Text {
    lists(result, number) == any line in lines { lists(line.substitutes, number) }
  }

  listed = lines.flat_map(line => line.substitutes.map(it => it.part))
  prove every part in listed {
    any line in lines { lists(line.substitutes, part.number) }
  }

  numbers_of(listed).map(number => Substitute {
    part: merged(number, listed.filter(it => it.number == number)),
    is_approved: lines.all(line => approves(line, number)),
  })
}

// They're in the order that they first appear.
fn numbers_of(parts: [Part]) -> List<PartNumber> {
  claim result.all_distinct(it => it)
  claim every part in parts { result.has(part.number) }
  claim every number in result {
    any part in parts { part.number == number }
  }

  var numbers = List<PartNumber>()
  for part in parts { numbers.push_unique(part.number) }
  numbers
}

spec fn lists(substitutes: [Substitute], number: Text) -> Bool {
  any it in substitutes { it.part.number == number }
}

fn approves(line: Line, number: Str) -> Bool {
  line.substitutes.any(it => it.is_approved and it.part.number == number)
}

// `listings` are one part, as each of the lines has it.
fn merged(number: PartNumber, listings: [Part]) -> Part {
  Part { number, reel: merged_offer(listings, :reel), tape: merged_offer(listings, :tape) }
}

fn merged_offer(listings: [Part], packaging: Packaging) -> Offer? {
  offers = listings.filter_map(it => it.offer_in(packaging))
  stock = try offers.map(it => it.stock).min()
  Offer { ..offers[0], stock }
}
