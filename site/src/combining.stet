// Putting one line in the place of all those that have the same own part.
import ./board { Board, Line, Part, PartNumber, Substitute, max_per_board, max_substitutes }
import ./money { Usd }
import ./offer { Offer, Packaging }
import ./recording { Build }

// What the one line would have, where that's more than a line may.
pub data TooLarge { per_board: Int?, substitutes: Int? }

// `others` are the references of the lines after the first. `losing_approval` has the substitutes
// that some of the lines approve, and the one line wouldn't.
pub data Proposal {
  number: PartNumber,
  others: List<Text>,
  too_large: TooLarge? = none,
  losing_approval: List<PartNumber> = [],
}

// Has one for each part that's the own part of several lines, under the first one's id.
pub fn proposals(lines: [Line]) -> Map<Int, Proposal> {
  groups = lines.group_by(it => it.part.number).values().filter(it => it.size > 1)
  Map.of(groups, it => (it[0].id, proposal_for(it)))
}

fn proposal_for(lines: [Line]) -> Proposal {
  (number, others) = (lines[0].part.number, lines[1..].map(it => it.reference))
  one = as_one(lines) catch too_large { return Proposal { number, others, too_large } }
  unapproved = one.substitutes.filter(it => not it.is_approved).map(it => it.part.number)
  losing_approval = unapproved.filter(it => lines.any(line => approves(line, it)))
  Proposal { number, others, losing_approval }
}

pub fn combined(build: Build, number: PartNumber) -> Build {
  var after = copy build
  combine(edit after.board, number) catch _ { panic("lines that are too large have no button") }
  after
}

// It's none if the order would be incomplete. The whole board is quoted again, since the one line
// may leave other lines more or less of the stock and the shelf.
pub fn total_after(build: Build, number: PartNumber) -> Usd? {
  quoted = combined(build, number).quoted()
  if quoted.is_complete() { quoted.total() } else { none }
}

// Puts one line where the first of those with this own part was, and removes the rest.
fn combine(edit shown: Board, number: PartNumber) {
  first = shown.lines.find_where(it => it.part.number == number) else return
  line = as_one(shown.lines.filter(it => it.part.number == number))
  later = shown.lines[first + 1..].filter(it => it.part.number != number)
  shown.lines = shown.lines[..first] + [line] + later
}

fn as_one(lines: [Line]) -> Line {
  require lines.size >= 1 and lines.all(it => it.part.number == lines[0].part.number)

  (per_board, substitutes) = (lines.sum(it => Int(it.per_board)), substitutes_of(lines))
  if per_board > max_per_board or substitutes.size > max_substitutes {
    fail TooLarge {
      per_board: if per_board > max_per_board { per_board } else { none },
      substitutes: if substitutes.size > max_substitutes { Int(substitutes.size) } else { none },
    }
  }

  Line {
    id: lines[0].id,
    reference: lines.map(it => it.reference).join(", "),
    description: lines.first_where(it => not it.description.is_blank())?.description else "",
    per_board,
    waste: lines.map(it => it.waste).max() else panic("there's a line"),
    part: merged(lines[0].part.number, lines.map(it => it.part)),
    substitutes,
  }
}

// Any piece of the one line may go in any of the places that these lines had. So a substitute stays
// approved only if they all approve it.
fn substitutes_of(lines: [Line]) -> List<Substitute> {
  listed = lines.flat_map(line => line.substitutes.map(it => it.part))
  var numbers = List<PartNumber>()
  for part in listed { numbers.push_unique(part.number) }
  numbers.map(number => Substitute {
    part: merged(number, listed.filter(it => it.number == number)),
    is_approved: lines.all(line => approves(line, number)),
  })
}

fn approves(line: Line, number: Str) -> Bool {
  line.substitutes.any(it => it.is_approved and it.part.number == number)
}

// `listings` are one part, as each of the lines has it.
fn merged(number: PartNumber, listings: [Part]) -> Part {
  Part { number, reel: merged_offer(listings, :reel), tape: merged_offer(listings, :tape) }
}

fn merged_offer(listings: [Part], packaging: Packaging) -> Offer? {
  offers = listings.filter_map(it => it.offer_in(packaging))
  stock = try offers.map(it => it.stock).min()
  Offer { ..offers[0], stock }
}
