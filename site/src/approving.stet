// Which substitutes are worth approving. A line that's given one may take stock or lots from other
// lines, so each is judged by quoting the whole build as it would then be.
import ./board { Board, Line, PartNumber }
import ./build { Build }
import ./leftovers { Leftovers }
import ./money { Usd }
import ./quoting/line_quote { LineQuote }
import ./quoting/quote { Quote }

// `others_covered` has the references of the lines whose shortage would end.
pub type Gain = covered | others_covered(List<Text>) | saving(Usd)

pub data Approval { key number: PartNumber, gain: Gain }

// The build as it is once a substitute is approved on the line at this position.
pub fn approved(build: Build, position: Size, number: Str) -> Build {
  require position < build.board.lines.size
  claim result == Build { ..build, board: Board { ..build.board, lines: result.board.lines } }
  claim result.board.lines.size == build.board.lines.size
  claim every at, was in build.board.lines { at == position or result.board.lines[at] == was }
  claim every it in result.board.lines[position].substitutes {
    if it.part.number == number { it.is_approved }
  }

  var after = copy build
  after.board.lines[position].approve(number)
  after
}

// Whether a line that was short no longer is.
spec fn is_relieved(at: Int, after: Quote, before: Quote) -> Bool {
  before.lines[at].is_short() and not after.lines[at].is_short()
}

// What pressing Approve would do for the order that's `shown`, or none if it's not to be advised.
pub fn gain(build: Build, shown: Quote, position: Size, number: Str) -> Gain? {
  require position < shown.lines.size == build.board.lines.size
  spec then = approved(build, position, number).quoted()
  spec is_harmless = every at, it in then.lines {
    if it.is_short() { shown.lines[at].is_short() }
  }

  spec ends_shortage = any at in 0..shown.lines.size { is_relieved(at, then, shown) }
  claim (result is not none) == (is_harmless and (ends_shortage or then.total() < shown.total()))
  claim match result {
    none => true
    some(:covered) => is_relieved(position, then, shown)
    some(:others_covered(references)) => not references.is_empty()
      and every reference in references {
        any at, it in shown.lines {
          it.line.reference == reference and is_relieved(at, then, shown)
        }
      }
    some(:saving(amount)) => amount > 0 and then.total().units == shown.total().units - amount.units
  }

  after = approved(build, position, number).quoted()
  if not quote.has_no_new_short(after, shown) { return none }
  var references = List<Text>()
  for at, it in shown.lines {
    if not it.is_short() or after.lines[at].is_short() { continue }
    if at == position { return :covered }
    references.push(it.line.reference)
  }

  if not references.is_empty() { return :others_covered(references) }
  if after.total() < shown.total() { :saving(shown.total() - after.total()) } else { none }
}

// The substitutes that could help their own line, if it had the `opening` stock and the shelf to
// itself. Quoting the whole build for the rest would take too long.
pub fn worth_trying(shown: Quote, position: Size, opening: Leftovers) -> List<PartNumber> {
  quoted = shown.lines[position]
  unapproved = quoted.line.substitutes.filter(it => not it.is_approved).map(it => it.part.number)
  unapproved.filter(number => {
    var line = copy quoted.line
    line.approve(number)
    alone = line_quote.quote_line(line, shown.boards, opening)
    alone.cost() is some(cost) and (quoted.is_short() or cost < quoted.spend().total())
  })
}
