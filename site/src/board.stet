// What the buyer enters: a board's lines, their parts and substitutes, and the size of the build.
import json { Json }
import unicode
import ./offer { Offer, Packaging, Pieces }

pub const max_boards = 1_000_000
pub const max_per_board = 10_000
pub const max_substitutes = 20

pub type Boards = Int where 1 <= it <= max_boards, "Build from 1 to 1,000,000 boards."
pub type PerBoard = Int where 1 <= it <= max_per_board, "must be from 1 to 10,000"

// Part numbers are kept in capitals, so that two spellings of one part share its stock.
pub type PartNumber = Text where not it.is_blank() and it == it.trim().upper_ascii()

// Pasted text often has invisible characters, or other forms of a space, a dash or a letter.
pub fn read_part_number(typed: Str) -> PartNumber? {
  var plain = ""
  for character in unicode.nfkd(typed).chars {
    if not unicode.is_default_ignorable(character) { plain.push_char(usual_form(character)) }
  }

  PartNumber.of(unicode.words(unicode.nfc(plain)).join(" "))
}

fn usual_form(character: Char) -> Char {
  if character == '−' or unicode.category(character) == :dash_punctuation { return '-' }

  // The capital of the μ in 10μF would pass for an M.
  if character == 'μ' { character } else { unicode.upper_char(character) }
}

pub data Part { number: PartNumber, reel: Offer? = none, tape: Offer? = none }

pub fn Part.offer_in(self, packaging: Packaging) -> Offer? {
  // The claims about stock and prices find a part's terms through this, just as the code does.
  claim result == if packaging == :reel { @reel } else { @tape }

  match packaging {
    :reel => @reel
    :tape => @tape
  }
}

// Approval belongs to the line, so a part may be approved on one line and not on another.
pub data Substitute { part: Part, is_approved: Bool }

// `reference` is the line's designators, such as "R1-R8". `waste` is the pieces lost per loading.
pub data Line {
  key id: Int,
  reference: Text,
  description: Text = "",
  per_board: PerBoard,
  waste: Pieces,
  part: Part,
  substitutes: List<Substitute> = [],
} where substitutes.size <= max_substitutes and repeated_number(part, substitutes) is none

// A part that was listed twice on one line would have its stock counted twice.
pub fn repeated_number(part: Part, substitutes: [Substitute]) -> PartNumber? {
  claim (result is none)
    == (substitutes.all_distinct(it => it.part.number)
      and every it in substitutes { it.part.number != part.number })

  var seen: List<PartNumber> = [part.number]
  for substitute in substitutes {
    if seen.has(substitute.part.number) { return substitute.part.number }
    seen.push(substitute.part.number)
  }

  none
}

pub fn Line.approve(edit self, number: Str) {
  // Approving one substitute never approves another.
  claim @substitutes.size == (old @substitutes).size
  claim every at, was in old @substitutes {
    if was.part.number == number { @substitutes[at].is_approved } else { @substitutes[at] == was }
  }

  // Nor does it change any part's terms, or the rest of the line.
  claim every at, was in old @substitutes { @substitutes[at].part == was.part }
  claim self == Line { ..old self, substitutes: @substitutes }

  @substitutes = @substitutes.map(it => Substitute {
    ..it,
    is_approved: it.is_approved or it.part.number == number,
  })
}

pub data Board { name: Text, lines: List<Line> = [] }
pub Board is Json

// What has become of a line since its form was opened.
pub type Meanwhile = nothing | changed(Line) | gone

pub fn meanwhile(lines: [Line], original: Line?) -> Meanwhile {
  was = original else return :nothing
  if lines.has(was) { return :nothing }
  :changed(lines.first_where(it => it.id == was.id) else return :gone)
}

// Every line that joins a board gets its id here. That's `drawn`, unless a line has it already.
pub fn Board.unused_id(self, drawn: Int) -> Int {
  claim every it in @lines { it.id != result }

  if not @lines.any(it => it.id == drawn) { return drawn }
  1 + (@lines.map(it => it.id).max() else drawn)
}

pub fn Board.add_line(edit self, line: Line, drawn: Int) {
  @lines.push(Line { ..line, id: @unused_id(drawn) })
}

// Puts a line in the place of `original`, or at the end if it's new. Returns false if `original`
// has been changed meanwhile, or has gone.
pub fn Board.save_line(edit self, line: Line, original: Line?, drawn: Int) -> Bool {
  claim result == (original is none or (old @lines).any(it => it == original))
  claim if result {
    any saved in @lines { saved == Line { ..line, id: saved.id } }
  } else {
    self == old self
  }

  // Nothing is overwritten that the person hasn't seen, and an edit never adds a line.
  claim every at, was in old @lines { was == original or @lines[at] == was }
  claim if original is not none { @lines.size == (old @lines).size }

  // An approval finds its line by id, so two lines with one id would share their approvals.
  claim if (old @lines).all_distinct(it => it.id) { @lines.all_distinct(it => it.id) }

  if original is some(was) {
    at = @lines.find(was) else return false
    @lines[at] = Line { ..line, id: was.id }
  } else {
    @add_line(line, drawn)
  }

  true
}
