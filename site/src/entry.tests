import ./fixtures { line_of, own_part, penny_substitute }
import ./sample

// Spoils a good entry, and returns the field and the part that get the blame.
fn blamed(spoil: fn(edit LineEntry)) -> (Text, Size?) {
  var typed = LineEntry.of(line_of(own_part(), [penny_substitute(true)]))
  spoil(edit typed)
  mistake = typed.mistake() else return ("nothing", none)
  (mistake.field, mistake.part)
}

test "a line reads back from its entry" {
  for line in sample.firefly_badge().lines { expect LineEntry.of(line).to_line(line.id) == line }
}

test "numbers are read as a supplier writes them, and doubtful ones are refused" {
  expect read_count(" 12,500 ") == 12_500
  expect read_price("$0.0125") == 0.0125 and read_price(".5") == 0.5
  expect read_count(each("2,5", "0,050", "1.000", "3k", "")) is none
  expect read_price(each("0", "-1", "0,05", "0.000001", "0.123456", "10001", "")) is none
}

test "prices may be typed in any order, with blank rows between" {
  rows = [
    BreakEntry { from: "100", price: "1" },
    BreakEntry {},
    BreakEntry { from: "1", price: "2" },
  ]
  expect read_breaks(rows, :tape)
    == [PriceBreak { from: 1, price: 2 }, PriceBreak { from: 100, price: 1 }]
}

test "each mistake names its field and its part" {
  expect blamed(it => it.waste = "0") == ("nothing", none)
  expect blamed(it => it.reference = " ") == ("reference", none)
  expect blamed(it => it.per_board = "0") == ("per-board", none)
  expect blamed(it => it.waste = "-1") == ("waste", none)
  expect blamed(it => it.parts[1].number = " own") == ("number", 1)
  expect blamed(it => it.parts[1].tape.is_sold = false) == ("sold-tape", 1)
  expect blamed(it => it.parts[0].reel.multiple = "0") == ("multiple-reel", 0)
  expect blamed(it => it.parts[0].reel.stock = "") == ("stock-reel", 0)
  expect blamed(it => it.parts[0].reel.breaks.clear()) == ("from-reel-0", 0)
  expect blamed(it => it.parts[0].tape.breaks[2].from = "100") == ("from-tape-2", 0)
  expect blamed(it => it.parts[0].tape.breaks[1].price = "") == ("price-tape-1", 0)
}

fn add_substitutes(edit typed: LineEntry, count: Size) {
  for at in 0..count {
    typed.parts.push(PartEntry { ..typed.parts[1], number: "ALT{at}" })
  }
}

test "a line takes 20 substitutes, and no more" {
  expect blamed(it => add_substitutes(edit it, 19)) == ("nothing", none)
  expect blamed(it => add_substitutes(edit it, 20)) == ("number", 21)
}
