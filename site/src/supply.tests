import ./board
import ./fixtures { line_of, own_part, penny_substitute }
import ./offer { Pieces }

fn listed(line: Line, taken: List<(Item, Pieces)> = []) -> List<Text> {
  var unsold = Stock.stated_on([line])
  for (item, count) in taken { unsold.remove(item, count) }
  sources(line, unsold).map(it => "{it.part_number} {it.packaging.name} {it.offer.stock}")
}

test "a substitute is a source only once it's approved" {
  own: List<Text> = ["OWN reel 100000", "OWN tape 100000"]
  expect listed(line_of(own_part(), [penny_substitute(false)])) == own
  expect listed(line_of(own_part(), [penny_substitute(true)])) == own + ["ALT tape 100000"]
}

test "what earlier lines took comes off the stock of that part and packaging" {
  taken: List<(Item, Pieces)> = [(("OWN", :tape), 400), (("ALT", :tape), 100_000)]
  expect listed(line_of(own_part(), [penny_substitute(true)]), taken)
    == ["OWN reel 100000", "OWN tape 99600", "ALT tape 0"]
}

test "a part number is the same however it's typed" {
  expect board.read_part_number(" nRF52\u{a0}") == "NRF52"
  expect board.read_part_number("  ") is none
}
