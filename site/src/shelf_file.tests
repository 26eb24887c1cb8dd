import random
import ./fixtures { awkward_text, lots_of }

fn refusal(text: Str) -> Text {
  _ = read(text) catch unreadable { return unreadable.message }
  "none"
}

test "a shelf's file has a row for each lot, and an empty shelf's opens too" {
  expect write(lots_of("A", [300, 300])) == "Part number,Pieces\r\nA,300\r\nA,300\r\n"
  expect read(write([])).lots.is_empty()
}

test "part numbers and counts are read as they are in a form" {
  text = "\u{feff}Pieces,Note,Part number\n\"1,500\",,ab–1 \n,,\n\n100000000,top row,0402\n"
  expect read(text).lots == lots_of("AB-1", [1500]) + lots_of("0402", [100_000_000])
}

test "a saved shelf opens as it was, whatever its part numbers look like" (seed: u64) {
  var rng = random.new(seed)
  lots = List.filled_by(rng.below(5), _ => Lot {
    number: awkward_text(edit rng),
    pieces: 1 + rng.below(100_000_000),
  })

  expect read(write(lots)).lots == lots
}

test "a bad row is named as a spreadsheet numbers it" {
  row = each("A,0", "A,2.5", "A,", "A,-1", "A,100000001", " ,5", "A", "A,1,000", `A"B,5`, `"A,5`)
  expect refusal("Part number,Pieces\nA,1\n{row}\nA,1\n").starts_with("Row 3: ")
  expect refusal("Part number,Pieces\n\n\"A\nB\",1\n{row}\nA,1\n").starts_with("Row 4: ")
}

test "a missing heading is named, as being in row 1" {
  expect refusal("Part number,Qty\nA,1") == "Row 1: It has no column called “Pieces”."
  expect refusal(each("", "A,1")) == "Row 1: It has no column called “Part number”."
}

test "a file of more than 1,000 lots is refused, naming the row of the first one too many" {
  full = write(lots_of("A", List.filled(1000, 1)))
  expect read(full).lots.size == 1000
  expect refusal("{full}A,1") == "Row 1002: The shelf holds 1,000 lots at most."
}
