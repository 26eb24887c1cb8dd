import random
import ./fixtures { line_of, lots_of, own_part, penny_substitute }
import ./random_boards { Limits, random_board, random_lots }
import ./reserving { Share }
import ./slow_model { slow_picks }

// Each pick's part, and its pieces then, placed and left. `later` is what a later line has.
fn picked(line: Line, need: Size, lots: [Lot], later: Share = []) -> List<Text> {
  var reserved = Reserved()
  reserved.add(later)
  pick(loadable(line, remnants_of(lots), reserved), need, line.waste)
    .map(it => "{it.number} {it.had} {it.placed} {it.left()}")
}

test "a line loads the smallest lot that would finish it, or else the largest" {
  (line, lots) = (Line { ..line_of(own_part()), waste: 5 }, lots_of("OWN", [5, 40, 300, 500]))
  expect picked(line, 100, lots) == ["OWN 300 100 195"]
  expect picked(line, 295, lots) == ["OWN 300 295 0"]
  expect picked(line, 296, lots) == ["OWN 500 296 199"]
  expect picked(line, 530, lots) == ["OWN 500 495 0", "OWN 40 35 0"]
  expect picked(line, 900, lots) == ["OWN 500 495 0", "OWN 300 295 0", "OWN 40 35 0"]
}

test "a line loads its own part's lots first, and a substitute's only if it's approved" {
  lots = lots_of("ALT", [500]) + lots_of("OWN", [21]) + lots_of("OTHER", [500])
  expect picked(line_of(own_part(), [penny_substitute(true)]), 100, lots)
    == ["OWN 21 1 0", "ALT 500 99 381"]
  expect picked(line_of(own_part(), [penny_substitute(false)]), 100, lots) == ["OWN 21 1 0"]
}

test "a line leaves what's reserved, and changes its choice of lot only if it has to" {
  (line, lots) = (Line { ..line_of(own_part()), waste: 0 }, lots_of("OWN", [300, 500]))
  expect picked(line, 100, lots, [(:lot(1), 350)]) == ["OWN 300 100 200"]
  expect picked(line, 400, lots, [(:lot(1), 450)]) == ["OWN 300 300 0", "OWN 500 50 450"]
}

test "a line picks lots as the rule's plain wording does" (seed: u64) {
  var rng = random.new(seed)
  line = random_board(edit rng, Limits { stock: 60, price: 0.20, per_board: 3 })[0]
  (lots, need) = (random_lots(edit rng, 12, 15), 1 + rng.below(50))
  picks = pick(loadable(line, remnants_of(lots)), need, line.waste)
  expect picks.map(it => (Int(it.lot), Int(it.placed)))
    == slow_picks(line, need, lots.map(it => (it.number, it.pieces)))
}
