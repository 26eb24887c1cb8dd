import random
import ./board { Board, Line }
import ./fixtures { board_of, build_of, lots_of }
import ./random_boards { Limits, random_board, random_lots }

fn leds() -> List<Line> {
  board_of(["D1,,1,10,LED,main,,,,100,100000,100=1; 500=0.30"]).lines
}

test "each sealed reel becomes a lot, and so does the rest of an opened one" {
  expect build_of(leds(), 150).quoted().total() == 150.00
  expect shelf_after(build_of(leds(), 150)).lots == lots_of("LED", [30, 100, 100, 100])
  expect shelf_after(build_of(leds(), 180)).lots == lots_of("LED", [100, 100, 100])
  expect shelf_after(build_of(leds(), 450)).lots.is_empty()
}

test "with the switch off, the lots stay as they are and the surplus joins them" {
  build = Build { ..build_of(leds(), 80, lots_of("LED", [500])), is_shelf_on: false }
  expect shelf_after(build).lots == lots_of("LED", [500, 10])
}

test "the shelf may reach 1,000 lots, once the empty ones are dropped, but not pass that" {
  // The lot of 20 is emptied, and the order leaves four.
  lots = lots_of("LED", [20]) + lots_of("OTHER", List.filled(996, 1))
  expect shelf_after(build_of(leds(), 160, lots)).lots.size == 1000
  overfull = build_of(leds(), 160, lots + lots_of("OTHER", [1]))
  expect shelf_after(overfull) fails Refusal.too_many_lots(1001)
}

test "an order with a hundred million reels is refused at once" {
  build = build_of(board_of(["D1,,1,0,LED,main,,,,1,100000000,100000000=1"]).lines, 1)
  expect shelf_after(build) fails Refusal.too_many_lots(99_999_999)
}

fn count_of(number: Str, lots: [Lot]) -> Int {
  lots.sum(it => if it.number == number { Int(it.pieces) } else { 0 })
}

// This goes by the rows that the page shows, and by what the boards and the machine must have had.
test "over a run of builds, no piece appears or vanishes" (seed: u64) {
  set_time_limit(120s)
  var rng = random.new(seed)
  board = Board {
    name: "Drawn",
    lines: random_board(edit rng, Limits { stock: 90, price: 0.20, per_board: 3 }),
  }

  var saved = Shelf { lots: random_lots(edit rng, 6, 30) }
  for _ in 0..6 {
    build = Build { board, boards: 1 + rng.below(15), shelf: saved, is_shelf_on: rng.below(5) > 0 }
    quoted = build.quoted()
    if not quoted.is_complete() {
      expect shelf_after(build) fails Refusal.short(_)
      continue
    }

    (ordered, picked, after) = (order.rows(quoted), order.pick_rows(quoted), shelf_after(build))
    expect ordered.sum(it => it.placed) + picked.sum(it => it.placed)
      == board.lines.sum(it => it.per_board * build.boards)
    for number in ["A", "B", "C"] {
      expect count_of(number, after.lots)
        == count_of(number, saved.lots)
          + ordered
            .filter(it => it.part_number == number)
            .sum(it => it.quantity - it.placed - it.wasted)
          - picked.filter(it => it.part_number == number).sum(it => it.placed + it.wasted)
    }

    saved = after
  }
}
