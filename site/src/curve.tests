import ./board { Part }
import ./fixtures { line_of, own_part, reel_offer, tape_offer }

fn traced(lines: [Line], sizes: [Boards]) -> List<Sample> {
  var samples = List<Sample>()
  for size in sizes { extend_to(edit samples, lines, size) }
  samples
}

fn sizes_in(samples: [Sample]) -> List<List<Int>> {
  runs(samples).map(run => run.map(it => Int(it.boards)))
}

test "the curve goes up to the very last board that there's stock for" {
  samples = traced([line_of(Part { number: "OWN", tape: tape_offer(stock: 357) })], [10, 100, 1000])
  expect sizes_in(samples) == [[10, 100, 337], [338, 1000]]
  expect priced(samples).map(it => it.spend.total()) == [3.00, 4.80, 14.28]
}

test "there's no gap where an earlier line can move to reels and free the shared tape" {
  tape = tape_offer(stock: 900)
  first = line_of(Part { number: "OWN", reel: reel_offer(), tape })
  second = line_of(Part { number: "OWN", tape }, id: 2)

  // From 381 to 646 boards, the first line would sooner have 500 or more of the tape.
  expect sizes_in(traced([first, second], [100, 500, 700, 900]))
    == [[100, 500, 700, 880], [881, 900]]
}

// That can happen where the search for a way to share the stock stops early.
test "the curve starts again after sizes that are short" {
  var samples: List<Sample> = [Sample { boards: 100, spend: none }]
  extend_to(edit samples, [line_of(own_part())], 500)
  expect sizes_in(samples) == [[100], [101, 500]]
}

test "the build's own size goes into the curve once, in order" {
  samples = traced([line_of(own_part())], [10, 100])
  expect including(samples, Sample { boards: 55, spend: none }).map(it => Int(it.boards))
    == [10, 55, 100]
  expect including(samples, samples[1]) == samples
}
