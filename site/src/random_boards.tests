// Boards whose lines share a few parts, and the sizes at which those run short.
import random { Rng }
import ./board { Boards, Line, Part, PartNumber, PerBoard, Substitute }
import ./fixtures { line_of, offer_of }
import ./money { FineUsd, UnitPrice }
import ./offer { Offer, Quantity }
import ./quoting/quote { Quote }
import ./shelf { Lot }

// The largest numbers that a board may have.
pub data Limits { stock: Quantity, price: UnitPrice, per_board: PerBoard }

// Its three lines disagree about the stock, the prices and the packagings.
pub fn random_board(edit rng: Rng, most: Limits) -> List<Line> {
  var lines = List<Line>(), numbers: List<PartNumber> = ["A", "B", "C"]
  for id in 0..3 {
    var listed = List<Substitute>()
    rng.shuffle(edit numbers)
    for number in numbers[..1 + rng.below(3)] {
      reel = random_offer(edit rng, most.stock / 5, most)
      tape = random_offer(edit rng, 3, most)
      listed.push(Substitute { part: Part { number, reel, tape }, is_approved: rng.below(3) > 0 })
    }

    (per_board, waste) = (1 + rng.below(most.per_board), rng.below(most.stock / 15))
    lines.push(Line { ..line_of(listed[0].part, listed[1..], id: id), per_board, waste })
  }

  lines
}

fn random_offer(edit rng: Rng, largest_multiple: Quantity, most: Limits) -> Offer? {
  if rng.below(4) == 0 { return none }
  minimum = 1 + rng.below(most.stock / 10)
  offer_of(1 + rng.below(largest_multiple), most.stock - rng.below(most.stock * 3 / 4), [
    (minimum, FineUsd.units(1 + rng.below(most.price.units))),
    (minimum + 1 + rng.below(most.stock / 3), FineUsd.units(1 + rng.below(most.price.units))),
  ])
}

// It's made from a whole order for one board, and the stock is just what that order takes.
pub fn tight_board(edit rng: Rng, line_count: Size) -> List<Line> {
  numbers: List<PartNumber> = ["A", "B", "C"]
  multiples = numbers.map(_ => 1 + rng.below(10))
  var stocks = List.filled(3, 0)
  var drawn = List<(List<Int>, Int, Int)>()
  var choices: List<Int> = [0, 1, 2]
  for _ in 0..line_count {
    rng.shuffle(edit choices)
    (listed, waste) = (choices[..1 + rng.below(3)], rng.below(10))
    var need = 0
    for at in listed[rng.below(listed.size)..] {
      quantity = multiples[at] * (10 + rng.below(50))
      stocks[at] += quantity
      need += quantity - waste
    }

    drawn.push((listed, need, waste))
  }

  parts = List.filled_by(3, at => Substitute {
    part: Part {
      number: numbers[at],
      tape: offer_of(multiples[at], stocks[at], [(1, FineUsd.units(1000 * (at + 1)))]),
    },
    is_approved: true,
  })

  List.filled_by(line_count, id => {
    (listed, per_board, waste) = drawn[id]
    Line {
      ..line_of(parts[listed[0]].part, listed[1..].map(at => parts[at]), id: id),
      per_board,
      waste,
    }
  })
}

// Its five lines each take a few pieces, and have little stock to share, so several give way.
pub fn crowded_board(edit rng: Rng) -> List<Line> {
  var numbers: List<PartNumber> = ["A", "B", "C", "D", "E"]
  stocks = Map.of(numbers, it => (it, 2 + rng.below(7)))
  var lines = List<Line>()
  for id in 0..5 {
    var listed = List<Substitute>()
    rng.shuffle(edit numbers)
    for number in numbers[..1 + rng.below(3)] {
      tape = offer_of(1 + rng.below(4) / 3, stocks[number], [
        (1, FineUsd.units(1000 * (1 + rng.below(20)))),
        (2 + rng.below(6), FineUsd.units(1000 * (1 + rng.below(20)))),
      ])
      listed.push(Substitute { part: Part { number, tape }, is_approved: rng.below(4) > 0 })
    }

    (per_board, waste) = (1 + rng.below(4), rng.below(4) / 3)
    lines.push(Line { ..line_of(listed[0].part, listed[1..], id: id), per_board, waste })
  }

  lines
}

// Up to `most_lots` lots of A, B and C.
pub fn random_lots(edit rng: Rng, most_lots: Size, most_pieces: Quantity) -> List<Lot> {
  numbers: List<PartNumber> = ["A", "B", "C"]
  List.filled_by(rng.below(most_lots + 1), _ => Lot {
    number: numbers[rng.below(3)],
    pieces: 1 + rng.below(most_pieces),
  })
}

// The quotes for 1 board, 2 boards and so on, until this many of them have a shortage. Lines
// compete the most just after the first of them goes short.
pub fn up_to_shortages(count: Size, quote_for: fn(Boards) -> Quote) -> List<Quote> {
  var quotes = List<Quote>()
  for boards in 1..=200 {
    quotes.push(quote_for(boards))
    if quotes.count(it => not it.is_complete()) == count { break }
  }

  quotes
}

pub fn covered_lines(quoted: Quote) -> List<Line> {
  quoted.lines.filter(it => not it.is_short()).map(it => it.line)
}
