// Boards whose three lines share three parts, and disagree about their stock, prices and
// packagings.
import random { Rng }
import ./board { Line, Part, PartNumber, PerBoard, Substitute }
import ./fixtures { line_of, offer_of }
import ./money { FineUsd, UnitPrice }
import ./offer { Offer, Quantity }

// The largest numbers that a board may have.
pub data Limits { stock: Quantity, price: UnitPrice, per_board: PerBoard }

pub fn random_board(edit rng: Rng, most: Limits) -> List<Line> {
  var lines = List<Line>(), numbers: List<PartNumber> = ["A", "B", "C"]
  for id in 0..3 {
    var listed = List<Substitute>()
    rng.shuffle(edit numbers)
    for number in numbers[..1 + rng.below(3)] {
      reel = random_offer(edit rng, most.stock / 5, most)
      tape = random_offer(edit rng, 3, most)
      listed.push(Substitute { part: Part { number, reel, tape }, is_approved: rng.below(3) > 0 })
    }

    (per_board, waste) = (1 + rng.below(most.per_board), rng.below(most.stock / 15))
    lines.push(Line { ..line_of(listed[0].part, listed[1..], id: id), per_board, waste })
  }

  lines
}

fn random_offer(edit rng: Rng, largest_multiple: Quantity, most: Limits) -> Offer? {
  if rng.below(4) == 0 { return none }
  minimum = 1 + rng.below(most.stock / 10)
  offer_of(1 + rng.below(largest_multiple), most.stock - rng.below(most.stock * 3 / 4), [
    (minimum, FineUsd.units(1 + rng.below(most.price.units))),
    (minimum + 1 + rng.below(most.stock / 3), FineUsd.units(1 + rng.below(most.price.units))),
  ])
}
