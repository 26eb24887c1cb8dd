// A slow, plain model of what a line can buy. It works out prices and waste for itself, so that it
// shares no mistake with the program.
import ./board { Line, Substitute }
import ./offer { Packaging }
import ./source { Source }

// Every offer that's listed on a line, with whether the line may buy it.
pub fn offers_on(line: Line) -> List<(Source, Bool)> {
  var found = List<(Source, Bool)>()
  for at, it in [Substitute { part: line.part, is_approved: true }] + line.substitutes {
    for (packaging, stated) in [(Packaging.reel, it.part.reel), (Packaging.tape, it.part.tape)] {
      terms = stated else continue
      listed = Source {
        part_number: it.part.number,
        is_substitute: at > 0,
        packaging,
        offer: terms,
        waste: line.waste,
      }

      found.push((listed, it.is_approved))
    }
  }

  found
}

// The lowest cost of each need up to `most`, found by trying every order from every source.
pub fn slow_costs(sources: [Source], most: Size) -> List<Int?> {
  var costs: List<Int?> = List.filled_by(most + 1, need => if need == 0 { 0 } else { none })
  for source in sources {
    before = copy costs
    terms = source.offer
    for packs in 1..=terms.stock / terms.multiple {
      quantity = Int(packs) * terms.multiple
      reached = terms.breaks.last_where(step => step.from <= quantity) else continue
      gain = quantity - source.waste * (if source.packaging == :reel { Int(packs) } else { 1 })
      if gain <= 0 { continue }
      for need in 1..=most {
        total = (before[max(0, need - gain)] else continue) + quantity * reached.price.units
        costs[need] = min(total, costs[need] else total)
      }
    }
  }

  costs
}
