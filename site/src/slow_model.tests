// A slow, plain model of what a line can buy. It works out prices and waste for itself, so that it
// shares no mistake with the program.
import ./board { Line, Substitute }
import ./offer { Packaging }
import ./source { Source }
import ./stock { Item }

// Every offer that's listed on a line, with whether the line may buy it.
pub fn offers_on(line: Line) -> List<(Source, Bool)> {
  var found = List<(Source, Bool)>()
  for at, it in [Substitute { part: line.part, is_approved: true }] + line.substitutes {
    for (packaging, stated) in [(Packaging.reel, it.part.reel), (Packaging.tape, it.part.tape)] {
      terms = stated else continue
      listed = Source {
        part_number: it.part.number,
        is_substitute: at > 0,
        packaging,
        offer: terms,
        waste: line.waste,
      }

      found.push((listed, it.is_approved))
    }
  }

  found
}

// The lowest cost of each need up to `most`, found by trying every order from every source.
pub fn slow_costs(sources: [Source], most: Size) -> List<Int?> {
  var costs: List<Int?> = List.filled_by(most + 1, need => if need == 0 { 0 } else { none })
  for source in sources {
    before = copy costs
    terms = source.offer
    for packs in 1..=terms.stock / terms.multiple {
      quantity = Int(packs) * terms.multiple
      reached = terms.breaks.last_where(step => step.from <= quantity) else continue
      gain = quantity - source.waste * (if source.packaging == :reel { Int(packs) } else { 1 })
      if gain <= 0 { continue }
      for need in 1..=most {
        total = (before[max(0, need - gain)] else continue) + quantity * reached.price.units
        costs[need] = min(total, costs[need] else total)
      }
    }
  }

  costs
}

// Whether any order at all covers every one of these lines from this stock and these lots, which
// are each a part number and its pieces. Prices don't come into it.
pub fn can_cover(
  lines: [Line],
  boards: Int,
  left: Map<Item, Int>,
  lots: [(Text, Int)] = [],
) -> Bool {
  line = lines.first() else return true
  can_load(0, line.per_board * boards, lines, boards, left, lots)
}

// Tries each number of pieces that the first line could place from the lot at this position.
fn can_load(
  at: Size,
  missing: Int,
  lines: [Line],
  boards: Int,
  left: Map<Item, Int>,
  lots: [(Text, Int)],
) -> Bool {
  line = lines[0]
  if at == lots.size {
    approved = offers_on(line).filter(it => it.1).map(it => it.0)
    return can_finish(approved, missing, lines[1..], boards, left, lots)
  }

  if approved_parts(line).has(lots[at].0) {
    for placed in 1..=min(missing, lots[at].1 - line.waste) {
      var rest: List<(Text, Int)> = copy lots
      rest[at].1 -= placed + line.waste
      if can_load(at + 1, missing - placed, lines, boards, left, rest) { return true }
    }
  }

  can_load(at + 1, missing, lines, boards, left, lots)
}

fn approved_parts(line: Line) -> List<Text> {
  [line.part.number] + line.substitutes.filter(it => it.is_approved).map(it => it.part.number)
}

// Tries each order from the first source, up to the one that would leave nothing missing.
fn can_finish(
  sources: [Source],
  missing: Int,
  later: [Line],
  boards: Int,
  left: Map<Item, Int>,
  lots: [(Text, Int)],
) -> Bool {
  if missing <= 0 { return can_cover(later, boards, left, lots) }
  source = sources.first() else return false
  item: Item = (source.part_number, source.packaging)
  terms = source.offer
  for packs in 1..=left[item] / terms.multiple {
    quantity = Int(packs) * terms.multiple
    gain = quantity - source.waste * (if source.packaging == :reel { Int(packs) } else { 1 })
    if quantity < terms.breaks[0].from or gain <= 0 { continue }
    var rest = copy left
    rest[item] -= quantity
    if can_finish(sources[1..], missing - gain, later, boards, rest, lots) { return true }
    if gain >= missing { break }
  }

  can_finish(sources[1..], missing, later, boards, left, lots)
}

// The lowest figure that any line gives for each item.
pub fn lowest_stock(lines: [Line]) -> Map<Item, Int> {
  var lowest = Map<Item, Int>()
  for (it, _) in lines.flat_map(offers_on) {
    item = (it.part_number, it.packaging)
    lowest[item] = min(it.offer.stock, lowest.get(item) else it.offer.stock)
  }

  lowest
}

// What a line takes from lots of these sizes, as each one's position and the pieces that it places.
pub fn slow_picks(line: Line, need: Int, lots: [(Text, Int)]) -> List<(Int, Int)> {
  var picks = List<(Int, Int)>(), missing = need, left = lots.map(it => it.1)
  for number in approved_parts(line) {
    while missing > 0 {
      open = List
        .filled_by(lots.size, at => at)
        .filter(at => lots[at].0 == number and left[at] > line.waste)
      finishing = open.filter(at => left[at] >= missing + line.waste)
      chosen = finishing.min_by(at => left[at]) else open.min_by(at => -left[at]) else break
      placed = min(missing, left[chosen] - line.waste)
      picks.push((chosen, placed))
      left[chosen] -= placed + line.waste
      missing -= placed
    }
  }

  picks
}
