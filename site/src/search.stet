// Finds the cheapest way to share a need among a line's sources, by branch and bound.
//
// A source's cost is a sawtooth: it climbs in a straight line, and jumps at each price break. So a
// range of its orders is described by just the corners of that sawtooth. If an order could be a
// blend of two corners, the cheapest answer would be to keep buying at the best rate on offer,
// which leaves at most one source between corners. That cost is a floor for all the real orders in
// those ranges. While the floor is under the best answer so far, that source's range is cut in two
// where it stopped, and each half is tried.
import ./offer { Pieces }
import ./source { Source }

// A line usually takes a dozen branches. Many sources, or equal prices, can take thousands, so the
// search stops here and says that it did.
const usual_max_branches = 2000

// `shares` has how many pieces each source can put on boards. `is_cheapest` is false if the search
// stopped early, and then they're the best that it had found.
pub data Found { shares: List<Int>, is_cheapest: Bool }

// One order that a source would accept.
type Point { quantity: Pieces, usable: Int, cost: Int }

// The corners of the orders that each source may still be given, from the smallest up.
type Branch = List<List<Point>>

// Real orders that meet the need, and a cost that no others in their branch can beat. `rounded` is
// the source whose order had to be rounded up from a blend.
type Estimate { orders: List<Point>, floor: Int, rounded: Size? }

pub fn cheapest_shares(
  sources: [Source],
  need: Size,
  max_branches: Size = usual_max_branches,
) -> Found {
  everything: Branch = sources.map(source => corners(source, need))
  own_part_only: Branch = List.filled_by(sources.size, at => {
    everything[at].filter(point => point.quantity == 0 or not sources[at].is_substitute)
  })

  // The line's own part is tried first, so a substitute has to be cheaper to take its place.
  var pending: List<Branch> = [everything, own_part_only]
  var shares = List.filled(sources.size, 0), best_cost = Int.max_value()
  for _ in 0..max_branches {
    branch = pending.pop() else break
    guess = estimate(sources, branch, need) else continue
    if total_cost(guess.orders) < best_cost {
      best_cost = total_cost(guess.orders)
      shares = guess.orders.map(order => order.usable)
    }

    if guess.rounded is some(at) and guess.floor < best_cost {
      (below, above) = split(sources[at], branch[at], guess.orders[at])
      pending.push(narrowed(branch, at, above))
      pending.push(narrowed(branch, at, below))
    }
  }

  if pending.is_empty() { return Found { shares, is_cheapest: true } }

  // The branches that weren't reached may hold the simplest orders, which use just one source.
  for at, points in everything {
    alone = points[points.size - 1]
    if alone.usable >= need and alone.cost < best_cost {
      best_cost = alone.cost
      shares = List.filled_by(sources.size, other => if other == at { alone.usable } else { 0 })
    }
  }

  Found { shares, is_cheapest: false }
}

fn total_cost(orders: [Point]) -> Int { orders.sum(order => order.cost) }

fn point_at(source: Source, quantity: Pieces) -> Point {
  Point { quantity, usable: source.usable(quantity), cost: source.offer.cost(quantity) }
}

// These run from ordering nothing to the cheapest order that meets the whole need, if there is one.
fn corners(source: Source, need: Size) -> List<Point> {
  var points: List<Point> = [point_at(source, 0)]
  most_placed = min(need, source.capacity())
  if most_placed == 0 { return points }

  terms = source.offer
  first = source.smallest_for(1)
  last = terms.cheapest(source.consumed(most_placed)) else panic("it's within the capacity")
  var quantities: List<Int> = [first]
  for step in terms.breaks {
    start = Int(step.from).ceil_div(terms.multiple) * terms.multiple
    quantities.extend([start - terms.multiple, start])
  }

  quantities.push(last)
  for quantity in quantities {
    is_new = quantity > points[points.size - 1].quantity
    if is_new and first <= quantity <= last { points.push(point_at(source, quantity)) }
  }

  points
}

// Returns none if the branch can't meet the need.
fn estimate(sources: [Source], branch: Branch, need: Size) -> Estimate? {
  var orders: List<Point> = branch.map(points => {
    points.min_by(point => point.cost) else panic("a range always has a corner")
  })

  loop {
    left = need - orders.sum(order => order.usable)
    if left <= 0 {
      return Estimate { floor: total_cost(orders), orders, rounded: none }
    }

    (at, corner) = try best_rate(branch, orders)
    if corner.usable - orders[at].usable <= left {
      orders[at] = corner
      continue
    }

    floor = total_cost(orders) + blend_cost(orders[at], corner, left)
    orders[at] = point_at(sources[at], sources[at].smallest_for(orders[at].usable + left))
    return Estimate { orders, floor, rounded: at }
  }
}

// The source and the corner that add usable pieces to `orders` for the least money each.
fn best_rate(branch: Branch, orders: [Point]) -> (Size, Point)? {
  var best: (Size, Point)? = none, lowest = 0.0
  for at, from in orders {
    for corner in branch[at] {
      if corner.usable <= from.usable { continue }
      rate = F64(corner.cost - from.cost) / F64(corner.usable - from.usable)
      if best is none or rate < lowest { (best, lowest) = ((at, corner), rate) }
    }
  }

  best
}

// What it costs to gain `pieces` on the straight line between two corners, rounded up. The division
// is done in two parts so that no product overflows.
fn blend_cost(from: Point, to: Point, pieces: Int) -> Int {
  (extra, gain) = (to.cost - from.cost, to.usable - from.usable)
  extra / gain * pieces + (extra % gain * pieces).ceil_div(gain)
}

// Cuts a range into the orders that are smaller than `cut`, and the rest.
fn split(source: Source, points: [Point], cut: Point) -> (List<Point>, List<Point>) {
  var below = points.filter(point => point.quantity < cut.quantity)
  previous = Int(cut.quantity) - source.offer.multiple

  // If only the empty order is below, then `cut` is the minimum and nothing comes just before it.
  if 0 < below[below.size - 1].quantity < previous { below.push(point_at(source, previous)) }
  (below, [cut] + points.filter(point => point.quantity > cut.quantity))
}

fn narrowed(take branch: Branch, at: Size, take points: List<Point>) -> Branch {
  branch[at] = points
  branch
}
