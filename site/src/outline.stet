// The sums that show a plain shortage without any search, and which lines compete for what.
import ./demand { Demand }
import ./stock { Item }
import ./supply { item_of }

// A pool, except that all of a part's lots count as one, since there may be a great many.
type Bucket = stock(Item) | shelf(Text)

// `capacities` has the most that each line could place from each of its buckets. `totals` has the
// pieces in each bucket, less the least that loading each of its lots would waste.
pub type Outline { capacities: List<List<(Bucket, Int)>>, totals: Map<Bucket, Int> }

pub fn Outline.new(demands: [Demand]) -> Outline {
  var capacities = List<List<(Bucket, Int)>>(), totals = Map<Bucket, Int>()
  var counted = Map<Size, Int>()
  for demand in demands {
    var of_line = List<(Bucket, Int)>(), by_part = Map<Text, Int>()
    for source in demand.sources {
      of_line.push((:stock(item_of(source)), source.capacity()))
      totals[:stock(item_of(source))] = source.offer.stock
    }

    for it in demand.lots {
      usable = it.free - demand.lot_waste
      by_part.get_or_insert(it.number, 0) += usable

      // A lot counts once, as much as it could give to the line that wastes the least.
      more = usable - (counted.get(it.lot) else 0)
      if more <= 0 { continue }
      totals.get_or_insert(:shelf(it.number), 0) += more
      counted[it.lot] = usable
    }

    for number, usable in by_part { of_line.push((:shelf(number), usable)) }
    capacities.push(of_line)
  }

  Outline { capacities, totals }
}

// A short line, then the covered lines that may use any bucket that it may, and so on from those.
pub fn Outline.competitors(self, demands: [Demand], short: Size) -> List<Size> {
  var group: List<Size> = [short], buckets = Set<Bucket>(), done = 0
  while done < group.size {
    for at in group[done..] {
      for (it, _) in @capacities[at] { buckets.add(it) }
    }

    done = group.size
    for at, it in demands {
      if it.share.is_empty() or group[..done].has(at) { continue }
      if @capacities[at].any(((bucket, _)) => buckets.has(bucket)) { group.push(at) }
    }
  }

  group
}

// Whether the lines at these positions must take more from some buckets than those hold. That would
// rule them out whichever buckets they were. It tries all of theirs, and then the first line's.
pub fn Outline.rules_out(self, demands: [Demand], group: [Size]) -> Bool {
  [@buckets_of(group), @buckets_of(group[..1])].any(buckets => {
    needed = group.sum(at => least_taken(demands[at], @capacities[at], buckets))
    needed > buckets.map(it => @totals[it]).sum()
  })
}

fn Outline.buckets_of(self, lines: [Size]) -> Set<Bucket> {
  Set.of(lines.flat_map(at => @capacities[at].map(it => it.0)))
}

// How many pieces a line must take from these buckets, even if it had all the others to itself.
fn least_taken(demand: Demand, capacities: [(Bucket, Int)], buckets: Set<Bucket>) -> Int {
  elsewhere = capacities.sum(((it, capacity)) => if buckets.has(it) { 0 } else { capacity })
  if demand.need <= elsewhere { return 0 }

  // It loads the machine at least once. If that may be a lot, the totals have allowed for it.
  may_be_lot = capacities.any(((it, _)) => it is :shelf(_) and buckets.has(it))
  demand.need - elsewhere + if may_be_lot { 0 } else { demand.sources[0].waste }
}
