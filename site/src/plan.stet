// Turns a suggestion of how to share a need among sources into purchases. The suggestion comes
// from a search that isn't proved, so nothing here trusts it. A bad one can only cost money.
import ./purchase { Purchase }
import ./source { Source }
import ./supply { item_of }

pub fn capacity(sources: [Source]) -> Int { sources.sum(source => source.capacity()) }

// `shares` suggests how many pieces each source should put on boards. A source is asked for more
// than that if those after it couldn't make up the rest.
pub fn settle(sources: [Source], need: Size, shares: [Int]) -> List<Purchase> {
  require need <= capacity(sources) and shares.size == sources.size
  claim result.sum(bought => Int(bought.placed)) == need
  claim every bought in result { sources.has(bought.source) }
  claim if sources.all_distinct(item_of) { result.all_distinct(bought => item_of(bought.source)) }

  var purchases = List<Purchase>(), left = Int(need), later = capacity(sources)
  for at, source in sources {
    invariant later == sources[at..].sum(it => it.capacity()) and 0 <= left <= later
    invariant purchases.sum(bought => Int(bought.placed)) + left == need
    invariant every bought in purchases { sources[..at].has(bought.source) }

    later -= source.capacity()
    placed = min(max(shares[at], left - later), min(left, source.capacity()))
    if placed <= 0 { continue }
    purchases.push(Purchase(source, placed))
    left -= placed
  }

  purchases
}
