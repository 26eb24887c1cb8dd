// What's on each reel or strip of a purchase once the build is over, for drawing it.
import ./purchase { Purchase }

// `count` packages that all end up alike. The other fields are the pieces on each of them.
pub data Batch { count: Int, placed: Int = 0, wasted: Int = 0, surplus: Int = 0 }

pub fn Batch.pieces(self) -> Int { @placed + @wasted + @surplus }

// Reels come in up to three batches: those that are emptied, one that's part used, and sealed ones.
pub fn batches(bought: Purchase) -> List<Batch> {
  claim result.sum(it => it.count * it.surplus)
    == bought.quantity - bought.placed - bought.loadings * bought.source.waste
  claim every it in result { it.count >= 1 and it.surplus >= 0 }

  wasted = bought.source.waste
  if bought.source.packaging == :tape {
    return [Batch { count: 1, placed: bought.placed, wasted, surplus: bought.surplus() }]
  }

  usable = bought.source.usable_per_reel()
  rest = bought.placed % usable
  prove bought.loadings == bought.placed / usable + min(rest, 1)
  prove bought.quantity == bought.packages() * bought.source.offer.multiple
  emptied = Batch { count: bought.placed / usable, placed: usable, wasted }
  part_used = Batch { count: min(rest, 1), placed: rest, wasted, surplus: usable - rest }
  sealed = Batch {
    count: bought.packages() - bought.loadings,
    surplus: bought.source.offer.multiple,
  }

  [emptied, part_used, sealed].filter(batch => batch.count > 0)
}

pub table Fate | label: Str {
  placed       | "On the boards"
  wasted       | "Loading waste"
  surplus      | "Surplus"
}

// A stretch of a package. `start` and `length` are fractions of the whole.
pub data Stretch { key fate: Fate, start: F64, length: F64 }

// They come in the order that the machine meets them.
pub fn Batch.stretches(self) -> List<Stretch> {
  var found = List<Stretch>(), start = 0.0
  for (fate, pieces) in [(Fate.wasted, @wasted), (Fate.placed, @placed), (Fate.surplus, @surplus)] {
    length = F64(pieces) / F64(@pieces())
    if pieces > 0 { found.push(Stretch { fate, start, length }) }
    start += length
  }

  found
}
