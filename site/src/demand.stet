// A line as it's seen when the stock and the shelf are shared out: what it needs, what it may use,
// and what it has now.
import ./offer { Pieces }
import ./picking { Loadable }
import ./reserving { Pool, Share }
import ./source { Source }
import ./supply { item_of }

// `sources` have the whole stock and `lots` are whole too, as they are before any line's turn.
// Loading one of those loses `lot_waste`. A short line's `share` is empty.
pub data Demand {
  need: Size,
  sources: List<Source>,
  share: Share,
  lots: List<Loadable> = [],
  lot_waste: Pieces = 0,
}

pub fn Demand.has_enough_alone(self) -> Bool {
  @need <= @sources.sum(source => source.capacity()) + picking.capacity(@lots, @lot_waste)
}

// The pools that a line may use, and the pieces in each.
pub fn Demand.pools(self) -> List<(Pool, Pieces)> {
  @sources.map(it => (Pool.stock(item_of(it)), it.offer.stock))
    + @lots.map(it => (Pool.lot(it.lot), it.free))
}
