// One row of the order: a quantity from one source, and what becomes of those pieces.
import ./money { UnitPrice, Usd }
import ./offer { Pieces, Quantity }
import ./source { Source }

// Only this file can make a Purchase, so every one on the page keeps these claims.
pub type Purchase {
  pub readonly source: Source,
  pub readonly quantity: Quantity,
  pub readonly placed: Quantity,
  pub readonly loadings: Pieces,
}
  // It's within the stock, meets the minimum order, and is a whole number of multiples.
  claim @source.offer.breaks[0].from <= @quantity <= @source.offer.stock
  claim @quantity % @source.offer.multiple == 0
  // It has enough for the pieces that it places, and for the waste of each loading.
  claim @loadings >= 1 and @placed + @loadings * @source.waste <= @quantity
  // No loading goes uncounted, since the reels that are counted hold all of those pieces.
  claim if @source.packaging == :reel {
    @placed + @loadings * @source.waste <= @loadings * @source.offer.multiple
  }
  // None is counted that isn't needed. A strip is loaded once, and one reel fewer wouldn't do.
  claim match @source.packaging {
    :tape => @loadings == 1
    :reel => (@loadings - 1) * (@source.offer.multiple - @source.waste) < @placed
  }
  // No other quantity that's enough would cost less, whether it's larger or smaller.
  claim every other: Quantity {
    if other >= @placed + @loadings * @source.waste and @source.offer.sells(other) {
      @source.offer.cost(@quantity) <= @source.offer.cost(other)
    }
  }
  // The buyer never overpays, and never gets extra pieces unless that saves money. This holds
  // whatever `loadings` says, since it judges the other quantity by its own packages.
  claim every other: Quantity {
    if @source.yields(other) >= @placed and @source.offer.sells(other) {
      @source.offer.is_preferred(@quantity, other)
    }
  }

// The cheapest order from one source that puts `placed` pieces on boards.
pub fn Purchase.new(source: Source, placed: Quantity) -> Purchase {
  require placed <= source.capacity()
  claim result.source == source and result.placed == placed

  quantity = source.offer.cheapest(source.consumed(placed)) else panic("it's within the capacity")
  Purchase { source, quantity, placed, loadings: source.loadings(placed) }
}

pub fn Purchase.wasted(self) -> Pieces { @loadings * @source.waste }
pub fn Purchase.surplus(self) -> Pieces { @quantity - @placed - @wasted() }

pub fn Purchase.unit_price(self) -> UnitPrice {
  // A row pays the price of the last break that it reaches.
  claim any step in @source.offer.breaks {
    @source.offer.is_last_reached(step, @quantity) and result == step.price
  }

  @source.offer.unit_price(@quantity)
}

pub fn Purchase.amount(self) -> Usd {
  claim money.is_to_the_cent(result, @quantity * @unit_price().units)

  // So the cost by which quantities are compared is the one that's charged.
  claim money.is_to_the_cent(result, @source.offer.cost(@quantity))

  money.extend(@unit_price(), @quantity)
}

// How many reels or strips arrive.
pub fn Purchase.packages(self) -> Pieces {
  if @source.packaging == :reel { @quantity / @source.offer.multiple } else { 1 }
}

// Where money ends up: on the boards, on the factory's floor, or on a shelf.
pub data Spend { placed: Usd = 0, wasted: Usd = 0, surplus: Usd = 0 }

pub fn Spend.total(self) -> Usd { @placed + @wasted + @surplus }

pub spec fn cents(spend: Spend) -> Int {
  spend.placed.units + spend.wasted.units + spend.surplus.units
}

pub fn sum_of(spends: [Spend]) -> Spend {
  claim cents(result) == spends.sum(cents)

  Spend {
    placed: spends.sum(spend => spend.placed),
    wasted: spends.sum(spend => spend.wasted),
    surplus: spends.sum(spend => spend.surplus),
  }
}

// Each piece is valued at the price that was paid for it. The parts are differences of rounded
// amounts, so that they add up to the cent.
pub fn Purchase.spend(self) -> Spend {
  claim result.total() == @amount()
  claim result.placed >= 0 and result.wasted >= 0 and result.surplus >= 0

  // The surplus is what's neither placed nor lost in loading.
  spec left_over = @quantity - @placed - @loadings * @source.waste
  claim money.is_to_the_cent(result.surplus, left_over * @unit_price().units)
  claim money.is_to_the_cent(
    result.wasted + result.surplus,
    (@quantity - @placed) * @unit_price().units,
  )

  surplus = money.extend(@unit_price(), @surplus())
  unplaced = money.extend(@unit_price(), @quantity - @placed)
  Spend { placed: @amount() - unplaced, wasted: unplaced - surplus, surplus }
}

// A purchase that costs less than the smallest one that would have done.
pub data Bargain { enough: Quantity, would_cost: Usd }

pub fn Purchase.bargain(self) -> Bargain? {
  enough = try @source.offer.smallest(@placed + @wasted())
  would_cost = money.extend(@source.offer.unit_price(enough), enough)
  if would_cost <= @amount() { return none }
  Bargain { enough, would_cost }
}
