// What the supplier has of each part. Every line that names a part draws on the same stock, though
// each of them states its own figure for it.
import ./board { Line, Part }
import ./offer { Packaging, Pieces }

// A part number in one packaging, which is what a supplier keeps stock of.
pub type Item = (Text, Packaging)

pub type Stock { pieces: Map<Item, Pieces> }

pub fn Stock.left(self, item: Item) -> Pieces { @pieces.get(item) else 0 }

spec fn is_stock_of(part: Part, item: Item, pieces: Int) -> Bool {
  part.number == item.0 and part.offer_in(item.1) is some(terms) and terms.stock == pieces
}

// Whether a line gives this figure for an item's stock, on its own part or on any substitute.
pub spec fn states(line: Line, item: Item, pieces: Int) -> Bool {
  is_stock_of(line.part, item, pieces)
    or any substitute in line.substitutes { is_stock_of(substitute.part, item, pieces) }
}

// Where lines disagree, the lowest figure holds, since no other is safe whichever line is right.
// An unapproved substitute's figure counts too, as it's about the same stock.
pub fn Stock.stated_on(lines: [Line]) -> Stock {
  // It's never more than any line states, and it's a figure that one of them does state.
  claim every line in lines {
    every item: Item {
      every pieces: Pieces {
        if states(line, item, pieces) {
          result.left(item) <= pieces
            and any other in lines { states(other, item, result.left(item)) }
        }
      }
    }
  }

  lowest_of(lines.flat_map(figures))
}

fn lowest_of(stated: [Figure]) -> Stock {
  claim every figure in stated {
    lowest = result.left(figure.item)
    lowest <= figure.pieces and stated.has(Figure { item: figure.item, pieces: lowest })
  }

  var pieces = Map<Item, Pieces>()
  for at, figure in stated {
    invariant every it in stated[..at] {
      pieces.get(it.item) is some(lowest) and lowest <= it.pieces
    }

    invariant every item, lowest in pieces { stated.has(Figure { item, pieces: lowest }) }

    pieces[figure.item] = min(figure.pieces, pieces.get(figure.item) else figure.pieces)
  }

  Stock { pieces }
}

pub fn Stock.remove(edit self, item: Item, count: Pieces) {
  require count <= @left(item)
  claim every other: Item {
    @left(other) == old @left(other) - (if other == item { Int(count) } else { 0 })
  }

  @pieces[item] = @left(item) - count
}

// A figure of one line's that isn't used, because the line at `reference` states only `lowest`.
pub data Overruled { item: Item, stated: Pieces, lowest: Pieces, reference: Text }

// Has a list for each line.
pub fn overruled(lines: [Line]) -> List<List<Overruled>> {
  (opening, stated) = (Stock.stated_on(lines), lines.map(figures))
  stated.map(of_line => of_line.filter_map(figure => {
    lowest = Figure { item: figure.item, pieces: opening.left(figure.item) }
    if figure == lowest { return none }
    at = stated.find_where(it => it.has(lowest)) else panic("some line states the lowest figure")
    Overruled {
      item: figure.item,
      stated: figure.pieces,
      lowest: lowest.pieces,
      reference: lines[at].reference,
    }
  }))
}

type Figure { item: Item, pieces: Pieces }

fn figures(line: Line) -> List<Figure> {
  claim every item: Item {
    every pieces: Pieces {
      result.has(Figure { item, pieces }) == states(line, item, pieces)
    }
  }

  part_figures(line.part) + line.substitutes.flat_map(it => part_figures(it.part))
}

fn part_figures(part: Part) -> List<Figure> {
  claim every item: Item {
    every pieces: Pieces {
      result.has(Figure { item, pieces }) == is_stock_of(part, item, pieces)
    }
  }

  var found = List<Figure>()
  for packaging in Packaging.all {
    terms = part.offer_in(packaging) else continue
    found.push(Figure { item: (part.number, packaging), pieces: terms.stock })
  }

  found
}
