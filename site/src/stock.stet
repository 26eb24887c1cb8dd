// What the supplier has of each part. Every line that names a part draws on the same stock, though
// each of them states its own figure for it.
import ./board { Line, Part }
import ./offer { Packaging, Pieces }

// A part number in one packaging, which is what a supplier keeps stock of.
pub type Item = (Text, Packaging)

pub type Stock { pieces: Map<Item, Pieces> = Map() }

pub fn Stock.left(self, item: Item) -> Pieces { @pieces.get(item) else 0 }

// Where lines disagree, the lowest figure holds, since no other is safe whichever line is right.
// An unapproved substitute's figure counts too, as it's about the same shelf.
pub fn Stock.stated_on(lines: [Line]) -> Stock {
  var shelf = Stock {}
  for line in lines {
    for figure in figures(line) { shelf.limit_to(figure) }
  }

  shelf
}

fn Stock.limit_to(edit self, figure: Figure) {
  @pieces[figure.item] = min(figure.pieces, @pieces.get(figure.item) else figure.pieces)
}

pub fn Stock.remove(edit self, item: Item, count: Pieces) {
  require count <= @left(item)
  claim every other: Item {
    @left(other) == old @left(other) - (if other == item { Int(count) } else { 0 })
  }

  @pieces[item] = @left(item) - count
}

// A figure of one line's that isn't used, because the line at `reference` states only `lowest`.
pub data Overruled { item: Item, stated: Pieces, lowest: Pieces, reference: Text }

// Has a list for each line.
pub fn overruled(lines: [Line]) -> List<List<Overruled>> {
  (opening, stated) = (Stock.stated_on(lines), lines.map(figures))
  stated.map(of_line => of_line.filter_map(figure => {
    lowest = Figure { item: figure.item, pieces: opening.left(figure.item) }
    if figure == lowest { return none }
    at = stated.find_where(it => it.has(lowest)) else panic("some line states the lowest figure")
    Overruled { item: figure.item, stated: figure.pieces, lowest: lowest.pieces, reference: lines[at].reference }
  }))
}

type Figure { item: Item, pieces: Pieces }

fn figures(line: Line) -> List<Figure> {
  var found = List<Figure>()
  add_figures(edit found, line.part)
  for substitute in line.substitutes { add_figures(edit found, substitute.part) }

  found
}

fn add_figures(edit found: List<Figure>, part: Part) {
  for packaging in Packaging.all {
    terms = part.offer_in(packaging) else continue
    found.push(Figure { item: (part.number, packaging), pieces: terms.stock })
  }
}
