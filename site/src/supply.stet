// Where a line may buy: its own part and its approved substitutes, with the stock that's left.
import ./board { Line, Part }
import ./offer { Offer, Packaging }
import ./source { Source }

// A part number in one packaging, which is what a supplier keeps stock of.
pub type Item = (Text, Packaging)

// The pieces of each item that earlier lines of the order have taken.
pub type Taken = Map<Item, Size>

pub fn item_of(source: Source) -> Item { (source.part_number, source.packaging) }
pub fn gone(item: Item, taken: Taken) -> Size { taken.get(item) else 0 }

// Whether a source has a part's own terms, and only the stock that's left once some is sold.
spec fn is_offered(source: Source, part: Part, sold: Int) -> Bool {
  stated = part.offer_in(source.packaging) else return false
  source.part_number == part.number
    and source.offer.breaks == stated.breaks
    and source.offer.multiple == stated.multiple
    and source.offer.stock == max(0, stated.stock - sold)
}

pub spec fn is_allowed(source: Source, line: Line, sold: Int) -> Bool {
  is_approved = any substitute in line.substitutes {
    substitute.is_approved and is_offered(source, substitute.part, sold)
  }

  source.waste == line.waste and (is_offered(source, line.part, sold) or is_approved)
}

// The reels come first, since they're loaded first and tape makes up the rest.
pub fn sources(line: Line, taken: Taken) -> List<Source> {
  claim every source in result { is_allowed(source, line, gone(item_of(source), taken)) }

  var found = List<Source>()
  for packaging in Packaging.all {
    if source_for(line, line.part, packaging, taken) is some(own) { found.push(own) }
    for substitute in line.substitutes {
      if not substitute.is_approved { continue }
      if source_for(line, substitute.part, packaging, taken) is some(other) { found.push(other) }
    }
  }

  found
}

fn source_for(line: Line, part: Part, packaging: Packaging, taken: Taken) -> Source? {
  stated = try part.offer_in(packaging)
  sold = gone((part.number, packaging), taken)
  Source {
    part_number: part.number,
    is_substitute: part.number != line.part.number,
    packaging,
    offer: Offer { ..stated, stock: max(0, stated.stock - sold) },
    waste: line.waste,
  }
}
