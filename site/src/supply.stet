// Where a line may buy: its own part and its approved substitutes, with the stock that's left.
import ./board { Line, Part }
import ./offer { Offer, Packaging }
import ./source { Source }

// The pieces of each part and packaging that earlier lines of the order have taken.
pub type Taken = Map<(Text, Packaging), Size>

// Whether a source has a part's own terms, and no more stock than other lines have left of it.
pub spec fn is_offered(source: Source, part: Part, taken: Taken) -> Bool {
  stated = part.offer_in(source.packaging) else return false
  gone = taken.get((part.number, source.packaging)) else 0
  source.part_number == part.number
    and source.offer.breaks == stated.breaks
    and source.offer.multiple == stated.multiple
    and source.offer.stock == max(0, stated.stock - gone)
}

pub spec fn is_allowed(source: Source, line: Line, taken: Taken) -> Bool {
  source.waste == line.waste
    and (is_offered(source, line.part, taken) or any substitute in line.substitutes {
      substitute.is_approved and is_offered(source, substitute.part, taken)
    })
}

// The reels come first, since they're loaded first and tape makes up the rest.
pub fn sources(line: Line, taken: Taken) -> List<Source> {
  claim every source in result { is_allowed(source, line, taken) }

  var found = List<Source>()
  for packaging in Packaging.all {
    invariant every source in found { is_allowed(source, line, taken) }

    if source_for(line, line.part, packaging, taken) is some(own) { found.push(own) }
    for substitute in line.substitutes {
      invariant every source in found { is_allowed(source, line, taken) }

      if not substitute.is_approved { continue }
      if source_for(line, substitute.part, packaging, taken) is some(other) { found.push(other) }
    }
  }

  found
}

fn source_for(line: Line, part: Part, packaging: Packaging, taken: Taken) -> Source? {
  stated = try part.offer_in(packaging)
  gone = taken.get((part.number, packaging)) else 0
  Source {
    part_number: part.number,
    is_substitute: part.number != line.part.number,
    packaging,
    offer: Offer { ..stated, stock: max(0, stated.stock - gone) },
    waste: line.waste,
  }
}
