// Where a line may buy: its own part and its approved substitutes, with the stock that's left for
// it.
import ./board { Line, Part }
import ./offer { Offer, Packaging }
import ./reserving { Reserved }
import ./source { Source }
import ./stock { Item, Stock }

pub fn item_of(source: Source) -> Item { (source.part_number, source.packaging) }

// Whether a source has a part's own terms, and only the stock that's left.
spec fn is_offered(source: Source, part: Part, left: Int) -> Bool {
  stated = part.offer_in(source.packaging) else return false
  source.part_number == part.number
    and source.offer.breaks == stated.breaks
    and source.offer.multiple == stated.multiple
    and source.offer.stock == left
}

pub spec fn is_allowed(source: Source, line: Line, left: Int) -> Bool {
  is_approved = any substitute in line.substitutes {
    substitute.is_approved and is_offered(source, substitute.part, left)
  }

  source.waste == line.waste
    and if source.is_substitute { is_approved } else { is_offered(source, line.part, left) }
}

spec fn has_offer(found: [Source], part: Part, packaging: Packaging) -> Bool {
  part.offer_in(packaging) is none
    or any source in found { item_of(source) == (part.number, packaging) }
}

// Whether nothing that the line may buy in this packaging has been left out.
pub spec fn has_every_offer(found: [Source], line: Line, packaging: Packaging) -> Bool {
  has_offer(found, line.part, packaging) and every substitute in line.substitutes {
    if substitute.is_approved { has_offer(found, substitute.part, packaging) }
  }
}

// The reels come first, since they're loaded first and tape makes up the rest.
pub fn sources(line: Line, unsold: Stock, reserved: Reserved = Reserved()) -> List<Source> {
  claim every source in result {
    is_allowed(source, line, reserved.free_of(unsold, item_of(source)))
  }

  claim result.all_distinct(item_of)
  claim every packaging: Packaging { has_every_offer(result, line, packaging) }

  sources_in(:reel, line, unsold, reserved) + sources_in(:tape, line, unsold, reserved)
}

fn sources_in(packaging: Packaging, line: Line, unsold: Stock, reserved: Reserved) -> List<Source> {
  claim every source in result {
    source.packaging == packaging
      and is_allowed(source, line, reserved.free_of(unsold, item_of(source)))
  }

  claim result.all_distinct(item_of)
  claim has_every_offer(result, line, packaging)

  var found = List<Source>()
  if source_for(line, line.part, packaging, unsold, reserved) is some(own) { found.push(own) }
  for at, substitute in line.substitutes {
    // Nothing that's approved has been passed over so far.
    invariant has_offer(found, line.part, packaging)
    invariant every it in line.substitutes[..at] {
      if it.is_approved { has_offer(found, it.part, packaging) }
    }

    // A line names no part twice, so the substitutes that are still to come are all new.
    invariant found.all_distinct(item_of)
    invariant every source in found {
      every later in line.substitutes[at..] { source.part_number != later.part.number }
    }

    if not substitute.is_approved { continue }
    if source_for(line, substitute.part, packaging, unsold, reserved) is some(other) {
      found.push(other)
    }
  }

  found
}

fn source_for(
  line: Line,
  part: Part,
  packaging: Packaging,
  unsold: Stock,
  reserved: Reserved,
) -> Source? {
  stated = try part.offer_in(packaging)
  Source {
    part_number: part.number,
    is_substitute: part.number != line.part.number,
    packaging,
    offer: Offer { ..stated, stock: reserved.free_of(unsold, (part.number, packaging)) },
    waste: line.waste,
  }
}
