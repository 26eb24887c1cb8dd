// Which of the shelf's lots a line loads, and what becomes of their pieces.
import ./board { Line, PartNumber }
import ./offer { Pieces, Quantity }
import ./reserving { Reserved }
import ./shelf { Lot }

// A lot partway through a build, when it may have been emptied.
pub data Remnant { number: PartNumber, pieces: Pieces }

pub fn remnants_of(lots: [Lot]) -> List<Remnant> {
  lots.map(it => Remnant { number: it.number, pieces: it.pieces })
}

// A lot that a line may load. `lot` is its position, and `rank` is its part's on the line. `free`
// is how many of its pieces aren't reserved.
pub data Loadable { lot: Size, number: PartNumber, rank: Size, pieces: Pieces, free: Pieces }
  where free <= pieces

// One loading of a lot, which `had` this many pieces then.
pub data Pick { lot: Size, number: PartNumber, had: Pieces, placed: Quantity, wasted: Pieces }
  where placed + wasted <= had

pub fn Pick.taken(self) -> Pieces { @placed + @wasted }
pub fn Pick.left(self) -> Pieces { @had - @placed - @wasted }

pub spec fn may_use(line: Line, number: Text) -> Bool {
  line.part.number == number
    or any it in line.substitutes { it.is_approved and it.part.number == number }
}

// The line's own part comes first, and then its approved substitutes as they're listed.
fn rank_on(line: Line, number: Str) -> Size? {
  claim (result is not none) == may_use(line, number)

  if line.part.number == number { return 0 }
  1 + try line.substitutes.find_where(it => it.is_approved and it.part.number == number)
}

pub spec fn is_loadable(it: Loadable, line: Line, lots: [Remnant]) -> Bool {
  lots.get(it.lot) == Remnant { number: it.number, pieces: it.pieces } and may_use(line, it.number)
}

pub spec fn could_place(line: Line, number: Text, pieces: Int) -> Int {
  if may_use(line, number) { max(0, pieces - line.waste) } else { 0 }
}

// The most that a line could put on boards if it had these lots to itself.
pub spec fn all_it_could_place(line: Line, lots: [Remnant]) -> Int {
  lots.sum(it => could_place(line, it.number, it.pieces))
}

// A lot is passed over if loading it would waste all that's free.
pub fn loadable(line: Line, lots: [Remnant], reserved: Reserved = Reserved()) -> List<Loadable> {
  claim every it in result { is_loadable(it, line, lots) and it.free > line.waste }
  claim result.all_distinct(it => it.lot)
  claim if reserved.has_no_lots() {
    room_in(result, line.waste) == all_it_could_place(line, lots)
  }

  var found = List<Loadable>()
  for lot, it in lots {
    invariant if reserved.has_no_lots() {
      room_in(found, line.waste) == all_it_could_place(line, lots[..lot])
    }

    invariant found.all_distinct(it => it.lot) and every earlier in found { earlier.lot < lot }

    rank = rank_on(line, it.number) else continue
    free = it.pieces - reserved.lot(lot)
    if free > line.waste {
      found.push(Loadable { lot, number: it.number, rank, pieces: it.pieces, free })
    }
  }

  found
}

pub spec fn room_in(lots: [Loadable], waste: Pieces) -> Int { lots.sum(it => it.free - waste) }

// The most pieces that these lots could put on boards.
pub fn capacity(lots: [Loadable], waste: Pieces) -> Int {
  claim result == room_in(lots, waste)

  lots.sum(it => it.free - waste)
}

pub spec fn placed_by(picks: [Pick]) -> Int { picks.sum(it => Int(it.placed)) }
pub fn count_placed(picks: [Pick]) -> Int { picks.sum(it => Int(it.placed)) }

spec fn is_from(picked: Pick, lot: Loadable) -> Bool {
  (picked.lot, picked.number, picked.had) == (lot.lot, lot.number, lot.pieces)
}

// Among one part's lots, it loads the smallest that would finish the line, or else the largest, and
// repeats. Of two that are alike, it takes the one that's first on the shelf.
pub fn pick(lots: [Loadable], need: Size, waste: Pieces) -> List<Pick> {
  require lots.all(it => it.free > waste)
  claim placed_by(result) == min(need, room_in(lots, waste))
  claim every picked in result {
    picked.wasted == waste and any it in lots { is_from(picked, it) }
  }

  claim if lots.all_distinct(it => it.lot) { result.all_distinct(it => it.lot) }

  if need == 0 { return [] }
  in_order = lots.sorted_by(it => (it.rank, -it.free))
  prove room_in(in_order, waste) == room_in(lots, waste)
  prove if lots.all_distinct(it => it.lot) { in_order.all_distinct(it => it.lot) }
  var picks = List<Pick>(), missing = Int(need)
  for at, largest in in_order {
    invariant placed_by(picks) + missing == need and missing > 0
    invariant placed_by(picks) == room_in(in_order[..at], waste)
    invariant picks.size == at
      and every turn, picked in picks { picked.wasted == waste and is_from(picked, in_order[turn]) }

    if largest.free - waste < missing {
      picks.push(largest.load(largest.free - waste, waste))
      missing -= largest.free - waste
      continue
    }

    // "Smallest" goes by the whole lot, so that reserving what a line wouldn't have taken
    // doesn't change its choice.
    smallest = in_order[at..]
        .filter(it => it.rank == largest.rank and it.free - waste >= missing)
        .min_by(it => (it.pieces, it.lot))
      else panic("the largest would finish it")
    prove room_in(in_order[at + 1..], waste) >= 0
    prove in_order[at..].has(smallest)
    prove if lots.all_distinct(it => it.lot) {
      every picked in picks { picked.lot != smallest.lot }
    }

    picks.push(smallest.load(missing, waste))
    return picks
  }

  picks
}

fn Loadable.load(self, placed: Quantity, wasted: Pieces) -> Pick {
  Pick { lot: @lot, number: @number, had: @pieces, placed, wasted }
}

pub fn by_part(picks: [Pick]) -> List<List<Pick>> {
  var found = Map<Text, List<Pick>>()
  for it in picks { found.get_or_insert(it.number, []).push(it) }
  found.values()
}

// How many pieces these picks take out of the lot at a position.
pub spec fn taken_from(lot: Int, picks: [Pick]) -> Int {
  picks.sum(it => if it.lot == lot { it.placed + it.wasted } else { 0 })
}

pub fn take_picks(edit lots: List<Remnant>, picks: [Pick]) {
  claim lots.size == (old lots).size
  claim every at, was in old lots {
    lots[at].number == was.number and lots[at].pieces == was.pieces - taken_from(at, picks)
  }

  for it in picks { lots[it.lot].pieces -= it.taken() }
}
