// Which of the shelf's lots a line loads, and what becomes of their pieces.
import ./board { Line, PartNumber }
import ./offer { Pieces, Quantity }
import ./shelf { Lot }

// A lot partway through a build, when it may have been emptied.
pub data Remnant { number: PartNumber, pieces: Pieces }

pub fn remnants_of(lots: [Lot]) -> List<Remnant> {
  lots.map(it => Remnant { number: it.number, pieces: it.pieces })
}

// How many pieces a line has to leave for later lines, by each lot's position on the shelf.
pub type Held = Map<Size, Size>

// A lot that a line may load. `lot` is its position, and `rank` is its part's on the line. `free`
// is how many of its pieces aren't held.
pub data Loadable { lot: Size, number: PartNumber, rank: Size, pieces: Pieces, free: Pieces }
  where free <= pieces

// One loading of a lot, which `had` this many pieces then.
pub data Pick { lot: Size, number: PartNumber, had: Pieces, placed: Quantity, wasted: Pieces }
  where placed + wasted <= had

pub fn Pick.taken(self) -> Pieces { @placed + @wasted }
pub fn Pick.left(self) -> Pieces { @had - @placed - @wasted }

pub spec fn may_use(line: Line, number: Text) -> Bool {
  line.part.number == number
    or any it in line.substitutes { it.is_approved and it.part.number == number }
}

// The line's own part comes first, and then its approved substitutes as they're listed.
fn rank_on(line: Line, number: Str) -> Size? {
  claim (result is not none) == may_use(line, number)

  if line.part.number == number { return 0 }
  1 + try line.substitutes.find_where(it => it.is_approved and it.part.number == number)
}

pub spec fn is_loadable(it: Loadable, line: Line, lots: [Remnant]) -> Bool {
  lots.get(it.lot) == Remnant { number: it.number, pieces: it.pieces } and may_use(line, it.number)
}

// The most that a line could put on boards if it had these lots to itself.
pub spec fn all_it_could_place(line: Line, lots: [Remnant]) -> Int {
  lots.sum(it => if may_use(line, it.number) { max(0, it.pieces - line.waste) } else { 0 })
}

// A lot is passed over if loading it would waste all that's free.
pub fn loadable(line: Line, lots: [Remnant], held: Held) -> List<Loadable> {
  claim every it in result { is_loadable(it, line, lots) and it.free > line.waste }
  claim result.all_distinct(it => it.lot)
  claim if held.is_empty() {
    capacity(result, line.waste) == all_it_could_place(line, lots)
  }

  var found = List<Loadable>()
  for lot, it in lots {
    rank = rank_on(line, it.number) else continue
    free = it.pieces - (held.get(lot) else 0)
    if free > line.waste {
      found.push(Loadable { lot, number: it.number, rank, pieces: it.pieces, free })
    }
  }

  found
}

// The most pieces that these lots could put on boards.
pub fn capacity(lots: [Loadable], waste: Pieces) -> Int { lots.sum(it => it.free - waste) }

pub fn placed_by(picks: [Pick]) -> Int { picks.sum(it => Int(it.placed)) }

spec fn is_from(picked: Pick, lot: Loadable) -> Bool {
  (picked.lot, picked.number, picked.had) == (lot.lot, lot.number, lot.pieces)
}

// Among one part's lots, it loads the smallest that would finish the line, or else the largest, and
// repeats. Of two that are alike, it takes the one that's first on the shelf.
pub fn pick(lots: [Loadable], need: Size, waste: Pieces) -> List<Pick> {
  require lots.all(it => it.free > waste)
  claim placed_by(result) == min(need, capacity(lots, waste))
  claim every picked in result {
    picked.wasted == waste and any it in lots { is_from(picked, it) }
  }

  claim if lots.all_distinct(it => it.lot) { result.all_distinct(it => it.lot) }

  in_order = lots.sorted_by(it => (it.rank, -it.free))
  var picks = List<Pick>(), missing = Int(need)
  for at, largest in in_order {
    if missing == 0 { break }

    // "Smallest" goes by the whole lot, so that holding back what a line wouldn't have taken
    // doesn't change its choice.
    chosen = if largest.free - waste < missing {
      largest
    } else {
      in_order[at..]
          .filter(it => it.rank == largest.rank and it.free - waste >= missing)
          .min_by(it => (it.pieces, it.lot))
        else panic("the largest would finish it")
    }

    placed = min(missing, chosen.free - waste)
    picks.push(Pick {
      lot: chosen.lot,
      number: chosen.number,
      had: chosen.pieces,
      placed,
      wasted: waste,
    })

    missing -= placed
  }

  picks
}

pub fn by_part(picks: [Pick]) -> List<List<Pick>> {
  var found = Map<Text, List<Pick>>()
  for it in picks { found.get_or_insert(it.number, []).push(it) }
  found.values()
}

// How many pieces these picks take out of the lot at a position.
pub spec fn taken_from(lot: Int, picks: [Pick]) -> Int {
  picks.sum(it => if it.lot == lot { it.placed + it.wasted } else { 0 })
}

pub fn take_picks(edit lots: List<Remnant>, picks: [Pick]) {
  claim lots.size == (old lots).size
  claim every at, was in old lots {
    lots[at].number == was.number and lots[at].pieces == was.pieces - taken_from(at, picks)
  }

  for it in picks { lots[it.lot].pieces -= it.taken() }
}
