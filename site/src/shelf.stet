// The reels and strips that the buyer already has.
import json { Json }
import ./board { PartNumber }
import ./offer { Quantity }

pub const max_lots = 1000

// One reel or strip.
pub data Lot { number: PartNumber, pieces: Quantity }

pub data Shelf { lots: List<Lot> = [] } where lots.size <= max_lots
pub Shelf is Json

// Returns false if the shelf is full.
pub fn Shelf.add(edit self, lot: Lot) -> Bool {
  claim result == ((old @lots).size < 1000)
  claim @lots == if result { old @lots + [lot] } else { old @lots }

  if @lots.size >= max_lots { return false }
  @lots = @lots + [lot]
  true
}

// Returns false if the lot at that position is no longer the one that was `seen`.
pub fn Shelf.recount(edit self, at: Size, seen: Lot, pieces: Quantity) -> Bool {
  claim result == ((old @lots).get(at) == seen)
  claim @lots.size == (old @lots).size
  claim every other, was in old @lots {
    @lots[other] == if result and other == at { Lot { ..seen, pieces } } else { was }
  }

  if @lots.get(at) != seen { return false }
  @lots[at].pieces = pieces
  true
}

// Does nothing if the lot at that position is no longer the one that was `seen`.
pub fn Shelf.remove(edit self, at: Size, seen: Lot) {
  claim if (old @lots).get(at) == seen {
    @lots == (old @lots)[..at] + (old @lots)[at + 1..]
  } else {
    @lots == old @lots
  }

  if @lots.get(at) == seen { @lots = @lots[..at] + @lots[at + 1..] }
}
