import random
import ./quoting/stages
import ./random_boards { crowded_board, random_lots }
import ./slow_model { lowest_stock }

test "a line has room for just what the other lines don't take or buy" (seed: u64) {
  var rng = random.new(seed)
  whole = stages.quote_build(crowded_board(edit rng), 1, random_lots(edit rng, 4, 4))
  var room = Room(whole)
  for position in 0..whole.lines.size {
    // A comparison goes straight to its line, so some are passed over.
    if rng.below(3) == 0 { continue }
    room.move_to(position)
    others = whole.lines[..position] + whole.lines[position + 1..]
    (bought, picked) = (others.flat_map(it => it.purchases), others.flat_map(it => it.picks))
    for item, pieces in lowest_stock(whole.listed()) {
      sold = bought.filter(it => it.source.part_number == item.0).sum(it => Int(it.quantity))
      expect room.reserved.free_of(room.left.unsold, item) == pieces - sold
    }

    for at, lot in whole.lots {
      taken = picked.filter(it => it.lot == at).sum(it => it.placed + it.wasted)
      expect room.left.lots[at].pieces - room.reserved.lot(at) == lot.pieces - taken
    }
  }
}
