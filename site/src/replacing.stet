// When one board, or one shelf, may take another's place.
import ./board { Board, Line }
import ./sample

// Ids don't count, since nobody sees them and a parts list numbers its lines afresh.
pub fn are_alike(one: Board, other: Board) -> Bool {
  claim result
    == (one.name == other.name
      and one.lines.size == other.lines.size
      and every at, line in one.lines {
        other.lines[at] == Line { ..line, id: other.lines[at].id }
      })

  one.name == other.name and without_ids(one.lines) == without_ids(other.lines)
}

fn without_ids(lines: [Line]) -> List<Line> { lines.map(it => Line { ..it, id: 0 }) }

pub fn holds_work(shown: Board) -> Bool {
  not shown.lines.is_empty() and not are_alike(shown, sample.firefly_badge())
}

// Returns false, and changes nothing, if what's saved is no longer what was `seen`.
pub fn swap<T: Equal + Copy + Owned>(edit saved: T, seen: T, other: T) -> Bool {
  claim result == (old saved == seen)
  claim saved == if result { other } else { old saved }

  if saved != seen { return false }
  saved = copy other
  true
}
