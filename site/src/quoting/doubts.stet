// Marks which of a quote's shortages are unsettled, and changes nothing else about it.
import ../stock { Item }
import ./line_quote { is_same_but_for_doubt, ordered }
import ./quote { Quote }
import ./soundness { is_sound }

internal spec fn is_same_but_for_doubts(after: Quote, before: Quote) -> Bool {
  after.boards == before.boards
    and after.lots == before.lots
    and after.lines.size == before.lines.size
    and every at, it in before.lines { is_same_but_for_doubt(after.lines[at], it) }
}

// A shortage is unsettled unless covering its line has been ruled out.
internal fn with_doubts(take quoted: Quote, ruled_out: [Size]) -> Quote {
  claim is_same_but_for_doubts(result, quoted)
  claim if is_sound(quoted) { is_sound(result) }
  claim every at, it in result.lines {
    it.is_unsettled == (it.is_short() and not ruled_out.has(at))
  }

  spec before = quoted
  for at, edit it in quoted.lines { it.set_doubt(not ruled_out.has(at)) }
  proof stays_sound(quoted, before)
  quoted
}

// What was ruled out beside the lines that `earlier` covers is ruled out beside more of them too.
internal fn with_same_doubts(take quoted: Quote, earlier: Quote) -> Quote {
  claim is_same_but_for_doubts(result, quoted)
  claim if is_sound(quoted) { is_sound(result) }

  positions: List<Size> = List.filled_by(earlier.lines.size, at => at)
  with_doubts(quoted, positions.filter(at => not earlier.lines[at].is_unsettled))
}

proof fn stays_sound(after: Quote, before: Quote) {
  require is_same_but_for_doubts(after, before)
  claim if is_sound(before) { is_sound(after) }

  prove every item: Item { ordered(item, after.lines) == ordered(item, before.lines) }
}
