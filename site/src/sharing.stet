// Finds a way to share out the stock and the shelf that covers a line which the others have left
// short. It ignores prices, and like the search it only makes a suggestion.
//
// Its word that there's no way is trusted, though, and the page states that shortage as fact. A
// line is ruled out on three grounds only:
//
// 1. It hasn't enough even with all the stock and lots to itself (`Demand.has_enough_alone`).
// 2. It and its competitors need more pieces than there are (`Outline.rules_out`).
// 3. Every way to share out the pieces among them has been tried (`Contest.search`).
//
// If those lines can't be covered together, they can't beside any others either. So it's safe to
// look only at a line's competitors, and a line stays ruled out when more lines are covered later.
import ./branching { Contest, Outcome }
import ./demand { Demand }
import ./outline { Outline }
import ./reserving { Share }

// The work is counted in offers and lots looked at. Showing that there's no way can take far more
// of it than finding one, so the search stops here, and the line's shortage is left unsettled.
pub const usual_max_steps = 20_000

// `shares` has one for each line, or is none if no more lines are covered than before. `ruled_out`
// has the positions of the lines that no order could cover together with those that have a share.
pub data Findings { shares: List<Share>?, ruled_out: List<Size> }

// Short lines are tried in order, and no line loses its share to another.
pub fn cover_more(take demands: List<Demand>, max_steps: Size = usual_max_steps) -> Findings {
  var hopeful = List<Size>(), ruled_out = List<Size>(), has_gained = false
  for at, it in demands {
    if not it.share.is_empty() { continue }
    if it.has_enough_alone() { hopeful.push(at) } else { ruled_out.push(at) }
  }

  if hopeful.is_empty() { return Findings { shares: none, ruled_out } }
  outline = Outline(demands)
  var spent = 0
  for short in hopeful {
    group = outline.competitors(demands, short)
    match make_room(demands, outline, group, max_steps / hopeful.size, edit spent) {
      :shared(shares) => {
        for (at, share) in shares { demands[at].share = share }
        has_gained = true
      }
      :no_way => ruled_out.push(short)
      :stopped => {}
    }
  }

  Findings { shares: if has_gained { demands.map(it => it.share) } else { none }, ruled_out }
}

// A share for every one of these lines, if it finds a way. The line at `neediest` is looked to
// first. The steps that it takes are added to `spent`.
pub fn cover_all(
  demands: [Demand],
  neediest: Size,
  max_steps: Size,
  edit spent: Int,
) -> List<Share>? {
  if not demands.all(it => it.has_enough_alone()) { return none }
  positions: List<Size> = List.filled_by(demands.size, at => at)
  group = [neediest] + positions.filter(at => at != neediest)
  :shared(shares) =
    make_room(demands, Outline(demands), group, max_steps, edit spent) else return none
  shares.sorted_by(it => it.0).map(it => it.1)
}

// `group` has the position of a short line, and then those of the lines that may make room for it.
fn make_room(
  demands: [Demand],
  outline: Outline,
  group: [Size],
  max_steps: Size,
  edit spent: Int,
) -> Outcome {
  if outline.rules_out(demands, group) { return :no_way }
  lot_count = group.sum(at => demands[at].lots.size)
  if lot_count == 0 {
    return Contest(demands, group).search(:stock_only, max_steps, edit spent)
  }

  if lot_count > max_steps { return :stopped }

  // It's best if every line keeps its turn at the shelf. Failing that, they keep it until they're
  // asked for a lot. That's one lot at a time, so where many have to move, the short line goes
  // first.
  (as_listed, steps) = (Contest(demands, group.sorted()), max_steps / 3)
  stock_only = as_listed.search(:stock_only, steps, edit spent)
  if stock_only is :shared(_) { return stock_only }
  in_turn = as_listed.search(:stock_and_lots, steps, edit spent)
  if in_turn is not :stopped { return in_turn }
  Contest(demands, group).search(:stock_and_lots, steps, edit spent)
}
