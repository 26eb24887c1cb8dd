// Gives lines back their turns, where the later lines can make do without what they want. `sharing`
// ignores prices, so the way that it finds to end a shortage may move lines that needn't move.
import ./board { Boards, Line }
import ./demand { Demand }
import ./leftovers { Leftovers }
import ./offer { Offer, Pieces }
import ./picking { Loadable }
import ./quoting/line_quote { LineQuote, quote_line }
import ./quoting/quote { Quote }
import ./reserving { Pool, Reserved, Share }
import ./sharing
import ./source { Source }
import ./supply { item_of }

// What each line has to leave for later ones, which is nothing if it can have its turn. It's none
// if the order would stay as it is. One line's turn can make room for another's, so the lines are
// gone over until nothing changes.
pub fn least_reserves(quoted: Quote, max_steps: Size, max_rounds: Size) -> List<Reserved>? {
  blank = Round { boards: quoted.boards, left: quoted.opening() }
  var turns = Turns(quoted.demands(), max_steps)
  var round = turns.first_round(blank, quoted.lines)
  if not round.has_changed { return none }
  for _ in 1..max_rounds {
    round = turns.later_round(blank, quoted.lines)
    if not round.has_changed { break }
  }

  round.reserved
}

// One pass down the lines. `reserved` has what each line so far had to leave, and `has_changed` is
// whether any of them has a different share for it.
type Round {
  boards: Boards,
  left: Leftovers,
  reserved: List<Reserved> = [],
  has_changed: Bool = false,
}

fn Round.add(edit self, taken: LineQuote, take reserved: Reserved, is_changed: Bool) {
  @left.remove(taken.purchases, taken.picks)
  @reserved.push(reserved)
  @has_changed = @has_changed or is_changed
}

fn Turns.first_round(edit self, take round: Round, lines: [LineQuote]) -> Round {
  for at, it in lines {
    if @keep_turn(edit round, at, it.line, may_search: true) { continue }

    // An earlier line's turn may have moved this one further than it has to go.
    _ = @make_way(at, it.share())
    @give_way(edit round, at, it.line)
  }

  round
}

fn Turns.later_round(edit self, take round: Round, lines: [LineQuote]) -> Round {
  for at, it in lines {
    // While the earlier lines buy as they did, the last round's search would only be repeated.
    may_search = round.has_changed
    if not @keep_turn(edit round, at, it.line, may_search) { @give_way(edit round, at, it.line) }
  }

  round
}

// Gives a covered line its turn, if it has that already or a search can move the later lines out of
// its way. Otherwise it returns false, and moves none.
fn Turns.keep_turn(edit self, edit round: Round, at: Size, line: Line, may_search: Bool) -> Bool {
  if @share(at).is_empty() { return false }
  turn = quote_line(line, round.boards, round.left)
  is_changed = turn.share() != @share(at)
  if is_changed and not (may_search and @make_way(at, turn.share())) { return false }
  round.add(turn, Reserved(), is_changed)
  true
}

// Gives a line the best that it can have while the later lines keep their shares.
fn Turns.give_way(edit self, edit round: Round, at: Size, line: Line) {
  reserved = @reserved_for(at)
  taken = quote_line(line, round.boards, round.left, reserved)
  round.add(taken, reserved, taken.share() != @share(at))
  @give(at, taken.share())
}

// Between calls, every line that has a share is covered by it. `spare` is what no share has of each
// pool, and `holders` has the pieces that each does have, by its line's position.
type Turns {
  demands: List<Demand>,
  spare: Map<Pool, Int> = Map(),
  holders: Map<Pool, Map<Size, Pieces>> = Map(),
  max_steps: Size,
  spent: Int = 0,
}

fn Turns.new(demands: [Demand], max_steps: Size) -> Turns {
  var turns = Turns { demands: demands.map(it => Demand { ..it, share: [] }), max_steps }
  for it in demands {
    for (pool, pieces) in it.pools() {
      turns.spare[pool] = pieces
      turns.holders[pool] = Map()
    }
  }

  for at, it in demands { turns.give(at, it.share) }
  turns
}

fn Turns.share(self, at: Size) -> Share { @demands[at].share }

fn Turns.give(edit self, at: Size, share: Share) {
  for (pool, count) in @share(at) {
    @spare[pool] += count
    _ = @holders[pool].swap_remove(at)
  }

  for (pool, count) in share {
    @spare[pool] -= count
    @holders[pool][at] = count
  }

  @demands[at].share = copy share
}

fn Turns.held_after(self, at: Size, pool: Pool) -> Pieces {
  @holders[pool].map((holder, count) => if holder > at { count } else { 0 }).sum()
}

// What the later lines are counting on, of the stock and the lots that this one may use.
fn Turns.reserved_for(self, at: Size) -> Reserved {
  var reserved = Reserved()
  reserved.add(@demands[at].pools().map(((pool, _)) => (pool, @held_after(at, pool))))
  reserved
}

// Gives a line the share that it wants, and moves later lines to make room. Returns false, and
// moves none, if earlier lines have those pieces or it finds no way to keep the later ones covered.
fn Turns.make_way(edit self, at: Size, wanted: Share) -> Bool {
  had = @share(at)
  @give(at, wanted)
  overdrawn = wanted.map(it => it.0).filter(it => @spare[it] < 0)
  if overdrawn.is_empty() { return true }
  is_there = overdrawn.all(it => @spare[it] + @held_after(at, it) >= 0)
  if is_there and @move_over(@holding(overdrawn, after: at), at) { return true }
  @give(at, had)
  false
}

// Hundreds of lines may each want a search. Once those have had five times the usual steps, the
// rest get a hundredth, which still settles a contest among a few lines.
fn Turns.allowance(self) -> Size {
  if @spent < 5 * @max_steps { @max_steps } else { @max_steps / 100 }
}

fn Turns.move_over(edit self, displaced: [Size], after: Size) -> Bool {
  steps = @allowance()
  if @count_pools(displaced) > steps { return false }

  // It's quickest, and changes the least, if they can move without moving any other line.
  if @share_again(displaced, steps / 10) { return true }
  @with_rivals(displaced, after, steps) is some(group) and @share_again(group, steps)
}

fn Turns.count_pools(self, lines: [Size]) -> Int {
  lines.sum(at => @demands[at].sources.size + @demands[at].lots.size)
}

// The positions of the later lines that have some of these pools.
fn Turns.holding(self, pools: [Pool], after: Size) -> List<Size> {
  var found = Set<Size>()
  for pool in pools {
    for holder, _ in @holders[pool] {
      if holder > after { found.add(holder) }
    }
  }

  found.map(it => it).sorted()
}

// These lines, then the later lines that have anything that they may use, and so on from those.
// It's none if just looking at all their offers and lots would take too many steps.
fn Turns.with_rivals(edit self, lines: [Size], after: Size, max_steps: Size) -> List<Size>? {
  var group = Set.of(lines), seen = Set<Pool>(), newest: List<Size> = copy lines, steps = 0
  while not newest.is_empty() {
    steps += @count_pools(newest)
    if steps > max_steps { return none }
    @spent += @count_pools(newest)
    var pools = List<Pool>()
    for (pool, _) in newest.flat_map(at => @demands[at].pools()) {
      if seen.add(pool) { pools.push(pool) }
    }

    newest = @holding(pools, after).filter(it => not group.has(it))
    for it in newest { group.add(it) }
  }

  group.map(it => it)
}

// Covers these lines afresh from what the others leave. Returns false, and moves none, if it can't.
fn Turns.share_again(edit self, group: [Size], max_steps: Size) -> Bool {
  @spent += @count_pools(group)
  as_listed = group.sorted()
  had = as_listed.map(at => @share(at))
  for at in group { @give(at, []) }
  demands = as_listed.map(at => within(@demands[at], @spare))
  first = as_listed.partition_point(at => at < group[0])
  found = sharing.cover_all(demands, first, max_steps, edit @spent)
  for position, share in found else had { @give(as_listed[position], share) }
  found is not none
}

// A demand as it is when its pools have only these pieces.
fn within(demand: Demand, pieces: Map<Pool, Int>) -> Demand {
  Demand {
    ..demand,
    sources: demand.sources.map(it => Source {
      ..it,
      offer: Offer { ..it.offer, stock: pieces[:stock(item_of(it))] },
    }),
    lots: demand.lots
      .map(it => Loadable { ..it, pieces: pieces[:lot(it.lot)], free: pieces[:lot(it.lot)] })
      .filter(it => it.free > demand.lot_waste),
  }
}
