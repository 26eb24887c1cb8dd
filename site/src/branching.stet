// Searches for shares that cover every line of a group, or shows that there are none.
//
// A *draw* is one line's use of one offer or lot, and a *branch* gives each draw a range of
// quantities. An attempt at a branch gives each draw the low end of its range. Then the lines take
// turns, and each takes no more than it needs. If one can't, it asks an earlier line for pieces,
// and the branch is split by how many of those that line keeps.
//
// `:no_way` is certain, because no order that would cover the lines is ever dropped:
//
// - The first branch has every order, from nothing up to the whole of each pool.
// - A split only divides one range, and each quantity that's sold is in one of the pieces
//   (`split`).
// - A branch is dropped only if no order in it could cover some line (`Attempt.whom_to_ask`).
// - The answer is `:stopped` if any branch is left untried, or was passed over (`Contest.search`).
import ./demand { Demand }
import ./offer { Offer, Pieces, PriceBreak }
import ./picking { Loadable }
import ./reserving { Pool, Share }
import ./source { Source }
import ./supply { item_of }

// `shared` has the position of each line that took part, and its share.
pub type Outcome = shared(List<(Size, Share)>) | no_way | stopped

// What one line may ask another to give up.
pub type Asking = stock_only | stock_and_lots

// The draws of a contest are numbered in the order that they take their turns, and so are its
// pools. A line has one draw at most on each pool.
type DrawNumber = Size
type Draw { pool: Pool, pool_number: Size, source: Source }

// The line at position `line`. Its `draws` are on the stock and then on its lots, so that it asks
// for stock before it asks for a lot. `lot_draws` finds one by the lot's position on the shelf.
type Contender { line: Size, draws: List<DrawNumber>, lot_draws: Map<Size, DrawNumber> }

// `pool_sizes` has the pieces in each pool, by its number.
pub type Contest {
  demands: [Demand],
  contenders: List<Contender> = [],
  draws: List<Draw> = [],
  pool_numbers: Map<Pool, Size> = Map(),
  pool_sizes: List<Int> = [],
}

// `group` has the positions of the lines, in the order that they take their turns.
pub fn Contest.new(demands: [Demand], group: [Size]) -> Contest {
  var contest = Contest { demands }
  for line in group {
    demand = demands[line]
    var draws = List<DrawNumber>(), lot_draws = Map<Size, DrawNumber>()
    for it in demand.sources { draws.push(contest.add_draw(:stock(item_of(it)), it)) }
    for it in demand.lots {
      draw = contest.add_draw(:lot(it.lot), as_source(it, demand.lot_waste))
      draws.push(draw)
      lot_draws[it.lot] = draw
    }

    contest.contenders.push(Contender { line, draws, lot_draws })
  }

  contest
}

fn Contest.add_draw(edit self, take pool: Pool, take source: Source) -> DrawNumber {
  pool_number = @pool_numbers.get_or_insert(pool, @pool_sizes.size)
  if pool_number == @pool_sizes.size { @pool_sizes.push(source.offer.stock) }
  @draws.push(Draw { pool, pool_number, source })
  @draws.size - 1
}

// A lot is like cut tape: any length can be taken, and it's loaded once. Its price is never read.
fn as_source(lot: Loadable, waste: Pieces) -> Source {
  Source {
    part_number: lot.number,
    is_substitute: lot.rank > 0,
    packaging: :tape,
    offer: Offer { multiple: 1, stock: lot.free, breaks: [PriceBreak { from: 1, price: 1 }] },
    waste,
  }
}

// The quantities that a draw may still be given. `low` is 0, or a quantity that's sold.
type Range { low: Pieces, high: Pieces }

// It has a range for each draw, and no pool is too small for all the low ends.
type Branch = List<Range>

// A draw that `has` this many pieces is asked to keep no more than `to_keep`, which is fewer.
type Request { draw: DrawNumber, has: Pieces, to_keep: Pieces }

// `covered` has a quantity for each draw.
type Verdict = covered(List<Pieces>) | hopeless | ask(Request)

// Each attempt takes a step for each draw, and those are added to `spent`.
pub fn Contest.search(self, asking: Asking, max_steps: Size, edit spent: Int) -> Outcome {
  // Giving way usually works, so the fewer lines that refuse to, the sooner a branch is tried.
  // There are many ways to give up just some of the pieces, so those come last.
  var pending = Deque<Branch>(), partial = Deque<Branch>(), has_passed_over = false
  pending.push_back(@draws.map(it => Range { low: 0, high: it.source.offer.stock }))
  for _ in 0..=max_steps / @draws.size {
    branch = pending.pop_front() else partial.pop_front() else break
    spent += @draws.size
    match @attempt(branch) {
      :covered(quantities) => return :shared(@shares(quantities))
      :hopeless => {}
      :ask(request) if asking == :stock_only and @draws[request.draw].pool is :lot(_) =>
        has_passed_over = true
      :ask(request) => {
        at = request.draw
        Split { agrees, refuses, between } = split(branch[at], request, @draws[at].source.offer)
        pending.push_front(narrowed(branch, at, agrees))
        pending.push_back(narrowed(branch, at, refuses))
        if between is some(range) { partial.push_back(narrowed(branch, at, range)) }
      }
    }
  }

  if pending.is_empty() and partial.is_empty() and not has_passed_over { :no_way } else { :stopped }
}

// A draw that's asked gives up all that's wanted, or none of it, or some if it can order that much.
type Split { agrees: Range, refuses: Range, between: Range? }

fn split(range: Range, request: Request, terms: Offer) -> Split {
  Request { has, to_keep, .. } = request
  next = terms.smallest(to_keep + 1) else panic("it had more than that")
  Split {
    agrees: Range { ..range, high: to_keep },
    refuses: Range { ..range, low: has },
    between: if next < has { Range { low: next, high: has - 1 } } else { none },
  }
}

fn narrowed(take branch: Branch, at: DrawNumber, range: Range) -> Branch {
  branch[at] = range
  branch
}

fn Contest.shares(self, quantities: [Pieces]) -> List<(Size, Share)> {
  @contenders.map(it => {
    (
      it.line,
      it.draws.filter(at => quantities[at] > 0).map(at => (@draws[at].pool, quantities[at])),
    )
  })
}

fn Contest.attempt(self, branch: [Range]) -> Verdict {
  var attempt = Attempt(self, branch)
  for line in @contenders {
    demand = @demands[line.line]
    attempt.load_lots(line, demand)
    missing = attempt.top_up(line, demand.need)
    if missing > 0 {
      return :ask(attempt.whom_to_ask(line, missing) else return :hopeless)
    }
  }

  :covered(attempt.quantities)
}

// `quantities` has what each draw has so far, and `left` has what that leaves in each pool.
type Attempt { draws: [Draw], branch: [Range], quantities: List<Pieces>, left: List<Int> }

fn Attempt.new(contest: Contest, branch: [Range]) -> Attempt {
  var left = copy contest.pool_sizes
  for at, it in contest.draws { left[it.pool_number] -= branch[at].low }
  Attempt { draws: contest.draws, branch, quantities: branch.map(it => it.low), left }
}

fn Attempt.placed(self, at: DrawNumber) -> Int { @draws[at].source.usable(@quantities[at]) }

// The most that a draw could have without taking from another.
fn Attempt.most(self, at: DrawNumber) -> Pieces {
  min(@branch[at].high, @quantities[at] + @left[@draws[at].pool_number])
}

fn Attempt.set(edit self, at: DrawNumber, quantity: Pieces) {
  @left[@draws[at].pool_number] -= quantity - @quantities[at]
  @quantities[at] = quantity
}

// A line picks from the shelf first, as it would in a quote. This only chooses where it starts, so
// a poor choice can't make a branch hopeless.
fn Attempt.load_lots(edit self, line: Contender, demand: Demand) {
  var open = List<Loadable>(), missing = Int(demand.need)
  for lot in demand.lots {
    at = line.lot_draws[lot.lot]
    if @quantities[at] > 0 {
      missing -= @placed(at)
    } else if @most(at) > demand.lot_waste {
      open.push(Loadable { ..lot, pieces: @left[@draws[at].pool_number], free: @most(at) })
    }
  }

  for it in picking.pick(open, max(0, missing), demand.lot_waste) {
    @set(line.lot_draws[it.lot], it.taken())
  }
}

// Raises a line's draws until it's covered, and returns how many pieces it still lacks. If it lacks
// any, each of its draws places all that it can without taking from another.
fn Attempt.top_up(edit self, line: Contender, need: Size) -> Int {
  var missing = need - line.draws.sum(at => @placed(at))

  // A part-used reel strands the most stock, so it's the last resort.
  for may_leave_some in [false, true] {
    for at in line.draws {
      if missing <= 0 { return 0 }
      source = @draws[at].source
      per_reel = if source.packaging == :reel { max(1, source.usable_per_reel()) } else { 1 }
      wanted = if may_leave_some { missing } else { missing / per_reel * per_reel }
      raised = raise(source, @quantities[at], wanted, @most(at))
      missing -= source.usable(raised) - @placed(at)
      @set(at, raised)
    }
  }

  max(0, missing)
}

// Finds the latest draw that has pieces which this line could use, and that its range lets it give
// up. Later lines' draws are still at their low ends, so only earlier ones can.
//
// If there's none, the branch is hopeless. Each of the line's draws then places all that its own
// range allows, or all that the other draws' low ends leave in its pool, and that isn't enough.
fn Attempt.whom_to_ask(self, line: Contender, missing: Int) -> Request? {
  for at in line.draws {
    Draw { pool_number, source, .. } = @draws[at]
    more = raise(source, @quantities[at], missing, @branch[at].high) - @quantities[at]
    if more == 0 { continue }
    for rival in reverse 0..at {
      (has, least) = (@quantities[rival], @branch[rival].low)
      if @draws[rival].pool_number == pool_number and has > least {
        return Request { draw: rival, has, to_keep: max(least, has - (more - @left[pool_number])) }
      }
    }
  }

  none
}

// The least order that places `missing` more pieces than `quantity` does, or as many more as an
// order of up to `most` can.
fn raise(source: Source, quantity: Pieces, missing: Int, most: Pieces) -> Pieces {
  largest = most / source.offer.multiple * source.offer.multiple
  if not source.offer.sells(largest) { return quantity }
  placed = min(source.usable(quantity) + missing, source.usable(largest))
  if placed <= source.usable(quantity) { quantity } else { source.smallest_for(placed) }
}
