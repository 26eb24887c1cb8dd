// The order for one size of build.
import ./board { Boards, Line }
import ./money { Usd }
import ./offer { Packaging, Pieces, Quantity }
import ./picking { Held, Pick, Remnant }
import ./plan
import ./purchase { Purchase, Spend }
import ./search
import ./sharing { Demand, Pool, Share }
import ./shelf { Lot }
import ./source { Source }
import ./stock { Item, Stock }
import ./supply
import ./turns { Turns }

// `available` is the most pieces that the line's approved stock and lots could put on boards, and
// `on_shelf` is the lots' part of that. A line that needs more is short, and takes and buys
// nothing. Its shortage `is_unsettled` if the other lines might yet have made room for it.
// `sources` is kept only for the claims.
pub type LineQuote {
  pub readonly line: Line,
  pub readonly need: Size,
  pub readonly available: Int,
  pub readonly on_shelf: Int,
  pub readonly picks: List<Pick> = [],
  pub readonly purchases: List<Purchase> = [],
  pub readonly is_cheapest: Bool = true,
  pub readonly is_unsettled: Bool = false,
  sources: ProofOnly<List<Source>>,
}
  // Only a short line is ever in doubt.
  claim if @is_unsettled { @available < @need }
  // Every approved offer is considered, once, and all that it could place is counted as available.
  claim every packaging: Packaging { supply.has_every_offer(@sources, @line, packaging) }
  claim @sources.all_distinct(supply.item_of)
  claim @available == @on_shelf + @sources.sum(source => source.capacity())
  // It buys only from those, and has one row at most for each part and packaging.
  claim every bought in @purchases { @sources.has(bought.source) }
  claim @purchases.all_distinct(bought => supply.item_of(bought.source))
  // No lot serves a line that its part isn't approved for, and each loses the line's waste, once.
  claim every it in @picks {
    picking.may_use(@line, it.number) and it.wasted == @line.waste
  }
  claim @picks.all_distinct(it => it.lot)

// How many pieces some order would put on boards. A quantity that isn't sold brings none.
spec fn placeable(order: Map<Item, Quantity>, source: Source) -> Int {
  quantity = order.get(supply.item_of(source)) else return 0
  if source.offer.sells(quantity) { source.yields(quantity) } else { 0 }
}

pub fn LineQuote.is_short(self) -> Bool {
  // A buyer is never told that a line is short when some order would have covered it.
  claim every order: Map<Item, Quantity> {
    if result {
      @on_shelf + @sources.sum(source => placeable(order, source)) < @need
    }
  }

  // No source places more than its capacity, so no order places more than is available.
  prove every order: Map<Item, Quantity> {
    @on_shelf + @sources.sum(source => placeable(order, source)) <= @available
  }

  @available < @need
}

// Wherever a line is called short, these words go with it if that's unsettled.
pub const unsettled_words = "the stock might still cover it if shared out another way"

pub spec fn LineQuote.charged(self) -> Int { @purchases.sum(it => it.amount().units) }
pub spec fn LineQuote.in_surplus(self) -> Int { @purchases.sum(it => it.spend().surplus.units) }

pub fn LineQuote.spend(self) -> Spend {
  claim purchase.cents(result) == @charged() and result.surplus.units == @in_surplus()

  purchase.sum_of(@purchases.map(it => it.spend()))
}

pub fn LineQuote.pieces(self) -> Int { @purchases.sum(it => it.quantity) }

fn LineQuote.share(self) -> Share {
  bought: Share = @purchases.map(it => (:stock(supply.item_of(it.source)), it.quantity))
  bought + @picks.map(it => (Pool.lot(it.lot), it.taken()))
}

pub fn LineQuote.cost(self) -> Usd? {
  if @is_short() { none } else { @spend().total() }
}

// `lots` are the shelf's, before any line's turn.
pub data Quote { boards: Boards, lines: List<LineQuote>, lots: List<Lot> }

pub fn Quote.uses_shelf(self) -> Bool { @lines.any(it => not it.picks.is_empty()) }

fn Quote.shares(self) -> List<Share> { @lines.map(it => it.share()) }

// For each line, the pieces on the shelf that the lines after it take.
pub fn Quote.lots_held(self) -> List<Held> { sharing.lots_held_back(@shares()) }

pub fn Quote.is_complete(self) -> Bool {
  claim result == every it in @lines { it.available >= it.need }

  not @lines.any(it => it.is_short())
}

pub fn Quote.spend(self) -> Spend {
  claim purchase.cents(result) == @lines.sum(it => it.charged())
  claim result.surplus.units == @lines.sum(it => it.in_surplus())

  purchase.sum_of(@lines.map(it => it.spend()))
}

pub fn Quote.total(self) -> Usd {
  claim result.units == @lines.sum(it => it.charged())

  @spend().total()
}

// The stock that no line has bought.
pub fn Quote.unsold(self) -> Stock {
  var unsold = Stock.stated_on(@lines.map(it => it.line))
  for it in @lines { take_stock(edit unsold, it.purchases) }
  unsold
}

// The references of the short lines.
pub data Shortages { certain: List<Text>, unsettled: List<Text> }

pub fn Quote.shortages(self) -> Shortages {
  // The printed order never passes for a whole one while a line is missing from it.
  claim (result.certain.is_empty() and result.unsettled.is_empty()) == @is_complete()
  claim every it in @lines {
    if it.is_unsettled {
      result.unsettled.has(it.line.reference)
    } else if it.is_short() {
      result.certain.has(it.line.reference)
    }
  }

  // Nor does it state a shortage as fact that isn't settled.
  claim every reference in result.certain {
    any it in @lines {
      it.line.reference == reference and it.is_short() and not it.is_unsettled
    }
  }

  Shortages {
    certain: @lines
      .filter(it => it.is_short() and not it.is_unsettled)
      .map(it => it.line.reference),
    unsettled: @lines.filter(it => it.is_unsettled).map(it => it.line.reference),
  }
}

spec fn covers(quoted: LineQuote, line: Line, boards: Boards) -> Bool {
  placed = quoted.purchases.sum(bought => Int(bought.placed))
  quoted.line == line
    and quoted.need == line.per_board * boards
    and placed + picking.placed_by(quoted.picks)
      == (if quoted.is_short() { 0 } else { quoted.need })
    and if quoted.is_short() { quoted.picks.is_empty() }
}

spec fn pieces_of(item: Item, purchases: [Purchase]) -> Int {
  purchases.sum(bought => if supply.item_of(bought.source) == item {
    Int(bought.quantity)
  } else {
    0
  })
}

spec fn ordered(item: Item, lines: [LineQuote]) -> Int {
  lines.sum(quoted => pieces_of(item, quoted.purchases))
}

// The supplier is never asked for more of a part than any line says there is.
spec fn is_within_stock(quoted: Quote, lines: [Line]) -> Bool {
  every line in lines {
    every item: Item {
      every pieces: Pieces {
        if stock.states(line, item, pieces) { ordered(item, quoted.lines) <= pieces }
      }
    }
  }
}

spec fn is_line_for(quoted: LineQuote, line: Line, boards: Boards) -> Bool {
  covers(quoted, line, boards)
    and every source in quoted.sources { supply.is_allowed(source, line, source.offer.stock) }
}

// Whether each line is quoted, and buys only what it may.
spec fn is_quote_for(quoted: Quote, lines: [Line], boards: Boards) -> Bool {
  quoted.boards == boards
    and quoted.lines.size == lines.size
    and every at, it in quoted.lines { is_line_for(it, lines[at], boards) }
}

spec fn taken_from(lot: Int, lines: [LineQuote]) -> Int {
  lines.sum(it => picking.taken_from(lot, it.picks))
}

// Whether each pick is of a lot that's there, and finds in it just what `earlier` lines have left.
spec fn finds_what_is_left(quoted: LineQuote, lots: [Lot], earlier: [LineQuote]) -> Bool {
  every it in quoted.picks {
    it.lot < lots.size
      and it.number == lots[it.lot].number
      and it.had == lots[it.lot].pieces - taken_from(it.lot, earlier)
  }
}

// No lot gives more than it holds.
spec fn is_within_shelf(quoted: Quote, lots: [Lot]) -> Bool {
  (every at, lot in lots { taken_from(at, quoted.lines) <= lot.pieces })
    and every turn, it in quoted.lines { finds_what_is_left(it, lots, quoted.lines[..turn]) }
}

spec fn is_sound(quoted: Quote, lines: [Line], boards: Boards, lots: [Lot]) -> Bool {
  is_quote_for(quoted, lines, boards)
    and is_within_stock(quoted, lines)
    and is_within_shelf(quoted, lots)
}

// Lines that share a part draw on its lots and its stock in the order that they're listed. If that
// leaves one short, the others give way to it where they can, even if they then pay more.
pub fn quote_build(
  lines: [Line],
  boards: Boards,
  lots: [Lot] = [],
  max_steps: Size = sharing.usual_max_steps,
) -> Quote {
  claim is_quote_for(result, lines, boards)
  claim is_within_stock(result, lines) and is_within_shelf(result, lots)

  // No line gives way unless that ends a shortage, and none goes short by it.
  spec unshared = quote_in_turn(lines, boards, lots, [])
  claim is_same_but_for_doubts(result, unshared) or has_fewer_short(result, unshared)

  in_turn = quote_in_turn(lines, boards, lots, [])
  quoted = quote_covering(in_turn, lines, boards, lots, max_steps)
  if not has_fewer_short(quoted, in_turn) { return quoted }
  kept = with_turns_kept(quoted, lines, boards, lots, max_steps)
  proof stays_sound(with_same_doubts(kept, quoted), kept, lines, boards, lots)
  with_same_doubts(kept, quoted)
}

// Covers as many more lines than `in_turn` does as it can, whatever that costs the others.
fn quote_covering(
  in_turn: Quote,
  lines: [Line],
  boards: Boards,
  lots: [Lot],
  max_steps: Size,
) -> Quote {
  proved require is_sound(in_turn, lines, boards, lots)
  claim is_sound(result, lines, boards, lots)
  claim is_same_but_for_doubts(result, in_turn) or has_fewer_short(result, in_turn)

  quoted = quote_sharing(in_turn, lines, boards, lots, max_steps)
  if lots.is_empty() or not quoted.lines.any(it => it.is_unsettled) { return quoted }

  // Lots give the search more to try, so it may have stopped where it wouldn't without them.
  bought = quote_sharing(quote_in_turn(lines, boards, [], []), lines, boards, [], max_steps)
  retried = quote_around(lines, boards, lots, bought.shares())
  if not has_fewer_short(retried, quoted) { return quoted }
  proof stays_sound(with_same_doubts(retried, quoted), retried, lines, boards, lots)
  with_same_doubts(retried, quoted)
}

fn quote_sharing(
  in_turn: Quote,
  lines: [Line],
  boards: Boards,
  lots: [Lot],
  max_steps: Size,
) -> Quote {
  proved require is_sound(in_turn, lines, boards, lots)
  claim is_sound(result, lines, boards, lots)
  claim is_same_but_for_doubts(result, in_turn) or has_fewer_short(result, in_turn)

  if in_turn.is_complete() { return in_turn }
  found = sharing.cover_more(in_turn.demands(), max_steps)
  shares = found.shares else return with_doubts(in_turn, found.ruled_out)
  shared = quote_around(lines, boards, lots, shares)
  if has_fewer_short(shared, in_turn) { return with_doubts(shared, found.ruled_out) }

  // What was ruled out beside those shares may be possible without them.
  with_doubts(in_turn, [])
}

fn Quote.demands(self) -> List<Demand> {
  (opening, whole_lots) = (Stock.stated_on(@lines.map(it => it.line)), picking.remnants_of(@lots))
  @lines.map(it => Demand {
    need: it.need,
    sources: supply.sources(it.line, opening),
    share: it.share(),
    lots: picking.loadable(it.line, whole_lots, Held()),
    lot_waste: it.line.waste,
  })
}

spec fn is_same_but_for_doubts(after: Quote, before: Quote) -> Bool {
  after.boards == before.boards
    and after.lots == before.lots
    and after.lines.size == before.lines.size
    and every at, it in before.lines {
      after.lines[at]
        == LineQuote { ..it, is_unsettled: after.lines[at].is_unsettled and it.is_short() }
    }
}

proof fn stays_sound(after: Quote, before: Quote, lines: [Line], boards: Boards, lots: [Lot]) {
  require is_sound(before, lines, boards, lots) and is_same_but_for_doubts(after, before)
  claim is_sound(after, lines, boards, lots)

  prove every item: Item { ordered(item, after.lines) == ordered(item, before.lines) }
}

// A shortage is unsettled unless covering its line has been ruled out.
fn with_doubts(take quoted: Quote, ruled_out: [Size]) -> Quote {
  claim is_same_but_for_doubts(result, quoted)
  claim every at, it in result.lines {
    it.is_unsettled == (it.is_short() and not ruled_out.has(at))
  }

  for at, edit it in quoted.lines { it.is_unsettled = it.is_short() and not ruled_out.has(at) }
  quoted
}

// What was ruled out beside the lines that `earlier` covers is ruled out beside more of them too.
fn with_same_doubts(take quoted: Quote, earlier: Quote) -> Quote {
  claim is_same_but_for_doubts(result, quoted)

  positions: List<Size> = List.filled_by(earlier.lines.size, at => at)
  with_doubts(quoted, positions.filter(at => not earlier.lines[at].is_unsettled))
}

pub fn has_no_new_short(after: Quote, before: Quote) -> Bool {
  claim result
    == (after.lines.size == before.lines.size and every at, it in after.lines {
      if it.is_short() { before.lines[at].is_short() }
    })

  if after.lines.size != before.lines.size { return false }
  for at, it in after.lines {
    if it.is_short() and not before.lines[at].is_short() { return false }
  }

  true
}

fn has_fewer_short(after: Quote, before: Quote) -> Bool {
  claim result
    == (after.lines.size == before.lines.size
      and (every at, it in after.lines {
        if it.is_short() { before.lines[at].is_short() }
      })
      and any at, it in after.lines { not it.is_short() and before.lines[at].is_short() })

  has_no_new_short(after, before) and not has_no_new_short(before, after)
}

// Two or three rounds are usual. The limit is there in case lines keep trading equal offers.
const max_rounds = 10

// Each line buys what's cheapest while leaving later lines their shares. It may not buy its own
// share, which an earlier line could then use, so this is repeated until nothing changes.
fn quote_around(lines: [Line], boards: Boards, lots: [Lot], take shares: List<Share>) -> Quote {
  claim is_quote_for(result, lines, boards)
  claim is_within_stock(result, lines) and is_within_shelf(result, lots)

  var rounds = 0
  loop {
    quoted =
      quote_in_turn(lines, boards, lots, sharing.held_back(shares), sharing.lots_held_back(shares))
    bought = quoted.shares()
    rounds += 1
    if bought == shares or rounds == max_rounds { return quoted }
    shares = bought
  }
}

// Gives each line its turn, unless a later line that's covered would then be short.
fn with_turns_kept(
  quoted: Quote,
  lines: [Line],
  boards: Boards,
  lots: [Lot],
  max_steps: Size,
) -> Quote {
  proved require is_sound(quoted, lines, boards, lots)
  claim is_sound(result, lines, boards, lots) and has_no_new_short(result, quoted)

  holds = holds_for(quoted, max_steps) else return quoted
  kept = quote_in_turn(lines, boards, lots, holds.map(it => it.0), holds.map(it => it.1))
  if has_no_new_short(kept, quoted) { kept } else { quoted }
}

// What each line has to leave for later ones, which is nothing if it can have its turn. It's none
// if the order would stay as it is. As in quote_around, this is repeated until nothing changes.
fn holds_for(quoted: Quote, max_steps: Size) -> List<(Stock, Held)>? {
  opening = Stock.stated_on(quoted.lines.map(it => it.line))
  var turns = Turns(quoted.demands(), max_steps), found: List<(Stock, Held)>? = none
  for round in 0..max_rounds {
    var holds = List<(Stock, Held)>(), has_changed = false
    var unsold = copy opening, left = picking.remnants_of(quoted.lots)
    for at, it in quoted.lines {
      had = turns.share(at)
      var taken = quote_line(it.line, quoted.boards, unsold, left, Held())

      // If the earlier lines buy as they did, the last round's search would only be repeated.
      may_search = round == 0 or has_changed
      wanted = taken.share()
      if not had.is_empty() and (wanted == had or (may_search and turns.make_way(at, wanted))) {
        holds.push((Stock(), Held()))
      } else {
        // An earlier line's turn may have moved this one further than it has to go.
        if round == 0 { _ = turns.make_way(at, it.share()) }
        (of_stock, of_lots) = turns.held_from(at)
        taken = quote_line(it.line, quoted.boards, unsold.without(of_stock), left, of_lots)
        turns.give(at, taken.share())
        holds.push((of_stock, of_lots))
      }

      has_changed = has_changed or taken.share() != had
      take_stock(edit unsold, taken.purchases)
      picking.take_picks(edit left, taken.picks)
    }

    if round > 0 or has_changed { found = holds }
    if not has_changed { break }
  }

  found
}

// Whether a line is offered exactly the stock that `earlier` lines have left, less what's held.
spec fn keeps_to_supply(
  quoted: LineQuote,
  opening: Stock,
  earlier: [LineQuote],
  held: Stock?,
) -> Bool {
  every source in quoted.sources {
    item = supply.item_of(source)
    set_aside = if held is some(it) { Int(it.left(item)) } else { 0 }
    source.offer.stock == max(0, opening.left(item) - ordered(item, earlier) - set_aside)
  }
}

// Whether a line counts all that it could place from the lots that `earlier` lines have left.
spec fn counts_every_lot(quoted: LineQuote, lots: [Lot], earlier: [LineQuote]) -> Bool {
  quoted.on_shelf == range_list(0, lots.size).sum(at => {
    picking.could_place(quoted.line, lots[at].number, lots[at].pieces - taken_from(at, earlier))
  })
}

// `held` has the stock that each line must leave unsold, and `lots_held` what it must leave on the
// shelf. They're empty if there's none.
fn quote_in_turn(
  lines: [Line],
  boards: Boards,
  lots: [Lot],
  held: [Stock],
  lots_held: [Held] = [],
) -> Quote {
  claim is_quote_for(result, lines, boards)
  claim is_within_stock(result, lines) and is_within_shelf(result, lots)
  claim every at, quoted in result.lines {
    keeps_to_supply(quoted, Stock.stated_on(lines), result.lines[..at], held.get(at))
  }

  claim if lots_held.is_empty() {
    every at, quoted in result.lines { counts_every_lot(quoted, lots, result.lines[..at]) }
  }

  var quotes = List<LineQuote>(), unsold = Stock.stated_on(lines), left = picking.remnants_of(lots)
  spec opening = unsold
  for done, line in lines {
    invariant every item: Item {
      unsold.left(item) == opening.left(item) - ordered(item, quotes)
    }

    invariant every at, it in quotes { is_line_for(it, lines[at], boards) }
    invariant left.size == lots.size and every at, lot in lots {
      left[at].number == lot.number and left[at].pieces == lot.pieces - taken_from(at, quotes)
    }

    invariant every turn, it in quotes { finds_what_is_left(it, lots, quotes[..turn]) }
    invariant if lots_held.is_empty() {
      every turn, it in quotes { counts_every_lot(it, lots, quotes[..turn]) }
    }

    to_leave = lots_held.get(done) else Held()
    quoted = if held.get(done) is some(set_aside) {
      quote_line(line, boards, unsold.without(set_aside), left, to_leave)
    } else {
      quote_line(line, boards, unsold, left, to_leave)
    }

    prove if lots_held.is_empty() { counts_every_lot(quoted, lots, quotes) }
    take_stock(edit unsold, quoted.purchases)
    picking.take_picks(edit left, quoted.picks)
    quotes.push(quoted)
  }

  Quote { boards, lines: quotes, lots }
}

pub fn quote_line(
  line: Line,
  boards: Boards,
  unsold: Stock,
  lots: [Remnant],
  held: Held,
) -> LineQuote {
  claim covers(result, line, boards)

  // So the order stays within the stock without any help from the guard in Stock.remove.
  claim every item: Item { pieces_of(item, result.purchases) <= unsold.left(item) }
  claim every source in result.sources {
    supply.is_allowed(source, line, unsold.left(supply.item_of(source)))
  }

  // The shelf comes first, so a line buys only once its lots have placed all that they can.
  claim every it in result.picks {
    lots.get(it.lot) == Remnant { number: it.number, pieces: it.had }
  }

  claim if held.is_empty() { result.on_shelf == picking.all_it_could_place(line, lots) }
  claim if not result.is_short() {
    picking.placed_by(result.picks) == min(result.need, result.on_shelf)
  }

  sources = supply.sources(line, unsold)
  loadable = picking.loadable(line, lots, held)
  need: Size = line.per_board * boards
  on_shelf = picking.capacity(loadable, line.waste)
  available = on_shelf + plan.capacity(sources)
  if available < need {
    return LineQuote { line, need, available, on_shelf, sources: proof_only(sources) }
  }

  to_buy: Size = max(0, need - on_shelf)
  found = search.cheapest_shares(sources, to_buy)
  LineQuote {
    line,
    need,
    available,
    on_shelf,
    picks: picking.pick(loadable, need, line.waste),
    purchases: plan.settle(sources, to_buy, found.shares),
    is_cheapest: found.is_cheapest,
    sources: proof_only(sources),
  }
}

pub fn take_stock(edit unsold: Stock, purchases: [Purchase]) {
  claim every item: Item {
    unsold.left(item) == (old unsold).left(item) - pieces_of(item, purchases)
  }

  for bought in purchases {
    unsold.remove(supply.item_of(bought.source), bought.quantity)
  }
}

pub fn put_back(edit unsold: Stock, purchases: [Purchase]) {
  for bought in purchases { unsold.add(supply.item_of(bought.source), bought.quantity) }
}
