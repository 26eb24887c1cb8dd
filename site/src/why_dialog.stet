// Shows why a line got its packages, by setting them beside tape alone and reels alone.
import icons
import widgets/dialog
import ./buttons { IconButton }
import ./comparison { Outcome }
import ./desk
import ./money { Usd, dollars }
import ./order
import ./package_art { Packages }
import ./quoting/line_quote { LineQuote }
import ./scale { Spot }

pub view WhyDialog(line_id: Int, on.close) {
  live position = desk.lines.find_where(line => line.id == line_id)

  // Another tab may remove the line.
  task close_when_gone {
    run while @position is none

    on.close()
  }

  if @position is some(position) {
    <Ways outcomes={comparison.compare(desk.quoted, position)} on.close={on.close()}/>
  }
}

view Ways(outcomes: [Outcome], on.close) {
  live best = outcomes[0].quoted

  <dialog.Dialog class="why" aria-labelledby="why-title" on.close={on.close()}>
    <header>
      <hgroup>
        <h2 id="why-title">"Three ways to buy {@best.line.reference}"</h2>
        <p>
          "{@best.need.with_noun("piece", "pieces")} for {desk.boards.with_noun("board", "boards")}"
        </p>
      </hgroup>
      <IconButton label="Close" icon={icons.x} on.click={on.close()}/>
    </header>
    if @best.is_unsettled {
      <p class="note idea"><span>{order.unsettled_sentence([@best.line.reference])}</span></p>
    }
    <ul class="ways">
      for outcome in outcomes { <WayCard outcome={outcome} best={@best.cost()}/> }
    </ul>
    <h3>"Cost by the number of boards " <small>"for as long as the stock lasts"</small></h3>
    <Staircase outcomes={outcomes}/>
  </dialog.Dialog>
}

view WayCard(outcome: Outcome, best: Usd?) {
  <li class="way way-{outcome.way.name}">
    <h3>{outcome.way.label}</h3>
    if outcome.quoted.cost() is some(cost) {
      <p class="price">
        <strong>{dollars(cost)}</strong>
        if best is some(least) and cost > least { " " <small>"+{dollars(cost - least)}"</small> }
      </p>
      <div class="pictures">
        for at, bought in outcome.quoted.purchases key at { <Packages bought={bought}/> }
      </div>
      <p class="contents">{contents(outcome.quoted)}</p>
      <small>"{dollars(outcome.quoted.spend().surplus)} in surplus"</small>
    } else {
      <p class="price muted">"Not enough on offer"</p>
    }
  </li>
}

fn contents(quoted: LineQuote) -> Text {
  var words = quoted.purchases.map(order.quantity_words)
  taken = quoted.picks.sum(it => Int(it.taken()))
  if taken > 0 { words.insert(0, "{taken.with_commas()} off the shelf") }
  words.join(" + ")
}

view Staircase(outcomes: [Outcome]) {
  live top = comparison.top_for(desk.boards)
  live dearest = outcomes.flat_map(it => it.costs.map(((_, cost)) => cost)).max() else 0
  live ticks = scale.even_ticks(max(money.to_float(@dearest), 0.05))
  live ceiling = @ticks[@ticks.size - 1]

  fn across(boards: Int) -> F64 { 100.0 * F64(boards) / F64(@top) }

  fn spots(outcome: Outcome) -> List<Spot> {
    outcome.costs.map(((boards, cost)) => Spot {
      across: across(boards),
      up: 100.0 * money.to_float(cost) / @ceiling,
    })
  }

  <div class="staircase">
    for at, cost in @ticks key at {
      <div class="rule" style.bottom="{100.0 * cost / @ceiling}%">
        <span>{scale.tick_dollars(cost)}</span>
      </div>
    }
    <svg
      viewBox="0 0 100 100"
      preserveAspectRatio="none"
      role="img"
      aria-label="The cost of each way"
    >
      for outcome in outcomes {
        <polyline class="way-{outcome.way.name}" points={scale.line_through(spots(outcome))}/>
      }
    </svg>
    <div class="cursor" style.left="{across(desk.boards)}%"></div>
    for quarter in 0..=4 {
      boards = @top * quarter / 4
      <span class="size-tick" style.left="{across(boards)}%">{boards.with_commas()}</span>
    }
  </div>
}
