// The cost per board across sizes of build, and under it the money that each leaves in surplus.
import ./curve { Priced, Sample }
import ./desk
import ./money { Usd, dollars }
import ./package_art { Legend }
import ./packages { Fate }
import ./purchase { Spend }
import ./scale { Scale, Spot }
import ./tracer

live points = curve.priced(tracer.samples)
live runs = curve.runs(tracer.samples)
live size_axis = Scale { low: 1.0, high: F64(tracer.top) }
live cost_axis = axis_for(@points)
live has_free_sizes = @points.any(it => it.spend.total() == 0)
live most_surplus = @points.map(it => it.spend.surplus).max() else 0

// A logarithmic axis can't reach zero, so it stops at the smallest price there can be.
fn axis_for(shown: [Priced]) -> Scale {
  costs = shown.flat_map(it => [it.each(it.spend.placed), it.per_board()])
  lowest = costs.filter(cost => cost > 0.0).min() else 0.00001
  highest = shown.map(it => it.per_board()).max() else 0.0
  Scale { low: lowest * 0.75, high: max(lowest, highest) * 1.1 }
}

// If some sizes cost nothing, the foot of the plot is $0.00, and the axis starts this far above it.
const zero_room = 12.0

fn height_of(cost: F64) -> F64 {
  place = @cost_axis.place(cost)
  if not @has_free_sizes { return place }
  if cost == 0.0 { 0.0 } else { zero_room + place * (100.0 - zero_room) / 100.0 }
}

fn across(boards: Int) -> F64 { @size_axis.place(F64(boards)) }

// The bands are stacked, so each one's top edge includes those under it.
fn stacked_to(fate: Fate, spend: Spend) -> Usd {
  match fate {
    :placed => spend.placed
    :wasted => spend.placed + spend.wasted
    :surplus => spend.total()
  }
}

fn cost_spot(point: Priced, fate: Fate) -> Spot {
  Spot { across: across(point.boards), up: height_of(point.each(stacked_to(fate, point.spend))) }
}

fn surplus_spot(point: Priced) -> Spot {
  share = F64(point.spend.surplus.units) / F64(max(1, @most_surplus.units))
  Spot { across: across(point.boards), up: 100.0 * share }
}

fn nearest(event: PointerEvent) -> Sample? {
  pointed = 100.0 * event.x / max(event.width, 1.0)
  tracer.samples.min_by(it => (across(it.boards) - pointed).abs())
}

pub view Chart() {
  var hovered: Int? = none
  live shown = tracer.samples.first_where(it => Int(it.boards) == @hovered) else tracer.current

  // A click's position is rounded to a pixel, so it goes by the size that was being read off.
  fn pick(event: PointerEvent) {
    picked = if @hovered is none or event.touch { nearest(event) else return } else { @shown }
    desk.set_boards(picked.boards)
  }

  <figure class="chart" class.stale={tracer.is_busy}>
    <figcaption>
      <h2>"Cost per board " <small>"by build size, on log scales"</small></h2>
      <Readout shown={@shown}/>
      <div class="paper-only"><Legend/></div>
    </figcaption>
    if tracer.is_busy {
      <p class="paper-only not-ready">
        "The chart isn't ready yet. To include it, print again in a moment."
      </p>
    }
    // The slider above does the same job for a keyboard.
    <div
      class="plots"
      role="presentation"
      on.pointermove={if not event.touch { @hovered = nearest(event).map(it => Int(it.boards)) }}
      on.pointerleave={@hovered = none}
      on.click={pick(event)}
    >
      <CostPlot shown={@shown}/>
      <h3>"Money left in surplus " <small>"highest shown: {dollars(@most_surplus)}"</small></h3>
      <SurplusPlot shown={@shown}/>
      <div class="cursor" style.left="{across(desk.boards)}%"></div>
      for size in @size_axis.multiples([1.0]).map(it => it.round().to_int_clamped(1, tracer.top)) {
        <span class="size-tick" style.left="{across(size)}%">{size.with_commas()}</span>
      }
    </div>
  </figure>
}

view Readout(shown: Sample) {
  <p class="readout">
    <b>"{shown.boards.with_noun("board", "boards")}: "</b>
    if shown.spend is some(spend) {
      "{money.each_of(spend.total(), shown.boards)} each, {dollars(spend.total())} in all, "
      "{dollars(spend.surplus)} in surplus"
    } else {
      "not enough stock"
    }
  </p>
}

view CostPlot(shown: Sample) {
  <div class="plot costs">
    <svg
      viewBox="0 0 100 100"
      preserveAspectRatio="none"
      role="img"
      aria-label="Cost per board by build size"
    >
      for at, run in @runs.map(it => curve.priced(it)) key at {
        if run.is_empty() { continue }
        for fate in Fate.all.reversed() {
          <polygon class={fate.name} points={scale.area_under(run.map(it => cost_spot(it, fate)))}/>
        }
        <polyline points={scale.line_through(run.map(it => cost_spot(it, :surplus)))}/>
      }
    </svg>
    if @has_free_sizes { <div class="rule zero"><span>"$0.00"</span></div> }
    if @points.any(it => it.spend.total() > 0) {
      for at, cost in @cost_axis.ticks(7) key at {
        <div class="rule" style.bottom="{height_of(cost)}%">
          <span>{scale.tick_dollars(cost)}</span>
        </div>
      }
    }
    for at, run in @runs key at {
      if run[0].spend is none {
        <Gap from={across(run[0].boards)} to={across(run[run.size - 1].boards)}/>
      }
    }
    if shown.spend is some(spend) {
      <Dot spot={cost_spot(Priced { boards: shown.boards, spend }, :surplus)}/>
    }
  </div>
}

view SurplusPlot(shown: Sample) {
  <div class="plot surpluses">
    <svg
      viewBox="0 0 100 100"
      preserveAspectRatio="none"
      role="img"
      aria-label="Surplus by build size"
    >
      for at, run in @runs.map(it => curve.priced(it)) key at {
        if run.is_empty() { continue }
        <polygon class="surplus" points={scale.area_under(run.map(it => surplus_spot(it)))}/>
      }
    </svg>
    if shown.spend is some(spend) {
      <Dot spot={surplus_spot(Priced { boards: shown.boards, spend })}/>
    }
  </div>
}

view Gap(from: F64, to: F64) {
  <div class="gap" style.left="{from}%" style.width="{to - from}%">
    <span>"Not enough stock"</span>
  </div>
}

view Dot(spot: Spot) {
  <div class="dot" style.left="{spot.across}%" style.bottom="{spot.up}%"></div>
}
