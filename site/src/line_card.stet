// One line of the board, with the packages that were picked for it.
import icons { Icon }
import ./advice { MoreForLess, Review }
import ./approving { Approval }
import ./board { Line }
import ./buttons { AcceptButton }
import ./combine_offer { CombineOffer }
import ./combining { Proposal }
import ./desk
import ./money { dollars }
import ./offer { Packaging }
import ./order
import ./package_art { Packages }
import ./part_label { PartLabel }
import ./picking { Pick }
import ./previews
import ./purchase { Purchase }
import ./quoting/line_quote { LineQuote }
import ./stock { Overruled }

// `children` are its buttons.
pub view LineCard(review: Review, proposal: Proposal?, children: view()) {
  live quoted = review.quoted
  live line = @quoted.line
  live approvals = previews.approvals.get(@line.id) else []

  <article class="line" class.short={@quoted.is_short()} aria-label={@line.reference}>
    <header>
      <hgroup>
        <h3><span class="reference">{@line.reference}</span> " {@line.description}"</h3>
        <p>
          "{@line.per_board.with_commas()} a board, {@quoted.need.with_commas()} in all"
          " · {@line.waste.with_commas()} lost per loading"
        </p>
      </hgroup>
      <LineCost quoted={@quoted}/>
      <div class="buttons">children()</div>
    </header>
    if not @quoted.is_short() {
      <ul class="purchases">
        for picks in picking.by_part(@quoted.picks) key picks[0].number {
          <FromShelf picks={picks} line={@line}/>
        }
        for at, bought in @quoted.purchases key at { <Bought bought={bought}/> }
      </ul>
    }
    <Warnings quoted={@quoted}/>
    for at, figure in review.overruled key at {
      <OverruledNote subject="This line" figure={figure}/>
    }
    for at, found in review.more_for_less() key at { <MoreForLessNote found={found}/> }
    for approval in @approvals { <ApprovalNote line={@line} approval={approval}/> }
    if proposal is some(it) { <CombineOffer proposal={it}/> }
  </article>
}

view LineCost(quoted: LineQuote) {
  live spend = quoted.spend()

  <div class="cost">
    if quoted.is_short() {
      <span class="badge danger">"Short"</span>
    } else {
      <strong>{dollars(@spend.total())}</strong>
      if @spend.surplus > 0 { <small>"{dollars(@spend.surplus)} surplus"</small> }
    }
  </div>
}

// The picks are all of one part.
view FromShelf(picks: [Pick], line: Line) {
  (placed, wasted) = (picking.count_placed(picks), picks.sum(it => Int(it.wasted)))

  <li class="from-shelf">
    <Icon name={icons.archive}/>
    <div>
      <p class="what">
        <b>"{(placed + wasted).with_commas()} off the shelf"</b>
        " from {picks.size.with_noun("lot", "lots")}"
      </p>
      <p class="which">
        <PartLabel number={picks[0].number} is_substitute={picks[0].number != line.part.number}/>
        " · {placed.with_commas()} placed, {wasted.with_commas()} wasted"
      </p>
    </div>
  </li>
}

view Bought(bought: Purchase) {
  <li>
    <Packages bought={bought}/>
    <div>
      <p class="what">
        <b>{order.quantity_words(bought)}</b>
        " at {money.unit_dollars(bought.unit_price())}"
      </p>
      <p class="which">
        <PartLabel number={bought.source.part_number} is_substitute={bought.source.is_substitute}/>
      </p>
    </div>
  </li>
}

// `subject` is what to call the line whose figure it is.
pub view OverruledNote(subject: Str, figure: Overruled) {
  (number, packaging) = figure.item

  <p class="note idea overruled">
    <Icon name={icons.triangle_alert}/>
    <span>
      "{subject} states {figure.stated.with_commas()} of "
      <span class="part-number">{number}</span>
      " in stock on {carrier(packaging)}, but {figure.reference} states {figure.lowest.with_commas()}. "
      "The lower figure is used."
    </span>
  </p>
}

table carrier(packaging: Packaging) -> Str {
  :tape => "tape"
  :reel => "reels"
}

view MoreForLessNote(found: MoreForLess) {
  <p class="note good">
    <Icon name={icons.trending_down}/>
    <span>
      <b>"More costs less. "</b>
      "{found.enough.with_commas()} on {carrier(found.packaging)} would do, for {dollars(found.would_cost)}, but "
      "these {found.pieces.with_commas()} cost {dollars(found.cost)}."
    </span>
  </p>
}

view ApprovalNote(line: Line, approval: Approval) {
  <p class="note idea">
    <Icon name={icons.lock}/>
    <span>
      <span class="part-number">{approval.number}</span>
      " isn't approved for this line. "
      match approval.gain {
        :covered => "It would end the shortage."
        :others_covered(references) => "It would end the shortage on {references.join("; ")}."
        :saving(amount) => "It would save {dollars(amount)} on the whole order."
      }
    </span>
    <AcceptButton
      aria-label="Approve {approval.number} for {line.reference}"
      on.press={desk.approve(line.id, approval.number)}
    >
      "Approve"
    </AcceptButton>
  </p>
}

view Warnings(quoted: LineQuote) {
  if quoted.is_short() {
    <p class="note bad"><Icon name={icons.triangle_alert}/><span>{shortage(quoted)}</span></p>
  }
  if quoted.is_unsettled {
    <p class="note idea">
      <Icon name={icons.info}/>
      <span>"There are too many ways to try them all, so {line_quote.unsettled_words}."</span>
    </p>
  }
  if not quoted.is_cheapest {
    <p class="note">
      <Icon name={icons.info}/>
      <span>"There are too many mixes to try them all, so there may be a cheaper one."</span>
    </p>
  }
}

fn shortage(quoted: LineQuote) -> Text {
  boards = (quoted.available / quoted.line.per_board).with_noun("board", "boards")
  missing = (quoted.need - quoted.available).with_noun("piece", "pieces")
  if quoted.on_shelf > 0 {
    return "Short by {missing}, so nothing is ordered or taken from the shelf. The approved stock and lots that are left cover {boards}."
  }

  "Short by {missing}, so nothing is ordered. The approved stock that's left covers {boards}."
}
