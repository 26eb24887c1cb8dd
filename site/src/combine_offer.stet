// The foot of the first card of those that have the same own part.
import icons { Icon }
import ./board { PartNumber, max_per_board, max_substitutes }
import ./buttons { AcceptButton }
import ./combining { Proposal, TooLarge }
import ./desk
import ./money { dollars }
import ./previews

pub view CombineOffer(proposal: Proposal) {
  <div class="combine-offer">
    <p>
      <span class="part-number">{proposal.number}</span>
      " is also on {proposal.others.join("; ")}."
    </p>
    if proposal.too_large is some(figures) {
      <p>"These lines can't be combined.{limit_sentences(figures)}"</p>
    } else {
      <CombineButton number={proposal.number}/>
      if not proposal.losing_approval.is_empty() {
        <p>
          "The combined line wouldn't approve "
          <span class="part-number">{proposal.losing_approval.join("; ")}</span>
          ", which only some of these lines approve."
        </p>
      }
    }
  </div>
}

view CombineButton(number: PartNumber) {
  <p class="action">
    <AcceptButton on.press={desk.combine_lines(number)}>
      <Icon name={icons.merge}/>"Combine these lines"
    </AcceptButton>
    <span class="outcome">
      match previews.totals.get(number) {
        none => "Working out the total…"
        some(none) => "The order would be incomplete."
        some(some(total)) => {
          "The order's total would be " <b>{dollars(total)}</b> "."
        }
      }
    </span>
  </p>
}

// Each sentence has a space before it.
fn limit_sentences(figures: TooLarge) -> Text {
  var words = ""
  if figures.per_board is some(count) {
    words.add(
      " A line takes {max_per_board.with_commas()} a board at most, and they take {count.with_commas()}."
    )
  }

  if figures.substitutes is some(count) {
    words.add(
      " A line has {max_substitutes} substitutes at most, and they list {count.with_commas()}."
    )
  }

  words
}
