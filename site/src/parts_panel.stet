// A card for each of the board's lines, and the dialogs that their buttons open.
import icons { Icon }
import ./advice
import ./board { Line }
import ./buttons { IconButton, RemoveButton }
import ./desk
import ./line_card { LineCard }
import ./line_editor { LineEditor }
import ./package_art { Legend }
import ./previews
import ./why_dialog { WhyDialog }

type Opened = nothing | editor(Line?) | comparison(line_id: Int)

pub view PartsPanel() {
  var opened = Opened.nothing

  <section class="parts" aria-label="Parts" tabindex="-1">
    <header>
      <h2>"Parts"</h2>
      <Legend/>
      <button class="primary" on.click={@opened = :editor(none)}>
        <Icon name={icons.plus}/>"Add a line"
      </button>
    </header>
    for review in advice.reviews(desk.quoted) key review.quoted.line.id {
      line = review.quoted.line
      <LineCard review={review} proposal={previews.proposals.get(line.id)}>
        <IconButton
          label="Compare ways to buy {line.reference}"
          icon={icons.chart_line}
          on.click={@opened = :comparison(line.id)}
        />
        <IconButton
          label="Edit {line.reference}"
          icon={icons.pencil}
          on.click={@opened = :editor(line)}
        />
        <RemoveButton label="Remove {line.reference}" on.press={desk.remove_line(line.id)}/>
      </LineCard>
    }
    if desk.lines.is_empty() {
      <div class="empty">
        <Icon name={icons.circuit_board}/>
        <h3>"No parts yet"</h3>
        <p>"Add a line for each part on the board, with its prices on reels and on cut tape."</p>
      </div>
    }
  </section>
  match @opened {
    :nothing => {}
    :comparison(id) => <WhyDialog line_id={id} on.close={@opened = :nothing}/>
    :editor(line) => <LineEditor
      key={line?.id else 0}
      original={line}
      on.close={@opened = :nothing}
    />
  }
}
