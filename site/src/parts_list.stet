import icons { Icon }
import ./advice
import ./board { Line }
import ./desk
import ./icon_button { IconButton }
import ./line_card { LineCard }
import ./line_editor { LineEditor }
import ./package_art { Legend }
import ./previews
import ./why_dialog { WhyDialog }

type Opened = nothing | editor(Line?) | comparison(line_id: Int)

pub view Parts() {
  var opened = Opened.nothing

  <section class="parts" aria-label="Parts" tabindex="-1">
    <header>
      <h2>"Parts"</h2>
      <Legend/>
      <button class="primary" on.click={@opened = :editor(none)}>
        <Icon name={icons.plus}/>"Add a line"
      </button>
    </header>
    for review in advice.reviews(desk.quoted) key review.quoted.line.id {
      line = review.quoted.line
      <LineCard review={review} proposal={previews.proposals.get(line.id)}>
        <IconButton
          label="Compare ways to buy {line.reference}"
          icon={icons.chart_line}
          on.click={@opened = :comparison(line.id)}
        />
        <IconButton
          label="Edit {line.reference}"
          icon={icons.pencil}
          on.click={@opened = :editor(line)}
        />
        // The second half of a double click would land on the next line's button.
        <IconButton
          label="Remove {line.reference}"
          icon={icons.trash_2}
          on.click={if event.click_count <= 1 { desk.remove_line(line.id) }}
        />
      </LineCard>
    }
    if desk.lines.is_empty() {
      <div class="empty">
        <Icon name={icons.circuit_board}/>
        <h3>"No parts yet"</h3>
        <p>"Add a line for each part on the board, with its prices on reels and on cut tape."</p>
      </div>
    }
  </section>
  match @opened {
    :nothing => {}
    :comparison(id) => <WhyDialog line_id={id} on.close={@opened = :nothing}/>
    :editor(line) => <LineEditor
      key={line?.id else 0}
      original={line}
      on.close={@opened = :nothing}
    />
  }
}
