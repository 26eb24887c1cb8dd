import icons { Icon }
import ./advice
import ./desk
import ./icon_button { IconButton }
import ./line_card { LineCard }
import ./package_art { Legend }

pub view Parts() {
  <section class="parts" aria-label="Parts" tabindex="-1">
    <header><h2>"Parts"</h2><Legend/></header>
    for review in advice.reviews(desk.quoted) key review.quoted.line.id {
      line = review.quoted.line
      <LineCard review={review}>
        // The second half of a double click would land on the next line's button.
        <IconButton
          label="Remove {line.reference}"
          icon={icons.trash_2}
          on.click={if event.click_count <= 1 { desk.remove_line(line.id) }}
        />
      </LineCard>
    }
    if desk.lines.is_empty() {
      <div class="empty">
        <Icon name={icons.circuit_board}/>
        <h3>"No parts yet"</h3>
        <p>"Add a line for each part on the board, with its prices on reels and on cut tape."</p>
      </div>
    }
  </section>
}
