// What's worth knowing about the size of the build.
import icons { Icon }
import ./advice
import ./board { Boards }
import ./desk
import ./money { dollars }
import ./order
import ./tracer

pub view Tips() {
  <div class="tips">
    if desk.quoted.is_complete() { <SpareBoards/><BetterSize/> } else { <Shortage/> }
  </div>
}

view Shortage() {
  live short = desk.quoted.shortages()
  live largest = tracer.samples.last_where(it => it.boards < desk.boards and it.spend is not none)

  <p class="note bad" role="status">
    <Icon name={icons.triangle_alert}/>
    <span>
      if not @short.certain.is_empty() {
        "Short of stock: {@short.certain.join("; ")}"
        if not @short.unsettled.is_empty() { ". " }
      }
      if not @short.unsettled.is_empty() { {order.unsettled_sentence(@short.unsettled)} }
    </span>
    if not tracer.is_busy and @largest is some(sample) { <BuildButton boards={sample.boards}/> }
  </p>
}

view SpareBoards() {
  covered = Boards.of(advice.boards_covered(desk.quoted) else return) else return

  if covered > desk.boards {
    <p class="note good">
      <Icon name={icons.gift}/>
      <span>
        if not desk.quoted.uses_shelf() {
          "This same order has"
        } else if desk.quoted.lines.all(it => it.purchases.is_empty()) {
          "The shelf has"
        } else {
          "This same order and the shelf have"
        }
        " the parts for {covered.with_commas()} boards."
      </span>
      <BuildButton boards={covered}/>
    </p>
  }
}

view BetterSize() {
  better = advice.better_size(tracer.samples, tracer.current) else return
  total = better.spend.total()

  // One that costs no more is already offered as spare boards.
  if not tracer.is_busy and total > desk.quoted.total() {
    <p class="note idea">
      <Icon name={icons.lightbulb}/>
      <span>
        "For {dollars(total - desk.quoted.total())} more, {better.boards.with_commas()} boards "
        "come to {money.each_of(total, better.boards)} each."
      </span>
      <BuildButton boards={better.boards}/>
    </p>
  }
}

view BuildButton(boards: Boards) {
  <button class="small" on.click={desk.set_boards(boards)}>"Build {boards.with_commas()}"</button>
}
