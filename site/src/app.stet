// Reels and Cut Tape quotes a circuit board's parts as a mix of full reels and cut tape.
import ./advice
import ./build_panel { BuildSize, Totals }
import ./chart { Chart }
import ./desk
import ./line_card { LineCard }
import ./order_sheet { OrderSheet }
import ./package_art { Legend }
import ./tips { Tips }
import ./top_bar { TopBar }

view Page() {
  <div>
    <TopBar/>
    <main>
      <div class="bench">
        <section class="panel overview" aria-label="The build">
          <BuildSize/>
          <Totals/>
          <Chart/>
          <Tips/>
        </section>
        <Parts/>
      </div>
      <OrderSheet/>
    </main>
  </div>
}

view Parts() {
  <section class="parts" aria-label="Parts" tabindex="-1">
    <header><h2>"Parts"</h2><Legend/></header>
    for review in advice.reviews(desk.quoted) key review.quoted.line.id {
      <LineCard review={review}/>
    }
  </section>
}
