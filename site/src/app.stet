// Reels and Cut Tape quotes a circuit board's parts as a mix of full reels and cut tape.
import ./build_panel { BuildSize, Totals }
import ./chart { Chart }
import ./desk
import ./line_card { LineCard }
import ./order_sheet { OrderSheet }
import ./package_art { Legend }
import ./top_bar { TopBar }

view Page() {
  <div>
    <TopBar/>
    <main>
      <div class="bench">
        <section class="panel overview" aria-label="The build">
          <BuildSize/>
          <Totals/>
          <Chart/>
        </section>
        <Parts/>
      </div>
      <OrderSheet/>
    </main>
  </div>
}

view Parts() {
  <section class="parts" aria-label="Parts" tabindex="-1">
    <header><h2>"Parts"</h2><Legend/></header>
    for quoted in desk.quoted.lines key quoted.line.id { <LineCard quoted={quoted}/> }
  </section>
}
