// Reels and Cut Tape quotes a circuit board's parts as a mix of full reels and cut tape.
import ./build_panel { BuildSize, Totals }
import ./desk
import ./order_sheet { OrderSheet }

view Page() {
  <div>
    <header class="top-bar dark"><h1>"Reels and Cut Tape"</h1> {desk.name}</header>
    <main>
      <section class="panel overview" aria-label="The build">
        <BuildSize/>
        <Totals/>
      </section>
      <OrderSheet/>
    </main>
  </div>
}
