import ./desk
import ./package_art { Reel }
import ./packages { Lot }

pub view TopBar() {
  <header class="top-bar">
    <div class="logo" aria-hidden="true">
      <Reel lot={Lot { count: 1, placed: 62, wasted: 6, surplus: 32 }}/>
    </div>
    <hgroup>
      <h1>"Reels and Cut Tape"</h1>
      <p>"A parts quote that notices when ordering more costs less"</p>
    </hgroup>
    <div class="tools dark">{desk.name}</div>
  </header>
}
