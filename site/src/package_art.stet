// Pictures of reels and strips, colored by what becomes of the pieces on them.
import ./packages { Fate, Batch }
import ./purchase { Purchase }

pub view Packages(bought: Purchase) {
  <div class="packages">
    for at, batch in packages.batches(bought) key at {
      <div class="batch">
        if bought.source.packaging == :reel {
          <Reel batch={batch}/>
        } else {
          <Strip batch={batch}/>
        }
        if batch.count > 1 { <span class="count">"×{batch.count.with_commas()}"</span> }
      </div>
    }
  </div>
}

fn describe(batch: Batch) -> Text {
  "{batch.placed.with_commas()} placed, {batch.wasted.with_commas()} wasted, {batch.surplus.with_commas()} surplus"
}

pub view Reel(batch: Batch) {
  <svg class="reel" viewBox="-32 -32 64 64" role="img" aria-label="Reel: {describe(batch)}">
    <circle class="flange" r="31"/>
    for stretch in batch.stretches() {
      <circle
        class="wound {stretch.fate.name}"
        r="20"
        pathLength="100"
        transform="rotate(-90)"
        stroke-dasharray="{(stretch.length * 100.0).to_fixed(1)} 100"
        stroke-dashoffset={-stretch.start * 100.0}
      />
    }
    for radius in 14..28 by 2 { <circle class="turn" r={radius}/> }
    for angle in [60, 180, 300] {
      <path class="spoke" d="M0 -11V-30" transform="rotate({angle})"/>
    }
    <circle class="flange" r="11.5"/>
    <path class="arbor" d="M0 0V-7M0 0L6 3.5M0 0L-6 3.5"/>
    <circle class="hole" r="4"/>
  </svg>
}

const pocket_pitch = 8

// A longer strip is drawn longer, by two pockets for each digit of its length.
view Strip(batch: Batch) {
  live pockets = 3 + 2 * min("{batch.pieces()}".size, 5)
  live width = F64(@pockets * pocket_pitch)

  <svg
    viewBox="0 0 {@width} 22"
    width={@width * 1.15}
    role="img"
    aria-label="Strip: {describe(batch)}"
  >
    for stretch in batch.stretches() {
      <rect
        class="carrier {stretch.fate.name}"
        x={stretch.start * @width}
        width={stretch.length * @width}
        height="22"
      />
    }
    for pocket in 0..@pockets {
      <circle class="hole" cx={pocket * pocket_pitch + 4} cy="4.5" r="1.7"/>
      <rect class="pocket" x={pocket * pocket_pitch + 2} y="10" width="4" height="8" rx="0.8"/>
    }
  </svg>
}

pub view Legend() {
  <ul class="legend">
    for fate in Fate.all { <li class={fate.name}>{fate.label}</li> }
  </ul>
}
