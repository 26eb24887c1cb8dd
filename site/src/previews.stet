// Keeps the totals beside "Combine these lines" up to date. Each is a quote of the whole board, so
// they're done in slices, as the curve is.
import ./board { PartNumber }
import ./combining
import ./desk
import ./money { Usd }
import ./recording { Build }
import ./tracer { slice_time }

var previewed: Build? = none
var found = Map<PartNumber, Usd?>()

pub live proposals = combining.proposals(desk.lines)

// It's empty until they're ready, so a total for an earlier build is never shown.
pub live totals = if @previewed == desk.this_build { @found } else { Map<PartNumber, Usd?>() }

task work_out_totals {
  restart on desk.this_build

  build = copy desk.this_build
  var so_far = Map<PartNumber, Usd?>(), slice_start = Clock.monotonic()
  for it in @proposals.values().filter(it => it.too_large is none) {
    if Clock.monotonic() - slice_start > slice_time {
      await sleep(1ms)
      slice_start = Clock.monotonic()
    }

    so_far[it.number] = combining.total_after(build, it.number)
  }

  (@previewed, @found) = (build, so_far)
}
