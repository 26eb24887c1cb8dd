// Keeps the totals beside "Combine these lines", and the advice to approve, up to date. Each is a
// quote of the whole board, so they're done in slices, as the curve is.
import ./approving { Approval }
import ./board { PartNumber }
import ./combining
import ./desk
import ./money { Usd }
import ./recording { Build }
import ./slices { Slice }

var previewed: Build? = none
var found = Map<PartNumber, Usd?>()

pub live proposals = combining.proposals(desk.lines)

// It's empty until they're ready, so a total for an earlier build is never shown.
pub live totals = if @previewed == desk.this_build { @found } else { Map<PartNumber, Usd?>() }

task work_out_totals {
  restart on desk.this_build

  build = copy desk.this_build
  var so_far = Map<PartNumber, Usd?>(), slice = Slice()
  for it in @proposals.values().filter(it => it.too_large is none) {
    await slice.allow(build.board.lines.size)
    so_far[it.number] = combining.total_after(build, it.number)
  }

  (@previewed, @found) = (build, so_far)
}

var advised: Build? = none
var advice = Map<Int, List<Approval>>()

// These are by their lines' ids. None is ever for an earlier build.
pub live approvals = if @is_advice_current { @advice } else { Map<Int, List<Approval>>() }
live is_advice_current = @advised == desk.this_build

task work_out_advice {
  restart on desk.this_build

  (build, shown) = (copy desk.this_build, copy desk.quoted)
  opening = shown.opening()
  var so_far = Map<Int, List<Approval>>(), slice = Slice(), last_shown = Clock.monotonic()
  for position, line in build.board.lines {
    await slice.allow(line.substitutes.size)
    for number in approving.worth_trying(shown, position, opening) {
      await slice.allow(build.board.lines.size)
      gain = approving.gain(build, shown, position, number) else continue
      so_far.get_or_insert(line.id, []).push(Approval { number, gain })
    }

    // Laying out a long page takes more time than a slice does, so it's not done for each.
    if Clock.monotonic() - last_shown > 1s {
      (@advised, @advice, last_shown) = (copy build, copy so_far, Clock.monotonic())
    }
  }

  (@advised, @advice) = (build, so_far)
}
