// Keeps the totals beside "Combine these lines", and the advice to approve, up to date. Each is a
// quote of the whole board, so they're done in slices, as the curve is.
import ./approving { Approval }
import ./board { PartNumber }
import ./build { Build }
import ./combining
import ./desk
import ./money { Usd }
import ./slices { Slice }

// What has been worked out for one build.
type Preview<T> { build: Build, found: T }

// It's none for any other build, so that an earlier figure is never shown.
fn found_for<T: Copy>(wanted: Build, latest: Preview<T>?) -> T? {
  if latest is some(it) and it.build == wanted { it.found } else { none }
}

// A total is none if the order would be incomplete.
type TotalsByPart = Map<PartNumber, Usd?>

var latest_totals: Preview<TotalsByPart>? = none

pub live proposals = combining.proposals(desk.lines)

// It's empty until they're all ready.
pub live totals: TotalsByPart = found_for(desk.this_build, @latest_totals) else Map()

task work_out_totals {
  restart on desk.this_build

  build = copy desk.this_build
  var so_far: TotalsByPart = Map(), slice = Slice()
  for it in @proposals.values().filter(it => it.too_large is none) {
    await slice.allow(build.board.lines.size)
    so_far[it.number] = combining.total_after(build, it.number)
  }

  @latest_totals = Preview { build, found: so_far }
}

type ApprovalsById = Map<Int, List<Approval>>

var latest_approvals: Preview<ApprovalsById>? = none

// On a large board these arrive a few lines at a time, from the top.
pub live approvals: ApprovalsById = found_for(desk.this_build, @latest_approvals) else Map()

task work_out_approvals {
  restart on desk.this_build

  (build, shown) = (copy desk.this_build, copy desk.quoted)
  opening = shown.opening()
  var so_far: ApprovalsById = Map(), slice = Slice(), last_shown = Clock.monotonic()
  for position, line in build.board.lines {
    await slice.allow(line.substitutes.size)
    for number in approving.worth_trying(shown, position, opening) {
      await slice.allow(build.board.lines.size)
      gain = approving.gain(build, shown, position, number) else continue
      so_far.get_or_insert(line.id, []).push(Approval { number, gain })
    }

    // Laying out a long page takes more time than a slice does, so it's not done for each.
    if Clock.monotonic() - last_shown > 1s {
      @latest_approvals = Preview { build, found: so_far }
      last_shown = Clock.monotonic()
    }
  }

  @latest_approvals = Preview { build, found: so_far }
}
