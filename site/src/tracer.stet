// Keeps the curve of costs up to date. That takes a few hundred quotes, so on a large board it's
// done in slices, and the page stays usable meanwhile.
import ./board { Boards, Line }
import ./curve { Sample }
import ./desk
import ./shelf { Lot }
import ./sizes
import ./slices { Slice }

// All that a curve depends on.
type Subject { lines: List<Line>, lots: List<Lot>, top: Boards }

var traced = List<Sample>()
var traced_for: Subject? = none

live subject = Subject { lines: desk.lines, lots: desk.lots_in_use, top: @top }

// While this is true, the samples are an earlier curve's, apart from the current one.
pub live is_busy = @traced_for != @subject
pub live top = sizes.top_for(desk.boards)
pub live current = curve.sample_of(desk.quoted)
pub live samples = curve.including(@traced, @current)

task trace_curve {
  restart on @subject

  wanted = copy @subject
  var found = List<Sample>(), slice = Slice()
  for size in sizes.up_to(wanted.top) {
    await slice.allow(wanted.lines.size)
    curve.extend_to(edit found, wanted.lines, size, wanted.lots)
  }

  (@traced, @traced_for) = (found, wanted)
}
