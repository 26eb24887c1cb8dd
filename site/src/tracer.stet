// Keeps the curve of costs up to date. That takes a few hundred quotes, so on a large board it's
// done in slices, and the page stays usable meanwhile.
import ./curve { Sample }
import ./desk
import ./sizes
import ./slices { Slice }

var traced = List<Sample>()

pub var is_busy = true
pub live top = sizes.top_for(desk.boards)
pub live current = curve.sample_of(desk.quoted)
pub live samples = curve.including(@traced, @current)

task trace_curve {
  restart on desk.lines, desk.lots_in_use, @top

  @is_busy = true
  var found = List<Sample>(), slice = Slice()
  for size in sizes.up_to(@top) {
    await slice.allow(desk.lines.size)
    curve.extend_to(edit found, desk.lines, size, desk.lots_in_use)
  }

  (@traced, @is_busy) = (found, false)
}
