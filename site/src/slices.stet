// Long work is done in slices, so that the page stays usable meanwhile.

// A slice ends after this long, or once it has quoted this many lines. A test's clock stands still
// while the page works, so without the count no test would see the page between two slices.
const longest = 25ms
const most_lines = 5000

pub type Slice { start: MonotonicTime, lines: Int = 0 }

pub fn Slice.new() -> Slice { Slice { start: Clock.monotonic() } }

// Call this before quoting that many more lines. It waits for the next slice if this one is over.
pub fn Slice.allow(edit self, lines: Size) {
  if @lines >= most_lines or Clock.monotonic() - @start > longest {
    await sleep(1ms)
    self = Slice()
  }

  @lines += lines
}
