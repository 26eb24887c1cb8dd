// The build sizes that the slider stops at and the chart is drawn from.
import ./board { Boards }

// The scale runs to 10,000 boards, or to the next power of ten if the build is larger.
pub fn top_for(boards: Boards) -> Boards {
  if boards <= 10_000 { 10_000 } else if boards <= 100_000 { 100_000 } else { 1_000_000 }
}

// Round numbers from 1 to `top`, spaced about evenly on a logarithmic scale.
pub fn up_to(top: Boards) -> List<Boards> {
  var found = List<Boards>(), size = 1
  while size <= top {
    found.push(size)
    size += step_after(size)
  }

  found
}

fn step_after(size: Int) -> Int {
  match size {
    0..=49 => 1
    50..=99 => 2
    100..=199 => 5
    200..=499 => 10
    else => 10 * step_after(size / 10)
  }
}

test "the sizes include the round numbers, and end at the top" {
  all = up_to(10_000)
  expect all[..3] == [1, 2, 3] and all.last() == 10_000
  expect all.has(25) and all.has(100) and all.has(250) and all.has(1000) and all.has(2500)
  expect top_for(10_000) == 10_000 and top_for(10_001) == 100_000
}
