import ./board { Part }
import ./fixtures { line_of, own_part }

// The reference and the part number of a line's row, both when it's covered and when it's short.
fn cells_for(text: Str) -> List<List<Text>> {
  line = Line { ..line_of(Part { ..own_part(), number: text }), reference: text }
  [1, 1_000_000].map(boards => {
    csv.rows(to_csv(quote.quote_build([line], boards)), ',')[1][..2].map(it => copy it)
  })
}

test "a part number that a spreadsheet would take for a number is marked as text" {
  text = each("0022232021", "885012207072", "1E5", "3-4")
  expect cells_for(text) == List.filled(2, ["'{text}", "'{text}"])
}

test "any other is left as it is" {
  text = each("RC0603FR-07330RL", "1N4148", "7447709100")
  expect cells_for(text) == List.filled(2, ["{text}", "{text}"])
}
