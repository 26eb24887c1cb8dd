import random
import ./board { Part }
import ./fixtures { awkward_text, line_of, own_part }
import ./quoting/stages
import ./random_boards { Limits, covered_lines, random_board, tight_board, up_to_shortages }
import ./slow_model { can_cover, lowest_stock }

// The reference and the part number of a line's row, both when it's covered and when it's short.
fn cells_for(text: Str) -> List<List<Text>> {
  line = Line { ..line_of(Part { ..own_part(), number: text }), reference: text }
  [1, 1_000_000].map(boards => {
    csv.rows(spreadsheet_csv(stages.quote_build([line], boards)), ',')[1][..2].map(it => copy it)
  })
}

test "a part number that a spreadsheet would take for a number is marked as text" {
  text = each("0022232021", "885012207072", "1E5", "3-4")
  expect cells_for(text) == List.filled(2, ["'{text}", "'{text}"])
}

test "a part number that a spreadsheet would take for text is left as it is" {
  text = each("RC0603FR-07330RL", "1N4148", "7447709100")
  expect cells_for(text) == List.filled(2, ["{text}", "{text}"])
}

// The lines that the file calls short without any doubt.
fn certainly_short(quoted: Quote) -> List<Line> {
  written = csv.rows(spreadsheet_csv(quoted), ',') catch problem { panic("{problem}") }
  quoted.lines.map(it => it.line).filter(line => {
    written.any(row => row[0] == line.reference and row[2] == "NOT ENOUGH STOCK")
  })
}

test "wherever the search stops, a line is called short outright only if no order covers it" (
  seed: u64,
) {
  set_time_limit(120s)
  var rng = random.new(seed)
  lines = random_board(edit rng, Limits { stock: 30, price: 0.20, per_board: 3 })
  quotes =
    up_to_shortages(3, boards => stages.quote_build(lines, boards, max_steps: rng.below(100)))
  for quoted in quotes {
    for line in certainly_short(quoted) {
      expect not can_cover([line] + covered_lines(quoted), quoted.boards, lowest_stock(lines))
    }
  }
}

test "no line is called short outright on a board that has a whole order" (seed: u64) {
  set_time_limit(120s)
  var rng = random.new(seed)
  lines = tight_board(edit rng, 2 + rng.below(9))
  expect certainly_short(stages.quote_build(lines, 1)).map(it => it.reference) == []
}

test "a supplier reads every name as the page has it, unless it could run as a formula" (
  seed: u64,
) {
  var rng = random.new(seed)
  (reference, number) = (awkward_text(edit rng), awkward_text(edit rng))
  line = Line { ..line_of(Part { ..own_part(), number }), reference }
  expected = [reference, number].map(it => if "=+-@".bytes.has(it[0]) { "'{it}" } else { it })

  // The line is covered at one size, and short at the other.
  file = supplier_csv(stages.quote_build([line], each(1, 1_000_000)))
  expect csv.rows(file, ',')[1][..2] == expected
}
