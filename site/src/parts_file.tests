import random { Rng }
import ./board { Part }
import ./fixtures { line_of, own_part }
import ./sample

fn complaint(rows: [Str]) -> Text {
  _ = read("{columns.join(",")}\n{rows.join("\n")}") catch problem { return problem.message }
  "none"
}

const good_row = "R1,,1,0,A,Main,1,10,1=0.5,,,"

test "the sample board reads back, with or without Excel's byte order mark" {
  lines = sample.firefly_badge().lines
  expect read(each("", "\u{feff}") + write(lines)) == lines
}

test "text that a spreadsheet would run or change reads back" {
  text = each("=1+1", "0402", `A "B", C`, "'X", "-5V")
  line = Line { ..line_of(Part { ..own_part(), number: text }), reference: text, description: text }
  expect read(write([line])) == [line]
}

test "a substitute joins the line that it names, and not the nearest" {
  lines = read(
    "{columns.join(",")}\n{good_row}\nR2,,1,0,B,main,1,10,1=1,,,\nR1,,,,C,approved,1,10,1=1,,,"
  )
  expect lines.map(line => line.substitutes.size) == [1, 0]
}

test "what's wrong with a parts list is reported with its row" {
  expect complaint([good_row, ",,,,,,,,,,,"]) == "none"
  expect complaint([]) == "It has no parts in it."
  expect complaint([good_row, "R1,,,,B,,1,10,1=1,,,"])
    == "Row 3: The role has to be main, approved or not approved."
  expect complaint([good_row, "R9,,,,B,approved,1,10,1=1,,,"])
    == "Row 3: No main part above it has the reference “R9”."
  expect complaint([good_row, "R1,,,,B,approved,1,10,,,,"]) == "Row 3: Cut tape needs a price."
  expect complaint([`R1,"open`]) != "none"
  expect read("Part,Qty\nA,1") fails Unreadable { message: "It has no column called “Reference”." }
}

// A cell for a row of a line whose figure is `figure`, and whether it agrees with that.
fn figure_cell(edit rng: Rng, figure: Int) -> (Text, Bool) {
  match rng.below(12) {
    0 => ("{rng.below(2) * (figure + 1)}", false)
    1 => ("many", false)
    2..=4 => ("{figure}", true)
    5 => (" 0{figure}", true)
    6 => ("\"{figure.with_commas()}\"", true)
    7 => ("\u{a0}", true)
    else => ("", true)
  }
}

test "a list opens just if every figure on it is the one that its line uses" (seed: u64) {
  var rng = random.new(seed), rows = List<Text>(), wrong_rows = List<Int>()
  figures = List.filled_by(2, _ => (1 + rng.below(2000), 1 + rng.below(2000)))
  for at, (per_board, waste) in figures {
    rows.push("R{at},,{per_board},{waste},OWN,main,1,10,1=1,,,")
  }

  for number in 0..3 {
    at = rng.below(2)
    (per_board, waste) =
      (figure_cell(edit rng, figures[at].0), figure_cell(edit rng, figures[at].1))
    role = if rng.below(2) == 0 { "approved" } else { "not approved" }
    rows.push("R{at},,{per_board.0},{waste.0},ALT{number},{role},1,10,1=1,,,")
    if not (per_board.1 and waste.1) { wrong_rows.push(rows.size + 1) }
  }

  said = complaint(rows.map(row => row[..]))
  expect (said == "none") == wrong_rows.is_empty()
  expect said == "none" or wrong_rows.any(row => said.starts_with("Row {row}: A substitute uses"))
}
