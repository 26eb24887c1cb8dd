import ./board { Part }
import ./fixtures { line_of, own_part }
import ./sample

fn complaint(rows: [Str]) -> Text {
  _ = read("{columns.join(",")}\n{rows.join("\n")}") catch problem { return problem.message }
  "none"
}

const good_row = "R1,,1,0,A,Main,1,10,1=0.5,,,"

test "the sample board reads back, with or without Excel's byte order mark" {
  lines = sample.firefly_badge().lines
  expect read(each("", "\u{feff}") + write(lines)) == lines
}

test "text that a spreadsheet would run or change reads back" {
  text = each("=1+1", "0402", `A "B", C`, "'X", "-5V")
  line = Line { ..line_of(Part { ..own_part(), number: text }), reference: text, description: text }
  expect read(write([line])) == [line]
}

test "a substitute joins the line that it names, and not the nearest" {
  lines = read(
    "{columns.join(",")}\n{good_row}\nR2,,1,0,B,main,1,10,1=1,,,\nR1,,,,C,approved,1,10,1=1,,,"
  )
  expect lines.map(line => line.substitutes.size) == [1, 0]
}

test "what's wrong is reported with its row" {
  expect complaint([good_row, ",,,,,,,,,,,"]) == "none"
  expect complaint([]) == "It has no parts in it."
  expect complaint([good_row, "R1,,,,B,,1,10,1=1,,,"])
    == "Row 3: The role has to be main, approved or not approved."
  expect complaint([good_row, "R9,,,,B,approved,1,10,1=1,,,"])
    == "Row 3: No main part above it has the reference “R9”."
  expect complaint([good_row, "R1,,,,B,approved,1,10,,,,"]) == "Row 3: Cut tape needs a price."
  expect complaint([`R1,"open`]) != "none"
  expect read("Part,Qty\nA,1") fails Unreadable { message: "It has no column called “Reference”." }
}
