// A board's lines as a spreadsheet, with a row for each part. A row whose role is "main" begins a
// line, and a substitute's row gives the reference of the line above it that it's for.
import csv
import unicode
import ./board { Line }
import ./csv_file { Unreadable, cell, is_blank_row, missing_column, on_row }
import ./entry { BreakEntry, LineEntry, OfferEntry, PartEntry }

const columns: List<Text> = [
  "Reference", "Description", "Per board", "Waste per loading", "Part number", "Role",
  "Tape multiple", "Tape stock", "Tape prices", "Reel size", "Reel stock", "Reel prices",
]

table Role   | words: Str {
  main       | "main"
  approved   | "approved"
  unapproved | "not approved"
}

pub fn write(lines: [Line]) -> Text {
  // Text columns are marked so that a spreadsheet won't turn a part number like 0402 into 402.
  var file = csv.Writer.for_people(',', [:words, :words, :general, :general, :words])
  file.write_row(columns)
  for line in lines.map(LineEntry.of) {
    for at, part in line.parts {
      role: Role = if at == 0 { :main } else if part.is_approved { :approved } else { :unapproved }
      shown = if at == 0 { line } else { LineEntry { reference: line.reference } }
      start: List<Text> = [
        shown.reference,
        shown.description,
        shown.per_board,
        shown.waste,
        part.number,
        role.words,
      ]
      file.write_row(start + offer_cells(part.tape) + offer_cells(part.reel))
    }
  }

  file.take_text()
}

fn offer_cells(terms: OfferEntry) -> List<Text> {
  [terms.multiple, terms.stock, terms.breaks.map(it => "{it.from}={it.price}").join("; ")]
}

// A line as the file has it, with the row that each of its parts is on.
type Gathered { typed: LineEntry, rows: List<Row> }
type Row { number: Size, per_board: Text, waste: Text }

// Reads every line, or else fails with the first thing that's wrong.
pub fn read(text: Str) -> List<Line> {
  claim if succeeds { result.all_distinct(line => line.id) }

  gathered = gather(text) catch csv.ParseError(problem) { fail Unreadable { message: "{problem}" } }
  if gathered.is_empty() { fail Unreadable { message: "It has no parts in it." } }

  var lines = List<Line>()
  for at, found in gathered {
    invariant lines.all_distinct(it => it.id) and every it in lines { it.id <= at }

    line = found.typed.to_line(at + 1) catch mistake {
      fail on_row(found.rows[mistake.part else 0].number, mistake.message)
    }

    for row in found.rows[1..] {
      check_figure(row.number, row.per_board, line.per_board, "pieces per board")
      check_figure(row.number, row.waste, line.waste, "waste per loading")
    }

    lines.push(line)
  }

  lines
}

// A substitute has no figures of its own, so a different one on its row would be dropped unseen.
fn check_figure(row: Size, written: Str, figure: Int, label: Str) {
  if unicode.trim(written).is_empty() or entry.read_count(written) == figure { return }
  fail on_row(
    row,
    "A substitute uses its line's {label}, which is {figure.with_commas()}. Give the same number, or leave the cell blank.",
  )
}

fn gather(text: Str) -> List<Gathered> {
  var file = csv.named_reader(text, ','), gathered = List<Gathered>()
  if missing_column(file, columns) is some(message) { fail Unreadable { message } }
  while file.next() {
    if not is_blank_row(file) { add_row(edit gathered, file) }
  }

  gathered
}

fn add_row(edit gathered: List<Gathered>, file: csv.Reader) {
  reference = cell(file, "Reference")
  role = Role.all.first_where(it => cell(file, "Role").equals_no_case_ascii(it.words))
    else fail on_row(file.row_number, "The role has to be main, approved or not approved.")

  (per_board, waste) = (cell(file, "Per board"), cell(file, "Waste per loading"))
  if role == :main {
    typed = LineEntry { reference, description: cell(file, "Description"), per_board, waste }
    gathered.push(Gathered { typed, rows: [] })
  }

  at = gathered.find_last_where(it => it.typed.reference == reference)
    else fail on_row(file.row_number, "No main part above it has the reference “{reference}”.")
  gathered[at].rows.push(Row { number: file.row_number, per_board, waste })
  gathered[at].typed.parts.push(PartEntry {
    number: cell(file, "Part number"),
    is_approved: role == :approved,
    tape: offer_from(
      cell(file, "Tape multiple"),
      cell(file, "Tape stock"),
      cell(file, "Tape prices"),
    ),
    reel: offer_from(cell(file, "Reel size"), cell(file, "Reel stock"), cell(file, "Reel prices")),
  })
}

fn offer_from(multiple: Str, stock: Str, prices: Str) -> OfferEntry {
  breaks = prices.split(';').list().map(pair => {
    (from, price) = pair.cut('=')
    BreakEntry { from, price: price else "" }
  })

  OfferEntry {
    is_sold: [multiple, stock, prices].any(it => not it.is_empty()),
    multiple,
    stock,
    breaks,
  }
}
