// The shelf as a spreadsheet, with a row for each lot.
import csv
import ./csv_file { Unreadable, cell, is_blank_row, missing_column, on_row }
import ./entry { LotEntry }
import ./shelf { Lot, Shelf, max_lots }

const columns: List<Text> = ["Part number", "Pieces"]

pub fn write(lots: [Lot]) -> Text {
  // Part numbers are marked so that a spreadsheet won't turn one like 0402 into 402.
  var file = csv.Writer.for_people(',', [:words])
  file.write_row(columns)
  for lot in lots { file.write_row([lot.number, "{lot.pieces}"]) }
  file.take_text()
}

// Reads every lot, or else fails with the first thing that's wrong.
pub fn read(text: Str) -> Shelf {
  var file = csv.named_reader(text, ',') catch problem { fail not_csv(problem, 0) }
  if missing_column(file, columns) is some(message) { fail on_row(file.row_number, message) }

  var lots = List<Lot>(), breaks_in_cells = 0
  loop {
    has_row = file.next() catch problem { fail not_csv(problem, breaks_in_cells) }
    if not has_row { return Shelf { lots } }
    breaks_in_cells += file.row.sum(it => it.bytes.count(byte => byte == '\n'))
    if is_blank_row(file) { continue }
    if lots.size >= max_lots {
      fail on_row(file.row_number, "The shelf holds {max_lots.with_commas()} lots at most.")
    }

    typed = LotEntry { number: cell(file, "Part number"), pieces: cell(file, "Pieces") }
    lots.push(typed.to_lot() catch mistake { fail on_row(file.row_number, mistake.message) })
  }
}

// The reader counts lines, and a line break inside an earlier cell began no new row.
fn not_csv(problem: csv.ParseError, breaks_in_cells: Size) -> Unreadable {
  on_row(problem.line - breaks_in_cells, "It can't be read as CSV, since {problem.kind.message()}.")
}
