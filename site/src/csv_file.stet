// What reading a parts list and reading a shelf's file have in common.
import csv

// Why a file is refused.
pub data Unreadable { message: Text }

pub fn on_row(row: Size, message: Str) -> Unreadable {
  Unreadable { message: "Row {row}: {message}" }
}

// Says which of these columns the file lacks, or is none if it has them all.
pub fn missing_column(file: csv.Reader, columns: [Text]) -> Text? {
  missing = try columns.first_where(name => not file.names.has(name))
  "It has no column called “{missing}”."
}

pub fn is_blank_row(file: csv.Reader) -> Bool { file.row.all(it => it.is_blank()) }

pub fn cell(file: csv.Reader, name: Str) -> Text {
  written = csv.unescape_formula(file.get(name) else panic("the columns were checked"))
  written.trim()
}
