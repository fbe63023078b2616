// Reads CSV as a spreadsheet saves it. Columns are found by their headings, in any mix of capitals,
// and the others are ignored.
import csv

pub data DittoMark { line: Size }

pub DittoMark is Shown {
  fn text(self) -> LogLine {
    "a quote that looks like a ditto mark would swallow the rows after it, on line {@line}"
  }
}

// Of a ditto mark and another fault, the one on the earlier line is reported. The mark wins a tie.
pub fn parse<Row: csv.Csv + Owned>(text: Str) -> List<Row> {
  ditto = find_ditto_mark(text)
  rows = decode_ignoring_ditto_marks<Row>(text) catch e {
    line = match e {
      csv.ParseError(fault) => Int(fault.line)
      csv.RecordError(fault) => fault.line
    }

    if ditto is some(mark) and mark.line <= line { fail mark }
    fail e
  }

  if ditto is some(mark) { fail mark }
  rows
}

// Stops at any invalid CSV, which decoding reports.
fn find_ditto_mark(text: Str) -> DittoMark? {
  if not text.has('"') { return none }  // This spares most files a second reading.

  var rows = csv.reader(text, ',')
  while (rows.next() catch csv.ParseError(_) { false }) {
    if rows.row.any(cell => is_between_ditto_marks(cell)) { return DittoMark { line: rows.line } }
  }

  none
}

// To CSV, two ditto marks enclose one cell, which begins with whatever ended the first mark's cell.
// Only a quoted cell can hold a line ending.
fn is_between_ditto_marks(cell: Str) -> Bool {
  cell.has('\n') and [",", "\n", "\r\n"].any(end => cell.trim_chars(" ").starts_with(end))
}

fn decode_ignoring_ditto_marks<Row: csv.Csv + Owned>(text: Str) -> List<Row> {
  renamed = with_lowercase_headings(text, csv.column_names<Row>())
  source: Str = renamed else text
  options = csv.Options {
    header_rules: csv.HeaderRules { duplicate_names: :first },
    max_row_bytes: source.size,
  }

  csv.decode_with<Row>(source, options, records: csv.RecordOptions { trim_cells: true })
}

// Returns none if these columns' headings are in small letters already, to save copying the file.
fn with_lowercase_headings(text: Str, columns: [Text]) -> Text? {
  changes = heading_changes(text, columns)
  if changes.is_empty() { return none }

  csv.with_changes(text, csv.Writer.for_programs(','), changes) catch csv.MissingRow(_) {
    panic("the header was just read")
  }
}

// Returns the changes that put the headings that are read into small letters, since the CSV library
// matches them exactly. Ignored columns may share a name. One that's read may not, since either
// could be meant.
fn heading_changes(text: Str, columns: [Text]) -> List<csv.Change> {
  var header = csv.reader(text, ','), changes = List<csv.Change>()
  if not header.next() { return changes }

  names = header.row.map(name => name.lower_ascii())
  for column in columns {
    if names.count(name => name.trim() == column) > 1 {
      fail csv.ParseError { line: header.line, kind: :duplicate_column }
    }

    if names.find_where(name => name.trim() == column) is some(at) and names[at] != header.row[at] {
      changes.push(:set(header.row_number, at, names[at]))
    }
  }

  changes
}
