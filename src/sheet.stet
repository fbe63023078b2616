// Reads CSV as a spreadsheet saves it. Columns are found by their headings, in any mix of capitals,
// and the others are ignored.
import csv

pub fn parse<Row: csv.Csv + Owned>(text: Str) -> List<Row> {
  changes = heading_changes(text, csv.column_names<Row>())
  if changes.is_empty() { return decode<Row>(text) }

  renamed = csv.with_changes(text, csv.Writer.for_programs(','), changes) catch csv.MissingRow(_) {
    panic("the header was just read")
  }

  decode<Row>(renamed)
}

fn decode<Row: csv.Csv + Owned>(text: Str) -> List<Row> {
  options = csv.Options {
    header_rules: csv.HeaderRules { duplicate_names: :first },
    max_row_bytes: text.size,
  }

  csv.decode_with<Row>(text, options, records: csv.RecordOptions { trim_cells: true })
}

// Returns the changes that put the headings that are read into small letters, since the CSV library
// matches them exactly. Ignored columns may share a name. One that's read may not, since either
// could be meant.
fn heading_changes(text: Str, columns: [Text]) -> List<csv.Change> {
  var header = csv.reader(text, ','), changes = List<csv.Change>()
  if not header.next() { return changes }

  names = header.row.map(name => name.lower_ascii())
  for column in columns {
    if names.count(name => name.trim() == column) > 1 {
      fail csv.ParseError { line: header.line, kind: :duplicate_column }
    }

    if names.find_where(name => name.trim() == column) is some(at) and names[at] != header.row[at] {
      changes.push(:set(header.row_number, at, names[at]))
    }
  }

  changes
}
