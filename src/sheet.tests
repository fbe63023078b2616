data Numbered { number: Int }

Numbered is csv.Csv

table TypedCell | written: Str {
  word          | "A1"
  empty         | ""
  ditto         | "\""
  padded_ditto  | "\"  "
}

test "a file that's typed a row to a line is read whole, or refused" (
  rows: List<(TypedCell, TypedCell)>,
) {
  ending = each("\n", "\r\n")
  var text = "team,number,gate"
  for at, row in rows { text.add("{ending}{row.0.written},{at},{row.1.written}") }
  if text.has('"') {
    expect parse<Numbered>(text) fails _
  } else {
    expect parse<Numbered>(text) == List.filled_by(rows.size, number => Numbered { number })
  }
}

test "no two ditto marks in a column can swallow a row" {
  (first, second) = (each(0..4), each(0..4))
  (column, mark, ending) = (each(0..4), each("\"", "\" "), each("\n", "\r\n"))
  var text = "team,number,stand,gate{ending}"
  for at in 0..4 {
    var cells: List<Str> = ["A", "1", "B", "C"]
    if at == first or at == second {
      cells[column] = if at == min(first, second) { mark } else { "\"" }
    }

    text.add("{cells.join(",")}{ending}")
  }

  expect refusal(text).contains("on line {min(first, second) + 2}")
}

fn refusal(text: Str) -> Text {
  rows = parse<Numbered>(text) catch e { return "{e}" }
  "none, and {rows.size} rows were read"
}
