data Numbered { number: Int }

Numbered is csv.Csv

table TypedCell | written: Str {
  word          | "A1"
  empty         | ""
  ditto         | "\""
  padded_ditto  | "\"  "
}

test "a file that's typed a row to a line is read whole, or refused" (
  rows: List<(TypedCell, TypedCell)>,
) {
  ending = each("\n", "\r\n")
  var text = "team,number,gate"
  for at, row in rows { text.add("{ending}{row.0.written},{at},{row.1.written}") }
  if text.has('"') {
    expect parse<Numbered>(text) fails _
  } else {
    expect parse<Numbered>(text) == List.filled_by(rows.size, number => Numbered { number })
  }
}

test "no two ditto marks in a column can swallow a row" {
  (first, second) = (each(0..4), each(0..4))
  (column, mark, ending) = (each(0..4), each("\"", "\" "), each("\n", "\r\n"))
  var text = "team,number,stand,gate{ending}"
  for at in 0..4 {
    var cells: List<Str> = ["A", "1", "B", "C"]
    if at == first or at == second {
      cells[column] = if at == min(first, second) { mark } else { "\"" }
    }

    text.add("{cells.join(",")}{ending}")
  }

  expect refusal(text).contains("on line {min(first, second) + 2}")
}

fn refusal(text: Str) -> Text {
  rows = parse<Numbered>(text) catch e { return "{e}" }
  "none, and {rows.size} rows were read"
}

test "a cell of several lines is refused if it begins with a comma or a line ending" {
  cell = "\"{each("", "   ")}{each(",a\nb", "\n", "\r\nb", ",\r\n")}\""
  expect parse<Numbered>("\u{feff}\nNumber,{cell}\n1,a\n") fails DittoMark { line: 2 }

  // The line is the one that the row starts on, though the cell starts on the next.
  expect parse<Numbered>("number,note,gate\n1,\"a\nb\",c\n\n2,\"a\nb\",{cell}\n") fails DittoMark {
    line: 5,
  }
}

test "other quoted cells are read" {
  cell =
    each("", " ", ",", ", see above", "charter,\nlate gate", " a\n,b", "\"\"\n", "\t\n", "\ra\n")
  expect parse<Numbered>("number,note\n1,\"{cell}\"\n2,a\n").map(row => row.number) == [1, 2]
}

test "of a ditto mark and another fault, the earlier is reported" {
  (marks, fault) = ("1,\"\n2,\"\n", each("x,a\n", "1\n", "1,a\"b\n"))
  expect refusal("Number,gate\n{fault}{marks}") == refusal("Number,gate\n{fault}")
  expect refusal("{each("other,gate", "number,Number")}\n{marks}").contains("on line 1")
  expect parse<Numbered>("Number,gate\n{marks}{fault}") fails DittoMark { line: 2 }
}

test "a ditto mark is reported ahead of a bad cell on its own line" {
  expect parse<Numbered>("number,gate\nx,\"\n2,\"\n") fails DittoMark { line: 2 }
}
