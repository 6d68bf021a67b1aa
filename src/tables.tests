import ./refusal { Refusal }

fn rows_of(upload: Str) -> List<List<Text>> {
  table = parse("t", upload)
  List.filled_by(table.row_count, row => table.cells(row))
}

expect rows_of("a,b\r\n1,\"x,\ny\"\r\n1,") == [["1", "x,\ny"], ["1", ""]]
expect rows_of("a\n1\n\n2\n") == [["1"], [""], ["2"]]
expect rows_of("a,b\n").is_empty()
expect parse("t", "\u{feff}\"id\"\n1\n").columns[0].name == "id"
expect parse("t", "a\n1\n").version != parse("t", "a\n2\n").version

test "an upload that isn't a whole table is refused" {
  upload = each("", "a,a\n", "a,\n", "a,b\n1\n", "a,b\n1,2,3\n", "a,b\n\n1,2\n", "a\n\"1\n")
  expect parse("t", upload) fails Refusal { code: :bad_csv, .. }
  expect parse("t", ['a', '\n', 0xff]) fails Refusal { code: :bad_csv, .. }
}

test "a table may have 256 columns, and no more" {
  header = List.filled_by(256, at => "c{at}").join(",")
  expect parse("t", header).columns.size == 256
  expect parse("t", "{header},extra") fails Refusal { code: :too_large, .. }
}

test "a row may have a mebibyte, and no more" {
  cell = "x".repeat(1 << 20)
  expect parse("t", "a\n{cell}").row_count == 1
  expect parse("t", each("a,b\n{cell},y", "{cell},b")) fails Refusal { code: :too_large, .. }
}

test "every cell reads back as it was written" (rows: List<(Text, Text)>) {
  var writer = csv.Writer.for_programs(',')
  writer.write_row(["a", "b"])
  for (a, b) in rows { writer.write_row([a, b]) }
  expect rows_of(writer.take_text()).map(cells => (cells[0], cells[1])) == rows
}
