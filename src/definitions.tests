fn treatments_of(definition: Str) -> List<Treatment> { parse(definition, ["a", "b"]).treatments }

// What each of the two columns makes of this cell.
fn cleaned(definition: Str, cell: Str) -> List<Text> {
  treatments_of(definition).map(it => copy it.cleaning.apply(cell))
}

fn admitted(definition: Str, cells: [Str]) -> List<Text> {
  treatment = treatments_of(definition)[0]
  cells.filter(cell => treatment.admits(cell)).map(cell => copy cell)
}

test "trim removes spaces at both ends, and no other blanks" {
  (cell, trimmed) =
    each(("  x y ", "x y"), ("   ", ""), (" \tx\n ", "\tx\n"), ("\u{a0}x", "\u{a0}x"))
  expect cleaned(`{"trim":["a"]}`, cell) == [trimmed, cell]
}

test "unpad removes a number's leading zeros, and keeps one digit" {
  (cell, unpadded) = each(("007", "7"), ("0100", "100"), ("000", "0"), ("0", "0"))
  expect cleaned(`{"unpad":["b"]}`, cell) == [cell, unpadded]
}

test "unpad leaves alone a cell that isn't all digits" {
  cell = each("", "-07", "+07", "0A", "00.5", " 07", "0\u{663}")
  expect cleaned(`{"unpad":["*"]}`, cell) == [cell, cell]
}

test "a star adds to what a column is given by name" {
  definition = `{"empty":{"a":["-"],"*":["NULL"]}}`
  expect cleaned(definition, "-") == ["", "-"]
  expect cleaned(definition, "NULL") == ["", ""]
}

test "texts go through their own column's earlier steps, however the fields are written" {
  definition = `{"empty":{"*":[" 00"]},"unpad":["a"],"trim":["*"]}`
  expect cleaned(definition, "000 ") == ["", "000"]
  expect cleaned(definition, "00 ") == ["", ""]
}

test "rows are chosen by their cleaned cells" {
  cells: List<Str> = ["", "-", "7", "007", "8"]
  expect admitted(`{"filled":["a","a"],"empty":{"a":["-"]}}`, cells) == ["7", "007", "8"]
  expect admitted(`{"where":{"a":["07"]},"unpad":["a"]}`, cells) == ["7", "007"]
  expect admitted(`{"where":{"a":["-"]},"empty":{"a":["-"]}}`, cells) == ["", "-"]
  expect admitted(`{"where":{"a":["","8"]},"filled":["a"]}`, cells) == ["8"]
  expect admitted(`{"where":{"a":[]}}`, cells).is_empty()
}

expect treatments_of(`{"without":["a","a"]}`).map(it => it.is_left_out) == [true, false]

fn refusal_of(definition: Str) -> Refusal? {
  _ = treatments_of(definition) catch why { return why }
  none
}

test "a bad definition is refused, with what's wrong" {
  (definition, message) = each(
    ("", "the definition must be JSON, but is empty"),
    (`{`, "the definition must be JSON, but ends too soon"),
    (`{} {}`, "the definition must be JSON, but has a syntax error at byte 3"),
    (`{"empty":{"a":["\ud800"]}}`, "the definition has half a surrogate pair"),
    (`[]`, "the definition must be an object"),
    (`{"strip":["a"]}`, "a definition has no field strip"),
    (`{"trim":["A"]}`, "the table has no column A"),
    (`{"empty":{"c":[]}}`, "the table has no column c"),
    (`{"filled":["*"]}`, "the table has no column *"),
    (`{"where":{"*":["x"]}}`, "the table has no column *"),
    (`{"without":["*"]}`, "the table has no column *"),
    (`{"trim":["a"],"trim":["b"]}`, "the definition has trim twice"),
    (`{"empty":{"a":[],"\u0061":[]}}`, "empty has a twice"),
    (`{"trim":"a"}`, "trim must be a list of strings"),
    (`{"unpad":null}`, "unpad must be a list of strings"),
    (`{"empty":null}`, "empty must be an object"),
    (`{"where":["a"]}`, "where must be an object"),
    (`{"where":{"a":[1]}}`, "a in where must be a list of strings"),
    (`{"without":["b","a"]}`, "a view can't leave out every column"),
  )
  expect refusal_of(definition) == bad(message)
}
