import ./model

fn view_of(csv: Str, definition: Str) -> Table {
  upload = Frozen.of(tables.parse("t", csv))
  names = upload.columns.map(it => it.name)
  tables.of_view("v", View(upload, definitions.parse(definition, names)))
}

test "a view has the model's cells, rows and columns" (seed: u64) {
  rows = model.messy_rows(seed, each(0, 1, 8))
  definition = model.some_definition(seed +% 1)
  view = view_of(model.csv_of(rows), definition.text())
  expected = model.view(rows, definition)
  expect List.filled_by(view.row_count, row => view.cells(row)) == expected.cells
  expect List.filled_by(view.row_count, row => view.uploaded_row(row)) == expected.rows
  expect view.columns.map(it => it.name) == expected.columns.map(at => "c{at}")
}

test "a value that only a removed row has is gone from the view" {
  view = view_of("a,b\n1,\n,x\n", `{"filled":["a"]}`)
  expect view.columns[1].is_unused()
}

test "a view that removes a row shares no grouping, even the one by no columns" {
  expect view_of("a,b\n1,\n,x\n", `{"filled":["a"]}`).view?.shares([]) == false
}

test "a view's id depends on each byte of its upload and its definition" {
  id = view_of("a\n1\n", `{}`).id()
  expect view_of("a\n1\n", `{}`).id() == id
  expect view_of("a\n1", `{}`).id() != id
  expect view_of("a\n1\n", `{ }`).id() != id
}
