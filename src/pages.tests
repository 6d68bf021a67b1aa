import ./definitions
import ./groupings
import ./keys
import ./views { View }

test "a page of long rows stops early, and says where to go on" {
  table = Frozen.of(tables.parse("t", "a\n" + "{"x".repeat(300_000)}\n".repeat(4)))
  finding = keys.finding(groupings.of_no_columns(table).split_by(0))
  expect page(finding, 0, 10).next == 2
  expect page(finding, 2, 10).rows.map(it => it.row) == [4]
}

test "a view's page shows the numbers and the whole rows that were uploaded" {
  upload = Frozen.of(tables.parse("t", "a,b\nw,\nx,01\ny,\nz,1\n"))
  definition = definitions.parse(`{"unpad":["b"],"filled":["b"],"without":["a"]}`, ["a", "b"])
  view = Frozen.of(tables.of_view("v", View(upload, definition)))
  expect json.encode(page(keys.finding(groupings.of_no_columns(view).split_by(0)), 0, 10))
    == `{"total":1,"rows":[{"row":4,"cells":["z","1"],"clashes_with":{"row":2,"cells":["x","01"]}}]}`
}
