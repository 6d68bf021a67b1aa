import ./groupings
import ./keys

test "a page of long rows stops early, and says where to go on" {
  table = Frozen.of(tables.parse("t", "a\n" + "{"x".repeat(300_000)}\n".repeat(4)))
  finding = keys.finding(groupings.of_no_columns(table).split_by(0))
  expect page(finding, 0, 10).next == 2
  expect page(finding, 2, 10).rows.map(it => it.row) == [4]
}
