import ./rules { Columns, Exception }
import ./tables

test "a page of long rows stops early, and says where to go on" {
  table = Frozen.of(tables.parse("t", "a\n" + "{"x".repeat(300_000)}\n".repeat(4)))
  finding = Finding {
    rule: :key(Columns { table, columns: [0] }),
    exceptions: List.filled_by(3, at => Exception { row: u32(at + 1), clashes_with: 0 }),
  }

  expect page(finding, 0, 10).next == 2
  expect page(finding, 2, 10).rows.map(it => it.row) == [4]
}
