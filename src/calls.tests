import ./rules { Columns }

fn first_column_of(name: Str) -> Columns {
  Columns { table: Frozen.of(tables.parse(name, "id\n1\n")), columns: [0] }
}

fn names_read_by(task: Task) -> Text { ["a", "b", "c"].filter(name => task.reads(name)).join("") }

test "a call keeps just its own tables from being dropped" {
  (a, b) = (first_column_of("a"), first_column_of("b"))
  expect names_read_by(:dependencies(Query { table: a.table })) == "a"
  expect names_read_by(:links(a.table, b.table, Bounds {})) == "ab"
  expect names_read_by(:page(:key(a), 0, 1)) == "a"
  expect names_read_by(:page(:link(a, b), 0, 1)) == "ab"
}
