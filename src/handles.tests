fn table_named(name: Str) -> Frozen<Table> fails Refusal {
  Frozen.of(tables.parse(name, "a,b\n1,2\n"))
}

// Puts the id of the table t in place of each T.
fn spelled(handle: Str) -> Text { handle.replace("T", table_named("t").id()) }

test "a handle reads back as its rule" {
  handle =
    spelled(each("key/T/", "key/T/0,1", "dependency/T//0", "dependency/T/1/0", "link/T/1,0/T/0,1"))
  expect of(parse(handle, table_named)) == handle
}

test "a damaged handle is refused" {
  handle = spelled(
    each(
      "",
      "key/T",
      "key/T/2",
      "key/T/0,0",
      "key/T/0,",
      "key/T/-1",
      "key/T/0/1",
      "dependency/T/0/2",
      "link/T/0/T/0,1",
    )
  )
  expect parse(handle, table_named) fails Refusal { code: :bad_request, .. }
}

test "a handle doesn't work on another table of the same name" {
  expect parse("key/t@0123456789abcdef/0", table_named) fails Refusal { code: :unknown_table, .. }
}
