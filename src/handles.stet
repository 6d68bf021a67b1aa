// A handle spells out its rule, as in key/accounts@HASH/0,2. So the server keeps nothing for it,
// and it works on any connection for as long as its tables are there.
import ./refusal { Refusal, refusal }
import ./rules { Columns, Rule }
import ./tables { Table }

pub fn of(rule: Rule) -> Text {
  match rule {
    :key(key) => "key/{text_of(key)}"
    :dependency(from, target) => "dependency/{text_of(from)}/{target}"
    :link(from, to) => "link/{text_of(from)}/{text_of(to)}"
  }
}

fn text_of(set: Columns) -> Text {
  "{set.table.id()}/{set.columns.map(column => "{column}").join(",")}"
}

pub fn parse(handle: Str, table_named: fn(Str) -> Frozen<Table> fails Refusal) -> Rule {
  match handle.split('/').list() {
    ["key", id, columns] => :key(parse_set(id, columns, table_named))
    ["dependency", id, columns, target] => {
      from = parse_set(id, columns, table_named)
      :dependency(from, parse_column(from.table.value, target))
    }
    ["link", from_id, from_columns, to_id, to_columns] => {
      from = parse_set(from_id, from_columns, table_named)
      to = parse_set(to_id, to_columns, table_named)
      if from.columns.size != to.columns.size { fail bad_handle() }
      :link(from, to)
    }
    else => fail bad_handle()
  }
}

fn parse_set(id: Str, list: Str, table_named: fn(Str) -> Frozen<Table> fails Refusal) -> Columns {
  (name, _) = id.cut('@')
  table = table_named(name)
  if table.id() != id {
    fail refusal(:unknown_table, "the handle is for another table {name}")
  }

  columns: List<Size> = if list == "" {
    []
  } else {
    list.split(',').map(it => parse_column(table.value, it))
  }

  if Set.of(columns).size < columns.size { fail bad_handle() }
  Columns { table, columns }
}

fn parse_column(table: Table, word: Str) -> Size {
  column = word.parse_digits(10) else fail bad_handle()
  if column >= table.columns.size { fail bad_handle() }
  Size(column)
}

fn bad_handle() -> Refusal { refusal(:bad_request, "that isn't a finding's handle") }
