import ./model { Cell }

fn pairs_of(table: Frozen<Table>, columns: [Size]) -> List<(Int, Int)> {
  var grouping = of_no_columns(table)
  for column in columns { grouping = grouping.split_by(column) }
  grouping.repeats.map(repeat => (Int(repeat.row), Int(repeat.first)))
}

test "rows that leave a group together form a new one" {
  table = Frozen.of(tables.parse("t", "a,b\n1,x\n1,y\n2,y\n1,y\n1,x\n"))
  expect pairs_of(table, [0]) == [(1, 0), (3, 0), (4, 0)]
  expect pairs_of(table, [0, 1]) == [(3, 1), (4, 0)]
}

test "a grouping matches the model, in whichever order it's split" (cells: List<[Cell; 4]>) {
  rows = model.rows_of(cells)
  table = Frozen.of(tables.parse("t", model.csv_of(rows)))
  for columns in model.column_sets() {
    expect pairs_of(table, columns) == model.repeats(rows, columns)
    expect pairs_of(table, columns.reversed()) == model.repeats(rows, columns)
  }
}
