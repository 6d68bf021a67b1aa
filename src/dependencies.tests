import ./costs { Age, steps_of }
import ./model { Cell, Position, Small }
import ./pool { Groupings }
import ./rules { Bounds }
import ./searching { findings_of, table_of, table_of_rows }

with Groupings = pool.new(2000)

fn dependencies_of(csv: Str, bounds: Bounds, including: Size? = none) -> List<model.Dependency> {
  findings_of(:dependencies(Query { table: table_of(csv), bounds, including })).map(found => {
    :dependency(from, target) = found.rule else panic("it isn't a dependency")
    rows = found.exceptions.map(it => (Int(it.row), Int(it.clashes_with else panic("no clash"))))
    (from.columns, target, rows)
  })
}

test "the odd row out is the exception, even if it comes first" {
  csv = "postcode,town\nLS1,Leds\nLS1,Leeds\nLS1,Leeds\nYO1,York\nYO1,York\n"
  expect dependencies_of(csv, Bounds { max_exceptions: 1 }) == [([0], 1, [(0, 1)]), ([1], 0, [])]
}

test "in a tie, the later value is the exception" {
  expect dependencies_of("a\nx\ny\ny\nx\n", Bounds { max_exceptions: 2 })
    == [([], 0, [(1, 0), (2, 0)])]
}

test "a constant column needs no other to determine it" {
  expect dependencies_of("id,bank\n1,b\n2,b\n", Bounds {}) == [([], 1, [])]
}

test "the dependencies and their exceptions are the model's, smallest first" (
  cells: List<[Cell; 4]>,
  max_columns: Small,
  max_exceptions: Small,
) {
  rows = model.rows_of(cells)
  expect dependencies_of(model.csv_of(rows), Bounds { max_columns, max_exceptions })
    == model.dependencies(rows, max_columns, max_exceptions)
      .sorted_by(((from, target, _)) => (from.size, from, target))
}

test "the dependencies are the model's when levels take several batches" {
  rows = model.coin_tosses(each(1, 2, 3), 12, 7)
  max_exceptions: Size = each(0, 2)
  expect dependencies_of(model.csv_of(rows, 7), Bounds { max_columns: 7, max_exceptions })
    == model.dependencies(rows, 7, max_exceptions, 7)
      .sorted_by(((from, target, _)) => (from.size, from, target))
}

test "a search costs about the same, wherever the rows that spoil its candidates are" (
  seed: u64,
  age: Age,
  max_exceptions: Small,
) {
  set_time_limit(120s)
  rows = age.apply(model.random_rows(seed, 600, 24, 10), from_column: 4)
  bounds = Bounds { max_columns: 1, max_exceptions }
  queries = costs.orders_of(rows).map(it => Query { table: table_of_rows(it), bounds })
  costs.expect_alike(queries.map(query => steps_of(:dependencies(query))))
}

// ## From one column

test "an included column is neither determined, nor added to columns that could do without it" {
  csv = "postcode,town,name\nLS1,Leeds,Ann\nLS1,Leeds,Bo\nLS2,Leeds,Ann\nYO1,York,Ann\n"
  expect dependencies_of(csv, Bounds {}, including: 0) == [([0], 1, [])]
  expect dependencies_of(csv, Bounds {}, including: each(1, 2)).is_empty()
}

test "the dependencies from one column are those of the model's that have it" (
  cells: List<[Cell; 4]>,
  max_columns: Small,
  max_exceptions: Small,
  column: Position,
) {
  rows = model.rows_of(cells)
  bounds = Bounds { max_columns, max_exceptions }
  expect dependencies_of(model.csv_of(rows), bounds, including: column)
    == model.dependencies(rows, max_columns, max_exceptions)
      .filter(((from, _, _)) => from.has(column))
      .sorted_by(((from, target, _)) => (from.size, from, target))
}

test "the dependencies from each column are the model's when levels take several batches" {
  rows = model.coin_tosses(each(1, 2, 3), 12, 7)
  max_exceptions: Size = each(0, 2)
  all = model.dependencies(rows, 7, max_exceptions, 7)
    .sorted_by(((from, target, _)) => (from.size, from, target))
  for column in 0..7 {
    bounds = Bounds { max_columns: 7, max_exceptions }
    expect dependencies_of(model.csv_of(rows, 7), bounds, including: column)
      == all.filter(((from, _, _)) => from.has(column))
  }
}
