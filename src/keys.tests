import ./model { Cell, Position, Small }
import ./pool { Groupings }
import ./rules { Bounds }
import ./searching { findings_of, table_of }

// The cache has room for only a few groupings, so some have to be made again.
with Groupings = pool.new(2000)

// Returns each key's columns and its number of exceptions, in the order that they were reported.
fn keys_of(csv: Str, bounds: Bounds, including: Size? = none) -> List<(List<Size>, Int)> {
  findings_of(:keys(Query { table: table_of(csv), bounds, including }))
    .map(found => (key_of(found).columns, found.exceptions.size))
}

test "a near key doesn't hide the exact key that contains it" {
  csv = "id,branch\n1,a\n2,a\n3,a\n3,b\n"
  expect keys_of(csv, Bounds {}) == [([0, 1], 0)]
  expect keys_of(csv, Bounds { max_exceptions: 1 }) == [([0], 1), ([0, 1], 0)]
}

test "a table of one row or none needs no column to identify a row" {
  expect keys_of(each("a,b\n", "a,b\n1,2\n"), Bounds {}) == [([], 0)]
}

test "a table with two equal rows has no exact key" {
  expect keys_of("a,b\n1,2\n3,4\n1,2\n", Bounds {}).is_empty()
}

test "a level that takes many batches is searched whole" {
  expect keys_of(model.wordy_table(), Bounds {}).size == 3 * 7 * 7
}

test "the keys are the model's, smallest first" (
  cells: List<[Cell; 4]>,
  max_columns: Small,
  max_exceptions: Small,
) {
  rows = model.rows_of(cells)
  expect keys_of(model.csv_of(rows), Bounds { max_columns, max_exceptions })
    == model.keys(rows, max_columns, max_exceptions).sorted_by(((key, _)) => (key.size, key))
}

test "the keys are the model's when levels take several batches" {
  rows = model.coin_tosses(each(1, 2, 3), 12, 7)
  max_exceptions: Size = each(0, 2)
  expect keys_of(model.csv_of(rows, 7), Bounds { max_columns: 7, max_exceptions })
    == model.keys(rows, 7, max_exceptions, 7).sorted_by(((key, _)) => (key.size, key))
}

// ## From one column

test "an included column isn't added to a key that could do without it" {
  csv = "id,name\n1,Ann\n2,Ann\n3,Bo\n"
  expect keys_of(csv, Bounds {}, including: 0) == [([0], 0)]
  expect keys_of(csv, Bounds {}, including: 1).is_empty()
}

test "but it's added to a near key that it makes exact" {
  csv = "id,branch\n1,a\n2,a\n3,a\n3,b\n"
  expect keys_of(csv, Bounds { max_exceptions: 1 }, including: 1) == [([0, 1], 0)]
}

test "no key has a column that's constant or unused, or in a table of one row or none" {
  csv = each("a,b\nx,1\nx,2\n", "a,b\n,1\n,2\n", "a,b\n1,2\n", "a,b\n")
  expect keys_of(csv, Bounds {}, including: 0).is_empty()
}

test "the keys from one column are those of the model's that have it" (
  cells: List<[Cell; 4]>,
  max_columns: Small,
  max_exceptions: Small,
  column: Position,
) {
  rows = model.rows_of(cells)
  expect keys_of(model.csv_of(rows), Bounds { max_columns, max_exceptions }, including: column)
    == model.keys(rows, max_columns, max_exceptions)
      .filter(((key, _)) => key.has(column))
      .sorted_by(((key, _)) => (key.size, key))
}

test "the keys from each column are the model's when levels take several batches" {
  rows = model.coin_tosses(each(1, 2, 3), 12, 7)
  max_exceptions: Size = each(0, 2)
  all = model.keys(rows, 7, max_exceptions, 7).sorted_by(((key, _)) => (key.size, key))
  for column in 0..7 {
    bounds = Bounds { max_columns: 7, max_exceptions }
    expect keys_of(model.csv_of(rows, 7), bounds, including: column)
      == all.filter(((key, _)) => key.has(column))
  }
}
