import random
import ./calls { Task }
import ./costs { Age, groupings_of, steps_of, turns_of }
import ./model { Cell, Small }
import ./pool { Groupings }
import ./searching { events_of, findings_of, table_of, table_of_rows, with_workers }

with Groupings = pool.new(2000)

fn links_of(from_csv: Str, to_csv: Str, bounds: Bounds) -> List<model.Link> {
  findings_of(:links(table_of(from_csv), table_of(to_csv), bounds)).map(found => {
    :link(from, to) = found.rule else panic("it isn't a link")
    (from.columns, to.columns, found.exceptions.map(it => Int(it.row)), found.blank_rows)
  })
}

// A search between two tables, which stay two even if they have the same rows.
fn between(from: model.Rows, to: model.Rows, bounds: Bounds) -> Task {
  :links(table_of_rows(from, "from"), table_of_rows(to, "to"), bounds)
}

test "each row with a missing value is an exception, and an empty cell isn't" {
  accounts = "account,owner\na,1\nb,9\nc,\nd,9\ne,2\n"
  expect links_of(accounts, "id\n1\n2\n", Bounds { max_exceptions: 1 }).is_empty()
  expect links_of(accounts, "id\n1\n2\n", Bounds { max_exceptions: 2 }) == [([1], [0], [1, 3], 1)]
}

test "the values of a link of two columns have to be in one row" {
  accounts = "branch,number\na,1\na,2\nb,1\n"
  expect links_of("n,b\n2,a\n1,b\n2,b\n", accounts, Bounds { max_exceptions: 1 })
      .filter(link => link.0.size == 2)
    == [([1, 0], [0, 1], [2], 0)]
}

test "a table may point into itself, but a column isn't linked to itself" {
  staff = "id,manager\n1,\n2,1\n3,1\n"
  expect links_of(staff, staff, Bounds {}) == [([1], [0], [], 1)]
}

test "wherever a cancel lands, a search either fails or has reported everything" {
  table = table_of("a,b,c,d\n1,1,1,2\n1,2,2,1\n2,1,1,1\n")
  bounds = Bounds { max_exceptions: each(0, 2) }  // With 2, the table has the empty key.
  whole = events_within(table, bounds, 100_000) else panic("this search isn't canceled")
  var turns = 0, events = events_within(table, bounds, 0)
  while events is none {
    turns += 1
    events = events_within(table, bounds, turns)
  }

  expect turns > 10 and events == whole
}

// Counts a search's events, or returns none if it says that it was canceled after this many turns.
fn events_within(table: Frozen<Table>, bounds: Bounds, turns: Int) -> Int? {
  var events = 0
  with Groupings = pool.new(0) {
    with_workers(
      () => tasks.cancel_when(
        () => search(table, table, bounds, _ => {
          events += 1
          _ = tasks.yield_now()
        }),
        () => for _ in 0..turns {
          if not tasks.yield_now() { break }
        },
      )
    ) catch Canceled(_) {
      return none
    }
  }

  events
}

test "empty columns cost no tries of a key that has no empty cell" (
  seed: u64,
  empty_columns: Small,
  max_exceptions: Small,
) {
  from = model.coin_tosses(seed, 3, 3)
  to = model.coin_tosses(seed +% 1, 4, 4)
  wider = from.map(row => row + List<Text>.filled(empty_columns, ""))
  bounds = Bounds { max_exceptions }
  expect turns_of(between(wider, to, bounds)) == turns_of(between(from, to, bounds))
}

test "empty columns make no link and cost no tries, whatever the key holds" (
  seed: u64,
  empty_columns: Small,
  max_exceptions: Small,
) {
  from = model.patchy_rows(seed, 3)
  to = model.patchy_rows(seed +% 1, 7)
  wider = from.map(row => row + List<Text>.filled(empty_columns, ""))
  bounds = Bounds { max_exceptions }
  expect links_of(model.csv_of(wider, 4 + empty_columns), model.csv_of(to), bounds)
    == links_of(model.csv_of(from), model.csv_of(to), bounds)
  expect turns_of(between(wider, to, bounds)) == turns_of(between(from, to, bounds))
}

test "empty columns in the other table make no link and cost no turns either" (
  seed: u64,
  empty_columns: Small,
  max_exceptions: Small,
) {
  from = model.patchy_rows(seed, 3)
  to = model.patchy_rows(seed +% 1, 7)
  wider = to.map(row => row + List<Text>.filled(empty_columns, ""))
  bounds = Bounds { max_exceptions }
  expect links_of(model.csv_of(from), model.csv_of(wider, 4 + empty_columns), bounds)
    == links_of(model.csv_of(from), model.csv_of(to), bounds)
  expect turns_of(between(from, wider, bounds)) == turns_of(between(from, to, bounds))
}

test "columns that point nowhere cost no tries of any key" (
  from_cells: [[Cell; 4]; 3],
  to_cells: [[Cell; 4]; 5],
  max_exceptions: Small,
) {
  // Each cell is empty, or has a value that the other table lacks.
  from = model.rows_of(from_cells).map(row => row.map(cell => cell.upper_ascii()))
  to = model.rows_of(to_cells)
  twice_as_wide = from.map(row => row + row)
  bounds = Bounds { max_exceptions }
  expect turns_of(between(twice_as_wide, to, bounds)) == turns_of(between(from, to, bounds))
}

test "a search doesn't read on and on to reach the rows that spoil its tries" (
  seed: u64,
  age: Age,
) {
  set_time_limit(120s)
  from = age.apply(model.random_rows(seed, 600, 12, 4), from_column: 0)
  to: model.Rows = [["0", "0"], ["0", "1"], ["1", "1"], ["2", "2"], ["3", "3"]]
  steps = costs.orders_of(from).map(it => steps_of(between(it, to, Bounds {})))
  costs.expect_alike(steps[..2])

  // Rows in the middle take a few samples to find, but no more in a longer table.
  longer = costs.orders_of(from.flat_map(row => model.Rows.filled(4, row)))
  expect steps_of(between(longer[2], to, Bounds {})) <= 2 * steps[2]
}

// What a column of a narrow table holds, and so where it could point.
table Kind | cell: Str {
  digit    | "1"   // to any column
  owner    | "45"  // only to the id, which is a key by itself
  name     | "Ann"
  spare    | ""
}

type Kinds = List<Kind> where 1 <= it.size <= 4

test "a search groups no set that's larger than a link could be" (
  seed: u64,
  kinds: Kinds,
  max_exceptions: Small,
) {
  set_time_limit(120s)
  digits = model.coin_tosses(seed, 50, 6)
  to = List.filled_by(digits.size, id => digits[id] + ["{id}"])
  from: model.Rows = [kinds.map(kind => kind.cell)]
  largest = max(1, kinds.count(kind => kind is :digit))
  expect groupings_of(between(from, to, Bounds { max_columns: 7, max_exceptions }))
    <= 1 + model.column_sets(6).count(set => set.size <= largest)
}

type Width = Int where 8 <= it <= 12

test "where columns fit singly but not in pairs, links cost a few times what the keys do" (
  seed: u64,
  width: Width,
  max_exceptions: Small,
  is_one_table: Bool,
) {
  set_time_limit(120s)
  to = model.random_rows(seed, 60, width, 12)
  from = if is_one_table { to } else { model.random_rows(seed +% 1, 60, width, 12) }
  bounds = Bounds { max_exceptions }
  for_keys = steps_of(:keys(Query { table: table_of_rows(to), bounds }))

  // It takes a row more to rule out a pair for each exception that's allowed.
  expect steps_of(between(from, to, bounds)) <= (4 + max_exceptions) * for_keys
}

test "the links and their exceptions are the model's" (
  from_cells: List<[Cell; 4]>,
  to_cells: List<[Cell; 4]>?,
  max_columns: Small,
  max_exceptions: Small,
) {
  from = model.rows_of(from_cells)
  to = model.rows_of(to_cells else from_cells)
  expect links_of(model.csv_of(from), model.csv_of(to), Bounds { max_columns, max_exceptions })
      .sorted()
    == model.links(from, to, max_columns, max_exceptions, is_one_table: from == to).sorted()
}

test "the links are the model's when keys have several columns, and empty cells" (
  seed: u64,
  max_exceptions: Small,
) {
  from = model.patchy_rows(seed, 4)
  to = model.patchy_rows(seed +% 1, each(4, 8))
  expect links_of(model.csv_of(from), model.csv_of(to), Bounds { max_exceptions }).sorted()
    == model.links(from, to, 3, max_exceptions, is_one_table: from == to).sorted()
}

test "the links are the model's when some rows are the other table's, with the columns mixed up" (
  seed: u64,
  max_exceptions: Small,
) {
  set_time_limit(120s)
  var rng = random.new(seed), order: List<Size> = [0, 1, 2, 3]
  rng.shuffle(edit order)
  to = model.patchy_rows(seed, 12)
  from = to[..8].map(row => order.map(at => row[at])) + model.patchy_rows(seed +% 1, 2)
  bounds = Bounds { max_columns: 4, max_exceptions }
  expect links_of(model.csv_of(from), model.csv_of(to), bounds).sorted()
    == model.links(from, to, 4, max_exceptions, is_one_table: false).sorted()
}

test "the largest tolerance finds what one for every row does, though many tries fail" {
  from = model.csv_of(model.random_rows(1, 2, 8, 3), 8)
  to = model.csv_of(model.random_rows(2, 8, 4, 3))
  expect links_of(from, to, Bounds { max_exceptions: Size.largest() })
    == links_of(from, to, Bounds { max_exceptions: 8 })
}

test "allowing more exceptions never loses a link" (
  seed: u64,
  to_rows: Small,
  max_exceptions: Small,
) {
  from = model.csv_of(model.coin_tosses(seed, 3, 4))
  to = model.csv_of(model.coin_tosses(seed +% 1, to_rows + each(0, 4), 4))
  strict = links_of(from, to, Bounds { max_exceptions })
  tolerant = links_of(from, to, Bounds { max_exceptions: max_exceptions + 1 })
  expect strict.all(link => tolerant.has(link))
}

test "each size gets one progress, which follows its links and comes before any larger one" (
  seed: u64,
  to_rows: Small,
  max_columns: Small,
  max_exceptions: Small,
) {
  from = model.csv_of(model.coin_tosses(seed, 3, 4))
  to = model.csv_of(model.coin_tosses(seed +% 1, to_rows, 4))
  bounds = Bounds { max_columns, max_exceptions }
  var size = 0, is_finished = false
  for event in events_of(:links(table_of(from), table_of(to), bounds)) {
    expect size <= max_columns
    is_finished = event is :finished_level(_)
    match event {
      :found(found) => expect found.rule is :link(source, _) and source.columns.size == size
      :finished_level(finished) => {
        expect finished == size
        size += 1
      }
    }
  }

  expect is_finished and size > min(max_columns, 1)
}
