// Helps tests to compare how much work searches do, by measures that no machine's speed affects.
// Use the narrowest one that would show the waste:
// - Groupings show which sets of columns were visited, and nothing of the work on each.
// - Turns show how many sets were visited and links were tried, however many rows each one read.
//   Two searches that make the same tries take the same turns.
// - Steps count all of the work, so only they show the rows that were read. Any change to a table
//   moves them a little, so compare them by a ratio.
import runtime
import shared_state
import tasks
import ./calls { Task }
import ./model { Rows }
import ./pool { Groupings }
import ./searching { run, with_workers }

// How many groupings a search makes, if it starts with none and has room to keep them.
pub fn groupings_of(search: Task) -> Int {
  with Groupings = pool.new(1 << 20) {
    with_workers(() => run(search, _ => {}))
    shared_state.read(Groupings, cache => cache.computed)
  }
}

// How often such a search lets other tasks run. It does at least once for each link that it tries.
pub fn turns_of(search: Task) -> Int {
  with Groupings = pool.new(1 << 20) {
    with_workers(() => tasks.cancel_when(turns_until_canceled, () => run(search, _ => {})))
  }
}

fn turns_until_canceled() -> Int {
  var turns = 0
  while tasks.yield_now() { turns += 1 }
  turns
}

// Counts the steps of a search and of the workers, with the test's own Groupings.
pub fn steps_of(search: Task) -> Int {
  before = steps_so_far()
  with_workers(() => run(search, _ => {}))
  steps_so_far() - before
}

fn steps_so_far() -> Int {
  runtime.read(:test_steps) else panic("a test counts its steps")
}

pub fn expect_alike(steps: [Int]) {
  expect steps.all(most => steps.all(least => most <= 2 * least))
}

type NewRows = Int where 30 <= it <= 200

// Some columns were added late, and have a placeholder in all but the last few rows.
pub data Age { new_rows: NewRows, is_blank: Bool }

pub fn Age.apply(self, take rows: Rows, from_column: Size) -> Rows {
  for edit row in rows[..rows.size - @new_rows] {
    for edit cell in row[from_column..] {
      cell = if @is_blank { "" } else { "0" }
    }
  }

  rows
}

// The same rows, with the last ones at the end, at the start and in the middle.
pub fn orders_of(rows: Rows) -> List<Rows> {
  [rows, rows.reversed(), rows[rows.size / 2..] + rows[..rows.size / 2]]
}
