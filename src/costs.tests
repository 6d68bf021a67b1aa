// Helps tests to compare how much work searches do, in steps that no machine's speed affects.
import runtime
import tasks
import ./model { Rows }
import ./pool { Groupings }

// Runs a search, and counts its steps and those of the workers.
pub fn steps_of<E>(search: fn() fails E) -> Int {
  before = steps_so_far()
  tasks.cancel_when(search, pool.run_workers)
  steps_so_far() - before
}

fn steps_so_far() -> Int {
  runtime.read(:test_steps) else panic("a test counts its steps")
}

pub fn expect_alike(steps: [Int]) {
  expect steps.all(most => steps.all(least => most <= 2 * least))
}

type NewRows = Int where 30 <= it <= 200

// Some columns were added late, and have a placeholder in all but the last few rows.
pub data Age { new_rows: NewRows, is_blank: Bool }

pub fn Age.apply(self, take rows: Rows, from_column: Size) -> Rows {
  for edit row in rows[..rows.size - @new_rows] {
    for edit cell in row[from_column..] {
      cell = if @is_blank { "" } else { "0" }
    }
  }

  rows
}

// The same rows, with the last ones at the end, at the start and in the middle.
pub fn orders_of(rows: Rows) -> List<Rows> {
  [rows, rows.reversed(), rows[rows.size / 2..] + rows[..rows.size / 2]]
}
