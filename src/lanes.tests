import sim
import tasks

type Rows = Int where 0 <= it <= tables.max_rows

test "every job has a lane with workers" (rows: Rows) { expect of_rows(rows) < row_lane_count }

// Starts a batch while another search's has filled its own lane for an hour.
fn has_to_wait(rows: Size, open_sets: Size) -> Bool {
  tasks.cancel_when(
    () => {
      _ = tasks.sleep(1s)
      tasks.limit_waits(1m, () => take_turn(rows, open_sets, 16, () => true)) is none
    },
    () => {
      _ = take_turn(100_000, 400, sets_per_core * cores.count(), () => tasks.sleep(1h))
    },
  )
}

test "a batch waits only for those with about as many rows and sets" {
  sim.set_max_delay(0ms)
  expect has_to_wait(100_000, 400) and has_to_wait(90_000, 500)
  expect not has_to_wait(25_000, 400) and not has_to_wait(100_000, 100)
}
