// Sorts work into lanes by its size, so that it waits in line only behind work that's about as
// large. Lanes run side by side, and a long computation doesn't hold up a short one.
import cores
import server/slots
import ./tables

// With fewer rows than this, handing work over takes longer than doing it.
const few_rows = 2000

// Enough to keep every core busy, though some sets are waiting for a grouping.
const sets_per_core = 8

pub const row_lane_count: Size = of_rows(tables.max_rows) + 1

pub fn of_rows(rows: Size) -> Size { of(rows / few_rows) }

// Each lane's sizes are four times those of the one before.
fn of(size: Size) -> Size {
  var lane: Size = 0, rest = size
  while rest > 0 {
    lane += 1
    rest /= 4
  }

  lane
}

// Runs a batch of a search's sets once its turn comes, or returns none if it's canceled first.
// Searches take turns if they have about as many rows, and about as many sets to go on from. So
// however many large ones there are, they bring only a few batches for a small one to compete with.
pub fn take_turn<R, E>(
  rows: Size,
  open_sets: Size,
  batch_size: Size,
  work: fn() -> R fails E,
) -> R? {
  lane = "sets {of_rows(rows)} {of(open_sets)}"
  slots.run_when_free_by_size(lane, batch_size, sets_per_core * cores.count(), forever, f: work)
}
