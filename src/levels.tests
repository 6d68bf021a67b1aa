import ./keys { NoNotes }
import ./pool { Groupings }
import ./refusal { Refusal }
import ./rules { Bounds }
import ./searching { table_of, with_workers }

with Groupings = pool.new(1 << 20)

// Each column marks a row of its own, and the last two rows are alike. So every set stays open, and
// the levels have 1, 4, 6, 4 and 1 of them.
const marked_rows = "a,b,c,d\nx,,,\n,x,,\n,,x,\n,,,x\n,,,\n,,,\n"

// Adds each level that the walk finishes to `finished`.
fn walk_marked_rows(
  max_columns: Size,
  max_open_sets: Size,
  edit finished: List<Size>,
  including: Size? = none,
) {
  with_workers(
    () => walk<NoNotes>(
      Query { table: table_of(marked_rows), bounds: Bounds { max_columns }, including },
      _ => true,
      _ => Verdict { findings: [], notes: NoNotes {} },
      event => if event is :finished_level(size) { finished.push(size) },
      max_open_sets,
    )
  )
}

test "a walk may go on from as many sets as its limit" {
  var finished = List<Size>()
  walk_marked_rows(4, 6, edit finished)
  expect finished == [0, 1, 2, 3, 4]
}

test "with one set more it fails, and doesn't call that level finished" {
  var finished = List<Size>()
  expect walk_marked_rows(4, 5, edit finished) fails Refusal { code: :too_large, .. }
  expect finished == [0, 1]
}

test "the last level's sets don't count, since the walk won't go on from them" {
  var finished = List<Size>()
  walk_marked_rows(2, 5, edit finished)
  expect finished == [0, 1, 2]
}

// With one column included, the levels have 0, 1, 3, 3 and 1 open sets that have it.
test "only the sets that have the included column count" {
  including: Size = each(0, 1, 3)
  var finished = List<Size>()
  walk_marked_rows(4, 3, edit finished, including)
  expect finished == [0, 1, 2, 3, 4]

  finished.clear()
  expect walk_marked_rows(4, 2, edit finished, including) fails Refusal { code: :too_large, .. }
  expect finished == [0, 1]
}
