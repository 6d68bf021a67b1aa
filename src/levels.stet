// Walks a table's sets of columns, from small to large. A level has the sets of one size, and a set
// is visited only if all of its subsets in the level below were left open.
import cores
import tasks
import ./groupings { Grouping, Repeat }
import ./pool { Canceled }
import ./refusal { refusal }
import ./rules { Finding }
import ./tables { Table }

const default_max_open_sets = 500_000

// Sets are judged this many at a time, so that one search can use several cores and still report
// its findings in order.
const batch_size = 16

// What's remembered of a set whose supersets may still give a rule.
pub data OpenSet<T> { repeat_count: Size, first_repeat: Repeat, notes: T }

// With no notes, the set's supersets have nothing left to show.
pub data Verdict<T> { findings: List<Finding>, notes: T? }

pub type Event = found(Finding) | finished_level(Size)

// `subsets[i]` is this set without `columns[i]`.
data Candidate<T> { columns: List<Size>, subsets: List<OpenSet<T>> }

// Calls `judge` with the grouping and the subsets of each set that could give a rule with no
// unnecessary column, and reports what it finds.
pub fn walk<T: Copy + Owned, E>(
  table: Frozen<Table>,
  max_columns: Size,
  judge: pure fn(Grouping, [OpenSet<T>]) -> Verdict<T>,
  report: fn(Event) fails E,
  max_open_sets: Size = default_max_open_sets,
) {
  var below = Map<List<Size>, OpenSet<T>>()
  for size in 0..=max_columns {
    var level = Map<List<Size>, OpenSet<T>>(), next_base = 0
    var batch: List<Candidate<T>> = if size == 0 {
      [Candidate { columns: [], subsets: [] }]
    } else {
      []
    }

    while next_base < below.size or not batch.is_empty() {
      if not tasks.yield_now() { fail Canceled {} }
      if next_base < below.size and batch.size < batch_size {
        batch.append(extensions(below, below.key_at(next_base), table.columns.size))
        next_base += 1
        continue
      }

      later = batch.split_off(min(batch.size, batch_size))
      visits = tasks.map(batch, candidate => visit(table, candidate, judge))
      for at, (findings, open) in visits {
        for finding in findings { report(:found(finding)) }
        if size < max_columns and open is some(set) { level.put(batch[at].columns, set) }
      }

      if level.size > max_open_sets {
        fail refusal(:too_large, "there are too many sets of {size} columns to go on from")
      }

      batch = later
    }

    report(:finished_level(size))
    if level.is_empty() { return }
    below = level
  }
}

// Returns the sets that add a later column to `base`, and whose subsets are all open.
fn extensions<T: Copy>(
  below: Map<List<Size>, OpenSet<T>>,
  base: [Size],
  width: Size,
) -> List<Candidate<T>> {
  var found = List<Candidate<T>>()
  start = if base.last() is some(last) { last + 1 } else { 0 }
  for column in start..width {
    columns: List<Size> = base + [column]
    var subsets = List<OpenSet<T>>()
    for at in 0..columns.size {
      subsets.push(below.get(columns[..at] + columns[at + 1..]) else break)
    }

    if subsets.size == columns.size { found.push(Candidate { columns, subsets }) }
  }

  found
}

fn visit<T: Copy + Owned>(
  table: Frozen<Table>,
  candidate: Candidate<T>,
  judge: pure fn(Grouping, [OpenSet<T>]) -> Verdict<T>,
) -> (List<Finding>, OpenSet<T>?) {
  grouping = pool.grouping(table, candidate.columns)
  repeat_count = grouping.repeats.size

  // A column that splits no group is unnecessary, here and in every larger set.
  if candidate.subsets.any(subset => subset.repeat_count == repeat_count) { return ([], none) }

  verdict = cores.compute(() => judge(grouping.value, candidate.subsets)) else fail Canceled {}

  // If no row repeats, no further column could split a group.
  if verdict.notes is some(notes) and grouping.repeats.first() is some(first_repeat) {
    (verdict.findings, OpenSet { repeat_count, first_repeat, notes })
  } else {
    (verdict.findings, none)
  }
}
