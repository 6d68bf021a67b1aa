// Walks a table's sets of columns, from small to large. A level has the sets of one size, and a set
// is visited only if all of its subsets in the level below were left open.
//
// A search that includes one column walks the sets of the other columns, and visits each twice: as
// it is, and then with that column. Only the second visit's findings are reported. The first shows
// whether they could do without the column.
import cores
import tasks
import ./groupings { Grouping, Repeat }
import ./pool { Canceled }
import ./refusal { refusal }
import ./rules { Bounds, Columns, Finding }
import ./tables { Table }

const default_max_open_sets = 500_000

// Sets are judged this many at a time, so that one search can use several cores and still report
// its findings in order.
const batch_size = 16

// What one kind of search remembers of a set.
pub trait Notes {
  spec is_true_of(self, set: Columns, max_exceptions: Int) -> Bool
}

// What's remembered of a set whose supersets may still give a rule.
pub type OpenSet<T: Notes> {
  pub readonly set: ProofOnly<Columns>,
  pub readonly repeat_count: Size,
  pub readonly first_repeat: Repeat,
  pub readonly notes: T,
}
  claim 0 < @repeat_count
    and @repeat_count == groupings.repeat_count(@set.table.value, @set.columns)

// What stays the same throughout a walk.
data Scope { table: Frozen<Table>, max_exceptions: Size }

spec fn OpenSet.is_of(self, scope: Scope, columns: [Size]) -> Bool {
  @set.table.identity() == scope.table.identity()
    and @set.columns == columns
    and @notes.is_true_of(@set, scope.max_exceptions)
}

// Whether `subsets[i]` is this set without `columns[i]`.
spec fn are_subsets<T: Notes>(scope: Scope, columns: [Size], subsets: [OpenSet<T>]) -> Bool {
  subsets.size == columns.size
    and every at, subset in subsets { subset.is_of(scope, columns.without(at)) }
}

// With no notes, the set's supersets have nothing left to show.
pub data Verdict<T> { findings: List<Finding>, notes: T? }

pub type Event = found(Finding) | finished_level(Size)

// The open sets of one size, by their columns.
type Level<T: Notes> = Map<List<Size>, OpenSet<T>>

// What came of a candidate. If it's left open in a search that includes a column, so is the set
// that adds that column to it.
data Visit<T: Notes> {
  findings: List<Finding> = [],
  open: OpenSet<T>? = none,
  widened: (List<Size>, OpenSet<T>)? = none,
}

type Candidate<T: Notes> { scope: Scope, columns: List<Size>, subsets: List<OpenSet<T>> }
  claim are_subsets(@scope, @columns, @subsets)

// What a search is given to judge one set by.
pub type Trial<T: Notes> {
  pub readonly grouping: Frozen<Grouping>,
  pub readonly max_exceptions: Size,
  pub readonly subsets: [OpenSet<T>],
}
  claim are_subsets(
    Scope { table: @grouping.table, max_exceptions: @max_exceptions },
    @grouping.columns,
    @subsets,
  )

// A trial's tables are proved to have one name and hash, so only a collision could make this false.
pub spec fn Trial.has_one_table(self) -> Bool {
  every subset in @subsets { identical(subset.set.table, @grouping.table) }
}

// Calls `judge` with the grouping and the subsets of each set that could give a rule with no
// unnecessary column, and reports what it finds.
pub fn walk<T: Notes + Copy + Owned, E>(
  table: Frozen<Table>,
  bounds: Bounds,
  judge: pure fn(Trial<T>) -> Verdict<T>,
  report: fn(Event) fails E,
  max_open_sets: Size = default_max_open_sets,
) {
  // If a set couldn't be judged, the walk fails, so that its search isn't called done.
  claim if succeeds { visit never failed } except [report]

  scope = Scope { table, max_exceptions: bounds.max_exceptions }

  // Sizes count the included column, so with one there's no rule of size 0.
  first_size: Size = if bounds.including is none { 0 } else { 1 }
  if first_size > 0 { report(:finished_level(0)) }

  var below = Level<T>(), widened_below = Level<T>()
  for size in first_size..=bounds.max_columns {
    invariant every columns, set in below { set.is_of(scope, columns) }
    invariant every columns, set in widened_below { set.is_of(scope, columns) }

    var level = Level<T>(), widened_level = Level<T>(), next_base = 0
    var batch: List<Candidate<T>> = if size == first_size {
      [Candidate { scope, columns: [], subsets: [] }]
    } else {
      []
    }

    while next_base < below.size or not batch.is_empty() {
      invariant every columns, set in level { set.is_of(scope, columns) }
      invariant every columns, set in widened_level { set.is_of(scope, columns) }
      invariant every it in batch { identical(it.scope, scope) }

      if not tasks.yield_now() { fail Canceled {} }
      if next_base < below.size and batch.size < batch_size {
        batch.append(extensions(below, below.key_at(next_base), scope, bounds.including))
        next_base += 1
        continue
      }

      later = batch.split_off(min(batch.size, batch_size))
      visits = tasks.map(batch, candidate => if bounds.including is some(column) {
        visit_with(column, candidate, widened_below, judge)
      } else {
        visit(candidate, judge)
      })

      for at, Visit { findings, open, widened } in visits {
        invariant every columns, set in level { set.is_of(scope, columns) }
        invariant every columns, set in widened_level { set.is_of(scope, columns) }

        for finding in findings { report(:found(finding)) }
        if size == bounds.max_columns { continue }
        if open is some(set) { level.put(batch[at].columns, set) }
        if widened is some((columns, set)) { widened_level.put(columns, set) }
      }

      if level.size > max_open_sets {
        fail refusal(:too_large, "there are too many sets of {size} columns to go on from")
      }

      batch = later
    }

    report(:finished_level(size))
    if level.is_empty() { return }
    below = level
    widened_below = widened_level
  }
}

// Returns the sets that add a later column to `base`, and whose subsets are all open.
fn extensions<T: Notes + Copy>(
  below: Level<T>,
  base: [Size],
  scope: Scope,
  included: Size?,
) -> List<Candidate<T>> {
  proved require every columns, set in below { set.is_of(scope, columns) }
  claim every it in result { identical(it.scope, scope) }

  var found = List<Candidate<T>>()
  start = if base.last() is some(last) { last + 1 } else { 0 }
  for column in start..scope.table.columns.size {
    invariant every it in found { identical(it.scope, scope) }

    if column == included { continue }  // `visit_with` adds it.

    // It would split no group, and it takes no grouping to see that.
    if scope.table.columns[column].is_unused() { continue }

    columns: List<Size> = base + [column]
    var subsets = List<OpenSet<T>>()
    for at in 0..columns.size {
      invariant subsets.size == at
      invariant every i, subset in subsets { subset.is_of(scope, columns.without(i)) }

      subsets.push(below.get(columns[..at] + columns[at + 1..]) else break)
    }

    if subsets.size == columns.size { found.push(Candidate { scope, columns, subsets }) }
  }

  found
}

// Judges the set that adds `column` to the candidate, unless the candidate by itself leaves nothing
// to show. It's given the same subsets as in a walk of all sets, and so has the same findings.
fn visit_with<T: Notes + Copy + Owned>(
  column: Size,
  candidate: Candidate<T>,
  widened_below: Level<T>,
  judge: pure fn(Trial<T>) -> Verdict<T>,
) -> Visit<T> {
  proved require every columns, set in widened_below { set.is_of(candidate.scope, columns) }

  others = visit(candidate, judge).open else return Visit {}

  place = candidate.columns.partition_point(other => other < column)
  columns: List<Size> = candidate.columns[..place] + [column] + candidate.columns[place..]
  var subsets = List<OpenSet<T>>()
  for at in 0..columns.size {
    invariant subsets.size == at
    invariant every i, subset in subsets { subset.is_of(candidate.scope, columns.without(i)) }

    // The candidate's subsets are open, so they're open with the column too.
    subsets.push(
      if at == place { others } else { widened_below[columns[..at] + columns[at + 1..]] }
    )
  }

  Visit { findings, open, .. } =
    visit(Candidate { scope: candidate.scope, columns, subsets }, judge)
  if open is some(set) {
    Visit { findings, open: others, widened: (columns, set) }
  } else {
    Visit { findings }
  }
}

fn visit<T: Notes + Copy + Owned>(
  candidate: Candidate<T>,
  judge: pure fn(Trial<T>) -> Verdict<T>,
) -> Visit<T> {
  claim if succeeds and result.open is some(open) { open.is_of(candidate.scope, candidate.columns) }

  claim if succeeds { pool.grouping returned _ }

  grouping = pool.grouping(candidate.scope.table, candidate.columns)
  repeat_count = grouping.repeats.size

  // A column that splits no group is unnecessary, here and in every larger set.
  if candidate.subsets.any(subset => subset.repeat_count == repeat_count) { return Visit {} }

  trial = Trial {
    grouping,
    max_exceptions: candidate.scope.max_exceptions,
    subsets: candidate.subsets,
  }

  verdict = cores.compute(() => judge(trial)) else fail Canceled {}

  // If no row repeats, no further column could split a group.
  if verdict.notes is some(notes) and grouping.repeats.first() is some(first_repeat) {
    proof groupings.repeats_are_counted(grouping.value)
    set: ProofOnly<Columns> =
      proof_only(Columns { table: grouping.table, columns: grouping.columns })
    Visit { findings: verdict.findings, open: OpenSet { set, repeat_count, first_repeat, notes } }
  } else {
    Visit { findings: verdict.findings }
  }
}
