// Walks a table's sets of columns, from small to large. A level has the sets of one size, and a set
// is visited only if all of its subsets in the level below were left open.
//
// A search that includes one column walks the sets of the other columns, and visits each twice: as
// it is, and then with that column. Only the second visit's findings are reported. The first shows
// whether they could do without the column.
import cores
import tasks
import ./groupings { Grouping, Repeat }
import ./lanes
import ./pool { Canceled }
import ./refusal { refusal }
import ./rules { Columns, Finding, Query }
import ./tables { Table }

const default_max_open_sets = 500_000

// Sets are judged this many at a time, so that one search can use several cores and still report
// its findings in order.
const batch_size = 16

// What one kind of search remembers of a set.
pub trait Notes {
  spec is_true_of(self, set: Columns, max_exceptions: Int) -> Bool
}

// What's remembered of a set whose supersets may still give a rule.
pub type OpenSet<T: Notes> {
  pub readonly set: ProofOnly<Columns>,
  pub readonly repeat_count: Size,
  pub readonly first_repeat: Repeat,
  pub readonly notes: T,
}
  claim 0 < @repeat_count
    and @repeat_count == groupings.repeat_count(@set.table.value, @set.columns)

// What stays the same throughout a walk.
data Scope { table: Frozen<Table>, max_exceptions: Size }

spec fn OpenSet.is_of(self, scope: Scope, columns: [Size]) -> Bool {
  opaque
  @set.table.identity() == scope.table.identity()
    and @set.columns == columns
    and @notes.is_true_of(@set, scope.max_exceptions)
}

// Whether `subsets[i]` is this set without `columns[i]`.
spec fn are_subsets<T: Notes>(scope: Scope, columns: [Size], subsets: [OpenSet<T>]) -> Bool {
  subsets.size == columns.size
    and every at, subset in subsets { subset.is_of(scope, columns.without(at)) }
}

// With no notes, the set's supersets have nothing left to show.
pub data Verdict<T> { findings: List<Finding>, notes: T? }

pub type Event = found(Finding) | finished_level(Size)

// The open sets of one size, by their columns. In a search that includes a column, `sets` has those
// without it, and `widened` has each of them with it.
type Level<T: Notes> {
  scope: Scope,
  sets: Map<List<Size>, OpenSet<T>> = Map(),
  widened: Map<List<Size>, OpenSet<T>> = Map(),
}
  claim every columns, set in @sets { set.is_of(@scope, columns) }
  claim every columns, set in @widened { set.is_of(@scope, columns) }

type Candidate<T: Notes> { scope: Scope, columns: List<Size>, subsets: List<OpenSet<T>> }
  claim are_subsets(@scope, @columns, @subsets)

fn Level.keep<T: Notes + Copy + Owned>(
  edit self,
  candidate: Candidate<T>,
  open: OpenSet<T>,
  included: Size?,
) {
  proved require identical(candidate.scope, @scope), open.is_of(@scope, candidate.columns)
  claim identical(@scope, old @scope)

  columns = candidate.columns
  if columns.find_where(column => column == included) is some(at) {
    @sets.put(columns[..at] + columns[at + 1..], candidate.subsets[at])
    @widened.put(columns, open)
  } else {
    @sets.put(columns, open)
  }
}

// What a search is given to judge one set by.
pub type Trial<T: Notes> {
  pub readonly grouping: Frozen<Grouping>,
  pub readonly max_exceptions: Size,
  pub readonly subsets: [OpenSet<T>],
}
  claim are_subsets(
    Scope { table: @grouping.table, max_exceptions: @max_exceptions },
    @grouping.columns,
    @subsets,
  )

// A trial's tables are proved to have one name and hash, so only a collision could make this false.
pub spec fn Trial.has_one_table(self) -> Bool {
  every subset in @subsets { identical(subset.set.table, @grouping.table) }
}

// Calls `judge` with the grouping and the subsets of each set that could give a rule with no
// unnecessary column, and reports what it finds. It skips a set that isn't wanted, and so every
// larger set that contains it.
pub fn walk<T: Notes + Copy + Owned, E>(
  query: Query,
  is_wanted: pure fn([Size]) -> Bool,
  judge: pure fn(Trial<T>) -> Verdict<T>,
  report: fn(Event) fails E,
  max_open_sets: Size = default_max_open_sets,
) {
  // If a set couldn't be judged, the walk fails, so that its search isn't called done.
  claim if succeeds { visit never failed } except [report]

  // Every finding of a search from one column has that column.
  claim before report_finding(found, _) {
    if query.including is some(column) { found.rule.columns().has(column) }
  } except [report]

  Query { table, bounds, including } = query
  scope = Scope { table, max_exceptions: bounds.max_exceptions }

  // Sizes count the included column, so with one there's no rule of size 0.
  first_size: Size = if including is none { 0 } else { 1 }
  if first_size > 0 { report(:finished_level(0)) }

  var below = Level<T> { scope }
  for size in first_size..=bounds.max_columns {
    invariant identical(below.scope, scope)

    var level = Level<T> { scope }, next_base = 0
    var batch: List<Candidate<T>> = if size == first_size {
      [Candidate { scope, columns: [], subsets: [] }]
    } else {
      []
    }

    while next_base < below.sets.size or not batch.is_empty() {
      invariant identical(level.scope, scope)
      invariant every it in batch { identical(it.scope, scope) }

      if not tasks.yield_now() { fail Canceled {} }
      if next_base < below.sets.size and batch.size < batch_size {
        batch.append(extensions(below, below.sets.key_at(next_base), including, is_wanted))
        next_base += 1
        continue
      }

      later = batch.split_off(min(batch.size, batch_size))
      visits = lanes.take_turn(table.row_count, below.sets.size, batch.size, () => {
        tasks.map(batch, candidate => visit(candidate, judge))
      }) else fail Canceled {}

      prove every at, visited in visits {
        if visited.1 is some(set) { set.is_of(scope, batch[at].columns) }
      }

      prove every at, visited in visits {
        every found in visited.0 { found.rule.columns() == batch[at].columns }
      }

      var wider = List<Candidate<T>>()
      for at, (findings, open) in visits {
        invariant identical(level.scope, scope)
        invariant every it in wider { identical(it.scope, scope) }

        candidate = batch[at]
        prove if open is some(set) { set.is_of(scope, candidate.columns) }
        if including is some(column) and not candidate.columns.has(column) {
          if open is some(set) { wider.push(widen(candidate.columns, set, column, below)) }
          continue
        }

        prove every found in findings { found.rule.columns() == candidate.columns }
        prove if including is some(column) {
          every found in findings { found.rule.columns().has(column) }
        }

        for finding in findings { report_finding(finding, report) }
        if size < bounds.max_columns and open is some(set) { level.keep(candidate, set, including) }
      }

      if level.sets.size > max_open_sets {
        fail refusal(:too_large, "there are too many sets of {size} columns to go on from")
      }

      batch = wider + later
    }

    report(:finished_level(size))
    if level.sets.is_empty() { return }
    below = level
  }
}

// A claim can't name the calls of `report` itself, so every finding goes through this.
fn report_finding<E>(finding: Finding, report: fn(Event) fails E) { report(:found(finding)) }

// Returns the wanted sets that add a later column to `base`, and whose subsets are all open.
fn extensions<T: Notes + Copy>(
  below: Level<T>,
  base: [Size],
  included: Size?,
  is_wanted: pure fn([Size]) -> Bool,
) -> List<Candidate<T>> {
  claim every it in result { identical(it.scope, below.scope) }

  scope = below.scope
  var found = List<Candidate<T>>()
  start = if base.last() is some(last) { last + 1 } else { 0 }
  for column in start..scope.table.columns.size {
    invariant every it in found { identical(it.scope, scope) }

    if column == included { continue }  // `widen` adds it.

    // It would split no group, and it takes no grouping to see that.
    if scope.table.columns[column].is_unused() { continue }

    columns: List<Size> = base + [column]
    if not is_wanted(columns) { continue }

    var subsets = List<OpenSet<T>>()
    for at in 0..columns.size {
      invariant subsets.size == at
      invariant every i, subset in subsets { subset.is_of(scope, columns.without(i)) }

      subsets.push(below.sets.get(columns[..at] + columns[at + 1..]) else break)
    }

    if subsets.size == columns.size { found.push(Candidate { scope, columns, subsets }) }
  }

  found
}

// Adds the included column to an open set. That set was a candidate, so its subsets are open with
// the column too. The wider set gets the same subsets as in a walk of all sets, and so has the same
// findings.
fn widen<T: Notes + Copy>(
  base: [Size],
  open: OpenSet<T>,
  column: Size,
  below: Level<T>,
) -> Candidate<T> {
  proved require open.is_of(below.scope, base)
  claim identical(result.scope, below.scope)

  place = base.partition_point(other => other < column)
  columns: List<Size> = base[..place] + [column] + base[place..]
  prove columns.without(place) == base
  var subsets = List<OpenSet<T>>()
  for at in 0..columns.size {
    invariant subsets.size == at
    invariant every i, subset in subsets { subset.is_of(below.scope, columns.without(i)) }

    subsets.push(if at == place { open } else { below.widened[columns[..at] + columns[at + 1..]] })
  }

  Candidate { scope: below.scope, columns, subsets }
}

fn visit<T: Notes + Copy + Owned>(
  candidate: Candidate<T>,
  judge: pure fn(Trial<T>) -> Verdict<T>,
) -> (List<Finding>, OpenSet<T>?) {
  claim if succeeds and result.1 is some(open) { open.is_of(candidate.scope, candidate.columns) }
  claim if succeeds {
    every found in result.0 { found.rule.columns() == candidate.columns }
  }

  claim if succeeds { pool.grouping returned _ }

  grouping = pool.grouping(candidate.scope.table, candidate.columns)
  repeat_count = grouping.repeats.size

  // A column that splits no group is unnecessary, here and in every larger set.
  if candidate.subsets.any(subset => subset.repeat_count == repeat_count) { return ([], none) }

  trial = Trial {
    grouping,
    max_exceptions: candidate.scope.max_exceptions,
    subsets: candidate.subsets,
  }

  verdict = cores.compute(() => judge(trial)) else fail Canceled {}

  // If no row repeats, no further column could split a group.
  if verdict.notes is some(notes) and grouping.repeats.first() is some(first_repeat) {
    proof groupings.repeats_are_counted(grouping.value)
    set: ProofOnly<Columns> =
      proof_only(Columns { table: grouping.table, columns: grouping.columns })
    (verdict.findings, OpenSet { set, repeat_count, first_repeat, notes })
  } else {
    (verdict.findings, none)
  }
}
