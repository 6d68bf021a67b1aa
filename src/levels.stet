// Walks a table's sets of columns, from small to large. A level has the sets of one size, and a set
// is visited only if all of its subsets in the level below were left open.
//
// This file goes through the levels, reports what's found and keeps to the limits. Its parts choose
// the sets to visit, judge them, and walk just the sets that have one column.
import cores
import tasks
import ./groupings { Grouping, Repeat }
import ./lanes
import ./pool { Canceled }
import ./refusal { refusal }
import ./rules { Columns, Finding, Query }
import ./tables { Table }

part levels/candidates, levels/visits, levels/including

const default_max_open_sets = 500_000

pub type Event = found(Finding) | finished_level(Size)

// All that a walk remembers of a set is about this table and this tolerance.
data Scope { table: Frozen<Table>, max_exceptions: Size }

data Limits { max_columns: Size, max_open_sets: Size }

// The open sets of one size, by their columns.
//
// The proofs make a level and a candidate each carry the walk's scope, since a type's claim sees
// only its own fields. The claims about `identical` scopes just say that it's always the same one.
type Level<T: Notes> { scope: Scope, sets: Map<List<Size>, OpenSet<T>> = Map() }
  claim every columns, set in @sets { set.is_of(@scope, columns) }

// Calls `judge` with the grouping and the subsets of each set that could give a rule with no
// unnecessary column, and reports what it finds. It skips a set that isn't wanted, and so every
// larger set that contains it.
pub fn walk<T: Notes + Copy + Owned, E>(
  query: Query,
  is_wanted: pure fn([Size]) -> Bool,
  judge: pure fn(Trial<T>) -> Verdict<T>,
  report: fn(Event) fails E,
  max_open_sets: Size = default_max_open_sets,
) {
  // If a set couldn't be judged, the walk fails, so that its search isn't called done.
  claim if succeeds { visit never failed } except [report]

  // Every finding of a search from one column has that column.
  claim before report_finding(found, _) {
    if query.including is some(column) { found.rule.columns().has(column) }
  } except [report]

  scope = Scope { table: query.table, max_exceptions: query.bounds.max_exceptions }
  limits = Limits { max_columns: query.bounds.max_columns, max_open_sets }
  if query.including is some(column) {
    walk_including(column, scope, limits, is_wanted, judge, report)
  } else {
    walk_all(scope, limits, is_wanted, judge, report)
  }
}

fn walk_all<T: Notes + Copy + Owned, E>(
  scope: Scope,
  limits: Limits,
  is_wanted: pure fn([Size]) -> Bool,
  judge: pure fn(Trial<T>) -> Verdict<T>,
  report: fn(Event) fails E,
) {
  var candidates = Candidates<T>.first(scope)
  for size in 0..=limits.max_columns {
    level = visit_level(size, edit candidates, limits, is_wanted, judge, report)
    report(:finished_level(size))
    if level.sets.is_empty() { return }
    candidates = Candidates.above(level)
  }
}

// Reports the findings of one level, and returns the sets that the walk goes on from.
fn visit_level<T: Notes + Copy + Owned, E>(
  size: Size,
  edit candidates: Candidates<T>,
  limits: Limits,
  is_wanted: pure fn([Size]) -> Bool,
  judge: pure fn(Trial<T>) -> Verdict<T>,
  report: fn(Event) fails E,
) -> Level<T> {
  claim if succeeds { visit never failed } except [report]

  var level = Level<T> { scope: candidates.below.scope }
  while candidates.next_batch(is_wanted) is some(batch) {
    for at, visited in visit_in_turn(batch, candidates.below, judge) {
      report_findings(visited.findings, report)
      if size < limits.max_columns and visited.open is some(set) {
        level.keep(batch[at].columns, set)
      }
    }

    limits.check_open_sets(level.sets.size, size)
  }

  level
}

fn Level.keep<T: Notes + Copy + Owned>(edit self, columns: [Size], open: OpenSet<T>) {
  proved require open.is_of(@scope, columns)
  claim identical(@scope, old @scope)

  @sets.put(columns, open)
}

fn Limits.check_open_sets(self, count: Size, size: Size) {
  if count > @max_open_sets {
    fail refusal(:too_large, "there are too many sets of {size} columns to go on from")
  }
}

fn report_findings<E>(findings: [Finding], report: fn(Event) fails E) {
  for finding in findings { report_finding(finding, report) }
}

// This is here for `walk`'s proof. A claim can't name the calls of `report` itself, so every
// finding has to go through a function that it can name.
fn report_finding<E>(finding: Finding, report: fn(Event) fails E) { report(:found(finding)) }
