// Walks just the sets that have one column. Its candidates are the bases, which are sets of the
// other columns, and it visits each twice: as it is, and then with the column. Only the second
// visit's findings are reported. The first shows whether they could do without the column.
part of levels

fn walk_including<T: Notes + Copy + Owned, E>(
  column: Size,
  scope: Scope,
  limits: Limits,
  is_wanted: pure fn([Size]) -> Bool,
  judge: pure fn(Trial<T>) -> Verdict<T>,
  report: fn(Event) fails E,
) {
  report(:finished_level(0))  // Sizes count the column, so there's no rule of size 0.

  var candidates = Candidates<T>.first(scope), below = Level<T> { scope }
  for size in 1..=limits.max_columns {
    (level, bases) =
      visit_level_including(column, size, edit candidates, below, limits, is_wanted, judge, report)
    report(:finished_level(size))
    if level.sets.is_empty() { return }
    candidates = Candidates.above(bases)
    below = level
  }
}

// Reports the findings of one level. It returns the sets that the walk goes on from, which have the
// column as those `below` do, and then their bases.
fn visit_level_including<T: Notes + Copy + Owned, E>(
  column: Size,
  size: Size,
  edit candidates: Candidates<T>,
  below: Level<T>,
  limits: Limits,
  is_wanted: pure fn([Size]) -> Bool,
  judge: pure fn(Trial<T>) -> Verdict<T>,
  report: fn(Event) fails E,
) -> (Level<T>, Level<T>) {
  proved require identical(below.scope, candidates.below.scope)
  claim if succeeds { identical(result.0.scope, result.1.scope) }
  claim if succeeds { visit never failed } except [report]
  claim before report_finding(found, _) { found.rule.columns().has(column) } except [report]

  scope = below.scope
  var level = Level<T> { scope }, bases = Level<T> { scope }
  while candidates.next_batch(set => not set.has(column) and is_wanted(set)) is some(batch) {
    visits = visit_in_turn(batch, candidates.below, judge)
    candidates.put_first(second_visits(batch, visits, column, below))
    for at, visited in visits {
      Candidate { columns, subsets, .. } = batch[at]
      place = columns.find(column) else continue  // A first visit reports nothing.
      report_findings(visited.findings, report)
      if size < limits.max_columns and visited.open is some(set) {
        level.keep(columns, set)
        bases.keep(columns[..place] + columns[place + 1..], subsets[place])
      }
    }

    limits.check_open_sets(level.sets.size, size)
  }

  (level, bases)
}

// Adds the column to each of the batch's bases that its first visit left open.
fn second_visits<T: Notes + Copy>(
  batch: [Candidate<T>],
  visits: [Visit<T>],
  column: Size,
  below: Level<T>,
) -> List<Candidate<T>> {
  proved require visits.size == batch.size,
    every at, visited in visits {
      if visited.open is some(set) { set.is_of(below.scope, batch[at].columns) }
    }

  claim every it in result { identical(it.scope, below.scope) }

  var wider = List<Candidate<T>>()
  for at, visited in visits {
    if not batch[at].columns.has(column) and visited.open is some(set) {
      wider.push(widen(batch[at].columns, set, column, below))
    }
  }

  wider
}

// Adds the included column to an open set. That set was a candidate, so its subsets are open with
// the column too. The wider set gets the same subsets as in a walk of all sets, and so has the same
// findings.
fn widen<T: Notes + Copy>(
  base: [Size],
  open: OpenSet<T>,
  column: Size,
  below: Level<T>,
) -> Candidate<T> {
  proved require open.is_of(below.scope, base)
  claim identical(result.scope, below.scope)

  place = base.partition_point(other => other < column)
  columns: List<Size> = base[..place] + [column] + base[place..]
  prove columns.without(place) == base
  var subsets = List<OpenSet<T>>()
  for at in 0..columns.size {
    invariant subsets.size == at
    invariant every i, subset in subsets { subset.is_of(below.scope, columns.without(i)) }

    subsets.push(if at == place { open } else { below.sets[columns[..at] + columns[at + 1..]] })
  }

  Candidate { scope: below.scope, columns, subsets }
}
