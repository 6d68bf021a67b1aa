// Visits a set: gets its grouping, and has the search judge it.
part of levels

// What one kind of search remembers of a set.
pub trait Notes {
  spec is_true_of(self, set: Columns, max_exceptions: Int) -> Bool
}

// What's remembered of a set whose supersets may still give a rule.
pub type OpenSet<T: Notes> {
  pub readonly set: ProofOnly<Columns>,
  pub readonly repeat_count: Size,
  pub readonly first_repeat: Repeat,
  pub readonly notes: T,
}
  claim 0 < @repeat_count
    and @repeat_count == groupings.repeat_count(@set.table.value, @set.columns)

spec fn OpenSet.is_of(self, scope: Scope, columns: [Size]) -> Bool {
  opaque
  @set.table.identity() == scope.table.identity()
    and @set.columns == columns
    and @notes.is_true_of(@set, scope.max_exceptions)
}

// Whether `subsets[i]` is this set without `columns[i]`.
spec fn are_subsets<T: Notes>(scope: Scope, columns: [Size], subsets: [OpenSet<T>]) -> Bool {
  subsets.size == columns.size
    and every at, subset in subsets { subset.is_of(scope, columns.without(at)) }
}

// What a search is given to judge one set by.
pub type Trial<T: Notes> {
  pub readonly grouping: Frozen<Grouping>,
  pub readonly max_exceptions: Size,
  pub readonly subsets: [OpenSet<T>],
}
  claim are_subsets(
    Scope { table: @grouping.table, max_exceptions: @max_exceptions },
    @grouping.columns,
    @subsets,
  )

// A trial's tables are proved to have one name and hash, so only a collision could make this false.
pub spec fn Trial.has_one_table(self) -> Bool {
  every subset in @subsets { identical(subset.set.table, @grouping.table) }
}

// With no notes, the set's supersets have nothing left to show.
pub data Verdict<T> { findings: List<Finding>, notes: T? }

// What a visit found, and what to remember of the set if it's left open.
data Visit<T: Notes> { findings: List<Finding>, open: OpenSet<T>? }

// Visits a batch of sets side by side, once it's this search's turn.
fn visit_in_turn<T: Notes + Copy + Owned>(
  batch: [Candidate<T>],
  below: Level<T>,
  judge: pure fn(Trial<T>) -> Verdict<T>,
) -> List<Visit<T>> {
  claim if succeeds { visit never failed }
  claim if succeeds {
    result.size == batch.size and every at, visited in result {
      (if visited.open is some(set) { set.is_of(batch[at].scope, batch[at].columns) })
        and every found in visited.findings { found.rule.columns() == batch[at].columns }
    }
  }

  lanes.take_turn(below.scope.table.row_count, below.sets.size, batch.size, () => {
    tasks.map(batch, candidate => visit(candidate, judge))
  }) else fail Canceled {}
}

fn visit<T: Notes + Copy + Owned>(
  candidate: Candidate<T>,
  judge: pure fn(Trial<T>) -> Verdict<T>,
) -> Visit<T> {
  claim if succeeds and result.open is some(open) { open.is_of(candidate.scope, candidate.columns) }
  claim if succeeds {
    every found in result.findings { found.rule.columns() == candidate.columns }
  }

  claim if succeeds { pool.grouping returned _ }

  grouping = pool.grouping(candidate.scope.table, candidate.columns)
  repeat_count = grouping.repeats.size

  // A column that splits no group is unnecessary, here and in every larger set.
  if candidate.subsets.any(subset => subset.repeat_count == repeat_count) {
    return Visit { findings: [], open: none }
  }

  trial = Trial {
    grouping,
    max_exceptions: candidate.scope.max_exceptions,
    subsets: candidate.subsets,
  }

  verdict = cores.compute(() => judge(trial)) else fail Canceled {}

  // If no row repeats, no further column could split a group.
  if verdict.notes is some(notes) and grouping.repeats.first() is some(first_repeat) {
    proof groupings.repeats_are_counted(grouping.value)
    set: ProofOnly<Columns> =
      proof_only(Columns { table: grouping.table, columns: grouping.columns })
    Visit { findings: verdict.findings, open: OpenSet { set, repeat_count, first_repeat, notes } }
  } else {
    Visit { findings: verdict.findings, open: none }
  }
}
