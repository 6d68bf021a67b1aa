// Finds the sets of columns that identify a row. A key's exceptions are the rows that repeat an
// earlier one, which are the fewest that could be removed to make it exact.
import ./groupings { Grouping, Repeat }
import ./levels { Event, Notes, OpenSet, Trial, Verdict }
import ./rules { Columns, Exception, Finding, Query }
import ./tables { Table }

// All that this search needs to know of a set is how many repeats it has.
pub data NoNotes {}

pub NoNotes is Notes {
  spec fn is_true_of(self, _set: Columns, _max_exceptions: Int) -> Bool { true }
}

pub fn search<E>(query: Query, report: fn(Event) fails E) {
  levels.walk<NoNotes>(query, _ => true, judge, report)
}

// Finds each wanted key that `search` reports for this query, or with any lower tolerance. It
// reports no key and no level of fewer than `min_columns`.
pub fn search_every_tolerance<E>(
  query: Query,
  min_columns: Size,
  is_wanted: pure fn([Size]) -> Bool,
  report: fn(Event) fails E,
) {
  levels.walk<NoNotes>(query, is_wanted, judge_at_every_tolerance, event => {
    size = match event {
      :found(found) => key_of(found).columns.size
      :finished_level(columns) => columns
    }

    if size >= min_columns { report(event) }
  })
}

pub fn key_of(found: Finding) -> read Columns {
  :key(key) = found.rule else panic("a search for keys finds only keys")
  key
}

// Whether `search` reports the key of no columns. Every row but the first is its exception.
pub fn has_empty_key(table: Table, max_exceptions: Size) -> Bool {
  claim result == is_minimal(table, [], max_exceptions)

  table.row_count - 1 <= max_exceptions
}

// Whether no two rows agree on these columns.
spec fn is_key(table: Table, columns: [Size]) -> Bool {
  every b in 0..table.row_count, a in 0..b { not table.agree(columns, a, b) }
}

// Whether some two rows agree on all of these columns but `needed`.
spec fn is_needed(table: Table, columns: [Size], needed: Size) -> Bool {
  any b in 0..table.row_count, a in 0..b {
    every column in columns {
      column == needed or table.code(column, a) == table.code(column, b)
    }
  }
}

// Checks the search's pruning against the table itself. Without any one column, the two rows that
// its subset remembered can't be told apart.
fn check_needs_all(table: Table, columns: [Size], subsets: [OpenSet<NoNotes>]) {
  claim every column in columns { is_needed(table, columns, column) }

  for at, needed in columns {
    invariant every column in columns[..at] { is_needed(table, columns, column) }

    Repeat { row, first } = subsets[at].first_repeat
    are_alike = first < row < table.row_count
      and columns.all(
        column => column == needed
          or table.columns[column].codes[first] == table.columns[column].codes[row]
      )
    if not are_alike { panic("a key has an unnecessary column") }
  }
}

pub fn finding(grouping: Grouping) -> Finding {
  spec table = grouping.table.value
  claim result.rule is :key(key)
    and identical(key.table, grouping.table)
    and key.columns == grouping.columns
  claim result.exceptions.is_empty() == is_key(table, grouping.columns)
  claim every row in 0..table.row_count {
    result.lists(row) == any earlier in 0..row { table.agree(grouping.columns, earlier, row) }
  }

  claim every exception in result.exceptions {
    exception.clashes_with is some(first) and grouping.is_first(first, exception.row)
  }

  exceptions = grouping.repeats.map(it => Exception { row: it.row, clashes_with: it.first })
  Finding(:key(rules.columns_of(grouping)), exceptions)
}

// Whether the key is within the bound, and wouldn't be without any one of its columns. For an exact
// key, the bound is no exceptions.
spec fn is_minimal(table: Table, columns: [Size], max_exceptions: Int) -> Bool {
  count = groupings.repeat_count(table, columns)
  allowed = if count == 0 { 0 } else { max_exceptions }
  count <= allowed
    and every at in 0..columns.size { groupings.repeat_count(table, columns.without(at)) > allowed }
}

fn judge(trial: Trial<NoNotes>) -> Verdict<NoNotes> {
  spec table = trial.grouping.table.value
  claim if trial.has_one_table() {
    result.findings.size == Int(is_minimal(table, trial.grouping.columns, trial.max_exceptions))
  }

  judge_at(trial, trial.max_exceptions)
}

// If any tolerance reports a set, the lowest one that allows its repeats does.
fn judge_at_every_tolerance(trial: Trial<NoNotes>) -> Verdict<NoNotes> {
  spec table = trial.grouping.table.value
  claim if trial.has_one_table() {
    result.findings.size == Int(any lower in 0..=trial.max_exceptions {
      is_minimal(table, trial.grouping.columns, lower)
    })
  }

  proof groupings.repeats_are_counted(trial.grouping.value)
  judge_at(trial, min(trial.grouping.repeats.size, trial.max_exceptions))
}

// An open set is never an exact key, so an exact key that gets here needs all of its columns. It's
// reported even if it contains a near key, so that allowing exceptions hides no exact rule.
fn judge_at(trial: Trial<NoNotes>, max_exceptions: Size) -> Verdict<NoNotes> {
  spec table = trial.grouping.table.value
  claim if trial.has_one_table() {
    result.findings.size == Int(is_minimal(table, trial.grouping.columns, max_exceptions))
  }

  claim every found in result.findings {
    found.rule is :key(key)
      and identical(key.table, trial.grouping.table)
      and key.columns == trial.grouping.columns
      and if found.exceptions.is_empty() {
        is_key(table, key.columns)
          and every column in key.columns { is_needed(table, key.columns, column) }
      }
  }

  grouping = trial.grouping.value
  proof groupings.repeats_are_counted(grouping)
  is_exact = grouping.repeats.is_empty()
  if is_exact {
    check_needs_all(grouping.table.value, grouping.columns, trial.subsets)
  }

  is_near = grouping.repeats.size <= max_exceptions
    and trial.subsets.all(subset => subset.repeat_count > max_exceptions)
  Verdict {
    findings: if is_exact or is_near { [finding(grouping)] } else { [] },
    notes: NoNotes {},
  }
}
