// Finds the sets of columns that identify a row. A key's exceptions are the rows that repeat an
// earlier one, which are the fewest that could be removed to make it exact.
import ./groupings { Grouping }
import ./levels { Event, OpenSet, Verdict }
import ./rules { Bounds, Exception, Finding }
import ./tables { Table }

// All that this search needs to know of a set is how many repeats it has.
data NoNotes {}

pub fn search<E>(table: Frozen<Table>, bounds: Bounds, report: fn(Event) fails E) {
  levels.walk<NoNotes>(
    table,
    bounds.max_columns,
    (grouping, subsets) => judge(grouping, subsets, bounds.max_exceptions),
    report,
  )
}

pub fn finding(grouping: Grouping) -> Finding {
  exceptions = grouping.repeats.map(it => Exception { row: it.row, clashes_with: it.first })
  Finding { rule: :key(rules.columns_of(grouping)), exceptions }
}

// An open set is never an exact key, so an exact key that gets here needs all of its columns. It's
// reported even if it contains a near key, so that allowing exceptions hides no exact rule.
fn judge(
  grouping: Grouping,
  subsets: [OpenSet<NoNotes>],
  max_exceptions: Size,
) -> Verdict<NoNotes> {
  is_exact = grouping.repeats.is_empty()
  is_near = grouping.repeats.size <= max_exceptions
    and subsets.all(subset => subset.repeat_count > max_exceptions)
  Verdict {
    findings: if is_exact or is_near { [finding(grouping)] } else { [] },
    notes: NoNotes {},
  }
}
