// Finds the sets of columns that determine another. In each group of rows, the exceptions are those
// without the group's most common value, which are the fewest that could be removed to make the
// rule exact.
import bitset { BitSet }
import ./groupings { Grouping, Repeat }
import ./levels { Event, OpenSet, Verdict }
import ./rules { Bounds, Exception, Finding }
import ./tables { Row, Table }

// The columns that a larger set could still be reported to determine.
data Targets {
  exactly: BitSet,  // No subset determines these exactly.
  nearly: BitSet,   // No subset determines these even with the exceptions allowed.
}

pub fn search<E>(table: Frozen<Table>, bounds: Bounds, report: fn(Event) fails E) {
  levels.walk<Targets>(
    table,
    bounds.max_columns,
    (grouping, subsets) => judge(grouping, subsets, bounds.max_exceptions),
    report,
  )
}

fn judge(
  grouping: Grouping,
  subsets: [OpenSet<Targets>],
  max_exceptions: Size,
) -> Verdict<Targets> {
  others = BitSet.of(grouping.columns).complement(grouping.table.columns.size)
  var targets = Targets { exactly: others, nearly: others }
  for subset in subsets {
    targets.exactly.retain_all(subset.notes.exactly)
    targets.nearly.retain_all(subset.notes.nearly)
  }

  var findings = List<Finding>()
  for target in targets.exactly.list() {
    allowed = if targets.nearly.has(target) { max_exceptions } else { 0 }
    found = finding_within(grouping, target, allowed) else continue
    targets.nearly.remove(target)
    if found.exceptions.is_empty() { targets.exactly.remove(target) }
    findings.push(found)
  }

  Verdict { findings, notes: if targets.exactly.is_empty() { none } else { targets } }
}

// Returns none if the rule has more exceptions than are allowed.
fn finding_within(grouping: Grouping, target: Size, allowed: Size) -> Finding? {
  codes = grouping.table.columns[target].codes
  if has_more_clashes_than(grouping.repeats, codes, allowed) { return none }
  found = finding(grouping, target)
  if found.exceptions.size <= allowed { found } else { none }
}

// Pairs off rows that are in one group and differ. One row of each pair has to be an exception, so
// this rules out most candidates in their first few rows.
fn has_more_clashes_than(repeats: [Repeat], codes: [u32], allowed: Size) -> Bool {
  if is_exact(repeats, codes) { return false }

  // Each group's rows that aren't in a pair yet all have the same code.
  var unpaired = Map<Row, Votes>(), pairs = 0
  for repeat in repeats {
    edit votes = unpaired.get_or_insert(repeat.first, Votes { row: repeat.first, count: 1 })
    if votes.count == 0 { votes.row = repeat.row }
    if codes[votes.row] == codes[repeat.row] {
      votes.count += 1
    } else {
      votes.count -= 1
      pairs += 1
      if pairs > allowed { return true }
    }
  }

  false
}

fn is_exact(repeats: [Repeat], codes: [u32]) -> Bool {
  repeats.all(repeat => codes[repeat.row] == codes[repeat.first])
}

// Whether the exception does break the rule, together with the row that it names.
spec fn clashes(grouping: Grouping, target: Int, exception: Exception) -> Bool {
  exception.clashes_with is some(other)
    and other < grouping.table.row_count
    and grouping.table.agree(grouping.columns, exception.row, other)
    and grouping.table.code(target, exception.row) != grouping.table.code(target, other)
}

pub fn finding(grouping: Grouping, target: Size) -> Finding {
  require target < grouping.table.columns.size
  spec table = grouping.table.value
  claim result.rule is :dependency(from, column)
    and identical(from.table, grouping.table)
    and from.columns == grouping.columns
    and column == target

  // The rule holds of all the rows that aren't listed, and so of every row if it's called exact.
  claim every a in 0..table.row_count, b in 0..table.row_count {
    if table.agree(grouping.columns, a, b) and not result.lists(a) and not result.lists(b) {
      table.code(target, a) == table.code(target, b)
    }
  }

  claim every exception in result.exceptions { clashes(grouping, target, exception) }
  claim result.is_in_order()

  codes = grouping.table.columns[target].codes
  rule: rules.Rule = :dependency(rules.columns_of(grouping), target)
  if is_exact(grouping.repeats, codes) { return Finding { rule, exceptions: [] } }

  firsts = grouping.firsts()
  winners = most_common(grouping, codes)
  prove every a in 0..firsts.size, b in 0..firsts.size {
    if table.agree(grouping.columns, a, b) { firsts[a] == firsts[b] }
  }

  var exceptions = List<Exception>()
  for row, first in firsts {
    invariant every j in 0..exceptions.size {
      exceptions[j].row < row and every i in 0..j { exceptions[i].row < exceptions[j].row }
    }

    invariant every exception in exceptions { clashes(grouping, target, exception) }
    invariant every done in 0..row {
      codes[done] == codes[winners.get(firsts[done])?.row else firsts[done]]
        or any exception in exceptions { exception.row == done }
    }

    winner = winners.get(first)?.row else first  // A row that's alone has no tally.
    if codes[row] != codes[winner] {
      exceptions.push(Exception { row: u32(row), clashes_with: winner })
    }
  }

  Finding { rule, exceptions }
}

// How many rows of a group have the value that `row` has.
data Votes { row: Row, count: Int }

// For each group, by its first row, finds the earliest row with its most common value. In a tie,
// the value that came first wins.
fn most_common(grouping: Grouping, codes: [u32]) -> Map<Row, Votes> {
  claim every first, votes in result { grouping.table.agree(grouping.columns, first, votes.row) }

  var tally = Map<(Row, u32), Votes>()
  for Repeat { row, first } in grouping.repeats {
    invariant every key, votes in tally { grouping.table.agree(grouping.columns, key.0, votes.row) }

    _ = tally.get_or_insert((first, codes[first]), Votes { row: first, count: 1 })
    tally.get_or_insert((first, codes[row]), Votes { row, count: 0 }).count += 1
  }

  var winners = Map<Row, Votes>()
  for (first, _), votes in tally {
    invariant every group, best in winners {
      grouping.table.agree(grouping.columns, group, best.row)
    }

    edit best = winners.get_or_insert(first, votes)
    if votes.count > best.count { best = votes }
  }

  winners
}
