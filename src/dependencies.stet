// Finds the sets of columns that determine another. In each group of rows, the exceptions are those
// without the group's most common value, which are the fewest that could be removed to make the
// rule exact.
import bitset { BitSet }
import ./counting
import ./groupings { Grouping, Repeat }
import ./levels { Event, Notes, Trial, Verdict }
import ./rules { Columns, Exception, Finding, Query }
import ./scanning
import ./tables { Row }
import ./voting { Vote }

// The columns that a larger set could still be reported to determine.
data Targets {
  exactly: BitSet,  // No subset determines these exactly.
  nearly: BitSet,   // No subset determines these even with the exceptions allowed.
}

Targets is Notes {
  spec fn is_true_of(self, set: Columns, max_exceptions: Int) -> Bool {
    every target: Size {
      if @exactly.has(target) {
        set.vote_on(target).outvoted_count() > if @nearly.has(target) { max_exceptions } else { 0 }
      }
    }
  }
}

pub fn search<E>(query: Query, report: fn(Event) fails E) {
  levels.walk<Targets>(query, _ => true, judge, report)
}

// Whether the dependency is within the bound, and wouldn't be without any one of its columns. For
// an exact one, the bound is no exceptions.
spec fn is_minimal(vote: Vote, max_exceptions: Int) -> Bool {
  allowed = if vote.outvoted_count() == 0 { 0 } else { max_exceptions }
  vote.outvoted_count() <= allowed and every at in 0..vote.columns.size {
    Vote { ..vote, columns: vote.columns.without(at) }.outvoted_count() > allowed
  }
}

spec fn Targets.is_within(self, other: Targets) -> Bool {
  every target: Size {
    (other.exactly.has(target) or not @exactly.has(target))
      and (other.nearly.has(target) or not @nearly.has(target))
  }
}

// Returns the other columns that every subset has left open.
fn open_targets(trial: Trial<Targets>) -> Targets {
  claim every subset in trial.subsets { result.is_within(subset.notes) }

  others = BitSet.of(trial.grouping.columns).complement(trial.grouping.table.columns.size)
  var targets = Targets { exactly: others, nearly: others }
  for subset in trial.subsets {
    targets.exactly.retain_all(subset.notes.exactly)
    targets.nearly.retain_all(subset.notes.nearly)
  }

  targets
}

spec fn may_report(trial: Trial<Targets>, found: Finding) -> Bool {
  found.rule is :dependency(_, target)
    and is_about(found, trial.grouping.value, target)
    and if trial.has_one_table() {
      is_minimal(vote_on(trial.grouping.value, target), trial.max_exceptions)
    }
}

fn judge(trial: Trial<Targets>) -> Verdict<Targets> {
  spec set = Columns { table: trial.grouping.table, columns: trial.grouping.columns }
  claim every found in result.findings { may_report(trial, found) }
  claim if result.notes is some(notes) { notes.is_true_of(set, trial.max_exceptions) }

  var targets = open_targets(trial), findings = List<Finding>()
  spec at_first = targets
  candidates = targets.exactly.list()
  for at, target in candidates {
    invariant targets.is_within(at_first)
    invariant every tried in candidates[..at] {
      if targets.exactly.has(tried) {
        set.vote_on(tried).outvoted_count()
          > if targets.nearly.has(tried) { trial.max_exceptions } else { 0 }
      }
    }

    allowed = if targets.nearly.has(target) { trial.max_exceptions } else { 0 }
    prove every subset in trial.subsets { subset.set.vote_on(target).outvoted_count() > allowed }
    found = finding_within(trial.grouping.value, target, allowed) else continue
    prove may_report(trial, found)
    targets.nearly.remove(target)
    if found.exceptions.is_empty() { targets.exactly.remove(target) }
    findings.push(found)
  }

  Verdict { findings, notes: if targets.exactly.is_empty() { none } else { targets } }
}

// Returns none if the rule has more exceptions than are allowed.
fn finding_within(grouping: Grouping, target: Size, allowed: Size) -> Finding? {
  spec count = vote_on(grouping, target).outvoted_count()
  claim (result is none) == (count > allowed)
  claim if result is some(found) {
    is_about(found, grouping, target) and found.exceptions.size == count
  }

  if has_more_clashes_than(grouping, target, allowed) { return none }
  found = finding(grouping, target)
  if found.exceptions.size <= allowed { found } else { none }
}

spec fn is_about(found: Finding, grouping: Grouping, target: Int) -> Bool {
  found.rule is :dependency(from, column)
    and identical(from.table, grouping.table)
    and from.columns == grouping.columns
    and column == target
}

// Pairs off rows that are in one group and differ. One row of each pair has to be an exception, so
// this rules out most candidates in a few rows, by starting from a clash and working outward.
fn has_more_clashes_than(grouping: Grouping, target: Size, allowed: Size) -> Bool {
  spec vote = vote_on(grouping, target)
  claim if result { vote.outvoted_count() > allowed }

  codes = grouping.table.columns[target].codes
  repeats = grouping.repeats.value
  start = find_clash(repeats, codes) else return false

  // Each group's rows that aren't in a pair yet all have the same code.
  var unpaired = Map<Row, Votes>(), pairs = 0
  spec var seen: List<Int> = []  // the rows that it has looked at
  for step in 0..repeats.size {
    invariant seen.all_distinct(row => row)
    invariant every row in seen {
      vote.has(row) and (unpaired.has(u32(row)) or not grouping.is_first(row, row))
    }

    invariant every later in step..repeats.size {
      not seen.has(repeats[scanning.outward_from(start, later, repeats.size)].row)
    }

    invariant every first, votes in unpaired {
      votes.count >= 0 and vote.has(votes.row) and vote.are_together(first, votes.row)
    }

    // Each pair has an exception of its own, besides those that aren't paired yet.
    invariant pairs + outvoted_among(vote, unpaired) <= seen.count(row => vote.is_outvoted(row))

    repeat = repeats[scanning.outward_from(start, step, repeats.size)]
    spec seen = if unpaired.has(repeat.first) { seen } else { seen + [repeat.first] }
    spec seen = seen + [repeat.row]
    proof voting.no_more_are_outvoted(vote, seen)
    edit votes = unpaired.get_or_insert(repeat.first, Votes { row: repeat.first, count: 1 })
    if votes.count == 0 { votes.row = repeat.row }
    proof voting.compare_rows(vote, votes.row, repeat.row)
    if codes[votes.row] == codes[repeat.row] {
      votes.count += 1
    } else {
      votes.count -= 1
      pairs += 1
      prove pairs + outvoted_among(vote, unpaired) <= seen.count(row => vote.is_outvoted(row))
      if pairs > allowed { return true }
    }
  }

  false
}

// Returns the position of some repeat that differs from its group's first row. It works inward from
// both ends in ever longer runs, and looks in between after each, so their order hardly matters.
fn find_clash(repeats: [Repeat], codes: [u32]) -> Size? {
  claim if result is some(at) { at < repeats.size }

  var front: Size = 0, step: Size = 0
  while 2 * front < repeats.size {
    run = 1 + front / 16
    for start in [front, repeats.size - front - run] {
      if repeats[start..start + run].find_where(it => differs(it, codes)) is some(at) {
        return start + at
      }
    }

    between = scanning.scattered(step, repeats.size)
    if differs(repeats[between], codes) { return between }
    front += run
    step += 1
  }

  none
}

spec fn outvoted_among(vote: Vote, unpaired: Map<Row, Votes>) -> Int {
  claim result >= 0

  unpaired.values().sum(votes => if vote.is_outvoted(votes.row) { max(votes.count, 0) } else { 0 })
}

fn is_exact(repeats: [Repeat], codes: [u32]) -> Bool {
  repeats.all(repeat => not differs(repeat, codes))
}

fn differs(repeat: Repeat, codes: [u32]) -> Bool { codes[repeat.row] != codes[repeat.first] }

spec fn vote_on(grouping: Grouping, target: Int) -> Vote {
  Vote { table: grouping.table.value, columns: grouping.columns, target }
}

// Whether the exception does break the rule, together with the winner that it names.
spec fn clashes(grouping: Grouping, target: Int, exception: Exception) -> Bool {
  exception.clashes_with is some(other)
    and other < grouping.table.row_count
    and grouping.table.agree(grouping.columns, exception.row, other)
    and grouping.table.code(target, exception.row) != grouping.table.code(target, other)
    and vote_on(grouping, target).is_winner(other, exception.row)
}

pub fn finding(grouping: Grouping, target: Size) -> Finding {
  require target < grouping.table.columns.size
  spec table = grouping.table.value
  spec vote = vote_on(grouping, target)
  claim is_about(result, grouping, target)

  // The rule holds of all the rows that aren't listed, and so of every row if it's called exact.
  claim every a in 0..table.row_count, b in 0..table.row_count {
    if table.agree(grouping.columns, a, b) and not result.lists(a) and not result.lists(b) {
      table.code(target, a) == table.code(target, b)
    }
  }

  claim every exception in result.exceptions { clashes(grouping, target, exception) }
  claim every row in 0..table.row_count { result.lists(row) == vote.is_outvoted(row) }

  proof voting.the_rest_agree(vote)
  Finding(:dependency(rules.columns_of(grouping), target), outvoted_rows(grouping, target))
}

fn outvoted_rows(grouping: Grouping, target: Size) -> List<Exception> {
  require target < grouping.table.columns.size
  spec vote = vote_on(grouping, target)
  claim every exception in result {
    vote.has(exception.row) and clashes(grouping, target, exception)
  }

  claim every j in 0..result.size, i in 0..j { result[i].row < result[j].row }
  claim every row in 0..vote.table.row_count {
    if vote.is_outvoted(row) {
      any exception in result { exception.row == row }
    }
  }

  codes = grouping.table.columns[target].codes
  if is_exact(grouping.repeats.value, codes) { return [] }

  firsts = grouping.firsts()
  winners = most_common(grouping, target)
  prove every a in 0..firsts.size, b in 0..firsts.size {
    if vote.are_together(a, b) { firsts[a] == firsts[b] }
  }

  prove every row, first in firsts { winners.has(first) or vote.is_winner(first, row) } by {
    if not winners.has(first) { a_lone_row_wins(grouping, target, first, row) }
  }

  prove every row, first in firsts { vote.is_winner(winners.get(first)?.row else first, row) }

  var exceptions = List<Exception>()
  for row, first in firsts {
    invariant every j in 0..exceptions.size {
      exceptions[j].row < row and every i in 0..j { exceptions[i].row < exceptions[j].row }
    }

    invariant every exception in exceptions { clashes(grouping, target, exception) }
    invariant every done in 0..row {
      codes[done] == codes[winners.get(firsts[done])?.row else firsts[done]]
        or any exception in exceptions { exception.row == done }
    }

    winner = winners.get(first)?.row else first  // A row that's alone has no tally.
    if codes[row] != codes[winner] {
      exceptions.push(Exception { row: u32(row), clashes_with: winner })
    }
  }

  exceptions
}

proof fn a_lone_row_wins(grouping: Grouping, target: Int, first: Int, row: Int) {
  require vote_on(grouping, target).has(first), grouping.is_first(first, row)
  require every repeat in grouping.repeats { repeat.first != first }
  claim vote_on(grouping, target).is_winner(first, row)
}

// How many rows of a group have the value that `row` has.
data Votes { row: Row, count: Int }

// Counts the rows of each group, by its first row, that have each code. It leaves out a row that's
// alone.
fn tally(grouping: Grouping, target: Size) -> Map<(Row, u32), Votes> {
  require target < grouping.table.columns.size
  spec vote = vote_on(grouping, target)
  claim every key, votes in result {
    vote.has(votes.row)
      and grouping.is_first(key.0, votes.row)
      and vote.choice(votes.row) == key.1
      and votes.count == vote.support(votes.row)
  }

  claim every key, _ in result {
    any repeat in grouping.repeats { repeat.first == key.0 }
  }

  claim every repeat in grouping.repeats {
    is_tallied(result, vote, repeat.first, repeat.first)
      and is_tallied(result, vote, repeat.first, repeat.row)
  }

  codes = grouping.table.columns[target].codes
  var counts = Map<(Row, u32), Votes>()
  for at, Repeat { row, first } in grouping.repeats {
    invariant every key, votes in counts {
      votes.row < grouping.row_at(at)
        and vote.has(votes.row)
        and key.0 <= votes.row
        and grouping.is_first(key.0, votes.row)
        and vote.choice(votes.row) == key.1
    }

    invariant every key, _ in counts {
      any repeat in grouping.repeats { repeat.first == key.0 }
    }

    invariant every repeat in grouping.repeats[..at] {
      is_tallied(counts, vote, repeat.first, repeat.first)
        and is_tallied(counts, vote, repeat.first, repeat.row)
    }

    invariant every key, votes in counts {
      votes.count
        == Int(vote.choice(key.0) == key.1)
          + repeats_with(vote, grouping.repeats[..at], key.0, key.1)
    }

    _ = counts.get_or_insert((first, codes[first]), Votes { row: first, count: 1 })
    counts.get_or_insert((first, codes[row]), Votes { row, count: 0 }).count += 1
  }

  prove every key, votes in counts { votes.count == vote.support(votes.row) } by {
    support_from_repeats(grouping, target, key.0, votes.row)
  }

  counts
}

// Whether this row's value has a count, which stands at that row or an earlier one.
spec fn is_tallied(counts: Map<(Row, u32), Votes>, vote: Vote, first: Row, row: Int) -> Bool {
  vote.choice(row) >= 0
    and counts.get((first, u32(vote.choice(row)))) is some(votes)
    and votes.row <= row
}

spec fn repeats_with(vote: Vote, repeats: [Repeat], first: Int, code: Int) -> Int {
  repeats.count(repeat => repeat.first == first and vote.choice(repeat.row) == code)
}

// A group is its first row and its repeats.
proof fn support_from_repeats(grouping: Grouping, target: Int, first: Int, row: Int) {
  spec vote = vote_on(grouping, target)
  spec code = vote.choice(row)

  require vote.has(first), grouping.is_first(first, row)

  claim vote.support(row)
    == Int(vote.choice(first) == code) + repeats_with(vote, grouping.repeats.value, first, code)

  counting.count_listed(
    grouping.repeats.value,
    repeat => repeat.row,
    repeat => repeat.first == first and vote.choice(repeat.row) == code,
    other => other != first and vote.are_together(row, other) and vote.choice(other) == code,
    vote.table.row_count,
  )
  count_differs_at(
    range_list(0, vote.table.row_count),
    first,
    other => other != first and vote.are_together(row, other) and vote.choice(other) == code,
    other => vote.are_together(row, other) and vote.choice(other) == code,
  )
}

// For each group, by its first row, finds the earliest row with its most common value. In a tie,
// the value that came first wins.
fn most_common(grouping: Grouping, target: Size) -> Map<Row, Votes> {
  require target < grouping.table.columns.size
  spec vote = vote_on(grouping, target)
  claim every first, votes in result { vote.is_winner(votes.row, first) }
  claim every repeat in grouping.repeats { result.has(repeat.first) }

  counts = tally(grouping, target)
  var winners = Map<Row, Votes>()
  for (first, _), votes in counts {
    invariant every group, best in winners {
      vote.has(best.row)
        and grouping.is_first(group, best.row)
        and best.count == vote.support(best.row)
        and any repeat in grouping.repeats { repeat.first == group }
    }

    invariant every key, done in counts {
      _rest.has(key) or (winners.get(key.0) is some(best) and not vote.beats(done.row, best.row))
    }

    edit best = winners.get_or_insert(first, votes)
    if votes.count > best.count or (votes.count == best.count and votes.row < best.row) {
      best = votes
    }
  }

  prove every first, _ in winners {
    every other in 0..vote.table.row_count {
      if vote.are_together(other, first) { is_tallied(counts, vote, first, other) }
    }
  }

  prove every first, best in winners { vote.is_winner(best.row, first) } by {
    prove every other in 0..vote.table.row_count {
      if vote.are_together(other, first) { not vote.beats(other, best.row) }
    } by {
      voting.alike_rows_have_one_support(vote, other, counts[(first, u32(vote.choice(other)))].row)
    }
  }

  winners
}
