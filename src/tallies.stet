// Finds a dependency's exceptions exactly. In each group of rows, they're those without the group's
// most common value, which are the fewest that could be removed to make the rule exact.
import ./counting
import ./groupings { Grouping, Repeat }
import ./rules { Exception, Finding }
import ./tables { Row }
import ./voting { Vote }

pub spec fn is_about(found: Finding, grouping: Grouping, target: Int) -> Bool {
  found.rule is :dependency(from, column)
    and identical(from.table, grouping.table)
    and from.columns == grouping.columns
    and column == target
}

// Whether the exception does break the rule, together with the winner that it names.
spec fn clashes(grouping: Grouping, target: Int, exception: Exception) -> Bool {
  exception.clashes_with is some(other)
    and other < grouping.table.row_count
    and grouping.table.agree(grouping.columns, exception.row, other)
    and grouping.table.code(target, exception.row) != grouping.table.code(target, other)
    and grouping.vote_on(target).is_winner(other, exception.row)
}

pub fn finding(grouping: Grouping, target: Size) -> Finding {
  require target < grouping.table.columns.size
  spec table = grouping.table.value
  spec vote = grouping.vote_on(target)
  claim is_about(result, grouping, target)

  // The rule holds of all the rows that aren't listed, and so of every row if it's called exact.
  claim every a in 0..table.row_count, b in 0..table.row_count {
    if table.agree(grouping.columns, a, b) and not result.lists(a) and not result.lists(b) {
      table.code(target, a) == table.code(target, b)
    }
  }

  claim every exception in result.exceptions { clashes(grouping, target, exception) }
  claim every row in 0..table.row_count { result.lists(row) == vote.is_outvoted(row) }

  proof voting.the_rest_agree(vote)
  Finding(:dependency(rules.columns_of(grouping), target), outvoted_rows(grouping, target))
}

fn outvoted_rows(grouping: Grouping, target: Size) -> List<Exception> {
  require target < grouping.table.columns.size
  spec vote = grouping.vote_on(target)
  claim every exception in result {
    vote.has(exception.row) and clashes(grouping, target, exception)
  }

  claim every j in 0..result.size, i in 0..j { result[i].row < result[j].row }
  claim every row in 0..vote.table.row_count {
    if vote.is_outvoted(row) {
      any exception in result { exception.row == row }
    }
  }

  codes = grouping.table.columns[target].codes
  if grouping.repeats.all(it => not it.differs_in(codes)) { return [] }

  firsts = grouping.firsts()
  winners = most_common(grouping, target)
  prove every a in 0..firsts.size, b in 0..firsts.size {
    if vote.are_together(a, b) { firsts[a] == firsts[b] }
  }

  prove every row, first in firsts { winners.has(first) or vote.is_winner(first, row) } by {
    if not winners.has(first) { a_lone_row_wins(grouping, target, first, row) }
  }

  prove every row, first in firsts { vote.is_winner(winners.get(first)?.row else first, row) }

  var exceptions = List<Exception>()
  for row, first in firsts {
    invariant every j in 0..exceptions.size {
      exceptions[j].row < row and every i in 0..j { exceptions[i].row < exceptions[j].row }
    }

    invariant every exception in exceptions { clashes(grouping, target, exception) }
    invariant every done in 0..row {
      codes[done] == codes[winners.get(firsts[done])?.row else firsts[done]]
        or any exception in exceptions { exception.row == done }
    }

    winner = winners.get(first)?.row else first  // A row that's alone has no tally.
    if codes[row] != codes[winner] {
      exceptions.push(Exception { row: u32(row), clashes_with: winner })
    }
  }

  exceptions
}

proof fn a_lone_row_wins(grouping: Grouping, target: Int, first: Int, row: Int) {
  require grouping.vote_on(target).has(first), grouping.is_first(first, row)
  require every repeat in grouping.repeats { repeat.first != first }
  claim grouping.vote_on(target).is_winner(first, row)
}

// One of a group's values: the earliest row that has it, and how many of the group's rows do.
data Votes { row: Row, count: Int }

// Counts the rows of each group, by its first row, that have each code. It leaves out a row that's
// alone.
fn tally(grouping: Grouping, target: Size) -> Map<(Row, u32), Votes> {
  require target < grouping.table.columns.size
  spec vote = grouping.vote_on(target)
  claim every key, votes in result {
    vote.has(votes.row)
      and grouping.is_first(key.0, votes.row)
      and vote.choice(votes.row) == key.1
      and votes.count == vote.support(votes.row)
  }

  claim every key, _ in result {
    any repeat in grouping.repeats { repeat.first == key.0 }
  }

  claim every repeat in grouping.repeats {
    is_tallied(result, vote, repeat.first, repeat.first)
      and is_tallied(result, vote, repeat.first, repeat.row)
  }

  codes = grouping.table.columns[target].codes
  var counts = Map<(Row, u32), Votes>()
  for at, Repeat { row, first } in grouping.repeats {
    invariant every key, votes in counts {
      votes.row < grouping.row_at(at)
        and vote.has(votes.row)
        and key.0 <= votes.row
        and grouping.is_first(key.0, votes.row)
        and vote.choice(votes.row) == key.1
    }

    invariant every key, _ in counts {
      any repeat in grouping.repeats { repeat.first == key.0 }
    }

    invariant every repeat in grouping.repeats[..at] {
      is_tallied(counts, vote, repeat.first, repeat.first)
        and is_tallied(counts, vote, repeat.first, repeat.row)
    }

    invariant every key, votes in counts {
      votes.count
        == Int(vote.choice(key.0) == key.1)
          + repeats_with(vote, grouping.repeats[..at], key.0, key.1)
    }

    _ = counts.get_or_insert((first, codes[first]), Votes { row: first, count: 1 })
    counts.get_or_insert((first, codes[row]), Votes { row, count: 0 }).count += 1
  }

  prove every key, votes in counts { votes.count == vote.support(votes.row) } by {
    support_from_repeats(grouping, target, key.0, votes.row)
  }

  counts
}

// Whether this row's value has a count, which stands at that row or an earlier one.
spec fn is_tallied(counts: Map<(Row, u32), Votes>, vote: Vote, first: Row, row: Int) -> Bool {
  vote.choice(row) >= 0
    and counts.get((first, u32(vote.choice(row)))) is some(votes)
    and votes.row <= row
}

spec fn repeats_with(vote: Vote, repeats: [Repeat], first: Int, code: Int) -> Int {
  repeats.count(repeat => repeat.first == first and vote.choice(repeat.row) == code)
}

// A group is its first row and its repeats.
proof fn support_from_repeats(grouping: Grouping, target: Int, first: Int, row: Int) {
  spec vote = grouping.vote_on(target)
  spec code = vote.choice(row)

  require vote.has(first), grouping.is_first(first, row)

  claim vote.support(row)
    == Int(vote.choice(first) == code) + repeats_with(vote, grouping.repeats.value, first, code)

  counting.count_listed(
    grouping.repeats.value,
    repeat => repeat.row,
    repeat => repeat.first == first and vote.choice(repeat.row) == code,
    other => other != first and vote.are_together(row, other) and vote.choice(other) == code,
    vote.table.row_count,
  )
  count_differs_at(
    range_list(0, vote.table.row_count),
    first,
    other => other != first and vote.are_together(row, other) and vote.choice(other) == code,
    other => vote.are_together(row, other) and vote.choice(other) == code,
  )
}

// For each group, by its first row, finds the earliest row with its most common value. In a tie,
// the value that came first wins.
fn most_common(grouping: Grouping, target: Size) -> Map<Row, Votes> {
  require target < grouping.table.columns.size
  spec vote = grouping.vote_on(target)
  claim every first, votes in result { vote.is_winner(votes.row, first) }
  claim every repeat in grouping.repeats { result.has(repeat.first) }

  counts = tally(grouping, target)
  var winners = Map<Row, Votes>()
  for (first, _), votes in counts {
    invariant every group, best in winners {
      vote.has(best.row)
        and grouping.is_first(group, best.row)
        and best.count == vote.support(best.row)
        and any repeat in grouping.repeats { repeat.first == group }
    }

    invariant every key, done in counts {
      _rest.has(key) or (winners.get(key.0) is some(best) and not vote.beats(done.row, best.row))
    }

    edit best = winners.get_or_insert(first, votes)
    if votes.count > best.count or (votes.count == best.count and votes.row < best.row) {
      best = votes
    }
  }

  prove every first, _ in winners {
    every other in 0..vote.table.row_count {
      if vote.are_together(other, first) { is_tallied(counts, vote, first, other) }
    }
  }

  prove every first, best in winners { vote.is_winner(best.row, first) } by {
    prove every other in 0..vote.table.row_count {
      if vote.are_together(other, first) { not vote.beats(other, best.row) }
    } by {
      voting.alike_rows_have_one_support(vote, other, counts[(first, u32(vote.choice(other)))].row)
    }
  }

  winners
}
