// What a dependency's exceptions are, for claims to use. The rows of each group vote for their own
// values of the target column, and those that lose are the exceptions.
import ./counting
import ./tables { Table }

pub spec data Vote { table: Table, columns: List<Size>, target: Int }

pub spec fn Vote.has(self, row: Int) -> Bool { 0 <= row < @table.row_count }

pub spec fn Vote.are_together(self, a: Int, b: Int) -> Bool { @table.agree(@columns, a, b) }

pub spec fn Vote.choice(self, row: Int) -> Int { @table.code(@target, row) }

// How many rows of this row's group have its value.
pub spec fn Vote.support(self, row: Int) -> Int {
  opaque
  range_list(0, @table.row_count)
    .count(other => @are_together(row, other) and @choice(other) == @choice(row))
}

// The more common value wins, and in a tie the earlier row does.
pub spec fn Vote.beats(self, a: Int, b: Int) -> Bool {
  @support(a) > @support(b) or (@support(a) == @support(b) and a < b)
}

// Whether `winner` is the earliest row with the most common value in this row's group.
pub spec fn Vote.is_winner(self, winner: Int, row: Int) -> Bool {
  @has(winner) and @are_together(winner, row) and every other in 0..@table.row_count {
    if @are_together(other, row) { not @beats(other, winner) }
  }
}

pub spec fn Vote.is_outvoted(self, row: Int) -> Bool {
  any winner in 0..@table.row_count { @is_winner(winner, row) and @choice(winner) != @choice(row) }
}

pub spec fn Vote.outvoted_count(self) -> Int {
  range_list(0, @table.row_count).count(row => @is_outvoted(row))
}

// Whether the dependency would be exact without these rows.
pub spec fn Vote.holds_without(self, removed: [Int]) -> Bool {
  every a in 0..@table.row_count, b in 0..@table.row_count {
    if @are_together(a, b) and not removed.has(a) and not removed.has(b) {
      @choice(a) == @choice(b)
    }
  }
}

// A dependency is never made to look worse than it is: removing fewer rows can't make it exact.
pub proof fn no_fewer_exceptions_would_do(vote: Vote, removed: [Int]) {
  require vote.holds_without(removed)
  claim vote.outvoted_count() <= removed.size

  end = vote.table.row_count
  no_fewer_in_groups_before(vote, removed, end)
  counting.count_within(removed, row => removed.has(row), end)
}

// ## Lemmas

// Whether this row's group has a row before `end`.
spec fn Vote.is_in_group_before(self, row: Int, end: Int) -> Bool {
  any other in 0..end { @are_together(other, row) }
}

proof fn no_fewer_in_groups_before(vote: Vote, removed: [Int], end: Int) {
  spec rows = range_list(0, vote.table.row_count)

  require vote.holds_without(removed), 0 <= end <= vote.table.row_count
  decreases end

  claim rows.count(row => vote.is_in_group_before(row, end) and vote.is_outvoted(row))
    <= rows.count(row => vote.is_in_group_before(row, end) and removed.has(row))

  if end == 0 { return }
  last = end - 1
  no_fewer_in_groups_before(vote, removed, last)
  if vote.is_in_group_before(last, last) {
    prove every row in rows {
      vote.is_in_group_before(row, end) == vote.is_in_group_before(row, last)
    }
  } else {
    prove every row in rows {
      Int(vote.is_in_group_before(row, end))
        == Int(vote.is_in_group_before(row, last)) + Int(vote.are_together(last, row))
    }

    no_fewer_in_group(vote, removed, last)
    counting.count_parts(
      rows,
      row => vote.is_in_group_before(row, end) and vote.is_outvoted(row),
      row => vote.is_in_group_before(row, last) and vote.is_outvoted(row),
      row => vote.are_together(last, row) and vote.is_outvoted(row),
    )
    counting.count_parts(
      rows,
      row => vote.is_in_group_before(row, end) and removed.has(row),
      row => vote.is_in_group_before(row, last) and removed.has(row),
      row => vote.are_together(last, row) and removed.has(row),
    )
  }
}

// The rows that stay in a group all have one value, which is no more common than the winner's.
proof fn no_fewer_in_group(vote: Vote, removed: [Int], member: Int) {
  spec rows = range_list(0, vote.table.row_count)

  require vote.holds_without(removed), vote.has(member)

  claim rows.count(row => vote.are_together(member, row) and vote.is_outvoted(row))
    <= rows.count(row => vote.are_together(member, row) and removed.has(row))

  winner = vote.leader(member, vote.table.row_count)
  winner_decides(vote, member)
  unfold vote.support(winner)
  counting.count_parts(
    rows,
    row => vote.are_together(member, row),
    row => vote.are_together(member, row) and vote.is_outvoted(row),
    row => vote.are_together(winner, row) and vote.choice(row) == vote.choice(winner),
  )
  counting.count_parts(
    rows,
    row => vote.are_together(member, row),
    row => vote.are_together(member, row) and removed.has(row),
    row => vote.are_together(member, row) and not removed.has(row),
  )
  if rows.first_where(row => vote.are_together(member, row) and not removed.has(row))
      is some(kept) {
    unfold vote.support(kept)
    prove rows.count(row => vote.are_together(member, row) and not removed.has(row))
      <= vote.support(kept)
    prove not vote.beats(kept, winner)
  }
}

// The best of this row and the rows of its group before `end`.
pub spec fn Vote.leader(self, row: Int, end: Int) -> Int {
  opaque

  decreases end
  claim result == row or 0 <= result < end
  claim @are_together(result, row)
  claim every other in 0..end {
    if @are_together(other, row) { not @beats(other, result) }
  }

  if end <= 0 { return row }
  best = @leader(row, end - 1)
  if @are_together(end - 1, row) and @beats(end - 1, best) { end - 1 } else { best }
}

// Every group has just one winner.
pub proof fn winner_decides(vote: Vote, member: Int) {
  spec winner = vote.leader(member, vote.table.row_count)

  require vote.has(member)

  claim every row in 0..vote.table.row_count {
    if vote.are_together(member, row) {
      vote.is_outvoted(row) == (vote.choice(row) != vote.choice(winner))
    }
  }

  prove every row in 0..vote.table.row_count {
    if vote.are_together(member, row) { vote.is_winner(winner, row) }
  }
}

pub proof fn alike_rows_have_one_support(vote: Vote, a: Int, b: Int) {
  require vote.are_together(a, b), vote.choice(a) == vote.choice(b)
  claim vote.support(a) == vote.support(b)

  // Both count the same rows.
  unfold vote.support(a)
  unfold vote.support(b)
}

pub proof fn the_rest_agree(vote: Vote) {
  claim every a in 0..vote.table.row_count, b in 0..vote.table.row_count {
    if vote.are_together(a, b) and not vote.is_outvoted(a) and not vote.is_outvoted(b) {
      vote.choice(a) == vote.choice(b)
    }
  } by {
    winner_decides(vote, a)
  }
}

// Two rows of a group win or lose together if they have one value. Otherwise at least one loses.
pub proof fn compare_rows(vote: Vote, a: Int, b: Int) {
  require vote.has(a), vote.has(b), vote.are_together(a, b)
  claim if vote.choice(a) == vote.choice(b) {
    vote.is_outvoted(a) == vote.is_outvoted(b)
  } else {
    vote.is_outvoted(a) or vote.is_outvoted(b)
  }

  winner_decides(vote, a)
}

pub proof fn no_more_are_outvoted(vote: Vote, rows: [Int]) {
  require rows.all_distinct(row => row), every row in rows { vote.has(row) }
  claim rows.count(row => vote.is_outvoted(row)) <= vote.outvoted_count()

  counting.count_distinct(rows, row => vote.is_outvoted(row), vote.table.row_count)
}
