// What a dependency's exceptions are, for claims to use. The rows of each group vote for their own
// values of the target column, and those that lose are the exceptions.
import ./tables { Table }

pub spec data Vote { table: Table, columns: List<Size>, target: Int }

pub spec fn Vote.has(self, row: Int) -> Bool { 0 <= row < @table.row_count }

pub spec fn Vote.are_together(self, a: Int, b: Int) -> Bool { @table.agree(@columns, a, b) }

pub spec fn Vote.choice(self, row: Int) -> Int { @table.code(@target, row) }

// How many rows of this row's group have its value.
pub spec fn Vote.support(self, row: Int) -> Int {
  opaque
  range_list(0, @table.row_count)
    .count(other => @are_together(row, other) and @choice(other) == @choice(row))
}

// The more common value wins, and in a tie the earlier row does.
pub spec fn Vote.beats(self, a: Int, b: Int) -> Bool {
  @support(a) > @support(b) or (@support(a) == @support(b) and a < b)
}

// Whether `winner` is the earliest row with the most common value in this row's group.
pub spec fn Vote.is_winner(self, winner: Int, row: Int) -> Bool {
  @has(winner) and @are_together(winner, row) and every other in 0..@table.row_count {
    if @are_together(other, row) { not @beats(other, winner) }
  }
}

pub spec fn Vote.is_outvoted(self, row: Int) -> Bool {
  any winner in 0..@table.row_count { @is_winner(winner, row) and @choice(winner) != @choice(row) }
}

pub proof fn alike_rows_have_one_support(vote: Vote, a: Int, b: Int) {
  require vote.are_together(a, b), vote.choice(a) == vote.choice(b)
  claim vote.support(a) == vote.support(b)

  unfold vote.support(a)
  unfold vote.support(b)
}
