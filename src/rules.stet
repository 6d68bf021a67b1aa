// What a search finds, and what has to be true of it.
import ./counting
import ./groupings { Grouping }
import ./tables { Row, Table }
import ./voting { Vote }

pub data Columns { table: Frozen<Table>, columns: List<Size> }

pub type Rule =
  | key(Columns)
  | dependency(from: Columns, target: Size)
  | link(from: Columns, to: Columns)

// The table whose rows can be the rule's exceptions.
pub fn Rule.table(self) -> Frozen<Table> {
  match self {
    :key(from) | :dependency(from, _) | :link(from, _) => from.table
  }
}

// The columns that its reply gives as `columns`.
pub spec fn Rule.columns(self) -> [Size] {
  match self {
    :key(from) | :dependency(from, _) | :link(from, _) => from.columns
  }
}

spec fn Columns.is_same(self, other: Columns) -> Bool {
  @table.identity() == other.table.identity() and @columns == other.columns
}

pub spec fn Rule.is_same(self, other: Rule) -> Bool {
  match self {
    :key(key) => other is :key(its_key) and key.is_same(its_key)
    :dependency(from, target) =>
      other is :dependency(its_from, its_target) and from.is_same(its_from) and target == its_target
    :link(_, _) => identical(self, other)
  }
}

// A row that spoils a rule, and the row that it can't stand beside. A link's has no such row.
pub data Exception { row: Row, clashes_with: Row? }

pub spec fn Columns.vote_on(self, target: Int) -> Vote {
  Vote { table: @table.value, columns: @columns, target }
}

// Whether some row of `to` has the same texts as this row of `from`, column for column.
pub spec fn is_matched(from: Columns, to: Columns, row: Int) -> Bool {
  any other in 0..to.table.row_count {
    every at in 0..min(from.columns.size, to.columns.size) {
      from.table.text(from.columns[at], row) == to.table.text(to.columns[at], other)
    }
  }
}

pub spec fn is_blank(from: Columns, row: Int) -> Bool {
  every column in from.columns { from.table.text(column, row) == "" }
}

// A link's exceptions are its strays.
pub spec fn is_stray(from: Columns, to: Columns, row: Int) -> Bool {
  not is_blank(from, row) and not is_matched(from, to, row)
}

// Whether the link is within the bound, and each of its columns is filled in for some row that has
// a match.
pub spec fn is_link(from: Columns, to: Columns, allowed: Int) -> Bool {
  stray_count(from, to) <= allowed
    and every column in from.columns { is_filled_for_a_match(from, to, column) }
}

pub spec fn is_filled_for_a_match(from: Columns, to: Columns, column: Int) -> Bool {
  any row in 0..from.table.row_count {
    from.table.text(column, row) != "" and is_matched(from, to, row)
  }
}

pub spec fn stray_count(from: Columns, to: Columns) -> Int {
  range_list(0, from.table.row_count).count(row => is_stray(from, to, row))
}

pub spec fn blank_count(from: Columns) -> Int {
  range_list(0, from.table.row_count).count(row => is_blank(from, row))
}

// Whether this row is one of the rule's exceptions.
pub spec fn Rule.is_spoiled_by(self, row: Int) -> Bool {
  match self {
    :key(key) => any earlier in 0..row { key.table.agree(key.columns, earlier, row) }
    :dependency(from, target) => from.vote_on(target).is_outvoted(row)
    :link(from, to) => is_stray(from, to, row)
  }
}

pub spec fn Rule.exception_count(self) -> Int {
  range_list(0, @table().row_count).count(row => @is_spoiled_by(row))
}

pub spec fn Rule.blank_count(self) -> Int {
  if self is :link(from, _) { blank_count(from) } else { 0 }
}

// Whether the exception names the right row as the one that it clashes with.
pub spec fn Rule.explains(self, exception: Exception) -> Bool {
  match self {
    :key(key) => exception.clashes_with is some(first)
      and groupings.is_first_of(key.table.value, key.columns, first, exception.row)
    :dependency(from, target) => exception.clashes_with is some(winner)
      and from.vote_on(target).is_winner(winner, exception.row)
    :link(_, _) => exception.clashes_with is none
  }
}

// Whether these are the rule's exceptions: all of them, in order, each once, and no others.
pub spec fn Rule.has_exceptions(self, exceptions: [Exception]) -> Bool {
  opaque
  (every exception in exceptions {
    exception.row < @table().row_count and @is_spoiled_by(exception.row) and @explains(exception)
  })
    and (every j in 0..exceptions.size, i in 0..j { exceptions[i].row < exceptions[j].row })
    and every row in 0..@table().row_count {
      if @is_spoiled_by(row) {
        any exception in exceptions { exception.row == row }
      }
    }
}

// A rule with all of its exceptions, in order of row. It's exact if there are none. No code can
// make one that's wrong, so these claims hold of whatever reaches a reply.
pub type Finding {
  pub readonly rule: Rule,
  pub readonly exceptions: List<Exception>,
  pub readonly blank_rows: Size,  // for a link, the rows that point nowhere because they're empty
}
  claim @rule.has_exceptions(@exceptions)
  claim @exceptions.size == @rule.exception_count()
  claim @blank_rows == @rule.blank_count()

pub fn Finding.new(
  take rule: Rule,
  take exceptions: List<Exception>,
  blank_rows: Size = 0,
) -> Finding {
  proved require rule.has_exceptions(exceptions), blank_rows == rule.blank_count()
  claim identical(result.rule, rule)
    and result.exceptions == exceptions
    and result.blank_rows == blank_rows

  proof counting.count_listed(
    exceptions,
    exception => exception.row,
    _ => true,
    row => rule.is_spoiled_by(row),
    rule.table().row_count,
  )
  Finding { rule, exceptions, blank_rows }
}

spec fn Columns.has_same_cells(self, a: Int, b: Int) -> Bool {
  every column in @columns { @table.text(column, a) == @table.text(column, b) }
}

// Nobody who relies on an exact rule meets a row that breaks it. This goes by the cells' text, and
// not by how exceptions are defined above.
pub proof fn an_exact_rule_holds_for_every_row(finding: Finding, row: Size) {
  require finding.exceptions.is_empty(), row < finding.rule.table().row_count
  claim if finding.rule is :key(key) {
    every other in 0..key.table.row_count { other == row or not key.has_same_cells(row, other) }
  }

  claim if finding.rule is :dependency(from, target) {
    every other in 0..from.table.row_count {
      if from.has_same_cells(row, other) {
        from.table.text(target, row) == from.table.text(target, other)
      }
    }
  }

  claim if finding.rule is :link(from, to) { is_blank(from, row) or is_matched(from, to, row) }

  table = finding.rule.table().value
  prove every other in 0..table.row_count { not finding.rule.is_spoiled_by(other) }
  prove every other in 0..table.row_count { table.compares_by_text(row, other) } by {
    tables.codes_compare_by_text(table, row, other)
  }

  if finding.rule is :dependency(from, target) { voting.winner_decides(from.vote_on(target), row) }
}

pub spec fn Finding.lists(self, row: Int) -> Bool {
  any exception in @exceptions { exception.row == row }
}

// Every kind of search has these.
pub data Bounds { max_columns: Size = 3, max_exceptions: Size = 0 }

// What a search for keys or dependencies is asked.
pub data Query {
  table: Frozen<Table>,
  bounds: Bounds = Bounds {},
  including: Size? = none,  // a column that each finding has to have
}

pub fn columns_of(grouping: Grouping) -> Columns {
  Columns { table: grouping.table, columns: grouping.columns }
}
