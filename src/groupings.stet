// A grouping puts together the rows that agree on some columns. Keys and dependencies are read off
// it, and a larger set's grouping is made by splitting the groups of a smaller one.
import ./tables { Row, Table }
import ./counting
import ./voting { Vote }

// A row that agrees with an earlier one. `first` is the earliest, and so stands for their group.
pub data Repeat { row: Row, first: Row }

// Whether the row differs from its group's first, in the column that has these codes.
pub fn Repeat.differs_in(self, codes: [u32]) -> Bool { codes[@row] != codes[@first] }

// Whether `first` is the earliest row that agrees with `row`.
pub spec fn is_first_of(table: Table, columns: [Size], first: Int, row: Int) -> Bool {
  table.agree(columns, first, row)
    and every earlier in 0..first { not table.agree(columns, earlier, row) }
}

// Whether these are the repeats among the rows before `end`: all of them, each once, and no others.
pub spec fn are_repeats(table: Table, columns: [Size], repeats: [Repeat], end: Int) -> Bool {
  (every repeat in repeats {
    repeat.first < repeat.row < end and is_first_of(table, columns, repeat.first, repeat.row)
  })
    and (every j in 0..repeats.size {
      every i in 0..j { repeats[i].row < repeats[j].row }
    })
    and (every row in 0..end {
      every earlier in 0..row {
        if table.agree(columns, earlier, row) {
          any repeat in repeats { repeat.row == row }
        }
      }
    })
}

// It lists only the repeats, in order of row. A row that's alone in its group takes no room and no
// time, so groupings get cheaper as their sets get larger.
pub type Grouping {
  pub readonly table: Frozen<Table>,
  pub readonly columns: List<Size>,
  pub readonly repeats: Frozen<List<Repeat>>,
}
  claim are_repeats(@table.value, @columns, @repeats.value, @table.row_count)

pub spec fn Grouping.is_first(self, first: Int, row: Int) -> Bool {
  is_first_of(@table.value, @columns, first, row)
}

pub spec fn Grouping.vote_on(self, target: Int) -> Vote {
  Vote { table: @table.value, columns: @columns, target }
}

// How many rows repeat an earlier one.
pub spec fn repeat_count(table: Table, columns: [Size]) -> Int {
  range_list(0, table.row_count)
    .count(row => any earlier in 0..row { table.agree(columns, earlier, row) })
}

pub proof fn repeats_are_counted(grouping: Grouping) {
  claim grouping.repeats.size == repeat_count(grouping.table.value, grouping.columns)

  counting.count_listed(
    grouping.repeats.value,
    repeat => repeat.row,
    _ => true,
    row => any earlier in 0..row { grouping.table.agree(grouping.columns, earlier, row) },
    grouping.table.row_count,
  )
}

// With no columns to tell them apart, all rows are in one group.
pub fn of_no_columns(take table: Frozen<Table>) -> Grouping {
  var repeats = List<Repeat>()
  for row in 1..table.row_count { repeats.push(Repeat { row: u32(row), first: 0 }) }

  Grouping { table, columns: [], repeats: Frozen.of(repeats) }
}

// Returns the first row of each row's group.
pub fn Grouping.firsts(self) -> List<Row> {
  claim result.size == @table.row_count
  claim every row, first in result {
    first <= row and is_first_of(@table.value, @columns, first, row)
  }

  var firsts = List.filled_by(@table.row_count, row => u32(row))
  for at, repeat in @repeats {
    invariant every row, first in firsts {
      if row < @row_at(at) {
        first <= row and is_first_of(@table.value, @columns, first, row)
      } else {
        first == row
      }
    }

    firsts[repeat.row] = repeat.first
  }

  firsts
}

// Returns the grouping by these columns and one more.
pub fn Grouping.split_by(self, column: Size) -> Grouping {
  require column < @table.columns.size
  claim identical(result.table, @table) and result.columns == @columns + [column]

  columns = @columns + [column]
  codes = @table.columns[column].codes
  prove every a in 0..codes.size, b in 0..codes.size {
    @table.agree(columns, a, b) == (@table.agree(@columns, a, b) and codes[a] == codes[b])
  }

  var kept = List<Repeat>()
  var new_firsts = Map<(Row, u32), Row>()  // by the group that they left, and their code
  for at, repeat in @repeats {
    invariant are_repeats(@table.value, columns, kept, @row_at(at))
    invariant every key, first in new_firsts {
      first < @row_at(at)
        and codes[first] == key.1
        and @table.agree(@columns, key.0, first)
        and is_first_of(@table.value, columns, first, first)
    }

    invariant every done in @repeats[..at] {
      codes[done.row] == codes[done.first] or new_firsts.has((done.first, codes[done.row]))
    }

    code = codes[repeat.row]
    proof earlier_rows_are_listed(self, at)
    first = if code == codes[repeat.first] {
      repeat.first
    } else {
      new_firsts.get_or_insert((repeat.first, code), repeat.row)
    }

    prove is_first_of(@table.value, columns, first, repeat.row)
    if first != repeat.row { kept.push(Repeat { row: repeat.row, first }) }
  }

  Grouping { table: @table, columns, repeats: Frozen.of(kept) }
}

// Returns the same groups for a view that shares these columns with this grouping's table. The
// repeats aren't copied. Comparing a list of codes with itself takes no time, where comparing the
// whole columns would look up every text.
pub fn Grouping.for_view(self, take view: Frozen<Table>, columns: [Size]) -> Grouping {
  require view.row_count == @table.row_count, columns.size == @columns.size
  require every at, column in columns {
    column < view.columns.size
      and @columns[at] < @table.columns.size
      and view.columns[column].codes == @table.columns[@columns[at]].codes
  }

  claim identical(result.table, view) and result.columns == columns

  // The same rows agree in both tables, so the same rows are repeats.
  prove every a: Int, b: Int { view.agree(columns, a, b) == @table.agree(@columns, a, b) }

  Grouping { table: view, columns, repeats: @repeats }
}

// Every earlier row of a repeat's group is the group's first, or an earlier repeat.
proof fn earlier_rows_are_listed(grouping: Grouping, at: Size) {
  require at < grouping.repeats.size

  spec repeat = grouping.repeats[at]
  claim every earlier in 0..repeat.row {
    if earlier != repeat.first and grouping.table.agree(grouping.columns, earlier, repeat.row) {
      any i in 0..at {
        grouping.repeats[i].row == earlier and grouping.repeats[i].first == repeat.first
      }
    }
  }
}

// The row of the repeat at this position, or the table's end if there are no more.
pub spec fn Grouping.row_at(self, at: Int) -> Int {
  if 0 <= at < @repeats.size { @repeats[at].row } else { @table.row_count }
}
