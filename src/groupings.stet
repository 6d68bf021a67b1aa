// A grouping puts together the rows that agree on some columns. Keys and dependencies are read off
// it, and a larger set's grouping is made by splitting the groups of a smaller one.
import ./tables { Row, Table }

// A row that agrees with an earlier one. `first` is the earliest, and so stands for their group.
pub data Repeat { row: Row, first: Row }

// It lists only the repeats, in order of row. A row that's alone in its group takes no room and no
// time, so groupings get cheaper as their sets get larger.
pub type Grouping {
  pub readonly table: Frozen<Table>,
  pub readonly columns: List<Size>,
  pub readonly repeats: List<Repeat>,
}

// With no columns to tell them apart, all rows are in one group.
pub fn of_no_columns(take table: Frozen<Table>) -> Grouping {
  var repeats = List<Repeat>()
  for row in 1..table.row_count { repeats.push(Repeat { row: u32(row), first: 0 }) }
  Grouping { table, columns: [], repeats }
}

// Returns the grouping by these columns and one more.
pub fn Grouping.split_by(self, column: Size) -> Grouping {
  require column < @table.columns.size

  repeats = split(@repeats, @table.columns[column].codes)
  Grouping { table: @table, columns: @columns + [column], repeats }
}

fn split(repeats: [Repeat], codes: [u32]) -> List<Repeat> {
  var kept = List<Repeat>()
  var new_firsts = Map<(Row, u32), Row>()  // by the group that they left, and their code
  for repeat in repeats {
    code = codes[repeat.row]
    if code == codes[repeat.first] {
      kept.push(repeat)
    } else {
      first = new_firsts.get_or_insert((repeat.first, code), repeat.row)
      if first != repeat.row { kept.push(Repeat { row: repeat.row, first }) }
    }
  }

  kept
}
