// What a search finds.
import ./groupings { Grouping }
import ./tables { Row, Table }

pub data Columns { table: Frozen<Table>, columns: List<Size> }

pub type Rule =
  | key(Columns)
  | dependency(from: Columns, target: Size)
  | link(from: Columns, to: Columns)

// The table whose rows can be the rule's exceptions.
pub fn Rule.table(self) -> Frozen<Table> {
  match self {
    :key(from) | :dependency(from, _) | :link(from, _) => from.table
  }
}

// A row that spoils a rule, and the row that it can't stand beside. A link's has no such row.
pub data Exception { row: Row, clashes_with: Row? }

// A rule with all of its exceptions, in order of row. It's exact if there are none.
pub data Finding {
  rule: Rule,
  exceptions: List<Exception>,
  blank_rows: Size = 0,  // for a link, the rows that point nowhere because they're empty
}

pub spec fn Finding.lists(self, row: Int) -> Bool {
  any exception in @exceptions { exception.row == row }
}

// Whether the exceptions are rows of the table, in order, and none is listed twice.
pub spec fn Finding.is_in_order(self) -> Bool {
  every j in 0..@exceptions.size {
    @exceptions[j].row < @rule.table().row_count
      and every i in 0..j { @exceptions[i].row < @exceptions[j].row }
  }
}

pub data Bounds { max_columns: Size = 3, max_exceptions: Size = 0 }

pub fn columns_of(grouping: Grouping) -> Columns {
  Columns { table: grouping.table, columns: grouping.columns }
}
