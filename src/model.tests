// A slow, plain model of the spec for tests to compare with. It works on rows of text, and calls
// none of the server's code.

// With so few values, rows often agree.
pub type Cell = blank | x | y

pub type Rows = List<List<Text>>

// Makes a table with the columns c0 to c3.
pub fn rows_of(cells: [[Cell; 4]]) -> Rows {
  cells.map(row => row.map(cell => if cell is :blank { "" } else { cell.name }))
}

pub fn csv_of(rows: Rows) -> Text {
  "c0,c1,c2,c3\n" + rows.map(row => "{row.join(",")}\n").join("")
}

// Every set of the four columns.
pub fn column_sets() -> List<List<Size>> {
  all: List<Size> = [0, 1, 2, 3]
  List.filled_by(16, bits => all.filter(column => ((bits >> column) & 1) == 1))
}

fn pick(row: [Text], columns: [Size]) -> List<Text> { columns.map(column => row[column]) }

// Each row that an earlier one agrees with, and the earliest such row.
pub fn repeats(rows: Rows, columns: [Size]) -> List<(Int, Int)> {
  var found = List<(Int, Int)>()
  for at, row in rows {
    if rows[..at].find_where(other => pick(other, columns) == pick(row, columns)) is some(first) {
      found.push((at, first))
    }
  }

  found
}
