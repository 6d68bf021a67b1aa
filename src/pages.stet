// A page shows some of a finding's exceptions, with their rows' cells.
import json { Json }
import ./rules { Exception, Finding }
import ./tables { Row, Table }

pub const max_page_rows = 1000
const max_page_bytes = 1 << 20

pub type Limit = Int where 1 <= it <= max_page_rows

// Rows are shown as they were uploaded, and numbered from 1, not counting the header.
pub data ShownRow { row: Int, cells: List<Text> }
pub data ShownException { row: Int, cells: List<Text>, clashes_with: ShownRow? }

// `next` is the offset of the next page, if there is one.
pub data Page { total: Int, rows: List<ShownException>, next: Int? }

pub Page is Json

// Whether these are the number and the cells that this row of the table has in its upload.
spec fn is_as_uploaded(table: Table, row: Int, number: Int, cells: [Text]) -> Bool {
  if table.view is some(view) {
    number == view.position_of(row) + 1 and view.upload.has_cells(number - 1, cells)
  } else {
    number == row + 1 and table.has_cells(row, cells)
  }
}

pub spec fn ShownException.shows(self, table: Table, exception: Exception) -> Bool {
  is_as_uploaded(table, exception.row, @row, @cells)
    and if exception.clashes_with is some(other) {
      @clashes_with is some(shown) and is_as_uploaded(table, other, shown.row, shown.cells)
    } else {
      @clashes_with is none
    }
}

// A page of very long rows stops short of `limit`, but always has one row if any is left.
pub fn page(finding: Finding, offset: Size, limit: Limit) -> Page {
  claim result.total == finding.exceptions.size
  claim every at, shown in result.rows {
    offset + at < result.total
      and shown.shows(finding.rule.table().value, finding.exceptions[offset + at])
  }

  claim if offset < result.total { 1 <= result.rows.size <= limit }
  claim if offset + result.rows.size < result.total {
    result.next is some(next) and next == offset + result.rows.size
  } else {
    result.next is none
  }

  table = finding.rule.table()
  total = finding.exceptions.size
  var rows = List<ShownException>(), bytes = 0
  while offset + rows.size < total and rows.size < limit and bytes < max_page_bytes {
    exception = finding.exceptions[offset + rows.size]
    ShownRow { row, cells } = show(table.value, exception.row)
    other = exception.clashes_with.map(it => show(table.value, it))
    bytes += cells.sum(cell => cell.size) + (other?.cells.sum(cell => cell.size) else 0)
    rows.push(ShownException { row, cells, clashes_with: other })
  }

  end = offset + rows.size
  Page { total, rows, next: if end < total { end } else { none } }
}

fn show(table: Table, row: Row) -> ShownRow {
  claim is_as_uploaded(table, row, result.row, result.cells)

  uploaded = table.uploaded_row(row)
  ShownRow { row: uploaded + 1, cells: table.upload().cells(uploaded) }
}
