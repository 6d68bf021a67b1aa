// An uploaded table, or a view of one. It never changes, so nothing known of it is ever stale.
import codec
import csv
import sha256
import ./refusal { refusal }
import ./views { View }

pub const max_upload_size = 64 << 20
pub const max_rows = 2_000_000
pub const max_columns = 256
const max_row_size = 1 << 20  // Replies quote whole rows, so this also bounds a reply.

// A row's position in its table. Clients count from 1, but these count from 0.
pub type Row = u32

// Each different text is kept once, and a row's code is the position of its text. So comparing two
// cells of a column only takes their codes.
pub type Column {
  pub readonly name: Text,
  pub readonly texts: Set<Text> = Set(),
  pub readonly codes: List<u32> = [],
}
  claim every code in @codes { code < @texts.size }
  claim every code in 0..@texts.size {
    any used in @codes { used == code }
  }

fn Column.push(edit self, text: Str) {
  claim @codes.size == old @codes.size + 1
  claim @cell(old @codes.size) == text
  claim every row in 0..old @codes.size { @cell(row) == (old self).cell(row) }

  code = @texts.position(text) else @texts.size
  if code == @texts.size { @texts.add(text) }
  @codes.push(u32(code))
}

pub fn Column.cell(self, row: Int) -> Str { @texts.key_at(@codes[row]) }

// Whether it's empty in every row. This looks at two texts at most.
pub fn Column.is_unused(self) -> Bool {
  claim result == every row in 0..@codes.size { @cell(row) == "" }

  @texts.all(text => text == "")
}

pub proof fn codes_stand_for_cells(column: Column, a: Size, b: Size) {
  require a < column.codes.size, b < column.codes.size
  claim (column.codes[a] == column.codes[b]) == (column.cell(a) == column.cell(b))
}

pub type Table {
  pub readonly name: Text,
  pub readonly version: Text,  // made of SHA-256 hashes, to tell apart tables that had one name
  pub readonly columns: List<Frozen<Column>>,
  pub readonly row_count: Size,
  pub readonly view: View? = none,  // how it was made, if it wasn't uploaded
}
  claim @row_count <= max_rows
  claim every column in @columns { column.codes.size == @row_count }

// The code of a cell, or -1 outside the table.
pub spec fn Table.code(self, column: Int, row: Int) -> Int {
  if 0 <= column < @columns.size and 0 <= row < @columns[column].codes.size {
    @columns[column].codes[row]
  } else {
    -1
  }
}

// The text of a cell, or "" outside the table.
pub spec fn Table.text(self, column: Int, row: Int) -> Str {
  if @code(column, row) >= 0 { @columns[column].texts.key_at(@code(column, row)) } else { "" }
}

// Whether rows `a` and `b` have the same cell in each of these columns.
pub spec fn Table.agree(self, columns: [Size], a: Int, b: Int) -> Bool {
  every column in columns { @code(column, a) == @code(column, b) }
}

// Whether these rows have the same code in just those columns where they have the same text.
pub spec fn Table.compares_by_text(self, a: Int, b: Int) -> Bool {
  every column: Size {
    (@text(column, a) == @text(column, b)) == (@code(column, a) == @code(column, b))
  }
}

pub proof fn codes_compare_by_text(table: Table, a: Int, b: Int) {
  require 0 <= a < table.row_count, 0 <= b < table.row_count
  claim table.compares_by_text(a, b)

  prove every at, column in table.columns {
    (table.text(at, a) == table.text(at, b)) == (table.code(at, a) == table.code(at, b))
  } by {
    codes_stand_for_cells(column.value, a, b)
  }
}

// Proofs follow a table through the cache by this. That no two tables share it rests on the hash.
pub spec fn Table.identity(self) -> [u8] { @name.bytes + ['@'] + @version.bytes }

pub fn Table.id(self) -> Text {
  claim result.bytes == @identity()

  "{@name}@{@version}"
}

pub spec fn Table.has_cells(self, row: Int, cells: [Text]) -> Bool {
  cells.size == @columns.size and every column, cell in cells { cell == @text(column, row) }
}

pub fn Table.cells(self, row: Int) -> List<Text> {
  claim @has_cells(row, result)

  @columns.map(column => column.cell(row))
}

// The uploaded table that this one is, or is a view of.
pub fn Table.upload(self) -> read Table {
  if @view is some(view) { view.upload.value } else { self }
}

// The position of one of its rows in that upload.
pub fn Table.uploaded_row(self, row: Int) -> Int {
  if @view is some(view) { view.uploaded_row(row) } else { row }
}

pub fn Table.uploaded_columns(self, columns: [Size]) -> List<Size> {
  if @view is some(view) { columns.map(column => view.origins[column].column) } else { columns }
}

// Makes a table of the view's cleaned cells, kept rows and kept columns.
pub fn of_view(name: Str, take view: View) -> Table {
  claim result.view is some(its_view) and identical(its_view, view)
  claim result.row_count == view.row_count() and result.columns.size == view.origins.size
  claim every at, origin in view.origins {
    result.columns[at].name == view.upload.columns.get(origin.column)?.name
      and every row in 0..result.row_count {
        result.text(at, row) == origin.text(view.upload.value, view.position_of(row))
      }
  }

  // An upload's version is one hash, so no upload can pass for a view.
  version = "{view.upload.version}-{hash_of(view.definition)}"
  columns = List.filled_by(view.origins.size, at => column_of(view, at))
  Table { name, version, columns, row_count: view.row_count(), view }
}

fn column_of(view: View, at: Size) -> Frozen<Column> {
  require at < view.origins.size
  claim result.name == view.upload.columns.get(view.origins[at].column)?.name
  claim result.codes.size == view.row_count()
  claim every row in 0..view.row_count() {
    result.cell(row) == view.origins[at].text(view.upload.value, view.position_of(row))
  }

  origin = view.origins[at]
  uploaded = view.upload.columns[origin.column]
  if view.shares([at]) { return uploaded }

  var column = Column { name: uploaded.name }
  for row in 0..view.row_count() {
    invariant column.codes.size == row

    column.push(view.cell(origin, row))
  }

  Frozen.of(column)
}

fn hash_of(bytes: [u8]) -> Text { codec.hex(sha256.sha256(bytes)) }

// Reads CSV whose first row names the columns.
pub fn parse(name: Str, upload: [u8]) -> Table {
  text = upload.utf8() else fail refusal(:bad_csv, "the upload isn't UTF-8")
  (columns, row_count) = read_columns(text.trim_prefix("\u{feff}")) catch csv.ParseError(e) {
    fail if e.kind is :too_many_cells {
      refusal(:too_large, "a table may have {max_columns} columns")
    } else {
      refusal(:bad_csv, "{e}")
    }
  }

  Table { name, version: hash_of(upload), columns, row_count }
}

fn read_columns(text: Str) -> (List<Frozen<Column>>, Size) {
  claim if succeeds { result.1 <= max_rows }
  claim if succeeds {
    every column in result.0 { column.codes.size == result.1 }
  }

  // In a table of one column, a blank line is a row, so the reader mustn't skip it.
  var reader = csv.reader_with_blank_lines(text, ',')
  reader.max_cells = max_columns
  if not reader.next() { fail refusal(:bad_csv, "the upload has no header") }
  check_size(reader.row)
  if reader.row.has("") or Set.of(reader.row).size < reader.row.size {
    fail refusal(:bad_csv, "each column needs a name of its own")
  }

  var columns = reader.row.map(name => Column { name }), row_count: Size = 0
  while reader.next() {
    if reader.row.size != columns.size {
      fail refusal(:bad_csv, "line {reader.line}: expected {columns.size} cells")
    }

    check_size(reader.row)
    if row_count == max_rows { fail refusal(:too_large, "a table may have {max_rows} rows") }
    for at in 0..columns.size {
      invariant every i, column in columns { column.codes.size == row_count + Int(i < at) }

      columns[at].push(reader.row[at])
    }

    row_count += 1
  }

  var frozen = List<Frozen<Column>>()
  for column in take columns { frozen.push(Frozen.of(column)) }
  (frozen, row_count)
}

fn check_size(row: [Text]) {
  if row.sum(cell => cell.size) > max_row_size {
    fail refusal(:too_large, "a row may have {max_row_size} bytes")
  }
}
