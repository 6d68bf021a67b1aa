// Works out which of an upload's rows and columns a view has. tables.of_view then makes a table of
// them, which is searched like any other.
import ./definitions { Cleaning, Definition, Treatment }
import ./tables { Row, Table }

// A copied column's lists may have as much room to spare as they use.
const bytes_per_cell = 8
const bytes_per_different_text = 128

// Where one of a view's columns comes from. There's no cleaning if it would change no cell.
pub data Origin { column: Size, cleaning: Cleaning? }

pub type View {
  pub readonly upload: Frozen<Table>,
  pub readonly definition: Text,
  pub readonly origins: List<Origin>,
  pub readonly rows: List<Row>?,  // the upload's rows that it keeps, unless it keeps them all
}
  claim @row_count() <= @upload.row_count

// Whether the definition keeps this row of the upload.
spec fn is_kept(upload: Table, treatments: [Treatment], row: Int) -> Bool {
  every column, treatment in treatments { treatment.admits(upload.text(column, row)) }
}

// Whether it has just the rows that the definition keeps, in order and each once.
spec fn View.has_kept_rows(self, treatments: [Treatment]) -> Bool {
  (every row in 0..@row_count() {
    0 <= @position_of(row) < @upload.row_count
      and is_kept(@upload.value, treatments, @position_of(row))
  })
    and (every j in 0..@row_count(), i in 0..j { @position_of(i) < @position_of(j) })
    and every uploaded in 0..@upload.row_count {
      if is_kept(@upload.value, treatments, uploaded) {
        any row in 0..@row_count() { @position_of(row) == uploaded }
      }
    }
}

// Whether it has just the columns that the definition keeps, in order and each once.
spec fn View.has_kept_columns(self, treatments: [Treatment]) -> Bool {
  (every origin in @origins {
    origin.column < treatments.size and not treatments[origin.column].is_left_out
  })
    and (every j in 0..@origins.size, i in 0..j { @origins[i].column < @origins[j].column })
    and every column, treatment in treatments {
      treatment.is_left_out or any origin in @origins { origin.column == column }
    }
}

// The text that an origin has for this row of the upload.
pub spec fn Origin.text(self, upload: Table, row: Int) -> Str {
  uploaded = upload.text(@column, row)
  if @cleaning is some(cleaning) { cleaning.apply(uploaded) } else { uploaded }
}

spec fn Origin.cleans_as(self, upload: Table, cleaning: Cleaning) -> Bool {
  every row in 0..upload.row_count {
    @text(upload, row) == cleaning.apply(upload.text(@column, row))
  }
}

pub fn View.new(take upload: Frozen<Table>, definition: Definition) -> View {
  require definition.treatments.size == upload.columns.size
  claim identical(result.upload, upload)
  claim result.has_kept_rows(definition.treatments)
  claim result.has_kept_columns(definition.treatments)
  claim every origin in result.origins {
    origin.cleans_as(upload.value, definition.treatments[origin.column].cleaning)
  }

  var origins = List<Origin>()
  for column, treatment in definition.treatments {
    if not treatment.is_left_out {
      origins.push(origin_of(upload.value, column, treatment.cleaning))
    }
  }

  rows = kept_rows(upload.value, definition.treatments)
  View { upload, definition: definition.text, origins: origins, rows }
}

fn origin_of(upload: Table, column: Size, cleaning: Cleaning) -> Origin {
  require column < upload.columns.size
  claim result.column == column and result.cleans_as(upload, cleaning)

  changes_a_cell = cleaning != Cleaning {}
    and upload.columns[column].texts.any(text => cleaning.apply(text) != text)
  Origin { column, cleaning: if changes_a_cell { cleaning } else { none } }
}

spec fn are_kept_rows(upload: Table, treatments: [Treatment], rows: [Row]) -> Bool {
  (every row in rows { row < upload.row_count and is_kept(upload, treatments, row) })
    and (every j in 0..rows.size, i in 0..j { rows[i] < rows[j] })
    and every uploaded in 0..upload.row_count {
      if is_kept(upload, treatments, uploaded) {
        any row in rows { row == uploaded }
      }
    }
}

fn kept_rows(upload: Table, treatments: [Treatment]) -> List<Row>? {
  require treatments.size == upload.columns.size
  claim if result is some(rows) {
    rows.size < upload.row_count and are_kept_rows(upload, treatments, rows)
  } else {
    every row in 0..upload.row_count { is_kept(upload, treatments, row) }
  }

  var rows = List.filled_by(upload.row_count, row => u32(row))
  for column, treatment in treatments {
    invariant are_kept_rows(upload, treatments[..column], rows)
    invariant rows.size < upload.row_count
      or (rows.size == upload.row_count and every at, row in rows { row == at })

    if treatment.must_be_filled or treatment.wanted is not none {
      rows.retain(row => treatment.admits(upload.columns[column].cell(row)))
    }
  }

  if rows.size < upload.row_count { rows } else { none }
}

pub fn View.row_count(self) -> Size { @rows?.size else @upload.row_count }

// Where one of the view's rows is in the upload, or -1 if it has no such row.
pub spec fn View.position_of(self, row: Int) -> Int {
  if @rows is some(kept) {
    if 0 <= row < kept.size { kept[row] } else { -1 }
  } else {
    row
  }
}

pub fn View.uploaded_row(self, row: Int) -> Int {
  if @rows is some(kept) { kept[row] } else { row }
}

pub fn View.cell(self, origin: Origin, row: Int) -> Str {
  claim result == origin.text(@upload.value, @position_of(row))

  uploaded = @upload.columns[origin.column].cell(@uploaded_row(row))
  if origin.cleaning is some(cleaning) { cleaning.apply(uploaded) } else { uploaded }
}

// About the most memory that its table will take, beyond what it shares with the upload.
pub fn View.max_bytes(self) -> Int {
  var bytes = 0
  for column, origin in @origins {
    if @shares([column]) { continue }
    texts = @upload.columns[origin.column].texts
    bytes += bytes_per_cell * @row_count()
      + bytes_per_different_text * min(@row_count(), texts.size)
    for text in texts { bytes += text.size }
  }

  bytes
}

// Whether these columns of the view are just as they were uploaded, in all of the upload's rows. It
// then needs no cells and no grouping of its own for them.
pub fn View.shares(self, columns: [Size]) -> Bool {
  @rows is none and columns.all(column => @origins[column].cleaning is none)
}
