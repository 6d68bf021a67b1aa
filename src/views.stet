// Works out which of an upload's rows and columns a view has. tables.of_view then makes a table of
// them, which is searched like any other.
import ./definitions { Cleaning, Definition, Treatment }
import ./tables { Row, Table }

// A copied column's lists may have as much room to spare as they use.
const bytes_per_cell = 8
const bytes_per_different_text = 128

// Where one of a view's columns comes from. There's no cleaning if it would change no cell.
pub data Source { column: Size, cleaning: Cleaning? }

pub type View {
  pub readonly upload: Frozen<Table>,
  pub readonly definition: Text,
  pub readonly sources: List<Source>,
  pub readonly rows: List<Row>?,  // the upload's rows that it keeps, unless it keeps them all
}

pub fn View.new(take upload: Frozen<Table>, definition: Definition) -> View {
  require definition.treatments.size == upload.columns.size

  var sources = List<Source>()
  for column, treatment in definition.treatments {
    if not treatment.is_left_out {
      sources.push(source_of(upload.value, column, treatment.cleaning))
    }
  }

  rows = kept_rows(upload.value, definition.treatments)
  View { upload, definition: definition.text, sources, rows }
}

fn source_of(upload: Table, column: Size, cleaning: Cleaning) -> Source {
  changes_a_cell = cleaning != Cleaning {}
    and upload.columns[column].texts.any(text => cleaning.apply(text) != text)
  Source { column, cleaning: if changes_a_cell { cleaning } else { none } }
}

fn kept_rows(upload: Table, treatments: [Treatment]) -> List<Row>? {
  var rows = List.filled_by(upload.row_count, row => u32(row))
  for column, treatment in treatments {
    if treatment.must_be_filled or treatment.wanted is not none {
      rows.retain(row => treatment.admits(upload.columns[column].cell(row)))
    }
  }

  if rows.size < upload.row_count { rows } else { none }
}

pub fn View.row_count(self) -> Size { @rows?.size else @upload.row_count }

// Where one of the view's rows is in the upload, or -1 if it has no such row.
pub spec fn View.position_of(self, row: Int) -> Int {
  if @rows is some(kept) {
    if 0 <= row < kept.size { kept[row] } else { -1 }
  } else {
    row
  }
}

pub fn View.uploaded_row(self, row: Int) -> Int {
  if @rows is some(kept) { kept[row] } else { row }
}

pub fn View.cell(self, source: Source, row: Int) -> Str {
  uploaded = @upload.columns[source.column].cell(@uploaded_row(row))
  if source.cleaning is some(cleaning) { cleaning.apply(uploaded) } else { uploaded }
}

// About the most memory that its table will take, beyond what it shares with the upload.
pub fn View.max_bytes(self) -> Int {
  @sources.filter(source => not @shares(source)).sum(source => {
    texts = @upload.columns[source.column].texts
    var bytes =
      bytes_per_cell * @row_count() + bytes_per_different_text * min(@row_count(), texts.size)
    for text in texts { bytes += text.size }
    bytes
  })
}

// Whether the column is just as it was uploaded, so that the view needs no copy of it.
pub fn View.shares(self, source: Source) -> Bool { @rows is none and source.cleaning is none }
