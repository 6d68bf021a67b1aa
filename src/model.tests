// A slow, plain model of the spec for tests to compare with. It works on rows of text, and calls
// none of the server's code.

import json
import random

// With so few values, rows often agree.
pub type Cell = blank | x | y

pub type Rows = List<List<Text>>

// Makes a table with four columns.
pub fn rows_of(cells: [[Cell; 4]]) -> Rows {
  cells.map(row => row.map(cell => if cell is :blank { "" } else { cell.name }))
}

// Generated lists are short and full of blanks. In these rows it takes many columns to make a rule.
pub fn coin_tosses(seed: u64, row_count: Size, width: Size) -> Rows {
  random_rows(seed, row_count, width, 2)
}

// A third of these cells are empty, so a key of several columns often has some.
pub fn patchy_rows(seed: u64, row_count: Size) -> Rows {
  var rng = random.new(seed)
  List.filled_by(row_count, _ => List.filled_by(4, _ => ["", "x", "y"][rng.below(3)]))
}

// Random whole numbers from 0 up.
pub fn random_rows(seed: u64, row_count: Size, width: Size, values: Int) -> Rows {
  var rng = random.new(seed)
  List.filled_by(row_count, _ => List.filled_by(width, _ => "{rng.below(values)}"))
}

// The columns are named c0, c1 and so on.
pub fn csv_of(rows: Rows, width: Size = 4) -> Text {
  header = List.filled_by(width, at => "c{at}").join(",")
  "{header}\n" + rows.map(row => "{row.join(",")}\n").join("")
}

// Each of its 21 columns marks one row of three, so any two that mark different rows are a key.
// The names in those 147 keys are far more than the network and an outbox can hold. So a search of
// this table stays running until its client reads them.
pub fn wordy_table() -> Text {
  header = List.filled_by(21, at => "{"c".repeat(4000)}{at}").join(",")
  rows = List.filled_by(3, row => List.filled_by(21, at => "{at % 3 == row}").join(","))
  "{header}\n{rows.join("\n")}"
}

// Every set of the columns.
pub fn column_sets(width: Size = 4) -> List<List<Size>> {
  all = List.filled_by(width, at => Size(at))
  List.filled_by(1 << width, bits => all.filter(column => ((bits >> column) & 1) == 1))
}

fn pick(row: [Text], columns: [Size]) -> List<Text> { columns.map(column => row[column]) }

// Each row that an earlier one agrees with, and the earliest such row.
pub fn repeats(rows: Rows, columns: [Size]) -> List<(Int, Int)> {
  var found = List<(Int, Int)>()
  for at, row in rows {
    if rows[..at].find_where(other => pick(other, columns) == pick(row, columns)) is some(first) {
      found.push((at, first))
    }
  }

  found
}

// A rule is reported if it's within the bounds, and wouldn't be without one of its columns. An
// exact rule is reported if it wouldn't be exact without one of them.
fn is_reported(
  columns: [Size],
  max_columns: Int,
  max_exceptions: Int,
  count: fn([Size]) -> Int,
) -> Bool {
  allowed = if count(columns) == 0 { 0 } else { max_exceptions }
  columns.size <= max_columns
    and count(columns) <= allowed
    and columns.all(dropped => count(columns.filter(column => column != dropped)) > allowed)
}

// Each key's columns, and its number of exceptions.
pub fn keys(
  rows: Rows,
  max_columns: Int,
  max_exceptions: Int,
  width: Size = 4,
) -> List<(List<Size>, Int)> {
  column_sets(width)
    .filter(
      set => is_reported(set, max_columns, max_exceptions, columns => repeats(rows, columns).size)
    )
    .map(set => (set, repeats(rows, set).size))
}

// Each row without the most common target among the rows that agree with it, and the earliest of
// those that has it.
fn outvoted(rows: Rows, from: [Size], target: Size) -> List<(Int, Int)> {
  var found = List<(Int, Int)>()
  for at, row in rows {
    group = List.filled_by(rows.size, i => i).filter(i => pick(rows[i], from) == pick(row, from))
    winner = group.min_by(i => (-group.count(j => rows[j][target] == rows[i][target]), i))
      else panic("a row is in its own group")
    if rows[winner][target] != row[target] { found.push((at, winner)) }
  }

  found
}

// The columns, the column that they determine, and the exceptions.
pub type Dependency = (List<Size>, Size, List<(Int, Int)>)

pub fn dependencies(
  rows: Rows,
  max_columns: Int,
  max_exceptions: Int,
  width: Size = 4,
) -> List<Dependency> {
  var found = List<Dependency>()
  for set in column_sets(width) {
    for target in 0..width {
      if not set.has(target)
          and is_reported(
            set,
            max_columns,
            max_exceptions,
            from => outvoted(rows, from, target).size,
          ) {
        found.push((set, target, outvoted(rows, set, target)))
      }
    }
  }

  found
}

// Every list of this many different columns.
fn arrangements(size: Int, width: Size) -> List<List<Size>> {
  var found: List<List<Size>> = [[]]
  for _ in 0..size {
    var longer = List<List<Size>>()
    for start in found {
      for column in 0..width {
        if not start.has(column) { longer.push(start + [column]) }
      }
    }

    found = longer
  }

  found
}

// The sets of columns that a link may point to: each key at this tolerance or a lower one, and
// beside the empty key any one column.
fn targets(to: Rows, max_columns: Int, max_exceptions: Int, width: Size) -> List<List<Size>> {
  reported = List
    .filled_by(max_exceptions + 1, lower => keys(to, max_columns, lower, width))
    .flatten()
    .map(((key, _)) => key)
  column_sets(width).filter(set => match set.size {
    0 => false
    1 => reported.has(set) or (reported.any(key => key.is_empty()) and max_columns >= 1)
    else => reported.has(set)
  })
}

// The columns, those that they point to, the exceptions and the number of blank rows.
pub type Link = (List<Size>, List<Size>, List<Int>, Int)

pub fn links(
  from: Rows,
  to: Rows,
  max_columns: Int,
  max_exceptions: Int,
  is_one_table: Bool,
  from_width: Size = 4,
  to_width: Size = 4,
) -> List<Link> {
  var found = List<Link>()
  for key in targets(to, max_columns, max_exceptions, to_width) {
    for columns in arrangements(key.size, from_width) {
      filled = List
        .filled_by(from.size, i => i)
        .filter(i => pick(from[i], columns).any(cell => cell != ""))
      missing = filled.filter(i => not to.any(row => pick(row, key) == pick(from[i], columns)))
      matched = from.filter(source => to.any(row => pick(row, key) == pick(source, columns)))
      uses_all = columns.all(column => matched.any(row => row[column] != ""))
      is_itself = is_one_table and columns == key
      if missing.size <= max_exceptions and uses_all and not is_itself {
        found.push((columns, key, missing, from.size - filled.size))
      }
    }
  }

  found
}

pub type Small = Int where 0 <= it <= 4

// One of a table's four columns.
pub type Position = Int where 0 <= it < 4

// ## Views

// Cells that cleaning may or may not make alike.
const messy_cells: List<Text> = ["", " ", "1", "01", " 1", "001 ", "0", "00", "N", " N", "0N"]

pub fn messy_rows(seed: u64, row_count: Size) -> Rows {
  var rng = random.new(seed)
  List.filled_by(row_count, _ => List.filled_by(4, _ => messy_cells[rng.below(messy_cells.size)]))
}

// A view of a table with four columns. It names them as csv_of does.
pub data Definition {
  trim: List<Text>,
  unpad: List<Text>,
  empty: Map<Text, List<Text>>,
  filled: List<Text>,
  wanted: Map<Text, List<Text>>,
  without: List<Text>,
}

// About half of these keep every row, and none leaves out c3.
pub fn some_definition(seed: u64) -> Definition {
  var rng = random.new(seed)
  names: List<Text> = ["c0", "c1", "c2", "c3"]
  starred: List<Text> = names + ["*"]
  Definition {
    trim: some_of(edit rng, starred, 4),
    unpad: some_of(edit rng, starred, 4),
    empty: Map.of(
      some_of(edit rng, starred, 5),
      it => (copy it, some_of(edit rng, messy_cells, 6)),
    ),
    filled: some_of(edit rng, names, 10),
    wanted: Map.of(
      some_of(edit rng, names, 10),
      it => (copy it, some_of(edit rng, messy_cells, 2)),
    ),
    without: some_of(edit rng, names[..3], 4),
  }
}

fn some_of(edit rng: random.Rng, choices: [Text], one_in: Int) -> List<Text> {
  choices.filter(_ => rng.below(one_in) == 0)
}

// The fields are written in the opposite order to the one in which they apply.
pub fn Definition.text(self) -> Text {
  json.object()
    .put("without", @without)
    .put("where", @wanted)
    .put("filled", @filled)
    .put("empty", @empty)
    .put("unpad", @unpad)
    .put("trim", @trim)
    .finish()
}

fn Definition.tidy(self, name: Text, cell: Text) -> Text {
  var text = copy cell
  if @trim.has(name) or @trim.has("*") {
    while text.starts_with(" ") { text = copy text[1..] }
    while text.ends_with(" ") { text = copy text[..text.size - 1] }
  }

  if (@unpad.has(name) or @unpad.has("*")) and text.parse_digits(10) is some(number) {
    text = "{number}"
  }

  text
}

fn Definition.clean(self, name: Text, cell: Text) -> Text {
  is_emptied = @empty.any((named, texts) => {
    (named == name or named == "*") and texts.any(it => @tidy(name, it) == @tidy(name, cell))
  })

  if is_emptied { "" } else { @tidy(name, cell) }
}

// A table's cells, and where its rows and columns are in the upload.
pub data Viewed { cells: Rows, rows: List<Int>, columns: List<Size> }

pub fn view(upload: Rows, definition: Definition) -> Viewed {
  columns = List.filled_by(4, at => Size(at)).filter(at => not definition.without.has("c{at}"))
  var viewed = Viewed { cells: [], rows: [], columns }
  for at, row in upload {
    cleaned = Map.of(List.filled_by(4, i => i), i => ("c{i}", definition.clean("c{i}", row[i])))
    is_kept = definition.filled.all(name => cleaned[name] != "")
      and definition.wanted.all(
        (name, texts) => texts.any(it => definition.clean(name, it) == cleaned[name])
      )
    if is_kept {
      viewed.cells.push(pick(cleaned.values(), columns))
      viewed.rows.push(at)
    }
  }

  viewed
}

// The links between two tables or views. Their columns and rows are the views' own.
pub fn links_between(
  from: Viewed,
  to: Viewed,
  max_exceptions: Int,
  is_one_upload: Bool,
) -> List<Link> {
  links(from.cells, to.cells, 3, max_exceptions, false, from.columns.size, to.columns.size)
    .filter(link => {
      not is_one_upload or link.0.map(at => from.columns[at]) != link.1.map(at => to.columns[at])
    })
}
