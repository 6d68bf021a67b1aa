// Reads a view's definition, which says how to clean a table's cells, and which of its rows and
// columns to keep.
import json { Node }
import ./refusal { Refusal, refusal }

pub data Cleaning { trims: Bool = false, unpads: Bool = false, empties: Set<Text> = Set() }

pub fn Cleaning.apply(self, cell: Str) -> Str {
  trimmed = if @trims { cell.trim_chars(" ") } else { cell }
  unpadded = if @unpads { unpad(trimmed) } else { trimmed }
  if @empties.has(unpadded) { "" } else { unpadded }
}

fn unpad(cell: Str) -> Str {
  spec is_number = cell.size > 0 and every byte in cell.bytes { '0' <= byte <= '9' }
  claim is_number or result == cell
  claim if is_number {
    result.size == 1 or (result.size > 1 and result.bytes[0] != '0')
  }

  // Only zeros are lost, so two different numbers are never made alike.
  claim result.size <= cell.size and result.bytes == cell.bytes[cell.size - result.size..]
  claim every at in 0..cell.size - result.size { cell.bytes[at] == '0' }

  if cell.is_empty() or not cell.bytes.all(byte => byte.is_digit()) { return cell }
  cell[cell.bytes.find_where(byte => byte != '0') else cell.size - 1..]
}

// What a definition says of one column.
pub data Treatment {
  cleaning: Cleaning = Cleaning {},
  must_be_filled: Bool = false,
  wanted: Set<Text>? = none,
  is_left_out: Bool = false,
}

// Whether a row with this cell, as uploaded, may stay.
pub fn Treatment.admits(self, cell: Str) -> Bool {
  claim if result and @must_be_filled { @cleaning.apply(cell) != "" }
  claim if result and @wanted is some(texts) { texts.has(@cleaning.apply(cell)) }
  claim result
    or (@must_be_filled and @cleaning.apply(cell) == "")
    or (@wanted is some(texts) and not texts.has(@cleaning.apply(cell)))

  cleaned = @cleaning.apply(cell)
  if @must_be_filled and cleaned == "" { return false }
  if @wanted is some(texts) { texts.has(cleaned) } else { true }
}

// It has a treatment for each column of its table.
pub data Definition { text: Text, treatments: List<Treatment> }

const field_names: List<Text> = ["trim", "unpad", "empty", "filled", "where", "without"]

// `names` are those of the table's columns.
pub fn parse(source: [u8], names: [Text]) -> Definition {
  text = source.utf8() else fail bad("the definition isn't UTF-8")
  if json.has_lone_surrogate(source) { fail bad("the definition has half a surrogate pair") }

  // Repeats are found below, so that the message can name them.
  options = json.Options { allow_duplicates: true, from_request: true }
  document = json.parse_with(source, options) catch e {
    fail bad("the definition {e.public_message()}")
  }

  for member in members_of(document.root(), "the definition") {
    if not field_names.has(member.name) { fail bad("a definition has no field {member.name}") }
  }

  treatments = read_fields(document.root(), names)
  if treatments.all(it => it.is_left_out) { fail bad("a view can't leave out every column") }
  Definition { text, treatments }
}

// Reads the fields in the order that they apply, so that a field's texts go through just the steps
// before it.
fn read_fields(root: Node, names: [Text]) -> List<Treatment> {
  var treatments = List.filled(names.size, Treatment {})
  for name in listed(root, "trim") {
    for column in columns_for(name, names) { treatments[column].cleaning.trims = true }
  }

  for name in listed(root, "unpad") {
    for column in columns_for(name, names) { treatments[column].cleaning.unpads = true }
  }

  for (name, texts) in texts_by_column(root, "empty") {
    for column in columns_for(name, names) {
      edit cleaning = treatments[column].cleaning
      earlier_steps = Cleaning { trims: cleaning.trims, unpads: cleaning.unpads }
      for text in texts { cleaning.empties.add(earlier_steps.apply(text)) }
    }
  }

  for name in listed(root, "filled") { treatments[column_named(name, names)].must_be_filled = true }
  for (name, texts) in texts_by_column(root, "where") {
    edit treatment = treatments[column_named(name, names)]
    treatment.wanted = Set.of(texts.map(text => copy treatment.cleaning.apply(text)))
  }

  for name in listed(root, "without") { treatments[column_named(name, names)].is_left_out = true }
  treatments
}

fn column_named(name: Str, names: [Text]) -> Int {
  names.find_where(it => it == name) else fail bad("the table has no column {name}")
}

fn columns_for(name: Str, names: [Text]) -> List<Int> {
  if name == "*" { List.filled_by(names.size, at => at) } else { [column_named(name, names)] }
}

fn listed(root: Node, field: Str) -> List<Text> { texts_of(root.get(field) else return [], field) }

fn texts_by_column(root: Node, field: Str) -> List<(Text, List<Text>)> {
  members_of(root.get(field) else return [], field)
    .map(it => (copy it.name, texts_of(it.value, "{it.name} in {field}")))
}

fn texts_of(node: Node, what: Str) -> List<Text> {
  node.list(f: item => item.text()) catch _ { fail bad("{what} must be a list of strings") }
}

fn members_of(node: Node, what: Str) -> List<json.Member> {
  members = (node.as_object() else fail bad("{what} must be an object")).list()
  var seen = Set<Text>()
  for member in members {
    if not seen.add(member.name) { fail bad("{what} has {member.name} twice") }
  }

  members
}

fn bad(message: Str) -> Refusal { refusal(:bad_request, message) }
