// Finds the sources of each column of a table: the columns of another that would be a link to it by
// themselves. No other column can be part of a link to it.
import bitset { BitSet }
import cores
import tasks
import ./counting
import ./pool { Canceled }
import ./rules { Columns, is_link, is_matched, is_stray, stray_count }
import ./tables { Column, Table }

pub type Sources { by_target: Map<Size, BitSet> }

pub fn find(from: Frozen<Table>, to: Frozen<Table>, allowed: Size) -> Sources {
  claim if succeeds {
    every target in 0..to.columns.size {
      to.columns[target].is_unused()
        or (result.by_target.get(target) is some(found)
          and has_every_source(found, from, to, target, allowed))
    }
  }

  targets = List
    .filled_by(to.columns.size, at => Size(at))
    .filter(target => not to.columns[target].is_unused())
  found =
    tasks.map(targets, max_tasks: cores.count(), target => find_for(from, to, target, allowed))
  prove every at, columns in found { has_every_source(columns, from, to, targets[at], allowed) }

  var by_target = Map<Size, BitSet>()
  for at, target in targets {
    invariant every done in targets[..at] {
      by_target.get(done) is some(columns) and has_every_source(columns, from, to, done, allowed)
    }

    by_target[target] = found[at]
  }

  Sources { by_target }
}

pub fn Sources.of(self, target: Size) -> BitSet { @by_target.get(target) else BitSet() }

// No link has more columns than this.
pub fn Sources.count(self) -> Size { @count_for(@by_target.keys()) }

// A link gives each target a source of its own, so it can't point to these unless that's true.
pub fn Sources.are_enough_for(self, targets: [Size]) -> Bool { @count_for(targets) >= targets.size }

fn Sources.count_for(self, targets: [Size]) -> Size {
  var all = BitSet()
  for target in targets {
    if @by_target.get(target) is some(columns) { all.add_all(columns) }
  }

  all.count()
}

// Each column of a link is a link to its own target, so `find` hides no link.
pub proof fn each_source_is_a_link(from: Columns, to: Columns, allowed: Int, at: Size) {
  require at < from.columns.size, at < to.columns.size, is_link(from, to, allowed)

  spec source = Columns { table: from.table, columns: [from.columns[at]] }
  spec target = Columns { table: to.table, columns: [to.columns[at]] }
  claim stray_count(source, target) <= stray_count(from, to)
  claim is_link(source, target, allowed)

  prove every row in 0..from.table.row_count {
    if is_stray(source, target, row) { is_stray(from, to, row) }
  }
}

spec fn has_every_source(
  found: BitSet,
  from: Frozen<Table>,
  to: Frozen<Table>,
  target: Size,
  allowed: Int,
) -> Bool {
  every column in 0..from.columns.size {
    if is_link(
      Columns { table: from, columns: [column] },
      Columns { table: to, columns: [target] },
      allowed,
    ) {
      found.has(column)
    }
  }
}

fn find_for(from: Frozen<Table>, to: Frozen<Table>, target: Size, allowed: Size) -> BitSet {
  claim if succeeds { has_every_source(result, from, to, target, allowed) }

  cores.compute(() => sources_of(from, to, target, allowed)) else fail Canceled {}
}

fn sources_of(from: Frozen<Table>, to: Frozen<Table>, target: Size, allowed: Size) -> BitSet {
  claim has_every_source(result, from, to, target, allowed)

  var found = BitSet()
  for column in 0..from.columns.size {
    if is_source(from, column, to, target, allowed) { found.add(column) }
  }

  found
}

// Every column is tried on every target, so this looks up each text once, and not for each row.
fn is_source(
  from: Frozen<Table>,
  column: Size,
  to: Frozen<Table>,
  target: Size,
  allowed: Size,
) -> Bool {
  spec source = Columns { table: from, columns: [column] }
  spec to_set = Columns { table: to, columns: [target] }
  claim result == is_link(source, to_set, allowed)

  ours = from.columns[column].value
  theirs = to.columns[target].texts
  proof a_match_is_a_shared_text(source, to_set)
  prove every row in 0..from.row_count {
    is_stray(source, to_set, row) == is_missing(ours.cell(row), theirs)
  }

  // It has to share a value that isn't empty. If either column has few values, as an unused one
  // does, it's quicker to look at those than to count the missing ones until there are too many.
  if min(ours.texts.size, theirs.size) <= allowed + 1
      and not share_a_filled_value(ours.texts, theirs) {
    return false
  }

  missing = missing_codes(ours, theirs, allowed) else return false
  share_a_filled_value(ours.texts, theirs)
    and (missing.is_empty() or has_at_most(ours.codes, missing, allowed))
}

proof fn a_match_is_a_shared_text(from: Columns, to: Columns) {
  require from.columns.size == 1 and from.columns[0] < from.table.columns.size
  require to.columns.size == 1 and to.columns[0] < to.table.columns.size

  spec theirs = to.table.columns[to.columns[0]].value
  claim every row in 0..from.table.row_count {
    is_matched(from, to, row) == theirs.texts.has(from.table.text(from.columns[0], row))
  } by {
    if theirs.texts.position(from.table.text(from.columns[0], row)) is some(code) {
      other = theirs.codes.find_where(it => it == code) else 0
      prove other < to.table.row_count
        and to.table.text(to.columns[0], other) == from.table.text(from.columns[0], row)
    }
  }
}

spec fn is_missing(text: Str, theirs: Set<Text>) -> Bool { text != "" and not theirs.has(text) }

// Returns the codes of the texts that `theirs` lacks, or none if that's already too many strays.
fn missing_codes(ours: Column, theirs: Set<Text>, allowed: Size) -> BitSet? {
  claim if result is some(missing) {
    every code in 0..ours.texts.size {
      missing.has(code) == is_missing(ours.texts.key_at(code), theirs)
    }
  } else {
    range_list(0, ours.codes.size).count(row => is_missing(ours.cell(row), theirs)) > allowed
  }

  var missing = BitSet(), count = 0
  spec var rows: List<Int> = []  // one for each missing text
  for code in 0..ours.texts.size {
    invariant rows.size == count and rows.all_distinct(row => row)
    invariant every row in rows {
      0 <= row < ours.codes.size and ours.codes[row] < code and is_missing(ours.cell(row), theirs)
    }

    text = ours.texts.key_at(code)
    if text == "" or theirs.has(text) { continue }

    spec rows = rows + [ours.codes.find_where(it => it == code) else 0]
    proof counting.count_distinct(rows, row => is_missing(ours.cell(row), theirs), ours.codes.size)
    missing.add(code)
    count += 1
    if count > allowed { return none }
  }

  missing
}

// Whether at most this many rows have one of these codes.
fn has_at_most(codes: [u32], counted: BitSet, allowed: Size) -> Bool {
  claim result == (codes.count(code => counted.has(code)) <= allowed)

  var count = 0
  for code in codes {
    if counted.has(code) { count += 1 }
    if count > allowed { return false }
  }

  true
}

fn share_a_filled_value(a: Set<Text>, b: Set<Text>) -> Bool {
  if a.size <= b.size {
    a.any(text => text != "" and b.has(text))
  } else {
    b.any(text => text != "" and a.has(text))
  }
}
