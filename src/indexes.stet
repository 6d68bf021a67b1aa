// Checks one link against an index of the columns that it points to. Its exceptions are the strays,
// the rows whose values no row of the other table has.
import cores
import ./counting
import ./pool { Canceled }
import ./rules {
  Columns, Exception, Finding, blank_count, is_blank, is_filled_for_a_match, is_link, is_matched,
  is_stray, stray_count,
}
import ./scanning

// About how much memory an index takes for a row: a list and its place in the set, and its codes.
const bytes_per_combination = 64
const bytes_per_code = 4

// A true link pays for its sample as well, so that has only one row in this many. A much smaller
// one could miss a whole run of strays in the middle of a long table.
const rows_per_sampled_row = 8

// A sample rules out a link only if it has more strays than are allowed. That's too unlikely to
// pay, unless it has more than this many rows for each of those.
const least_sampled_rows_per_exception = 8

// The combinations of codes that the target's rows have. A single column needs none, since each of
// its codes is some row's.
pub type Index { pub readonly to: Columns, combinations: Set<List<u32>> }
  claim @to.columns.size == 1 or every codes: List<u32> {
    @combinations.has(codes) == any row in 0..@to.table.row_count { has_codes(@to, row, codes) }
  }

spec fn has_codes(set: Columns, row: Int, codes: [u32]) -> Bool {
  codes.size == set.columns.size
    and every at, column in set.columns { set.table.code(column, row) == codes[at] }
}

pub fn Index.new(to: Columns) -> Index {
  claim identical(result.to, to)

  var combinations = Set<List<u32>>()
  if to.columns.size != 1 {
    for row in 0..to.table.row_count {
      invariant every codes: List<u32> {
        combinations.has(codes) == any done in 0..row { has_codes(to, done, codes) }
      }

      combinations.put(to.columns.map(column => to.table.columns[column].codes[row]))
    }
  }

  Index { to, combinations }
}

// Makes an index that a search can keep for all of its tries of a key.
pub fn build(key: Columns) -> Frozen<Index> {
  if key.columns.size > 1 {
    pool.make_room(
      key.table.row_count * (bytes_per_combination + bytes_per_code * key.columns.size)
    )
  }

  cores.compute(() => Frozen.of(Index.new(key))) else fail Canceled {}
}

pub fn finding(from: Columns, to: Columns) -> Finding {
  claim result.rule is :link(source, target) and identical(source, from) and identical(target, to)

  Index.new(to).finding_within(from, from.table.row_count)
    else panic("a row is one exception at most")
}

// Whether some row of the target has this row's values.
fn Index.has_match(self, from: Columns, row: Size) -> Bool {
  proved require from.columns.size == @to.columns.size, row < from.table.row_count
  claim result == is_matched(from, @to, row)

  var codes = List<u32>()
  for at, column in from.columns {
    invariant codes.size == at
    invariant every i in 0..at, other in 0..@to.table.row_count {
      (@to.table.code(@to.columns[i], other) == codes[i])
        == (from.table.text(from.columns[i], row) == @to.table.text(@to.columns[i], other))
    }

    invariant every i in 0..at {
      any other in 0..@to.table.row_count { @to.table.code(@to.columns[i], other) == codes[i] }
    }

    cell = from.table.columns[column].cell(row)
    codes.push(u32(@to.table.columns[@to.columns[at]].texts.position(cell) else return false))
  }

  codes.size == 1 or @combinations.has(codes)
}

// Returns the finding if it's one that a search may report.
pub fn Index.link_from(self, from: Columns, allowed: Size) -> Finding? {
  require from.columns.size == @to.columns.size, not from.columns.is_empty()
  claim (result is not none) == is_link(from, @to, allowed)
  claim if result is some(found) {
    found.rule is :link(source, target) and identical(source, from) and identical(target, @to)
  }

  size = from.table.row_count / rows_per_sampled_row
  is_worth_sampling = size / least_sampled_rows_per_exception > allowed
  if is_worth_sampling and @samples_too_many_strays(from, size, allowed) { return none }

  found = try @finding_within(from, allowed)
  if from.columns.all(column => @has_filled_match(from, column)) { found } else { none }
}

// Counts the strays in a sample of the rows, which rules out most tries wherever their strays are.
pub fn Index.samples_too_many_strays(self, from: Columns, size: Size, allowed: Size) -> Bool {
  proved require from.columns.size == @to.columns.size, size <= from.table.row_count
  claim if result { stray_count(from, @to) > allowed }

  row_count = from.table.row_count
  var strays = Set<Int>()
  for step in 0..size {
    invariant every row in strays { 0 <= row < row_count and is_stray(from, @to, row) }

    row = if size == row_count { step } else { scanning.sampled(step, row_count) }
    if not has_no_value(from, row) and not @has_match(from, row) { strays.add(row) }
    proof counting.count_distinct(strays.keys(), it => is_stray(from, @to, it), row_count)
    if strays.size > allowed { return true }
  }

  false
}

fn has_no_value(from: Columns, row: Size) -> Bool {
  from.columns.all(column => from.table.columns[column].cell(row) == "")
}

fn Index.has_filled_match(self, from: Columns, column: Size) -> Bool {
  proved require from.columns.size == @to.columns.size
  claim result == is_filled_for_a_match(from, @to, column)

  for row in 0..from.table.row_count {
    if from.table.columns[column].cell(row) != "" and @has_match(from, row) { return true }
  }

  false
}

// Returns none if the link has more exceptions than are allowed.
fn Index.finding_within(self, from: Columns, allowed: Size) -> Finding? {
  require from.columns.size == @to.columns.size
  claim (result is none) == (stray_count(from, @to) > allowed)
  claim if result is some(found) { found.blank_rows == blank_count(from) }
  claim if result is some(found) {
    found.rule is :link(source, target) and identical(source, from) and identical(target, @to)
  }

  claim if result is some(found) {
    every row in 0..from.table.row_count { found.lists(row) == is_stray(from, @to, row) }
  }

  var exceptions = List<Exception>(), blank_rows: Size = 0
  for row in 0..from.table.row_count {
    // Only stray rows have been listed.
    invariant every exception in exceptions {
      exception.row < row and is_stray(from, @to, exception.row) and exception.clashes_with is none
    }

    invariant exceptions.size == range_list(0, row).count(done => is_stray(from, @to, done))
    invariant exceptions.size <= allowed  // One more, and it has given up.
    invariant blank_rows == range_list(0, row).count(done => is_blank(from, done))

    // No stray row so far has been missed.
    invariant every done in 0..row {
      if is_stray(from, @to, done) {
        any exception in exceptions { exception.row == done }
      }
    }

    if has_no_value(from, row) {
      blank_rows += 1
    } else if not @has_match(from, row) {
      proof counting.count_grows(done => is_stray(from, @to, done), row, from.table.row_count)
      if exceptions.size == allowed { return none }
      exceptions.push(Exception { row: u32(row), clashes_with: none })
    }
  }

  Finding(:link(from, @to), exceptions, blank_rows)
}
