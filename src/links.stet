// Finds the columns of one table whose values point to a key of another, or of the same one. A
// link's exceptions are the rows whose values no row of the other table has.
import bitset { BitSet }
import cores
import tasks
import ./keys
import ./levels { Event }
import ./pool { Canceled }
import ./rules { Bounds, Columns, Exception, Finding }
import ./scanning
import ./sources { Sources }
import ./tables { Table }
import ./counting

// Starting a try takes about as long as reading this many rows.
const rows_per_try = 16

// Tries each key of `to` as it's found, so links also come from small to large. The keys of lower
// tolerances count too, since a link may have more exceptions than the key that it points to.
pub fn search<E>(
  from: Frozen<Table>,
  to: Frozen<Table>,
  bounds: Bounds,
  report: fn(Event) fails E,
) {
  all_sources = sources.find(from, to, bounds.max_exceptions)
  var search = Search { from, to, max_exceptions: bounds.max_exceptions, sources: all_sources }
  var has_empty_key = false

  // It looks only for keys that a link could point to. There's always a level of one column.
  useful = Bounds { ..bounds, max_columns: min(bounds.max_columns, max(all_sources.count(), 1)) }
  keys.search_every_tolerance(
    to,
    useful,
    set => all_sources.are_enough_for(set),
    event => match event {
      :found(found) => {
        :key(key) = found.rule else panic("a search for keys finds only keys")
        if key.columns.is_empty() {
          has_empty_key = true
        } else if key.columns.size > 1 or not has_empty_key {
          search.try_key(key, report)
        }
      }

      // Beside the empty key, any one column will do. So they're all tried here, in place of the
      // level of keys with one column, which a table of one row doesn't have.
      :finished_level(0) if has_empty_key and bounds.max_columns > 0 => {
        report(event)
        for column in 0..to.columns.size {
          if all_sources.are_enough_for([column]) {
            search.try_key(Columns { table: to, columns: [column] }, report)
          }
        }

        report(:finished_level(1))
      }
      :finished_level(1) if has_empty_key => {}
      :finished_level(_) => report(event)
    },
  )
}

// For each source of one target column, the sources of a later one that could go with it.
type Partners = Map<Size, BitSet>

type Search {
  from: Frozen<Table>,
  to: Frozen<Table>,
  max_exceptions: Size,
  sources: Sources,
  partners: Map<(Size, Size), Partners> = Map(),
  wasted_rows: Int = 0,  // about how many it has read for tries that gave no link
}

// Tries each way to give every column of the key a source of its own.
fn Search.try_key<E>(edit self, key: Columns, report: fn(Event) fails E) {
  var unfinished: List<List<Size>> = [[]], index: Frozen<Index>? = none, has_link = false
  while unfinished.pop() is some(columns) {
    if not tasks.yield_now() { fail Canceled {} }
    if columns.size < key.columns.size {
      for source in reverse @next_sources(key.columns, columns) {
        unfinished.push(columns + [source])
      }
    } else if not @is_itself(columns, key.columns) {
      built = index else build_index(key)
      index = built
      from = Columns { table: @from, columns }
      outcome = cores.compute(() => built.link_from(from, @max_exceptions)) else fail Canceled {}
      if outcome is some(found) {
        has_link = true
        report(:found(found))
      } else {
        @wasted_rows += rows_per_try + min(@max_exceptions, @from.row_count)
      }
    }
  }

  if index is not none and not has_link { @wasted_rows += @to.row_count }
}

// Returns the columns that could point to the key's next column, beside those chosen so far.
fn Search.next_sources(edit self, key: [Size], chosen: [Size]) -> List<Size> {
  next = key[chosen.size]
  var open = @sources.of(next)
  for source in chosen { open.remove(source) }

  // Each pair of the key's columns takes an index, so a few tries are cheaper without them.
  if key.size > 2 and @wasted_rows > 3 * @to.row_count {
    for at, source in chosen {
      pair = (key[at], next)
      if not @partners.has(pair) { @partners[pair] = @find_partners(key[at], next) }
      open.retain_all(@partners[pair].get(source) else return [])
    }
  }

  open.list()
}

// Two columns can't both be part of a link if they have too many strays by themselves. Many keys
// have the same pair of columns, so this saves trying the same bad pairs for each of them.
fn Search.find_partners(self, first: Size, second: Size) -> Partners {
  cores.compute(() => {
    index = Index.new(Columns { table: @to, columns: [first, second] })
    index.partners(@from, @sources.of(first).list(), @sources.of(second).list(), @max_exceptions)
  }) else fail Canceled {}
}

fn Index.partners(
  self,
  from: Frozen<Table>,
  firsts: [Size],
  seconds: [Size],
  allowed: Size,
) -> Partners {
  require @to.columns.size == 2
  claim every first in firsts, second in seconds {
    if stray_count(Columns { table: from, columns: [first, second] }, @to) <= allowed {
      result.get(first) is some(partners) and partners.has(second)
    }
  }

  var found = Partners()
  for at, first in firsts {
    invariant every done in firsts[..at], second in seconds {
      if stray_count(Columns { table: from, columns: [done, second] }, @to) <= allowed {
        found.get(done) is some(partners) and partners.has(second)
      }
    }

    partners = @partners_of(from, first, seconds, allowed)
    if not partners.is_empty() { found[first] = partners }
  }

  found
}

fn Index.partners_of(
  self,
  from: Frozen<Table>,
  first: Size,
  seconds: [Size],
  allowed: Size,
) -> BitSet {
  require @to.columns.size == 2
  claim every second in seconds {
    if stray_count(Columns { table: from, columns: [first, second] }, @to) <= allowed {
      result.has(second)
    }
  }

  // Reading every row of a pair that passes could cost more than the tries that it might save.
  size = if allowed < from.row_count / 64 { 64 * (allowed + 1) } else { from.row_count }
  var partners = BitSet()
  for second in seconds {
    pair = Columns { table: from, columns: [first, second] }
    if not @samples_too_many_strays(pair, size, allowed) { partners.add(second) }
  }

  partners
}

// Whether these are the same columns of one upload, through whichever views they're seen.
fn Search.is_itself(self, columns: [Size], key: [Size]) -> Bool {
  @from.upload().id() == @to.upload().id()
    and @from.uploaded_columns(columns) == @to.uploaded_columns(key)
}

fn build_index(key: Columns) -> Frozen<Index> {
  if key.columns.size > 1 {
    pool.make_room(key.table.row_count * (64 + 4 * key.columns.size))
  }

  cores.compute(() => Frozen.of(Index.new(key))) else fail Canceled {}
}

// What holds of a link holds of each pair of its columns, so `sources.find` hides no link.
pub proof fn each_pair_is_a_link(from: Columns, to: Columns, allowed: Int, at: Size) {
  require at < from.columns.size, at < to.columns.size, is_link(from, to, allowed)

  spec source = Columns { table: from.table, columns: [from.columns[at]] }
  spec target = Columns { table: to.table, columns: [to.columns[at]] }
  claim stray_count(source, target) <= stray_count(from, to)
  claim is_link(source, target, allowed)

  prove every row in 0..from.table.row_count {
    if is_stray(source, target, row) { is_stray(from, to, row) }
  }
}

// The same goes for any two of its columns, so `find_partners` hides none either.
pub proof fn two_columns_have_no_more_strays(
  from: Columns,
  to: Columns,
  first: Size,
  second: Size,
) {
  require first < second < from.columns.size, from.columns.size == to.columns.size

  spec source = Columns { table: from.table, columns: [from.columns[first], from.columns[second]] }
  spec target = Columns { table: to.table, columns: [to.columns[first], to.columns[second]] }
  claim stray_count(source, target) <= stray_count(from, to)

  prove every row in 0..from.table.row_count {
    if is_stray(source, target, row) { is_stray(from, to, row) }
  }
}

pub fn finding(from: Columns, to: Columns) -> Finding {
  claim result.rule is :link(source, target) and identical(source, from) and identical(target, to)

  Index.new(to).finding_within(from, from.table.row_count)
    else panic("a row is one exception at most")
}

// Whether some row of `to` has the same text as this row of `from`, in each pair of columns.
pub spec fn is_matched(from: Columns, to: Columns, row: Int) -> Bool {
  any other in 0..to.table.row_count {
    every at in 0..min(from.columns.size, to.columns.size) {
      from.table.text(from.columns[at], row) == to.table.text(to.columns[at], other)
    }
  }
}

pub spec fn is_blank(from: Columns, row: Int) -> Bool {
  every column in from.columns { from.table.text(column, row) == "" }
}

pub spec fn is_stray(from: Columns, to: Columns, row: Int) -> Bool {
  not is_blank(from, row) and not is_matched(from, to, row)
}

// Whether the link is within the bound, and each of its columns is filled in for some row that has
// a match.
pub spec fn is_link(from: Columns, to: Columns, allowed: Int) -> Bool {
  stray_count(from, to) <= allowed
    and every column in from.columns { is_filled_for_a_match(from, to, column) }
}

spec fn is_filled_for_a_match(from: Columns, to: Columns, column: Int) -> Bool {
  any row in 0..from.table.row_count {
    from.table.text(column, row) != "" and is_matched(from, to, row)
  }
}

spec fn stray_count(from: Columns, to: Columns) -> Int {
  range_list(0, from.table.row_count).count(row => is_stray(from, to, row))
}

pub spec fn blank_count(from: Columns) -> Int {
  range_list(0, from.table.row_count).count(row => is_blank(from, row))
}

// The combinations of codes that the target's rows have. A single column needs none, since each of
// its codes is some row's.
type Index { to: Columns, combinations: Set<List<u32>> }
  claim @to.columns.size == 1 or every codes: List<u32> {
    @combinations.has(codes) == any row in 0..@to.table.row_count { has_codes(@to, row, codes) }
  }

spec fn has_codes(set: Columns, row: Int, codes: [u32]) -> Bool {
  codes.size == set.columns.size
    and every at, column in set.columns { set.table.code(column, row) == codes[at] }
}

fn Index.new(to: Columns) -> Index {
  claim identical(result.to, to)

  var combinations = Set<List<u32>>()
  if to.columns.size != 1 {
    for row in 0..to.table.row_count {
      invariant every codes: List<u32> {
        combinations.has(codes) == any done in 0..row { has_codes(to, done, codes) }
      }

      combinations.put(to.columns.map(column => to.table.columns[column].codes[row]))
    }
  }

  Index { to, combinations }
}

// Whether some row of the target has this row's values.
fn Index.has_match(self, from: Columns, row: Size) -> Bool {
  proved require from.columns.size == @to.columns.size, row < from.table.row_count
  claim result == is_matched(from, @to, row)

  var codes = List<u32>()
  for at, column in from.columns {
    invariant codes.size == at
    invariant every i in 0..at, other in 0..@to.table.row_count {
      (@to.table.code(@to.columns[i], other) == codes[i])
        == (from.table.text(from.columns[i], row) == @to.table.text(@to.columns[i], other))
    }

    invariant every i in 0..at {
      any other in 0..@to.table.row_count { @to.table.code(@to.columns[i], other) == codes[i] }
    }

    cell = from.table.columns[column].cell(row)
    codes.push(u32(@to.table.columns[@to.columns[at]].texts.position(cell) else return false))
  }

  codes.size == 1 or @combinations.has(codes)
}

// Returns the finding if it's one that a search may report.
fn Index.link_from(self, from: Columns, allowed: Size) -> Finding? {
  require from.columns.size == @to.columns.size, not from.columns.is_empty()
  claim (result is not none) == is_link(from, @to, allowed)
  claim if result is some(found) {
    found.rule is :link(source, target) and identical(source, from) and identical(target, @to)
  }

  // A true link pays for the sample as well, so it's small, and only taken if it could tell much.
  size = from.table.row_count / 8
  if size / 8 > allowed and @samples_too_many_strays(from, size, allowed) { return none }

  found = try @finding_within(from, allowed)
  if from.columns.all(column => @has_filled_match(from, column)) { found } else { none }
}

// Counts the strays in a sample of the rows, which rules out most tries wherever their strays are.
fn Index.samples_too_many_strays(self, from: Columns, size: Size, allowed: Size) -> Bool {
  proved require from.columns.size == @to.columns.size, size <= from.table.row_count
  claim if result { stray_count(from, @to) > allowed }

  row_count = from.table.row_count
  var strays = Set<Int>()
  for step in 0..size {
    invariant every row in strays { 0 <= row < row_count and is_stray(from, @to, row) }

    row = if size == row_count { step } else { scanning.sampled(step, row_count) }
    if not has_no_value(from, row) and not @has_match(from, row) { strays.add(row) }
    proof counting.count_distinct(strays.keys(), it => is_stray(from, @to, it), row_count)
    if strays.size > allowed { return true }
  }

  false
}

fn has_no_value(from: Columns, row: Size) -> Bool {
  from.columns.all(column => from.table.columns[column].cell(row) == "")
}

fn Index.has_filled_match(self, from: Columns, column: Size) -> Bool {
  proved require from.columns.size == @to.columns.size
  claim result == is_filled_for_a_match(from, @to, column)

  for row in 0..from.table.row_count {
    if from.table.columns[column].cell(row) != "" and @has_match(from, row) { return true }
  }

  false
}

// Returns none if the link has more exceptions than are allowed.
fn Index.finding_within(self, from: Columns, allowed: Size) -> Finding? {
  require from.columns.size == @to.columns.size
  claim (result is none) == (stray_count(from, @to) > allowed)
  claim if result is some(found) { found.blank_rows == blank_count(from) }
  claim if result is some(found) {
    found.rule is :link(source, target) and identical(source, from) and identical(target, @to)
  }

  claim if result is some(found) {
    every row in 0..from.table.row_count { found.lists(row) == is_stray(from, @to, row) }
  }

  var exceptions = List<Exception>(), blank_rows: Size = 0
  for row in 0..from.table.row_count {
    // Only stray rows have been listed.
    invariant every exception in exceptions {
      exception.row < row and is_stray(from, @to, exception.row) and exception.clashes_with is none
    }

    invariant exceptions.size == range_list(0, row).count(done => is_stray(from, @to, done))
    invariant exceptions.size <= allowed  // One more, and it has given up.
    invariant blank_rows == range_list(0, row).count(done => is_blank(from, done))

    // No stray row so far has been missed.
    invariant every done in 0..row {
      if is_stray(from, @to, done) {
        any exception in exceptions { exception.row == done }
      }
    }

    if has_no_value(from, row) {
      blank_rows += 1
    } else if not @has_match(from, row) {
      proof counting.count_grows(done => is_stray(from, @to, done), row, from.table.row_count)
      if exceptions.size == allowed { return none }
      exceptions.push(Exception { row: u32(row), clashes_with: none })
    }
  }

  Finding(:link(from, @to), exceptions, blank_rows)
}
