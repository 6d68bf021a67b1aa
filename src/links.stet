// Finds the columns of one table whose values point to a key of another, or of the same one. A
// link's exceptions are the rows whose values no row of the other table has.
import bitset { BitSet }
import cores
import tasks
import ./indexes { Index }
import ./keys
import ./levels { Event }
import ./pool { Canceled }
import ./rules { Bounds, Columns, is_stray, stray_count }
import ./sources { Sources }
import ./tables { Table }

// Starting a try takes about as long as reading this many rows.
const rows_per_try = 16

// Tries each key of `to` as it's found, so links also come from small to large. The keys of lower
// tolerances count too, since a link may have more exceptions than the key that it points to.
pub fn search<E>(
  from: Frozen<Table>,
  to: Frozen<Table>,
  bounds: Bounds,
  report: fn(Event) fails E,
) {
  all_sources = sources.find(from, to, bounds.max_exceptions)
  var search = Search { from, to, max_exceptions: bounds.max_exceptions, sources: all_sources }
  var has_empty_key = false

  // It looks only for keys that a link could point to. There's always a level of one column.
  useful = Bounds { ..bounds, max_columns: min(bounds.max_columns, max(all_sources.count(), 1)) }
  keys.search_every_tolerance(
    to,
    useful,
    set => all_sources.are_enough_for(set),
    event => match event {
      :found(found) => {
        :key(key) = found.rule else panic("a search for keys finds only keys")
        if key.columns.is_empty() {
          has_empty_key = true
        } else if key.columns.size > 1 or not has_empty_key {
          search.try_key(key, report)
        }
      }

      // Beside the empty key, any one column will do. So they're all tried here, in place of the
      // level of keys with one column, which a table of one row doesn't have.
      :finished_level(0) if has_empty_key and bounds.max_columns > 0 => {
        report(event)
        for column in 0..to.columns.size {
          if all_sources.are_enough_for([column]) {
            search.try_key(Columns { table: to, columns: [column] }, report)
          }
        }

        report(:finished_level(1))
      }
      :finished_level(1) if has_empty_key => {}
      :finished_level(_) => report(event)
    },
  )
}

// For each source of one target column, the sources of a later one that could go with it.
type Partners = Map<Size, BitSet>

type Search {
  from: Frozen<Table>,
  to: Frozen<Table>,
  max_exceptions: Size,
  sources: Sources,
  partners: Map<(Size, Size), Partners> = Map(),
  wasted_rows: Int = 0,  // about how many it has read for tries that gave no link
}

// Tries each way to give every column of the key a source of its own.
fn Search.try_key<E>(edit self, key: Columns, report: fn(Event) fails E) {
  var unfinished: List<List<Size>> = [[]], index: Frozen<Index>? = none, has_link = false
  while unfinished.pop() is some(columns) {
    if not tasks.yield_now() { fail Canceled {} }
    if columns.size < key.columns.size {
      for source in reverse @next_sources(key.columns, columns) {
        unfinished.push(columns + [source])
      }
    } else if not @is_itself(columns, key.columns) {
      built = index else indexes.build(key)
      index = built
      from = Columns { table: @from, columns }
      outcome = cores.compute(() => built.link_from(from, @max_exceptions)) else fail Canceled {}
      if outcome is some(found) {
        has_link = true
        report(:found(found))
      } else {
        @wasted_rows += rows_per_try + min(@max_exceptions, @from.row_count)
      }
    }
  }

  if index is not none and not has_link { @wasted_rows += @to.row_count }
}

// Returns the columns that could point to the key's next column, beside those chosen so far.
fn Search.next_sources(edit self, key: [Size], chosen: [Size]) -> List<Size> {
  next = key[chosen.size]
  var open = @sources.of(next)
  for source in chosen { open.remove(source) }

  // Each pair of the key's columns takes an index, so a few tries are cheaper without them.
  if key.size > 2 and @wasted_rows > 3 * @to.row_count {
    for at, source in chosen {
      pair = (key[at], next)
      if not @partners.has(pair) { @partners[pair] = @find_partners(key[at], next) }
      open.retain_all(@partners[pair].get(source) else return [])
    }
  }

  open.list()
}

// Two columns can't both be part of a link if they have too many strays by themselves. Many keys
// have the same pair of columns, so this saves trying the same bad pairs for each of them.
fn Search.find_partners(self, first: Size, second: Size) -> Partners {
  cores.compute(() => {
    index = Index.new(Columns { table: @to, columns: [first, second] })
    all_partners(
      index,
      @from,
      @sources.of(first).list(),
      @sources.of(second).list(),
      @max_exceptions,
    )
  }) else fail Canceled {}
}

fn all_partners(
  index: Index,
  from: Frozen<Table>,
  firsts: [Size],
  seconds: [Size],
  allowed: Size,
) -> Partners {
  require index.to.columns.size == 2
  claim every first in firsts, second in seconds {
    if stray_count(Columns { table: from, columns: [first, second] }, index.to) <= allowed {
      result.get(first) is some(partners) and partners.has(second)
    }
  }

  var found = Partners()
  for at, first in firsts {
    invariant every done in firsts[..at], second in seconds {
      if stray_count(Columns { table: from, columns: [done, second] }, index.to) <= allowed {
        found.get(done) is some(partners) and partners.has(second)
      }
    }

    partners = partners_of(index, from, first, seconds, allowed)
    if not partners.is_empty() { found[first] = partners }
  }

  found
}

fn partners_of(
  index: Index,
  from: Frozen<Table>,
  first: Size,
  seconds: [Size],
  allowed: Size,
) -> BitSet {
  require index.to.columns.size == 2
  claim every second in seconds {
    if stray_count(Columns { table: from, columns: [first, second] }, index.to) <= allowed {
      result.has(second)
    }
  }

  // Reading every row of a pair that passes could cost more than the tries that it might save.
  size = if allowed < from.row_count / 64 { 64 * (allowed + 1) } else { from.row_count }
  var partners = BitSet()
  for second in seconds {
    pair = Columns { table: from, columns: [first, second] }
    if not index.samples_too_many_strays(pair, size, allowed) { partners.add(second) }
  }

  partners
}

// Whether these are the same columns of one upload, through whichever views they're seen.
fn Search.is_itself(self, columns: [Size], key: [Size]) -> Bool {
  @from.upload().id() == @to.upload().id()
    and @from.uploaded_columns(columns) == @to.uploaded_columns(key)
}

// The same goes for any two of its columns, so `find_partners` hides none either.
pub proof fn two_columns_have_no_more_strays(
  from: Columns,
  to: Columns,
  first: Size,
  second: Size,
) {
  require first < second < from.columns.size, from.columns.size == to.columns.size

  spec source = Columns { table: from.table, columns: [from.columns[first], from.columns[second]] }
  spec target = Columns { table: to.table, columns: [to.columns[first], to.columns[second]] }
  claim stray_count(source, target) <= stray_count(from, to)

  prove every row in 0..from.table.row_count {
    if is_stray(source, target, row) { is_stray(from, to, row) }
  }
}
