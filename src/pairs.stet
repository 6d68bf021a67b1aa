// Saves a search for links from tries that are bound to fail. A pair is two columns of one key. Two
// sources can't point to a pair as part of a link, if they have too many strays by themselves. Many
// keys have the same pair, so it pays to work out once which sources could go together.
import bitset { BitSet }
import cores
import ./indexes { Index }
import ./pool { Canceled }
import ./rules { Columns, is_stray, stray_count }
import ./sources { Sources }
import ./tables { Table }

// Starting a try takes about as long as reading this many rows.
const rows_per_try = 16

// Each pair takes an index, and the smallest key that's filtered has this many pairs. So the filter
// starts only once tries have wasted as many rows as those would read.
const pairs_in_smallest_key = 3

// Reading every row for two sources that pass could cost more than the tries that it might save, so
// it reads this many rows for each stray that it has to find. Sources that don't belong together
// usually have strays far more often than that. Any that get through just fail their tries.
const sampled_rows_per_stray = 64

// For each source of a pair's first column, the sources of its second that could go with it.
type Partners = Map<Size, BitSet>

pub type PairFilter {
  from: Frozen<Table>,
  to: Frozen<Table>,
  max_exceptions: Size,
  partners: Map<(Size, Size), Partners> = Map(),  // by pair
  wasted_rows: Int = 0,  // about how many the search has read for tries that gave no link
}

pub fn PairFilter.new(
  take from: Frozen<Table>,
  take to: Frozen<Table>,
  max_exceptions: Size,
) -> PairFilter {
  PairFilter { from, to, max_exceptions }
}

pub fn PairFilter.count_wasted_try(edit self) {
  @wasted_rows += rows_per_try + min(@max_exceptions, @from.row_count)
}

pub fn PairFilter.count_wasted_index(edit self) { @wasted_rows += @to.row_count }

// `open` has sources of the key's next column. This removes those that can't go with one that was
// chosen for an earlier column.
pub fn PairFilter.narrow(
  edit self,
  edit open: BitSet,
  key: [Size],
  chosen: [Size],
  sources: Sources,
) {
  // A key of two columns is its own pair, so to filter its tries would be to make them.
  if key.size <= 2 or @wasted_rows <= pairs_in_smallest_key * @to.row_count { return }

  next = key[chosen.size]
  for at, source in chosen {
    pair = (key[at], next)
    if not @partners.has(pair) { @partners[pair] = @find_partners(key[at], next, sources) }
    open.retain_all(@partners[pair].get(source) else return open.clear())
  }
}

fn PairFilter.find_partners(self, first: Size, second: Size, sources: Sources) -> Partners {
  cores.compute(() => {
    index = Index.new(Columns { table: @to, columns: [first, second] })
    all_partners(index, @from, sources.of(first).list(), sources.of(second).list(), @max_exceptions)
  }) else fail Canceled {}
}

fn all_partners(
  index: Index,
  from: Frozen<Table>,
  firsts: [Size],
  seconds: [Size],
  allowed: Size,
) -> Partners {
  require index.to.columns.size == 2
  claim every first in firsts, second in seconds {
    if stray_count(Columns { table: from, columns: [first, second] }, index.to) <= allowed {
      result.get(first) is some(partners) and partners.has(second)
    }
  }

  var found = Partners()
  for at, first in firsts {
    invariant every done in firsts[..at], second in seconds {
      if stray_count(Columns { table: from, columns: [done, second] }, index.to) <= allowed {
        found.get(done) is some(partners) and partners.has(second)
      }
    }

    partners = partners_of(index, from, first, seconds, allowed)
    if not partners.is_empty() { found[first] = partners }
  }

  found
}

fn partners_of(
  index: Index,
  from: Frozen<Table>,
  first: Size,
  seconds: [Size],
  allowed: Size,
) -> BitSet {
  require index.to.columns.size == 2
  claim every second in seconds {
    if stray_count(Columns { table: from, columns: [first, second] }, index.to) <= allowed {
      result.has(second)
    }
  }

  size = if allowed < from.row_count / sampled_rows_per_stray {
    sampled_rows_per_stray * (allowed + 1)
  } else {
    from.row_count
  }

  var partners = BitSet()
  for second in seconds {
    both = Columns { table: from, columns: [first, second] }
    if not index.samples_too_many_strays(both, size, allowed) { partners.add(second) }
  }

  partners
}

// No two of a link's columns have more strays than it does, so the filter hides no link.
pub proof fn two_columns_have_no_more_strays(
  from: Columns,
  to: Columns,
  first: Size,
  second: Size,
) {
  require first < second < from.columns.size, from.columns.size == to.columns.size

  spec source = Columns { table: from.table, columns: [from.columns[first], from.columns[second]] }
  spec target = Columns { table: to.table, columns: [to.columns[first], to.columns[second]] }
  claim stray_count(source, target) <= stray_count(from, to)

  prove every row in 0..from.table.row_count {
    if is_stray(source, target, row) { is_stray(from, to, row) }
  }
}
