// Finds the columns of one table whose values point to a key of another, or of the same one. This
// file chooses which links to try, among those that sources.stet and pairs.stet haven't ruled out,
// and indexes.stet checks each one.
import cores
import tasks
import ./indexes { Index }
import ./keys
import ./levels { Event }
import ./pairs { PairFilter }
import ./pool { Canceled }
import ./rules { Bounds, Columns, Query }
import ./sources { Sources }
import ./tables { Table }

pub fn search<E>(
  from: Frozen<Table>,
  to: Frozen<Table>,
  bounds: Bounds,
  report: fn(Event) fails E,
) {
  var linker = Linker {
    from,
    to,
    bounds,
    sources: sources.find(from, to, bounds.max_exceptions),
    pair_filter: PairFilter(from, to, bounds.max_exceptions),
  }

  report(:finished_level(0))  // A link has at least one column.

  // Beside the empty key, a link may point to any one column. A larger set has to be a key.
  if bounds.max_columns > 0 and keys.has_empty_key(to.value, bounds.max_exceptions) {
    linker.try_single_columns(report)
    linker.try_keys(min_columns: 2, report)
  } else {
    linker.try_keys(min_columns: 1, report)
  }
}

// What a search needs to try the links to one set of columns after another.
type Linker {
  from: Frozen<Table>,
  to: Frozen<Table>,
  bounds: Bounds,
  sources: Sources,
  pair_filter: PairFilter,
}

fn Linker.try_single_columns<E>(edit self, report: fn(Event) fails E) {
  for column in 0..@to.columns.size {
    if @sources.are_enough_for([column]) {
      @try_key(Columns { table: @to, columns: [column] }, report)
    }
  }

  report(:finished_level(1))
}

// Tries each key as it's found, so links also come from small to large. The keys of lower
// tolerances count too, since a link may have more exceptions than the key that it points to.
fn Linker.try_keys<E>(edit self, min_columns: Size, report: fn(Event) fails E) {
  // It looks only for keys that a link could point to. There's always a level of one column.
  all_sources = copy @sources
  max_columns = min(@bounds.max_columns, max(all_sources.count(), 1))
  query = Query { table: @to, bounds: Bounds { ..@bounds, max_columns } }
  keys.search_every_tolerance(
    query,
    min_columns,
    set => all_sources.are_enough_for(set),
    event => match event {
      :found(found) => @try_key(keys.key_of(found), report)
      :finished_level(_) => report(event)
    },
  )
}

// Tries each way to give every column of the key a source of its own.
fn Linker.try_key<E>(edit self, key: Columns, report: fn(Event) fails E) {
  var unfinished: List<List<Size>> = [[]], index: Frozen<Index>? = none, has_link = false
  while unfinished.pop() is some(columns) {
    if not tasks.yield_now() { fail Canceled {} }
    if columns.size < key.columns.size {
      for source in reverse @next_sources(key.columns, columns) {
        unfinished.push(columns + [source])
      }
    } else if not @is_itself(columns, key.columns) {
      built = index else indexes.build(key)
      index = built
      from = Columns { table: @from, columns }
      outcome = cores.compute(() => built.link_from(from, @bounds.max_exceptions))
        else fail Canceled {}
      if outcome is some(found) {
        has_link = true
        report(:found(found))
      } else {
        @pair_filter.count_wasted_try()
      }
    }
  }

  if index is not none and not has_link { @pair_filter.count_wasted_index() }
}

// Returns the columns that could point to the key's next column, beside those chosen so far.
fn Linker.next_sources(edit self, key: [Size], chosen: [Size]) -> List<Size> {
  var open = @sources.of(key[chosen.size])
  for source in chosen { open.remove(source) }
  @pair_filter.narrow(edit open, key, chosen, @sources)
  open.list()
}

// Whether these are the same columns of one upload, through whichever views they're seen.
fn Linker.is_itself(self, columns: [Size], key: [Size]) -> Bool {
  @from.upload().id() == @to.upload().id()
    and @from.uploaded_columns(columns) == @to.uploaded_columns(key)
}
