// Finds the columns of one table whose values point to a key of another, or of the same one. A
// link's exceptions are the rows whose values no row of the other table has.
import cores
import tasks
import ./indexes { Index }
import ./keys
import ./levels { Event }
import ./pairs { PairFilter }
import ./pool { Canceled }
import ./rules { Bounds, Columns }
import ./sources { Sources }
import ./tables { Table }

// Tries each key of `to` as it's found, so links also come from small to large. The keys of lower
// tolerances count too, since a link may have more exceptions than the key that it points to.
pub fn search<E>(
  from: Frozen<Table>,
  to: Frozen<Table>,
  bounds: Bounds,
  report: fn(Event) fails E,
) {
  all_sources = sources.find(from, to, bounds.max_exceptions)
  var linker = Linker(from, to, bounds.max_exceptions, all_sources)
  var has_empty_key = false

  // It looks only for keys that a link could point to. There's always a level of one column.
  useful = Bounds { ..bounds, max_columns: min(bounds.max_columns, max(all_sources.count(), 1)) }
  keys.search_every_tolerance(
    to,
    useful,
    set => all_sources.are_enough_for(set),
    event => match event {
      :found(found) => {
        :key(key) = found.rule else panic("a search for keys finds only keys")
        if key.columns.is_empty() {
          has_empty_key = true
        } else if key.columns.size > 1 or not has_empty_key {
          linker.try_key(key, report)
        }
      }

      // Beside the empty key, any one column will do. So they're all tried here, in place of the
      // level of keys with one column, which a table of one row doesn't have.
      :finished_level(0) if has_empty_key and bounds.max_columns > 0 => {
        report(event)
        for column in 0..to.columns.size {
          if all_sources.are_enough_for([column]) {
            linker.try_key(Columns { table: to, columns: [column] }, report)
          }
        }

        report(:finished_level(1))
      }
      :finished_level(1) if has_empty_key => {}
      :finished_level(_) => report(event)
    },
  )
}

// Tries the links to one key after another.
type Linker {
  from: Frozen<Table>,
  to: Frozen<Table>,
  max_exceptions: Size,
  sources: Sources,
  pair_filter: PairFilter,
}

fn Linker.new(
  take from: Frozen<Table>,
  take to: Frozen<Table>,
  max_exceptions: Size,
  take sources: Sources,
) -> Linker {
  Linker { from, to, max_exceptions, sources, pair_filter: PairFilter(from, to, max_exceptions) }
}

// Tries each way to give every column of the key a source of its own.
fn Linker.try_key<E>(edit self, key: Columns, report: fn(Event) fails E) {
  var unfinished: List<List<Size>> = [[]], index: Frozen<Index>? = none, has_link = false
  while unfinished.pop() is some(columns) {
    if not tasks.yield_now() { fail Canceled {} }
    if columns.size < key.columns.size {
      for source in reverse @next_sources(key.columns, columns) {
        unfinished.push(columns + [source])
      }
    } else if not @is_itself(columns, key.columns) {
      built = index else indexes.build(key)
      index = built
      from = Columns { table: @from, columns }
      outcome = cores.compute(() => built.link_from(from, @max_exceptions)) else fail Canceled {}
      if outcome is some(found) {
        has_link = true
        report(:found(found))
      } else {
        @pair_filter.count_wasted_try()
      }
    }
  }

  if index is not none and not has_link { @pair_filter.count_wasted_index() }
}

// Returns the columns that could point to the key's next column, beside those chosen so far.
fn Linker.next_sources(edit self, key: [Size], chosen: [Size]) -> List<Size> {
  var open = @sources.of(key[chosen.size])
  for source in chosen { open.remove(source) }
  @pair_filter.narrow(edit open, key, chosen, @sources)
  open.list()
}

// Whether these are the same columns of one upload, through whichever views they're seen.
fn Linker.is_itself(self, columns: [Size], key: [Size]) -> Bool {
  @from.upload().id() == @to.upload().id()
    and @from.uploaded_columns(columns) == @to.uploaded_columns(key)
}
