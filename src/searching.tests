// Runs searches for tests that need no server. Such a test provides Groupings.
import tasks
import ./calls { Task }
import ./dependencies
import ./keys
import ./levels { Event }
import ./links
import ./model { Rows }
import ./pool
import ./rules { Finding }
import ./tables { Table }

// Two tables with the same name and text are one table.
pub fn table_of(csv: Str, name: Str = "t") -> Frozen<Table> { Frozen.of(tables.parse(name, csv)) }

pub fn table_of_rows(rows: Rows, name: Str = "t") -> Frozen<Table> {
  table_of(model.csv_of(rows, rows[0].size), name)
}

// Runs the workers that make groupings for as long as `work` takes.
pub fn with_workers<R: Copy + Owned, E>(work: fn() -> R fails E) -> R {
  tasks.cancel_when(work, pool.run_workers)
}

// It needs workers.
pub fn run<E>(search: Task, report: fn(Event) fails E) {
  match search {
    :keys(query) => keys.search(query, report)
    :dependencies(query) => dependencies.search(query, report)
    :links(from, to, bounds) => links.search(from, to, bounds, report)
    :page(_, _, _) => panic("a page isn't a search")
  }
}

pub fn events_of(search: Task) -> List<Event> {
  var events = List<Event>()
  with_workers(() => run(search, event => events.push(event)))
  events
}

pub fn findings_of(search: Task) -> List<Finding> {
  events_of(search).filter_map(event => if event is :found(finding) { finding } else { none })
}
