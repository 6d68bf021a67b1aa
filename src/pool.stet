// Gets groupings for searches. They're made by workers that belong to the server, so no search's
// cancel can reach them.
import cores
import runtime
import shared_state { SharedState, Tx }
import tasks
import server/config
import ./cache { Cache, GroupingId, Job, Ticket }
import ./groupings { Grouping }
import ./lanes
import ./refusal { Refusal, short_of_memory, shutting_down }
import ./settling
import ./tables { Table }

const job_queued = tasks.Notify.new()  // derived for each lane
const job_ended = tasks.Notify.new()   // derived for each ticket

pub shared port Groupings = SharedState<Cache>

pub fn new(max_bytes: Size) -> SharedState<Cache> {
  shared_state.new(Cache.new(max_bytes), Cache.visit_tables)
}

// A wait ended because its call was canceled.
pub data Canceled {}

// However a wait ends, even in a panic, its ticket is handed back.
unique type Hold { id: GroupingId, ticket: Ticket } cleanup leave(id, ticket)

fn leave(id: GroupingId, ticket: Ticket) {
  shared_state.change(Groupings, (cache, _) => cache.leave(id, ticket))
}

// Returns the grouping by these columns, which have to be in rising order to be shared. It's the
// caller's for as long as it likes, even if the cache evicts it.
pub fn grouping(table: Frozen<Table>, columns: [Size]) -> Frozen<Grouping> {
  claim if succeeds {
    result.table.identity() == table.identity() and result.columns == columns
  }

  if tasks.is_canceled() { fail Canceled {} }

  // The cache keeps such a grouping as the upload's, so it outlasts the view.
  if table.view is some(view) and view.shares(columns) {
    // allow(may-not-terminate): An upload isn't a view.
    uploaded = grouping(view.upload, table.uploaded_columns(columns))
    return Frozen.of(uploaded.for_view(table, columns))
  }

  id = GroupingId { table: table.id(), columns }
  if shared_state.change(Groupings, (cache, _) => cache.join(id)) is some(ticket) {
    return wait_for(Hold { id, ticket })
  }

  job: Job = if columns.last() is some(last) {
    // allow(may-not-terminate): Each call has one column fewer, and a table has at most 256.
    :split(grouping(table, columns[..columns.size - 1]), last)
  } else {
    :start(table)
  }

  wait_for(Hold { id, ticket: order(job) })
}

fn order(job: Job) -> Ticket {
  shared_state.change(Groupings, (cache, tx) => {
    tx.wake_all(job_queued.derive(job.lane()))
    cache.order(job)
  })
}

fn wait_for(take hold: Hold) -> Frozen<Grouping> {
  claim if succeeds { hold.id.names(result.value) }

  _ = job_ended.derive(hold.ticket).wait_until(forever, () => {
    shared_state.read(Groupings, cache => cache.work(hold.id) is :ready(_) | :failed(_))
  })

  work = shared_state.read(Groupings, cache => cache.work(hold.id))
    else panic("work is kept while its ticket is out")
  match work {
    :ready(made) => made
    :failed(why) => fail why
    :queued(_) | :running => fail Canceled {}
  }
}

// Runs jobs until it's canceled. Each lane has workers of its own, so a small job doesn't wait for
// a large one to start, or to end.
pub fn run_workers() {
  tasks.each_index(lanes.row_lane_count, lane => run_lane(lane))
}

fn run_lane(lane: Size) {
  tasks.workers(
    max_tasks: cores.count(),
    () => job_queued.derive(lane)
      .wait_for_item(() => shared_state.change(Groupings, (cache, _) => cache.take_job(lane))),
    job => settling.run_or_give_up(() => run(job), why => give_up(job, why)),
  )
}

fn run(job: Job) {
  make_room(job.max_bytes())
  made = cores.compute(() => Frozen.of(job.run())) else fail shutting_down()
  shared_state.change(Groupings, (cache, tx) => {
    cache.finish(made)
    wake_waiters(edit tx, cache, job)
  })
}

fn give_up(job: Job, why: Refusal) {
  shared_state.change(Groupings, (cache, tx) => {
    cache.give_up(job.id(), why)
    wake_waiters(edit tx, cache, job)
  })
}

fn wake_waiters(edit tx: Tx, cache: Cache, job: Job) {
  for ticket in cache.tickets(job.id()) { tx.wake_all(job_ended.derive(ticket)) }
}

// Call this before making a large Frozen value. Those count as shared state, and once that nears
// the process's memory limit, changes to it panic. The cache gives way well before then, so that
// searches have room to work in.
pub fn make_room(bytes: Int) {
  while is_over_half_of_memory(bytes) {
    if not shared_state.change(Groupings, (cache, _) => cache.evict_stalest()) { break }
  }

  if not config.has_memory_for_growth(bytes) { fail short_of_memory() }
}

fn is_over_half_of_memory(bytes: Int) -> Bool {
  runtime.read(:memory_limit) is some(limit)
    and runtime.read(:memory_long_lived) is some(used)
    and used + bytes > limit / 2
}
