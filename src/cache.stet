// The groupings that searches share, and the jobs that make them. A job belongs to no search. Each
// search that waits for one holds a ticket, and nothing is discarded while it has a ticket out.
import shared_state { KeyQueue, Visitor }
import ./groupings { Grouping }
import ./lanes
import ./refusal { Refusal }
import ./tables { Table }

// However small they are, so that dropping a table doesn't hold up the server for long.
const max_entries = 50_000

const bytes_per_repeat = 8

pub data GroupingId { table: Text, columns: List<Size> }

pub type Job = start(Frozen<Table>) | split(base: Frozen<Grouping>, column: Size)

pub type Work = queued(Job) | running | ready(Frozen<Grouping>) | failed(Refusal)

pub type Ticket = Int

data Entry { work: Work, tickets: List<Ticket> = [] }

pub type Cache {
  max_bytes: Size,
  entries: shared_state.Table<GroupingId, Entry> = shared_state.Table(),
  queues: shared_state.Table<Size, KeyQueue<GroupingId>> = shared_state.Table(),  // by lane
  by_last_use: KeyQueue<GroupingId> = KeyQueue(),  // has every ready entry that has no ticket out
  last_ticket: Ticket = 0,
  pub readonly bytes: Int = 0,
  pub readonly computed: Int = 0,  // how many groupings have been made
  pub readonly shared: Int = 0,    // how often one was asked for that was made or on its way
}
  claim every id: GroupingId, ticket: Ticket {
    if @is_held(id, ticket) { ticket <= @last_ticket }
  }
  // Nothing is kept under another grouping's id.
  claim every id: GroupingId {
    if @entries.get(id)?.work is :ready(grouping) { id.names(grouping.value) }
  }

pub fn Cache.new(max_bytes: Size) -> Cache { Cache { max_bytes } }

pub fn Cache.visit_tables(edit self, edit visitor: Visitor) {
  @entries.visit(edit visitor)
  @queues.visit_with_rows(edit visitor, KeyQueue.visit)
  @by_last_use.visit(edit visitor)
}

pub spec fn GroupingId.names(self, grouping: Grouping) -> Bool {
  grouping.table.identity() == @table.bytes and grouping.columns == @columns
}

pub fn Job.id(self) -> GroupingId {
  match self {
    :start(table) => GroupingId { table: table.id(), columns: [] }
    :split(base, column) => GroupingId { table: base.table.id(), columns: base.columns + [column] }
  }
}

// How many rows it goes through.
fn Job.rows(self) -> Size {
  match self {
    :start(table) => table.row_count
    :split(base, _) => base.repeats.size
  }
}

pub fn Job.lane(self) -> Size { lanes.of_rows(@rows()) }

// The most memory that its grouping's repeats can take.
pub fn Job.max_bytes(self) -> Int { bytes_per_repeat * @rows() }

pub fn Job.run(self) -> Grouping {
  claim @id().names(result)

  match self {
    :start(table) => groupings.of_no_columns(table)
    :split(base, column) => base.split_by(column)
  }
}

pub fn Cache.size(self) -> Size { @entries.size() }

pub fn Cache.work(self, id: GroupingId) -> Work? {
  claim if result is :ready(grouping) { id.names(grouping.value) }

  @entries.get(id)?.work
}

pub fn Cache.tickets(self, id: GroupingId) -> List<Ticket> { @entries.get(id)?.tickets else [] }

// Whether this ticket is out for this grouping.
pub spec fn Cache.is_held(self, id: GroupingId, ticket: Ticket) -> Bool {
  @entries.get(id) is some(entry) and entry.tickets.has(ticket)
}

// No two searches get the same ticket, so one can't hand back another's.
pub spec fn Cache.is_unused(self, ticket: Ticket) -> Bool {
  every id: GroupingId { not @is_held(id, ticket) }
}

// Whether the ticket is still out, and its work is just as far along as it was.
pub spec fn Cache.still_holds(self, before: Cache, id: GroupingId, ticket: Ticket) -> Bool {
  if before.is_held(id, ticket) {
    @is_held(id, ticket) and identical(@work(id), before.work(id))
  }
}

// ## What searches do

// Returns a ticket for a grouping that's been made or ordered, or none if it hasn't.
pub fn Cache.join(edit self, id: GroupingId) -> Ticket? {
  claim (result is not none) == (old self).entries.has(id)
  claim if result is some(ticket) { @is_held(id, ticket) and (old self).is_unused(ticket) }
  claim every any_id: GroupingId, ticket: Ticket { @still_holds(old self, any_id, ticket) }

  entry = try @entries.get(id)
  @last_ticket += 1
  @shared += 1
  @entries.put(id, Entry { ..entry, tickets: entry.tickets + [@last_ticket] })
  @last_ticket
}

// Returns a ticket for the job's grouping, and queues the job unless another search already has.
pub fn Cache.order(edit self, job: Job) -> Ticket {
  claim @is_held(job.id(), result) and (old self).is_unused(result)
  claim every any_id: GroupingId, ticket: Ticket { @still_holds(old self, any_id, ticket) }

  id = job.id()
  if @join(id) is some(ticket) { return ticket }
  @last_ticket += 1
  @entries.put(id, Entry { work: :queued(job), tickets: [@last_ticket] })
  @queues.get_or_insert(job.lane(), KeyQueue()).push_back(id)
  @last_ticket
}

// Hands a ticket back, because its search has the grouping or was canceled.
pub fn Cache.leave(edit self, id: GroupingId, ticket: Ticket) {
  claim every any_id: GroupingId, other: Ticket {
    if other != ticket { @still_holds(old self, any_id, other) }
  }

  entry = @entries.get(id) else return
  tickets = entry.tickets.filter(other => other != ticket)
  if tickets.is_empty() and entry.work is :queued(_) | :failed(_) { return @remove(id) }

  is_ready = entry.work is :ready(_)
  @entries.put(id, Entry { ..entry, tickets })
  if is_ready { @mark_used(id) }
}

// ## What workers do

pub fn Cache.take_job(edit self, lane: Size) -> Job? {
  claim every id: GroupingId, ticket: Ticket {
    @is_held(id, ticket) == (old self).is_held(id, ticket)
  }

  edit queue = try @queues.get_to_edit(lane)
  id = try queue.pop_front()
  entry = @entries.at(id)
  :queued(job) = copy entry.work else panic("the queue has only jobs that haven't started")
  @entries.put(id, Entry { ..entry, work: :running })
  job
}

// Records what a job made.
pub fn Cache.finish(edit self, made: Frozen<Grouping>) {
  claim every any_id: GroupingId, ticket: Ticket {
    if not any_id.names(made.value) { @still_holds(old self, any_id, ticket) }
  }

  claim every any_id: GroupingId, ticket: Ticket {
    if (old self).is_held(any_id, ticket) { @is_held(any_id, ticket) }
  }

  claim every any_id: GroupingId, ticket: Ticket {
    if any_id.names(made.value)
        and (old self).is_held(any_id, ticket)
        and (old self).work(any_id) is :running {
      @work(any_id) is :ready(_)
    }
  }

  id = GroupingId { table: made.table.id(), columns: made.columns }
  entry = @entries.get(id) else return
  if entry.work is not :running { return }
  @entries.put(id, Entry { ..entry, work: :ready(made) })
  @bytes += bytes_of(made.value)
  @computed += 1
  @mark_used(id)
}

// Records that a job was refused or stopped.
pub fn Cache.give_up(edit self, id: GroupingId, why: Refusal) {
  claim every any_id: GroupingId, ticket: Ticket {
    if any_id != id { @still_holds(old self, any_id, ticket) }
  }

  claim every ticket: Ticket {
    if (old self).is_held(id, ticket) { @is_held(id, ticket) }
  }

  entry = @entries.get(id) else return
  if entry.work is not :running { return }
  if entry.tickets.is_empty() {
    @remove(id)
  } else {
    @entries.put(id, Entry { ..entry, work: :failed(why) })
  }
}

// ## Making room

// About how much memory a grouping and its entry take.
fn bytes_of(grouping: Grouping) -> Int { 512 + bytes_per_repeat * grouping.repeats.size }

// Makes a ready entry the last to be evicted, and evicts the stalest until the rest fit.
fn Cache.mark_used(edit self, id: GroupingId) {
  claim every any_id: GroupingId, ticket: Ticket { @still_holds(old self, any_id, ticket) }

  @by_last_use.remove(id)
  @by_last_use.push_back(id)
  while @bytes > @max_bytes or @entries.size() > max_entries {
    invariant every any_id: GroupingId, ticket: Ticket { @still_holds(old self, any_id, ticket) }

    if not @evict_stalest() { return }
  }
}

// Returns false if there was nothing left to try.
pub fn Cache.evict_stalest(edit self) -> Bool {
  claim every id: GroupingId, ticket: Ticket { @still_holds(old self, id, ticket) }

  // An entry that's passed over comes back here when its ticket is handed in.
  stalest = @by_last_use.pop_front() else return false
  @remove_unless_held(stalest)
  true
}

// Discards a dropped table's groupings, which would otherwise keep its rows in memory.
pub fn Cache.forget(edit self, table: Str) {
  claim every id: GroupingId, ticket: Ticket { @still_holds(old self, id, ticket) }

  for id in @entries.keys_where((id, _) => id.table == table) {
    invariant every any_id: GroupingId, ticket: Ticket { @still_holds(old self, any_id, ticket) }

    @remove_unless_held(id)
  }
}

fn Cache.remove_unless_held(edit self, id: GroupingId) {
  if @entries.at(id).tickets.is_empty() { @remove(id) }
}

fn Cache.remove(edit self, id: GroupingId) {
  if @work(id) is :ready(grouping) { @bytes -= bytes_of(grouping.value) }
  if @work(id) is :queued(job) { @queues.at_to_edit(job.lane()).remove(id) }
  @entries.remove(id)
  @by_last_use.remove(id)
}
