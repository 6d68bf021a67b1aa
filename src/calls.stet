// The calls that are running, and the lines that each client has yet to be sent. Only a client's
// own task writes to its socket, so a slow client holds up nothing but its own calls.
import shared_state { Queue, Tx, Visitor }
import tasks
import ./pages { Limit }
import ./refusal { refusal }
import ./rules { Bounds, Query, Rule }
import ./tables { Table }

pub const max_calls = 64
const max_calls_per_client = 16
const max_outbox_size = 64 << 10  // Beyond this, a client's searches pause until it catches up.

pub const call_queued = tasks.Notify.new()
const client_changed = tasks.Notify.new()

pub type ClientId = Int
pub data CallId { client: ClientId, tag: Text }

pub type Task =
  | keys(Query)
  | dependencies(Query)
  | links(from: Frozen<Table>, to: Frozen<Table>, bounds: Bounds)
  | page(Rule, Size, Limit)

fn Task.reads(self, name: Str) -> Bool {
  match self {
    :keys(query) | :dependencies(query) => query.table.name == name
    :links(from, to, _) => from.name == name or to.name == name
    :page(:link(from, to), _, _) => from.table.name == name or to.table.name == name
    :page(rule, _, _) => rule.table().name == name
  }
}

data Call { task: Task, is_canceled: Bool = false }

pub type Calls {
  calls: shared_state.Table<CallId, Call> = shared_state.Table(),
  queue: Queue<CallId> = Queue(),
  outboxes: shared_state.Table<ClientId, Text> = shared_state.Table(),
  last_client: ClientId = 0,
}

pub fn Calls.new() -> Calls { Calls {} }

pub fn Calls.visit_tables(edit self, edit visitor: Visitor) {
  @calls.visit(edit visitor)
  @queue.visit(edit visitor)
  @outboxes.visit(edit visitor)
}

// This is woken when the client's outbox changes, or one of its calls is canceled.
pub fn news_of(client: ClientId) -> tasks.Notify { client_changed.derive(client) }

// ## What a connection does

pub fn Calls.connect(edit self) -> ClientId {
  @last_client += 1
  @outboxes.put(@last_client, "")
  @last_client
}

pub fn Calls.disconnect(edit self, edit tx: Tx, client: ClientId) {
  @outboxes.remove(client)
  for id in @calls.keys_where((id, _) => id.client == client) { @cancel(edit tx, id) }
}

pub fn Calls.is_running(self, id: CallId) -> Bool { @calls.has(id) }

pub fn Calls.is_reading(self, table: Str) -> Bool {
  @calls.any((_, call) => call.task.reads(table))
}

pub fn Calls.count(self) -> Size { @calls.size() }

pub fn Calls.count_for(self, client: ClientId) -> Int {
  @calls.count((id, _) => id.client == client)
}

pub fn Calls.start(edit self, edit tx: Tx, id: CallId, take task: Task) {
  require not @is_running(id)

  if @count_for(id.client) >= max_calls_per_client {
    fail refusal(:busy, "a connection may run {max_calls_per_client} calls at once")
  }

  if @calls.size() >= max_calls {
    fail refusal(:busy, "the server is running {max_calls} calls")
  }

  @calls.put(id, Call { task })
  @queue.push_back(id)
  tx.wake_all(call_queued)
}

// The call may have just ended, so it's no error if there's none.
pub fn Calls.cancel(edit self, edit tx: Tx, id: CallId) {
  claim every other: CallId {
    other == id or @is_canceled(other) == (old self).is_canceled(other)
  }

  claim @is_canceled(id) == (old self).is_running(id)

  call = @calls.get(id) else return
  @calls.put(id, Call { ..call, is_canceled: true })
  tx.wake_all(news_of(id.client))
}

pub fn Calls.has_output(self, client: ClientId) -> Bool { @outboxes.at(client) != "" }

pub fn Calls.take_output(edit self, edit tx: Tx, client: ClientId) -> Text {
  tx.wake_all(news_of(client))
  replace(edit @outboxes.at_to_edit(client), "")
}

// ## What a call does

pub fn Calls.take_queued(edit self) -> (CallId, Task)? {
  id = try @queue.pop_front()
  (id, @calls.at(id).task)
}

pub fn Calls.is_canceled(self, id: CallId) -> Bool {
  @calls.get(id) is some(call) and call.is_canceled
}

pub fn Calls.has_room(self, client: ClientId) -> Bool {
  @outboxes.get(client) is some(outbox) and outbox.size < max_outbox_size
}

pub fn Calls.post(edit self, edit tx: Tx, client: ClientId, line: Str) {
  edit outbox = @outboxes.get_to_edit(client) else return
  outbox.add(line)
  tx.wake_all(news_of(client))
}

// The tag is free by the time that the client reads the call's last line.
pub fn Calls.end(edit self, edit tx: Tx, id: CallId, last_line: Str) {
  @calls.remove(id)
  @post(edit tx, id.client, last_line)
}
