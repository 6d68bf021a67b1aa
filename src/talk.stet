// Handles one connection. It answers quick requests in order, starts the others as calls, and
// passes on what those calls say.
import cores
import net
import shared_state
import server/listener
import server/slots
import ./calls { CallId, ClientId, Task }
import ./definitions
import ./handles
import ./pool { Groupings }
import ./refusal { Refusal, refusal, shutting_down }
import ./replies { Reply, Stats, TableInfo, TableList }
import ./requests { Command, Request }
import ./settling
import ./state { Shared, State }
import ./tables { Table }
import ./views { View }

pub const options: listener.Options = listener.Options {
  shutdown_timeout: 4s,
  read_timeout: 60s,
  files_per_connection: 0,
  memory_per_connection: 128 << 10,
}

// A table of short, distinct cells takes about this many times the memory of its CSV.
const memory_per_uploaded_byte = 24

// However the connection ends, even in a panic, its calls are canceled.
unique type Client { id: ClientId } cleanup disconnect(id)

fn disconnect(client: ClientId) {
  shared_state.change(Shared, (state, tx) => state.calls.disconnect(edit tx, client))
}

pub fn handle_connection(edit connection: listener.Connection) {
  client = Client { id: shared_state.change(Shared, (state, _) => state.calls.connect()) }
  loop {
    send_output(edit connection, client.id)
    line = connection.read_line_or(
      requests.max_line_size,
      calls.news_of(client.id),
      () => has_output(client.id),
    ) else continue

    // A bad line closes the connection, since what follows it may be an upload's rows.
    Request { tag, command } = requests.parse(line) catch e {
      return connection.send(replies.line(none, replies.error(e)))
    }

    id = CallId { client: client.id, tag }
    if reason_to_close(id, command) is some(why) {
      return connection.send(replies.line(none, replies.error(why)))
    }

    connection.idle_timeout = forever  // A search may be long. TCP keepalive drops a dead client.
    reply = answer(edit connection, id, command) catch Refusal(e) { replies.error(e) }
    if reply is some(last) { post(client.id, replies.line(tag, last)) }
    if command is :quit { return send_output(edit connection, client.id) }
  }
}

fn reason_to_close(id: CallId, command: Command) -> Refusal? {
  if command is :upload(_, size) and size > tables.max_upload_size {
    refusal(:too_large, "an upload may have {tables.max_upload_size} bytes")
  } else if command is not :cancel
      and shared_state.read(Shared, state => state.calls.is_running(id)) {
    refusal(:bad_request, "a running call has the tag {id.tag}")
  } else {
    none
  }
}

fn has_output(client: ClientId) -> Bool {
  shared_state.read(Shared, state => state.calls.has_output(client))
}

fn post(client: ClientId, line: Str) {
  shared_state.change(Shared, (state, tx) => state.calls.post(edit tx, client, line))
}

fn send_output(edit connection: listener.Connection, client: ClientId) {
  if has_output(client) {
    connection.send(
      shared_state.change(Shared, (state, tx) => state.calls.take_output(edit tx, client))
    )
  }

  connection.mark_idle()  // A shutdown doesn't wait for searches, which could take hours.
}

// Returns none if a running call will reply.
fn answer(edit connection: listener.Connection, id: CallId, command: Command) -> Reply? {
  match command {
    :upload(name, size) => upload(name, connection.read_exact(size))
    :view(name, table, definition) => view(name, table, definition)
    :tables => {
      all = shared_state.read(Shared, state => state.all_tables())
      :tables(TableList { tables: all.map(table => replies.listing(table.value)) })
    }
    :drop(name) => {
      table = shared_state.change(Shared, (state, _) => state.drop_table(name))
      shared_state.change(Groupings, (cache, _) => cache.forget(table.id()))
      :dropped
    }
    :stats => :stats(stats())
    :keys(query) => start(id, state => :keys(query.resolve(state.table(query.table))))
    :dependencies(query) =>
      start(id, state => :dependencies(query.resolve(state.table(query.table))))
    :links(from, to, bounds) =>
      start(id, state => :links(state.table(from), state.table(to), bounds))
    :exceptions(handle, offset, limit) => {
      start(id, state => :page(handles.parse(handle, name => state.table(name)), offset, limit))
    }
    :cancel => {
      shared_state.change(Shared, (state, tx) => state.calls.cancel(edit tx, id))
      none
    }
    :quit => {
      wait_for_calls(edit connection, id.client, id.tag)
      :bye
    }
    :refused(why) => fail why
  }
}

fn start(id: CallId, task_for: pure fn(State) -> Task fails Refusal) -> Reply? {
  shared_state.change(Shared, (state, tx) => {
    task = task_for(state)
    state.calls.start(edit tx, id, task)
  })

  none
}

// It goes on even if the client closes its sending side, as a script's does. Only a write
// can tell that from a client that's gone, so it doesn't stay silent for long.
fn wait_for_calls(edit connection: listener.Connection, client: ClientId, tag: Str) {
  while shared_state.read(Shared, state => state.calls.count_for(client)) > 0 {
    if listener.is_draining() { fail listener.EndReason.draining }
    send_output(edit connection, client)
    connection.flush()
    if connection.wait_for(calls.news_of(client), 1s, () => has_output(client)) is :timed_out {
      post(client, replies.line(tag, :waiting))
    }
  }
}

fn stats() -> Stats {
  running_calls = shared_state.read(Shared, state => state.calls.count())
  shared_state.read(Groupings, cache => Stats {
    running_calls,
    groupings: cache.size(),
    cached_bytes: cache.bytes,
    computed: cache.computed,
    shared: cache.shared,
  })
}

fn upload(name: Str, csv: [u8]) -> Reply {
  one_at_a_time(() => {
    :uploaded(add_table(memory_per_uploaded_byte * csv.size, () => tables.parse(name, csv)))
  })
}

fn view(name: Str, of: Str, definition: [u8]) -> Reply {
  one_at_a_time(() => {
    table = shared_state.read(Shared, state => state.upload_for_view(name, of))
    (plan, max_bytes) = cores.compute(() => {
      made = View(table, definitions.parse(definition, table.columns.map(it => it.name)))
      bytes = made.max_bytes()
      (made, bytes)
    }) else fail shutting_down()

    :view(add_table(max_bytes, () => tables.of_view(name, plan)))
  })
}

// Tables and views are made one at a time, so that two can't both count on the same spare memory.
fn one_at_a_time(work: concurrent fn() -> Reply fails Refusal) -> Reply {
  slots.run_when_free("upload", () => 1, forever, () => settling.isolated(work))
    else fail listener.EndReason.draining
}

fn add_table(max_bytes: Int, make: pure fn() -> Table fails Refusal) -> TableInfo {
  pool.make_room(max_bytes)
  table = cores.compute(() => Frozen.of(make())) else fail shutting_down()
  pool.make_room(0)  // That was an estimate, and other work has gone on meanwhile.
  info = replies.table_info(table.value)
  shared_state.change(Shared, (state, _) => state.add_table(table))
  info
}

// The listener calls this whenever a connection ends, unless handle_connection returned normally.
pub fn send_goodbye(socket: net.Conn, reason: listener.EndReason) {
  why = match reason {
    :full => refusal(:full, "the server has no room for this connection")
    :draining => shutting_down()
    :too_long => refusal(:bad_request, "a request may have {requests.max_line_size} bytes")
    :idle | :stopped(_) | :closed | :aborted => return
  }

  _ = Net.write(socket, replies.line(none, replies.error(why)))
}
