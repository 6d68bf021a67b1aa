// Handles one connection: it reads each request, and sends the replies.
import cores
import net
import shared_state
import server/config
import server/listener
import ./refusal { Refusal, refusal }
import ./replies { Reply, TableList }
import ./requests { Request }
import ./state { Shared }
import ./tables

pub const options: listener.Options = listener.Options {
  shutdown_timeout: 4s,
  files_per_connection: 0,
}

// A table of short, distinct cells takes up to this many times the memory of its CSV.
const memory_per_uploaded_byte = 16

pub fn handle_connection(edit connection: listener.Connection) {
  loop {
    connection.mark_idle()
    line = connection.read_line(requests.max_line_size)

    // A bad line closes the connection, since what follows it may be an upload's rows.
    request = requests.parse(line) catch e {
      return connection.send(replies.line(none, replies.error(e)))
    }

    if request.command is :upload(_, size) and size > tables.max_upload_size {
      too_large = refusal(:too_large, "an upload may have {tables.max_upload_size} bytes")
      return connection.send(replies.line(request.tag, replies.error(too_large)))
    }

    reply = answer(edit connection, request) catch Refusal(e) { replies.error(e) }
    connection.send(replies.line(request.tag, reply))
  }
}

fn answer(edit connection: listener.Connection, request: Request) -> Reply {
  match request.command {
    :upload(name, size) => upload(name, connection.read_exact(size))
    :tables => {
      all = shared_state.read(Shared, state => state.all_tables())
      :tables(TableList { tables: all.map(table => replies.table_info(table.value)) })
    }
  }
}

fn upload(name: Str, csv: [u8]) -> Reply {
  if not config.has_memory_for_growth(memory_per_uploaded_byte * csv.size) {
    fail refusal(:full, "the server has no memory for this table")
  }

  table =
    cores.compute(() => Frozen.of(tables.parse(name, csv))) else fail listener.EndReason.draining
  shared_state.change(Shared, (state, _) => state.add_table(table))
  :uploaded(replies.table_info(table.value))
}

// The listener calls this whenever a connection ends, unless handle_connection returned normally.
pub fn send_goodbye(socket: net.Conn, reason: listener.EndReason) {
  why = match reason {
    :full => refusal(:full, "the server has no room for this connection")
    :draining => refusal(:shutting_down, "the server is shutting down")
    :too_long => refusal(:bad_request, "a request may have {requests.max_line_size} bytes")
    :idle | :stopped(_) | :closed | :aborted => return
  }

  _ = Net.write(socket, replies.line(none, replies.error(why)))
}
