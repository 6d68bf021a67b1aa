// hidden-rules --port N [--cache-mb N]
//
// A server that finds the keys, dependencies and links in uploaded tables. README.md has the
// protocol.

import cli
import net
import tasks
import server/listener
import ./pool { Groupings }
import ./runner
import ./state { Shared }
import ./talk

type Megabytes = Int where 0 <= it <= 1 << 20

data Options is cli.Cli {
  port: net.Port,             // where to listen, on this machine
  cache_mb: Megabytes = 512,  // how much memory to keep groupings in, for later calls
}

// The exit code is 2 for a bad option, and 1 for any other failure.
fn main() {
  options = cli.read<Options>("hidden-rules")
  with Shared = state.new(), Groupings = pool.new(options.cache_mb << 20) {
    has_listened = listener.serve(
      "127.0.0.1",
      options.port,
      talk.options,
      port => Console.line("listening on 127.0.0.1:{port}"),
      connection => talk.handle_connection(edit connection),
      talk.send_goodbye,
      background: () => { _ = tasks.all(pool.run_workers, runner.run_calls) },
    )
    if not has_listened { tasks.quit(1) }
  }
}
