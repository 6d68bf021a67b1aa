import json
import runtime
import sim
import ./pool { Groupings }
import ./rules { Bounds, Columns, Query }
import ./tables

with Shared = state.new(), Groupings = pool.new(1 << 20)

fn tasks_of_every_kind() -> List<Task> {
  table = Frozen.of(tables.parse("t", "a,b\n1,1\n1,2\n2,1\n"))
  [
    :keys(Query { table }),
    :dependencies(Query { table }),
    :keys(Query { table, including: 1 }),
    :links(table, table, Bounds {}),
    :links(table, table, Bounds { max_exceptions: 2 }),  // beside the empty key
    :page(:key(Columns { table, columns: [0, 1] }), 0, 1),
  ]
}

// Starts a call, runs `meanwhile`, and returns the lines that the call sends within a minute.
fn lines_of_call(task: Task, meanwhile: fn()) -> List<Text> {
  client = shared_state.change(Shared, (state, _) => state.calls.connect())
  id = CallId { client, tag: "c" }
  shared_state.change(Shared, (state, tx) => state.calls.start(edit tx, id, task))
  meanwhile()
  _ = tasks.sleep(1m)
  output = shared_state.change(Shared, (state, tx) => state.calls.take_output(edit tx, client))
  output.lines().map(line => line)
}

fn error_of(line: Str) -> Text? { json.parse(line).at("code").opt_text() }

test "whenever memory runs short, a call ends, and it's whole once there's room" {
  task = tasks_of_every_kind()[each(0..6)]
  turns = each(0..100)
  sim.allow_panics(10)
  tasks.cancel_when(
    () => {
      lines = lines_of_call(task, () => {
        for _ in 0..turns { _ = tasks.yield_now() }
        runtime.simulate_memory_shortage(true)
      })

      expect shared_state.read(Shared, state => state.calls.count()) == 0
      runtime.simulate_memory_shortage(false)
      whole = lines_of_call(task, () => {})
      expect whole.all(line => error_of(line) is none)
      expect lines == whole or (lines.last() is some(last) and error_of(last) == "full")

      // The shortage has been tried at every turn of the call.
      if turns == 99 { expect lines == whole }
    },
    () => { _ = tasks.all(pool.run_workers, run_calls) },
  )
}
