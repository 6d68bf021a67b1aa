import runtime
import tasks

with Shared = state.new(), Groupings = pool.new(1 << 20)

test "whenever memory runs short, an upload is either kept or refused as full" {
  add_while_memory_runs_short(() => upload("t", "id\n1\n"))
  expect shared_state.read(Shared, state => state.table("t").row_count) == 1
}

test "whenever memory runs short, a view is either kept or refused as full" {
  _ = upload("t", "id\n01\n")
  add_while_memory_runs_short(() => view("v", "t", `{"unpad":["id"]}`))
  expect shared_state.read(Shared, state => state.table("v").cells(0)) == ["1"]
}

// If `add` is refused, it has to be as full, and it has to work once there's room again.
fn add_while_memory_runs_short(add: fn() -> Reply fails Refusal | listener.EndReason) {
  (refused, _) = simulate(
    only: [],
    () => tasks.all(() => refusal_of(add), () => runtime.simulate_memory_shortage(true)),
  )

  runtime.simulate_memory_shortage(false)
  if refused is some(why) {
    expect why.code is :full
    expect refusal_of(add) is none
  }
}

fn refusal_of(add: fn() -> Reply fails Refusal | listener.EndReason) -> Refusal? {
  _ = add() catch Refusal(why) { return why }
  none
}
