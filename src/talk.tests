import runtime
import tasks

with Shared = state.new(), Groupings = pool.new(1 << 20)

test "whenever memory runs short, an upload is either kept or refused as full" {
  (refused, _) = simulate(
    only: [],
    () => tasks.all(refusal_of_upload, () => runtime.simulate_memory_shortage(true)),
  )

  runtime.simulate_memory_shortage(false)
  if refused is some(why) {
    expect why.code is :full
    expect refusal_of_upload() is none
  }

  expect shared_state.read(Shared, state => state.table("t").row_count) == 1
}

fn refusal_of_upload() -> Refusal? {
  _ = upload("t", "id\n1\n") catch Refusal(why) { return why }
  none
}

test "whenever memory runs short, a view is either kept or refused as full" {
  _ = upload("t", "id\n01\n")
  (refused, _) = simulate(
    only: [],
    () => tasks.all(refusal_of_view, () => runtime.simulate_memory_shortage(true)),
  )

  runtime.simulate_memory_shortage(false)
  if refused is some(why) {
    expect why.code is :full
    expect refusal_of_view() is none
  }

  expect shared_state.read(Shared, state => state.table("v").cells(0)) == ["1"]
}

fn refusal_of_view() -> Refusal? {
  _ = view("v", "t", `{"unpad":["id"]}`) catch Refusal(why) { return why }
  none
}
