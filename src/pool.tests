import runtime
import sim

fn sample() -> Frozen<Table> { Frozen.of(tables.parse("t", "a,b\n1,x\n1,y\n1,y\n")) }

fn computed() -> Int { shared_state.read(Groupings, cache => cache.computed) }

fn repeats_by_both() -> Int? {
  grouping(sample(), [0, 1]).repeats.size catch _ { none }
}

test "searches that ask at once share each grouping" with Groupings = new(1 << 20) {
  counts = simulate(only: [], () => {
    tasks.cancel_when(() => tasks.map_index(3, _ => repeats_by_both()), run_workers)
  })

  expect counts == [1, 1, 1]
  expect computed() == 3  // by no columns, by a, and by a and b
}

test "the search that ordered a grouping is canceled, and another still gets it"
    with Groupings = new(0) {
  sim.set_max_delay(0ms)
  (first, second) = tasks.cancel_when(
    () => tasks.all(
      () => tasks.limit_waits(2s, repeats_by_both),
      () => {
        _ = tasks.sleep(1s)
        repeats_by_both()
      },
    ),
    () => if tasks.sleep(3s) is :woke { run_workers() },
  )
  expect first is none and second == 1
  expect computed() == 3
  expect shared_state.read(Groupings, cache => cache.size()) == 0
}

test "a job that panics fails its search, and the workers go on" with Groupings = new(1 << 20) {
  sim.allow_panics(1)
  tasks.cancel_when(() => {
    expect grouping(sample(), [9]) fails Refusal { code: :internal, .. }
    expect repeats_by_both() == 1
  }, run_workers)
}

test "a job that there's no memory for fails its search, and is run for the next"
    with Groupings = new(1 << 20) {
  sim.set_max_delay(0ms)
  tasks.cancel_when(
    () => {
      expect tasks.within(1m, repeats_by_both) is :whole(none)
      runtime.simulate_memory_shortage(false)
      expect repeats_by_both() == 1
    },
    () => {
      _ = tasks.sleep(1s)  // By now, the first job is queued.
      runtime.simulate_memory_shortage(true)
      run_workers()
    },
  )
}
