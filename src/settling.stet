// Runs work that others are waiting for. However it's stopped, they hear of it.
import tasks
import server/config
import ./refusal { Refusal, refusal, short_of_memory }

// The last step of `work` has to record its result, since that too can be stopped when memory is
// short. If it doesn't get that far, `give_up` is called, again and again until it has run.
pub fn run_or_give_up(work: concurrent fn() fails Refusal, give_up: concurrent fn(Refusal)) {
  why = failure_of(work) else return
  while failure_of(() => give_up(why)) is not none {
    if tasks.sleep(1s) is not :woke { return }
  }
}

fn failure_of(work: concurrent fn() fails Refusal) -> Refusal? {
  isolated(work) catch why { return why }
  none
}

// Fails with what to tell the client, if `work` is stopped.
pub fn isolated<R: Copy + Owned>(work: concurrent fn() -> R fails Refusal) -> R {
  tasks.isolated(work) catch tasks.StopReport(stop) {
    Log.line("work was stopped: {stop}")

    // A change to the shared state that there's no room for is stopped as a panic.
    fail if stop.reason is :memory or not config.has_memory_for_growth() {
      short_of_memory()
    } else {
      refusal(:internal, "the call was stopped")
    }
  }
}
