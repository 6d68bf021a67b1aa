import sim

test "giving up is tried again until it isn't stopped" {
  sim.allow_panics(3)
  sim.set_max_delay(0ms)
  start = Clock.monotonic()
  run_or_give_up(
    () => panic("the work is stopped"),
    why => {
      expect why.code is :internal
      if Clock.monotonic() - start < 2s { panic("so is this") }
    },
  )

  expect Clock.monotonic() - start == 2s
}
