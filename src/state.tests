import ./definitions
import ./refusal { Refusal }
import ./views { View }

test "a view isn't added if its table was dropped or replaced while it was being made" {
  var state = State {}
  state.add_table(Frozen.of(tables.parse("t", "a\n1\n")))
  view = View(state.upload_for_view("v", "t"), definitions.parse(`{}`, ["a"]))
  _ = state.drop_table("t")
  if each(false, true) { state.add_table(Frozen.of(tables.parse("t", "a\n2\n"))) }
  expect state.add_table(Frozen.of(tables.of_view("v", view))) fails Refusal {
    code: :unknown_table,
    ..,
  }
}
