import ./line/layout

// Like `new`, but for a conveyor that the test has made.
pub fn around(conveyor: Conveyor, kept_events: Size = max_kept_events) -> SharedState<State> {
  shared_state.new(State { conveyor, log: EventLog(kept_events) }, State.visit_tables)
}

test "running a line that is already running loses no time" {
  var state = State { conveyor: Conveyor(Frozen.of(layout.parse("only 60"))), log: EventLog(10) }
  var tx = Tx.for_test()
  start = Clock.monotonic()
  _ = state.act(edit tx, :run, start)
  _ = state.act(edit tx, :run, start + 15ms)
  state.catch_up(edit tx, start + 20ms)
  expect state.conveyor.controller.now == 1
}
