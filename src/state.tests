// Like `new`, but for a conveyor that the test has made.
pub fn around(conveyor: Conveyor) -> SharedState<State> {
  shared_state.new(State { conveyor, log: EventLog(max_kept_events) }, State.visit_tables)
}
