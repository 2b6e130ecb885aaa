import sim
import system { FakeLog }
import ./conveyor

test "a tick that fails is undone and pauses the line, which can then be run again"
    with Shared = state.around(conveyor.miswired()), Log = FakeLog.new() {
  sim.allow_panics(2)
  tasks.cancel_when(
    () => for failures in 1..=2 {
      _ = shared_state.change(Shared, (state, tx) => state.act(edit tx, :run, Clock.monotonic()))
      expect is_running()
      expect tasks.sleep(1s) is :woke

      expect not is_running()
      expect shared_state.read(Shared, state => state.conveyor.controller.now) == 0
      expect Log.lines.count(line => line.contains("the line was paused")) == failures
    },
    keep_time,
  )
}
