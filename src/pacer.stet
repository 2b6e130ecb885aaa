// Keeps the line up with real time while it's running.
import shared_state
import tasks
import ./line/wiring { tick_ms }
import ./state { Shared, clock_started }

// Runs until it's canceled.
pub fn keep_time() {
  while clock_started.wait_until(forever, is_running) {
    if tasks.sleep(Duration.from_ms(tick_ms)) is not :woke { return }
    tasks.isolated(catch_up) catch why {
      Log.line("the line was paused, since a tick failed: {why}")
      shared_state.change(Shared, (state, _) => state.pause())
    }
  }
}

fn is_running() -> Bool { shared_state.read(Shared, state => state.is_running()) }

fn catch_up() {
  shared_state.change(Shared, (state, tx) => state.catch_up(edit tx, Clock.monotonic()))
}
