// These tests serve a line whose log keeps few events, so that watchers soon fall behind.
import server/scenarios { write_bytes }
import ./conveyor { Conveyor }
import ./helpers/caller { receive, send }
import ./line/layout

const zone_count = 100

// Long names make a step's events more than a connection can take while its caller isn't reading.
fn name(id: Int) -> Text { "z{id.zero_pad(31)}" }

fn serve_chain() -> u8 {
  rows = List.filled_by(zone_count - 1, id => "{name(id)} 20 {name(id + 1)}\n").join("")
  line = Frozen.of(layout.parse("{rows}{name(zone_count - 1)} 20")) catch _ { return 1 }
  with Shared = state.around(Conveyor(line), kept_events: 100) {
    _ = listener.serve(
      "127.0.0.1",
      8090,
      options,
      _ => {},
      connection => handle_connection(edit connection, line),
      send_goodbye,
    )
  }

  0
}

// Like `send`, but reads no more than a connection holds, which leaves the server waiting.
fn send_and_stall(connection: Str, text: Str) -> Text {
  write_bytes(connection, text, 0s).bytes().utf8_lossy()
}

test "a watcher keeps its own step's events, though the log drops them as they're sent"
    with scenarios {
  scenarios.run(serve_chain, () => {
    for id in 0..zone_count by 2 { _ = send("operator", "drop {name(id)} 10\n") }
    expect send("watcher", "watch\n") == "ok\n"
    beginning = send_and_stall("watcher", "step 60000\n")
    expect send("operator", "drop {name(0)} 10\n") == "ok d51\n"

    output = "{beginning}{receive("watcher")}"
    lines = output.lines()
    expect lines.size > 2000
      and lines.last_items(2)
        == ["ok 60000", "event {zone_count / 2 + lines.size - 1} 60000 stray s51 {name(0)}"]
  })
}

type Seconds = Int where 0 <= it <= 60

test "a step that has run gets its events and its reply, whatever other callers do meanwhile" (
  steps: [Seconds; 3],
  is_at_once: Bool,
) with scenarios {
  set_time_limit(120s)
  scenarios.run(serve_chain, () => {
    for id in 0..zone_count by 2 { _ = send("operator", "drop {name(id)} 10\n") }
    for id in 0..steps.size { expect send("watcher-{id}", "watch\n") == "ok\n" }

    at_once = if is_at_once { steps.size } else { 1 }
    beginnings = tasks.map_index(steps.size, max_tasks: at_once, id => {
      send_and_stall("watcher-{id}", "step {steps[id] * 1000}\n")
    })

    _ = send("operator", "drop {name(0)} 10\n")

    var played_ms = 0
    for id, beginning in beginnings {
      lines = "{beginning}{receive("watcher-{id}")}".lines().map(line => copy line)
      for at, event in lines.filter(line => line.starts_with("event ")) {
        expect event.starts_with("event {zone_count / 2 + 1 + at} ")
      }

      if lines.any(line => line.starts_with("ok ")) {
        played_ms += steps[id] * 1000
      } else {
        expect lines.last() == "error fell_behind"
      }
    }

    expect send("operator", "step 0\n") == "ok {played_ms}\n"
  })
}
