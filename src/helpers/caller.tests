// Calls a server that a test has started, as main.tests does in `with_server` and `with_demo_line`.
import server/scenarios { write_bytes }
import ./events { only, unnumbered }

// Sends text on the named connection, which stays open, and returns what arrives within a second.
pub fn send(connection: Str, text: Str) -> Text {
  write_bytes(connection, text, 1s).bytes().utf8_lossy()
}

pub fn receive(connection: Str) -> Text { send(connection, "") }

// This and the helpers below it use the connection "a".
pub fn rows_of(query: Str) -> List<Text> { send("a", "{query}\n").lines().map(row => copy row) }

// Sends commands as a watcher, and returns their events, each without its number.
pub fn events_of(commands: [Str]) -> List<Text> {
  send("a", "watch\n{commands.join("\n")}\n")
    .lines()
    .filter(line => line.starts_with("event "))
    .map(unnumbered)
}

// Like `events_of`, but keeps only the deliveries and the events that overflows cause.
pub fn routing_events_of(commands: [Str]) -> List<Text> {
  only(["delivered", "needs_exit", "lane_full", "lane_free", "rerouted"], events_of(commands))
}
