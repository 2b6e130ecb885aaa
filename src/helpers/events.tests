// Picks out the events that a test is about. An event here is its time and its text, as in
// "1200 reached c1 a", and a kind is the words after the time, such as "reached" or "truth left".

pub fn only(kinds: [Str], events: [Text]) -> List<Text> {
  events.filter(event => is_any_of(kinds, event))
}

pub fn without(kinds: [Str], events: [Text]) -> List<Text> {
  events.filter(event => not is_any_of(kinds, event))
}

fn is_any_of(kinds: [Str], event: Str) -> Bool { kinds.any(kind => event.contains(" {kind} ")) }

// Turns a line that a watcher was sent into such an event.
pub fn unnumbered(line: Str) -> Text { line.words().list()[2..].join(" ") }
