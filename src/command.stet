// Reads a caller's line as a command.
import ./control/divert { Overflow }
import ./control/ledger { Ticket }
import ./line/layout { Layout, ZoneId }
import ./line/wiring { CartonLength, tick_ms }
import ./plant { Label }

pub const max_step_ms = 60_000  // Other callers wait while a step runs.
const max_wait_ms = 60_000

pub type Query = layout | zones | cartons | counts | truth

pub type Action =
  | add(entry: ZoneId, Ticket)
  | assign(carton: Int, exit: ZoneId)
  | set_held(ZoneId, Bool)
  | set_disabled(ZoneId, Bool)
  | set_overflow(ZoneId, Overflow?)
  | retry(ZoneId)
  | slip(Label, distance: Size)
  | vanish(Label)
  | drop(ZoneId, CartonLength)
  | step(ticks: Size)
  | run
  | pause

pub type Command = query(Query) | act(Action) | watch(from: Int?)

// A caller is told the case's name.
pub type Mistake = unknown_command | bad_arguments | no_such_zone | bad_length | bad_time

const verbs: [Str] = [
  "add", "assign", "hold", "resume", "retry", "slip", "vanish", "drop", "step", "run", "pause",
  "watch", "overflow", "disable", "enable",
]

pub fn parse(line: Layout, request: [u8]) -> Command fails Mistake {
  words = (request.utf8() else fail Mistake.unknown_command).words().list()
  verb = words.first() else fail Mistake.unknown_command
  if Query.from_name(verb) is some(query) {
    if words.size > 1 { fail Mistake.bad_arguments }
    return :query(query)
  }

  match words {
    ["add", entry, length] => :act(:add(zone(line, entry), ticket(length, none)))
    ["add", entry, length, exit] => :act(:add(zone(line, entry), ticket(length, zone(line, exit))))
    ["assign", carton, exit] => :act(:assign(carton_number(carton), zone(line, exit)))
    ["hold", name] => :act(:set_held(zone(line, name), true))
    ["resume", name] => :act(:set_held(zone(line, name), false))
    ["disable", name] => :act(:set_disabled(zone(line, name), true))
    ["enable", name] => :act(:set_disabled(zone(line, name), false))
    ["overflow", name, "off"] => :act(:set_overflow(zone(line, name), none))
    ["overflow", name, exit, ms] => :act(:set_overflow(zone(line, name), overflow(line, exit, ms)))
    ["retry", name] => :act(:retry(zone(line, name)))
    ["slip", carton, length] => :act(:slip(label(carton), distance(length)))
    ["vanish", carton] => :act(:vanish(label(carton)))
    ["drop", name, length] => :act(:drop(zone(line, name), carton_length(length)))
    ["step", ms] => :act(:step(ticks(ms, 0, max_step_ms)))
    ["run"] => :act(:run)
    ["pause"] => :act(:pause)
    ["watch"] => :watch(none)
    ["watch", from] => :watch(from.parse_digits(10) else fail Mistake.bad_arguments)
    else => fail if verbs.has(verb) { Mistake.bad_arguments } else { Mistake.unknown_command }
  }
}

fn zone(line: Layout, name: Str) -> ZoneId { line.find(name) else fail Mistake.no_such_zone }

fn ticket(length: Str, exit: ZoneId?) -> Ticket { Ticket { length: carton_length(length), exit } }

fn overflow(line: Layout, exit: Str, ms: Str) -> Overflow {
  Overflow { exit: zone(line, exit), wait: ticks(ms, tick_ms, max_wait_ms) }
}

fn carton_length(word: Str) -> CartonLength {
  CartonLength.of(distance(word)) else fail Mistake.bad_length
}

fn distance(word: Str) -> Size {
  centimeters = word.parse_digits(10) else fail Mistake.bad_length
  Size.of(centimeters) else fail Mistake.bad_length
}

// Reads a name such as "c7".
fn carton_number(word: Str) -> Int {
  word.strip_prefix("c")?.parse_digits(10) else fail Mistake.bad_arguments
}

// Reads a name such as "c7", or "d7" for a carton that was dropped.
fn label(word: Str) -> Label {
  digits = word.strip_prefix("d") else return :admitted(carton_number(word))
  :dropped(digits.parse_digits(10) else fail Mistake.bad_arguments)
}

fn ticks(word: Str, min_ms: Int, max_ms: Int) -> Size {
  ms = word.parse_digits(10) else fail Mistake.bad_time
  if ms < min_ms or ms > max_ms or ms % tick_ms != 0 { fail Mistake.bad_time }
  ms / tick_ms
}
