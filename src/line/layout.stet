// The shape of the line: its zones, and which feed which.
pub module

const max_zones = 1000
const max_name_size = 32

// A zone's position in its layout. Zones are in order of flow, so each feeds only later ones.
pub type ZoneId = Size

pub type ZoneLength = Int where 20 <= it <= 1000  // in centimeters

// A stretch of rollers with its own motor, and a beam across its downstream end.
pub data Zone {
  name: Text,
  length: ZoneLength,
  next: List<ZoneId>,  // The first is straight on. An exit has none, and a divert has several.
}

pub type Layout {
  pub readonly zones: List<Zone>,
  pub readonly entries: List<ZoneId>,  // The zones that nothing feeds.
  exits_from: List<Set<ZoneId>>,  // For each zone, the exits that a carton there can still get to.
}
  claim flows_forward(@zones)
  claim @exits_from.size == @zones.size
  claim every id in 0..@zones.size { has_right_exits(@zones, @exits_from, id) }

pub spec fn flows_forward(zones: [Zone]) -> Bool {
  every id, zone in zones {
    every fed in zone.next { id < fed < zones.size }
  }
}

// An exit leads only to itself, and any other zone leads wherever those that it feeds do.
spec fn has_right_exits(zones: [Zone], exits_from: [Set<ZoneId>], id: Int) -> Bool {
  next = zones[id].next
  every exit: ZoneId {
    exits_from[id].has(exit)
      == if next.is_empty() {
        exit == id
      } else {
        any fed in next { exits_from[fed].has(exit) }
      }
  }
}

fn Layout.new(zones: List<Zone>) -> Layout {
  proved require flows_forward(zones)

  var exits_from = List.filled(zones.size, Set<ZoneId>())
  for id, zone in reverse zones {
    invariant every done in id..zones.size { has_right_exits(zones, exits_from, done) }

    var exits = Set<ZoneId>()
    if zone.next.is_empty() { exits.add(id) }
    for at, fed in zone.next {
      invariant every exit: ZoneId {
        exits.has(exit)
          == if zone.next.is_empty() {
            exit == id
          } else {
            any done in zone.next[..at] { exits_from[done].has(exit) }
          }
      }

      exits.add_all(exits_from[fed])
    }

    exits_from[id] = exits
  }

  var entries = List<ZoneId>()
  for id in 0..zones.size {
    if not zones.any(zone => zone.next.has(id)) { entries.push(id) }
  }

  Layout { zones, entries, exits_from }
}

pub fn Layout.find(self, name: Str) -> ZoneId? { @zones.find_where(zone => zone.name == name) }

pub fn Layout.name(self, id: ZoneId) -> Str { @zones[id].name }

pub fn Layout.names(self, ids: [ZoneId]) -> Text { ids.map(id => @name(id)).join(",") }

pub fn Layout.is_entry(self, id: ZoneId) -> Bool { @entries.has(id) }

pub fn Layout.is_exit(self, id: ZoneId) -> Bool { @zones[id].next.is_empty() }

pub fn Layout.is_divert(self, id: ZoneId) -> Bool { @zones[id].next.size > 1 }

pub fn Layout.leads_to(self, id: ZoneId, exit: ZoneId) -> Bool {
  require id < @zones.size
  claim never panics

  @exits_from[id].has(exit)
}

pub table Problem | message: Literal {
  no_zones        | "the layout has no zones"
  too_many_zones  | "a layout may have up to 1000 zones"
  bad_name        | "a zone's name has 1 to 32 letters, digits, dashes or underscores"
  bad_length      | "a zone's length is from 20 to 1000 cm"
  repeated_zone   | "another zone has this name"
  unknown_next    | "this zone feeds one that isn't in the layout"
  repeated_next   | "this zone feeds the same zone twice"
  backward_next   | "a zone has to come before the zones that it feeds"
}

pub data InvalidLayout { line_number: Int, problem: Problem }

pub InvalidLayout is Shown {
  fn text(self) -> LogLine { "layout, line {@line_number}: {@problem.message}" }
}

// A zone as it's written, before the names that it feeds are looked up.
data Row { line_number: Int, name: Text, length: ZoneLength, next: List<Text> }

// Reads lines of the form `NAME LENGTH NEXT...`. A `#` begins a comment.
pub fn parse(text: Str) -> Layout {
  var rows = List<Row>()
  for index, line in text.lines() {
    row = parse_row(index + 1, line) else continue
    if rows.size == max_zones { fail row.invalid(:too_many_zones) }
    if rows.any(earlier => earlier.name == row.name) { fail row.invalid(:repeated_zone) }
    rows.push(row)
  }

  if rows.is_empty() { fail InvalidLayout { line_number: 1, problem: :no_zones } }

  var zones = List<Zone>()
  for id, row in rows {
    zones.push(Zone { name: row.name, length: row.length, next: look_up_next(rows, id) })
  }

  Layout(zones)
}

// Returns none for a line that has no zone.
fn parse_row(line_number: Int, line: Str) -> Row? {
  words = line.cut('#').0.words().list()
  name = try words.first()
  if not is_name(name) { fail InvalidLayout { line_number, problem: :bad_name } }
  length = parse_length(words.get(1)) else fail InvalidLayout { line_number, problem: :bad_length }
  Row { line_number, name, length, next: words[2..].map(word => "{word}") }
}

fn is_name(word: Str) -> Bool {
  word.size <= max_name_size
    and word.bytes.all(byte => byte.is_letter() or byte.is_digit() or byte is '-' | '_')
}

fn parse_length(word: Str?) -> ZoneLength? { ZoneLength.of(try (try word).parse_digits(10)) }

fn look_up_next(rows: [Row], id: ZoneId) -> List<ZoneId> {
  claim if succeeds {
    every fed in result { id < fed < rows.size }
  }

  row = rows[id]
  var next = List<ZoneId>()
  for name in row.next {
    fed = rows.find_where(other => other.name == name) else fail row.invalid(:unknown_next)
    if fed <= id { fail row.invalid(:backward_next) }
    if next.has(fed) { fail row.invalid(:repeated_next) }
    next.push(fed)
  }

  next
}

fn Row.invalid(self, problem: Problem) -> InvalidLayout {
  InvalidLayout { line_number: @line_number, problem }
}
