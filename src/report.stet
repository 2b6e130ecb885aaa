// The text that callers are sent. Each line ends with a newline.
import ./layout { Layout }

pub fn layout_rows(line: Layout) -> Text {
  var rows = ""
  for id, zone in line.zones {
    rows.add("zone {zone.name} length={zone.length}")
    if line.is_entry(id) { rows.add(" entry") }
    next = zone.next.map(fed => line.zones[fed].name).join(",")
    rows.add(if line.is_exit(id) { " exit\n" } else { " next={next}\n" })
  }

  rows
}
