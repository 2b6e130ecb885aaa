// The text that callers are sent.
import ./belief { Load }
import ./controller { Report }
import ./conveyor { Event }
import ./layout { Layout }
import ./plant { Truth }
import ./wiring { tick_ms }

pub fn layout_rows(line: Layout) -> Text {
  var rows = ""
  for id, zone in line.zones {
    rows.add("zone {zone.name} length={zone.length}")
    if line.is_entry(id) { rows.add(" entry") }
    next = zone.next.map(fed => line.name(fed)).join(",")
    rows.add(if line.is_exit(id) { " exit\n" } else { " next={next}\n" })
  }

  rows
}

pub fn event_text(line: Layout, event: Event) -> Text {
  text = match event.news {
    :report(report) => report_text(line, report)
    :truth(truth) => "truth {truth_text(line, truth)}"
  }

  "{event.tick * tick_ms} {text}"
}

fn report_text(line: Layout, report: Report) -> Text {
  match report {
    :reached(load, id) => "reached {load_name(load)} {line.name(id)}"
    :delivered(number, exit) => "delivered c{number} {line.name(exit)}"
    :ready(entry) => "ready {line.name(entry)}"
  }
}

fn truth_text(line: Layout, truth: Truth) -> Text {
  match truth {
    :left(number, exit) => "left c{number} {line.name(exit)}"
    :contact(number, ahead) => "contact c{number} c{ahead}"
  }
}

fn load_name(load: Load) -> Text {
  match load {
    :carton(number) => "c{number}"
  }
}
