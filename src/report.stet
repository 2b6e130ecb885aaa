// The text that callers are sent.
import ./command { Query }
import ./control/status
import ./conveyor { Conveyor, Event }
import ./line/layout { Layout }
import ./line/wiring { tick_ms }
import ./plant { Label, Plant, Truth }
import ./state { Outcome }

pub fn outcome_line(outcome: Outcome) -> Text {
  match outcome {
    :done => "ok\n"
    :placed(label) => "ok {label_name(label)}\n"
    :time(ticks) => "ok {ticks * tick_ms}\n"
  }
}

pub fn answer(conveyor: Conveyor, query: Query) -> Text {
  match query {
    :layout => "{layout_rows(conveyor.line)}ok\n"
    :zones => "{status.zone_rows(conveyor.line, conveyor.controller)}ok\n"
    :cartons => "{status.carton_rows(conveyor.line, conveyor.controller)}ok\n"
    :counts => status.counts_line(conveyor.controller)
    :truth => "{truth_rows(conveyor.line, conveyor.plant)}ok\n"
  }
}

// Only `truth` tells apart two conveyors that differ just in what's really on them.
pub proof fn answers_ignore_the_plant(one: Conveyor, other: Conveyor, query: Query) {
  require identical(one.line, other.line) and identical(one.controller, other.controller)
  require query is not :truth
  claim answer(one, query) == answer(other, query)
}

fn layout_rows(line: Layout) -> Text {
  var rows = ""
  for id, zone in line.zones {
    rows.add("zone {zone.name} length={zone.length}")
    if line.is_entry(id) { rows.add(" entry") }
    rows.add(if line.is_exit(id) { " exit\n" } else { " next={line.names(zone.next)}\n" })
  }

  rows
}

fn truth_rows(line: Layout, plant: Plant) -> Text {
  var rows = ""
  for carton in plant.cartons {
    rows.add("carton {label_name(carton.label)} length={carton.length} ")
    rows.add("zones={line.names(carton.zones)} front={carton.front} slip={carton.slip}\n")
  }

  rows
}

pub fn event_lines(line: Layout, first_number: Int, events: [Event]) -> Text {
  var lines = ""
  for at, event in events {
    lines.add("event {first_number + at} {event_text(line, event)}\n")
  }

  lines
}

pub fn event_text(line: Layout, event: Event) -> Text {
  text = match event.news {
    :report(report) => status.report_text(line, report)
    :truth(truth) => "truth {truth_text(line, truth)}"
  }

  "{event.tick * tick_ms} {text}"
}

fn truth_text(line: Layout, truth: Truth) -> Text {
  match truth {
    :left(label, exit) => "left {label_name(label)} {line.name(exit)}"
    :contact(label, ahead) => "contact {label_name(label)} {label_name(ahead)}"
  }
}

fn label_name(label: Label) -> Text {
  match label {
    :admitted(number) => "c{number}"
    :dropped(number) => "d{number}"
  }
}
