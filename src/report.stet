// The text that callers are sent.
import ./command { Query }
import ./control/belief { Load }
import ./control/controller { Controller, Report }
import ./conveyor { Conveyor, Event }
import ./line/layout { Layout, ZoneId }
import ./line/wiring { tick_ms }
import ./plant { Label, Plant, Truth }
import ./state { Outcome }

pub fn outcome_line(outcome: Outcome) -> Text {
  match outcome {
    :done => "ok\n"
    :placed(label) => "ok {label_name(label)}\n"
    :time(ticks) => "ok {ticks * tick_ms}\n"
  }
}

pub fn answer(conveyor: Conveyor, query: Query) -> Text {
  match query {
    :layout => "{layout_rows(conveyor.line)}ok\n"
    :zones => "{zone_rows(conveyor.line, conveyor.controller)}ok\n"
    :cartons => "{carton_rows(conveyor.line, conveyor.controller)}ok\n"
    :counts => counts_line(conveyor.controller)
    :truth => "{truth_rows(conveyor.line, conveyor.plant)}ok\n"
  }
}

fn layout_rows(line: Layout) -> Text {
  var rows = ""
  for id, zone in line.zones {
    rows.add("zone {zone.name} length={zone.length}")
    if line.is_entry(id) { rows.add(" entry") }
    rows.add(if line.is_exit(id) { " exit\n" } else { " next={zone_names(line, zone.next)}\n" })
  }

  rows
}

fn zone_rows(line: Layout, controller: Controller) -> Text {
  var rows = ""
  for id, zone in controller.zones {
    beam = if zone.passage is none { "clear" } else { "blocked" }
    motor = if controller.drives[id].is_running { "on" } else { "off" }
    rows.add("zone {line.name(id)} beam={beam} motor={motor}")
    if not zone.is_clear() { rows.add(" holds={zone.loads().map(load_name).join(",")}") }
    if zone.jam() is some(jam) { rows.add(" jam={jam.name}") }
    if zone.is_held { rows.add(" held") }
    rows.add("\n")
  }

  rows
}

fn carton_rows(line: Layout, controller: Controller) -> Text {
  var rows = ""
  for number in controller.ledger.traveling.keys().sorted() {
    ticket = controller.ledger.ticket(number)
    zones = zone_names(line, controller.zones_held_by(:carton(number)))
    rows.add("carton c{number} length={ticket.length} zones={zones}")
    if ticket.exit is some(exit) { rows.add(" exit={line.name(exit)}") }
    rows.add("\n")
  }

  rows
}

fn counts_line(controller: Controller) -> Text {
  ledger = controller.ledger
  "ok admitted={ledger.admitted} traveling={ledger.traveling.size} "
    + "delivered={ledger.delivered} lost={ledger.lost} strays={controller.strays}\n"
}

fn truth_rows(line: Layout, plant: Plant) -> Text {
  var rows = ""
  for carton in plant.cartons {
    rows.add("carton {label_name(carton.label)} length={carton.length} ")
    rows.add("zones={zone_names(line, carton.zones)} front={carton.front} slip={carton.slip}\n")
  }

  rows
}

fn zone_names(line: Layout, ids: [ZoneId]) -> Text { ids.map(id => line.name(id)).join(",") }

pub fn event_lines(line: Layout, first_number: Int, events: [Event]) -> Text {
  var lines = ""
  for at, event in events {
    lines.add("event {first_number + at} {event_text(line, event)}\n")
  }

  lines
}

pub fn event_text(line: Layout, event: Event) -> Text {
  text = match event.news {
    :report(report) => report_text(line, report)
    :truth(truth) => "truth {truth_text(line, truth)}"
  }

  "{event.tick * tick_ms} {text}"
}

fn report_text(line: Layout, report: Report) -> Text {
  match report {
    :reached(load, id) => "reached {load_name(load)} {line.name(id)}"
    :delivered(load, exit) => "delivered {load_name(load)} {line.name(exit)}"
    :missing(load, id) => "missing {load_name(load)} {line.name(id)}"
    :stray(load, id) => "stray {load_name(load)} {line.name(id)}"
    :ejected(load, exit) => "ejected {load_name(load)} {line.name(exit)}"
    :jam(load, id) => "jam {load_name(load)} {line.name(id)}"
    :jam_cleared(id) => "jam_cleared {line.name(id)}"
    :ready(entry) => "ready {line.name(entry)}"
  }
}

fn truth_text(line: Layout, truth: Truth) -> Text {
  match truth {
    :left(label, exit) => "left {label_name(label)} {line.name(exit)}"
    :contact(label, ahead) => "contact {label_name(label)} {label_name(ahead)}"
  }
}

fn load_name(load: Load) -> Text {
  match load {
    :carton(number) => "c{number}"
    :stray(number) => "s{number}"
  }
}

fn label_name(label: Label) -> Text {
  match label {
    :admitted(number) => "c{number}"
    :dropped(number) => "d{number}"
  }
}
