// The text of what the controller believes and reports. It's in this folder so that it can't see
// the plant.
pub module

import ../line/layout { Layout }
import ../line/wiring { tick_ms }
import ./belief { Load }
import ./controller { Controller, Report }

pub fn zone_rows(line: Layout, controller: Controller) -> Text {
  var rows = ""
  for id, zone in controller.zones {
    beam = if zone.passage is none { "clear" } else { "blocked" }
    motor = if controller.drives[id].is_running { "on" } else { "off" }
    rows.add("zone {line.name(id)} beam={beam} motor={motor}")
    if not zone.is_empty() { rows.add(" holds={zone.loads().map(load_name).join(",")}") }
    if zone.jam() is some(jam) { rows.add(" jam={jam.name}") }
    if zone.is_sweeping() { rows.add(" sweeping") }
    if zone.is_held { rows.add(" held") }
    if zone.is_disabled { rows.add(" disabled") }
    if controller.diverts[id].overflow is some(overflow) {
      rows.add(" overflow={line.name(overflow.exit)} wait={overflow.wait * tick_ms}")
    }

    full = line.zones[id].next.filter(fed => controller.diverts[id].full.has(fed))
    if not full.is_empty() { rows.add(" full={line.names(full)}") }
    rows.add("\n")
  }

  rows
}

pub fn carton_rows(line: Layout, controller: Controller) -> Text {
  var rows = ""
  for number in controller.ledger.traveling.keys().sorted() {
    ticket = controller.ledger.ticket(number)
    zones = line.names(controller.zones_occupied_by(:carton(number)))
    rows.add("carton c{number} length={ticket.length} zones={zones}")
    if ticket.exit is some(exit) { rows.add(" exit={line.name(exit)}") }
    rows.add("\n")
  }

  rows
}

pub fn counts_line(controller: Controller) -> Text {
  ledger = controller.ledger
  "ok admitted={ledger.admitted} traveling={ledger.traveling.size} "
    + "delivered={ledger.delivered} lost={ledger.lost} strays={controller.strays}\n"
}

pub fn report_text(line: Layout, report: Report) -> Text {
  match report {
    :reached(load, id) => "reached {load_name(load)} {line.name(id)}"
    :delivered(load, exit) => "delivered {load_name(load)} {line.name(exit)}"
    :missing(load, id) => "missing {load_name(load)} {line.name(id)}"
    :stray(load, id) => "stray {load_name(load)} {line.name(id)}"
    :ejected(load, exit) => "ejected {load_name(load)} {line.name(exit)}"
    :jam(load, id) => "jam {load_name(load)} {line.name(id)}"
    :jam_cleared(id) => "jam_cleared {line.name(id)}"
    :ready(entry) => "ready {line.name(entry)}"
    :needs_exit(number, id) => "needs_exit c{number} {line.name(id)}"
    :lane_full(id, branch) => "lane_full {line.name(id)} {line.name(branch)}"
    :lane_free(id, branch) => "lane_free {line.name(id)} {line.name(branch)}"
    :rerouted(number, id, exit, was) => {
      text = "rerouted c{number} {line.name(id)} {line.name(exit)}"
      if was is some(earlier) { "{text} was={line.name(earlier)}" } else { text }
    }
  }
}

fn load_name(load: Load) -> Text {
  match load {
    :carton(number) => "c{number}"
    :stray(number) => "s{number}"
  }
}
