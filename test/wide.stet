// Tries the longest step on lines of very wide diverts, where it takes the most time and memory.
import net
import settings
import ./server { Caller, check_none_skipped, with_server }

// Each of 499 diverts finds 499 branches full, which makes more events than are usually kept.
fn try_widest_diverts(port: net.Port) {
  diverts = List.filled_by(499, id => "d{id}")
  branches = List.filled_by(499, id => "{id}")
  rows = diverts.map(divert => "{divert} 20 {branches.join(" ")} spill\n")
    + branches.map(branch => "{branch} 20 dock\n")
  with_server(port, "{rows.join("")}dock 20\nspill 20\n", () => {
    var watcher = Caller(port)
    watcher.check("watch", "ok")
    for branch in branches {
      watcher.check("hold {branch}", "ok")
      watcher.check("drop {branch} 10", "ok")
    }

    for divert in diverts {
      watcher.check("overflow {divert} spill 20", "ok")
      watcher.check("add {divert} 10 dock", "ok")
    }

    lines = watcher.ask("step 60000")
    full = lines.count(line => line.contains(" lane_full "))
    if full != 499 * 499 { panic("{full} branches were reported full") }

    // The first goes in tick 20 + 499, and another every 31 ticks.
    rerouted = lines.count(line => line.contains(" rerouted "))
    if rerouted != 81 { panic("{rerouted} cartons were rerouted") }
    rows_with_all = watcher.ask("zones").count(row => row.ends_with(" full={branches.join(",")}"))
    if rows_with_all != 499 {
      panic("{rows_with_all} diverts listed all their full branches")
    }
  })
}

// Each divert feeds every branch, and each branch feeds all of 20 exits, from a different one on.
fn crossbar(diverts: Size, branches: Size) -> Text {
  all_branches = List.filled_by(branches, id => "b{id}").join(" ")
  var rows = ""
  for id in 0..diverts { rows.add("d{id} 20 {all_branches}\n") }
  for id in 0..branches {
    rows.add("b{id} 20 {List.filled_by(20, at => "x{(id + at) % 20}").join(" ")}\n")
  }

  for id in 0..20 { rows.add("x{id} 20\n") }
  rows
}

// The lines are this many events, with none skipped, and then the reply.
fn check_step(lines: [Text], events: Size, reply: Str) {
  if lines.size != events + 1 or lines.last() != reply {
    panic("a step brought {lines.size - 1} events, and then {lines.last() else "nothing"}")
  }

  check_none_skipped(lines[..events])
}

fn try_full_branches_clearing(port: net.Port) {
  with_server(port, crossbar(450, 450), () => {
    var watcher = Caller(port)
    watcher.check("watch", "ok")
    for id in 0..450 {
      watcher.check("hold b{id}", "ok")
      watcher.check("drop b{id} 10", "ok")
    }

    for id in 0..450 {
      watcher.check("overflow d{id} x0 20", "ok")
      watcher.check("add d{id} 10 x0", "ok")
    }

    watcher.check("step 60000", "ok 60000")
    for id in 0..450 { watcher.check("resume b{id}", "ok") }
    check_step(watcher.ask("step 60000"), 336_520, "ok 120000")
    watcher.check("counts", "ok admitted=450 traveling=377 delivered=73 lost=0 strays=450")
  })
}

fn try_most_diverts(port: net.Port) {
  with_server(port, crossbar(900, 80), () => {
    var watcher = Caller(port)
    watcher.check("watch", "ok")
    for id in 0..900 {
      watcher.check("overflow d{id} x0 20", "ok")
      watcher.check("add d{id} 10 x{id % 20}", "ok")
    }

    check_step(watcher.ask("step 60000"), 813_376, "ok 60000")
    watcher.check("counts", "ok admitted=900 traveling=0 delivered=900 lost=0 strays=0")
  })
}

fn main() {
  port = settings.port("PORT") else panic("PORT isn't set")
  try_most_diverts(port)
  try_full_branches_clearing(port)
  try_widest_diverts(port)
}
