// Tries the longest step on lines of very wide diverts, where it takes the most time and memory.
import net
import settings
import ./server { Caller, with_server }

// Each of 499 diverts finds 499 branches full, which makes more events than are usually kept.
fn try_widest_diverts(port: net.Port) {
  diverts = List.filled_by(499, id => "d{id}")
  branches = List.filled_by(499, id => "{id}")
  rows = diverts.map(divert => "{divert} 20 {branches.join(" ")} spill\n")
    + branches.map(branch => "{branch} 20 dock\n")
  with_server(port, "{rows.join("")}dock 20\nspill 20\n", () => {
    var watcher = Caller(port)
    watcher.check("watch", "ok")
    for branch in branches {
      watcher.check("hold {branch}", "ok")
      watcher.check("drop {branch} 10", "ok")
    }

    for divert in diverts {
      watcher.check("overflow {divert} spill 20", "ok")
      watcher.check("add {divert} 10 dock", "ok")
    }

    lines = watcher.ask("step 60000")
    full = lines.count(line => line.contains(" lane_full "))
    if full != 499 * 499 { panic("{full} branches were reported full") }

    // The first goes in tick 20 + 499, and another every 31 ticks.
    rerouted = lines.count(line => line.contains(" rerouted "))
    if rerouted != 81 { panic("{rerouted} cartons were rerouted") }
    rows_with_all = watcher.ask("zones").count(row => row.ends_with(" full={branches.join(",")}"))
    if rows_with_all != 499 {
      panic("{rows_with_all} diverts listed all their full branches")
    }
  })
}

fn main() {
  port = settings.port("PORT") else panic("PORT isn't set")
  try_widest_diverts(port)
}
