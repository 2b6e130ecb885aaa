// Tries the built server with the most zones, events, cartons and callers that it allows. It's run
// in an empty folder, with the program's path in PROGRAM and a free port in PORT.
import exec
import net
import settings
import tasks
import ./server { Caller, check_none_skipped, with_server }

const zone_count = 1000

fn name(id: Int) -> Text { "z{id.zero_pad(31)}" }

fn longest_chain() -> Text {
  rows = List.filled_by(zone_count - 1, id => "{name(id)} 20 {name(id + 1)}\n").join("")
  "{rows}{name(zone_count - 1)} 20\n"
}

// A chain of the shortest zones, full of the shortest cartons, makes the most events.
fn try_busiest_line(port: net.Port) {
  with_server(port, longest_chain(), () => {
    var watcher = Caller(port), deaf = Caller(port)
    watcher.check("watch", "ok")
    deaf.check("watch", "ok")

    for _ in 0..8 {
      for id in 0..zone_count by 2 { _ = watcher.ask("drop {name(id)} 10") }
      lines = watcher.ask("step 60000")
      if lines.size < 50_000 { panic("the step made only {lines.size} lines") }
      check_none_skipped(lines[..lines.size - 1])
    }

    watcher.check("watch 1", "error no_such_event")

    // The server may have closed this one by now, and a command would then reset it.
    if deaf.read_reply().last() != "error fell_behind" { panic("a deaf watcher kept up") }
    if watcher.ask("zones").size != zone_count + 1 { panic("some zones weren't listed") }
  })
}

// Every zone is disabled with a stray in it, which stops the most loads.
fn try_disabled_line(port: net.Port) {
  with_server(port, longest_chain(), () => {
    var watcher = Caller(port)
    watcher.check("watch", "ok")
    for id in 0..zone_count {
      watcher.check("disable {name(id)}", "ok")
      watcher.check("drop {name(id)} 10", "ok")
    }

    if watcher.ask("step 60000") != ["ok 60000"] { panic("a disabled line made events") }
    off = watcher.ask("zones").count(row => row.contains("motor=off") and row.ends_with("disabled"))
    if off != zone_count { panic("{off} zones were listed as disabled") }

    for id in 0..zone_count { watcher.check("enable {name(id)}", "ok") }

    // The first leaves in tick 11, and another every 31 ticks.
    ejected = watcher.ask("step 60000").count(line => line.contains(" ejected "))
    if ejected != 97 { panic("{ejected} strays were ejected") }
  })
}

// Cartons that slip for good pile up unseen, until the line has as many as it may.
fn try_fullest_line(port: net.Port) {
  with_server(port, List.filled_by(zone_count, id => "{name(id)} 1000\n").join(""), () => {
    var caller = Caller(port)
    for round in 0..5 {
      for id in 0..zone_count { caller.check("add {name(id)} 10", "ok") }
      caller.check("step {(900 - 100 * round) * 20}", "ok")
      for id in 1..=zone_count {
        caller.check("slip c{round * zone_count + id} 1000000", "ok")
      }

      caller.check("step 60000", "ok")
    }

    caller.check("add {name(0)} 10", "error too_many_cartons")
    caller.check("drop {name(0)} 10", "error too_many_cartons")
    caller.check("counts", "ok admitted=5000 traveling=0 delivered=0 lost=5000")
    if caller.ask("truth").size != 5001 { panic("some cartons weren't listed") }
  })
}

fn try_many_callers_in_real_time(port: net.Port) {
  with_server(port, List.filled_by(100, id => "{name(id)} 20\n").join(""), () => {
    var callers = List<Caller>()
    for _ in 0..100 { callers.push(Caller(port)) }
    callers[0].check("run", "ok 0")
    for id, edit caller in callers { caller.check("add {name(id)} 10", "ok c{id + 1}") }
    _ = tasks.sleep(3s)  // The cartons need 620 ms.
    callers[0].check("counts", "ok admitted=100 traveling=0 delivered=100 lost=0")
  })
}

// The server takes as many callers as it has file descriptors for, so this gives it few.
fn try_too_many_callers(port: net.Port) {
  limits = [exec.ResourceLimit { resource: :files, soft: 128, hard: 128 }]
  with_server(port, "only 60", limits, () => {
    var callers = List<Caller>()
    loop {
      var caller = Caller(port)
      reply = caller.ask("watch")
      if reply == ["error server_full"] {
        if caller.socket.next() is not none { panic("a refused caller wasn't disconnected") }
        break
      }

      if reply != ["ok"] or callers.size == 128 { panic("caller {callers.size} got {reply}") }
      callers.push(caller)
    }

    if callers.size < 64 { panic("the server was full with {callers.size} callers") }
    for edit caller in callers { caller.check("step 0", "ok 0") }

    callers.clear()
    _ = tasks.sleep(1s)  // This lets the server notice that they've gone.
    var latecomer = Caller(port)
    latecomer.check("step 0", "ok 0")
  })
}

fn main() {
  port = settings.port("PORT") else panic("PORT isn't set")
  try_busiest_line(port)
  try_disabled_line(port)
  try_fullest_line(port)
  try_many_callers_in_real_time(port)
  try_too_many_callers(port)
}
