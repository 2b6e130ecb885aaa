// Diverts that have an overflow: how long a carton waits, when a branch is full, and rerouting.
import server/scenarios
import ../helpers/caller { events_of, routing_events_of, rows_of, send }
import ../helpers/layouts { fork }
import ../helpers/rig { Rig, with_p_blocked }
import ../line/wiring { CartonLength }
import ../main { with_demo_line, with_server }

const two_diverts = "d1 60 d2 one\nd2 60 end two\none 60\ntwo 60\nend 60"

const three_for_east =
  "hold east1\nadd in-a 40 east\nstep 3000\nadd in-a 40 east\nstep 3000\nadd in-a 40 east"

// Runs a scenario from 8000 ms, when a carton has waited 1600 of its 2000 ms for an exit.
fn with_carton_needing_exit(scenario: fn()) {
  with_demo_line(() => {
    expect routing_events_of(["overflow divert reject 2000", "add in-a 40", "step 8000"])
      == ["5200 needs_exit c1 divert"]
    expect events_of(["watch 1"]).last() == "6400 reached c1 divert"
    scenario()
  })
}

// Runs a scenario from 20000 ms, when c3's lane is full and the way to the overflow is blocked too.
fn with_blocked_overflow(scenario: fn()) {
  with_demo_line(() => {
    expect routing_events_of(["overflow divert west 2000", "hold west1", "add in-b 40 west"]) == []
    expect routing_events_of(["step 3000", three_for_east, "step 11000"])
      == ["14400 lane_full divert east1"]
    expect rows_of("cartons").has("carton c3 length=40 zones=divert exit=east")
    scenario()
  })
}

test "a divert's overflow is set, replaced and removed" with scenarios {
  with_demo_line(() => {
    idle = "zone divert beam=clear motor=off"
    expect send("a", "overflow divert off\noverflow divert reject 2000\n") == "ok\nok\n"
    expect rows_of("zones").has("{idle} overflow=reject wait=2000")
    expect send("a", "hold divert\noverflow divert west 60000\n") == "ok\nok\n"
    expect rows_of("zones").has("{idle} held overflow=west wait=60000")
    expect send("a", "overflow divert off\n") == "ok\n"
    expect rows_of("zones").has("{idle} held")
  })
}

test "an overflow is refused for the first thing that is wrong with it" with scenarios {
  with_demo_line(() => {
    expect send("a", "overflow divert west 40\n") == "ok\n"
    before = rows_of("zones")
    for (arguments, code) in [
      ("divert reject", "bad_arguments"),
      ("nowhere reject", "bad_arguments"),
      ("divert reject 20 20", "bad_arguments"),
      ("divert nowhere 20", "no_such_zone"),
      ("trunk nowhere 0", "no_such_zone"),
      ("nowhere reject 0", "no_such_zone"),
      ("nowhere off", "no_such_zone"),
      ("divert reject 0", "bad_time"),
      ("divert reject 30", "bad_time"),
      ("divert reject 60020", "bad_time"),
      ("trunk east1 -20", "bad_time"),
      ("trunk reject 20", "not_a_divert"),
      ("trunk east1 20", "not_a_divert"),
      ("trunk off", "not_a_divert"),
      ("east east 20", "not_a_divert"),
      ("divert east1 20", "not_an_exit"),
      ("divert trunk 20", "not_an_exit"),
    ] {
      expect send("a", "overflow {arguments}\n") == "error {code}\n"
    }

    expect rows_of("zones") == before
  })
}

test "an overflow exit may be called off" with scenarios {
  with_server("d 60 on off\non 60\noff 60", () => {
    expect send("a", "overflow d off 20\n") == "ok\n"
    expect rows_of("zones").has("zone d beam=clear motor=off overflow=off wait=20")
    expect routing_events_of(["add d 10", "step 5000"])
      == ["0 needs_exit c1 d", "1220 rerouted c1 d off", "2640 delivered c1 off"]
    expect send("a", "overflow d off\n") == "ok\n"
    expect rows_of("zones").has("zone d beam=clear motor=off")
  })
}

test "cartons for a full lane go to the overflow, and only the first has to wait" with scenarios {
  with_demo_line(() => {
    expect routing_events_of(["overflow divert reject 2000", three_for_east, "step 14000"]) == [
      "11400 lane_full divert east1",
      "11400 rerouted c2 divert reject was=east",
      "13420 delivered c2 reject",
      "13420 rerouted c3 divert reject was=east",
      "15440 delivered c3 reject",
    ]
    expect events_of(["watch 1"]).filter(event => event.ends_with(" divert"))
      == ["6400 reached c1 divert", "9400 reached c2 divert", "13420 reached c3 divert"]
    expect rows_of("zones")
      .has("zone divert beam=clear motor=off overflow=reject wait=2000 full=east1")
    expect routing_events_of(["resume east1", "step 4000"])
      == ["20820 lane_free divert east1", "22020 delivered c1 east"]
    expect send("a", "counts\n") == "ok admitted=3 traveling=0 delivered=3 lost=0 strays=0\n"
  })
}

test "a branch that clears in the very tick when the wait runs out isn't full" with scenarios {
  with_demo_line(() => {
    expect routing_events_of(["overflow divert reject 2000", three_for_east, "step 4580"]) == []
    expect routing_events_of(["resume east1", "step 10000"])
      == ["12600 delivered c1 east", "14620 delivered c2 east", "16640 delivered c3 east"]
  })
}

test "a branch that clears a tick after the wait runs out is full for that tick" with scenarios {
  with_demo_line(() => {
    expect routing_events_of(["overflow divert reject 2000", three_for_east, "step 4600"]) == []
    expect routing_events_of(["resume east1", "step 10000"]) == [
      "11400 lane_full divert east1",
      "11400 rerouted c2 divert reject was=east",
      "11420 lane_free divert east1",
      "12620 delivered c1 east",
      "13420 delivered c2 reject",
      "16640 delivered c3 east",
    ]
  })
}

test "a carton overflows only once every branch to its exit is full" with scenarios {
  with_server("fork 60 p q spill\np 60 dock\nq 60 dock\ndock 60\nspill 60", () => {
    add = "add fork 40 dock"
    expect routing_events_of(["overflow fork spill 1000", "hold p", "hold q"]) == []
    expect routing_events_of([add, "step 3000", add, "step 4000", add, "step 6000"]) == [
      "5200 lane_full fork p",
      "9200 lane_full fork q",
      "9200 rerouted c3 fork spill was=dock",
      "11220 delivered c3 spill",
    ]
    expect rows_of("cartons").has("carton c2 length=40 zones=q exit=dock")
    expect send("a", "overflow fork off\n") == "ok\n"
    expect rows_of("zones").has("zone fork beam=clear motor=off full=p,q")
  })
}

test "a carton that shares its full branch with the overflow keeps its exit" with scenarios {
  with_server(two_diverts, () => {
    expect routing_events_of(["overflow d1 end 1000", "hold d2", "add d1 40 two", "step 3000"])
      == []
    expect routing_events_of(["add d1 40 two", "step 5000"]) == ["5200 lane_full d1 d2"]
    expect routing_events_of(["resume d2", "step 8000"])
      == ["8820 lane_free d1 d2", "10020 delivered c1 two", "12040 delivered c2 two"]
    expect send("a", "overflow d2 one 20\n") == "error unreachable\n"
  })
}

test "a carton takes the next branch once its own is full, even after the overflow is removed" {
  var line = with_p_blocked()
  line.overflow("fork", "spill", 50)
  line.add("fork", 30, "dock")
  expect line.notable_events(300) == ["6200 lane_full fork p", "9220 delivered c2 dock"]

  line.remove_overflow("fork")
  line.add("fork", 30, "dock")
  expect line.notable_events(300) == ["14220 delivered c3 dock"]
  line.add("fork", 30, "far")
  expect line.notable_events(300) == [] and line.zones_of(4) == "fork"
  line.vanish(:admitted(1))
  line.resume("p")
  expect line.notable_events(300)
    == ["22000 missing c1 p", "22000 lane_free fork p", "25020 delivered c4 far"]
}

test "a branch is full only for the divert that waited for it" {
  var line = with_p_blocked()
  line.overflow("side", "far", 50)
  line.add("side", 30, "dock")
  line.add("fork", 30, "dock")
  expect line.notable_events(500) == ["6200 lane_full side p"] and line.zones_of(3) == "fork"

  // The carton's wait began before there was an overflow.
  line.overflow("fork", "spill", 441)
  expect line.notable_events(0) == []
  line.overflow("fork", "spill", 440)
  expect line.notable_events(0) == ["14000 lane_full fork p"] and line.zones_of(3) == "fork q"
}

test "a branch that a rival takes as it clears is still freed, and the wait starts again" {
  (ticks, is_full): (Size, Bool) = each((20, true), (50, false))
  var line = with_p_blocked()
  line.overflow("side", "far", ticks)
  line.add("side", 30, "dock")
  line.add("fork", 30, "dock")
  expect line.notable_events(100).has("5600 lane_full side p") == is_full

  line.vanish(:admitted(1))
  expect line.notable_events(0).has("6000 lane_free side p") == is_full
    and line.zones_of(3) == "fork p"
  expect line.notable_events(500) == ["{6000 + ticks * 20} lane_full side p"]
}

test "a stray never makes a branch full, and goes straight on even if that is" {
  var line = with_p_blocked()
  line.overflow("fork", "spill", 1)
  stray = line.drop("fork", 30)
  expect line.notable_events(100) == ["4000 stray s1 fork"]
  line.vanish(stray)

  line.add("fork", 30, "dock")
  expect line.notable_events(300).has("7220 lane_full fork p")
  _ = line.drop("fork", 30)
  expect line.notable_events(500) == ["12000 stray s2 fork"] and line.is_still()
}

test "an exit is asked for as a carton without one is admitted or released into an overflow's divert" {
  var line = Rig("{fork}\n{two_diverts}")
  line.overflow("fork", "left", 3000)
  line.overflow("d1", "end", 3000)
  line.add("in", 30)
  line.add("d1", 30)
  expect line.notable_events(500) == ["0 needs_exit c2 d1", "1200 needs_exit c1 fork"]
}

test "no exit is asked for if the carton has one, or the overflow comes after it" {
  var line = Rig("{fork}\n{two_diverts}")
  line.overflow("fork", "left", 3000)
  line.add("in", 30, "right")
  line.add("d1", 30)
  line.overflow("d1", "end", 3000)
  expect line.notable_events(500) == ["4220 delivered c1 right"]
}

test "a carton that isn't given an exit in time goes to the overflow" with scenarios {
  with_carton_needing_exit(() => {
    expect routing_events_of(["step 400"]) == ["8400 rerouted c1 divert reject"]
    expect rows_of("cartons").has("carton c1 length=40 zones=divert,reject exit=reject")
    expect send("a", "assign c1 east\n") == "error unreachable\n"
  })
}

test "a carton that is given an exit just in time goes there" with scenarios {
  with_carton_needing_exit(() => {
    expect routing_events_of(["step 380", "assign c1 east", "step 5000"])
      == ["11600 delivered c1 east"]
  })
}

test "a carton that has already waited is rerouted as the overflow is set" with scenarios {
  with_demo_line(() => {
    expect routing_events_of(["add in-a 40", "step 20000"]) == []
    expect send("a", "overflow divert reject 2000\n")
      == "event 7 20000 rerouted c1 divert reject\nok\n"
  })
}

test "a carton that is due to overflow goes its own way if that opens first" with scenarios {
  with_blocked_overflow(() => {
    expect routing_events_of(["resume east1", "step 10000"]) == [
      "20820 lane_free divert east1",
      "22020 delivered c2 east",
      "24040 delivered c3 east",
      "26060 delivered c4 east",
    ]
  })
}

test "a carton that is due to overflow is rerouted only as it's released" with scenarios {
  with_blocked_overflow(() => {
    expect routing_events_of(["resume west1", "step 10000"]) == [
      "20820 rerouted c3 divert west was=east",
      "22020 delivered c1 west",
      "22840 rerouted c4 divert west was=east",
      "24040 delivered c3 west",
      "26060 delivered c4 west",
    ]
  })
}

test "a rerouted carton isn't asked for an exit, and may be assigned or rerouted again" {
  length: CartonLength = each(30, 100)
  var line = Rig(two_diverts)
  line.hold("end")
  line.add("d1", 30, "end")
  _ = line.all_events(200)
  line.overflow("d1", "two", 10)
  line.overflow("d2", "two", 10)
  line.add("d1", length)
  expect line.notable_events(100) == ["4000 needs_exit c2 d1", "5400 rerouted c2 d1 two"]
  line.assign(2, "end")
  expect line.notable_events(500) == [
    "6800 lane_full d2 end",
    "6800 rerouted c2 d2 two was=end",
    "{8020 + length * 20} delivered c2 two",
  ]
}

test "a new exit starts a carton's wait again only if it changes the branch" {
  (exit, ms): (Str?, Int) = each(("far", 6200), (none, 7000))
  var line = with_p_blocked()
  line.overflow("fork", "spill", 50)
  line.add("fork", 30, exit)
  _ = line.all_events(100)
  line.assign(2, "dock")
  expect line.notable_events(100) == ["{ms} lane_full fork p"]
}

test "a carton's wait starts again if disabling a branch changes the one that it wants" {
  (disabled, event): (Str, Str) =
    each(("p", "7000 lane_full fork q"), ("q", "6200 lane_full fork p"))
  var line = with_p_blocked()
  line.hold("q")
  _ = line.drop("q", 10)
  line.overflow("fork", "spill", 50)
  line.add("fork", 30, "dock")
  _ = line.all_events(100)
  line.disable(disabled)
  expect line.notable_events(50) == [event]
}

test "a carton's wait stays at zero while its divert is held" with scenarios {
  with_carton_needing_exit(() => {
    expect routing_events_of(["hold divert", "step 5000", "resume divert", "step 5000"])
      == ["15000 rerouted c1 divert reject", "17020 delivered c1 reject"]
  })
}

test "a carton's wait stays at zero while its divert is disabled" with scenarios {
  with_carton_needing_exit(() => {
    expect events_of(["disable divert", "step 5000"]) == []
    expect rows_of("zones")
      .has("zone divert beam=blocked motor=off holds=c1 disabled overflow=reject wait=2000")
    expect routing_events_of(["enable divert", "step 5000"])
      == ["15000 rerouted c1 divert reject", "17020 delivered c1 reject"]
  })
}

test "a long carton's wait at a divert stays at zero while its tail is in a disabled zone" {
  var line = Rig(fork)
  line.overflow("fork", "left", 50)
  line.add("in", 100)
  _ = line.all_events(160)
  line.disable("in")
  expect line.notable_events(340) == []
  line.enable("in")
  expect line.notable_events(50) == ["11000 rerouted c1 fork left"]
}

test "a carton's wait stays at zero while a jam stops it" {
  var line = Rig(fork)
  line.overflow("fork", "left", 50)
  line.add("in", 60)
  line.advance(100)
  line.slip(:admitted(1), 21)

  // This gives its front more time, so it reaches the divert just as its tail is overdue.
  line.vanish(line.drop("fork", 10))
  _ = line.all_events(0)
  expect line.all_events(400) == ["2820 reached c1 fork", "2820 jam c1 in"]
  line.retry("in")
  expect line.notable_events(50) == ["11000 rerouted c1 fork left"]
}
