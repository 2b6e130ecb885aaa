// Zones that are switched off: what stops, what carries on, and how a carton goes round one.
import tasks
import server/scenarios
import ../helpers/caller { events_of, receive, routing_events_of, rows_of, send }
import ../helpers/events { only }
import ../helpers/layouts { merge, straight }
import ../helpers/rig { Rig, with_p_blocked }
import ../line/wiring { CartonLength }
import ../main { with_demo_line, with_server }
import ../report

const bypass = "f 60 p q o\np 60 dock\nq 60 dock\ndock 60\no 60"
const long_bypass = "fork 60 p q\np 60 r\nr 60 dock\nq 60 dock\ndock 60"

// Runs a scenario from 3000 ms, when a carton is on the beam of a zone that is held and disabled.
fn with_held_and_disabled_zone(scenario: fn()) {
  with_demo_line(() => {
    _ = events_of(["hold a1", "add in-a 40 east", "step 3000", "disable a1"])
    expect rows_of("zones").has("zone a1 beam=blocked motor=off holds=c1 held disabled")
    scenario()
  })
}

test "disable and enable take just the name of a zone" with scenarios {
  verb: Str = each("disable", "enable")
  with_demo_line(() => {
    expect send("a", "{verb}\n{verb} a1 now\n{verb} nowhere\n")
      == "error bad_arguments\nerror bad_arguments\nerror no_such_zone\n"
  })
}

test "a carton stays where it is in a disabled zone, and goes on from there" with scenarios {
  with_demo_line(() => {
    _ = events_of(["add in-a 40 east", "step 2600", "disable a1"])
    expect events_of(["step 60000"]) == []
    expect rows_of("zones").has("zone a1 beam=clear motor=off holds=c1 disabled")
    expect rows_of("truth").has("carton c1 length=40 zones=a1 front=50 slip=0")

    events = events_of(["enable a1", "step 10000"])
    expect events.first() == "62800 reached c1 a1" and events.last() == "69620 delivered c1 east"
  })
}

test "whenever a zone that a carton occupies is disabled, it stands still and is only delayed" {
  (length, zone): (CartonLength, Str) = (each(10, 20, 50), each("a", "b", "c"))
  for start in 0..=60 + length {
    var line = Rig("a 20 b\nb 20 c\nc 20")
    line.add("a", length)
    line.advance(start)
    if not line.zones_of(1).contains(zone) { continue }

    before = copy line.conveyor.plant.cartons
    line.disable(zone)
    expect line.is_still()
    expect line.notable_events(100) == []
      and line.is_still()
      and line.conveyor.plant.cartons == before
    line.enable(zone)
    expect line.notable_events(120) == ["{(161 + length) * 20} delivered c1 c"]
  }
}

test "a carton whose tail has just left a disabled zone carries on" {
  var line = Rig(straight)
  line.add("a", 30)
  line.advance(91)
  line.disable("a")
  expect line.notable_events(500) == ["5420 delivered c1 d"]
}

test "a long carton with its tail in a disabled zone leaves the merge to others" {
  var line = Rig("in 60 a\n{merge}")
  line.disable("m")
  line.add("in", 100)
  line.advance(200)
  line.disable("in")
  line.enable("m")
  line.add("b", 30)
  expect line.notable_events(300) == ["7020 delivered c2 m"] and line.zones_of(1) == "in a"
  line.enable("in")
  expect line.notable_events(300) == ["13220 delivered c1 m"]
}

test "a carton that a disabled zone has already released keeps the merge" {
  var line = Rig(merge)
  line.add("a", 30)
  line.add("b", 30)
  line.advance(60)
  line.disable("a")
  expect line.notable_events(440) == [] and line.zones_of(1) == "a m" and line.is_still()
  line.enable("a")
  expect line.notable_events(300) == ["11820 delivered c1 m", "13640 delivered c2 m"]
}

test "a stray waits in front of a carton that a disabled zone has stopped" {
  var line = Rig(straight)
  line.add("a", 30)
  line.advance(70)
  line.disable("a")
  _ = line.drop("b", 10)
  expect line.notable_events(430) == ["1400 stray s1 b"] and line.is_still()
  line.enable("a")
  expect line.notable_events(500) == ["12620 ejected s1 d", "14440 delivered c1 d"]
}

test "cartons queue behind a disabled zone until it's enabled" with scenarios {
  with_demo_line(() => {
    _ = events_of(["disable trunk", "add in-a 40 east", "add in-b 40 west", "step 10000"])
    expect rows_of("cartons") == [
      "carton c1 length=40 zones=merge exit=east",
      "carton c2 length=40 zones=b1 exit=west",
      "ok",
    ]
    expect rows_of("zones").has("zone trunk beam=clear motor=off disabled")
    expect routing_events_of(["enable trunk", "step 10000"])
      == ["15620 delivered c1 east", "17640 delivered c2 west"]
  })
}

test "cartons queue behind an empty zone that is disabled" {
  var line = Rig(straight)
  line.disable("c")
  for _ in 0..2 {
    line.add("a", 30)
    expect line.notable_events(250) == []
  }

  expect [1, 2].map(number => line.zones_of(number)) == ["b", "a"] and line.is_still()
  expect report.answer(line.conveyor, :zones).lines().has("zone c beam=clear motor=off disabled")
  line.enable("c")
  expect line.notable_events(500) == ["13020 delivered c1 d", "14840 delivered c2 d"]
}

test "a disabled entry is occupied, and is ready once as it's enabled" with scenarios {
  with_demo_line(() => {
    expect send("a", "watch\ndisable in-a\ndisable in-a\n") == "ok\nok\nok\n"
    expect send("a", "add in-a 40 east\n") == "error occupied\n"
    expect send("a", "enable in-a\n") == "event 1 0 ready in-a\nok\n"
    expect send("a", "enable in-a\nadd in-a 40 east\n") == "ok\nok c1\n"
  })
}

test "if several callers enable an entry at once, it's ready once" with scenarios {
  with_demo_line(() => {
    expect send("a", "watch\ndisable in-a\n") == "ok\nok\n"
    replies = simulate(only: [], () => tasks.map_index(3, i => send("b{i}", "enable in-a\n")))
    expect replies == ["ok\n", "ok\n", "ok\n"]
    expect receive("a") == "event 1 0 ready in-a\n"
  })
}

test "a disabled entry admits nothing, and only an entry is ready when it's enabled" {
  var line = Rig(straight)
  line.disable("a")
  line.disable("b")
  expect line.add("a", 30) fails :occupied
  line.enable("a")
  line.enable("b")
  expect line.all_events(0) == ["0 ready a"]
}

test "a disabled entry that is emptied by hand isn't ready until it's enabled" {
  var line = Rig("only 60")
  line.disable("only")
  stray = line.drop("only", 30)
  expect line.all_events(500) == ["0 stray s1 only"]
  line.vanish(stray)
  expect line.all_events(50) == ["10000 missing s1 only"]
  line.enable("only")
  expect line.all_events(0) == ["11000 ready only"]
}

test "resume doesn't enable a zone, and cartons that don't need it carry on" with scenarios {
  with_held_and_disabled_zone(() => {
    expect routing_events_of(["resume a1", "add in-b 40 west", "step 10000"])
      == ["12620 delivered c2 west"]
    expect rows_of("cartons") == ["carton c1 length=40 zones=a1 exit=east", "ok"]
    expect routing_events_of(["enable a1", "step 10000"]) == ["19820 delivered c1 east"]
  })
}

test "enable doesn't lift a hold" with scenarios {
  with_held_and_disabled_zone(() => {
    expect events_of(["enable a1", "step 10000"]) == []
    expect rows_of("zones").has("zone a1 beam=blocked motor=off holds=c1 held")
  })
}

test "a retry in a disabled zone is accepted, and runs once that is enabled" with scenarios {
  with_demo_line(() => {
    _ = events_of(["add in-a 40 east", "step 9300"])
    expect events_of(["slip c1 30", "step 1700"]) == ["10020 jam c1 east"]
    expect send("a", "disable east\nretry east\nstep 5000\n") == "ok\nok\nok 16000\n"
    expect rows_of("zones").has("zone east beam=blocked motor=off holds=c1 jam=retrying disabled")
    expect events_of(["enable east", "step 1000"])
      == ["16200 truth left c1 east", "16200 jam_cleared east", "16200 delivered c1 east"]
  })
}

test "a disabled zone's beam still works" with scenarios {
  with_demo_line(() => {
    expect events_of(["disable trunk", "drop trunk 20"]) == ["0 stray s1 trunk"]
    expect events_of(["step 5000"]) == []
    expect events_of(["vanish d1"]) == ["5000 missing s1 trunk"]
  })
}

test "a carton that vanishes between beams in a disabled zone has just the rest of its time" {
  var line = Rig(straight)
  line.add("a", 30)
  line.advance(50)
  line.disable("a")
  line.vanish(:admitted(1))
  expect line.all_events(450) == []
  line.enable("a")
  expect line.all_events(300) == ["10600 missing c1 a", "14600 ready a"]
}

test "a carton goes round a disabled branch" with scenarios {
  with_server(bypass, () => {
    events = events_of(["disable p", "add f 10 dock", "step 60000"])
    expect events.has("2400 reached c1 q") and events.last() == "3820 delivered c1 dock"
  })
}

test "a carton goes round a disabled branch on its way to an overflow" with scenarios {
  with_server(bypass, () => {
    events = events_of(["overflow f dock 20", "disable p", "add f 10", "step 60000"])
    expect events.has("1220 rerouted c1 f dock") and events.has("2420 reached c1 q")
    expect events.last() == "3840 delivered c1 dock"
  })
}

test "a carton whose branches are all disabled takes the one that is enabled" with scenarios {
  with_server(bypass, () => {
    _ = events_of(["disable p", "disable q", "add f 10 dock", "step 5000"])
    expect rows_of("cartons") == ["carton c1 length=10 zones=f exit=dock", "ok"]
    expect routing_events_of(["enable q", "step 5000"]) == ["7620 delivered c1 dock"]
  })
}

test "a waiting carton goes back to the first branch when that is enabled" with scenarios {
  with_server(bypass, () => {
    add = "add f 10 dock"
    _ = events_of(["disable p", "hold q", add, "step 3000", add, "step 3000"])
    expect rows_of("cartons")
      == ["carton c1 length=10 zones=q exit=dock", "carton c2 length=10 zones=f exit=dock", "ok"]

    events = events_of(["enable p", "step 5000"])
    expect events.has("7200 reached c2 p") and events.last() == "8620 delivered c2 dock"
  })
}

test "a carton that is waiting for a branch takes the next as that is disabled" {
  var line = with_p_blocked()
  line.add("fork", 30, "dock")
  expect line.notable_events(300) == [] and line.zones_of(2) == "fork"
  line.disable("p")
  expect line.notable_events(300) == ["13020 delivered c2 dock"]
}

test "a disabled zone beyond a branch doesn't turn a carton away" {
  var line = Rig(long_bypass)
  line.disable("r")
  line.add("fork", 30, "dock")
  expect line.notable_events(500) == [] and line.zones_of(1) == "p"
}

test "a carton that was released keeps its way if the branch is then disabled" {
  var line = Rig(long_bypass)
  line.add("fork", 30, "dock")
  line.advance(60)
  line.disable("p")
  expect line.notable_events(500) == [] and line.zones_of(1) == "fork p"
}

test "a stray waits to go straight on into a disabled branch" {
  var line = Rig(long_bypass)
  line.disable("p")
  _ = line.drop("fork", 30)
  expect line.notable_events(500) == ["0 stray s1 fork"] and line.is_still()
}

test "a disabled branch becomes full, and is free as it's enabled" with scenarios {
  with_demo_line(() => {
    _ = events_of(["overflow divert reject 2000", "disable east1", "add in-a 40 east"])
    expect routing_events_of(["step 12000"]) == [
      "8400 lane_full divert east1",
      "8400 rerouted c1 divert reject was=east",
      "10420 delivered c1 reject",
    ]
    expect send("a", "enable east1\n") == "event 12 12000 lane_free divert east1\nok\n"
  })
}

test "branches that are all disabled become full in turn" with scenarios {
  with_server(bypass, () => {
    _ = events_of(["overflow f o 1000", "disable p", "disable q", "add f 10 dock"])
    expect routing_events_of(["step 60000"]) == [
      "2200 lane_full f p",
      "3200 lane_full f q",
      "3200 rerouted c1 f o was=dock",
      "4620 delivered c1 o",
    ]
  })
}
