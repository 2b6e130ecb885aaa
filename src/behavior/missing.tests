// Cartons that vanish, and when they're reported missing. sweeps.tests has what follows that.
import server/scenarios
import ../helpers/caller { events_of, send }
import ../helpers/layouts { fork, straight }
import ../helpers/rig { Rig }
import ../main { with_demo_line, with_server }

test "a carton that vanishes is reported missing, and counted as lost" with scenarios {
  with_server(fork, () => {
    expect send("a", "watch\nadd in 30\nvanish c1\nvanish c1\nstep 6000\ncounts\n") == """
      ok
      ok c1
      ok
      error no_such_carton
      event 1 1600 missing c1 in
      event 2 5600 ready in
      ok 6000
      ok admitted=1 traveling=0 delivered=0 lost=1 strays=0

      """
  })
}

test "a carton that has vanished between beams is answered for just as one that is stuck there"
    with scenarios {
  with_demo_line(() => {
    _ = events_of(["add in-a 20 east", "step 2100"])
    expect events_of([each("vanish c1", "slip c1 1000")]) == []
    expect send("a", "assign c1 west\ncartons\ncounts\n") == """
      ok
      carton c1 length=20 zones=a1 exit=west
      ok
      ok admitted=1 traveling=1 delivered=0 lost=0 strays=0

      """
    expect send("a", "zones\n").lines().has("zone a1 beam=clear motor=on holds=c1")
    expect events_of(["step 2000"]) == ["3200 missing c1 a1"]
  })
}

test "a carton that vanishes between beams is missing once it's 20 cm overdue" {
  var line = Rig(straight)
  line.add("a", 30)
  line.advance(100)
  line.vanish(:admitted(1))
  expect line.notable_events(39) == [] and line.zones_of(1) == "b"
  expect line.notable_events(1) == ["2800 missing c1 b"] and line.zones_of(1) == ""
  expect line.conveyor.controller.ledger.lost == 1
  expect line.notable_events(199) == [] and not line.is_still()
  expect line.notable_events(1) == [] and line.is_still()
  expect line.vanish(:admitted(1)) fails :no_such_carton
}

test "a carton that vanishes from a beam is missing at once, and isn't delivered" {
  ticks = each(240, 255, 270)
  var line = Rig(straight)
  line.add("a", 30)
  line.advance(ticks)
  line.vanish(:admitted(1))
  expect line.notable_events(500) == ["{ticks * 20} missing c1 d"]
  expect line.conveyor.controller.ledger.delivered == 0
}

test "a long carton that vanishes is lost once, and frees all of its zones" {
  var line = Rig(straight)
  line.add("a", 150)
  line.advance(210)
  expect line.zones_of(1) == "a b c d"
  line.vanish(:admitted(1))
  expect line.notable_events(500) == ["4200 missing c1 c"]
  expect line.conveyor.controller.zones.all(zone => zone.is_clear())
}

test "a queue closes up when a carton is lifted out of it" {
  var line = Rig(straight)
  line.hold("d")
  for _ in 0..3 {
    line.add("a", 30)
    line.advance(250)
  }

  line.vanish(:admitted(2))
  expect line.notable_events(100) == ["15000 missing c2 c"] and line.zones_of(3) == "c"
}
