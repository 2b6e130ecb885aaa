// Loads that nobody announced: where they go, and what they do to the cartons around them.
import server/scenarios
import ../helpers/caller { events_of, rows_of, send }
import ../helpers/events { only, without }
import ../helpers/layouts { fork, merge, straight }
import ../helpers/rig { Rig }
import ../line/wiring { CartonLength }
import ../main { with_demo_line, with_server }

test "the controller calls a dropped carton a stray, and the truth has its own name"
    with scenarios {
  with_server(fork, () => {
    expect send("a", "watch\ndrop fork 60\ndrop fork 20\nstep 100\ntruth\n") == """
      ok
      error no_room
      event 1 0 stray s1 fork
      ok d1
      ok 100
      carton d1 length=20 zones=fork,left front=5 slip=0
      ok

      """
  })
}

test "a stray is carried straight on and ejected, and isn't counted as a carton" {
  var line = Rig(fork)
  _ = line.drop("in", 25)
  expect line.notable_events(500) == ["0 stray s1 in", "2920 ejected s1 left"]
  expect line.conveyor.controller.ledger.admitted == 0 and line.conveyor.controller.strays == 1
}

test "a stray waits its turn at a merge" {
  var line = Rig(merge)
  line.hold("m")
  for _ in 0..2 {
    line.add("b", 30)
    line.advance(200)
  }

  _ = line.drop("a", 30)
  line.resume("m")
  expect line.notable_events(300)
    == ["8000 stray s1 a", "8620 delivered c1 m", "10440 delivered c2 m", "12260 ejected s1 m"]
}

test "a stray ahead of a carton isn't taken for it" {
  var line = Rig(fork)
  line.add("in", 30, "right")
  line.advance(80)
  _ = line.drop("fork", 25)
  expect line.notable_events(500)
    == ["1600 stray s1 fork", "3320 ejected s1 left", "4220 delivered c1 right"]
}

test "a stray that is set down where a carton is due isn't taken for it" {
  var line = Rig(fork)
  line.add("in", 30, "right")
  line.advance(100)
  line.slip(:admitted(1), 20)
  line.advance(20)
  _ = line.drop("fork", 10)
  expect line.notable_events(500)
    == ["2400 stray s1 fork", "3820 ejected s1 left", "4620 delivered c1 right"]
}

test "a stray that has to wait stops the carton behind it in its zone" {
  var line = Rig(straight)
  line.hold("b")
  line.add("a", 30)
  line.advance(80)
  _ = line.drop("b", 25)
  expect line.notable_events(500) == ["1600 stray s1 b"] and line.is_still()
  line.resume("b")
  expect line.notable_events(500) == ["14520 ejected s1 d", "16340 delivered c1 d"]
}

test "two loads in one zone are listed from the front" with scenarios {
  with_demo_line(() => {
    _ = events_of(["hold a1", "add in-a 20 east", "step 2100", "drop a1 10"])
    expect rows_of("zones").has("zone a1 beam=blocked motor=off holds=s1,c1 held")
    expect only(["ejected", "delivered"], events_of(["resume a1", "step 12000"]))
      == ["7120 ejected s1 reject", "9940 delivered c1 east"]
  })
}

test "a stray keeps cartons out of its zone until it's lifted off" {
  var line = Rig(straight)
  line.hold("b")
  stray = line.drop("b", 25)
  line.add("a", 30)
  expect line.notable_events(200) == ["0 stray s1 b"] and line.zones_of(1) == "a"
  line.vanish(stray)
  expect line.notable_events(200) == ["4000 missing s1 b"] and line.zones_of(1) == "b"
  expect line.conveyor.controller.ledger.lost == 0
}

test "a stray that is lifted off an exit's beam is missing, and isn't ejected" {
  var line = Rig("only 60")
  stray = line.drop("only", 40)
  line.advance(20)
  line.vanish(stray)
  expect line.notable_events(0) == ["0 stray s1 only", "400 missing s1 only"]
}

test "a carton waits behind a stuck stray, and is delivered once that's lifted off" with scenarios {
  with_demo_line(() => {
    _ = events_of(["add in-a 20 east", "step 2100", "drop a1 10", "slip d1 1000"])
    expect events_of(["step 5000"]) == ["2600 truth contact c1 d1", "3700 jam s1 a1"]
    expect send("a", "cartons\n") == "carton c1 length=20 zones=a1 exit=east\nok\n"

    events = events_of(["vanish d1", "step 10000"])
    expect events[..3] == ["7100 jam_cleared a1", "7100 missing s1 a1", "7320 reached c1 a1"]
    expect events.last() == "13740 delivered c1 east"
    expect send("a", "counts\n") == "ok admitted=1 traveling=0 delivered=1 lost=0 strays=1\n"
  })
}

test "a stray waits behind a stuck stray, as a carton does" with scenarios {
  with_demo_line(() => {
    _ = events_of(["drop in-a 20", "step 500", "drop a1 10", "slip d2 1000"])
    expect events_of(["step 5000", "vanish d2"])
      == ["1000 truth contact d1 d2", "2100 jam s2 a1", "5500 jam_cleared a1", "5500 missing s2 a1"]

    events = events_of(["step 10000"])
    expect events.first() == "5720 reached s1 a1" and events.last() == "10940 ejected s1 reject"
    expect not events.any(event => event.contains("missing"))
  })
}

test "a carton that has gone from behind a stuck stray is missing after its whole time again"
    with scenarios {
  with_demo_line(() => {
    _ = events_of(["add in-a 20 east", "step 2100", "drop a1 10", "slip d1 1000"])
    expect events_of(["vanish c1", "step 5000", "vanish d1"])
      == ["3700 jam s1 a1", "7100 jam_cleared a1", "7100 missing s1 a1"]
    expect send("a", "cartons\n") == "carton c1 length=20 zones=a1 exit=east\nok\n"
    expect events_of(["step 10000"]) == ["8700 missing c1 a1"]
  })
}

test "a stray that rolls off a beam gives new time to a carton that wasn't late" with scenarios {
  with_demo_line(() => {
    events = events_of(["add in-a 20 east", "step 2100", "drop a1 10", "vanish c1", "step 10000"])
    expect only(["missing"], events) == ["3920 missing c1 a1"]
  })
}

test "a carton has its whole time again each time that a stray clears its beam" {
  var line = Rig("only 60")
  line.add("only", 30)
  line.vanish(:admitted(1))
  for _ in 0..3 {
    line.advance(79)
    line.vanish(line.drop("only", 10))
  }

  expect line.notable_events(79).all(text => not text.contains("c1"))
  expect line.add("only", 30) fails :occupied
  expect line.notable_events(1) == ["{(3 * 79 + 80) * 20} missing c1 only"]
}

test "a stray's going doesn't change when a carton is due" {
  var line = Rig("only 60")
  line.add("only", 30)
  line.advance(40)
  line.vanish(line.drop("only", 10))
  expect line.all_events(20) == ["800 stray s1 only", "800 missing s1 only", "1200 reached c1 only"]
}

test "a beam that clears in the tick when a carton's time runs out gives it more" {
  length: CartonLength = each(30, 200)
  var line = Rig("a 60 b\nb 60")
  line.add("a", length)
  line.advance(100)
  line.slip(:admitted(1), 40)
  line.slip(line.drop("b", 10), 29)
  expect line.notable_events(40) == ["2000 stray s1 b", "2800 ejected s1 b"]
}

test "a carton that passes a beam as one with a stray is lost" with scenarios {
  with_demo_line(() => {
    _ = events_of(["add in-a 20 east", "step 2580", "drop a1 10"])
    expect without(["reached s1"], events_of(["step 10000"])) == [
      "4820 missing c1 a1",
      "7600 truth left d1 reject",
      "8020 truth left c1 reject",
      "8020 ejected s1 reject",
    ]
  })
}

test "a carton that a stray holds up on the beam behind is jammed until it's retried"
    with scenarios {
  with_demo_line(() => {
    expect events_of(["add in-a 100 east", "step 2100", "drop a1 10", "slip d1 1000", "step 5000"])
      == [
        "1600 reached c1 in-a",
        "2100 stray s1 a1",
        "2600 truth contact c1 d1",
        "3200 jam c1 in-a",
      ]
    expect events_of(["vanish d1"]) == ["7100 missing s1 a1"]
    expect events_of(["step 1000"]) == []

    events = events_of(["retry in-a", "step 12000"])
    expect events[..2] == ["8320 reached c1 a1", "9140 jam_cleared in-a"]
    expect events.last() == "16340 delivered c1 east"
  })
}

test "a stray may block a beam for as long as the longest carton could" {
  var line = Rig("only 60")
  line.slip(line.drop("only", 10), 1000)
  expect line.notable_events(500) == ["0 stray s1 only", "{(301 + 20) * 20} jam s1 only"]
}

test "a stray in the zone under a jammed carton's front waits for the retry" {
  var line = Rig(straight)
  line.add("a", 200)
  line.advance(130)
  line.slip(:admitted(1), 1000)
  expect line.notable_events(500) == ["4000 jam c1 b"] and line.zones_of(1) == "a b c"

  _ = line.drop("c", 25)
  expect line.is_still()
  expect line.notable_events(500) == ["12600 stray s1 c"] and line.is_still()

  line.slip(:admitted(1), 0)
  line.retry("b")
  expect line.notable_events(500)
    == ["24320 ejected s1 d", "27140 jam_cleared b", "29540 delivered c1 d"]
}

test "a jam stops a stray that is leaving the carton's zone, which isn't then called overdue" {
  var line = Rig(straight)
  line.add("a", 200)
  line.advance(130)
  line.slip(:admitted(1), 1000)
  line.advance(49)
  _ = line.drop("c", 25)
  expect line.notable_events(500) == ["3580 stray s1 c", "4000 jam c1 b"] and line.is_still()

  line.vanish(:admitted(1))
  expect line.notable_events(500)
    == ["13580 jam_cleared b", "13580 missing c1 b", "14880 ejected s1 d"]
}
