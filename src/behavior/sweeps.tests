// Cartons that slip between beams, and the sweep that looks for one once it's reported missing.
import server/scenarios
import ../helpers/caller { events_of, routing_events_of, rows_of, send }
import ../helpers/events { without }
import ../helpers/layouts { fork, straight }
import ../helpers/rig { Rig }
import ../line/wiring { CartonLength }
import ../main { with_demo_line }

test "a carton isn't sent into one that has slipped" with scenarios {
  with_demo_line(() => {
    expect events_of(["add in-a 20 east", "step 2100", "slip c1 70", "step 2000"]).last()
      == "3200 missing c1 a1"
    rows = rows_of("zones")

    events = events_of(["add in-a 40 west", "step 30000"])
    expect without(["reached"], events) == [
      "4200 stray s1 a1",
      "6520 ready in-a",
      "9420 truth left c1 reject",
      "9420 ejected s1 reject",
      "13720 truth left c2 west",
      "13720 delivered c2 west",
    ]
    expect send("a", "counts\n") == "ok admitted=2 traveling=0 delivered=1 lost=1 strays=1\n"
    expect rows.has("zone a1 beam=clear motor=on sweeping")
  })
}

test "an entry where a carton has slipped is ready only once it can take another" with scenarios {
  with_demo_line(() => {
    expect events_of(["add in-a 100 east", "slip c1 21", "step 2000"]) == ["2000 missing c1 in-a"]
    expect send("a", "add in-a 40 east\n") == "error occupied\n"
    expect without(["reached"], events_of(["step 20000"])) == [
      "2020 stray s1 in-a",
      "4040 ready in-a",
      "10040 truth left c1 reject",
      "10040 ejected s1 reject",
    ]
    expect send("a", "add in-a 40 east\n") == "ok c2\n"
  })
}

test "a carton that a sweep finds at an exit is ejected as a stray, and stays lost" with scenarios {
  with_demo_line(() => {
    _ = events_of(["add in-a 40 east", "step 8500"])
    expect events_of(["slip c1 30", "step 5000"]) == [
      "9200 missing c1 east",
      "9400 stray s1 east",
      "10220 truth left c1 east",
      "10220 ejected s1 east",
    ]
    expect send("a", "counts\n") == "ok admitted=1 traveling=0 delivered=0 lost=1 strays=1\n"
  })
}

test "a sweep at a merge keeps the other line waiting" with scenarios {
  with_demo_line(() => {
    _ = events_of(["add in-a 20 east", "add in-b 20 west", "step 3400"])
    expect events_of(["vanish c1", "step 4980"]) == ["4400 missing c1 merge"]
    expect rows_of("cartons") == ["carton c2 length=20 zones=b1 exit=west", "ok"]
    expect events_of(["step 20"]) == []
    expect rows_of("cartons") == ["carton c2 length=20 zones=b1,merge exit=west", "ok"]
    expect routing_events_of(["step 10000"]) == ["14820 delivered c2 west"]
  })
}

test "a sweep finds a carton that has slipped 220 cm, in its last tick" with scenarios {
  with_demo_line(() => {
    expect events_of(["add in-a 40 east", "slip c1 220", "step 10000"])[..3]
      == ["2000 missing c1 in-a", "6000 stray s1 in-a", "6820 ready in-a"]
  })
}

test "wherever a carton slips by up to 220 cm, the one that follows it is delivered untouched" {
  (length, slip): (CartonLength, Size) = (each(10, 59, 130), each(21, 70, 220))
  for start in 0..170 + length by 3 {
    var line = Rig("a 60 b\nb 90 c\nc 20")
    line.add("a", length)
    for tick in 0..900 {
      if tick == start { line.slip(:admitted(1), slip) }
      if line.conveyor.controller.ledger.admitted == 1
          and line.conveyor.controller.zones[0].is_clear() {
        line.add("a", 30)
      }

      if line.conveyor.controller.zones.find_where(zone => zone.jam() == :stopped) is some(id) {
        line.conveyor.retry(id)
      }

      line.advance(1)
    }

    events = line.notable_events(0)
    expect not events.any(event => event.contains("contact"))
    expect events.any(event => event.ends_with("delivered c2 c"))
      and line.conveyor.plant.cartons.is_empty()
  }
}

test "a carton that slips 221 cm is left unseen" with scenarios {
  with_demo_line(() => {
    expect events_of(["add in-a 40 east", "slip c1 221", "step 10000"])
      == ["2000 missing c1 in-a", "6000 ready in-a"]
    expect rows_of("truth") == ["carton c1 length=40 zones=in-a front=79 slip=0", "ok"]
  })
}

test "a carton that outlasts its sweep turns up as a stray ahead of the next" {
  var line = Rig(fork)
  line.add("in", 30, "right")
  line.advance(100)
  line.slip(:admitted(1), 221)
  expect line.notable_events(300) == ["2800 missing c1 fork"]

  line.add("in", 30, "right")
  expect line.notable_events(500)
    == ["9220 stray s1 fork", "11040 ejected s1 left", "12220 delivered c2 right"]
  expect line.conveyor.controller.ledger.lost == 1
}

test "a carton that outlasts its sweep before it has come in has to be lifted off" {
  var line = Rig(straight)
  line.add("a", 30)
  line.slip(:admitted(1), 1000)
  expect line.notable_events(280) == ["1600 missing c1 a"]
  expect line.add("a", 30) fails :no_room
  expect line.conveyor.controller.ledger.admitted == 1

  line.vanish(:admitted(1))
  line.add("a", 30)
}

test "a carton that is lifted off a beam starts no sweep" with scenarios {
  with_demo_line(() => {
    expect events_of(["add in-a 40 east", "step 1700", "vanish c1"])
      == ["1600 reached c1 in-a", "1700 missing c1 in-a", "1700 ready in-a"]
    expect not rows_of("zones").any(row => row.contains("sweeping"))
  })
}

test "disable pauses a sweep, and hold doesn't" with scenarios {
  with_demo_line(() => {
    expect events_of(["add in-a 40 east", "vanish c1", "step 3000"]) == ["2000 missing c1 in-a"]
    expect events_of(["hold in-a", "step 1000", "disable in-a"]) == []
    expect rows_of("zones").has("zone in-a beam=clear motor=off sweeping held disabled")
    expect events_of(["step 10000", "enable in-a"]) == []
    expect events_of(["step 5000"]) == ["16000 ready in-a"]
  })
}

test "a stray that is set down on the beam ends a sweep" {
  var line = Rig("only 60")
  line.add("only", 30)
  line.vanish(:admitted(1))
  expect line.notable_events(100) == ["1600 missing c1 only"]
  line.vanish(line.drop("only", 10))
  expect line.all_events(0) == ["2000 stray s1 only", "2000 missing s1 only", "2000 ready only"]
  expect line.is_still()
}

test "a branch that is swept for a stray can become full, and is free when the sweep ends" {
  var line = Rig(fork)
  line.overflow("fork", "right", 50)
  stray = line.drop("fork", 10)
  line.advance(20)
  line.vanish(stray)
  line.add("in", 30, "left")
  expect line.notable_events(500) == [
    "0 stray s1 fork",
    "1600 missing s1 left",
    "3800 lane_full fork left",
    "3800 rerouted c1 fork right was=left",
    "5600 lane_free fork left",
    "5620 delivered c1 right",
  ]
}
