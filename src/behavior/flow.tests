// Cartons with no fault: how they move, queue behind `hold`, take turns at merges and find exits.
import ../helpers/layouts { fork, merge, straight }
import ../helpers/rig { Rig }
import ../line/wiring { CartonLength }

test "a carton is followed from beam to beam, and delivered when its tail has left" {
  var line = Rig("a 60 b\nb 40")
  line.add("a", 30)
  expect line.all_events(500) == [
    "1200 reached c1 a",
    "1820 ready a",
    "2000 reached c1 b",
    "2620 truth left c1 b",
    "2620 delivered c1 b",
  ]
  expect line.is_still()
}

test "cartons queue behind a held zone, one to a zone, and leave in order" {
  var line = Rig(straight)
  line.hold("d")
  for _ in 0..4 {
    line.add("a", 59)
    expect line.notable_events(250) == []
  }

  expect [1, 2, 3, 4].map(number => line.zones_of(number)) == ["d", "c", "b", "a"]
  expect line.is_still()
  expect line.add("a", 30) fails :occupied

  line.resume("d")
  expect line.notable_events(500) == [
    "21200 delivered c1 d",
    "23600 delivered c2 d",
    "26000 delivered c3 d",
    "28400 delivered c4 d",
  ]
}

test "a hold doesn't stop a carton that the zone has released" {
  var line = Rig(straight)
  line.add("a", 30)
  line.advance(60)
  line.hold("a")
  expect line.notable_events(500) == ["5420 delivered c1 d"]
}

test "a long carton occupies every zone it covers" {
  (length, zones, behind): (CartonLength, Str, Str) =
    each((59, "d", "c"), (60, "c d", "b"), (150, "b c d", "a"))
  var line = Rig(straight)
  line.hold("d")
  line.add("a", length)
  expect line.notable_events(300) == []
  line.add("a", 20)
  expect line.notable_events(300) == []
  expect line.zones_of(1) == zones and line.zones_of(2) == behind
}

test "a carton that is longer than the whole line is delivered" {
  var line = Rig("a 20 b\nb 20")
  line.add("a", 300)
  expect line.notable_events(400) == ["6820 delivered c1 b"]
}

test "at a merge, the carton that reached its beam first goes first" {
  var line = Rig(merge)
  line.hold("m")
  for entry in ["a", "b", "a"] {
    line.add(entry, 30)
    expect line.notable_events(200) == []
  }

  line.resume("m")
  expect line.notable_events(300)
    == ["12620 delivered c1 m", "14440 delivered c2 m", "16260 delivered c3 m"]
}

test "of two cartons that reach a merge together, the one whose zone is listed first goes" {
  var line = Rig(merge)
  line.add("b", 30)
  line.add("a", 30)
  expect line.notable_events(300) == ["3020 delivered c2 m", "4840 delivered c1 m"]
}

test "a carton with no exit waits at a divert until it's given one" {
  var line = Rig(fork)
  line.add("in", 30)
  expect line.notable_events(500) == [] and line.zones_of(1) == "fork"
  line.assign(1, "right")
  expect line.notable_events(100) == ["11820 delivered c1 right"]
}

test "an exit can be changed until the carton is released from the divert" {
  var line = Rig(fork)
  line.add("in", 30, "left")
  line.advance(119)
  line.assign(1, "right")
  line.advance(1)
  expect line.assign(1, "left") fails :unreachable
  expect line.notable_events(100) == ["4220 delivered c1 right"]
  expect line.assign(1, "right") fails :no_such_carton
}

test "a carton is admitted only at an entry, and for an exit that it can get to" {
  var line = Rig("{fork}\napart 60")
  expect line.add("fork", 30) fails :not_an_entry
  expect line.add("in", 30, "fork") fails :not_an_exit
  expect line.add("in", 30, "apart") fails :unreachable
  expect line.conveyor.controller.ledger.admitted == 0
}
