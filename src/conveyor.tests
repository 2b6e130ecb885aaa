import ./helpers/layouts { fork, merge, straight }
import ./helpers/rig { Rig, with_p_blocked }
import ./line/wiring { CartonLength }
import ./report

const long_bypass = "fork 60 p q\np 60 r\nr 60 dock\nq 60 dock\ndock 60"

test "cartons queue behind an empty zone that is disabled" {
  var line = Rig(straight)
  line.disable("c")
  for _ in 0..2 {
    line.add("a", 30)
    expect line.notable_events(250) == []
  }

  expect [1, 2].map(number => line.zones_of(number)) == ["b", "a"] and line.is_still()
  expect report.answer(line.conveyor, :zones).lines().has("zone c beam=clear motor=off disabled")
  line.enable("c")
  expect line.notable_events(500) == ["13020 delivered c1 d", "14840 delivered c2 d"]
}

test "a disabled entry admits nothing, and only an entry is ready when it's enabled" {
  var line = Rig(straight)
  line.disable("a")
  line.disable("b")
  expect line.add("a", 30) fails :occupied
  line.enable("a")
  line.enable("b")
  expect line.all_events(0) == ["0 ready a"]
}

test "a carton that is waiting for a branch takes the next as that is disabled" {
  var line = with_p_blocked()
  line.add("fork", 30, "dock")
  expect line.notable_events(300) == [] and line.zones_of(2) == "fork"
  line.disable("p")
  expect line.notable_events(300) == ["13020 delivered c2 dock"]
}

test "a disabled zone beyond a branch doesn't turn a carton away" {
  var line = Rig(long_bypass)
  line.disable("r")
  line.add("fork", 30, "dock")
  expect line.notable_events(500) == [] and line.zones_of(1) == "p"
}

test "a carton that was released keeps its way if the branch is then disabled" {
  var line = Rig(long_bypass)
  line.add("fork", 30, "dock")
  line.advance(60)
  line.disable("p")
  expect line.notable_events(500) == [] and line.zones_of(1) == "fork p"
}

test "a stray waits to go straight on into a disabled branch" {
  var line = Rig(long_bypass)
  line.disable("p")
  _ = line.drop("fork", 30)
  expect line.notable_events(500) == ["0 stray s1 fork"] and line.is_still()
}

test "whenever a zone that a carton holds is disabled, it stands still and is only delayed" {
  (length, zone): (CartonLength, Str) = (each(10, 20, 50), each("a", "b", "c"))
  for start in 0..=60 + length {
    var line = Rig("a 20 b\nb 20 c\nc 20")
    line.add("a", length)
    line.advance(start)
    if not line.zones_of(1).contains(zone) { continue }

    before = copy line.conveyor.plant.cartons
    line.disable(zone)
    expect line.is_still()
    expect line.notable_events(100) == []
      and line.is_still()
      and line.conveyor.plant.cartons == before
    line.enable(zone)
    expect line.notable_events(120) == ["{(161 + length) * 20} delivered c1 c"]
  }
}

test "a carton whose tail has just left a disabled zone carries on" {
  var line = Rig(straight)
  line.add("a", 30)
  line.advance(91)
  line.disable("a")
  expect line.notable_events(500) == ["5420 delivered c1 d"]
}

test "a long carton with its tail in a disabled zone leaves the merge to others" {
  var line = Rig("in 60 a\n{merge}")
  line.disable("m")
  line.add("in", 100)
  line.advance(200)
  line.disable("in")
  line.enable("m")
  line.add("b", 30)
  expect line.notable_events(300) == ["7020 delivered c2 m"] and line.zones_of(1) == "in a"
  line.enable("in")
  expect line.notable_events(300) == ["13220 delivered c1 m"]
}

test "a carton that a disabled zone has already released keeps the merge" {
  var line = Rig(merge)
  line.add("a", 30)
  line.add("b", 30)
  line.advance(60)
  line.disable("a")
  expect line.notable_events(440) == [] and line.zones_of(1) == "a m" and line.is_still()
  line.enable("a")
  expect line.notable_events(300) == ["11820 delivered c1 m", "13640 delivered c2 m"]
}

test "a stray waits in front of a carton that a disabled zone has stopped" {
  var line = Rig(straight)
  line.add("a", 30)
  line.advance(70)
  line.disable("a")
  _ = line.drop("b", 10)
  expect line.notable_events(430) == ["1400 stray s1 b"] and line.is_still()
  line.enable("a")
  expect line.notable_events(500) == ["12620 ejected s1 d", "14440 delivered c1 d"]
}

test "a carton that vanishes between beams in a disabled zone has just the rest of its time" {
  var line = Rig(straight)
  line.add("a", 30)
  line.advance(50)
  line.disable("a")
  line.vanish(:admitted(1))
  expect line.all_events(450) == []
  line.enable("a")
  expect line.all_events(300) == ["10600 missing c1 a", "14600 ready a"]
}

test "a disabled entry that is emptied by hand isn't ready until it's enabled" {
  var line = Rig("only 60")
  line.disable("only")
  stray = line.drop("only", 30)
  expect line.all_events(500) == ["0 stray s1 only"]
  line.vanish(stray)
  expect line.all_events(50) == ["10000 missing s1 only"]
  line.enable("only")
  expect line.all_events(0) == ["11000 ready only"]
}

// Returns a conveyor whose every tick panics partway through, as its plant has a beam too many.
pub fn miswired() -> Conveyor {
  Conveyor { ..Rig("a 60").conveyor, plant: Rig("a 60\nb 60").conveyor.plant }
}
