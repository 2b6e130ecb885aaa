import ./helpers/layouts { fork, merge, straight }
import ./helpers/rig { Rig }
import ./line/wiring { CartonLength }
import ./report

const long_bypass = "fork 60 p q\np 60 r\nr 60 dock\nq 60 dock\ndock 60"
const two_diverts = "d1 60 d2 one\nd2 60 end two\none 60\ntwo 60\nend 60"

test "an exit is asked for as a carton without one is admitted or released into an overflow's divert" {
  var line = Rig("{fork}\n{two_diverts}")
  line.overflow("fork", "left", 3000)
  line.overflow("d1", "end", 3000)
  line.add("in", 30)
  line.add("d1", 30)
  expect line.notable_events(500) == ["0 needs_exit c2 d1", "1200 needs_exit c1 fork"]
}

test "no exit is asked for if the carton has one, or the overflow comes after it" {
  var line = Rig("{fork}\n{two_diverts}")
  line.overflow("fork", "left", 3000)
  line.add("in", 30, "right")
  line.add("d1", 30)
  line.overflow("d1", "end", 3000)
  expect line.notable_events(500) == ["4220 delivered c1 right"]
}

// Returns a conveyor at 4000 ms, with c1 held in p. Both p and q lead from `fork` to `dock`, and p
// also leads to `far`. The entry `side` is another divert that feeds p.
fn with_p_blocked() -> Rig {
  var line = Rig("""
    fork 60 p q spill
    side 60 p spill
    p 60 dock far
    q 60 dock
    dock 60
    far 60
    spill 60
    """)
  line.hold("p")
  line.add("fork", 30, "dock")
  _ = line.all_events(200)
  line
}

test "a carton takes the next branch once its own is full, even after the overflow is removed" {
  var line = with_p_blocked()
  line.overflow("fork", "spill", 50)
  line.add("fork", 30, "dock")
  expect line.notable_events(300) == ["6200 lane_full fork p", "9220 delivered c2 dock"]

  line.remove_overflow("fork")
  line.add("fork", 30, "dock")
  expect line.notable_events(300) == ["14220 delivered c3 dock"]
  line.add("fork", 30, "far")
  expect line.notable_events(300) == [] and line.zones_of(4) == "fork"
  line.vanish(:admitted(1))
  line.resume("p")
  expect line.notable_events(300)
    == ["22000 missing c1 p", "22000 lane_free fork p", "25020 delivered c4 far"]
}

test "a branch is full only for the divert that waited for it" {
  var line = with_p_blocked()
  line.overflow("side", "far", 50)
  line.add("side", 30, "dock")
  line.add("fork", 30, "dock")
  expect line.notable_events(500) == ["6200 lane_full side p"] and line.zones_of(3) == "fork"

  // The carton's wait began before there was an overflow.
  line.overflow("fork", "spill", 441)
  expect line.notable_events(0) == []
  line.overflow("fork", "spill", 440)
  expect line.notable_events(0) == ["14000 lane_full fork p"] and line.zones_of(3) == "fork q"
}

test "a branch that a rival takes as it clears is still freed, and the wait starts again" {
  (ticks, is_full): (Size, Bool) = each((20, true), (50, false))
  var line = with_p_blocked()
  line.overflow("side", "far", ticks)
  line.add("side", 30, "dock")
  line.add("fork", 30, "dock")
  expect line.notable_events(100).has("5600 lane_full side p") == is_full

  line.vanish(:admitted(1))
  expect line.notable_events(0).has("6000 lane_free side p") == is_full
    and line.zones_of(3) == "fork p"
  expect line.notable_events(500) == ["{6000 + ticks * 20} lane_full side p"]
}

test "a new exit starts a carton's wait again only if it changes the branch" {
  (exit, ms): (Str?, Int) = each(("far", 6200), (none, 7000))
  var line = with_p_blocked()
  line.overflow("fork", "spill", 50)
  line.add("fork", 30, exit)
  _ = line.all_events(100)
  line.assign(2, "dock")
  expect line.notable_events(100) == ["{ms} lane_full fork p"]
}

test "a stray never makes a branch full, and goes straight on even if that is" {
  var line = with_p_blocked()
  line.overflow("fork", "spill", 1)
  stray = line.drop("fork", 30)
  expect line.notable_events(100) == ["4000 stray s1 fork"]
  line.vanish(stray)

  line.add("fork", 30, "dock")
  expect line.notable_events(300).has("7220 lane_full fork p")
  _ = line.drop("fork", 30)
  expect line.notable_events(500) == ["12000 stray s2 fork"] and line.is_still()
}

test "a rerouted carton isn't asked for an exit, and may be assigned or rerouted again" {
  length: CartonLength = each(30, 100)
  var line = Rig(two_diverts)
  line.hold("end")
  line.add("d1", 30, "end")
  _ = line.all_events(200)
  line.overflow("d1", "two", 10)
  line.overflow("d2", "two", 10)
  line.add("d1", length)
  expect line.notable_events(100) == ["4000 needs_exit c2 d1", "5400 rerouted c2 d1 two"]
  line.assign(2, "end")
  expect line.notable_events(500) == [
    "6800 lane_full d2 end",
    "6800 rerouted c2 d2 two was=end",
    "{8020 + length * 20} delivered c2 two",
  ]
}

test "a carton's wait stays at zero while a jam stops it" {
  var line = Rig(fork)
  line.overflow("fork", "left", 50)
  line.add("in", 60)
  line.advance(100)
  line.slip(:admitted(1), 21)

  // This gives its front more time, so it reaches the divert just as its tail is overdue.
  line.vanish(line.drop("fork", 10))
  _ = line.all_events(0)
  expect line.all_events(400) == ["2820 reached c1 fork", "2820 jam c1 in"]
  line.retry("in")
  expect line.notable_events(50) == ["11000 rerouted c1 fork left"]
}

test "cartons queue behind an empty zone that is disabled" {
  var line = Rig(straight)
  line.disable("c")
  for _ in 0..2 {
    line.add("a", 30)
    expect line.notable_events(250) == []
  }

  expect [1, 2].map(number => line.zones_of(number)) == ["b", "a"] and line.is_still()
  expect report.answer(line.conveyor, :zones).lines().has("zone c beam=clear motor=off disabled")
  line.enable("c")
  expect line.notable_events(500) == ["13020 delivered c1 d", "14840 delivered c2 d"]
}

test "a disabled entry admits nothing, and only an entry is ready when it's enabled" {
  var line = Rig(straight)
  line.disable("a")
  line.disable("b")
  expect line.add("a", 30) fails :occupied
  line.enable("a")
  line.enable("b")
  expect line.all_events(0) == ["0 ready a"]
}

test "a carton that is waiting for a branch takes the next as that is disabled" {
  var line = with_p_blocked()
  line.add("fork", 30, "dock")
  expect line.notable_events(300) == [] and line.zones_of(2) == "fork"
  line.disable("p")
  expect line.notable_events(300) == ["13020 delivered c2 dock"]
}

test "a carton's wait starts again if disabling a branch changes the one that it wants" {
  (disabled, event): (Str, Str) =
    each(("p", "7000 lane_full fork q"), ("q", "6200 lane_full fork p"))
  var line = with_p_blocked()
  line.hold("q")
  _ = line.drop("q", 10)
  line.overflow("fork", "spill", 50)
  line.add("fork", 30, "dock")
  _ = line.all_events(100)
  line.disable(disabled)
  expect line.notable_events(50) == [event]
}

test "a disabled zone beyond a branch doesn't turn a carton away" {
  var line = Rig(long_bypass)
  line.disable("r")
  line.add("fork", 30, "dock")
  expect line.notable_events(500) == [] and line.zones_of(1) == "p"
}

test "a carton that was released keeps its way if the branch is then disabled" {
  var line = Rig(long_bypass)
  line.add("fork", 30, "dock")
  line.advance(60)
  line.disable("p")
  expect line.notable_events(500) == [] and line.zones_of(1) == "fork p"
}

test "a stray waits to go straight on into a disabled branch" {
  var line = Rig(long_bypass)
  line.disable("p")
  _ = line.drop("fork", 30)
  expect line.notable_events(500) == ["0 stray s1 fork"] and line.is_still()
}

test "whenever a zone that a carton holds is disabled, it stands still and is only delayed" {
  (length, zone): (CartonLength, Str) = (each(10, 20, 50), each("a", "b", "c"))
  for start in 0..=60 + length {
    var line = Rig("a 20 b\nb 20 c\nc 20")
    line.add("a", length)
    line.advance(start)
    if not line.zones_of(1).contains(zone) { continue }

    before = copy line.conveyor.plant.cartons
    line.disable(zone)
    expect line.is_still()
    expect line.notable_events(100) == []
      and line.is_still()
      and line.conveyor.plant.cartons == before
    line.enable(zone)
    expect line.notable_events(120) == ["{(161 + length) * 20} delivered c1 c"]
  }
}

test "a carton whose tail has just left a disabled zone carries on" {
  var line = Rig(straight)
  line.add("a", 30)
  line.advance(91)
  line.disable("a")
  expect line.notable_events(500) == ["5420 delivered c1 d"]
}

test "a long carton with its tail in a disabled zone leaves the merge to others" {
  var line = Rig("in 60 a\n{merge}")
  line.disable("m")
  line.add("in", 100)
  line.advance(200)
  line.disable("in")
  line.enable("m")
  line.add("b", 30)
  expect line.notable_events(300) == ["7020 delivered c2 m"] and line.zones_of(1) == "in a"
  line.enable("in")
  expect line.notable_events(300) == ["13220 delivered c1 m"]
}

test "a carton that a disabled zone has already released keeps the merge" {
  var line = Rig(merge)
  line.add("a", 30)
  line.add("b", 30)
  line.advance(60)
  line.disable("a")
  expect line.notable_events(440) == [] and line.zones_of(1) == "a m" and line.is_still()
  line.enable("a")
  expect line.notable_events(300) == ["11820 delivered c1 m", "13640 delivered c2 m"]
}

test "a long carton's wait at a divert stays at zero while its tail is in a disabled zone" {
  var line = Rig(fork)
  line.overflow("fork", "left", 50)
  line.add("in", 100)
  _ = line.all_events(160)
  line.disable("in")
  expect line.notable_events(340) == []
  line.enable("in")
  expect line.notable_events(50) == ["11000 rerouted c1 fork left"]
}

test "a stray waits in front of a carton that a disabled zone has stopped" {
  var line = Rig(straight)
  line.add("a", 30)
  line.advance(70)
  line.disable("a")
  _ = line.drop("b", 10)
  expect line.notable_events(430) == ["1400 stray s1 b"] and line.is_still()
  line.enable("a")
  expect line.notable_events(500) == ["12620 ejected s1 d", "14440 delivered c1 d"]
}

test "a carton that vanishes between beams in a disabled zone has just the rest of its time" {
  var line = Rig(straight)
  line.add("a", 30)
  line.advance(50)
  line.disable("a")
  line.vanish(:admitted(1))
  expect line.all_events(450) == []
  line.enable("a")
  expect line.all_events(300) == ["10600 missing c1 a", "14600 ready a"]
}

test "a disabled entry that is emptied by hand isn't ready until it's enabled" {
  var line = Rig("only 60")
  line.disable("only")
  stray = line.drop("only", 30)
  expect line.all_events(500) == ["0 stray s1 only"]
  line.vanish(stray)
  expect line.all_events(50) == ["10000 missing s1 only"]
  line.enable("only")
  expect line.all_events(0) == ["11000 ready only"]
}

// Returns a conveyor whose every tick panics partway through, as its plant has a beam too many.
pub fn miswired() -> Conveyor {
  Conveyor { ..Rig("a 60").conveyor, plant: Rig("a 60\nb 60").conveyor.plant }
}
