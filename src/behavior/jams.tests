// Cartons that slip on a beam: how a jam stops them, and how `retry` or lifting them off ends it.
import server/scenarios
import ../helpers/caller { events_of, rows_of, send }
import ../helpers/events { only }
import ../helpers/layouts { straight }
import ../helpers/rig { Rig }
import ../line/wiring { CartonLength }
import ../main { with_demo_line, with_server }

test "a jam shows in its zone until a retry gets the carton off the beam" with scenarios {
  with_server("only 60", () => {
    expect send("a", "add only 30\nstep 1300\nretry only\nslip c1 50\nwatch\n")
      == "ok c1\nok 1300\nerror not_jammed\nok\nok\n"
    expect send("a", "step 5000\nzones\nretry only\nzones\nstep 5000\n") == """
      event 2 2220 jam c1 only
      ok 6300
      zone only beam=blocked motor=off holds=c1 jam=stopped
      ok
      ok
      zone only beam=blocked motor=on holds=c1 jam=retrying
      ok
      event 3 6900 truth left c1 only
      event 4 6900 jam_cleared only
      event 5 6900 delivered c1 only
      event 6 6900 ready only
      ok 11300

      """
  })
}

test "a slip of up to 20 cm only makes a carton late, wherever it happens" {
  length: CartonLength = each(10, 59, 60, 130)
  for ticks in 0..240 by 7 {
    var line = Rig(straight)
    line.add("a", length)
    line.advance(ticks)
    line.slip(:admitted(1), 20)
    expect line.notable_events(400) == ["{(240 + length + 1 + 20) * 20} delivered c1 d"]
  }
}

test "a slip is used up only by running rollers, and a new one replaces it" with scenarios {
  with_demo_line(() => {
    _ = events_of(["hold in-a", "add in-a 40 east", "step 1600"])
    expect events_of(["slip c1 500", "step 5000"]) == []
    expect rows_of("truth") == ["carton c1 length=40 zones=in-a front=80 slip=500", "ok"]
    expect events_of(["slip c1 15", "resume in-a", "step 200"]) == []
    expect rows_of("truth") == ["carton c1 length=40 zones=in-a front=80 slip=5", "ok"]
    expect only(["jam", "delivered"], events_of(["step 20000"])) == ["14920 delivered c1 east"]
  })
}

test "a slip of 21 cm on a beam is a jam, which holds back the cartons behind" {
  var line = Rig(straight)
  line.add("a", 30)
  line.advance(125)
  line.slip(:admitted(1), 21)
  line.add("a", 30)
  expect line.notable_events(3000) == ["3420 jam c1 b"] and line.is_still()
  expect line.zones_of(1) == "b c" and line.zones_of(2) == "a"

  line.retry("b")
  expect line.notable_events(500)
    == ["62520 jam_cleared b", "64920 delivered c1 d", "66740 delivered c2 d"]
}

test "a jam outlasts a retry that fails, and clears when the carton is lifted off" {
  var line = Rig(straight)
  line.add("a", 30)
  line.advance(65)
  line.slip(:admitted(1), 1000)
  expect line.notable_events(100) == ["2220 jam c1 a"]

  line.retry("a")
  expect line.notable_events(100) == ["4320 jam c1 a"]
  line.resume("a")
  expect line.conveyor.controller.zones[0].jam() == :stopped

  line.vanish(:admitted(1))
  expect line.notable_events(100) == ["5300 jam_cleared a", "5300 missing c1 a"]
}

test "a long carton whose front is overdue is jammed and not missing, and all its motors stop" {
  var line = Rig(straight)
  line.add("a", 200)
  line.advance(130)
  line.slip(:admitted(1), 1000)
  expect line.notable_events(500) == ["4000 jam c1 b"] and line.is_still()
  expect line.zones_of(1) == "a b c"

  line.slip(:admitted(1), 0)
  line.retry("b")
  expect line.notable_events(500) == ["16420 jam_cleared b", "18820 delivered c1 d"]
}

test "one retry restarts a carton that is jammed at two beams, and each clears by itself" {
  var line = Rig(straight)
  line.add("a", 100)
  line.advance(250)
  line.slip(:admitted(1), 1000)
  expect line.notable_events(100) == ["6020 jam c1 c"]
  line.retry("c")
  expect line.notable_events(200) == ["9420 jam c1 c", "9420 jam c1 d"]
  expect line.retry("a") fails :not_jammed

  line.slip(:admitted(1), 0)
  line.retry(each("c", "d"))
  expect line.notable_events(200)
    == ["11620 jam_cleared c", "12820 jam_cleared d", "12820 delivered c1 d"]
}

test "a carton that runs into a lost one is jammed, and the truth says why" {
  var line = Rig(straight)
  line.add("a", 30)
  line.advance(100)
  line.slip(:admitted(1), 1000)
  expect line.notable_events(100) == ["2800 missing c1 b"]
  line.add("a", 30)
  expect line.notable_events(200) == ["7000 truth contact c2 c1", "7820 jam c2 a"]
}

test "a carton that is lifted out of a jam at an exit isn't delivered" {
  var line = Rig("only 60")
  line.add("only", 30)
  line.advance(60)
  line.slip(:admitted(1), 1000)
  expect line.notable_events(100) == ["2220 jam c1 only"]
  line.vanish(:admitted(1))
  expect line.notable_events(0) == ["3200 jam_cleared only", "3200 missing c1 only"]
}

test "a carton that is lifted off an exit's beam after a retry isn't delivered" {
  ticks = each(0, 10)
  var line = Rig("only 60")
  line.add("only", 30)
  line.advance(60)
  line.slip(:admitted(1), 1000)
  expect line.notable_events(100) == ["2220 jam c1 only"]
  line.retry("only")
  line.advance(ticks)
  line.vanish(:admitted(1))
  ms = 3200 + ticks * 20
  expect line.notable_events(0) == ["{ms} jam_cleared only", "{ms} missing c1 only"]
}
