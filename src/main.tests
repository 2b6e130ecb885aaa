// These tests run the real main on a simulated network and clock.
import tasks
import server/scenarios { checkpoint, send_sigterm, wait, write_bytes }
import ./bench
import ./helpers/caller { events_of, receive, routing_events_of, rows_of, send }
import ./helpers/layouts { fork }

pub fn with_server(layout_text: Str, scenario: fn()) {
  scenarios.run(
    main,
    settings: ["--listen", "127.0.0.1:8090", "--layout", "line.txt"],
    files: [("line.txt", layout_text.bytes)],
    scenario,
  )
}

pub fn with_demo_line(scenario: fn()) {
  scenarios.run(main, settings: ["--listen", "127.0.0.1:8090"], scenario)
}

test "a caller can read the layout" with scenarios {
  with_server(fork, () => {
    expect send("a", "layout\n") == """
      zone in length=60 entry next=fork
      zone fork length=60 next=left,right
      zone left length=60 exit
      zone right length=60 exit
      ok

      """
  })
}

test "the demo line is played if no layout is given" with scenarios {
  with_demo_line(() => {
    expect send("a", "layout\n").contains("zone divert length=60 next=reject,east1,west1\n")
  })
}

test "callers share one line, and see what the controller believes" with scenarios {
  with_server(fork, () => {
    expect send("a", "hold left\nadd in 70 left\nstep 4000\n") == "ok\nok c1\nok 4000\n"
    expect send("b", "add in 30\nstep 200\nzones\ncartons\n") == """
      ok c2
      ok 4200
      zone in beam=clear motor=on holds=c2
      zone fork beam=blocked motor=off holds=c1
      zone left beam=blocked motor=off holds=c1 held
      zone right beam=clear motor=off
      ok
      carton c1 length=70 zones=fork,left exit=left
      carton c2 length=30 zones=in
      ok

      """
    expect send("a", "resume left\nstep 9000\ncounts\n")
      == "ok\nok 13200\nok admitted=2 traveling=1 delivered=1 lost=0 strays=0\n"
    expect send("a", "assign c2 right\nstep 9000\ncounts\n")
      == "ok\nok 22200\nok admitted=2 traveling=0 delivered=2 lost=0 strays=0\n"
  })
}

test "a mistake or a refusal changes nothing, and leaves the connection open" with scenarios {
  with_server(fork, () => {
    expect send("a", "add in 5\nadd fork 30\nassign c1 left\ncounts\n") == """
      error bad_length
      error not_an_entry
      error no_such_carton
      ok admitted=0 traveling=0 delivered=0 lost=0 strays=0

      """
  })
}

test "of several callers who add at one entry at once, one is admitted" with scenarios {
  with_server(fork, () => {
    replies = simulate(only: [], () => tasks.map_index(3, i => send("caller-{i}", "add in 30\n")))
    expect replies.sorted() == ["error occupied\n", "error occupied\n", "ok c1\n"]
  })
}

test "every watcher gets the same events, and its own command's before the reply" with scenarios {
  with_server(fork, () => {
    expect send("listener", "watch\n") == "ok\n"
    wait(10m)  // A watcher isn't dropped for being quiet.

    events = "event 1 1200 reached c1 in\nevent 2 1820 ready in\n"
    expect send("a", "watch\nadd in 30\nstep 2000\n") == "ok\nok c1\n{events}ok 2000\n"
    expect receive("listener") == events
  })
}

test "a watcher can begin at an earlier event, but not at one still to come" with scenarios {
  with_server(fork, () => {
    expect send("a", "add in 30\nstep 2000\n") == "ok c1\nok 2000\n"
    expect send("b", "watch 0\nwatch 4\n") == "error no_such_event\n".repeat(2)
    expect send("b", "watch 2\n") == "event 2 1820 ready in\nok\n"
    expect send("c", "watch\n") == "ok\n"
  })
}

test "watchers who step at once each see every event once, in order" with scenarios {
  with_server(fork, () => {
    for i in 0..3 { expect send("caller-{i}", "watch\n") == "ok\n" }
    expect send("a", "add in 30 left\n") == "ok c1\n"
    replies = simulate(only: [], () => tasks.map_index(3, i => send("caller-{i}", "step 1000\n")))
    for i, reply in replies {
      expect "{reply}{receive("caller-{i}")}".lines().filter(line => line.starts_with("event"))
        == ["event 1 1200 reached c1 in", "event 2 1820 ready in", "event 3 2400 reached c1 fork"]
    }
  })
}

test "the line keeps real time from run to pause, and stands still otherwise" with scenarios {
  with_server(fork, () => {
    expect send("a", "watch\nadd in 30 right\n") == "ok\nok c1\n"
    wait(1m)
    started = checkpoint().at
    expect send("a", "run\nstep 20\n") == "ok 0\nerror not_paused\n"
    wait(5s)
    expect receive("a").ends_with(" 4220 delivered c1 right\n")

    elapsed_ms = checkpoint().at - started
    paused = send("a", "pause\n")
    played_ms = paused.trim().trim_prefix("ok ").to_int() else panic("no time")
    expect elapsed_ms - 40 <= played_ms <= elapsed_ms
    wait(1m)
    expect send("a", "step 0\n") == paused
  })
}

test "a carton stays where it is in a disabled zone, and goes on from there" with scenarios {
  with_demo_line(() => {
    _ = events_of(["add in-a 40 east", "step 2600", "disable a1"])
    expect events_of(["step 60000"]) == []
    expect rows_of("zones").has("zone a1 beam=clear motor=off holds=c1 disabled")
    expect rows_of("truth").has("carton c1 length=40 zones=a1 front=50 slip=0")

    events = events_of(["enable a1", "step 10000"])
    expect events.first() == "62800 reached c1 a1" and events.last() == "69620 delivered c1 east"
  })
}

test "cartons queue behind a disabled zone until it's enabled" with scenarios {
  with_demo_line(() => {
    _ = events_of(["disable trunk", "add in-a 40 east", "add in-b 40 west", "step 10000"])
    expect rows_of("cartons") == [
      "carton c1 length=40 zones=merge exit=east",
      "carton c2 length=40 zones=b1 exit=west",
      "ok",
    ]
    expect rows_of("zones").has("zone trunk beam=clear motor=off disabled")
    expect routing_events_of(["enable trunk", "step 10000"])
      == ["15620 delivered c1 east", "17640 delivered c2 west"]
  })
}

test "a disabled entry is occupied, and is ready once as it's enabled" with scenarios {
  with_demo_line(() => {
    expect send("a", "watch\ndisable in-a\ndisable in-a\n") == "ok\nok\nok\n"
    expect send("a", "add in-a 40 east\n") == "error occupied\n"
    expect send("a", "enable in-a\n") == "event 1 0 ready in-a\nok\n"
    expect send("a", "enable in-a\nadd in-a 40 east\n") == "ok\nok c1\n"
  })
}

test "a disabled branch becomes full, and is free as it's enabled" with scenarios {
  with_demo_line(() => {
    _ = events_of(["overflow divert reject 2000", "disable east1", "add in-a 40 east"])
    expect routing_events_of(["step 12000"]) == [
      "8400 lane_full divert east1",
      "8400 rerouted c1 divert reject was=east",
      "10420 delivered c1 reject",
    ]
    expect send("a", "enable east1\n") == "event 12 12000 lane_free divert east1\nok\n"
  })
}

// Runs a scenario from 3000 ms, when a carton is on the beam of a zone that is held and disabled.
fn with_held_and_disabled_zone(scenario: fn()) {
  with_demo_line(() => {
    _ = events_of(["hold a1", "add in-a 40 east", "step 3000", "disable a1"])
    expect rows_of("zones").has("zone a1 beam=blocked motor=off holds=c1 held disabled")
    scenario()
  })
}

test "resume doesn't enable a zone, and cartons that don't need it carry on" with scenarios {
  with_held_and_disabled_zone(() => {
    expect routing_events_of(["resume a1", "add in-b 40 west", "step 10000"])
      == ["12620 delivered c2 west"]
    expect rows_of("cartons") == ["carton c1 length=40 zones=a1 exit=east", "ok"]
    expect routing_events_of(["enable a1", "step 10000"]) == ["19820 delivered c1 east"]
  })
}

test "enable doesn't lift a hold" with scenarios {
  with_held_and_disabled_zone(() => {
    expect events_of(["enable a1", "step 10000"]) == []
    expect rows_of("zones").has("zone a1 beam=blocked motor=off holds=c1 held")
  })
}

test "a retry in a disabled zone is accepted, and runs once that is enabled" with scenarios {
  with_demo_line(() => {
    _ = events_of(["add in-a 40 east", "step 9300"])
    expect events_of(["slip c1 30", "step 1700"]) == ["10020 jam c1 east"]
    expect send("a", "disable east\nretry east\nstep 5000\n") == "ok\nok\nok 16000\n"
    expect rows_of("zones").has("zone east beam=blocked motor=off holds=c1 jam=retrying disabled")
    expect events_of(["enable east", "step 1000"])
      == ["16200 truth left c1 east", "16200 jam_cleared east", "16200 delivered c1 east"]
  })
}

test "a disabled zone's beam still works" with scenarios {
  with_demo_line(() => {
    expect events_of(["disable trunk", "drop trunk 20"]) == ["0 stray s1 trunk"]
    expect events_of(["step 5000"]) == []
    expect events_of(["vanish d1"]) == ["5000 missing s1 trunk"]
  })
}

test "disable and enable take just the name of a zone" with scenarios {
  verb: Str = each("disable", "enable")
  with_demo_line(() => {
    expect send("a", "{verb}\n{verb} a1 now\n{verb} nowhere\n")
      == "error bad_arguments\nerror bad_arguments\nerror no_such_zone\n"
  })
}

test "if several callers enable an entry at once, it's ready once" with scenarios {
  with_demo_line(() => {
    expect send("a", "watch\ndisable in-a\n") == "ok\nok\n"
    replies = simulate(only: [], () => tasks.map_index(3, i => send("b{i}", "enable in-a\n")))
    expect replies == ["ok\n", "ok\n", "ok\n"]
    expect receive("a") == "event 1 0 ready in-a\n"
  })
}

const bypass = "f 60 p q o\np 60 dock\nq 60 dock\ndock 60\no 60"

test "a carton goes round a disabled branch" with scenarios {
  with_server(bypass, () => {
    events = events_of(["disable p", "add f 10 dock", "step 60000"])
    expect events.has("2400 reached c1 q") and events.last() == "3820 delivered c1 dock"
  })
}

test "a carton goes round a disabled branch on its way to an overflow" with scenarios {
  with_server(bypass, () => {
    events = events_of(["overflow f dock 20", "disable p", "add f 10", "step 60000"])
    expect events.has("1220 rerouted c1 f dock") and events.has("2420 reached c1 q")
    expect events.last() == "3840 delivered c1 dock"
  })
}

test "a carton whose branches are all disabled takes the one that is enabled" with scenarios {
  with_server(bypass, () => {
    _ = events_of(["disable p", "disable q", "add f 10 dock", "step 5000"])
    expect rows_of("cartons") == ["carton c1 length=10 zones=f exit=dock", "ok"]
    expect routing_events_of(["enable q", "step 5000"]) == ["7620 delivered c1 dock"]
  })
}

test "branches that are all disabled become full in turn" with scenarios {
  with_server(bypass, () => {
    _ = events_of(["overflow f o 1000", "disable p", "disable q", "add f 10 dock"])
    expect routing_events_of(["step 60000"]) == [
      "2200 lane_full f p",
      "3200 lane_full f q",
      "3200 rerouted c1 f o was=dock",
      "4620 delivered c1 o",
    ]
  })
}

test "whatever is really on the line, callers are told just what a controller alone would say" (
  seed: u64,
) with scenarios {
  set_time_limit(120s)
  session = bench.random_session(seed)
  with_server(session.layout_text, () => {
    expect send("a", "watch\n") == "ok\n"
    expect bench.without_truth(send("a", session.commands))
      == session.answers.lines().map(line => copy line)
  })
}

test "a line that isn't a command, or is too long, closes the connection" with scenarios {
  with_server(fork, () => {
    unknown = write_bytes("a", "dance\nlayout\n", 1s)
    expect unknown.bytes() == "error unknown_command\n" and unknown.is_closed()
    long = write_bytes("b", "{"x".repeat(300)}\n", 1s)
    expect long.bytes() == "error line_too_long\n" and long.is_closed()
  })
}

test "a caller is dropped once it has been silent for a minute, and a watcher isn't"
    with scenarios {
  with_server(fork, () => {
    expect send("watcher", "watch\n") == "ok\n"
    for _ in 0..3 {
      expect send("a", "step 0\n") == "ok 0\n"
      wait(59s)
    }

    wait(1s)
    dropped = write_bytes("a", "", 1s)
    expect dropped.bytes().is_empty() and dropped.is_closed()
    wait(1h)
    expect send("b", "drop in 20\n") == "ok d1\n"
    expect receive("watcher") == "event 1 0 stray s1 in\n"
  })
}

// Returns a layout of this many bytes, most of which are a comment.
fn padded_layout(size: Size) -> Text { "only 60 #".pad_end(size, '-') }

test "a layout file may have 1 MiB" with scenarios {
  with_server(padded_layout(1_048_576), () => {
    expect send("a", "layout\n") == "zone only length=60 entry exit\nok\n"
  })
}

test "the server doesn't start on a layout file that is too large or invalid" with scenarios {
  (text, message): (Text, Str) = each(
    (padded_layout(1_048_577), "too large"),
    ("in 60\nout 5", "layout, line 2: a zone's length is from 20 to 1000 cm"),
  )
  scenarios.run(main, autostart: false, files: [("line.txt", text.bytes)], () => {
    refused = scenarios.run_command("--listen 127.0.0.1:8090 --layout line.txt")
    expect refused.exit_code == 1 and refused.stdout == ""
    expect refused.stderr.contains(message)
  })
}

test "a shutdown doesn't wait for an idle caller, a watcher or the clock" with scenarios {
  with_server(fork, () => {
    expect send("a", each("run\n", "pause\n")) == "ok 0\n"
    expect send("b", "watch\n") == "ok\n"
    since = checkpoint()
    send_sigterm()
    expect since.exit_codes() == [0]
    elapsed_ms = checkpoint().at - since.at
    expect elapsed_ms < 1000
  })
}
