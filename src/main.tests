// Tests of the protocol, and of starting and stopping. They run the real main on a simulated
// network and clock. What happens on the line is tested in behavior/.
import tasks
import server/scenarios { checkpoint, send_sigterm, wait, write_bytes }
import ./helpers/caller { receive, send }
import ./helpers/layouts { fork }

pub fn with_server(layout_text: Str, scenario: fn()) {
  scenarios.run(
    main,
    settings: ["--listen", "127.0.0.1:8090", "--layout", "line.txt"],
    files: [("line.txt", layout_text.bytes)],
    scenario,
  )
}

pub fn with_demo_line(scenario: fn()) {
  scenarios.run(main, settings: ["--listen", "127.0.0.1:8090"], scenario)
}

test "a caller can read the layout" with scenarios {
  with_server(fork, () => {
    expect send("a", "layout\n") == """
      zone in length=60 entry next=fork
      zone fork length=60 next=left,right
      zone left length=60 exit
      zone right length=60 exit
      ok

      """
  })
}

test "the demo line is played if no layout is given" with scenarios {
  with_demo_line(() => {
    expect send("a", "layout\n").contains("zone divert length=60 next=reject,east1,west1\n")
  })
}

test "callers share one line, and see what the controller believes" with scenarios {
  with_server(fork, () => {
    expect send("a", "hold left\nadd in 70 left\nstep 4000\n") == "ok\nok c1\nok 4000\n"
    expect send("b", "add in 30\nstep 200\nzones\ncartons\n") == """
      ok c2
      ok 4200
      zone in beam=clear motor=on holds=c2
      zone fork beam=blocked motor=off holds=c1
      zone left beam=blocked motor=off holds=c1 held
      zone right beam=clear motor=off
      ok
      carton c1 length=70 zones=fork,left exit=left
      carton c2 length=30 zones=in
      ok

      """
    expect send("a", "resume left\nstep 9000\ncounts\n")
      == "ok\nok 13200\nok admitted=2 traveling=1 delivered=1 lost=0 strays=0\n"
    expect send("a", "assign c2 right\nstep 9000\ncounts\n")
      == "ok\nok 22200\nok admitted=2 traveling=0 delivered=2 lost=0 strays=0\n"
  })
}

test "a mistake or a refusal changes nothing, and leaves the connection open" with scenarios {
  with_server(fork, () => {
    expect send("a", "add in 5\nadd fork 30\nassign c1 left\ncounts\n") == """
      error bad_length
      error not_an_entry
      error no_such_carton
      ok admitted=0 traveling=0 delivered=0 lost=0 strays=0

      """
  })
}

test "of several callers who add at one entry at once, one is admitted" with scenarios {
  with_server(fork, () => {
    replies = simulate(only: [], () => tasks.map_index(3, i => send("caller-{i}", "add in 30\n")))
    expect replies.sorted() == ["error occupied\n", "error occupied\n", "ok c1\n"]
  })
}

test "every watcher gets the same events, and its own command's before the reply" with scenarios {
  with_server(fork, () => {
    expect send("listener", "watch\n") == "ok\n"
    wait(10m)  // A watcher isn't dropped for being quiet.

    events = "event 1 1200 reached c1 in\nevent 2 1820 ready in\n"
    expect send("a", "watch\nadd in 30\nstep 2000\n") == "ok\nok c1\n{events}ok 2000\n"
    expect receive("listener") == events
  })
}

test "a watcher can begin at an earlier event, but not at one still to come" with scenarios {
  with_server(fork, () => {
    expect send("a", "add in 30\nstep 2000\n") == "ok c1\nok 2000\n"
    expect send("b", "watch 0\nwatch 4\n") == "error no_such_event\n".repeat(2)
    expect send("b", "watch 2\n") == "event 2 1820 ready in\nok\n"
    expect send("c", "watch\n") == "ok\n"
  })
}

test "watchers who step at once each see every event once, in order" with scenarios {
  with_server(fork, () => {
    for i in 0..3 { expect send("caller-{i}", "watch\n") == "ok\n" }
    expect send("a", "add in 30 left\n") == "ok c1\n"
    replies = simulate(only: [], () => tasks.map_index(3, i => send("caller-{i}", "step 1000\n")))
    for i, reply in replies {
      expect "{reply}{receive("caller-{i}")}".lines().filter(line => line.starts_with("event"))
        == ["event 1 1200 reached c1 in", "event 2 1820 ready in", "event 3 2400 reached c1 fork"]
    }
  })
}

test "the line keeps real time from run to pause, and stands still otherwise" with scenarios {
  with_server(fork, () => {
    expect send("a", "watch\nadd in 30 right\n") == "ok\nok c1\n"
    wait(1m)
    started = checkpoint().at
    expect send("a", "run\nstep 20\n") == "ok 0\nerror not_paused\n"
    wait(5s)
    expect receive("a").ends_with(" 4220 delivered c1 right\n")

    elapsed_ms = checkpoint().at - started
    paused = send("a", "pause\n")
    played_ms = paused.trim().trim_prefix("ok ").to_int() else panic("no time")
    expect elapsed_ms - 40 <= played_ms <= elapsed_ms
    wait(1m)
    expect send("a", "step 0\n") == paused
  })
}

test "a line that isn't a command, or is too long, closes the connection" with scenarios {
  with_server(fork, () => {
    unknown = write_bytes("a", "dance\nlayout\n", 1s)
    expect unknown.bytes() == "error unknown_command\n" and unknown.is_closed()
    long = write_bytes("b", "{"x".repeat(300)}\n", 1s)
    expect long.bytes() == "error line_too_long\n" and long.is_closed()
  })
}

test "a line may have tabs, end in CRLF, and have 256 bytes but no more" with scenarios {
  with_demo_line(() => {
    expect send("a", "watch\nadd\tin-a\t40\teast\r\n") == "ok\nok c1\n"
    expect send("a", "{"counts".pad_end(256)}\n")
      == "ok admitted=1 traveling=1 delivered=0 lost=0 strays=0\n"
    long = write_bytes("a", "{"counts".pad_end(257)}\n", 1s)
    expect long.bytes() == "error line_too_long\n" and long.is_closed()
  })
}

test "a caller is dropped once it has been silent for a minute, and a watcher isn't"
    with scenarios {
  with_server(fork, () => {
    expect send("watcher", "watch\n") == "ok\n"
    for _ in 0..3 {
      expect send("a", "step 0\n") == "ok 0\n"
      wait(59s)
    }

    wait(1s)
    dropped = write_bytes("a", "", 1s)
    expect dropped.bytes().is_empty() and dropped.is_closed()
    wait(1h)
    expect send("b", "drop in 20\n") == "ok d1\n"
    expect receive("watcher") == "event 1 0 stray s1 in\n"
  })
}

// Returns a layout of this many bytes, most of which are a comment.
fn padded_layout(size: Size) -> Text { "only 60 #".pad_end(size, '-') }

test "a layout file may have 1 MiB" with scenarios {
  with_server(padded_layout(1_048_576), () => {
    expect send("a", "layout\n") == "zone only length=60 entry exit\nok\n"
  })
}

test "the server doesn't start on a layout file that is too large or invalid" with scenarios {
  (text, message): (Text, Str) = each(
    (padded_layout(1_048_577), "too large"),
    ("in 60\nout 5", "layout, line 2: a zone's length is from 20 to 1000 cm"),
  )
  scenarios.run(main, autostart: false, files: [("line.txt", text.bytes)], () => {
    refused = scenarios.run_command("--listen 127.0.0.1:8090 --layout line.txt")
    expect refused.exit_code == 1 and refused.stdout == ""
    expect refused.stderr.contains(message)
  })
}

test "the server says why it doesn't start on a bad option or a missing file" with scenarios {
  (arguments, exit_code, named): (Str, Int, Str) = each(
    ("", 2, "--listen"),
    ("--listen 127.0.0.1:8090 --dance", 2, "--dance"),
    ("--listen 127.0.0.1:8090 --layout absent.txt", 1, "absent.txt"),
  )
  scenarios.run(main, autostart: false, () => {
    refused = scenarios.run_command(arguments)
    expect refused.exit_code == exit_code and refused.stdout == ""
    expect refused.stderr.contains(named)
  })
}

test "event numbers and carton names start again when the server restarts" with scenarios {
  with_demo_line(() => {
    session = "watch\nadd in-a 40 east\nstep 1600\n"
    answers = "ok\nok c1\nevent 1 1600 reached c1 in-a\nok 1600\n"
    expect send("before", session) == answers
    scenarios.kill()
    scenarios.start([])
    expect send("after", session) == answers
  })
}

test "a shutdown doesn't wait for an idle caller, a watcher or the clock" with scenarios {
  with_server(fork, () => {
    expect send("a", each("run\n", "pause\n")) == "ok 0\n"
    expect send("b", "watch\n") == "ok\n"
    since = checkpoint()
    send_sigterm()
    expect since.exit_codes() == [0]
    elapsed_ms = checkpoint().at - since.at
    expect elapsed_ms < 1000
  })
}
