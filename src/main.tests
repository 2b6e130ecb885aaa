// These tests run the real main on a simulated network and clock.
import server/scenarios { checkpoint, send_sigterm, write_bytes }

const fork = "in 60 mid\nmid 60 left right\nleft 60\nright 60\n"

fn with_server(layout_text: Str, scenario: fn()) {
  scenarios.run(
    main,
    settings: ["--listen", "127.0.0.1:8090", "--layout", "line.txt"],
    files: [("line.txt", layout_text.bytes)],
    scenario,
  )
}

// Sends text on the named connection, which stays open, and returns what arrives within a second.
fn send(connection: Str, text: Str) -> Text {
  write_bytes(connection, text, 1s).bytes().utf8_lossy()
}

test "a caller can read the layout" with scenarios {
  with_server(fork, () => {
    expect send("a", "layout\n") == """
      zone in length=60 entry next=mid
      zone mid length=60 next=left,right
      zone left length=60 exit
      zone right length=60 exit
      ok

      """
  })
}

test "the demo line is played if no layout is given" with scenarios {
  scenarios.run(main, settings: ["--listen", "127.0.0.1:8090"], () => {
    expect send("a", "layout\n").contains("zone divert length=60 next=reject,east1,west1\n")
  })
}

test "a line that isn't a command, or is too long, closes the connection" with scenarios {
  with_server(fork, () => {
    unknown = write_bytes("a", "dance\nlayout\n", 1s)
    expect unknown.bytes() == "error unknown-command\n" and unknown.is_closed()
    long = write_bytes("b", "{"x".repeat(300)}\n", 1s)
    expect long.bytes() == "error line-too-long\n" and long.is_closed()
  })
}

test "a shutdown doesn't wait for an idle caller" with scenarios {
  with_server(fork, () => {
    expect send("a", "layout\n").ends_with("ok\n")
    since = checkpoint()
    send_sigterm()
    expect since.exit_codes() == [0]
    elapsed_ms = checkpoint().at - since.at
    expect elapsed_ms < 1000
  })
}
