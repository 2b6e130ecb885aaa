// Starts the built server for a script, and calls it.
import exec
import io
import net

pub type Caller { pub socket: net.Conn, unread: Text = "" }

pub fn Caller.new(port: net.Port) -> Caller { Caller { socket: net.connect("127.0.0.1", port) } }

// Sends a command, and returns the lines that come back, up to and including its reply.
pub fn Caller.ask(edit self, request: Str) -> List<Text> {
  @socket.add("{request}\n".bytes)
  @read_reply()
}

pub fn Caller.read_reply(edit self) -> List<Text> {
  var lines = List<Text>()
  loop {
    (line, rest) = @unread.cut('\n')
    remaining = rest else {
      @unread.add((@socket.next() else panic("no reply")).utf8_lossy())
      continue
    }

    lines.push(line)
    is_reply = line.starts_with("ok") or line.starts_with("error")
    @unread = remaining
    if is_reply { return lines }
  }
}

pub fn Caller.check(edit self, request: Str, wanted: Str) {
  reply = @ask(request).last() else panic("no reply")
  if not reply.starts_with(wanted) { panic("{request}: wanted {wanted}, and got {reply}") }
}

pub fn check_none_skipped(events: [Text]) {
  first = event_number(events[0])
  for at, line in events {
    if event_number(line) != first + at { panic("event {first + at} was skipped") }
  }
}

fn event_number(line: Str) -> Int { line.words().get(1)?.to_int() else panic("no event: {line}") }

pub fn with_server<E>(
  port: net.Port,
  layout: Str,
  limits: [exec.ResourceLimit] = [],
  work: fn() fails E,
) {
  program = Env.get("PROGRAM") else panic("PROGRAM isn't set")
  io.save("line.txt", layout)
  command = exec.any_program(program, ["--listen", "127.0.0.1:{port}", "--layout", "line.txt"])
  :started(server) = exec.start(command, exec.Start { output: :pipe, error: :inherit, limits })
    else panic("the server didn't start")
  if Exec.stream(server, :output)?.next() is none { panic("the server didn't start") }
  work()
  if exec.stop(server, :term, 10s) is not :exited(0) { panic("the server didn't stop cleanly") }
}
