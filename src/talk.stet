// Handles one connection: it reads each line, runs it, and sends the reply.
import net
import shared_state
import tasks
import server/listener
import ./command { Action, Command, Mistake }
import ./control/controller
import ./conveyor { Event }
import ./line/layout { Layout }
import ./plant
import ./report
import ./state { Shared, event_added }

const max_line_size = 256
const events_per_send = 200

pub const options: listener.Options = listener.Options {
  shutdown_timeout: 4s,
  // A limit here would cut a long step short. The layout and max_step_ms bound its work.
  limits: tasks.Limits { cpu: :per_slice(forever) },
  files_per_connection: 0,
}

type Session {
  next_event: Int? = none,   // The caller's place in the event log, once it has asked to watch.
  copied: List<Event> = [],  // Events from that place on, which are about to be sent.
}

// The log has dropped events that a watcher hadn't been sent.
data FellBehind {}

pub fn handle_connection(edit connection: listener.Connection, line: Layout) {
  serve_requests(edit connection, line) catch FellBehind(_) {
    connection.send("error fell_behind\n")
  }
}

fn serve_requests(edit connection: listener.Connection, line: Layout) {
  var session = Session {}
  loop {
    parsed = command.parse(
      line,
      session.next_request(edit connection, line),
    ) catch Mistake(mistake) {
      connection.send("error {mistake.name}\n")

      // Such a caller may be speaking some other protocol.
      if mistake is :unknown_command { return }
      continue
    }

    reply = session.run(edit connection, line, parsed)
    connection.send(reply)
  }
}

// Waits for the caller's next line, and meanwhile sends it the events that it's watching for.
fn Session.next_request(edit self, edit connection: listener.Connection, line: Layout) -> List<u8> {
  loop {
    connection.mark_idle()  // A shutdown doesn't wait for a connection that is between requests.
    next_event = @next_event else return connection.read_line(max_line_size)

    connection.idle_timeout = forever  // A watcher may only listen. TCP keepalive drops a dead one.
    request = connection.read_line_or(max_line_size, event_added, () => log_end() > next_event)
    if request is some(bytes) { return bytes }
    @send_events(edit connection, line)
  }
}

// Sends a watcher the events that have happened by now, and not those that happen as it waits. Any
// that it hasn't copied are read from the log a batch at a time, since there may be very many.
fn Session.send_events(edit self, edit connection: listener.Connection, line: Layout) {
  first = @next_event else return
  end = log_end()
  for start in first..end by events_per_send {
    stop = min(start + events_per_send, end)
    events = @copied.slice(start - first, stop - first) else events_between(start, stop)
    connection.send(report.event_lines(line, start, events))
  }

  @next_event = end
  @copied = []
}

// Copies the events that a watcher is owed, so that it no longer matters if the log drops them.
fn Session.copy_events(edit self) {
  first = @next_event else return
  @copied.append(events_between(first + @copied.size, log_end()))
}

fn log_end() -> Int { shared_state.read(Shared, state => state.log.end()) }

fn events_between(start: Int, end: Int) -> List<Event> {
  shared_state.read(Shared, state => state.log.between(start, end)) else fail FellBehind {}
}

// Returns the reply. A command's events come before that, so a caller knows when it has them all.
fn Session.run(
  edit self,
  edit connection: listener.Connection,
  line: Layout,
  parsed: Command,
) -> Text {
  reply = match parsed {
    :query(query) => shared_state.read(Shared, state => report.answer(state.conveyor, query))
    :act(action) => @act_and_copy_events(action)
    :watch(from) => @watch(from else @next_event else log_end())
  }

  @send_events(edit connection, line)
  reply
}

// A command that has acted mustn't lose its reply to `fell_behind`. But it may push earlier events
// out of the log, and other callers may push out its own while they're being sent. So a watcher
// copies both before it waits. If it has already fallen behind, the command doesn't act.
fn Session.act_and_copy_events(edit self, action: Action) -> Text {
  @copy_events()
  reply = act(action)
  @copy_events()
  reply
}

fn Session.watch(edit self, from: Int) -> Text {
  if not shared_state.read(Shared, state => state.log.can_read_from(from)) {
    return "error no_such_event\n"
  }

  @next_event = from
  "ok\n"
}

fn act(action: Action) -> Text {
  outcome = shared_state.change(
    Shared,
    (state, tx) => state.act(edit tx, action, Clock.monotonic()),
  ) catch e {
    name = match e {
      controller.Refusal(refusal) => refusal.name
      plant.Refusal(refusal) => refusal.name
      state.Refusal(refusal) => refusal.name
    }

    return "error {name}\n"
  }

  report.outcome_line(outcome)
}

// The listener calls this whenever a connection ends, unless handle_connection returned normally.
pub fn send_goodbye(socket: net.Conn, reason: listener.EndReason) {
  match reason {
    :full => _ = Net.write(socket, "error server_full\n")
    :too_long => _ = Net.write(socket, "error line_too_long\n")
    :draining | :idle | :stopped(_) | :closed | :aborted => {}
  }
}
