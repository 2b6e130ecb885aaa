// Handles one connection: it reads each line, runs it, and sends the reply.
import net
import shared_state
import tasks
import server/listener
import ./command { Command }
import ./layout { Layout }
import ./report
import ./state { Shared }

const max_line_size = 256

pub const options: listener.Options = listener.Options {
  shutdown_timeout: 4s,
  limits: tasks.Limits { cpu: :per_slice(10s), memory: 64 << 20 },
  files_per_connection: 0,
}

pub fn handle_connection(edit connection: listener.Connection, line: Layout) {
  loop {
    connection.mark_idle()  // A shutdown doesn't wait for a connection that is between requests.
    request = connection.read_line(max_line_size)

    parsed = command.parse(line, request) catch mistake {
      connection.send("error {mistake.name}\n")

      // Such a caller may be speaking some other protocol.
      if mistake is :unknown_command { return }
      continue
    }

    connection.send(run(parsed))
  }
}

// Returns the reply.
fn run(parsed: Command) -> Text {
  match parsed {
    :query(query) => shared_state.read(Shared, state => report.answer(state.conveyor, query))
    :act(action) => {
      outcome = shared_state.change(Shared, (state, _) => state.act(action)) catch refusal {
        return "error {refusal.name}\n"
      }

      report.outcome_line(outcome)
    }
  }
}

// The listener calls this whenever a connection ends, unless handle_connection returned normally.
pub fn send_goodbye(socket: net.Conn, reason: listener.EndReason) {
  match reason {
    :full => _ = Net.write(socket, "error server_full\n")
    :too_long => _ = Net.write(socket, "error line_too_long\n")
    :draining | :idle | :stopped(_) | :closed | :aborted => {}
  }
}
