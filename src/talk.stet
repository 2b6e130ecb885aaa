// Handles one connection: it reads each line, runs it, and sends the reply.
import net
import tasks
import server/listener
import ./layout { Layout }
import ./report

const max_line_size = 256

pub const options: listener.Options = listener.Options {
  shutdown_timeout: 4s,
  limits: tasks.Limits { cpu: :per_slice(10s), memory: 64 << 20 },
  files_per_connection: 0,
}

pub fn handle_connection(edit connection: listener.Connection, line: Layout) {
  loop {
    connection.mark_idle()  // A shutdown doesn't wait for a connection that is between requests.
    request = connection.read_line(max_line_size)

    // Anything else closes the connection, since the caller may be speaking some other protocol.
    if request != "layout" { return connection.send("error unknown-command\n") }
    connection.send("{report.layout_rows(line)}ok\n")
  }
}

// The listener calls this whenever a connection ends, unless handle_connection returned normally.
pub fn send_goodbye(socket: net.Conn, reason: listener.EndReason) {
  match reason {
    :full => _ = Net.write(socket, "error server-full\n")
    :too_long => _ = Net.write(socket, "error line-too-long\n")
    :draining | :idle | :stopped(_) | :closed | :aborted => {}
  }
}
