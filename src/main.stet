// conveyor --listen HOST:PORT [--layout FILE]
//
// Plays an accumulating roller conveyor for callers on TCP. README.md has the protocol.

import cli
import io
import net
import tasks
import server/listener
import ./line/layout { Layout }
import ./pacer
import ./state { Shared }
import ./talk

const demo_layout: Str = embed "../layouts/demo.txt"
const max_layout_size = 1 << 20

data Options is cli.Cli {
  listen: net.Address,  // where callers connect
  layout: cli.File?,    // the zones of the line, in place of the demo's
}

fn read_layout(file: cli.File?) -> Layout {
  given = file else return layout.parse(demo_layout)
  layout.parse(io.read_text(given.path(), max_layout_size))
}

// The exit code is 2 for a bad option, and 1 for any other failure.
fn main() {
  Options { listen: address, layout: file } = cli.read<Options>("conveyor")
  line = Frozen.of(read_layout(file))
  with Shared = state.new(line) {
    has_listened = listener.serve(
      address.host,
      address.port,
      talk.options,
      port => Console.line("listening on {address.line_with_port(port)}"),
      connection => talk.handle_connection(edit connection, line),
      talk.send_goodbye,
      background: pacer.keep_time,
    )
    if not has_listened { tasks.quit(1) }
  }
}
