// Tries callers that close only their sending side, which a simulated connection can't do.
import net
import settings
import ./server { Caller, with_server }

const two_entries = "in-a 80 east\nin-b 80 east\neast 60"

fn try_unfinished_line(port: net.Port) {
  with_server(port, two_entries, () => {
    var watcher = Caller(port), caller = Caller(port)
    watcher.check("watch", "ok")
    watcher.check("add in-a 40 east", "ok c1")

    caller.socket.add("add in-b 40 east".bytes)
    Net.shutdown(caller.socket)
    if caller.socket.next() is not none { panic("a line with no newline was answered") }
    watcher.check("counts", "ok admitted=1 ")
  })
}

fn try_half_closed_watcher(port: net.Port) {
  with_server(port, two_entries, () => {
    var watcher = Caller(port)
    watcher.check("watch", "ok")
    Net.shutdown(watcher.socket)
    if watcher.socket.next() is not none { panic("a half-closed watcher wasn't disconnected") }
  })
}

fn main() {
  port = settings.port("PORT") else panic("PORT isn't set")
  try_unfinished_line(port)
  try_half_closed_watcher(port)
}
