// The asking end of the socket.
import error
import io
import json
import net
import streams
import system
import tasks
import ./protocol { Reply, Request }

// In `settle watch & settle wait`, the watcher may not be listening yet.
const startup_time = 2s

// How long a watcher may take over a reply that's due. It may be suspended, or unable to print.
const reply_time = 5s

pub fn status() -> Reply { ask(:status, 0s) }

pub fn wait(timeout: Duration?) -> Reply { ask(:wait(timeout?.ms()), timeout else forever) }

pub fn restart(name: Str) -> Reply { ask(:restart(name), 0s) }

// Returns the final reply, which is due within `due`.
fn ask(request: Request, due: Duration) -> Reply {
  connection = connect()
  match tasks.within(due + reply_time, () => exchange(connection, request) catch _ { none }) {
    :whole(some(reply)) | :cut_short(some(reply)) => reply
    :whole(none) => fail error.other("the watcher stopped without answering")
    :cut_short(none) => fail error.other("the watcher isn't answering")
  }
}

fn exchange(connection: net.Conn, request: Request) -> Reply? {
  connection.add("{json.encode(request)}\n")
  var lines = streams.LineReader.new(system.no_limit)
  while connection.next_line(edit lines) {
    reply = json.decode<Reply>(lines.line())
    if reply.outcome != :waiting { return reply }
    explain("waiting", reply)
  }

  none
}

fn connect() -> net.Conn {
  deadline = Clock.monotonic() + startup_time
  loop {
    connection = protocol.connect() catch e {
      if Clock.monotonic() < deadline and tasks.sleep(50ms) is :woke { continue }
      fail error.other("is `settle watch` running in this folder? {e}")
    }

    error.check(protocol.is_same_user(connection), "the watcher belongs to another user")
    return connection
  }
}

pub fn explain(heading: Str, reply: Reply) {
  io.print_error("settle: {heading}")
  for line in reply.lines { io.print_error("  {line}") }
}
