// The watcher's end of the socket.
import conns
import json
import net
import system
import ./protocol { Reply, Request }

pub type CallerId = Int

pub type Callers {
  listener: net.Conn,
  connections: conns.Conns<CallerId>,
  next_id: CallerId = 0,
  unfinished_requests: Map<CallerId, List<u8>> = Map(),
}

pub type Event = asked(CallerId, Request) | left(CallerId)

pub fn Callers.listen() -> Callers {
  // Further callers wait to be accepted, which keeps file descriptors free for the builders.
  limits = conns.Limits {
    max_connections: 512,
    max_unsent_bytes: system.no_limit,
    idle_timeout: forever,
    write_timeout: forever,
  }

  Callers { listener: protocol.listen(), connections: conns.Conns<CallerId>.new(limits) }
}

// Writes the replies, and waits until `next` has something. It's safe to cancel.
pub fn Callers.wait(edit self) { @connections.wait_and_accept([@listener.id()]) }

pub fn Callers.next(edit self) -> Event? {
  while @connections.next() is some(event) {
    match take event {
      :accepted(connection, _) => @accept(connection)
      :data(id, bytes) => if @receive(id, bytes) is some(request) { return :asked(id, request) }
      :read_closed(id) => @connections.close(id)
      :closed(id, _) => {
        _ = @unfinished_requests.swap_remove(id)
        return :left(id)
      }
      :writable(_) => {}
    }
  }

  none
}

fn Callers.accept(edit self, take connection: net.Conn) {
  if protocol.is_same_user(connection) and @connections.add(@next_id, connection) {
    @unfinished_requests[@next_id] = []
    @next_id += 1
  }
}

// Returns the caller's request if these bytes complete it.
fn Callers.receive(edit self, id: CallerId, bytes: [u8]) -> Request? {
  edit received = @unfinished_requests.get(id) else return none
  received.extend(bytes)
  if not bytes.has('\n') { return none }

  request = json.try_decode<Request>(received.utf8_lossy())
  _ = @unfinished_requests.swap_remove(id)
  if request is none { @connections.abort(id) }
  request
}

pub fn Callers.reply(edit self, id: CallerId, answer: Reply) {
  _ = @connections.send(id, "{json.encode(answer)}\n")  // This only fails if the caller has left.
  if answer.outcome != :waiting { @connections.close(id) }
}
