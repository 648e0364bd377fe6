// The watcher's end of the socket.
import conns
import io
import json
import net
import system
import ./protocol { Reply, Request }

// Further callers wait to be accepted, which keeps file descriptors free for the builders.
const max_callers = 512

pub type CallerId = Int

pub type Callers {
  listener: net.Conn,
  socket_file: io.Stat?,  // This is none if it was deleted as soon as it was made.
  old_listeners: List<OldListener> = [],
  connections: conns.Conns<CallerId>,
  connection_count: Int = 0,
  next_id: CallerId = 0,
  unfinished_requests: Map<CallerId, List<u8>> = Map(),
}

// Its file is gone, but callers that connected before that may still be queued at it.
data OldListener { listener: net.Conn, may_have_queue: Bool = true }

pub type Event = asked(CallerId, Request) | left(CallerId)

pub fn Callers.listen() -> Callers {
  limits = conns.Limits {
    max_connections: max_callers,
    max_unsent_bytes: system.no_limit,
    idle_timeout: forever,
    write_timeout: forever,
  }

  listener = protocol.listen()
  Callers {
    listener,
    socket_file: protocol.socket_file(),
    connections: conns.Conns<CallerId>.new(limits),
  }
}

// Listens again if the socket's file has been deleted or replaced. Call it now and then.
pub fn Callers.keep_listening(edit self) {
  // A listener's queue is empty if nobody has come from it since the last call, though there was
  // room.
  @old_listeners.retain(each => each.may_have_queue)
  for edit each in @old_listeners { each.may_have_queue = @connection_count == max_callers }

  if protocol.socket_file() is some(found)
      and @socket_file is some(own)
      and found.is_same_file(own) {
    return
  }

  listener = protocol.listen()
  @old_listeners.push(OldListener { listener: replace(edit @listener, listener) })
  @socket_file = protocol.socket_file()
}

// Writes the replies, and waits until `next` has something. It's safe to cancel.
pub fn Callers.wait(edit self) {
  @connections.wait_and_accept(@old_listeners.map(each => each.listener.id()) + [@listener.id()])
}

pub fn Callers.next(edit self) -> Event? {
  while @connections.next() is some(event) {
    match take event {
      :accepted(connection, listener) => @accept(connection, listener)
      :data(id, bytes) => if @receive(id, bytes) is some(request) { return :asked(id, request) }
      :read_closed(id) => @connections.close(id)
      :closed(id, _) => {
        @connection_count -= 1
        _ = @unfinished_requests.swap_remove(id)
        return :left(id)
      }
      :writable(_) => {}
    }
  }

  none
}

fn Callers.accept(edit self, take connection: net.Conn, listener: net.ConnId) {
  if protocol.is_same_user(connection) and @connections.add(@next_id, connection) {
    @unfinished_requests[@next_id] = []
    @next_id += 1
    @connection_count += 1
  }

  for edit each in @old_listeners {
    if each.listener.id() == listener or @connection_count == max_callers {
      each.may_have_queue = true
    }
  }
}

// Returns the caller's request if these bytes complete it.
fn Callers.receive(edit self, id: CallerId, bytes: [u8]) -> Request? {
  edit received = @unfinished_requests.get(id) else return none
  received.extend(bytes)
  if not bytes.has('\n') { return none }

  request = json.try_decode<Request>(received.utf8_lossy())
  _ = @unfinished_requests.swap_remove(id)
  if request is none { @connections.abort(id) }
  request
}

pub fn Callers.reply(edit self, id: CallerId, answer: Reply) {
  _ = @connections.send(id, "{json.encode(answer)}\n")  // This only fails if the caller has left.
  if answer.outcome != :waiting { @connections.close(id) }
}
