// What commands and the watcher say to each other, as lines of JSON on a Unix socket.
import io
import json { Json }
import net
import unix

pub type Request = status | wait(timeout_ms: Int?) | restart(name: Text)

// A request gets one final reply. A wait may get some that say :waiting before that.
pub type Outcome = settled | unsettled | waiting | timed_out | restarting | no_such_builder

pub data Reply { outcome: Outcome, lines: List<Text> = [] }

pub Request is Json
pub Reply is Json

// The path is relative, so it fits in a socket's address however deep the project is.
pub fn listen() -> net.Conn { net.listen_at("./.settle.socket") }

pub fn connect() -> net.Conn { net.connect_at("./.settle.socket") }

pub fn socket_file() -> io.Stat? { io.stat("./.settle.socket") }

pub fn is_same_user(connection: net.Conn) -> Bool {
  Sockets.peer_credentials(connection) is :known(peer) and peer.user == Process.user()
}
