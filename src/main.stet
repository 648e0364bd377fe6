// settle: runs a site's builders, and tells waiting commands when they have all finished.
import cli
import exec
import io
import net
import sockets
import ./board
import ./callers
import ./client
import ./config
import ./processes
import ./protocol { Reply }
import ./site
import ./watcher

// Later code can't go around the functions whose claims say when these may happen.
claim never uses exec.replace except [wait]

claim never uses callers.Callers.reply except [
  watcher.Watcher.take_request,
  watcher.Watcher.answer_waiters,
  watcher.Watcher.send_new_notices,
]

claim never uses site.Site.end_sweep except [watcher.Watcher.sweep]
claim never uses processes.Processes.sweep except [watcher.Watcher.sweep]

// A builder is only restarted at the user's request, or for being behind.
claim never uses board.Board.reset except [site.Site.restart_on_request, site.Site.try_restart]
claim never uses site.Site.restart_on_request except [watcher.Watcher.take_request]
claim never uses site.Site.try_restart except [watcher.Watcher.restart_builders]

// A nudge is only counted where it's run.
claim never uses site.Site.try_nudge except [watcher.Watcher.nudge_builders]

claim never uses processes.Processes.stop except [
  watcher.Watcher.stop_builders_to_restart,
  processes.Processes.stop_all,
]

// The right to edit the folder is only used to lock it. The user's commands have their own rights.
claim never uses files except [files.read, io.lock, exec.start, exec.replace]
claim before io.lock(path, _, _) { path.bytes == "./" or path.bytes == ".settle.lock" }

// Nor does it connect to anything but the watcher's socket.
claim never uses network except [
  network.io,
  net.connect_at,
  net.listen_at,
  Sockets.peer_credentials,
  exec.start,
  exec.replace,
]

claim before net.connect_at(path) { path.bytes == "./.settle.socket" }

// Runs the builders in ./settle.json, and tells waiting commands when they have all finished.
type Action =
  | watch                   // run the builders until interrupted
  | wait(Wait)              // wait until everything has settled, and then run any command
  | status                  // say how each builder is doing
  | restart(builder: Text)  // start a builder again, stopping it first if it's running

data Wait {
  timeout: Timeout?,    // give up after this long, such as 90s
  command: List<Text>,  // the command to run, after --
}

type Timeout = Duration where it > 0s, "has to be more than 0s"

Action is cli.Cli
Wait is cli.Cli { timeout as "--timeout DURATION", command as "WORD" }

fn complain(exit_code: u8, message: Str) -> u8 {
  io.print_error("settle: {message}")
  exit_code
}

// The folder's lock survives `git clean`. On a network disk, only the file's reaches other
// machines. The system releases both however this process ends, so they're never left stale.
fn lock_folder() -> (io.Lock, io.Lock) { (io.lock("./", 0s), io.lock(".settle.lock", 0s)) }

fn watch() -> u8 {
  claim before watcher.run {
    any io.lock(path, _, is_shared) returned _ { path.bytes == "./" and not is_shared }
  }

  setup = config.parse(io.read("settle.json")) catch config.Invalid(e) {
    return complain(2, "settle.json: {e.message}")
  }

  _locks = lock_folder() catch io.Error { reason: :busy, .. } {
    return complain(2, "another watcher is running in this folder")
  }

  (_, received) =
    sockets.until_signal([:int, :term, :hup], processes.grace * 2, () => { watcher.run(setup) })

  if received is some(signal) { Signals.exit_with_signal(signal) }
  0
}

fn wait(options: Wait) -> u8 {
  claim before exec.replace(_, _) { client.wait returned Reply { outcome: :settled, .. } }

  reply = client.wait(options.timeout)
  match reply.outcome {
    :settled => become(options.command)
    :timed_out => {
      client.explain("timed out before the site had settled and been quiet", reply)
      124
    }
    else => {
      client.explain("the site isn't settling", reply)
      1
    }
  }
}

// The command takes this process's place, and so its terminal, its signals and its exit code.
fn become(words: [Text]) -> u8 {
  program = words.first() else return 0
  cause =
    exec.replace(exec.any_program(program, words[1..]), exec.Start { passes_inherited_fds: true })
  complain(if cause is :missing { 127 } else { 126 }, "can't run {program}: {cause}")
}

fn status() -> u8 {
  reply = client.status()
  is_settled = reply.outcome == :settled
  Console.print(if is_settled { "settled" } else { "not settled" })
  for line in reply.lines { Console.print("  {line}") }
  if is_settled { 0 } else { 1 }
}

fn restart(name: Str) -> u8 {
  if client.restart(name).outcome == :restarting { return 0 }
  complain(2, "no builder is named {name}")
}

fn run(action: Action) -> u8 {
  match action {
    :watch => watch()
    :wait(options) => wait(options)
    :status => status()
    :restart(name) => restart(name)
  }
}

fn main() -> u8 {
  action = cli.read<Action>("settle") catch e { return cli.report(e) }
  run(action) catch e { complain(2, "{e}") }
}
