// settle: runs a site's builders, and tells waiting commands when they have all finished.
import cli
import io
import sockets
import ./config
import ./processes
import ./watcher

// Runs the builders in ./settle.json, and tells waiting commands when they have all finished.
type Action =
  | watch  // run the builders until interrupted

Action is cli.Cli

fn complain(exit_code: u8, message: Str) -> u8 {
  io.print_error("settle: {message}")
  exit_code
}

fn watch() -> u8 {
  setup = config.parse(io.read("settle.json")) catch config.Invalid(e) {
    return complain(2, "settle.json: {e.message}")
  }

  (_, received) =
    sockets.until_signal([:int, :term, :hup], processes.grace * 2, () => { watcher.run(setup) })

  if received is some(signal) { Signals.exit_with_signal(signal) }
  0
}

fn run(action: Action) -> u8 {
  match action {
    :watch => watch()
  }
}

fn main() -> u8 {
  action = cli.read<Action>("settle") catch e { return cli.report(e) }
  run(action) catch e { complain(2, "{e}") }
}
