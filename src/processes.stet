// Owns the child processes, and reads their output in sweeps.
//
// This doesn't use std/children, which reads as it waits and only from pipes that it believes are
// ready. The board's dates are only right if each sweep empties every pipe.
import exec
import net
import tasks
import ./board { BuilderId, Message }
import ./chatter

// How long a child has to clean up, between SIGTERM and SIGKILL.
pub const grace = 3s

// Linux's largest pipe. Reading this much gets all that was there, even if the writer never pauses.
const max_pipe_bytes = 1 << 20

pub type Job = builder(BuilderId) | nudge(BuilderId) | follow_up(index: Size)

pub type Event = said(chatter.Finding) | closed_output | ended(Ending)

pub type Ending = exited(Int) | killed(Int) | not_started(reason: Text)

pub fn Ending.describe(self) -> Text {
  match self {
    :exited(code) => "exited with code {code}"
    :killed(signal) => "was killed by signal {signal}"
    :not_started(reason) => "couldn't be started: {reason}"
  }
}

type Process {
  job: Job,
  label: Text,
  child: exec.Child,
  output: net.ConnId?,  // This is none once the child has closed it.
  reader: chatter.Reader,
  has_ended: Bool = false,
  kill_at: MonotonicTime? = none,  // This is set once it has been asked to stop.
}

// `transcript` has each line of output, after the label of the child that wrote it.
pub data Sweep { events: List<(Job, Event)> = [], transcript: Text = "" }

pub type Processes { running: List<Process> = [], failed_starts: List<(Job, Event)> = [] }

pub fn Processes.new() -> Processes { Processes {} }

pub fn Processes.has(self, job: Job) -> Bool { @running.any(process => process.job == job) }

pub fn Processes.has_nudge(self) -> Bool { @running.any(process => process.job is :nudge(_)) }

// If the command can't be started, the next sweep reports that as its ending.
pub fn Processes.start(
  edit self,
  job: Job,
  label: Str,
  command: Str,
  patterns: chatter.Patterns = chatter.Patterns {},
) {
  options = exec.Start {
    // Some builders, such as esbuild and Tailwind, exit when their input ends.
    input: if job is :builder(_) { :pipe } else { :discard },
    // One pipe keeps a child's messages in order, whichever stream it writes them to.
    output: :pipe,
    error: :same_as_output,
    // Whatever the command starts is killed with it, even if the watcher gets SIGKILL.
    group: :tree(0s),
  }

  match exec.start(exec.any_program("sh", ["-c", "--", command]), options) {
    :started(child) => {
      output = Exec.stream(child, :output) else panic("the output is a pipe")
      @running.push(Process { job, label, child, output, reader: chatter.Reader(patterns) })
    }
    :not_runnable => @failed_starts.push((job, :ended(:not_started("sh can't run it"))))
    :failed(cause) => @failed_starts.push((job, :ended(:not_started("{cause}"))))
  }
}

// Waits until a sweep may find something. It reads nothing, so it's safe to cancel.
pub fn Processes.wait(self) {
  if not @failed_starts.is_empty() { return }

  var targets = List<exec.Awaited>()
  for process in @running {
    targets.push(:child(process.child.id()))
    if process.output is some(output) { targets.push(:readable(output)) }
  }

  if targets.is_empty() {
    _ = tasks.sleep(forever)
    return
  }

  match Exec.wait_for_any(targets) {
    :ready(indexes) => for index in indexes {
      if targets[index] is :child(child) { dismiss_suspension(child) }
    }
    else => _ = tasks.sleep(1ms)
  }
}

// A child that was suspended counts as ready until that news is collected, so the loop would spin.
// If it has ended instead, that's left for the sweep.
fn dismiss_suspension(child: exec.ChildId) {
  Exec.defer_reaping(child, true)
  _ = tasks.limit_waits(1ms, () => Exec.wait(child))
  Exec.defer_reaping(child, false)
}

// Collects all that the children wrote before this call, and the endings of those that have ended.
pub fn Processes.sweep(edit self) -> Sweep {
  var found = Sweep { events: replace(edit @failed_starts, []) }
  for edit process in @running {
    // This is asked first, so that the read gets the child's last words.
    ending = process.reap()
    was_open = process.output is not none
    reading = process.reader.read(process.drain())
    found.add(process, reading)
    if ending is not none { process.close_output() }
    if was_open and process.output is none {
      last_words = process.reader.finish()
      found.add(process, last_words)
      found.report(process, :closed_output)
    }

    if ending is some(how) {
      process.has_ended = true
      found.report(process, :ended(how))
    }
  }

  @running.retain(process => not process.has_ended)
  found
}

fn Process.drain(edit self) -> List<u8> {
  var bytes = List<u8>()
  output = @output else return bytes
  while bytes.size < max_pipe_bytes {
    match Net.read_some(output, edit bytes, max_pipe_bytes) {
      :ok(0) => break
      :ok(_) => {}
      :closed | :broken => {
        @close_output()
        break
      }
    }
  }

  bytes
}

fn Process.close_output(edit self) {
  if @output.take() is some(output) { Net.close(output) }
}

// Returns none if the child hasn't ended.
fn Process.reap(self) -> Ending? {
  if not Exec.has_ended(@child) { return none }
  match tasks.uncanceled(forever, () => exec.wait_for_end(@child)) {
    :exited(code) => :exited(code)
    :killed(signal) => :killed(signal)
    :gone | :timed_out => panic("the child has ended, and is only waited for once")
  }
}

fn Sweep.add(edit self, process: Process, reading: chatter.Reading) {
  for line in reading.lines { @transcript.add("[{process.label}] {line}\n") }
  for finding in reading.findings { @report(process, :said(finding)) }
}

// What a process does after it was asked to stop mustn't count for its replacement.
fn Sweep.report(edit self, process: Process, take event: Event) {
  if process.kill_at is none { @events.push((process.job, event)) }
}

// Asks the job's process to stop, if it has one, and kills it once `grace` has passed. This doesn't
// wait, so call it until the process is gone.
pub fn Processes.stop(edit self, job: Job) {
  index = @running.find_where(each => each.job == job) else return
  edit process = @running[index]
  now = Clock.monotonic()
  match process.kill_at {
    none => {
      process.kill_at = now + grace

      // A suspended process has to be woken to clean up. If these fail, it's killed in the end.
      _ = Exec.signal(process.child, :term, true)
      _ = Exec.signal(process.child, :cont, true)
    }
    some(due) => if now >= due {
      _ = exec.stop(process.child, :kill, 0s)
      process.close_output()
      _ = @running.remove(index)
    }
  }
}

pub fn Processes.is_stopping(self) -> Bool { @running.any(process => process.kill_at is not none) }

// Waits until every process is gone. This works in a canceled task too.
pub fn Processes.stop_all(edit self) {
  tasks.uncanceled(forever, () => {
    while not @running.is_empty() {
      for job in @running.map(process => process.job) { @stop(job) }
      _ = tasks.sleep(10ms)

      // A process can't clean up while its pipe is full.
      for edit process in @running { _ = process.drain() }
      @running.retain(process => process.reap() is none)
    }
  })
}
