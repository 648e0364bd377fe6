// Finds builders that keep setting each other off.
//
// Such a loop runs through a file that the config doesn't know about, so it can only be inferred
// from timing. That only affects what waiting commands are told, and never releases one.
import ./board { BuilderId }

// A builder is in a loop once one unbroken chain of builds has come to it this many times.
pub const loop_builds = 10

data Start { at: MonotonicTime, cause: BuilderId? }

type Record {
  // The builds that led to this builder's latest, oldest first and ending with that one.
  chain: List<BuilderId> = [],
  is_building: Bool = false,
  possible_start: Start? = none,  // This is only linked into a chain if it turns out to be a start.
  is_nudged: Bool = false,        // It was nudged, and hasn't started since.
  started_at: MonotonicTime = MonotonicTime.distant_past(),
  finished_at: MonotonicTime = MonotonicTime.distant_past(),  // A nudge counts, but not a repeat.
  heard_at: MonotonicTime = MonotonicTime.distant_past(),
  active_input: BuilderId? = none,  // The input that spoke last, if any has since its own start.
}

pub type Retriggers { inputs: List<List<BuilderId>>, quiet: Duration, records: List<Record> }

pub fn Retriggers.new(take inputs: List<List<BuilderId>>, quiet: Duration) -> Retriggers {
  Retriggers { records: List.filled(inputs.size, Record {}), inputs, quiet }
}

// The cause is judged now, since the start's line may not end until its build does.
pub fn Retriggers.note_possible_start(edit self, id: BuilderId, now: MonotonicTime) {
  if @records[id].is_building { return }

  @records[id].possible_start = Start { at: now, cause: @likely_cause(id, now) }
  @note_speaker(id, now)
}

pub fn Retriggers.forget_possible_start(edit self, id: BuilderId) {
  @records[id].possible_start = none
}

pub fn Retriggers.start(edit self, id: BuilderId, now: MonotonicTime) {
  // Some builders repeat their start message as a progress display.
  if @records[id].is_building { return }

  start = @records[id].possible_start.take() else Start { at: now, cause: @likely_cause(id, now) }
  @link(id, start.cause)
  @records[id].is_building = true
  @records[id].is_nudged = false
  @records[id].started_at = start.at
  if @records[id].active_input is some(input) and @records[input].heard_at <= start.at {
    @records[id].active_input = none
  }

  @note_speaker(id, now)
}

// A nudge may set off other builders, so it stands in for the build that it asks for.
pub fn Retriggers.nudge(edit self, id: BuilderId, now: MonotonicTime) {
  if @records[id].active_input is some(input) { @link(id, input) }
  @records[id].is_nudged = true
  @records[id].finished_at = now
  @records[id].heard_at = now
}

// Makes the builder's chain a continuation of its cause's.
fn Retriggers.link(edit self, id: BuilderId, cause: BuilderId?) {
  var chain = List<BuilderId>()
  if cause is some(earlier) { chain.extend(@records[earlier].chain) }
  if chain.count(each => each == id) >= loop_builds and chain.find(id) is some(oldest) {
    chain.remove_range(0, oldest + 1)
  }

  chain.push(id)
  @records[id].chain = chain
}

pub fn Retriggers.finish(edit self, id: BuilderId, now: MonotonicTime) {
  @records[id].is_building = false
  @records[id].finished_at = now
  @forget_possible_start(id)
  @note_speaker(id, now)
}

// It may set off a build, but doesn't show that a loop is still going.
pub fn Retriggers.repeat_success(edit self, id: BuilderId, now: MonotonicTime) {
  @forget_possible_start(id)
  @note_speaker(id, now)
}

// No later build is counted as following from an earlier one.
pub fn Retriggers.break_chains(edit self) {
  for edit record in @records {
    record.chain.clear()
    record.is_nudged = false
  }
}

fn Retriggers.note_speaker(edit self, id: BuilderId, now: MonotonicTime) {
  @records[id].heard_at = now
  for consumer, inputs in @inputs {
    if inputs.has(id) { @records[consumer].active_input = id }
  }
}

// Blames an input if it can, then another builder that has spoken since this one last started, and
// then this one itself. Returns none if the build seems to have been caused by the user.
fn Retriggers.likely_cause(self, id: BuilderId, now: MonotonicTime) -> BuilderId? {
  if @records[id].active_input is some(input) { return input }

  var suspects = List<BuilderId>()
  for other, record in @records {
    is_recent = record.heard_at >= @records[id].started_at and @may_be_cause(other, now)
    if other != id and is_recent { suspects.push(other) }
  }

  if suspects.max_by(other => @records[other].heard_at) is some(latest) { return latest }
  if @may_be_cause(id, now) { id } else { none }
}

// A nudge may take any time to work.
fn Retriggers.may_be_cause(self, id: BuilderId, now: MonotonicTime) -> Bool {
  record = @records[id]
  record.is_nudged
    or record.is_building
    or record.possible_start is not none
    or now - record.heard_at < @quiet
}

// Returns a loop that's still going. Each builder sets off the next, and the last the first.
pub fn Retriggers.find_loop(self, now: MonotonicTime) -> List<BuilderId>? {
  for id, record in @records {
    is_active = record.is_building or now - record.finished_at < @quiet
    if is_active and record.chain.count(each => each == id) >= loop_builds {
      causes = record.chain[..record.chain.size - 1]
      previous = causes.find_last_where(each => each == id) else panic("it was just counted")
      return copy causes[previous..]
    }
  }

  none
}
