// Finds builders that keep setting each other off.
//
// Such a loop runs through a file that the config doesn't know about, so it can only be inferred
// from timing. That only affects what waiting commands are told, and never releases one.
import ./board { BuilderId }

// A builder is in a loop once one unbroken chain of builds has come to it this many times.
pub const loop_builds = 10

type Record {
  // The builds that led to this builder's latest, oldest first and ending with that one.
  chain: List<BuilderId> = [],
  is_building: Bool = false,
  started_at: MonotonicTime = MonotonicTime.distant_past(),
  heard_at: MonotonicTime = MonotonicTime.distant_past(),
  active_input: BuilderId? = none,  // The input that spoke last, if any has since its own start.
}

pub type Retriggers { inputs: List<List<BuilderId>>, quiet: Duration, records: List<Record> }

pub fn Retriggers.new(take inputs: List<List<BuilderId>>, quiet: Duration) -> Retriggers {
  Retriggers { records: List.filled(inputs.size, Record {}), inputs, quiet }
}

pub fn Retriggers.start(edit self, id: BuilderId, now: MonotonicTime) {
  // Some builders repeat their start message as a progress display.
  if @records[id].is_building { return }

  var chain = List<BuilderId>()
  if @likely_cause(id, now) is some(cause) { chain.extend(@records[cause].chain) }
  if chain.count(each => each == id) >= loop_builds and chain.find(id) is some(oldest) {
    chain.remove_range(0, oldest + 1)
  }

  chain.push(id)
  @records[id].chain = chain
  @records[id].is_building = true
  @records[id].started_at = now
  @records[id].active_input = none
  @note_speaker(id, now)
}

pub fn Retriggers.finish(edit self, id: BuilderId, now: MonotonicTime) {
  @records[id].is_building = false
  @note_speaker(id, now)
}

// No later build is counted as following from an earlier one.
pub fn Retriggers.break_chains(edit self) {
  for edit record in @records { record.chain.clear() }
}

fn Retriggers.note_speaker(edit self, id: BuilderId, now: MonotonicTime) {
  @records[id].heard_at = now
  for consumer, inputs in @inputs {
    if inputs.has(id) { @records[consumer].active_input = id }
  }
}

// Blames an input if it can, then another builder that has spoken since this one last started, and
// then this one itself. Returns none if the build seems to have been caused by the user.
fn Retriggers.likely_cause(self, id: BuilderId, now: MonotonicTime) -> BuilderId? {
  if @records[id].active_input is some(input) { return input }

  var suspects = List<BuilderId>()
  for other, record in @records {
    is_recent = record.heard_at >= @records[id].started_at and @is_active(other, now)
    if other != id and is_recent { suspects.push(other) }
  }

  if suspects.max_by(other => @records[other].heard_at) is some(latest) { return latest }
  if @is_active(id, now) { id } else { none }
}

fn Retriggers.is_active(self, id: BuilderId, now: MonotonicTime) -> Bool {
  @records[id].is_building or now - @records[id].heard_at < @quiet
}

// Returns a loop that's still going. Each builder sets off the next, and the last the first.
pub fn Retriggers.find_loop(self, now: MonotonicTime) -> List<BuilderId>? {
  for id, record in @records {
    if @is_active(id, now) and record.chain.count(each => each == id) >= loop_builds {
      causes = record.chain[..record.chain.size - 1]
      previous = causes.find_last_where(each => each == id) else panic("it was just counted")
      return copy causes[previous..]
    }
  }

  none
}
