// Finds builders that keep setting each other off.
//
// Such a loop runs through a file that the config doesn't know about, so it can only be inferred
// from timing. That only affects what waiting commands are told, and never releases one.
import ./board { BuilderId }

// A builder is in a loop once one unbroken chain of builds has come to it this many times.
pub const loop_builds = 10

data Start { at: MonotonicTime, cause: BuilderId? }

data SourceChange { builder: BuilderId, path: Text, at: MonotonicTime }

type Nudge = running | ended(at: MonotonicTime)

type Record {
  // The builds that led to this builder's latest, oldest first and ending with that one.
  chain: List<BuilderId> = [],
  joined_at: Map<BuilderId, MonotonicTime> = Map(),  // When the chain first came to each builder.
  is_building: Bool = false,
  possible_start: Start? = none,  // This is only linked into a chain if it turns out to be a start.
  unanswered_nudge: Nudge? = none,  // It hasn't started since, so this may be the cause of a build.
  is_restarting: Bool = false,  // It was stopped for being behind, and hasn't been launched since.
  started_at: MonotonicTime = MonotonicTime.distant_past(),
  // When it last ended a build or was nudged. Either shows that a loop through it is still going.
  active_at: MonotonicTime = MonotonicTime.distant_past(),
  heard_at: MonotonicTime = MonotonicTime.distant_past(),
  active_input: BuilderId? = none,  // The input that spoke last, if any has since its own start.
  // The builder that seems to have changed its sources, if any has since its own start.
  source_writer: BuilderId? = none,
  source_written_at: MonotonicTime = MonotonicTime.distant_past(),
}

pub type Retriggers {
  inputs: List<List<BuilderId>>,
  quiet: Duration,
  records: List<Record>,
  source_changes: List<SourceChange> = [],  // Each builder's latest, oldest first.
}

pub fn Retriggers.new(take inputs: List<List<BuilderId>>, quiet: Duration) -> Retriggers {
  Retriggers { records: List.filled(inputs.size, Record {}), inputs, quiet }
}

// The cause is judged now, since the start's line may not end until its build does.
pub fn Retriggers.note_possible_start(edit self, id: BuilderId, now: MonotonicTime) {
  if @records[id].is_building { return }

  @records[id].possible_start = @start_at(id, now)
  @note_speaker(id, now)
}

pub fn Retriggers.forget_possible_start(edit self, id: BuilderId) {
  @records[id].possible_start = none
}

pub fn Retriggers.start(edit self, id: BuilderId, now: MonotonicTime) {
  // Some builders repeat their start message as a progress display.
  if @records[id].is_building { return }

  start = @records[id].possible_start.take() else @start_at(id, now)
  @link(id, start.cause, start.at)
  @begin_build(id, start.at)
  @note_speaker(id, now)
}

// A builder may take any time to answer its own nudge.
fn Retriggers.start_at(self, id: BuilderId, now: MonotonicTime) -> Start {
  nudged: BuilderId? = if @records[id].unanswered_nudge is not none { id } else { none }
  Start { at: now, cause: @likely_cause(id, now) else nudged }
}

fn Retriggers.begin_build(edit self, id: BuilderId, at: MonotonicTime) {
  @records[id].is_building = true
  @records[id].unanswered_nudge = none
  @records[id].started_at = at
  if @records[id].active_input is some(input) and @records[input].heard_at <= at {
    @records[id].active_input = none
  }

  if @records[id].source_written_at < at { @records[id].source_writer = none }
}

// The cause is judged now, since the builder may take longer than `quiet` to notice. The site can't
// settle meanwhile, so such a loop would otherwise keep commands waiting forever.
pub fn Retriggers.note_source_change(edit self, id: BuilderId, path: Text?, now: MonotonicTime) {
  if @likely_cause(id, now) is some(writer) {
    @records[id].source_writer = writer
    @records[id].source_written_at = now
  }

  if path is some(known) {
    @source_changes.retain(change => change.builder != id)
    @source_changes.push(SourceChange { builder: id, path: known, at: now })
  }
}

// A nudge may set off other builders, so it stands in for the build that it asks for.
pub fn Retriggers.begin_nudge(edit self, id: BuilderId, now: MonotonicTime) {
  // If it set itself off, its start will add to this chain, and the build mustn't count twice.
  cause = @cause_of_staleness(id)
  if cause is not none and cause != id { @link(id, cause, now) }
  @records[id].unanswered_nudge = :running
  @records[id].active_at = now
  @records[id].heard_at = now
}

pub fn Retriggers.end_nudge(edit self, id: BuilderId, now: MonotonicTime) {
  if edit @records[id].unanswered_nudge is some(nudge) { nudge = :ended(now) }
}

// Call this when the builder is to be restarted for being behind. It may write files as it stops.
pub fn Retriggers.begin_automatic_restart(edit self, id: BuilderId, now: MonotonicTime) {
  @records[id].is_restarting = true
  @records[id].heard_at = now
}

// Call this at each launch. One that ends an automatic restart is a build like any other, even if
// it prints no start. It may put its builder behind again, and such a loop would otherwise keep
// commands waiting forever. A first launch, or one that the user asked for, joins no chain.
pub fn Retriggers.end_any_automatic_restart(edit self, id: BuilderId, now: MonotonicTime) {
  if not replace(edit @records[id].is_restarting, false) { return }

  // With no new cause, its last start may have come too soon to count. This takes that one's place.
  cause = @cause_of_staleness(id)
  if cause is not none or @records[id].chain.is_empty() { @link(id, cause, now) }
  @begin_build(id, now)
  @note_speaker(id, now)
}

// Returns the builder that has given this one a reason to build since its latest start.
fn Retriggers.cause_of_staleness(self, id: BuilderId) -> BuilderId? {
  @records[id].active_input else @records[id].source_writer
}

// Makes the builder's chain a continuation of its cause's.
fn Retriggers.link(edit self, id: BuilderId, cause: BuilderId?, now: MonotonicTime) {
  var chain = List<BuilderId>(), joined_at = Map<BuilderId, MonotonicTime>()
  if cause is some(earlier) {
    chain.extend(@records[earlier].chain)
    joined_at = @records[earlier].joined_at
  }

  if chain.count(each => each == id) >= loop_builds and chain.find(id) is some(oldest) {
    chain.remove_range(0, oldest + 1)
  }

  chain.push(id)
  if not joined_at.has(id) { joined_at[id] = now }
  @records[id].chain = chain
  @records[id].joined_at = joined_at
}

pub fn Retriggers.finish(edit self, id: BuilderId, now: MonotonicTime) {
  @records[id].is_building = false
  @records[id].active_at = now
  @forget_possible_start(id)
  @note_speaker(id, now)
}

// It may set off a build, but doesn't show that a loop is still going.
pub fn Retriggers.repeat_success(edit self, id: BuilderId, now: MonotonicTime) {
  @forget_possible_start(id)
  @note_speaker(id, now)
}

// No later build is counted as following from an earlier one.
pub fn Retriggers.break_chains(edit self) {
  for edit record in @records {
    record.chain.clear()
    record.joined_at.clear()
    record.source_writer = none
    record.unanswered_nudge = none
    record.is_restarting = false
  }
}

fn Retriggers.note_speaker(edit self, id: BuilderId, now: MonotonicTime) {
  @records[id].heard_at = now
  for consumer, inputs in @inputs {
    if inputs.has(id) { @records[consumer].active_input = id }
  }
}

// Blames an input if it can, then another builder that has spoken since this one last started,
// then whichever changed its sources, and then this one itself. Returns none if the build seems to
// have been caused by the user.
fn Retriggers.likely_cause(self, id: BuilderId, now: MonotonicTime) -> BuilderId? {
  if @records[id].active_input is some(input) { return input }

  var suspects = List<BuilderId>()
  for other, record in @records {
    is_recent = record.heard_at >= @records[id].started_at and @may_be_cause(other, now)
    if other != id and is_recent { suspects.push(other) }
  }

  if suspects.max_by(other => @records[other].heard_at) is some(latest) { return latest }
  if @records[id].source_writer is some(writer) { return writer }
  if @may_be_cause(id, now) { id } else { none }
}

// A nudge may run for longer than `quiet`, and a builder take longer than that to stop.
fn Retriggers.may_be_cause(self, id: BuilderId, now: MonotonicTime) -> Bool {
  record = @records[id]
  has_recent_nudge = match record.unanswered_nudge {
    some(:running) => true
    some(:ended(at)) => now - at < @quiet
    none => false
  }

  has_recent_nudge
    or record.is_restarting
    or record.is_building
    or record.possible_start is not none
    or now - record.heard_at < @quiet
}

// Returns a loop that's still going. Each builder sets off the next, and the last the first.
pub fn Retriggers.find_loop(self, now: MonotonicTime) -> List<BuilderId>? {
  for id, record in @records {
    is_active = record.is_building or now - record.active_at < @quiet
    if is_active and record.chain.count(each => each == id) >= loop_builds {
      causes = record.chain[..record.chain.size - 1]
      previous = causes.find_last_where(each => each == id) else panic("it was just counted")
      return copy causes[previous..]
    }
  }

  none
}

// Returns the last of its builders' sources to change during a loop that `find_loop` returned.
pub fn Retriggers.last_changed_source(self, ids: [BuilderId]) -> Text? {
  latest = try @source_changes.last_where(change => ids.has(change.builder))
  joined_at = @records[ids[0]].joined_at
  if ids.any(id => joined_at[id] < latest.at) { latest.path } else { none }
}
