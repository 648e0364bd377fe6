// Decides when a builder that's behind is nudged or restarted, and counts how often.
part of site

// Timing can't always tell a loop from saves, so a command only waits through this many of one
// builder's nudges, or of its automatic restarts.
pub const remedy_limit = 11

pub type Remedy = nudged | restarted

// How often a builder has had each, since the watcher started.
pub data Counts { nudges: Int = 0, restarts: Int = 0 }

// One builder's nudges and automatic restarts.
pub data Remedies {
  counts: Counts = Counts {},
  nudged_at: MonotonicTime = MonotonicTime.distant_past(),
  // When a change to its sources last earned it a nudge. Any change to an input earns one.
  source_nudge_earned_at: MonotonicTime? = none,
}

// A change during a nudge may be that nudge's doing, so it earns none. Nor does it bring back one
// that the builder earned earlier and then caught up without.
fn Remedies.note_source_change(
  edit self,
  is_during_nudge: Bool,
  had_missed_source: Bool,
  now: MonotonicTime,
) {
  if not is_during_nudge {
    @source_nudge_earned_at = now
  } else if not had_missed_source {
    @source_nudge_earned_at = none
  }
}

fn Remedies.lacks_nudge(self, earned_at: MonotonicTime?) -> Bool {
  earned_at is some(at) and @nudged_at <= at
}

// When the builder last had a reason or a chance to catch up.
fn Site.behind_since(self, id: BuilderId) -> MonotonicTime {
  activity = @activities[id]
  had_reason_at = max(activity.source_changed_at, @inputs_changed_at(id))
  max(max(activity.changed_at, @remedies[id].nudged_at), had_reason_at)
}

fn Site.inputs_changed_at(self, id: BuilderId) -> MonotonicTime {
  times = @config.builders[id].inputs.map(input => @activities[input].changed_at)
  times.max() else MonotonicTime.distant_past()
}

// Returns whether to run the builder's nudge now. It gets one for each change to its inputs or
// sources, once it has had time to react by itself.
pub fn Site.try_nudge(edit self, id: BuilderId, standing: Standing, now: MonotonicTime) -> Bool {
  // A nudge freshens nothing, and cuts no quiet period short.
  claim @board == old @board
  claim every other, activity in @activities {
    activity.changed_at == old @activities[other].changed_at
  }

  claim every other, remedies in @remedies {
    before = old @remedies[other].counts
    remedies.counts.nudges == before.nudges + (if result and other == id { 1 } else { 0 })
      and remedies.counts.restarts == before.restarts
  }

  is_due = standing == :behind and @owes_nudge(id) and now - @behind_since(id) >= @config.quiet
  if is_due {
    @remedies[id].nudged_at = now
    @remedies[id].counts.nudges += 1
    @retriggers.begin_nudge(id, now)
  }

  is_due
}

pub fn Site.end_nudge(edit self, id: BuilderId, now: MonotonicTime) {
  claim @board == old @board and @activities == old @activities

  @retriggers.end_nudge(id, now)
}

// Whether the builder has missed a change that earned it a nudge, and hasn't been nudged since.
fn Site.owes_nudge(self, id: BuilderId) -> Bool {
  builder = @board.builders[id]
  remedies = @remedies[id]
  (@board.has_missed_input(builder) and remedies.lacks_nudge(@inputs_changed_at(id)))
    or (builder.has_missed_source() and remedies.lacks_nudge(remedies.source_nudge_earned_at))
}

// Whether the builder has `restart_when_behind`, and has been behind for `patience`.
pub spec fn Site.is_due_for_restart(self, id: BuilderId, now: MonotonicTime) -> Bool {
  @config.builders[id].restart_when_behind
    and @board.standings()[id] == :behind
    and now - @activities[id].changed_at >= @config.patience
    and now - @remedies[id].nudged_at >= @config.patience
    and now - @activities[id].source_changed_at >= @config.patience
    and every input in @config.builders[id].inputs {
      now - @activities[input].changed_at >= @config.patience
    }
}

// Resets a builder that's due to be restarted for being behind, and returns it.
pub fn Site.try_restart(edit self, now: MonotonicTime) -> BuilderId? {
  claim if result is some(id) {
    (old self).is_due_for_restart(id, now)
      and @board == after_reset(old @board, id)
      and @has_noted(old self, id, "", now)
  } else {
    identical(self, old self)
      and every id in 0..@config.builders.size { not @is_due_for_restart(id, now) }
  }

  // No build is cut short, no dead builder is revived, and nobody is released by a restart.
  claim if result is some(id) {
    not (old @board.builders[id]).may_be_building()
      and old @board.builders[id].phase != :dead
      and not @board.is_consistent()
  }

  // Nor is a build done again, or its error hidden, unless something has changed since it began.
  claim if result is some(id) {
    before = old @board.builders[id]
    before.sources_changed_by > before.began_after
      or before.inputs.any(input => old @board.builders[input].finished_by > before.began_after)
  }

  claim every id, remedies in @remedies {
    before = old @remedies[id]
    remedies.counts.restarts == before.counts.restarts + (if result == id { 1 } else { 0 })
      and remedies.counts.nudges == before.counts.nudges
      and remedies == Remedies { ..before, counts: remedies.counts }
  }

  id = try @awaiting_restart().first_where(each => now - @behind_since(each) >= @config.patience)
  @board.reset(id)
  @note_change(id, "", now)
  @remedies[id].counts.restarts += 1
  @retriggers.begin_automatic_restart(id, now)
  id
}

// How long it is until a restart is due, if nothing happens meanwhile.
pub fn Site.time_to_restart(self, now: MonotonicTime) -> Duration {
  @awaiting_restart().map(id => @config.patience - (now - @behind_since(id))).min() else forever
}

fn Site.awaiting_restart(self) -> List<BuilderId> {
  claim every id, standing in @board.standings() {
    result.has(id) == (standing == :behind and @config.builders[id].restart_when_behind)
  }

  var ids = List<BuilderId>()
  for id, standing in @board.standings() {
    if standing == :behind and @config.builders[id].restart_when_behind { ids.push(id) }
  }

  ids
}

pub fn Site.remedy_counts(self) -> List<Counts> {
  claim result.size == @remedies.size
  claim every id, counts in result { counts == @remedies[id].counts }

  @remedies.map(remedies => remedies.counts)
}

// Whether a builder has been nudged 11 times, or restarted 11 times, since the counts were
// `earlier`.
pub spec fn Site.keeps_falling_behind(self, earlier: [Counts]) -> Bool {
  not every id, before in earlier {
    if id < @remedies.size {
      @remedies[id].counts.nudges - before.nudges < 11
        and @remedies[id].counts.restarts - before.restarts < 11
    }
  }
}

// Returns the remedies that have reached their limit since the counts were `earlier`.
pub fn Site.spent_remedies(self, earlier: [Counts]) -> List<(BuilderId, Remedy)> {
  claim result.is_empty() == not @keeps_falling_behind(earlier)

  var spent = List<(BuilderId, Remedy)>()
  for id, before in earlier {
    counts = @remedies[id].counts
    if counts.nudges - before.nudges >= remedy_limit { spent.push((id, :nudged)) }
    if counts.restarts - before.restarts >= remedy_limit { spent.push((id, :restarted)) }
  }

  spent
}
