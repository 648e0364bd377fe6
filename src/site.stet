// Adds time to the board, and decides what to tell a waiting command.
import ./board { Board, BuilderId, Message, Standing }
import ./config { Config }
import ./retriggers { Retriggers }

// Timing can't always tell a loop from saves, so a command only waits through this many of one
// builder's nudges, or of its automatic restarts.
pub const remedy_limit = 11

pub type Remedy = nudged | restarted

// How often a builder has had each, since the watcher started.
pub data Tally { nudges: Int = 0, restarts: Int = 0 }

pub data Activity {
  changed_at: MonotonicTime,
  detail: Text = "",              // The line that last changed the builder's phase, or how it died.
  has_whole_error: Bool = false,  // Until then, an error's `detail` may be just a part of its line.
  has_repeated: Bool = false,     // That change was a second success, with no start before it.
  nudged_at: MonotonicTime = MonotonicTime.distant_past(),
  source_changed_at: MonotonicTime = MonotonicTime.distant_past(),
  changed_source: Text? = none,  // Its path, or none if changes may have been missed.
  is_owed_nudge: Bool = false,   // A change to its sources has earned one, which it hasn't had.
}

pub type Site {
  pub readonly config: Config,
  pub readonly board: Board,
  pub readonly activities: List<Activity>,
  pub readonly tallies: List<Tally>,
  pub readonly retriggers: Retriggers,
}
  // The board has every builder that the config declares, with the same inputs.
  claim @board.builders.size == @config.builders.size
    and @activities.size == @config.builders.size
    and every id, builder in @board.builders { builder.inputs == @config.builders[id].inputs }
  claim every method { identical(@config, old @config) }

  // Nothing else counts, not even `settle restart`, and nothing takes a count back.
  claim @tallies.size == @config.builders.size
  claim every method except [try_nudge, try_restart] { @tallies == old @tallies }

pub type Verdict = settled | pending | stuck

pub fn Site.new(take setup: Config, now: MonotonicTime) -> Site {
  claim identical(result.config, setup)
  claim every builder in result.board.builders { builder.phase == :unlaunched }

  inputs = setup.builders.map(builder => builder.inputs)
  Site {
    board: Board(inputs),
    retriggers: Retriggers(inputs, setup.quiet),
    activities: List.filled(setup.builders.size, Activity { changed_at: now }),
    tallies: List.filled(setup.builders.size, Tally {}),
    config: setup,
  }
}

pub fn Site.name(self, id: BuilderId) -> Str { @config.builders[id].name }

pub fn Site.end_sweep(edit self) {
  claim @board.tick == old @board.tick + 1 and @board.builds_begun == old @board.builds_begun
  claim @board.builders == old @board.builders and @activities == old @activities

  @board.end_sweep()
}

// Whether the builder's quiet period began at `now`, and the others' are as they were `earlier`.
spec fn Site.has_noted(
  self,
  earlier: Site,
  id: BuilderId,
  detail: Str,
  now: MonotonicTime,
) -> Bool {
  @activities.size == earlier.activities.size and every other, activity in @activities {
    if other == id {
      activity.changed_at == now and activity.detail == detail
    } else {
      activity == earlier.activities[other]
    }
  }
}

pub fn Site.launch(edit self, id: BuilderId, now: MonotonicTime) {
  claim @board == after_launch(old @board, id) and not @board.is_consistent()
  claim @has_noted(old self, id, "", now)

  @board.launch(id)
  @note_change(id, "", now)
  @retriggers.end_any_automatic_restart(id, now)
}

pub fn Site.hear(edit self, id: BuilderId, message: Message, line: Str, now: MonotonicTime) {
  claim @board == after_message(old @board, id, message)
  claim if (old @board.builders[id]).heeds(message) {
    @has_noted(old self, id, line, now)
      and @activities[id].has_repeated
        == (message == :success and old @board.builders[id].phase == :succeeded)
  } else {
    @activities == old @activities
  }

  // Whatever a builder says, nobody is released until the others have had time to react.
  claim every asked_at: MonotonicTime, later: MonotonicTime {
    if later - now < @config.quiet { @verdict(asked_at, later) != :settled }
  }

  was_at_rest = @is_at_rest(now)
  is_repeat = message == :success and @board.builders[id].phase == :succeeded
  if not @board.hear(id, message) { return @retriggers.forget_possible_start(id) }
  if was_at_rest { @retriggers.break_chains() }
  @note_change(id, line, now)
  @activities[id].has_repeated = is_repeat
  match message {
    :start => @retriggers.start(id, now)
    :success if is_repeat => @retriggers.repeat_success(id, now)
    :success | :error => @retriggers.finish(id, now)
  }
}

pub fn Site.hear_possible_start(edit self, id: BuilderId, now: MonotonicTime) {
  claim @board == after_possible_start(old @board, id) and @activities == old @activities

  was_at_rest = @is_at_rest(now)
  if not @board.hear_possible_start(id) { return }
  if was_at_rest { @retriggers.break_chains() }
  @retriggers.note_possible_start(id, now)
}

pub fn Site.doubt_start(edit self, id: BuilderId) {
  claim @board == after_doubt(old @board, id) and @activities == old @activities

  @board.doubt_start(id)
}

// An error may be heard before its line ends. The first error line to end after a failure is the
// one that caused it.
pub fn Site.complete_error(edit self, id: BuilderId, line: Str) {
  claim @board == old @board
  claim every other, activity in @activities {
    activity.changed_at == old @activities[other].changed_at
  }

  if @board.builders[id].phase == :failed and not @activities[id].has_whole_error {
    @activities[id].detail = line
    @activities[id].has_whole_error = true
  }
}

pub fn Site.mark_dead(edit self, id: BuilderId, reason: Str, now: MonotonicTime) {
  claim @board == after_death(old @board, id) and not @board.is_consistent()
  claim @has_noted(old self, id, reason, now)

  if @is_at_rest(now) { @retriggers.break_chains() }
  @board.mark_dead(id)
  @note_change(id, reason, now)
  @retriggers.finish(id, now)
}

// Records a `settle restart`. The watcher then stops the builder, and launches it again.
pub fn Site.restart_on_request(edit self, id: BuilderId, now: MonotonicTime) {
  claim @board == after_reset(old @board, id) and not @board.is_consistent()
  claim @has_noted(old self, id, "", now)

  @board.reset(id)
  @note_change(id, "", now)
  @retriggers.finish(id, now)
  @retriggers.break_chains()
}

// `path` is none if changes may have been missed.
pub fn Site.note_source_change(
  edit self,
  id: BuilderId,
  path: Text?,
  is_during_nudge: Bool,
  now: MonotonicTime,
) {
  claim @board == after_source_change(old @board, id) and not @board.is_consistent()
  claim @activities[id].changed_source == path and @activities[id].source_changed_at == now
  claim every other, activity in @activities {
    activity.changed_at == old @activities[other].changed_at
      and (other == id or activity == old @activities[other])
  }

  // A nudge that writes to a source can't earn another.
  claim if is_during_nudge and not old @activities[id].is_owed_nudge {
    not @activities[id].is_owed_nudge
  }

  // It's the rest that breaks the chains. After this change, no start would find the site at rest.
  if @is_at_rest(now) { @retriggers.break_chains() }
  @retriggers.note_source_change(id, path, now)

  is_owed_nudge = not is_during_nudge or @owes_nudge_for_source(id)
  @board.note_source_change(id)
  @activities[id].is_owed_nudge = is_owed_nudge
  @activities[id].changed_source = path
  @activities[id].source_changed_at = now
}

fn Site.note_change(edit self, id: BuilderId, detail: Str, now: MonotonicTime) {
  @activities[id].changed_at = now
  @activities[id].detail = detail
  @activities[id].has_whole_error = false
  @activities[id].has_repeated = false
}

// Returns whether to run the builder's nudge now. It gets one for each change to its inputs or
// sources, once it has had time to react by itself.
pub fn Site.try_nudge(edit self, id: BuilderId, standing: Standing, now: MonotonicTime) -> Bool {
  // A nudge freshens nothing, and cuts no quiet period short.
  claim @board == old @board
  claim every other, activity in @activities {
    activity.changed_at == old @activities[other].changed_at
  }

  claim every other, tally in @tallies {
    before = old @tallies[other]
    tally.nudges == before.nudges + (if result and other == id { 1 } else { 0 })
      and tally.restarts == before.restarts
  }

  is_due = standing == :behind
    and (@owes_nudge_for_input(id) or @owes_nudge_for_source(id))
    and now - @behind_since(id) >= @config.quiet
  if is_due {
    @activities[id].nudged_at = now
    @activities[id].is_owed_nudge = false
    @tallies[id].nudges += 1
    @retriggers.begin_nudge(id, now)
  }

  is_due
}

pub fn Site.end_nudge(edit self, id: BuilderId, now: MonotonicTime) {
  claim @board == old @board and @activities == old @activities

  @retriggers.end_nudge(id, now)
}

fn Site.owes_nudge_for_input(self, id: BuilderId) -> Bool {
  @board.has_missed_input(@board.builders[id])
    and @activities[id].nudged_at <= @inputs_changed_at(id)
}

fn Site.owes_nudge_for_source(self, id: BuilderId) -> Bool {
  @board.builders[id].has_missed_source() and @activities[id].is_owed_nudge
}

// Whether the builder has `restart_when_behind`, and has been behind for `patience`.
pub spec fn Site.is_due_for_restart(self, id: BuilderId, now: MonotonicTime) -> Bool {
  @config.builders[id].restart_when_behind
    and @board.standings()[id] == :behind
    and now - @activities[id].changed_at >= @config.patience
    and now - @activities[id].nudged_at >= @config.patience
    and now - @activities[id].source_changed_at >= @config.patience
    and every input in @config.builders[id].inputs {
      now - @activities[input].changed_at >= @config.patience
    }
}

// Resets a builder that's due to be restarted for being behind, and returns it.
pub fn Site.try_restart(edit self, now: MonotonicTime) -> BuilderId? {
  claim if result is some(id) {
    (old self).is_due_for_restart(id, now)
      and @board == after_reset(old @board, id)
      and @has_noted(old self, id, "", now)
  } else {
    identical(self, old self)
      and every id in 0..@config.builders.size { not @is_due_for_restart(id, now) }
  }

  // No build is cut short, no dead builder is revived, and nobody is released by a restart.
  claim if result is some(id) {
    not (old @board.builders[id]).may_be_building()
      and old @board.builders[id].phase != :dead
      and not @board.is_consistent()
  }

  // Nor is a build done again, or its error hidden, unless something has changed since it began.
  claim if result is some(id) {
    before = old @board.builders[id]
    before.sources_changed_by > before.began_after
      or before.inputs.any(input => old @board.builders[input].finished_by > before.began_after)
  }

  claim every id, tally in @tallies {
    before = old @tallies[id]
    tally.restarts == before.restarts + (if result == id { 1 } else { 0 })
      and tally.nudges == before.nudges
  }

  id = try @awaiting_restart().first_where(each => now - @behind_since(each) >= @config.patience)
  @board.reset(id)
  @note_change(id, "", now)
  @tallies[id].restarts += 1
  @retriggers.begin_automatic_restart(id, now)
  id
}

// Whether a builder has been nudged 11 times, or restarted 11 times, since the tallies were
// `earlier`.
pub spec fn Site.keeps_falling_behind(self, earlier: [Tally]) -> Bool {
  not every id, before in earlier {
    if id < @tallies.size {
      @tallies[id].nudges - before.nudges < 11 and @tallies[id].restarts - before.restarts < 11
    }
  }
}

// Returns the remedies that have reached their limit since the tallies were `earlier`.
pub fn Site.spent_remedies(self, earlier: [Tally]) -> List<(BuilderId, Remedy)> {
  claim result.is_empty() == not @keeps_falling_behind(earlier)

  var spent = List<(BuilderId, Remedy)>()
  for id, before in earlier {
    if @tallies[id].nudges - before.nudges >= remedy_limit { spent.push((id, :nudged)) }
    if @tallies[id].restarts - before.restarts >= remedy_limit { spent.push((id, :restarted)) }
  }

  spent
}

// How long it is until a restart is due, if nothing happens meanwhile.
pub fn Site.time_to_restart(self, now: MonotonicTime) -> Duration {
  @awaiting_restart().map(id => @config.patience - (now - @behind_since(id))).min() else forever
}

fn Site.awaiting_restart(self) -> List<BuilderId> {
  claim every id, standing in @board.standings() {
    result.has(id) == (standing == :behind and @config.builders[id].restart_when_behind)
  }

  var ids = List<BuilderId>()
  for id, standing in @board.standings() {
    if standing == :behind and @config.builders[id].restart_when_behind { ids.push(id) }
  }

  ids
}

// Whether `quiet` has passed since every message, and every change to a source.
pub fn Site.is_quiet(self, now: MonotonicTime) -> Bool {
  @has_been_still_for(@config.quiet, now)
    and @activities.all(activity => now - activity.source_changed_at >= @config.quiet)
}

// Whether every build is current, and any builder that was going to react has had time to.
pub fn Site.is_settled(self, now: MonotonicTime) -> Bool {
  claim result
    == (@board.is_consistent()
      and every activity in @activities { now - activity.changed_at >= @config.quiet })

  @board.is_settled() and @has_been_still_for(@config.quiet, now)
}

pub fn Site.has_been_still_for(self, duration: Duration, now: MonotonicTime) -> Bool {
  @activities.all(activity => now - activity.changed_at >= duration)
}

// Whether the builder's repeated success is keeping the site from being quiet.
pub fn Site.is_repeating(self, id: BuilderId, now: MonotonicTime) -> Bool {
  claim if result { not @is_settled(now) }

  @activities[id].has_repeated and now - @activities[id].changed_at < @config.quiet
}

// A command is often started just after a file is saved, and before any builder has noticed. So it
// gets no answer, good or bad, until a quiet period has passed since it asked. If every builder has
// sources, the board already knows of that save, so a release needn't wait.
pub fn Site.verdict(self, asked_at: MonotonicTime, now: MonotonicTime) -> Verdict {
  claim (result == :settled)
    == (@board.is_consistent()
      and (now - asked_at >= @config.quiet
        or every builder in @config.builders { builder.sources is not none })
      and every activity in @activities { now - activity.changed_at >= @config.quiet })

  // Nobody is released while a builder is unlaunched, building, failed or dead.
  claim every builder in @board.builders {
    if builder.phase != :succeeded { result != :settled }
  }

  // Nor while a builder's sources have changed since its latest build began.
  claim every builder in @board.builders {
    if builder.sources_changed_by > builder.began_after { result != :settled }
  }

  // Nobody is turned away before a quiet period has passed.
  claim if result == :stuck { now - asked_at >= @config.quiet }

  // Nobody is left waiting for a builder that's dead, or that has failed and stayed so.
  claim if now - asked_at >= @config.quiet {
    every id, standing in @board.standings() {
      has_stayed = now - @activities[id].changed_at >= @config.quiet
      if standing == :dead or (standing == :failed and has_stayed) { result == :stuck }
    }
  }

  // Nor for one that's behind and won't be restarted, once nothing has happened for `patience`.
  spec is_out_of_patience = every activity in @activities {
    now - max(activity.changed_at, activity.nudged_at) >= @config.patience
      and now - activity.source_changed_at >= @config.patience
  }

  claim if now - asked_at >= @config.quiet and is_out_of_patience {
    every id, standing in @board.standings() {
      if standing == :behind and not @config.builders[id].restart_when_behind { result == :stuck }
    }
  }

  // Nobody is turned away unless there's a loop or a builder to blame.
  claim if result == :stuck and @retriggers.find_loop(now) is none {
    @board.standings().any(standing => standing is :dead | :failed | :behind)
  }

  // Nor before a failed builder has had `quiet` to recover, or a stale one `patience`. One that
  // will be restarted turns nobody away for being behind.
  claim if result == :stuck and @retriggers.find_loop(now) is none {
    not every id, standing in @board.standings() {
      waited = now - @activities[id].changed_at
      has_time_left = waited < @config.patience
        or now - @activities[id].nudged_at < @config.patience
        or now - @activities[id].source_changed_at < @config.patience
        or @config.builders[id].inputs.any(
          input => now - @activities[input].changed_at < @config.patience
        )
      standing != :dead
        and (standing != :failed or waited < @config.quiet)
        and (standing != :behind or has_time_left or @config.builders[id].restart_when_behind)
    }
  }

  has_waited = now - asked_at >= @config.quiet
  knows_every_save = @config.builders.all(builder => builder.sources is not none)
  if (has_waited or knows_every_save) and @is_settled(now) { return :settled }
  if not has_waited { return :pending }
  if @retriggers.find_loop(now) is not none { return :stuck }
  for id, standing in @board.standings() {
    if @is_stuck(id, standing, now) { return :stuck }
  }

  :pending
}

// Whether nothing is going on, and every waiting command has had its answer. What comes next is
// taken for the user's doing, and if it isn't, nobody was kept waiting for it.
fn Site.is_at_rest(self, now: MonotonicTime) -> Bool {
  @has_been_still_for(@config.quiet, now)
    and @board.builders.all(builder => not builder.may_be_building())
    and @verdict(MonotonicTime.distant_past(), now) != :pending
}

// Whether the builder is unlikely to become current without the user's help.
fn Site.is_stuck(self, id: BuilderId, standing: Standing, now: MonotonicTime) -> Bool {
  match standing {
    :dead => true
    :failed => now - @activities[id].changed_at >= @config.quiet
    :behind =>
      not @config.builders[id].restart_when_behind and now - @behind_since(id) >= @config.patience
    :current | :building | :waiting | :ready => false
  }
}

// When the builder last had a reason or a chance to catch up.
fn Site.behind_since(self, id: BuilderId) -> MonotonicTime {
  activity = @activities[id]
  had_reason_at = max(activity.source_changed_at, @inputs_changed_at(id))
  max(max(activity.changed_at, activity.nudged_at), had_reason_at)
}

fn Site.inputs_changed_at(self, id: BuilderId) -> MonotonicTime {
  times = @config.builders[id].inputs.map(input => @activities[input].changed_at)
  times.max() else MonotonicTime.distant_past()
}

// A claim can't call a method that edits the board, so claims use these.
fn after_launch(before: Board, id: BuilderId) -> Board {
  var changed = before
  changed.launch(id)
  changed
}

pub fn after_message(before: Board, id: BuilderId, message: Message) -> Board {
  var changed = before
  _ = changed.hear(id, message)
  changed
}

pub fn after_possible_start(before: Board, id: BuilderId) -> Board {
  var changed = before
  _ = changed.hear_possible_start(id)
  changed
}

pub fn after_doubt(before: Board, id: BuilderId) -> Board {
  var changed = before
  changed.doubt_start(id)
  changed
}

pub fn after_death(before: Board, id: BuilderId) -> Board {
  var changed = before
  changed.mark_dead(id)
  changed
}

fn after_source_change(before: Board, id: BuilderId) -> Board {
  var changed = before
  changed.note_source_change(id)
  changed
}

fn after_reset(before: Board, id: BuilderId) -> Board {
  var changed = before
  changed.reset(id)
  changed
}
