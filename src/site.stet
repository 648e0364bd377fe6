// Adds time to the board. This file records what happens, remedies.stet decides on nudges and
// automatic restarts, and verdict.stet on what to tell a waiting command.
part remedies, verdict

import ./board { Board, BuilderId, Message, Standing }
import ./config { Config }
import ./retriggers { Retriggers }

pub data Activity {
  changed_at: MonotonicTime,
  detail: Text = "",              // The line that last changed the builder's phase, or how it died.
  has_whole_error: Bool = false,  // Until then, an error's `detail` may be just a part of its line.
  has_repeated: Bool = false,     // That change was a second success, with no start before it.
  source_changed_at: MonotonicTime = MonotonicTime.distant_past(),
  changed_source: Text? = none,  // Its path, or none if changes may have been missed.
}

pub type Site {
  pub readonly config: Config,
  pub readonly board: Board,
  pub readonly activities: List<Activity>,
  pub readonly remedies: List<Remedies>,
  pub readonly retriggers: Retriggers,
}
  // The board has every builder that the config declares, with the same inputs.
  claim @board.builders.size == @config.builders.size
    and @activities.size == @config.builders.size
    and every id, builder in @board.builders { builder.inputs == @config.builders[id].inputs }
  claim every method { identical(@config, old @config) }

  // Only `try_nudge` and `try_restart` count, so `settle restart` doesn't, and nothing takes a
  // count back. The methods that are left out here have claims of their own.
  claim @remedies.size == @config.builders.size
  claim every method except [try_nudge, try_restart, note_source_change] {
    @remedies == old @remedies
  }

pub fn Site.new(take setup: Config, now: MonotonicTime) -> Site {
  claim identical(result.config, setup)
  claim every builder in result.board.builders { builder.phase == :unlaunched }

  inputs = setup.builders.map(builder => builder.inputs)
  Site {
    board: Board(inputs),
    retriggers: Retriggers(inputs, setup.quiet),
    activities: List.filled(setup.builders.size, Activity { changed_at: now }),
    remedies: List.filled(setup.builders.size, Remedies {}),
    config: setup,
  }
}

pub fn Site.name(self, id: BuilderId) -> Str { @config.builders[id].name }

pub fn Site.end_sweep(edit self) {
  claim @board.tick == old @board.tick + 1 and @board.builds_begun == old @board.builds_begun
  claim @board.builders == old @board.builders and @activities == old @activities

  @board.end_sweep()
}

// Whether the builder's quiet period began at `now`, and the others' are as they were `earlier`.
spec fn Site.has_noted(
  self,
  earlier: Site,
  id: BuilderId,
  detail: Str,
  now: MonotonicTime,
) -> Bool {
  @activities.size == earlier.activities.size and every other, activity in @activities {
    if other == id {
      activity.changed_at == now and activity.detail == detail
    } else {
      activity == earlier.activities[other]
    }
  }
}

pub fn Site.launch(edit self, id: BuilderId, now: MonotonicTime) {
  claim @board == after_launch(old @board, id) and not @board.is_consistent()
  claim @has_noted(old self, id, "", now)

  @board.launch(id)
  @note_change(id, "", now)
  @retriggers.end_any_automatic_restart(id, now)
}

pub fn Site.hear(edit self, id: BuilderId, message: Message, line: Str, now: MonotonicTime) {
  claim @board == after_message(old @board, id, message)
  claim if (old @board.builders[id]).heeds(message) {
    @has_noted(old self, id, line, now)
      and @activities[id].has_repeated
        == (message == :success and old @board.builders[id].phase == :succeeded)
  } else {
    @activities == old @activities
  }

  // Whatever a builder says, nobody is released until the others have had time to react.
  claim every asked_at: MonotonicTime, later: MonotonicTime {
    if later - now < @config.quiet { @verdict(asked_at, later) != :settled }
  }

  was_at_rest = @is_at_rest(now)
  is_repeat = message == :success and @board.builders[id].phase == :succeeded
  if not @board.hear(id, message) { return @retriggers.forget_possible_start(id) }
  if was_at_rest { @retriggers.break_chains() }
  @note_change(id, line, now)
  @activities[id].has_repeated = is_repeat
  match message {
    :start => @retriggers.start(id, now)
    :success if is_repeat => @retriggers.repeat_success(id, now)
    :success | :error => @retriggers.finish(id, now)
  }
}

pub fn Site.hear_possible_start(edit self, id: BuilderId, now: MonotonicTime) {
  claim @board == after_possible_start(old @board, id) and @activities == old @activities

  was_at_rest = @is_at_rest(now)
  if not @board.hear_possible_start(id) { return }
  if was_at_rest { @retriggers.break_chains() }
  @retriggers.note_possible_start(id, now)
}

pub fn Site.doubt_start(edit self, id: BuilderId) {
  claim @board == after_doubt(old @board, id) and @activities == old @activities

  @board.doubt_start(id)
}

// An error may be heard before its line ends. The first error line to end after a failure is the
// one that caused it.
pub fn Site.complete_error(edit self, id: BuilderId, line: Str) {
  claim @board == old @board
  claim every other, activity in @activities {
    activity.changed_at == old @activities[other].changed_at
  }

  if @board.builders[id].phase == :failed and not @activities[id].has_whole_error {
    @activities[id].detail = line
    @activities[id].has_whole_error = true
  }
}

pub fn Site.mark_dead(edit self, id: BuilderId, reason: Str, now: MonotonicTime) {
  claim @board == after_death(old @board, id) and not @board.is_consistent()
  claim @has_noted(old self, id, reason, now)

  if @is_at_rest(now) { @retriggers.break_chains() }
  @board.mark_dead(id)
  @note_change(id, reason, now)
  @retriggers.finish(id, now)
}

// Records a `settle restart`. The watcher then stops the builder, and launches it again.
pub fn Site.restart_on_request(edit self, id: BuilderId, now: MonotonicTime) {
  claim @board == after_reset(old @board, id) and not @board.is_consistent()
  claim @has_noted(old self, id, "", now)

  @board.reset(id)
  @note_change(id, "", now)
  @retriggers.finish(id, now)
  @retriggers.break_chains()
}

// `path` is none if changes may have been missed.
pub fn Site.note_source_change(
  edit self,
  id: BuilderId,
  path: Text?,
  is_during_nudge: Bool,
  now: MonotonicTime,
) {
  claim @board == after_source_change(old @board, id) and not @board.is_consistent()
  claim @activities[id].changed_source == path and @activities[id].source_changed_at == now
  claim every other, activity in @activities {
    activity.changed_at == old @activities[other].changed_at
      and (other == id or activity == old @activities[other])
  }

  // It may earn this builder a nudge, but changes no count.
  claim every other, remedies in @remedies {
    before = old @remedies[other]
    remedies == Remedies { ..before, source_nudge_earned_at: remedies.source_nudge_earned_at }
      and (other == id or remedies == before)
  }

  // A nudge that writes to a source can't earn another.
  claim if is_during_nudge and @remedies[id].source_nudge_earned_at is not none {
    @remedies[id] == old @remedies[id]
  }

  // It's the rest that breaks the chains. After this change, no start would find the site at rest.
  if @is_at_rest(now) { @retriggers.break_chains() }
  @retriggers.note_source_change(id, path, now)

  had_missed_source = @board.builders[id].has_missed_source()
  @remedies[id].note_source_change(is_during_nudge, had_missed_source, now)
  @board.note_source_change(id)
  @activities[id].changed_source = path
  @activities[id].source_changed_at = now
}

fn Site.note_change(edit self, id: BuilderId, detail: Str, now: MonotonicTime) {
  @activities[id].changed_at = now
  @activities[id].detail = detail
  @activities[id].has_whole_error = false
  @activities[id].has_repeated = false
}

// A claim can't call a method that edits the board, so claims use these.
fn after_launch(before: Board, id: BuilderId) -> Board {
  var changed = before
  changed.launch(id)
  changed
}

pub fn after_message(before: Board, id: BuilderId, message: Message) -> Board {
  var changed = before
  _ = changed.hear(id, message)
  changed
}

pub fn after_possible_start(before: Board, id: BuilderId) -> Board {
  var changed = before
  _ = changed.hear_possible_start(id)
  changed
}

pub fn after_doubt(before: Board, id: BuilderId) -> Board {
  var changed = before
  changed.doubt_start(id)
  changed
}

pub fn after_death(before: Board, id: BuilderId) -> Board {
  var changed = before
  changed.mark_dead(id)
  changed
}

fn after_source_change(before: Board, id: BuilderId) -> Board {
  var changed = before
  changed.note_source_change(id)
  changed
}

fn after_reset(before: Board, id: BuilderId) -> Board {
  var changed = before
  changed.reset(id)
  changed
}
