// Adds time to the board, and decides what to tell a waiting command.
import ./board { Board, BuilderId, Message, Standing }
import ./config { Config }
import ./retriggers { Retriggers }

pub data Activity {
  changed_at: MonotonicTime,
  detail: Text = "",  // The line that last changed the builder's phase, or how it died.
  nudged_at: MonotonicTime = MonotonicTime.distant_past(),
}

pub type Site {
  pub readonly config: Config,
  pub readonly board: Board,
  pub readonly activities: List<Activity>,
  pub readonly retriggers: Retriggers,
}

pub type Verdict = settled | pending | stuck

pub fn Site.new(take setup: Config, now: MonotonicTime) -> Site {
  inputs = setup.builders.map(builder => builder.inputs)
  Site {
    board: Board(inputs),
    retriggers: Retriggers(inputs, setup.quiet),
    activities: List.filled(setup.builders.size, Activity { changed_at: now }),
    config: setup,
  }
}

pub fn Site.name(self, id: BuilderId) -> Str { @config.builders[id].name }

pub fn Site.end_sweep(edit self) { @board.end_sweep() }

pub fn Site.launch(edit self, id: BuilderId, now: MonotonicTime) {
  @board.launch(id)
  @note_change(id, "", now)
}

pub fn Site.hear(edit self, id: BuilderId, message: Message, line: Str, now: MonotonicTime) {
  if not @board.hear(id, message) { return }
  @note_change(id, line, now)
  if message == :start { @retriggers.start(id, now) } else { @retriggers.finish(id, now) }
}

pub fn Site.mark_dead(edit self, id: BuilderId, reason: Str, now: MonotonicTime) {
  @board.mark_dead(id)
  @note_change(id, reason, now)
  @retriggers.finish(id, now)
}

pub fn Site.reset(edit self, id: BuilderId, now: MonotonicTime) {
  @board.reset(id)
  @note_change(id, "", now)
  @retriggers.finish(id, now)
}

fn Site.note_change(edit self, id: BuilderId, detail: Str, now: MonotonicTime) {
  @activities[id].changed_at = now
  @activities[id].detail = detail
}

// Returns whether to run the builder's nudge now. It gets one for each change to its inputs, once
// it has had time to react by itself.
pub fn Site.try_nudge(edit self, id: BuilderId, standing: Standing, now: MonotonicTime) -> Bool {
  is_due = standing == :behind
    and @activities[id].nudged_at <= @inputs_changed_at(id)
    and now - @behind_since(id) >= @config.quiet
  if is_due { @activities[id].nudged_at = now }
  is_due
}

// Whether every build is current, and any builder that was going to react has had time to.
pub fn Site.is_settled(self, now: MonotonicTime) -> Bool {
  @board.is_settled() and @has_been_still_for(@config.quiet, now)
}

pub fn Site.has_been_still_for(self, duration: Duration, now: MonotonicTime) -> Bool {
  @activities.all(activity => now - activity.changed_at >= duration)
}

// A command is often started just after a file is saved, and before any builder has noticed. So it
// gets no answer, good or bad, until a quiet period has passed since it asked.
pub fn Site.verdict(self, asked_at: MonotonicTime, now: MonotonicTime) -> Verdict {
  claim (result == :settled)
    == (@board.is_consistent()
      and now - asked_at >= @config.quiet
      and every activity in @activities { now - activity.changed_at >= @config.quiet })

  // Nobody is released while a builder is unlaunched, building, failed or dead.
  claim every builder in @board.builders {
    if builder.phase != :succeeded { result != :settled }
  }

  if now - asked_at < @config.quiet { return :pending }
  if @is_settled(now) { return :settled }
  if @retriggers.find_loop(now) is not none { return :stuck }
  for id, standing in @board.standings() {
    if @is_stuck(id, standing, now) { return :stuck }
  }

  :pending
}

// Whether the builder is unlikely to become current without the user's help.
fn Site.is_stuck(self, id: BuilderId, standing: Standing, now: MonotonicTime) -> Bool {
  match standing {
    :dead => true
    :failed => now - @activities[id].changed_at >= @config.quiet
    :behind => now - @behind_since(id) >= @config.patience
    :current | :building | :waiting | :ready => false
  }
}

// When the builder last had a reason or a chance to catch up.
fn Site.behind_since(self, id: BuilderId) -> MonotonicTime {
  activity = @activities[id]
  max(max(activity.changed_at, activity.nudged_at), @inputs_changed_at(id))
}

fn Site.inputs_changed_at(self, id: BuilderId) -> MonotonicTime {
  times = @config.builders[id].inputs.map(input => @activities[input].changed_at)
  times.max() else MonotonicTime.distant_past()
}
