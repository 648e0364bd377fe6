// Decides whether the site has settled, and what to tell a waiting command. It changes nothing.
part of site

pub type Verdict = settled | pending | stuck

// A command is often started just after a file is saved, and before any builder has noticed. So it
// gets no answer, good or bad, until a quiet period has passed since it asked. If every builder has
// sources, the board already knows of that save, so a release needn't wait.
pub fn Site.verdict(self, asked_at: MonotonicTime, now: MonotonicTime) -> Verdict {
  claim (result == :settled)
    == (@board.is_consistent()
      and (now - asked_at >= @config.quiet
        or every builder in @config.builders { builder.sources is not none })
      and every activity in @activities { now - activity.changed_at >= @config.quiet })

  // Nobody is released while a builder is unlaunched, building, failed or dead.
  claim every builder in @board.builders {
    if builder.phase != :succeeded { result != :settled }
  }

  // Nor while a builder's sources have changed since its latest build began.
  claim every builder in @board.builders {
    if builder.sources_changed_by > builder.began_after { result != :settled }
  }

  // Nobody is turned away before a quiet period has passed.
  claim if result == :stuck { now - asked_at >= @config.quiet }

  // Nobody is left waiting for a builder that's dead, or that has failed and stayed so.
  claim if now - asked_at >= @config.quiet {
    every id, standing in @board.standings() {
      has_stayed = now - @activities[id].changed_at >= @config.quiet
      if standing == :dead or (standing == :failed and has_stayed) { result == :stuck }
    }
  }

  // Nor for one that's behind and won't be restarted, once nothing has happened for `patience`.
  spec is_out_of_patience = every id, activity in @activities {
    now - max(activity.changed_at, @remedies[id].nudged_at) >= @config.patience
      and now - activity.source_changed_at >= @config.patience
  }

  claim if now - asked_at >= @config.quiet and is_out_of_patience {
    every id, standing in @board.standings() {
      if standing == :behind and not @config.builders[id].restart_when_behind { result == :stuck }
    }
  }

  // Nobody is turned away unless there's a loop or a builder to blame.
  claim if result == :stuck and @retriggers.find_loop(now) is none {
    @board.standings().any(standing => standing is :dead | :failed | :behind)
  }

  // Nor before a failed builder has had `quiet` to recover, or a stale one `patience`. One that
  // will be restarted turns nobody away for being behind.
  claim if result == :stuck and @retriggers.find_loop(now) is none {
    not every id, standing in @board.standings() {
      waited = now - @activities[id].changed_at
      has_time_left = waited < @config.patience
        or now - @remedies[id].nudged_at < @config.patience
        or now - @activities[id].source_changed_at < @config.patience
        or @config.builders[id].inputs.any(
          input => now - @activities[input].changed_at < @config.patience
        )
      standing != :dead
        and (standing != :failed or waited < @config.quiet)
        and (standing != :behind or has_time_left or @config.builders[id].restart_when_behind)
    }
  }

  has_waited = now - asked_at >= @config.quiet
  knows_every_save = @config.builders.all(builder => builder.sources is not none)
  if (has_waited or knows_every_save) and @is_settled(now) { return :settled }
  if not has_waited { return :pending }
  if @retriggers.find_loop(now) is not none { return :stuck }
  for id, standing in @board.standings() {
    if @is_stuck(id, standing, now) { return :stuck }
  }

  :pending
}

// Whether every build is current, and any builder that was going to react has had time to.
pub fn Site.is_settled(self, now: MonotonicTime) -> Bool {
  claim result
    == (@board.is_consistent()
      and every activity in @activities { now - activity.changed_at >= @config.quiet })

  @board.is_settled() and @has_been_still_for(@config.quiet, now)
}

// Whether the builder is unlikely to become current without the user's help.
fn Site.is_stuck(self, id: BuilderId, standing: Standing, now: MonotonicTime) -> Bool {
  match standing {
    :dead => true
    :failed => now - @activities[id].changed_at >= @config.quiet
    :behind =>
      not @config.builders[id].restart_when_behind and now - @behind_since(id) >= @config.patience
    :current | :building | :waiting | :ready => false
  }
}

// Whether nothing is going on, and every waiting command has had its answer. What comes next is
// taken for the user's doing, and if it isn't, nobody was kept waiting for it.
fn Site.is_at_rest(self, now: MonotonicTime) -> Bool {
  @has_been_still_for(@config.quiet, now)
    and @board.builders.all(builder => not builder.may_be_building())
    and @verdict(MonotonicTime.distant_past(), now) != :pending
}

// Whether `quiet` has passed since every message, and every change to a source.
pub fn Site.is_quiet(self, now: MonotonicTime) -> Bool {
  @has_been_still_for(@config.quiet, now)
    and @activities.all(activity => now - activity.source_changed_at >= @config.quiet)
}

pub fn Site.has_been_still_for(self, duration: Duration, now: MonotonicTime) -> Bool {
  @activities.all(activity => now - activity.changed_at >= duration)
}

// Whether the builder's repeated success is keeping the site from being quiet.
pub fn Site.is_repeating(self, id: BuilderId, now: MonotonicTime) -> Bool {
  claim if result { not @is_settled(now) }

  @activities[id].has_repeated and now - @activities[id].changed_at < @config.quiet
}
