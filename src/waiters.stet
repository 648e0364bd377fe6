// Decides what a waiting command is sent: notices of why it's waiting, and then its answer.
import ./board { BuilderId }
import ./callers { CallerId }
import ./protocol { Outcome, Reply }
import ./report
import ./site { Counts, Site }

pub type Waiter {
  pub readonly caller: CallerId,
  pub readonly asked_at: MonotonicTime,
  pub readonly timeout: Duration,
  pub readonly counts: List<Counts>,  // The site's, when it asked.
  told_lines: Set<Text> = Set(),      // Every line of the notices that it has had.
  told_behind_source: Set<BuilderId> = Set(),
}

pub fn Waiter.new(caller: CallerId, timeout: Duration, state: Site, now: MonotonicTime) -> Waiter {
  Waiter { caller, asked_at: now, timeout, counts: state.remedy_counts() }
}

// Returns none if the command has to go on waiting.
pub fn Waiter.answer(self, state: Site, now: MonotonicTime) -> Reply? {
  spec verdict = state.verdict(@asked_at, now)
  spec is_endless = state.keeps_falling_behind(@counts)
  claim (result?.outcome == :settled) == (verdict == :settled)
  claim (result?.outcome == :unsettled)
    == (verdict == :stuck or (verdict == :pending and is_endless))
  claim (result is none) == (verdict == :pending and not is_endless and now - @asked_at < @timeout)

  outcome: Outcome = match state.verdict(@asked_at, now) {
    :settled => :settled
    :stuck => :unsettled
    :pending if not state.spent_remedies(@counts).is_empty() => :unsettled
    :pending if now - @asked_at >= @timeout => :timed_out
    :pending => return none
  }

  lines = if outcome == :unsettled {
    report.problems(state, @counts, now)
  } else {
    report.obstacles(state, now)
  }

  Reply { outcome, lines }
}

// The obstacles that a command is told of once, even if it's already waiting. One that asked before
// they arose wouldn't know why it's waiting.
pub data News {
  // Builders that are behind a source. A change to another of their files is no news.
  behind_source: List<BuilderId> = [],
  // The lines of any others that are repeating a success. Such a line is no news if the command had
  // it before the repeats began, as it may if the builder is behind an input.
  repeater_lines: List<Text> = [],
}

pub fn news(state: Site, now: MonotonicTime) -> News {
  standings = state.board.standings()
  var found = News {}
  for id, standing in standings {
    if standing == :behind and not state.board.has_missed_input(state.board.builders[id]) {
      found.behind_source.push(id)
    } else if state.is_repeating(id, now) {
      found.repeater_lines.push(report.builder_line(state, id, standings, now))
    }
  }

  found
}

pub fn Waiter.has_heard(self, latest: News) -> Bool {
  latest.behind_source.all(id => @told_behind_source.has(id))
    and latest.repeater_lines.all(line => @told_lines.has(line))
}

// Returns the lines of a notice of waiting, and remembers that the command has had them.
pub fn Waiter.make_notice(edit self, state: Site, now: MonotonicTime) -> List<Text> {
  lines = report.obstacles(state, now)
  @told_lines.extend(lines)
  @told_behind_source.extend(news(state, now).behind_source)
  lines
}
