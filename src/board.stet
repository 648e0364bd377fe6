// Which builds are current. This module knows the order of events, but not the time.
//
// Each builder writes to its own pipe, so the order in which two messages are read may not be the
// order in which they were written. The pipes are read in sweeps, each of which empties them all,
// and the board's clock ticks at the end of each sweep. A message that's read while the clock says
// t was written after tick t - 1, or the sweep before would have found it, and before tick t + 1.
// A start is dated by the first of those and a finish by the second, so that a build only counts
// as having begun after another finished if it certainly did. Each sweep also collects the changes
// to source files, which are dated as finishes are.

// A builder's position in dependency order.
pub type BuilderId = Size

pub type Message = start | success | error

// A builder is unlaunched until its process is started, which begins its first build.
pub type Phase = unlaunched | building | succeeded | failed | dead

pub data Builder {
  inputs: List<BuilderId>,
  phase: Phase = :unlaunched,
  began_after: Int = 0,         // Its latest build began after this tick.
  surely_began_after: Int = 0,  // The same, even if its latest start message was a false one.
  finished_by: Int = 0,         // Its latest successful build had finished by this tick.
  sources_changed_by: Int = 0,  // The latest change to its sources had been made by this tick.
  // The date of a start whose line may yet turn out to be just a success or an error. It holds
  // commands back, and changes nothing else until the line's message is known.
  possible_start: Int? = none,
}

pub fn Builder.may_be_building(self) -> Bool { @phase == :building or @possible_start is not none }

// Whether its latest build may have begun before one of its sources changed.
pub fn Builder.has_missed_source(self) -> Bool { @sources_changed_by > @began_after }

pub type Standing =
  | current
  | building
  | waiting  // One of its inputs isn't current.
  | ready    // Its inputs are current, so it can be launched.
  | behind   // Its inputs are current, but they or its sources are newer than its latest start.
  | failed   // It failed although its inputs and sources were current.
  | dead

pub type Board {
  pub readonly builders: List<Builder>,
  pub readonly tick: Int = 0,
  // No two settled states have the same count, so this also identifies them.
  pub readonly builds_begun: Int = 0,
}
  claim every id, builder in @builders {
    every input in builder.inputs { input < id }
  }
  claim every builder in @builders { builder.surely_began_after <= builder.began_after <= @tick }
  claim every builder in @builders { builder.finished_by <= @tick + 1 }
  claim every builder in @builders { builder.sources_changed_by <= @tick + 1 }
  claim every builder in @builders {
    if builder.possible_start is some(date) {
      builder.heeds(:start) and builder.began_after <= date <= @tick
    }
  }

  // No settled state has the count 0, which follow-ups take to mean that they haven't run yet.
  claim @builds_begun >= 0
  claim every builder in @builders {
    if builder.phase is :building | :succeeded { @builds_begun > 0 }
  }

  // The dates are only right if nothing but the end of a sweep moves the clock.
  claim every method except [end_sweep] { @tick == old @tick }

  claim every method except [launch, hear] { @builds_begun == old @builds_begun }

  // Nothing but a restart makes a builder need another launch.
  claim every method except [reset] {
    every id, builder in @builders {
      if builder.phase == :unlaunched { old @builders[id].phase == :unlaunched }
    }
  }

  // A change to a source is never forgotten.
  claim every method {
    @builders.size == old @builders.size and every id, builder in @builders {
      builder.sources_changed_by >= old @builders[id].sources_changed_by
    }
  }

  // The count never falls. Until it rises, an idle board stays idle, and its builds can't become
  // current. A settled board is idle, so once its state has ended, the next one has a higher count.
  // A possible start that comes to nothing only interrupts a state.
  claim every method { @builds_begun >= old @builds_begun }
  claim every method {
    if @builds_begun == old @builds_begun and (old self).is_idle() {
      @is_idle() and if @has_current_builds() { (old self).has_current_builds() }
    }
  }

// `inputs` lists, for each builder, the builders whose output it consumes.
pub fn Board.new(inputs: [List<BuilderId>]) -> Board {
  require every id, list in inputs {
    every input in list { input < id }
  }

  claim result.builders.size == inputs.size
  claim every id, builder in result.builders {
    builder.inputs == inputs[id] and builder.phase == :unlaunched
  }

  Board { builders: inputs.map(list => Builder { inputs: list }) }
}

// Every latest build succeeded, and began after its sources last changed and the latest builds of
// its inputs had finished.
spec fn Board.has_current_builds(self) -> Bool {
  every builder in @builders {
    builder.phase == :succeeded
      and builder.sources_changed_by <= builder.began_after
      and every input in builder.inputs { @builders[input].finished_by <= builder.began_after }
  }
}

pub spec fn Board.is_consistent(self) -> Bool {
  @has_current_builds() and every builder in @builders { builder.possible_start is none }
}

spec fn Board.is_idle(self) -> Bool {
  every builder in @builders { builder.phase != :building }
}

// Whether the builders are as they were `earlier`, apart from this one's phase and dates.
pub spec fn Board.has_changed_only(self, earlier: Board, id: BuilderId) -> Bool {
  @builders.size == earlier.builders.size and every other, builder in @builders {
    builder.inputs == earlier.builders[other].inputs
      and (other == id or builder == earlier.builders[other])
  }
}

pub fn Board.is_settled(self) -> Bool {
  claim result == @is_consistent()

  @builders.all(builder => {
    builder.phase == :succeeded and not builder.may_be_building() and not @is_outdated(builder)
  })
}

fn Board.is_outdated(self, builder: Builder) -> Bool {
  builder.has_missed_source() or @has_missed_input(builder)
}

pub fn Board.has_missed_input(self, builder: Builder) -> Bool {
  builder.inputs.any(input => @has_missed(builder, input))
}

// Whether the builder's latest build may have begun before that of its input finished.
pub fn Board.has_missed(self, builder: Builder, input: BuilderId) -> Bool {
  @builders[input].finished_by > builder.began_after
}

spec fn Board.counts_as_current(self, builder: Builder, standings: [Standing]) -> Bool {
  if builder.sources_changed_by > builder.began_after { return false }

  builder.phase == :succeeded and builder.possible_start is none and every input in builder.inputs {
    standings[input] == :current and @builders[input].finished_by <= builder.began_after
  }
}

spec fn Board.is_true_of(
  self,
  builder: Builder,
  standing: Standing,
  standings: [Standing],
) -> Bool {
  if builder.possible_start is not none { return standing == :building }

  has_inputs = every input in builder.inputs { standings[input] == :current }
  is_fresh = builder.sources_changed_by <= builder.began_after
    and every input in builder.inputs { @builders[input].finished_by <= builder.began_after }
  match standing {
    :current => builder.phase == :succeeded and has_inputs and is_fresh
    :building => builder.phase == :building
    :waiting => builder.phase != :building and builder.phase != :dead and not has_inputs
    :ready => builder.phase == :unlaunched and has_inputs
    :behind => (builder.phase is :succeeded | :failed) and has_inputs and not is_fresh
    :failed => builder.phase == :failed and has_inputs and is_fresh
    :dead => builder.phase == :dead
  }
}

pub fn Board.standings(self) -> List<Standing> {
  claim result.size == @builders.size
  claim every id, standing in result {
    (standing == :current) == @counts_as_current(@builders[id], result)
  }

  // No builder is blamed for what isn't true of it, or for what its inputs are holding up.
  claim every id, standing in result { @is_true_of(@builders[id], standing, result) }

  var standings = List<Standing>()
  for builder in @builders {
    standing: Standing = match builder.phase {
      :dead => :dead
      :building => :building
      _ if builder.possible_start is not none => :building
      _ if builder.inputs.any(input => standings[input] != :current) => :waiting
      :unlaunched => :ready
      _ if @is_outdated(builder) => :behind
      :failed => :failed
      :succeeded => :current
    }

    standings.push(standing)
  }

  standings
}

pub fn Board.end_sweep(edit self) {
  claim @builders == old @builders and @builds_begun == old @builds_begun
  claim @tick == old @tick + 1

  @tick += 1
}

// Call this between sweeps, just before the builder's process is started.
pub fn Board.launch(edit self, id: BuilderId) {
  claim not @is_consistent()
  claim @builders[id] == Builder {
    ..old @builders[id],
    phase: :building,
    began_after: @tick,
    surely_began_after: @tick,
    possible_start: none,
  }

  claim @has_changed_only(old self, id)
  claim @builds_begun == old @builds_begun + 1

  @builders[id].phase = :building
  @builders[id].began_after = @tick
  @builders[id].surely_began_after = @tick
  @builders[id].possible_start = none
  @builds_begun += 1
}

pub fn Board.mark_dead(edit self, id: BuilderId) {
  claim @builders[id].phase == :dead and not @is_consistent()
  claim @builders[id] == Builder { ..old @builders[id], phase: :dead, possible_start: none }
  claim @has_changed_only(old self, id)

  @builders[id].phase = :dead
  @builders[id].possible_start = none
}

// Call this when the builder is to be stopped and launched again.
pub fn Board.reset(edit self, id: BuilderId) {
  claim not @is_consistent()
  claim @builders[id] == Builder { ..old @builders[id], phase: :unlaunched, possible_start: none }
  claim @has_changed_only(old self, id)

  @builders[id].phase = :unlaunched
  @builders[id].possible_start = none
}

// Records a change to the builder's sources that was found in the sweep that's under way.
pub fn Board.note_source_change(edit self, id: BuilderId) {
  claim not @is_consistent()
  claim @builders[id] == Builder { ..old @builders[id], sources_changed_by: @tick + 1 }
  claim @has_changed_only(old self, id)

  @builders[id].sources_changed_by = @tick + 1
}

// Many builders print "done" after their errors, so only a new start clears a failure.
table is_news(phase: Phase, message: Message) -> Bool {
  :building or :succeeded | _      => true
  :failed                 | :start => true
  _                       | _      => false
}

// A running builder is only ignored between an error and its next start.
pub spec fn Builder.heeds(self, message: Message) -> Bool {
  @phase != :unlaunched and @phase != :dead and (@phase != :failed or message == :start)
}

pub spec fn phase_after(message: Message) -> Phase {
  match message {
    :start => :building
    :success => :succeeded
    :error => :failed
  }
}

// A build can't have begun before its process was launched.
fn Builder.start_date(self, tick: Int) -> Int { @possible_start else max(@began_after, tick - 1) }

// Records a start that may come to nothing. Returns false if it's ignored.
pub fn Board.hear_possible_start(edit self, id: BuilderId) -> Bool {
  require id < @builders.size
  claim result == (old @builders[id]).heeds(:start)

  // It holds commands back, but clears no error and freshens no build.
  claim not @is_consistent()
  claim @builders[id]
    == Builder { ..old @builders[id], possible_start: @builders[id].possible_start }
  claim @has_changed_only(old self, id)

  // It's dated as any start is.
  claim if result and old @builders[id].possible_start is none {
    @builders[id].possible_start == max(old @builders[id].began_after, @tick - 1)
  }

  if not is_news(@builders[id].phase, :start) { return false }

  @builders[id].possible_start = @builders[id].start_date(@tick)
  true
}

// Records a message that was read in the sweep that's under way. Returns false if it's ignored.
// Either way, it's what any possible start turned out to be.
pub fn Board.hear(edit self, id: BuilderId, message: Message) -> Bool {
  require id < @builders.size
  claim result == (old @builders[id]).heeds(message)
  claim if result {
    @builders[id].phase == phase_after(message) and @builders[id].possible_start is none
  } else {
    @builders[id] == Builder { ..old @builders[id], possible_start: none }
  }

  // A start or an error never leaves the site settled.
  claim if message != :success { not @is_consistent() }

  // Nor does a success, if another builder consumes the output.
  claim every builder in @builders {
    if builder.inputs.has(id) { not @is_consistent() }
  }

  // Nothing that a dead builder wrote revives it, and a success doesn't hide an error.
  claim if old @builders[id].phase == :dead { @builders[id].phase == :dead }
  claim if old @builders[id].phase == :failed and message != :start {
    @builders[id].phase == :failed
  }

  // Only a builder's own start can freshen it, and a success after a start is never ignored.
  claim @has_changed_only(old self, id)
  claim if message != :start { @builders[id].began_after == old @builders[id].began_after }
  claim if old @builders[id].phase == :building and message == :success {
    @builders[id].phase == :succeeded
  }

  // A start is dated before the previous sweep, unless the builder was launched since then. One
  // that was first heard as a possible start keeps that date.
  claim if result and message == :start {
    @builders[id].began_after
      == (old @builders[id].possible_start else max(old @builders[id].began_after, @tick - 1))
  }

  // The date of a build that was under way is kept, in case this start is a false one.
  claim if result and message == :start {
    was_building = old @builders[id].phase == :building
    @builders[id].surely_began_after
      == if was_building { old @builders[id].began_after } else { @builders[id].began_after }
  }

  // A success is dated after this sweep, and nothing else changes that date.
  claim @builders[id].finished_by
    == if result and message == :success { @tick + 1 } else { old @builders[id].finished_by }

  // Each start leads to a new state, and a site that stays settled stays in the same one.
  claim @builds_begun == old @builds_begun + if result and message == :start { 1 } else { 0 }
  claim if @is_consistent() { @builds_begun == old @builds_begun }

  date = @builders[id].start_date(@tick)
  @builders[id].possible_start = none
  if not is_news(@builders[id].phase, message) { return false }

  edit builder = @builders[id]
  match message {
    :start => {
      builder.surely_began_after = if builder.phase == :building {
        builder.began_after
      } else {
        date
      }

      builder.began_after = date
      builder.phase = :building
      @builds_begun += 1
    }
    :success => {
      builder.phase = :succeeded
      builder.finished_by = @tick + 1
    }
    :error => builder.phase = :failed
  }

  true
}

// Call this if the builder's latest start may have been a false one. If a build was already under
// way, the next success may be that build's, so it gets that build's date.
pub fn Board.doubt_start(edit self, id: BuilderId) {
  claim @builders[id]
    == Builder { ..old @builders[id], began_after: old @builders[id].surely_began_after }
  claim @has_changed_only(old self, id)

  // Doubt never freshens a build.
  claim @builders[id].began_after <= old @builders[id].began_after

  @builders[id].began_after = @builders[id].surely_began_after
}

// Nothing calls this. It's the proof, for any board, that a start which is read in the same sweep
// as an input's success, or in the next, doesn't count as later. It may have been written first.
pub fn close_start_stays_stale(
  edit board: Board,
  input: BuilderId,
  consumer: BuilderId,
  is_next_sweep: Bool,
) -> Bool {
  require consumer < board.builders.size and board.builders[consumer].inputs.has(input)
  claim result

  _ = board.hear(input, :success)
  if is_next_sweep { board.end_sweep() }
  _ = board.hear(consumer, :start)
  _ = board.hear(consumer, :success)
  not board.is_settled()
}

// Nor does anything call this. It's the proof that a change to a source isn't made up for by
// anything that's read in the same sweep or the next, nor by a success in the one after.
pub fn change_needs_later_start(
  edit board: Board,
  id: BuilderId,
  same_sweep: [Message],
  next_sweep: [Message],
) -> Bool {
  require id < board.builders.size
  claim result

  board.note_source_change(id)
  spec changed_by = board.tick + 1
  for message in same_sweep { _ = board.hear(id, message) }

  board.end_sweep()
  for message in next_sweep {
    invariant board.tick == changed_by and board.builders[id].began_after < changed_by
    invariant if board.builders[id].possible_start is some(date) { date < changed_by }

    _ = board.hear(id, message)
  }

  board.end_sweep()
  _ = board.hear(id, :success)
  not board.is_settled()
}
