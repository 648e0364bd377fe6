// The event loop of `settle watch`.
import io
import printf
import tasks
import ./board { BuilderId }
import ./callers { CallerId, Callers }
import ./config { Config }
import ./follow_up { FollowUp }
import ./processes { Event, Job, Processes }
import ./protocol { Outcome, Reply, Request }
import ./report
import ./site { Site }
import ./source_watch { SourceWatch }
import ./sources { Sources }
import ./waiters { Waiter }

// How often to look again while some period of time is running out.
const tick = 20ms

// How often to see whether the socket has been deleted. Commands keep trying for longer than this.
const socket_check_interval = 500ms

type Watcher {
  site: Site,
  processes: Processes,
  callers: Callers,
  follow_ups: List<FollowUp>,
  source_watch: SourceWatch? = none,  // There's none if no builder has sources.
  waiters: List<Waiter> = [],
  unprinted: Text = "",
  is_sweep_owed: Bool = true,
  announced_state: Int? = none,
  socket_check_at: MonotonicTime = MonotonicTime.distant_past(),
  is_reachable: Bool = true,
}

// Runs the builders until the task is canceled.
pub fn run(take setup: Config) {
  var watcher = Watcher {
    follow_ups: setup.follow_ups.map(_ => FollowUp()),
    site: Site(setup, Clock.monotonic()),
    processes: Processes(),
    callers: Callers.listen(),
  }

  watcher.watch() catch e {
    watcher.processes.stop_all()
    if not tasks.is_canceled() { fail e }
  }

  watcher.processes.stop_all()
}

fn Watcher.watch(edit self) {
  // Nothing is decided on news from before the watcher last stalled, or last read a request.
  claim before Watcher.take_requests(_, at) { has_just_swept(at) }
  claim before Watcher.answer_waiters(_, at) { has_just_swept(at) }
  claim before Watcher.start_follow_ups(_, at) { has_just_swept(at) }
  claim before Watcher.restart_builders(_, at) { has_just_swept(at) }

  @watch_sources()
  while not tasks.is_canceled() {
    // These may take time, so they mustn't come between a sweep and what's decided.
    @check_socket(Clock.monotonic())
    @stop_builders_to_restart()
    if not @unprinted.is_empty() { io.write_stdout(replace(edit @unprinted, "")) }

    // Decisions are dated before the sweep, since that has all that was written up to then.
    now = @sweep()
    @take_requests(now)
    @answer_waiters(now)
    @send_new_notices(now)
    @announce(now)
    @start_follow_ups(now)
    @launch_builders()
    @nudge_builders(now)
    @restart_builders(now)  // After a stall, a nudge may be due too, and that has to come first.
    tasks.limit_waits(@time_to_wait(now), () => @wait_for_news())
  }
}

fn Watcher.watch_sources(edit self) {
  var builders = Map<BuilderId, Sources>()
  for id, builder in @site.config.builders {
    if builder.sources is some(listed) { builders[id] = listed }
  }

  if builders.is_empty() { return }

  started = SourceWatch.start(builders)
  for id, listed in builders {
    for pattern in listed.included {
      if started.has_file_matching(pattern) { continue }
      shown = printf.replace_control_chars(pattern.text)
      @say("warning: no file matches {shown}, for {@site.name(id)}")
    }
  }

  @source_watch = started
}

fn Watcher.wait_for_news(edit self) {
  edit files =
    @source_watch else return tasks.cancel_when(() => @callers.wait(), () => @processes.wait())

  (_, _, news) = tasks.race(() => @callers.wait(), () => @processes.wait(), () => files.wait())
  files.keep(news)
}

spec fn has_just_swept(now: MonotonicTime) -> Bool {
  last Watcher.sweep returned began_at
    and began_at == now
    and after Watcher.stop_builders_to_restart returned _ { Watcher.sweep returned _ }
    and after Watcher.check_socket returned _ { Watcher.sweep returned _ }
    and after io.write_stdout returned _ { Watcher.sweep returned _ }
    and after Callers.wait returned _ { Watcher.sweep returned _ }
}

fn Watcher.time_to_wait(self, now: MonotonicTime) -> Duration {
  if @is_sweep_owed or not @unprinted.is_empty() { return 0s }
  if @processes.is_stopping() { return tick }
  if not @waiters.is_empty() or not @site.is_quiet(now) { return tick }
  max(min(@socket_check_at - now, @site.time_to_restart(now)), 0s)
}

fn Watcher.check_socket(edit self, now: MonotonicTime) {
  // Losing the socket costs no build, waiting command or record of a follow-up.
  claim identical(@site, old @site) and identical(@follow_ups, old @follow_ups)
  claim @waiters == old @waiters

  if now < @socket_check_at { return }

  @socket_check_at = now + socket_check_interval
  @callers.keep_listening() catch e {
    if @is_reachable { @say("new commands can't reach the watcher for now: {e}") }
    @is_reachable = false
    return
  }

  @is_reachable = true
}

// Returns the time just before the pipes were read. Fails if the sources can't be watched.
fn Watcher.sweep(edit self) -> MonotonicTime {
  claim if succeeds { Clock.monotonic.calls.first()?.result == result }
  claim before Processes.sweep { Clock.monotonic returned _ }

  // If it found anything, the next sweep follows at once, so that a prompt start can count.
  claim if succeeds and Watcher.handle called { @time_to_wait(result) == 0s }
  claim if succeeds and last Watcher.sweep_sources returned true { @time_to_wait(result) == 0s }

  // The clock ticks once for each reading of the pipes, after all that it found has been recorded.
  claim Processes.sweep.calls.size == 1
  claim if succeeds { @site.board.tick == old @site.board.tick + 1 }
  claim before Site.end_sweep {
    last Processes.sweep returned swept and Watcher.handle.calls.size == swept.events.size
  }

  // The same goes for the changes to sources.
  claim before Site.end_sweep { Watcher.sweep_sources returned _ }

  began_at = Clock.monotonic()
  was_nudging = @processes.has_nudge()  // One that ends in this sweep may have made its changes.
  found = @processes.sweep()
  heard_at = Clock.monotonic()
  @unprinted.add(found.transcript)
  for (job, event) in found.events { @handle(job, event, heard_at) }
  prove if Watcher.handle called { not found.events.is_empty() }

  // This comes last, so that what a builder wrote before its success is older than any launch that
  // the success leads to.
  has_changes = @sweep_sources(was_nudging)
  @site.end_sweep()

  // A start only counts as later than a finish or a change if a whole sweep came between them.
  @is_sweep_owed = has_changes or not found.events.is_empty()
  began_at
}

// Returns whether any source has changed.
fn Watcher.sweep_sources(edit self, is_during_nudge: Bool) -> Bool {
  claim @site.board.tick == old @site.board.tick

  // Every change that's found is recorded, and leaves the site unsettled.
  claim if succeeds and old (@source_watch is not none) {
    last SourceWatch.sweep returned found
      and Site.note_source_change.calls.size == found.size
      and result == not found.is_empty()
  }

  claim if succeeds and result { not @site.board.is_consistent() }

  edit files = @source_watch else return false
  changes = files.sweep()
  now = Clock.monotonic()
  for change in changes {
    @site.note_source_change(change.builder, change.path, is_during_nudge, now)
  }

  not changes.is_empty()
}

fn Watcher.handle(edit self, job: Job, event: Event, now: MonotonicTime) {
  claim match (job, event) {
    (:builder(id), :said(:message(message, _))) =>
      @site.board == site.after_message(old @site.board, id, message)
    (:builder(id), :said(:possible_start)) =>
      @site.board == site.after_possible_start(old @site.board, id)
    (:builder(id), :said(:start_in_doubt)) => @site.board == site.after_doubt(old @site.board, id)
    (:builder(_), :said(:whole_error(_))) => @site.board == old @site.board
    (:builder(id), :closed_output | :ended(_)) =>
      @site.board == site.after_death(old @site.board, id)
    (:nudge(_), :ended(_)) => @site.board == old @site.board
      and @site.activities == old @site.activities
      and @site.remedies == old @site.remedies
      and identical(@site.config, old @site.config)
    (:nudge(_) | :follow_up(_), _) => identical(@site, old @site)
  }

  match (job, event) {
    (:builder(id), :said(:message(message, line))) => @site.hear(id, message, line, now)
    (:builder(id), :said(:possible_start)) => @site.hear_possible_start(id, now)
    (:builder(id), :said(:start_in_doubt)) => @site.doubt_start(id)
    (:builder(id), :said(:whole_error(line))) => @site.complete_error(id, line)
    // Even if it's still running, its next build would go unheard.
    (:builder(id), :closed_output) => @site.mark_dead(id, "closed its output", now)
    (:builder(id), :ended(ending)) => {
      @site.mark_dead(id, ending.describe(), now)
      @say("{@site.name(id)} {ending.describe()}")
    }
    (:follow_up(index), :ended(ending)) => {
      @follow_ups[index].end()
      @say("the follow-up {@site.config.follow_ups[index].name} {ending.describe()}")
    }
    (:nudge(id), :ended(ending)) => {
      @site.end_nudge(id, now)
      @say("the nudge for {@site.name(id)} {ending.describe()}")
    }
    (:nudge(_) | :follow_up(_), :said(_) | :closed_output) => {}
  }
}

fn Watcher.take_requests(edit self, now: MonotonicTime) {
  while @callers.next() is some(event) {
    match event {
      :asked(caller, request) => @take_request(caller, request, now)
      :left(caller) => @waiters.retain(waiter => waiter.caller != caller)
    }
  }
}

fn Watcher.take_request(edit self, caller: CallerId, request: Request, now: MonotonicTime) {
  // A waiting command is never released here, before its quiet period.
  claim before Callers.reply(_, to, sent) {
    to == caller
      and if sent.outcome == :settled { request == :status and (old @site).is_settled(now) }
  }

  claim if request is :wait(_) {
    @waiters.last() is some(added)
      and added.caller == caller
      and added.asked_at == now
      and added.counts == @site.remedy_counts()
  }

  // Only the builder that the user named is restarted.
  claim before Site.restart_on_request(state, id, _) {
    request is :restart(name) and state.name(id) == name
  }

  match request {
    :status => {
      outcome: Outcome = if @site.is_settled(now) { :settled } else { :unsettled }
      @callers.reply(caller, Reply { outcome, lines: report.status(@site, now) })
    }
    :wait(timeout_ms) => {
      timeout = timeout_ms.map(ms => Duration.from_ms(ms)) else forever
      var waiter = Waiter(caller, timeout, @site, now)
      lines = waiter.make_notice(@site, now)
      @waiters.push(waiter)
      if not lines.is_empty() { @callers.reply(caller, Reply { outcome: :waiting, lines }) }
    }
    :restart(name) => {
      id = @site.config.builders.find_where(builder => builder.name == name)
        else return @callers.reply(caller, Reply { outcome: :no_such_builder })

      @site.restart_on_request(id, now)
      @say("restarting {name}")
      @callers.reply(caller, Reply { outcome: :restarting })
    }
  }
}

fn Watcher.answer_waiters(edit self, now: MonotonicTime) {
  // A command is only sent its own answer, about this site at this time.
  claim before Callers.reply(_, caller, sent) {
    last Waiter.answer(asker, state, at) returned some(decided)
      and asker.caller == caller
      and decided == sent
      and identical(state, old @site)
      and at == now
  }

  // No answer is decided and then dropped.
  claim after Waiter.answer returned some(_) { Callers.reply called }
  claim before Waiter.answer {
    after Waiter.answer returned some(_) { Callers.reply called }
  }

  // However a builder keeps falling behind, nobody waits through it for good.
  claim every waiter in @waiters { not @site.keeps_falling_behind(waiter.counts) }

  for waiter in replace(edit @waiters, []) {
    match waiter.answer(@site, now) {
      some(reply) => @callers.reply(waiter.caller, reply)
      none => @waiters.push(waiter)
    }
  }
}

fn Watcher.send_new_notices(edit self, now: MonotonicTime) {
  claim before Callers.reply(_, _, sent) { sent.outcome == :waiting }

  if @waiters.is_empty() { return }

  news = waiters.news(@site, now)
  for edit waiter in @waiters {
    if waiter.has_heard(news) { continue }
    lines = waiter.make_notice(@site, now)
    @callers.reply(waiter.caller, Reply { outcome: :waiting, lines })
  }
}

fn Watcher.stop_builders_to_restart(edit self) {
  claim before Processes.stop(_, job) {
    job is :builder(id) and (old @site).board.builders[id].phase == :unlaunched
  }

  for id, builder in @site.board.builders {
    if builder.phase == :unlaunched { @processes.stop(:builder(id)) }
  }
}

// A builder that was launched before its inputs were current would be stale from the outset.
fn Watcher.launch_builders(edit self) {
  for id, standing in @site.board.standings() {
    if standing != :ready or @processes.has(:builder(id)) { continue }
    @site.launch(id, Clock.monotonic())
    builder = @site.config.builders[id]
    @processes.start(:builder(id), builder.name, builder.command, builder.patterns)
  }
}

fn Watcher.nudge_builders(edit self, now: MonotonicTime) {
  // Every nudge that's run has been counted.
  claim before Processes.start(_, job) {
    last Site.try_nudge(_, id) returned true and job == :nudge(id)
  }

  for id, standing in @site.board.standings() {
    command = @site.config.builders[id].nudge else continue
    if not @processes.has(:nudge(id)) and @site.try_nudge(id, standing, now) {
      @say("nudging {@site.name(id)}, which is behind")
      @processes.start(:nudge(id), "nudge {@site.name(id)}", command)
    }
  }
}

fn Watcher.restart_builders(edit self, now: MonotonicTime) {
  while @site.try_restart(now) is some(id) { @say("restarting {@site.name(id)}, which is behind") }
}

fn Watcher.start_follow_ups(edit self, now: MonotonicTime) {
  claim before Processes.start {
    (old @site).is_settled(now) and last FollowUp.try_begin returned true
  }

  // No decision starts two commands, and a command is started after each decision to run one.
  claim before Processes.start {
    after Processes.start returned _ { FollowUp.try_begin returned true }
  }

  claim after FollowUp.try_begin returned true { Processes.start called }

  for index, declared in @site.config.follow_ups {
    if @follow_ups[index].try_begin(@site, now) {
      @processes.start(:follow_up(index), declared.name, declared.command)
    }
  }
}

fn Watcher.announce(edit self, now: MonotonicTime) {
  if @site.is_settled(now) and @announced_state != @site.board.builds_begun {
    @announced_state = @site.board.builds_begun
    @say("everything has settled")
  }
}

fn Watcher.say(edit self, line: Str) { @unprinted.add("settle: {line}\n") }
