import ./fixtures { builder, config_text, restartable }
import ./report

const styles = 0
const pages = 1

fn at(elapsed: Duration) -> MonotonicTime { Clock.monotonic() + elapsed }

fn Site.say(edit self, elapsed: Duration, id: BuilderId, messages: [Message]) {
  for message in messages {
    @hear(id, message, "line of {message.name}", at(elapsed))
    @end_sweep()
    @end_sweep()
  }
}

fn Site.save(
  edit self,
  elapsed: Duration,
  id: BuilderId,
  path: Text? = "a.css",
  is_during_nudge: Bool = false,
) {
  @note_source_change(id, path, is_during_nudge, at(elapsed))
  @end_sweep()
  @end_sweep()
}

// Pages consumes styles, and both were built at 0s.
fn built_site() -> Site { built([builder("styles"), builder("pages", ["styles"])]) }

fn built(builders: [Text; 2]) -> Site {
  var site = Site(config.parse(config_text(builders)), at(0s))
  for id in 0..2 {
    site.launch(id, at(0s))
    site.say(0s, id, [:success])
  }

  site
}

test "a release needs a quiet period after both the question and the last build" {
  var site = built_site()
  expect site.verdict(at(10s), at(10499ms)) == :pending
  expect site.verdict(at(10s), at(10500ms)) == :settled
  site.say(11s, pages, [:start, :success])
  expect site.verdict(at(10s), at(11499ms)) == :pending
  expect site.verdict(at(10s), at(11500ms)) == :settled
  expect report.status(site, at(1m)) == ["styles is current", "pages is current"]
}

test "a long build isn't stuck" {
  var site = built_site()
  site.say(1s, styles, [:start])
  expect site.verdict(at(0s), at(9h)) == :pending
  expect report.obstacles(site, at(1m)) == ["styles is building", "pages is waiting for styles"]
}

test "a builder that stays behind is stuck once patience runs out" {
  var site = built_site()
  site.say(1s, styles, [:start, :success])
  expect site.verdict(at(0s), at(5999ms)) == :pending
  expect site.verdict(at(0s), at(6s)) == :stuck
  expect report.obstacles(site, at(1m))
    == ["pages is behind: it hasn't begun a build since styles finished"]
}

test "a failure is reported by its first error, unless a fix may just have been saved" {
  var site = built_site()
  site.say(1s, pages, [:start, :error])
  site.hear(pages, :error, "another error", at(1400ms))
  expect site.verdict(at(0s), at(1499ms)) == :pending
  expect site.verdict(at(0s), at(1500ms)) == :stuck
  expect site.verdict(at(9s), at(9499ms)) == :pending
  expect report.obstacles(site, at(1m)) == ["pages failed: line of error"]
}

test "a build that failed on half-written input gets time to try again" {
  var site = built_site()
  site.say(1s, styles, [:start])
  site.say(2s, pages, [:start, :error])
  expect site.verdict(at(0s), at(20s)) == :pending
  site.say(20s, styles, [:success])
  expect site.verdict(at(0s), at(24s)) == :pending
  expect report.obstacles(site, at(1m))[0]
    .ends_with("finished, and its last build failed: line of error")
}

test "a builder is behind its latest changed source, and each change starts patience over" {
  var site = built_site()
  (path, words): (Text?, Str) =
    each(("b.css", "b.css"), ("b\n.css", "b\u{fffd}.css"), (none, "its sources may have"))
  site.save(1s, styles)
  site.save(4s, styles, path)
  expect site.verdict(at(0s), at(8999ms)) == :pending
  expect site.verdict(at(0s), at(9s)) == :stuck
  expect report.obstacles(site, at(1m)) == [
    "styles is behind: it hasn't begun a build since {words} changed",
    "pages is waiting for styles",
  ]
}

test "being waiting, behind an input, building or dead is said instead of a changed source" {
  var site = built_site()
  site.say(1s, styles, [:start])
  site.save(2s, pages)
  expect report.status(site, at(1m))[pages] == "pages is waiting for styles"
  site.say(3s, styles, [:success])
  site.save(4s, pages)
  expect report.status(site, at(1m))[pages].ends_with("since styles finished")
  site.say(5s, pages, [:start])
  site.save(6s, pages)
  expect report.status(site, at(1m))[pages] == "pages is building"
  site.mark_dead(pages, "closed its output", at(7s))
  expect report.status(site, at(1m))[pages] == "pages is dead: it closed its output"
}

test "each change to a source puts off the nudge, and doesn't cancel one that was earned" {
  var site = built_site()
  site.save(1s, styles)
  site.save(1400ms, styles, is_during_nudge: each(false, true))
  expect not site.try_nudge(styles, :behind, at(1899ms))
  expect site.try_nudge(styles, :behind, at(1900ms))
  expect not site.try_nudge(styles, :behind, at(1m))
}

test "a change during a nudge earns none, even if an earlier change never needed its own" {
  var site = built_site()
  site.save(1s, pages)
  site.say(1100ms, pages, [:start, :success])
  site.save(2s, pages, is_during_nudge: true)
  expect not site.try_nudge(pages, :behind, at(1m))
}

test "a dead builder is stuck even though its last build succeeded" {
  var site = built_site()
  site.mark_dead(pages, "exited with code 0", at(1s))
  expect site.verdict(at(0s), at(1s)) == :stuck
  expect report.obstacles(site, at(1m)) == ["pages is dead: it exited with code 0"]
}

test "a builder that keeps setting itself off is named" {
  var site = built_site()
  for build in 0..10 { site.say(1s + 100ms * build, styles, [:start, :success]) }
  expect site.verdict(at(0s), at(2s)) == :stuck
  expect report.obstacles(site, at(2s))[0]
    == "styles seems to be endlessly retriggering itself: styles -> styles, for 10 builds in a row"
}

test "a loop is named though each start's line only ends with its build" {
  var site = built_site()
  builders = each(1, 2)
  for build in 0..=9 * builders {
    expect site.retriggers.find_loop(at(1s + 2s * build)) is none
    site.hear_possible_start(build % builders, at(1s + 2s * build))
    site.say(2900ms + 2s * build, build % builders, [:start, :success])
  }

  expect report.obstacles(site, at(3s + 18s * builders))[0].contains("endlessly retriggering")
}

test "a loop's report only names a source of its own builders that changed during it" {
  var site = built_site()
  is_own = each(false, true)
  site.save(1s, styles, "before.css")
  for build in 1..=30 {
    site.say(1s + 100ms * build, styles, [:start, :success])
    if build == 2 and is_own { site.save(1250ms, styles, "during.css") }
    if build == 29 { site.save(3950ms, pages, "other.html") }
  }

  ending = if is_own { ", and the last source to change was during.css" } else { "" }
  expect report.obstacles(site, at(4s))[0].ends_with("builds in a row{ending}")
}

test "saves that each find the site at rest aren't a loop, even if the consumer starts first" {
  var site = built_site()
  for save in 1..=12 {
    for id in 0..2 { site.save(3s * save - 1s, id) }
    site.say(3s * save, pages, [:start])
    site.say(3s * save, styles, [:start])
    expect site.verdict(at(0s), at(3s * save)) == :pending
    site.say(3s * save, styles, [:error])
    site.say(3s * save, pages, [:success])
  }
}

test "starts that come to nothing aren't a loop" {
  var site = built_site()
  message: Message = each(:success, :error)
  for line in 0..30 {
    site.hear_possible_start(pages, at(1s + 100ms * line))
    expect site.retriggers.find_loop(at(1s + 100ms * line)) is none
    site.say(1050ms + 100ms * line, pages, [message])
  }
}

test "a loop that ended an hour ago doesn't turn a command away" {
  var site = built_site()
  for build in 0..21 { site.say(1s + 100ms * build, build % 2, [:start, :success]) }
  site.say(1h, pages, [:start])
  expect site.verdict(at(1h), at(1h + 1s)) == :pending
}

test "saves that keep failing aren't a loop, even if the consumer notices them first" {
  var site = built_site()
  for save in 1..=12 {
    site.say(2s * save, pages, [:start])
    site.say(2s * save, styles, [:start])
    expect site.verdict(at(0s), at(2s * save)) == :pending
    site.say(2s * save, styles, [:error])
    site.say(2s * save, pages, [:success])
  }
}

data Said { is_pages: Bool, message: Message }

// Plays the messages 100 ms apart, and returns whether a loop was reported after any of them.
fn Site.play(edit self, story: [Said], edit elapsed: Duration) -> Bool {
  var has_looped = false
  for said in story {
    elapsed += 100ms
    @say(elapsed, if said.is_pages { pages } else { styles }, [said.message])
    if @retriggers.find_loop(at(elapsed)) is not none { has_looped = true }
  }

  has_looped
}

type FewMessages = List<Said> where it.size <= 9

// What comes between one story and the next.
type Interlude = answer | restart_styles | restart_pages

test "what came before a rest or a restart never makes a few builds look like a loop" (
  earlier: FewMessages,
  later: FewMessages,
) {
  var site = built_site(), elapsed = 0s
  interlude = each(Interlude.all)
  _ = site.play(List.filled(12, earlier).flat_map(story => story), edit elapsed)
  for _ in 0..12 {
    if interlude == :answer {
      // Any builds end, and then nothing happens until a waiting command has had its answer.
      for id in 0..2 {
        if site.board.builders[id].phase == :building { site.say(elapsed, id, [:success]) }
      }

      asked_at = at(elapsed)
      while site.verdict(asked_at, at(elapsed)) == :pending { elapsed += 100ms }
    } else {
      id = if interlude == :restart_pages { pages } else { styles }
      site.restart_on_request(id, at(elapsed))
      site.launch(id, at(elapsed))
    }

    expect not site.play(later, edit elapsed)
  }
}

test "whatever came before, repeated successes are named and aren't a loop" (earlier: FewMessages) {
  var site = built_site(), elapsed = 0s
  _ = site.play(List.filled(12, earlier).flat_map(story => story), edit elapsed)
  for id in 0..2 { site.say(elapsed, id, [:start, :success]) }
  asked_at = at(elapsed)
  for _ in 0..60 {
    elapsed += 100ms
    site.say(elapsed, pages, [:success])
    expect site.verdict(asked_at, at(elapsed)) == :pending
  }

  expect report.obstacles(site, at(elapsed + 499ms))
    == ["pages repeated its success without starting a build"]
  expect report.status(site, at(elapsed + 500ms)) == ["styles is current", "pages is current"]
}

test "repeated successes don't keep alive a loop that has ended" {
  var site = built_site()
  has_start = each(false, true)
  for build in 0..12 { site.say(800ms + 100ms * build, pages, [:start, :success]) }
  for line in 0..10 {
    if has_start { site.hear_possible_start(pages, at(2s + 100ms * line)) }
    site.say(2s + 100ms * line, pages, [:success])
  }

  expect site.verdict(at(2s), at(3s)) == :pending
}

test "builders that change each other's sources as they're stopped are in a loop" {
  var site = built([builder("a", [], restartable), builder("b", [], restartable)])
  site.save(1s, 0)
  for restart in 0..19 {
    id = restart % 2
    elapsed = 6s + 6s * restart
    expect site.try_restart(at(elapsed)) == id
    site.save(elapsed + 1s, 1 - id)
    site.launch(id, at(elapsed + 2s))
    site.say(elapsed + 3s, id, [:success])
    expect site.verdict(at(0s), at(elapsed + 3s)) == if restart < 18 { :pending } else { :stuck }
  }
}
