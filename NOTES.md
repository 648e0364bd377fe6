# Notes

## Open questions about the spec
- Should a nudge for one of my own saves begin a new chain of builds? For now the build that answers
  it carries on its builder's last chain, since only a nudge's effect on other builders and on
  sources was given a limit. So ten saves are still called a loop, "a -> a", if a only builds when
  it's nudged and a consumer stays behind throughout. With a new chain, a real loop of that shape
  would be told "keeps falling behind" a build later.

## Rules that must always hold
1. My command is never released while a builder is known to be building, stale, failed or dead.
2. A build counts as current only if it began after its inputs' latest builds finished. If the
   order can't be told, it doesn't count.
3. One settled state never runs the same follow-up twice, and an unsettled site runs none.
4. Once everything has settled, my command is released.
5. If a builder is behind, broken or endlessly retriggering another, I'm told which one.
6. No builder, and nothing that it started, outlives the watcher.
7. Once a line has ended, what it counts as doesn't depend on how its bytes were split. Without
   `one_line`, a line with a success never clears an error, freshens a stale builder or makes a
   follow-up run again for the same builds.
8. A folder has one watcher at most, even if `.settle.*` is deleted.
9. If a builder's repeated successes keep me waiting, I'm told which builder it is.
10. If a source changed before I ran `wait` or `status`, however shortly before, I'm never told that
    the site has settled until each of its builders has succeeded in a build begun after that
    change. If the order can't be told, the build doesn't count.
11. Unless changes were missed, a file that isn't a builder's source never makes it stale.
12. If a changed source keeps me waiting, I'm told which builder and which file.
13. A builder is never restarted without my asking, unless it has `restart_when_behind` and has been
    behind for `patience`.
14. My command isn't released until the restarted builder has succeeded and its consumers have
    caught up.
15. A success never counts if it spans a return to the first column, or its line goes on to be an
    error.
16. No command goes on waiting once one builder has been nudged 11 times, or automatically restarted
    11 times, during its wait.

## Other rules
- A builder is launched once its inputs are current, and the launch counts as its first start. If it
  doesn't build at launch, declare its "watching" line as a success.
- A builder is dead once it exits, even with 0, or closes its output. It's only started again on
  request.
- A builder that doesn't rebuild after its input stays stale until it's restarted, even if that
  output didn't change.
- A line that matches several kinds is an error if it can be, or else a success. Before its line has
  ended, however long that is, an error counts, and a start holds commands back: the builder "is
  building". A carriage return ends a line. So does clearing the screen or moving the cursor back,
  but only after a success, so such a spinner counts as one start.
- A move to a column, by `\033[nG` or ``\033[n` ``, only goes back if that column is left of the
  cursor. Erasing what's after the cursor, by `\033[J` or `\033[0J`, ends no line.
- A success can't span a clearing of the whole screen, by `\033[2J` or `\033[3J`, or any code that
  leaves the cursor in the first column, even a backspace. A start or an error can.
- A config is refused if a message has a control character other than a tab, since it could never
  be found. So is one with a cycle of inputs, or a builder with no start, success or error message.
- A success counts only once its line ends, since the line may go on to say "with errors".
- A second start during a build is a new build, and not a progress display.
- An error stands until the next start, and the first error line is the one that's reported.
- With `one_line`, a line that has a start and a success or an error, in either order, is a start
  and then that result. Any start is dated when it's heard, and not when its line ends.
- A success belongs to the latest start. But a one-line build's belongs to a build that was already
  under way, if there was one.
- A second success with no start before it makes consumers stale, but isn't a new settled state. For
  `quiet` after it, a builder that's otherwise current "repeated its success without starting a
  build", in `status`, in a notice of waiting and at a timeout. A command that's already waiting gets
  a new notice, unless it has had that builder's line.
- A repeated success isn't a loop, doesn't prolong one, and turns nobody away. A build that follows
  it closely still joins that builder's chain, since some builders print a success for each file.
- In a source pattern, only `*`, `?` and a leading `!` are special. A name that begins with a dot is
  only matched by a part that does. `./` and doubled slashes are ignored, and a final slash means
  the files below. A config is refused if a pattern is blank, absolute or has a `..` part, or if a
  list is empty or only leaves out. The watcher's own `.settle.*` files are never sources.
- Only a pattern with no wildcard is a plain folder, so `**/vendor` isn't one. `!vendor` means
  `!vendor/**`, so it doesn't leave out a `vendor/.env` that another pattern names.
- A link whose path matches is a source itself, so making, replacing or deleting it is a change.
  `watch` warns at its start of each pattern without `!` that matches no file, or only links.
- A change makes its builder stale until it begins a later build, or is launched. It "is behind: it
  hasn't begun a build since PATH changed", with the latest such path, unless it's dead, building,
  waiting or behind an input. A command that's already waiting gets a new notice, once for each
  such builder.
- If changes may have been missed, every builder with sources is stale, with "its sources may have"
  in place of PATH. If sources can't be watched, at the start or later, `watch` says why and exits
  with 2. That includes a folder that a pattern reaches and that can't be read, but not a missing
  one. Work in a folder that no pattern reaches, or that's wholly left out, disturbs nothing.
- If every builder has `sources`, a settled site releases `wait` at once. Any other answer takes at
  least `quiet`, so a shorter timeout runs out. Without a timeout it waits for as long as a build
  takes. A failure on inputs or sources that have since changed counts as being behind.
- A nudge runs once for each change to the inputs or sources, after the builder has been behind for
  `quiet`. `patience` then starts over, and each change starts both times over. A change to a source
  while any builder's nudge runs earns no nudge. In a chain of builds, a nudge counts as its
  builder's build.
- A nudge only counts as the cause of another builder's build, or of a change to a source, that
  comes while it runs or within `quiet` of its end. Its own builder may answer at any time.
- With `restart_when_behind`, being behind turns no command away. Once it would have, the watcher
  prints "settle: restarting NAME, which is behind" and restarts the builder, whether or not a
  command is waiting. A nudge that's due comes first, but one that's still running doesn't put the
  restart off. The restart breaks no chain, and the launch counts as a build in one.
- A nudge counts towards a command's 11 as it's started, and a restart as it's announced. The 11th
  turns the command away at once, even before it has waited for `quiet`. Nudges and restarts go on
  after commands have been turned away.
- A loop is reported once an unbroken chain of builds has come to the same builder 10 times. Who
  set off whom is inferred from timing. `settle restart` breaks every chain, and so does a pause in
  which waiting commands get their answer. So a loop that lets the site settle each time around, as
  one through a follow-up does, looks like a user's edits and isn't reported.
- A change to a source breaks no chain. If it comes during a build, or within `quiet` of one, the
  build that it sets off joins that chain, however late it starts. If sources of a loop's builders
  have changed since its first build began, its report names the last.
- A follow-up never overlaps itself, isn't interrupted by a new build and isn't retried if it fails.
  States that pass while it runs are skipped, apart from the latest.
- Stopping a command sends SIGTERM, and SIGKILL 3 seconds later. A restarted builder is launched
  once the old one has gone, and whatever that says meanwhile is printed but doesn't count. Whatever
  a builder, a nudge or a follow-up leaves running is killed when it ends.
- The watcher prints output without colors or blank lines, and stops if its output is closed. It
  reads the config once.
- Each time that `.settle.*` is deleted, commands can reach the watcher again within 2 seconds. Its
  builders, record and waiting commands carry on, and no follow-up runs again. If it can't make its
  socket again, it says so once and keeps trying.
- The watcher writes nothing in the folder except `.settle.*`, and uses next to no processor time
  while it's idle, even with 20,000 sources.
- A command tries to reach the watcher for 2 seconds, and gives up on a reply that's 5 seconds late.
  A wait with no timeout never does, even if the watcher is suspended or can't print. The two have
  to belong to the same user. 512 commands are served at once, and any more wait for a place.
