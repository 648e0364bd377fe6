# Notes

## Rules that must always hold
1. My command is never released while a builder is known to be building, stale, failed or dead.
   After a restart, it waits until that builder has succeeded and its consumers have caught up.
2. A build counts as current only if it began after its inputs' latest builds finished, and after
   every change to its sources that came before I ran `wait` or `status`, however shortly before.
   If the order can't be told, the build doesn't count.
3. Once everything has settled, my command is released.
4. One settled state never runs the same follow-up twice, and an unsettled site runs none.
5. If a builder is behind, broken or endlessly retriggering another, or its repeated successes keep
   me waiting, I'm told which one. If a changed source keeps me waiting, I'm told which file too.
6. No command goes on waiting once one builder has been nudged 11 times, or automatically restarted
   11 times, during its wait.
7. Once a line has ended, what it counts as doesn't depend on how its bytes were split.
8. A success never counts if it spans a return to the first column, or its line goes on to be an
   error. Without `one_line`, a line with a success never clears an error, freshens a stale builder
   or makes a follow-up run again for the same builds.
9. Unless changes were missed, a file that isn't a builder's source never makes it stale.
10. A builder is never restarted without my asking, unless it has `restart_when_behind` and has been
    behind for `patience`.
11. No builder, and nothing that it started, outlives the watcher.
12. A folder has one watcher at most, even if `.settle.*` is deleted.

## Other rules

### The config
- The watcher reads the config once. It refuses a cycle of inputs, a builder with no start, success
  or error message, and a message with a control character other than a tab, which could never be
  found. It also refuses a blank source pattern, and a list of them that's empty or only leaves out.

### Builders
- A builder is launched once its inputs are current, and the launch counts as a start.
- A builder is stale after its input's build even if that output didn't change.
- A builder is dead once it exits, even with 0, or closes its output.
- Stopping a command sends SIGTERM, and SIGKILL 3 seconds later. A restarted builder is launched
  once the old one has gone, and whatever that says meanwhile is printed but doesn't count. Whatever
  a builder, a nudge or a follow-up leaves running is killed when it ends.

### Messages
- A line that matches several kinds is an error if it can be, or else a success. With `one_line`, a
  start and a result, in either order, are a start and then that result.
- A success counts only once its line ends. Before that, however long the line is, an error counts,
  and a start holds commands back: the builder "is building". A start is dated when it's heard.
- A carriage return ends a line. So does clearing the screen or moving the cursor back, but only
  after a success, so such a spinner counts as one start. A move to a column, by `\033[nG` or
  ``\033[n` ``, only goes back if that column is left of the cursor, and erasing what's after the
  cursor, by `\033[J` or `\033[0J`, ends no line. A message may span any code, except that a success
  can't span `\033[2J`, `\033[3J` or one that leaves the cursor in the first column, even a
  backspace.
- A second start during a build is a new build, and a success belongs to the latest start. But a
  one-line build's success belongs to a build that was already under way, if there was one.
- An error stands until the next start. The first error line is the one that's reported, and an
  explanation shows its first 300 bytes.
- A second success with no start before it makes consumers stale, but isn't a new settled state and
  turns nobody away. For `quiet` after it, a builder that's otherwise current "repeated its success
  without starting a build", in `status`, in a notice of waiting and at a timeout.

### Sources
- In a pattern, `./` and doubled slashes are ignored, and a final slash means the files below. Only
  a pattern with no wildcard is a plain folder, so `**/vendor` isn't one. `!vendor` means
  `!vendor/**`, so it doesn't leave out a `vendor/.env` that another pattern names.
- The watcher's own `.settle.*` files are never sources. A link whose path matches is one itself, so
  making, replacing or deleting it is a change. `watch` warns at its start of each pattern without
  `!` that matches no file, or only links.
- After a change, a builder "is behind: it hasn't begun a build since PATH changed", with the latest
  such path, unless it's dead, building, waiting or behind an input. If changes may have been
  missed, every builder with sources is stale, with "its sources may have" in place of PATH.
- If sources can't be watched, at the start or later, `watch` says why as it exits. That includes a
  folder that a pattern reaches and that can't be read, but not a missing one. Work in a folder that
  no pattern reaches, or that's wholly left out, disturbs nothing.

### Waiting commands
- Unless a command is released at once or a count reaches 11, its answer takes at least `quiet`, so
  a shorter timeout runs out. Without a timeout it waits for as long as a build takes.
- A failure on inputs or sources that have since changed counts as being behind.
- A command that's already waiting gets a new notice once for each builder that falls behind a
  source. It also gets one when a builder repeats its success, unless it has had that builder's line.
- A command tries to reach the watcher for 2 seconds, and gives up on a reply that's 5 seconds late.
  A wait with no timeout never does, even if the watcher is suspended or can't print. The two have
  to belong to the same user.

### Nudges and automatic restarts
- A nudge runs once for each change to the inputs or sources, after the builder has been behind for
  `quiet`, and each change starts that time over. A change to a source while any builder's nudge runs
  earns no nudge. A nudge that's still running doesn't put a restart off.
- A nudge counts towards a command's 11 as it's started, and a restart as the watcher prints
  "settle: restarting NAME, which is behind". The 11th turns the command away at once, and doesn't
  stop later nudges or restarts.

### Loops
- A loop is reported once an unbroken chain of builds has come to the same builder 10 times. If
  sources of its builders have changed since its first build began, the report names the last.
- A build joins the chain of whatever seems to have set it off. A nudge counts as its builder's
  build, and so does the launch after an automatic restart.
  - If a source changes during a build, or within `quiet` of one, the build that this sets off joins
    that chain, however late it starts.
  - A nudge is only blamed for another builder's build, or for a change to a source, that comes while
    it runs or within `quiet` of its end. The build that answers it carries on its chain at any time.
  - A repeated success isn't a loop and doesn't prolong one. A build that follows it closely still
    joins that builder's chain, since some builders print a success for each file.
- Chains are only broken by `settle restart`, or by a pause in which waiting commands get their
  answer.

### Follow-ups
- A follow-up never overlaps itself, isn't interrupted by a new build and isn't retried if it fails.
  States that pass while it runs are skipped, apart from the latest.

### The watcher
- It prints output without colors or blank lines, and stops if its output is closed.
- Each time that `.settle.*` is deleted, commands can reach it again within 2 seconds. Its builders,
  record and waiting commands carry on, and no follow-up runs again. If it can't make its socket
  again, it says so once and keeps trying.
- It writes nothing in the folder except `.settle.*`, and uses next to no processor time while it's
  idle, even with 20,000 sources.
