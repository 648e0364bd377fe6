# Has Everything Finished Rebuilding

`settle` runs your style, script and template builders, reads their chatter, and holds commands
back until the whole site has settled into one consistent, successful build. If it isn't settling,
it says which builder is behind, broken or endlessly retriggering another, or keeps repeating its
success. It runs on Linux.

## Try it
Build it with `stet build -o tmp/settle`, and then:

    export PATH="$PWD/tmp:$PATH"
    cd demo
    settle watch &
    echo red > source.txt; settle wait -- cat site.txt     # prints red, once both have rebuilt
    echo oops > source.txt; settle wait -- cat site.txt    # styles failed: Error: source.txt says oops
    kill $!

The first time, it warns that the demo's sources don't exist yet.

## Commands
Run them in the folder that has settle.json, and add `.settle.*` to its .gitignore. It's safe to
delete those files while the watcher runs, as `git clean -X` does.

| Command | What it does |
|-|-|
| `settle watch` | Runs the builders and prints their output, until it's interrupted. |
| `settle wait [--timeout 90s] [-- COMMAND...]` | Waits for the site to settle, and then becomes COMMAND. |
| `settle status` | Says how each builder is doing. |
| `settle restart BUILDER` | Starts a dead or hung builder again. |

`wait` and `status` exit with 0 if the site has settled, 1 if it hasn't, and 124 after a timeout. A
mistake in the arguments or the config gives 2, and so does a watcher that doesn't answer. A
released COMMAND has its own exit code, or 126 or 127 if it can't be run. `watch` exits with 2 if it
can't watch the sources.

## settle.json
[demo/settle.json](demo/settle.json) is a whole example. Its commands are run by `sh` with your
rights, so trust it as you would a Makefile.

| Setting | Meaning |
|-|-|
| `builders.NAME.run` | The command, which keeps running. |
| `builders.NAME.start`, `success`, `error` | Lists of messages. One may appear anywhere in a line, and colors are ignored. `*` matches any text, `?` any character, and `\` escapes. |
| `builders.NAME.one_line` | Whether a line with a start, and also a success or an error, is a whole build. The default is `false`. |
| `builders.NAME.inputs` | The builders whose output it consumes, if any. |
| `builders.NAME.sources` | Optional patterns for the files that it builds from, such as `["src/**/*.css", "!src/vendor"]`. |
| `builders.NAME.nudge` | An optional command that makes it rebuild, such as `touch src/index.js`. |
| `builders.NAME.restart_when_behind` | Whether to restart it once it has been behind for `patience`, instead of turning commands away. The default is `false`. |
| `follow_ups.NAME` | An optional command to run when the site settles, at most once for each state. |
| `quiet` | How long a builder may take to notice a change and say so. The default is `"500ms"`. |
| `patience` | How long one may stay behind before waiting commands give up, or it's restarted. The default is `"5s"`. |

Give a `nudge` to a builder that has inputs or sources. It may start a moment too early, or see no
change to rebuild for, and then it's behind until it builds again. Use a nudge that only touches a
file, with a plain `touch`. One that writes to a source makes its builder stale again.

Set `restart_when_behind` to `true` for a builder that ignores a touched file. Once it has been
behind an input or a source for `patience`, the watcher stops it and launches it again, whether or
not a command is waiting. Commands wait for the new build, or until their timeouts. Any nudge is
tried first, and `patience` starts over after it and after each change. A failed builder is only
restarted if its inputs or sources have since changed, and one that's dead, building or waiting
never is. If each launch puts it behind again, the restarts go on. They count as builds, so they may
be reported as a loop.

Timing can't always tell a loop from your saves, so there's a plain count too. Once one builder has
been nudged 11 times, or automatically restarted 11 times, since a command began waiting, that
command is turned away with 1. It's told "NAME keeps falling behind: it has been nudged 11 times",
or "restarted 11 times". Each command has its own counts, and `settle restart` doesn't count. Your
own saves during one wait can reach the count, and then you only need to wait again.

Set `one_line` to `true` for a builder that prints a build's start and its result on one line, as in
"Compiling... finished", or that moves the cursor back to draw the result over the start. Leave it
out if a start message only happens to turn up in success or error lines, or those would pass for
new builds.

Choose a `start` message that's printed once for each build, and isn't in a progress line. Otherwise
a stale or failed build may pass for a new one. Choose a `success` message that can't turn up in
other lines, as in a file's name, and whose line gets ended. It isn't found if the cursor returns to
the first column, or the screen is cleared, in the middle of it.

If a builder doesn't build when it's launched, declare its "watching" line as a success, and don't
give it `restart_when_behind`.

## Sources
When a source is written, created, deleted or renamed, alone or with its folder, its builder is
behind until it begins another build. So a command that you run just after a save isn't released on
the old output, or turned away with the old error. Reading or touching a file is no change.

If every builder has `sources`, a settled site releases `wait` at once. Otherwise `wait` first gives
the builders `quiet` to notice a save.

Patterns match whole paths, relative to the watcher's folder. They can't be absolute or have a `..`.
- `*` and `?` match within a name, and `**` any number of names, even none. No wildcard matches a
  name's leading dot. Brackets, braces and backslashes only match themselves.
- A folder with no wildcard, such as `src`, means `src/**`.
- A pattern that begins with `!` leaves its matches out, wherever it's listed. To leave out a folder
  at any depth, write `!**/node_modules/**`.

## Limits
**If a "watching" line is declared as a success, `restart_when_behind` releases commands on old
output.** The restarted builder prints that line, and so passes for current without having built.

`settle` only knows of builds from what the builders print.
- Their output is a pipe, so one that buffers it needs `stdbuf -oL`, `PYTHONUNBUFFERED=1` or the like.
- Overlapping builds of one builder can release a command early, since the first success is taken
  for the latest build's.
- A one-line build that's printed only at its end can't be seen while it runs. It's also dated late,
  so it may pass for current though it began before its input finished or a source changed.
- With `one_line`, a spinner whose frames hold the start message loses an error that's logged
  between them.
- A start is lost if only `\033[E` or `\033E` parts it from a success, or if it partly draws over a
  success that had a backspace inside. A command can then be released early.
- To tell whether a move to a column draws over a success, each character is taken as one column
  wide. After a tab, a wide character or a combining one, a short move may be misjudged.
- A start message that spans over 4 KB may be heard late, when its line ends.
- An error whose line isn't ended stands, though the builder clears the screen, starts and succeeds.
- A question on an unfinished line, such as "Ok to proceed? (y)", isn't printed, and its builder
  "is building" for good.

It can't see every change to a file.
- An unlisted source gets no protection. Nor does a file behind a link, as links aren't followed.
- Linux doesn't report a write through a memory mapping, through a hard link in another folder, or
  from another machine. It reports `touch -m` as a write.
- A builder that ignores a change, or starts in the same instant, stays behind until it builds again.

It finds loops by their timing, which can mislead it.
- A run of quick saves can look like a loop.
- Ten saves, even slow ones, can be called a loop if their builder only builds when it's nudged and
  a consumer stays behind.
- A loop that lets the site settle each time around, as one through a follow-up does, looks like
  your own edits and isn't reported.
- If it misses any other loop, and that needs no nudges or restarts, a command is left waiting.

A watcher belongs to one folder, and serves 512 commands at once.
- After `cp -al` of a running project, the original's watcher answers in the copy.
- A project that's deleted and made again leaves its old watcher running.
- While 512 commands wait, any more have to wait for a place. So `status` and `restart` exit with 2,
  and that restart is still carried out later.

## What's proved
The proofs are about the watcher's record of what it has heard. They start once a message has been
found in a builder's output, or a change in its sources, and stop where a reply is handed to the
socket or a command is started. The watcher finds those in sweeps, each of which reads every
builder's output and the changes to sources. `quiet` and `patience` are measured by the times in the
record. That those are the true times, and so that `patience` really starts over after a nudge or a
change, is only tested.
- `wait` runs its command only after the answer "settled". It gets that answer exactly when:
  - every builder's latest build succeeded, and began after its inputs finished and its sources last
    changed,
  - no start is waiting for its line to end, and
  - `quiet` has passed since the builders' last message. Unless every builder has sources, it has to
    have passed since `wait` asked, too.
- Recording a change to a source never leaves the site settled, and the change is never forgotten.
  Finding the changes, and whose they are, is only tested.
- Recording a start, an error, a death, a restart, or the success of a builder that another consumes
  never leaves the site settled. A success doesn't clear an error or freshen a stale build, and no
  message revives a dead builder. Running a nudge or a follow-up doesn't itself change which builds
  are current, though what it writes may.
- Recording a message, a launch, a death or a restart changes just that builder, and begins a new
  quiet period. A message is only ignored if its builder is dead or not yet launched, or has failed
  and not started again.
- Without `one_line`, a start on an unfinished line is recorded as a possible one. That holds commands
  back, but clears no error, freshens no build and makes no new state. If it turns out to be a start,
  it keeps the date when it was heard. Deciding what the line turns out to be is only tested.
- A start that's read in the same sweep as an input's success or a change to a source, or in the
  next sweep, doesn't count as having come after it.
- A follow-up is never due twice for one settled state. It's due exactly when the site is settled,
  it isn't running, and a builder has started a build or been launched since it last began. So a
  repeated success doesn't make it due again.
- The record calls a builder behind, failed or dead only if it is.
- Once a command has waited for `quiet`, it's turned away if a builder:
  - is dead,
  - has been failed for `quiet`, on current inputs and sources, or
  - is behind and doesn't have `restart_when_behind`, and nothing has happened for `patience`.
- Before its timeout, a command is only turned away if a builder is dead, one has been failed for
  `quiet`, one without that setting has been behind for `patience`, one's count of nudges or of
  restarts has risen by 11, or a loop was found. Finding loops is only tested. It goes by timing, so
  it can mistake your saves for a loop, or miss a real one. If that needs no nudges or restarts, it
  leaves a command waiting.
- Each decision to nudge a builder, or to restart it for being behind, adds one to its count of
  those, and nothing else changes a count. A command is given the counts when it asks. Whenever the
  watcher answers, it leaves no command waiting for which one of them has risen by 11. That a
  command keeps its counts meanwhile, and is told which one it was, is only tested.
- The watcher only decides to restart a builder if `settle restart` names it, or it's overdue. A
  builder is overdue if it has `restart_when_behind` and is behind, and `patience` has passed since
  its last message, its last nudge and the last change to its inputs or sources. Whenever the watcher
  looks and a builder is overdue, it decides to restart one. That it looks in time, and tries the
  nudge first, is only tested.
- After the watcher has been held up by printing or by stopping a builder, or has waited for
  requests, it sweeps again before it answers anyone, runs a follow-up or decides on a restart.
- A watcher only starts once it has locked the folder itself, and making its socket again changes
  neither its record nor its list of waiting commands. Apart from listening on a socket and running
  your commands, all that it does to change files is to lock the folder and `.settle.lock`. The
  program connects to nothing but `.settle.socket`.

## What's only tested
- **What feeds the record:** reading the config, finding messages however the output is split or
  drawn over, that a sweep empties every pipe, and that events and requests are passed on in order,
  with their times. Also matching source patterns, and that a sweep finds every earlier change to a
  source, and none to another file.
- **What acts on it:** the socket, that it comes back and the lock holds when `.settle.*` is deleted,
  that the watcher wakes up in time to answer, and that the follow-up which is started is the one
  that was due.
- **The rest:** the wording of explanations, naming a changed source or a builder that repeats its
  success, finding loops, when nudges run, stopping and launching builders, and that no process
  outlives the watcher.

The tests in src/ use simulated time and builders, and compare the whole program with a plain model
on generated stories. Loops are tried on generated builders that set each other off. Patterns, moves
of the cursor, counts of nudges and restarts, and the changes found on a simulated disk are compared
with plain models too. The scripts in test/ use real processes and files.

That builders come after their inputs, and that indexes and counts are in range, is checked at run
time. A failed check would stop the watcher, and release nobody.
