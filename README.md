# Has Everything Finished Rebuilding

If you keep style, script and template builders running, your tests can start while one of them is
still catching up. `settle` is a Linux program that prevents that. It runs the builders, reads what
they print, and holds your command back until the whole site has settled into one consistent,
successful build. If the site isn't settling, it says which builder is behind, broken or endlessly
retriggering another.

## Try it
The demo has two toy builders. One copies source.txt to styles.txt, and the other copies that to
site.txt. Run this from the top of the repository:

    stet build -o tmp/settle
    export PATH="$PWD/tmp:$PATH"
    cd demo
    settle watch > log.txt &
    settle wait
    echo red > source.txt; settle wait -- cat site.txt
    echo oops > source.txt; settle wait -- cat site.txt
    kill $!

Each `wait` says what it's waiting for. The first returns once the site has been built, and the
second prints `red` once both builders have rebuilt. The third doesn't run `cat`. It exits with 1,
and says:

    settle: the site isn't settling
      styles failed: Error: source.txt says oops
      pages is waiting for styles

The builders' own output is in log.txt. The first time, that also warns that the demo's sources
don't exist yet.

## Commands
Run them in the folder that has settle.json, and add `.settle.*` to its .gitignore. It's safe to
delete those files while the watcher runs, as `git clean -X` does.

| Command | What it does |
|-|-|
| `settle watch` | Runs the builders and prints their output, until it's interrupted. |
| `settle wait [--timeout 90s] [-- COMMAND...]` | Waits for the site to settle, and then becomes COMMAND. |
| `settle status` | Says how each builder is doing. |
| `settle restart BUILDER` | Starts a dead or hung builder again. |

`wait` and `status` exit with 0 if the site has settled, 1 if it hasn't, and 124 after a timeout. A
mistake in the arguments or the config gives 2, and so does a watcher that doesn't answer. A
released COMMAND has its own exit code, or 126 or 127 if it can't be run. `watch` exits with 2 if it
can't watch the sources.

## settle.json
This is a shorter version of [the demo's](demo/settle.json). It says how to run each builder, what
each prints when a build starts, succeeds or fails, and that pages consumes the output of styles.

```json
{
  "builders": {
    "styles": {
      "run": "./toy-builder source.txt styles.txt",
      "start": ["Compiling"], "success": ["Wrote *.txt"], "error": ["Error:"],
      "sources": ["source.txt"],
      "nudge": "touch source.txt"
    },
    "pages": {
      "run": "./toy-builder styles.txt site.txt",
      "start": ["Compiling"], "success": ["Wrote *.txt"], "error": ["Error:"],
      "inputs": ["styles"],
      "nudge": "touch styles.txt"
    }
  }
}
```

Its commands are run by `sh` with your rights, so trust it as you would a Makefile.

| Setting | Meaning |
|-|-|
| `builders.NAME.run` | The command, which keeps running. |
| `builders.NAME.start`, `success`, `error` | Lists of messages. One may appear anywhere in a line, and colors are ignored. `*` matches any text, `?` any character, and `\` escapes. |
| `builders.NAME.one_line` | Whether a line with a start, and also a success or an error, is a whole build. The default is `false`. |
| `builders.NAME.inputs` | The builders whose output it consumes, if any. |
| `builders.NAME.sources` | Optional patterns for the files that it builds from, such as `["src/**/*.css", "!src/vendor"]`. |
| `builders.NAME.nudge` | An optional command that makes it rebuild, such as `touch src/index.js`. |
| `builders.NAME.restart_when_behind` | Whether to restart it once it has been behind for `patience`, instead of turning commands away. The default is `false`. |
| `follow_ups.NAME` | An optional command to run when the site settles, at most once for each state. |
| `quiet` | How long a builder may take to notice a change and say so. The default is `"500ms"`. |
| `patience` | How long one may stay behind before waiting commands give up, or it's restarted. The default is `"5s"`. |

Give a `nudge` to a builder that has inputs or sources. It may start a moment too early, or see no
change to rebuild for, and then it's behind until it builds again. Use a nudge that only touches a
file, with a plain `touch`. One that writes to a source makes its builder stale again.

Set `restart_when_behind` to `true` for a builder that ignores a touched file. Once it has been
behind an input or a source for `patience`, the watcher stops it and launches it again, whether or
not a command is waiting. Commands wait for the new build, or until their timeouts. Any nudge is
tried first, and `patience` starts over after it and after each change. A failed builder is only
restarted if its inputs or sources have since changed, and one that's dead, building or waiting
never is. If each launch puts it behind again, the restarts go on. They count as builds, so they may
be reported as a loop.

Timing can't always tell a loop from your saves, so there's a plain count too. Once one builder has
been nudged 11 times, or automatically restarted 11 times, since a command began waiting, that
command is turned away with 1. It's told "NAME keeps falling behind: it has been nudged 11 times",
or "restarted 11 times". Each command has its own counts, and `settle restart` doesn't count. Your
own saves during one wait can reach the count, and then you only need to wait again.

Set `one_line` to `true` for a builder that prints a build's start and its result on one line, as in
"Compiling... finished", or that moves the cursor back to draw the result over the start. Leave it
out if a start message only happens to turn up in success or error lines, or those would pass for
new builds.

Choose a `start` message that's printed once for each build, and isn't in a progress line. Otherwise
a stale or failed build may pass for a new one. Choose a `success` message that can't turn up in
other lines, as in a file's name, and whose line gets ended. It isn't found if the cursor returns to
the first column, or the screen is cleared, in the middle of it.

If a builder doesn't build when it's launched, declare its "watching" line as a success, and don't
give it `restart_when_behind`.

## Sources
When a source is written, created, deleted or renamed, alone or with its folder, its builder is
behind until it begins another build. So a command that you run just after a save isn't released on
the old output, or turned away with the old error. Reading or touching a file is no change.

If every builder has `sources`, a settled site releases `wait` at once. Otherwise `wait` first gives
the builders `quiet` to notice a save.

Patterns match whole paths, relative to the watcher's folder. They can't be absolute or have a `..`.
- `*` and `?` match within a name, and `**` any number of names, even none. No wildcard matches a
  name's leading dot. Brackets, braces and backslashes only match themselves.
- A folder with no wildcard, such as `src`, means `src/**`.
- A pattern that begins with `!` leaves its matches out, wherever it's listed. To leave out a folder
  at any depth, write `!**/node_modules/**`.

## Limits
**If a "watching" line is declared as a success, `restart_when_behind` releases commands on old
output.** The restarted builder prints that line, and so passes for current without having built.

`settle` only knows of builds from what the builders print.
- Their output is a pipe, so one that buffers it needs `stdbuf -oL`, `PYTHONUNBUFFERED=1` or the like.
- Overlapping builds of one builder can release a command early, since the first success is taken
  for the latest build's.
- A one-line build that's printed only at its end can't be seen while it runs. It's also dated late,
  so it may pass for current though it began before its input finished or a source changed.
- With `one_line`, a spinner whose frames hold the start message loses an error that's logged
  between them.
- A start is lost if only `\033[E` or `\033E` parts it from a success, or if it partly draws over a
  success that had a backspace inside. A command can then be released early.
- To tell whether a move to a column draws over a success, each character is taken as one column
  wide. After a tab, a wide character or a combining one, a short move may be misjudged.
- A start message that spans over 4 KB may be heard late, when its line ends.
- An error whose line isn't ended stands, though the builder clears the screen, starts and succeeds.
- A question on an unfinished line, such as "Ok to proceed? (y)", isn't printed, and its builder
  "is building" for good.

It can't see every change to a file.
- An unlisted source gets no protection. Nor does a file behind a link, as links aren't followed.
- Linux doesn't report a write through a memory mapping, through a hard link in another folder, or
  from another machine. It reports `touch -m` as a write.
- A builder that ignores a change, or starts in the same instant, stays behind until it builds again.

It finds loops by their timing, which can mislead it.
- A run of quick saves can look like a loop.
- Ten saves, even slow ones, can be called a loop if their builder only builds when it's nudged and
  a consumer stays behind.
- A loop that lets the site settle each time around, as one through a follow-up does, looks like
  your own edits and isn't reported.
- If it misses any other loop, and that needs no nudges or restarts, a command is left waiting.

A watcher belongs to one folder, and serves 512 commands at once.
- After `cp -al` of a running project, the original's watcher answers in the copy.
- A project that's deleted and made again leaves its old watcher running.
- While 512 commands wait, any more have to wait for a place. So `status` and `restart` exit with 2,
  and that restart is still carried out later.

## What's proved
The proofs are about the watcher's record of what it has heard. They start once a message or a
changed source has been found, and stop where a reply is handed to the socket or a command is
started. They measure `quiet` and `patience` by the times in that record.
- **Your command is released only when the site has settled.** That answer is given exactly when
  every builder's latest build succeeded, and began after its inputs finished and its sources last
  changed, no start is waiting for its line to end, and `quiet` has passed since the last message.
  Unless every builder has sources, `quiet` has to have passed since you asked, too.
- **A success alone never clears an error or catches a stale builder up.** No message revives a dead
  builder. A start doesn't count as later than an input's success or a source's change if the
  watcher reads it in the same pass, or in the next.
- **A follow-up is never due twice for one settled state.** It's due exactly when the site has
  settled, it isn't running, and a builder has started a build or been launched since it last began.
- **Your command isn't left waiting on a broken site.** Once it has waited for `quiet`, it's turned
  away if a builder is dead, or has been failed for `quiet` on current inputs and sources. So it is
  if one without `restart_when_behind` is behind, and nothing has happened for `patience`. Nor is it
  left waiting once a builder's count of nudges, or of automatic restarts, has risen by 11.
- **It isn't turned away without a reason.** Before its timeout, that takes a dead builder, one
  that's been failed for `quiet`, one without that setting that's been behind for `patience`, such a
  count, or a loop that was found.
- **A builder is only restarted for a reason.** Either you asked, or it has `restart_when_behind`
  and has been behind for `patience`.
- **A watcher only starts once it has locked its folder.** Apart from running your commands, the
  program changes no files but its lock and its socket, and connects to nothing but that socket.

## What's only tested
- Whatever feeds the record is only tested. That's reading the config, finding messages however the
  output is split or drawn over, finding changed sources and whose they are, and passing all of it
  on in order, with its true time. So is that `patience` starts over after a nudge or a change.
- So is whatever acts on the record: that the watcher wakes in time to answer or to restart a
  builder, that a command keeps its own counts, that the follow-up which starts is the one that was
  due, and that the socket and the lock work, even after `.settle.*` is deleted.
- So are finding loops, the wording of explanations and notices, when nudges run, stopping and
  launching builders, and that no process outlives the watcher.

The tests in src/scenes/ run the whole program with simulated time and builders, and compare it with
a plain model on generated stories. Loops are tried on generated builders that set each other off.
Patterns, moves of the cursor, counts of nudges and restarts, and the changes found on a simulated
disk are compared with plain models too. The scripts in test/ use real processes and files.

That builders come after their inputs, and that indexes and counts are in range, is checked at run
time. A failed check would stop the watcher, and release nobody.
