# Reviews

## 2027-01-08, at b9a6c43
Tried on the built program with real processes: restarts in a chain and a diamond, beside a dead
builder, with a slow stop, a failing launch and `.settle.*` deleted meanwhile; loops through
launches, inputs, sources and follow-ups; odd configs, timeouts, arguments and file names; one
project inside another; 18,000 rounds of random folder moves; 3,800 saves racing `status`; 60,000
sources moved, copied and deleted; and a 12 MB line. No command was released while a builder was
known to be stale, and nothing panicked. All three bugs are about loops.

Below, the messages are `building`, `built` and `error`. a runs `echo built; cat a`, where `a` is a
named pipe that's held open. b and c have `restart_when_behind`. Times are the defaults unless given.

### Bugs
1. **Ten ordinary saves are called a loop, and `wait` is turned away from a healthy site.**
   - Input: a has the sources `["s"]`. b consumes a, has the nudge `touch page`, which it ignores,
     and prints a success 100ms after each launch. Write `s` ten times, 5 seconds apart. Each time,
     a starts 50ms later and builds for 100ms. Two seconds after the last, run `wait -- echo GO`.
   - Right answer: b is restarted, GO is printed, and the exit code is 0, as happens without the
     nudge. The ticket says that commands go on waiting for the new build. README.md only excuses
     "quick saves", and NOTES.md those within `quiet` of a build. Each of these came over 4 seconds
     after anything else.
   - Seen: when b is restarted, `wait` exits with 1 and says "b seems to be endlessly retriggering
     a: b -> a -> b, for 10 builds in a row". b hadn't built once during the saves, and the site had
     settled a second later. A `wait` just after the last save gets that report without the setting
     too.
2. **Endless restarts through a repeated success keep `wait` waiting forever.**
   - Input: `quiet` is 200ms and `patience` 1s. b consumes a, and runs
     `echo built > a; sleep .1; echo built; sleep 200`. Run `wait --timeout 40s`.
   - Right answer: exit 1 after about 11 seconds, naming the loop. README.md says that if each
     launch puts a builder behind again, the restarts are "reported as any other loop is". Without
     the setting, `wait` exits with 1 after a second.
   - Seen: 36 launches of b, no loop reported, and exit 124. One notice says that a repeated its
     success, but nothing tells the command that b keeps being restarted.
3. **So do endless restarts through a source that's written a little after the success.**
   - Input: b has the sources `["gen"]`, and runs `echo built; sleep 1; date > gen; cat`. c consumes
     b, and runs `echo built; cat`. After two seconds, run `wait --timeout 150s`.
   - Right answer: exit 1 after about a minute, saying that b is retriggering itself, by the same
     sentence and rule 5. NOTES.md only excuses a loop that lets the site settle each time around,
     and this site never settles again.
   - Seen: 26 launches of b, no loop reported, and exit 124. It says only that b "hasn't begun a
     build since gen changed". No loop is reported either if b's launch instead makes its input
     rebuild, later than `quiet`.

### Gaps for the owner to decide
Each follows from README.md or NOTES.md, and was seen. These release a command on old output:
- NOTES.md says to declare a "watching" line as the success of a builder that doesn't build at
  launch. With `restart_when_behind`, a restart then makes it current with no build. After a save,
  `wait -- cat out` printed the old output and exited with 0, and without the setting it exited
  with 1. Nothing warns against using the two together.
- A write behind a linked folder in `src`, through a hard link or through a memory mapping leaves
  the site settled. There's no warning of the link if `src` has any other file.
- After a start, a save, a second start and one success, `wait` is released, though that may be the
  first build's success. So it is by a one-line build that's printed only at its end, after a save.

These turn a command away, or restart a builder, when they needn't:
- A save made while another builder's nudge runs earns no nudge. `wait` exited with 1, though the
  builder's own nudge would have made it build.
- While a builder's nudge hangs, later changes restart it with no nudge tried first.
- If an error's line isn't ended, and the builder clears the screen, starts and succeeds, it stays
  failed: "a failed: error: xbuilding".
- Endless restarts never stop, and the watcher's own output never calls them a loop. `status` named
  one in 14 tries of 50. If a follow-up writes the source, no loop is ever reported: with a
  `patience` of 1s, that made 20 launches in 25 seconds.

## 2027-01-08, a second review, at 533e95a
Looked where the first didn't, on the built program with real processes: escape codes, spinners and
50 MB of random output; nudges that set off writes; stopping builders behind `make`, `setsid` and
`script`; Ctrl-C, a closed terminal, and blocked or full output; what a released command inherits;
600 commands at once and 100,000 in a row; restarting the watcher while busy; sources truncated,
swapped or moved while open; and the project moved, copied and deleted. A diamond of builders that
really copy files got random saves, errors, restarts and stalls. None of its 8,319 waits was
released on old output, or wrongly turned away. Two new bugs turned up.

The messages and a are as above, and the times are the defaults.

### Bugs
1. **A failed build releases the command, if its result is set out in columns.**
   - Input: a's error message is `built*with errors`. Run
     `printf 'building\nbuilt \033[40Gwith errors\n' > a`, and then `wait -- echo GO`. That code
     moves the cursor forward, to column 40.
   - Right answer: exit 1, with "a failed: built with errors", as happens with `\033[40C` or no
     code. NOTES.md says that a success only counts once its line ends, for just this reason, and
     only a code that clears the screen or moves the cursor back ends it.
   - Seen: GO, exit 0, and the follow-up runs. So it is with `\033[J`, which only erases what's after
     the cursor. The reverse happens too: after ``built\033[1`building\n``, whose code does move the
     cursor back, the start is lost and GO is printed during the build. With `\033[1G`, it waits.
2. **Endless nudges keep `wait` waiting forever, and the builder is never restarted.**
   - Input: b runs `echo built; cat`, and has the sources `["."]`, the nudge `touch page` and
     `restart_when_behind`. Run `settle watch > watch.log &`, and `wait --timeout 60s`.
   - Or, with the log outside the sources: b has the sources `["src"]` and the nudge
     `touch src/page`. About 100ms after that file's time changes, b writes src/cache, and doesn't
     build. Write src/page once, and run the same `wait`.
   - Right answer: b is restarted, or `wait` exits with 1 and names the loop. Rule 5 asks for that,
     and NOTES.md says that a nudge counts as a build in a chain, and that ten make a loop. Without
     the nudge, the first input is reported as a loop, and the second is released after 6 seconds.
   - Seen: 118 nudges for the first input and 97 for the second, no restart, no loop reported, and
     exit 124. It says only that b is behind, and for which file. The nudges are just as endless
     without `restart_when_behind`, so `patience` never turns the command away.

### Gaps for the owner to decide
Each was seen. These release a command that should have been held back:
- With `one_line`, a spinner that logs an error and spins on loses the error. If X stands for
  `\033[2K\033[G`, then `building |Xerror x\nbuilding /Xbuilt\n` printed GO. README.md warns against
  a start in a progress line, but NOTES.md says that such a spinner counts as one start.
- A message with a `*` is found across frames that were never on screen together. The success
  `Compiled * in *ms` was found in `buildingXCompiled a.jsXRead b.js in 3msXwarning\n`.
- After `cp -al` of a running project, the original's watcher answers in the copy. `wait` there
  printed GO though a source had been added, and `watch` there was refused.

These leave the user without an explanation:
- A builder that asks "Ok to proceed? (y) " at its launch "is building" for good, and the question
  isn't printed, since its line hasn't ended. So is one that's suspended for reading /dev/tty.
- While 512 commands wait on a hung builder, `restart` and `status` exit with 2. A `restart` that
  gave up, then or while the watcher was suspended, is still carried out later.
- If the project is deleted and made again, the old watcher and its builders run on, out of reach,
  and a second watcher starts at the same path. The old one only says that it can't listen.
