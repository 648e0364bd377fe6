# Reviews

## 2027-01-08, at b9a6c43
Tried on the built program with real processes: restarts in a chain and a diamond, beside a dead
builder, with a slow stop, a failing launch and `.settle.*` deleted meanwhile; loops through
launches, inputs, sources and follow-ups; odd configs, timeouts, arguments and file names; one
project inside another; 18,000 rounds of random folder moves; 3,800 saves racing `status`; 60,000
sources moved, copied and deleted; and a 12 MB line. No command was released while a builder was
known to be stale, and nothing panicked. All three bugs are about loops.

Below, the messages are `building`, `built` and `error`. a runs `echo built; cat a`, where `a` is a
named pipe that's held open. b and c have `restart_when_behind`. Times are the defaults unless given.

### Bugs
1. **Ten ordinary saves are called a loop, and `wait` is turned away from a healthy site.**
   - Input: a has the sources `["s"]`. b consumes a, has the nudge `touch page`, which it ignores,
     and prints a success 100ms after each launch. Write `s` ten times, 5 seconds apart. Each time,
     a starts 50ms later and builds for 100ms. Two seconds after the last, run `wait -- echo GO`.
   - Right answer: b is restarted, GO is printed, and the exit code is 0, as happens without the
     nudge. The ticket says that commands go on waiting for the new build. README.md only excuses
     "quick saves", and NOTES.md those within `quiet` of a build. Each of these came over 4 seconds
     after anything else.
   - Seen: when b is restarted, `wait` exits with 1 and says "b seems to be endlessly retriggering
     a: b -> a -> b, for 10 builds in a row". b hadn't built once during the saves, and the site had
     settled a second later. A `wait` just after the last save gets that report without the setting
     too.
2. **Endless restarts through a repeated success keep `wait` waiting forever.**
   - Input: `quiet` is 200ms and `patience` 1s. b consumes a, and runs
     `echo built > a; sleep .1; echo built; sleep 200`. Run `wait --timeout 40s`.
   - Right answer: exit 1 after about 11 seconds, naming the loop. README.md says that if each
     launch puts a builder behind again, the restarts are "reported as any other loop is". Without
     the setting, `wait` exits with 1 after a second.
   - Seen: 36 launches of b, no loop reported, and exit 124. One notice says that a repeated its
     success, but nothing tells the command that b keeps being restarted.
3. **So do endless restarts through a source that's written a little after the success.**
   - Input: b has the sources `["gen"]`, and runs `echo built; sleep 1; date > gen; cat`. c consumes
     b, and runs `echo built; cat`. After two seconds, run `wait --timeout 150s`.
   - Right answer: exit 1 after about a minute, saying that b is retriggering itself, by the same
     sentence and rule 5. NOTES.md only excuses a loop that lets the site settle each time around,
     and this site never settles again.
   - Seen: 26 launches of b, no loop reported, and exit 124. It says only that b "hasn't begun a
     build since gen changed". No loop is reported either if b's launch instead makes its input
     rebuild, later than `quiet`.

### Gaps for the owner to decide
Each follows from README.md or NOTES.md, and was seen. These release a command on old output:
- NOTES.md says to declare a "watching" line as the success of a builder that doesn't build at
  launch. With `restart_when_behind`, a restart then makes it current with no build. After a save,
  `wait -- cat out` printed the old output and exited with 0, and without the setting it exited
  with 1. Nothing warns against using the two together.
- A write behind a linked folder in `src`, through a hard link or through a memory mapping leaves
  the site settled. There's no warning of the link if `src` has any other file.
- After a start, a save, a second start and one success, `wait` is released, though that may be the
  first build's success. So it is by a one-line build that's printed only at its end, after a save.

These turn a command away, or restart a builder, when they needn't:
- A save made while another builder's nudge runs earns no nudge. `wait` exited with 1, though the
  builder's own nudge would have made it build.
- While a builder's nudge hangs, later changes restart it with no nudge tried first.
- If an error's line isn't ended, and the builder clears the screen, starts and succeeds, it stays
  failed: "a failed: error: xbuilding".
- Endless restarts never stop, and the watcher's own output never calls them a loop. `status` named
  one in 14 tries of 50. If a follow-up writes the source, no loop is ever reported: with a
  `patience` of 1s, that made 20 launches in 25 seconds.
