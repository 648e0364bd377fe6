#!/usr/bin/env python3
"""Real builders that keep falling behind. A count ends the wait, unless timing shows the loop."""
import time
from harness import Project, expect_end

TIMES = {"quiet": "200ms", "patience": "1s"}
WAIT = ["wait", "--timeout", "45s"]

# The watcher's own log is among the sources.
logged = {"run": "echo built; cat", "sources": ["."], "nudge": "touch page",
          "restart_when_behind": True}
project = Project({"b": logged}, **TIMES)
open(project.path("page"), "w").close()
with project:
    project.expect(WAIT, 1, "b keeps falling behind: it has been nudged 11 times")

# Each launch writes a source a while after its success, or makes its input repeat a success.
late_writer = {"run": "echo built; sleep .5; date > gen; cat", "sources": ["gen"],
               "restart_when_behind": True}
consumer = {"run": "echo built; cat", "inputs": ["b"], "restart_when_behind": True}
repeater = {"run": "echo built > a; sleep .1; echo built; cat", "inputs": ["a"],
            "restart_when_behind": True}
with Project({"b": late_writer, "c": consumer}, **TIMES) as first:
    with Project({"a": {}, "b": repeater}, **TIMES) as second:
        time.sleep(1)
        for process in [first.start(*WAIT), second.start(*WAIT)]:
            expect_end(process, 1, "b keeps falling behind: it has been restarted 11 times")

# A loop that timing does show is named before any count is reached. Each launch writes a source,
# either in the same instant as its success or a while before.
for run, times in [
    ("echo >> gen; echo built; cat", {"patience": "200ms"}),
    ("date > gen; sleep .1; echo built; cat", TIMES),
]:
    writer = {"run": run, "sources": ["gen"], "restart_when_behind": True}
    with Project({"b": writer}, **times) as project:
        project.expect(WAIT, 1, "settling\n  b seems to be endlessly retriggering itself: b -> b, "
                       "for 10 builds in a row, and the last source to change was gen")
