#!/usr/bin/env python3
"""However the watcher ends, no builder outlives it, and nor does anything that one started."""
import os
import signal
import subprocess
from harness import Project, until

# The watcher would inherit these if whatever runs this script ignores them.
signal.signal(signal.SIGINT, signal.SIG_DFL)
signal.signal(signal.SIGHUP, signal.SIG_DFL)

ESCAPE = "(setsid sleep 60 & echo $! >> pids)"
LAST_WORDS = "yes | head -c 200000; echo yes > cleaned; exit"  # More than a pipe holds.


def survivors(project):
    return [pid for pid in project.read("pids").split() if os.path.exists(f"/proc/{pid}")]


for ending in [signal.SIGTERM, signal.SIGINT, signal.SIGHUP, signal.SIGKILL]:
    builders = {
        "polite": {"run": "trap 'echo yes > cleaned; exit' TERM; sleep 60 & echo $! >> pids; wait"},
        "stubborn": {"run": "trap '' TERM; echo $$ >> pids; sleep 60"},
        "escaping": {"run": f"{ESCAPE}; sleep 60"},
    }
    with Project(builders) as project:
        until(lambda: len(survivors(project)) == 3)
        project.watcher.send_signal(ending)
        assert project.watcher.wait(30) == -ending
        until(lambda: not survivors(project))
        if ending != signal.SIGKILL:
            assert project.read("cleaned") == "yes\n"

# Nor does what a follow-up or a nudge started.
for ending in [signal.SIGTERM, signal.SIGKILL]:
    builders = {"styles": {}, "pages": {"inputs": ["styles"], "nudge": f"{ESCAPE}; sleep 60"}}
    with Project(builders, follow_ups={"serve": f"{ESCAPE}; sleep 60"}) as project:
        until(lambda: len(survivors(project)) == 1)
        project.say("styles", "building", "built")
        until(lambda: len(survivors(project)) == 2)
        project.watcher.send_signal(ending)
        assert project.watcher.wait(30) == -ending
        until(lambda: not survivors(project))

# What a follow-up leaves running is killed when it ends, and what it prints is no message.
with Project({"a": {}}, follow_ups={"reload": "sleep 60 & echo $! > pids; echo error"}) as project:
    until(lambda: "exited" in project.read("log"))
    log = project.read("log")
    assert log.endswith("[reload] error\nsettle: the follow-up reload exited with code 0\n"), log
    until(lambda: project.read("pids") and not survivors(project))
    project.expect(["status"], 0)

# A builder that's restarted can say its last words and clean up. One that won't go is killed, and
# its replacement isn't launched until then.
ALONE = "for pid in $(cat pids); do test -e /proc/$pid && echo error; done; echo $$ >> pids"
builders = {
    "talkative": {"run": f"trap '{LAST_WORDS}' TERM; echo built; sleep 60 & wait"},
    "stubborn": {"run": f"trap '' TERM; {ALONE}; echo built; sleep 60"},
}
with Project(builders) as project:
    project.expect(["wait"], 0)
    for name in builders:
        project.expect(["restart", name], 0)
    project.expect(["wait"], 0)
    assert project.read("cleaned") == "yes\n"
    assert survivors(project) == project.read("pids").split()[1:] != []

    # The same goes for one that's stopped with the watcher.
    os.remove(project.path("cleaned"))
    project.watcher.terminate()
    project.watcher.wait(30)
    assert project.read("cleaned") == "yes\n"

# One that's suspended is woken, so that it can clean up too.
builders = {"styles": {"run": f"trap '{LAST_WORDS}' TERM; echo built; kill -STOP $$"}}
with Project(builders) as project:
    project.expect(["wait"], 0)
    project.expect(["restart", "styles"], 0)
    project.expect(["wait"], 0)
    assert project.read("cleaned") == "yes\n"

# A restart leaves only the new builder's processes. Then the watcher's output closes, as with
# `settle watch | head`.
builders = {"styles": {"run": f"{ESCAPE}; while sleep 0.1; do echo noise; done"}}
with Project(builders, stdout=subprocess.PIPE) as project:
    until(lambda: len(survivors(project)) == 1)
    [first] = survivors(project)
    project.expect(["restart", "styles"], 0)
    until(lambda: len(survivors(project)) == 1 and first not in survivors(project))
    project.watcher.stdout.close()
    assert project.watcher.wait(30) == 2
    until(lambda: not survivors(project))
