#!/usr/bin/env python3
"""Real builders that are restarted for being behind."""
import os
import signal
import time
from harness import Project, expect_end, until


def site(**settings):
    """b only builds when it's launched."""
    b = {"run": "echo $$ >> pids; cp input output; echo built; cat", "inputs": ["a"],
         "restart_when_behind": True, **settings}
    project = Project({"a": {}, "b": b}, quiet="500ms", patience="1s")
    write_input(project, "old")
    return project


def write_input(project, text):
    with open(project.path("input"), "w") as file:
        file.write(text)


def build_a(project):
    builds = project.read("log").count("[a] built")
    project.say("a", "building", "built")
    until(lambda: project.read("log").count("[a] built") > builds)


with site() as project:
    project.expect(["wait", "--", "cat", "output"], 0, "old")
    write_input(project, "new")
    build_a(project)
    for process in [project.start("wait", "--", "cat", "output") for _ in range(10)]:
        expect_end(process, 0, "new")
    assert project.read("log").count("settle: restarting b, which is behind\n") == 1
    first, second = project.read("pids").split()
    assert not os.path.exists(f"/proc/{first}")

    # A builder that's killed stays dead, even once its input has changed.
    os.kill(int(second), signal.SIGKILL)
    until(lambda: "killed" in project.read("log"))
    build_a(project)
    time.sleep(3)
    project.expect(["wait"], 1, "b is dead")
    assert project.read("pids").split() == [first, second]

# A watcher that was suspended for longer than patience still tries the nudge first.
with site(nudge="true") as project:
    project.expect(["wait"], 0)
    build_a(project)
    project.suspend()
    time.sleep(1.5)
    project.resume()
    project.expect(["wait"], 0)
    log = project.read("log")
    assert log.index("nudging b") < log.index("restarting b"), log

# Many builders are due at once.
consumers = {f"b{n}": {"inputs": ["a"], "restart_when_behind": True} for n in range(100)}
with Project({"a": {}, **consumers}, patience="200ms") as project:
    project.expect(["wait"], 0)
    build_a(project)
    project.expect(["wait"], 0)
    assert project.read("log").count("restarting") == 100
