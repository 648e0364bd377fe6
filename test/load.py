#!/usr/bin/env python3
"""Many builders, floods of output, and many restarts."""
import os
from harness import Project, until

chain = {f"b{n}": {"inputs": [f"b{earlier}" for earlier in range(n)]} for n in range(100)}
with Project(chain) as project:
    project.expect(["wait"], 0)

# A builder that never stops talking holds up neither the callers nor the other builders.
flood = "echo built; yes 'noise" + "\n" * 1000 + "'"
long_line = "head -c 50000000 /dev/zero | tr '\\0' x; echo built; cat"
with Project({"flood": {"run": flood}, "long": {"run": long_line}, "pages": {}}) as project:
    project.expect(["wait"], 0)
    project.say("pages", "building", "error " + "x" * 10000)
    until(lambda: "[pages] error" in project.read("log"))
    project.expect(["wait"], 1, "xxx...")
    project.watcher.terminate()
    project.watcher.wait(5)

with Project({"styles": {}}, quiet="10ms", follow_ups={"count": "echo >> count"}) as project:
    open_files = []
    for runs in range(1, 31):
        until(lambda: project.read("log").count("count exited") == runs)
        open_files.append(project.open_files())
        assert project.read("count") == "\n" * runs
        project.expect(["restart", "styles"], 0)

    # The last caller's connection may not have closed yet.
    assert open_files[-1] <= open_files[0] + 1, open_files
