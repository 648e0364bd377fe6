#!/usr/bin/env python3
"""The watcher's files are deleted while it runs, as by `git clean -X`."""
import glob
import os
import time
from harness import Project, expect_end, until


def clean(project):
    for path in glob.glob(project.path(".settle.*")):
        os.remove(path)


with Project({"styles": {}}) as project:
    project.expect(["wait"], 0)
    at_first = project.open_files()
    project.say("styles", "building")
    waiting = project.start("wait", "--", "echo", "GO")
    for _ in range(4):
        clean(project)
        project.expect(["watch"], 2, "another watcher is running")
        project.expect(["status"], 1, "styles is building")

    # The old sockets are closed, though a command is still waiting.
    until(lambda: project.open_files() <= at_first + 1)

    # Commands that were queued for a place at the old socket aren't dropped with it.
    callers = [project.connect() for _ in range(530)]
    clean(project)
    until(lambda: os.path.exists(project.path(".settle.socket")))
    time.sleep(1.2)
    for caller in callers:
        caller.sendall(b'"status"\n')
        assert b"styles is building" in caller.recv(1000)
        caller.close()

    # If the socket can't be made again at first, the watcher says so and keeps trying.
    os.symlink(".", project.path("obstacle"))
    os.rename(project.path("obstacle"), project.path(".settle.socket"))
    until(lambda: "commands can't reach" in project.read("log"))
    clean(project)
    project.expect(["status"], 1, "styles is building")

    project.say("styles", "built")
    expect_end(waiting, 0, "GO")
    assert sorted(os.listdir(project.folder)) == [".settle.socket", "log", "settle.json", "styles"]

    # Looking out for this takes next to no processor time.
    project.expect_idle()
