#!/usr/bin/env python3
"""Waiting commands, with real pipes, sockets and signals."""
import contextlib
import fcntl
import os
import signal
import time
from harness import Project, expect_end, until

with Project({"styles": {}, "pages": {"inputs": ["styles"]}}, patience="1s") as project:
    project.expect(["wait", "--", "sh", "-c", 'echo "[$1]"; exit 7', "-", "a  b"], 7, "[a  b]")
    project.expect(["wait", "--", "no-such-program"], 127, "can't run no-such-program")
    project.expect(["wait", "--", "./settle.json"], 126,
                   "settle: can't run ./settle.json: access is denied")

    # Callers that talk nonsense, or never finish a request, don't hold up the others.
    for request in [b"\xff nonsense\n", b'"stat']:
        with project.connect() as caller:
            caller.sendall(request)
            project.expect(["status"], 0, "pages is current")

    # A request that arrives in pieces is answered.
    with project.connect() as caller:
        caller.sendall(b'"stat')
        project.expect(["status"], 0)
        caller.sendall(b'us"\n')
        assert "pages is current" in caller.makefile().readline()

    # Many commands are held back together, and released together.
    project.say("pages", "building")
    until(lambda: "[pages] building" in project.read("log"))
    waiting = [project.start("wait", "--", "sh", "-c", "echo >> ran") for _ in range(30)]
    time.sleep(0.5)
    assert project.read("ran") == ""
    project.say("pages", "built")
    for process in waiting:
        expect_end(process, 0)
    assert project.read("ran") == "\n" * 30

    # A watcher that was suspended reads styles' pipe first, but mustn't trust that order.
    project.suspend()
    project.say("pages", "building", "built")
    project.say("styles", "building", "built")
    project.expect(["wait", "--timeout", "100ms"], 2, "the watcher isn't answering")
    project.resume()
    project.expect(["wait", "--", "touch", "released"], 1, "pages is behind")
    assert not os.path.exists(project.path("released"))

# A start at the back of a full pipe is found by the same sweep, or it would be dated too late.
builders = {name: {"run": f"echo $$ > {name}; echo built; cat"} for name in ["styles", "pages"]}
builders["pages"]["inputs"] = ["styles"]
with Project(builders, patience="1s") as project:
    project.expect(["wait"], 0)
    project.suspend()
    with open(f"/proc/{int(project.read('pages'))}/fd/1", "wb") as pipe:
        with contextlib.suppress(PermissionError):
            fcntl.fcntl(pipe, fcntl.F_SETPIPE_SZ, 1 << 20)
        pipe.write(b"building\nbuilt\n".rjust(fcntl.fcntl(pipe, fcntl.F_GETPIPE_SZ), b"\n"))
    with open(f"/proc/{int(project.read('styles'))}/fd/1", "wb") as pipe:
        pipe.write(b"building\nbuilt\n")
    project.resume()
    project.expect(["wait"], 1, "settling\n  pages is behind")

# A builder is dead even if something that it started still has its pipe open.
with Project({"styles": {"run": "sleep 60 & echo $$ > pid; echo built; cat"}}) as project:
    project.expect(["wait"], 0)
    os.kill(int(project.read("pid")), signal.SIGKILL)
    until(lambda: "killed" in project.read("log"))
    project.expect(["wait"], 1, "styles is dead: it was killed by signal 9")

with Project({"styles": {"run": "echo built; exec sleep 60 > /dev/null 2>&1"}}) as project:
    project.expect(["wait"], 1, "styles is dead: it closed its output")

# A suspended builder doesn't make the watcher spin.
with Project({"styles": {"run": "echo built; kill -STOP $$"}}) as project:
    project.expect(["wait"], 0)
    project.expect_idle()
    assert project.cpu_seconds() < 0.3, "it spun at first"

# settle.json may be a link that leads out of its folder.
project = Project({"styles": {}})
os.rename(project.path("settle.json"), "shared.json")
os.symlink("../shared.json", project.path("settle.json"))
with project:
    project.expect(["wait"], 0)
