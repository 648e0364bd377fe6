#!/usr/bin/env python3
"""However the watcher ends, no builder outlives it, and nor does anything that one started."""
import os
import signal
from harness import Project, until

for ending in [signal.SIGTERM, signal.SIGKILL]:
    builders = {
        "polite": {"run": "trap 'echo yes > cleaned; exit' TERM; sleep 60 & echo $! >> pids; wait"},
        "stubborn": {"run": "trap '' TERM; echo $$ >> pids; sleep 60"},
        "escaping": {"run": "(setsid sleep 60 & echo $! >> pids); sleep 60"},
    }
    with Project(builders) as project:
        until(lambda: len(project.read("pids").split()) == 3)
        project.watcher.send_signal(ending)
        assert project.watcher.wait(30) == -ending
        until(lambda: not any(os.path.exists(f"/proc/{pid}") for pid in project.read("pids").split()))
        if ending == signal.SIGTERM:
            assert project.read("cleaned") == "yes\n"
