"""Runs the built program with real builders, which print whatever a test tells them to."""
import json
import os
import signal
import socket
import subprocess
import tempfile
import time

PROGRAM = os.environ["PROGRAM"]


def until(condition):
    deadline = time.monotonic() + 30
    while not condition():
        assert time.monotonic() < deadline, "the condition never became true"
        time.sleep(0.01)


class Project:
    """A folder with a running watcher. A builder with no `run` copies a named pipe."""

    def __init__(self, builders, stdout=None, **settings):
        self.stdout = stdout
        self.folder = tempfile.mkdtemp(dir=".")
        self.pipes = {}
        for name, builder in builders.items():
            builder.update(start=["building"], success=["built"], error=["error"])
            if "run" not in builder:
                os.mkfifo(self.path(name))
                self.pipes[name] = os.open(self.path(name), os.O_RDWR)
                builder["run"] = f"echo built; cat {name}"
        with open(self.path("settle.json"), "w") as config:
            json.dump({"builders": builders, "quiet": "100ms", **settings}, config)

    def __enter__(self):
        with open(self.path("log"), "w") as log:
            self.watcher = subprocess.Popen([PROGRAM, "watch"], cwd=self.folder,
                                            stdout=self.stdout or log)
        until(lambda: os.path.exists(self.path(".settle.socket")))
        return self

    def __exit__(self, *_):
        self.watcher.kill()
        self.watcher.wait()

    def path(self, name):
        return os.path.join(self.folder, name)

    def read(self, name):
        if not os.path.exists(self.path(name)):
            return ""
        with open(self.path(name)) as file:
            return file.read()

    def open_files(self):
        return len(os.listdir(f"/proc/{self.watcher.pid}/fd"))

    def cpu_seconds(self):
        with open(f"/proc/{self.watcher.pid}/stat") as stat:
            return sum(map(int, stat.read().split()[13:15])) / os.sysconf("SC_CLK_TCK")

    def expect_idle(self):
        """The watcher uses next to no processor time over the next two seconds."""
        before = self.cpu_seconds()
        time.sleep(2)
        used = self.cpu_seconds() - before
        assert used < 0.05, used

    def suspend(self):
        """Returns once the watcher has stopped."""
        self.watcher.send_signal(signal.SIGSTOP)
        os.waitpid(self.watcher.pid, os.WUNTRACED)

    def resume(self):
        self.watcher.send_signal(signal.SIGCONT)

    def connect(self):
        """Returns a raw connection to the watcher."""
        caller = socket.socket(socket.AF_UNIX)
        caller.connect(os.path.relpath(self.path(".settle.socket")))
        caller.settimeout(30)  # Any earlier, and connecting to a full queue would fail at once.
        return caller

    def say(self, name, *lines):
        os.write(self.pipes[name], "".join(line + "\n" for line in lines).encode())

    def start(self, *arguments):
        return subprocess.Popen([PROGRAM, *arguments], cwd=self.folder, text=True,
                                stdout=subprocess.PIPE, stderr=subprocess.STDOUT)

    def expect(self, arguments, code, text=""):
        expect_end(self.start(*arguments), code, text)


def expect_end(process, code, text=""):
    try:
        output, _ = process.communicate(timeout=50)
    finally:
        process.kill()
    assert process.returncode == code and text in output, (process.args, process.returncode, output)
