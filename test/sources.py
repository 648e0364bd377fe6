#!/usr/bin/env python3
"""Sources on a real disk, and Linux's own reports of their changes."""
import os
import subprocess
from harness import Project, until

CSS = ["src/**/*.css", "!src/vendor"]


def shell(project, command):
    subprocess.run(command, shell=True, check=True, cwd=project.folder)


def site(patience="5s", **settings):
    project = Project({"a": {"sources": CSS, **settings}}, patience=patience)
    shell(project, "mkdir -p src/parts src/vendor; touch src/a.css src/parts/p.css")
    return project


def expect_behind(project, path):
    project.expect(["status"], 1, f"a is behind: it hasn't begun a build since {path} changed\n")


def build(project):
    # A start that's too close to the change wouldn't count. Each answer takes a sweep.
    for _ in range(2):
        project.expect(["status"], 1, "a is behind")
    project.say("a", "building", "built")
    project.expect(["wait"], 0)


with site() as project:
    project.expect(["wait"], 0)

    # The watcher is suspended, so that a needless watch would overflow its queue.
    project.suspend()
    shell(project, """cat src/a.css; touch src/a.css; mkdir src/empty node_modules
        for file in src/notes.txt src/.hidden.css src/vendor/v.css a.css; do echo > $file; done
        seq -f node_modules/%g.css 30000 | xargs touch; seq -f src/vendor/%g.css 9000 | xargs touch
        rm .settle.*""")
    project.resume()
    project.expect(["status"], 0)
    project.expect(["wait", "--timeout", "1ms", "--", "echo", "GO"], 0, "GO")

    for command, path in [
        ("echo > src/a.tmp; mv src/a.tmp src/a.css", "src/a.css"),
        ("rm src/a.css", "src/a.css"),
        ("mkdir -p src/x/y; echo > src/x/y/n.css", "src/x/y/n.css"),
        ("mv src/parts .; ln -s ../parts src/parts; echo > parts/q.css", "src/parts/p.css"),
        ("rm -r src; mkdir src", "src/x/y/n.css"),
        ("echo > src/a.css", "src/a.css"),
        (r"odd=src/$(printf '\377'); mkdir $odd; echo > $odd/a.css", "src/\ufffd/a.css"),
    ]:
        shell(project, command)
        expect_behind(project, path)
        build(project)

    # A question that follows a save by microseconds, or is read along with it, still finds it.
    for attempt in range(40):
        with project.connect() as caller:
            project.expect(["status"], 0)
            if attempt % 10 == 0:
                project.suspend()
                shell(project, "seq -f src/%g.txt 2000 | xargs touch")
            with open(project.path("src/a.css"), "ab", buffering=0) as source:
                source.write(b"x")
                caller.sendall(b'"status"\n')
            project.resume()
            assert "src/a.css changed" in caller.makefile().readline()
        build(project)

    # The queue overflows, and a new folder is among what's lost.
    project.suspend()
    with open("/proc/sys/fs/inotify/max_queued_events") as setting:
        for event in range(int(setting.read()) + 1):
            os.utime(project.path(f"src/{event % 2 + 1}.txt"))
    shell(project, "mkdir src/late")
    project.resume()
    expect_behind(project, "its sources may have")
    build(project)
    shell(project, "echo > src/late/l.css")
    expect_behind(project, "src/late/l.css")

# This builder only builds when src/a.css is touched.
ON_TOUCH = """while sleep 0.02; do now=$(stat -c %y src/a.css)
    test "$now" = "$seen" || printf 'building\\nbuilt\\n'; seen=$now; done"""
for settings, code, text in [
    ({"run": ON_TOUCH, "nudge": "touch src/a.css"}, 0, ""),
    ({"nudge": "echo >> src/a.css", "patience": "2s"}, 1, "since src/a.css changed"),
]:
    with site(**settings) as project:
        project.expect(["wait"], 0)
        shell(project, "echo > src/parts/p.css")
        project.expect(["wait"], code, text)
        assert project.read("log").count("nudging a") == 1

project = site()
shell(project, "seq -f src/%g 20000 | xargs mkdir; seq -f src/%g/a.css 20000 | xargs touch")
with project:
    project.expect(["wait"], 0)
    project.expect_idle()

    # A file that never stops changing, in a watched folder, holds nobody up.
    with open(project.path("src/flood.log"), "w") as log:
        flood = subprocess.Popen(["timeout", "30", "dd", "if=/dev/zero", "bs=1"], stdout=log)
    try:
        project.expect(["wait"], 0)
        shell(project, "echo > src/20000/a.css")
        expect_behind(project, "src/20000/a.css")
    finally:
        flood.terminate()
        flood.wait()

    # Dropping that many watches at once loses no changes.
    build(project)
    shell(project, "mv src old")
    project.expect(["status"], 1, ".css changed")
