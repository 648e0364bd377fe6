// What a change to a source does, and which changes count.
import io
import server/scenarios { CommandResult, run_command, start_command }
import ../fixtures { builder, config_text, reload }
import ../main { with_project }
import ./helpers {
  behind, build, css, css_files, delete, delete_watcher_files, expect_unsettled, keeps_running,
  on_disk, prints, start_count, start_settled, write,
}

with scenarios

test "a changed source holds commands back until its builder and the consumers have built" {
  with_project(config_text([builder("a", [], css), builder("b", ["a"])], reload), css_files, () => {
    keeps_running("a", prints(0s, ["built"]) + build(3s))
    keeps_running("b", prints(0s, ["built"]) + build(4200ms))
    _ = start_settled()
    write("src/a.css")
    expect_unsettled([behind(), "b is waiting for a"])
    waiting = start_command("wait")
    expect waiting.wait_for_exit(4400ms) is none and start_count("reload") == 1
    expect waiting.wait_for_exit(1s) == 0 and start_count("reload") == 2
  })
}

test "a build that began before a source changed doesn't count, but a restart does" {
  with_project(config_text([builder("a", [], css)], reload), css_files, () => {
    keeps_running("a", prints(0s, ["built"]) + build(2s))
    _ = start_settled()
    scenarios.wait(1500ms)
    write("src/a.css")
    waiting = start_command("wait")
    expect waiting.wait_for_exit(5s) is none and waiting.wait_for_exit(1s) == 1
    expect waiting.stderr().ends_with("settling\n  {behind()}\n") and start_count("reload") == 1
    expect run_command("restart a").exit_code == 0 and run_command("wait").exit_code == 0
  })
}

test "a failure on sources that have since changed turns nobody away" {
  with_project(config_text([builder("a", [], css)]), css_files, () => {
    keeps_running("a", build(0s, last_line: "error x") + build(3s))
    _ = start_command("watch")
    scenarios.wait(2s)
    write("src/a.css")
    expect_unsettled(["{behind()}, and its last build failed: error x"])
    expect run_command("wait").exit_code == 0
  })
}

type Alteration = replace | delete | add_folder | move_folder

test "a source changes when it's replaced, deleted, made or moved, alone or with its folder" {
  with_project(config_text([builder("a", [], css)]), css_files, () => {
    _ = start_settled()
    match each(Alteration.all) {
      :replace => {
        write("src/a.tmp")
        on_disk(() => io.rename("src/a.tmp", "src/a.css"))
        expect_unsettled([behind()])
      }
      :delete => {
        delete("src/a.css")
        expect_unsettled([behind()])
      }
      :add_folder => {
        write("src/x/y/n.css")
        expect_unsettled([behind("src/x/y/n.css")])
      }
      :move_folder => {
        on_disk(() => io.rename("src/parts", "parts"))
        expect_unsettled([behind("src/parts/p.css")])
      }
    }
  })
}

test "a pattern that matches no file gets a warning, and is watched all the same" {
  with_project(
    config_text([builder("a", [], `"sources": ["src", "lib/*.js"],`)]),
    css_files,
    () => {
      watching = start_settled()
      expect watching.stdout().lines().filter(line => line.contains("warning"))
        == ["settle: warning: no file matches lib/*.js, for a"]
      path = each("src/parts/p.css", "lib/m.js")
      write(path)
      expect_unsettled([behind(path)])
    },
  )
}

test "other files make nobody stale, and the watcher's own never do" {
  with_project(
    config_text([builder("a", [], `"sources": ["src/**/*.css", "!src/vendor", ".*"],`)]),
    css_files,
    () => {
      _ = start_settled()
      for path in ["src/notes.txt", "src/.hidden.css", "src/vendor/v.css", "a.css"] { write(path) }
      on_disk(() => io.make_folders("src/empty.css"))
      delete_watcher_files()
      expect run_command("status").exit_code == 0
    },
  )
}

test "if changes were missed, just the builders that have sources are stale" {
  builders = [builder("a", [], css), builder("b", [], `"sources": ["lib"],`), builder("c")]
  with_project(config_text(builders), css_files, () => {
    _ = start_settled()
    Watch.emit(-1, :events_lost, false, 0, [])
    missed = "its sources may have"
    expect_unsettled([behind(missed, "a"), behind(missed, "b"), "c is current"])
  })
}

test "a watcher that can't watch the sources says why and exits, later or at its start" {
  with_project(config_text([builder("a", [], css)]), css_files, () => {
    watching = start_settled()
    scenarios.main_host().edit_disk(disk => disk.max_watches = 3)
    write("src/x/n.css")
    stderr = "settle: can't watch the sources in ./src/x: fs.inotify.max_user_watches is too low\n"
    expect watching.wait_for_exit(1s) == 2 and watching.stderr() == stderr
    expect run_command("watch") == CommandResult { exit_code: 2, stderr } and start_count("a") == 1
  })
}
