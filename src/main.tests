// Runs the real main on a simulated machine, with scripted builders. The tests here are of what it
// refuses at the outset. The rest are in scenes/, by subject.
import server/scenarios { CommandResult, run_command }
import ./fixtures { PromptWatch, builder, config_text }
import ./scenes/helpers { quick_site, start_count, start_settled, succeeds_then }

with scenarios

// Runs the scene in a folder that has this settle.json, and these empty files. Unless the scene
// scripts them, builders named a, b or c print a success 100 ms after each launch, and nothing
// else.
pub fn with_project(setup: Str, files: [Text] = [], scene: fn()) {
  var contents: List<(Str, [u8])> = [("settle.json", setup.bytes)]
  for path in files { contents.push((path, [])) }
  scenarios.run(
    () => with Watch = PromptWatch {} { main() },
    autostart: false,
    files: contents,
    () => {
      for name in ["a", "b", "c"] { succeeds_then(name, []) }
      scene()
    },
  )
}

test "a bad or missing config is refused" {
  with_project(config_text([]), () => {
    expect run_command("watch")
      == CommandResult { exit_code: 2, stderr: "settle: settle.json: there are no builders\n" }
    scenarios.remove_file("settle.json")
    expect run_command("watch")
      == CommandResult { exit_code: 2, stderr: "settle: \"settle.json\": no such file or folder\n" }
  })
}

test "a one_line that's neither true nor false starts no builder" {
  with_project(config_text([builder("a", [], `"one_line": "yes",`)]), () => {
    expect run_command("watch").exit_code == 2 and start_count("a") == 0
  })
}

test "a mistake in the sources starts no builder" {
  list = each("[]", `["!src"]`, `["/src"]`, `["src/../../x"]`, `"src"`)
  with_project(config_text([builder("a", [], "\"sources\": {list},")]), () => {
    expect run_command("watch").exit_code == 2 and start_count("a") == 0
  })
}

test "a restart_when_behind that's neither true nor false starts no builder" {
  builders = [builder("a"), builder("b", ["a"], `"restart_when_behind": "yes",`)]
  with_project(config_text(builders), () => {
    expect run_command("watch").exit_code == 2 and start_count("a") == 0 and start_count("b") == 0
  })
}

test "a timeout of 0s is refused, though the site has settled" {
  with_project(quick_site([builder("a")]), () => {
    _ = start_settled()
    result = run_command("wait --timeout 0s -- echo GO")
    expect result.exit_code == 2 and result.stderr.contains("has to be more than 0s")
    expect result.stdout == "" and start_count("GO") == 0
  })
}
