// Runs the real main on a simulated machine, with scripted builders. The tests here are of what it
// refuses at the outset. The rest are in scenes/, by subject.
import exec { Script, ScriptStep }
import server/scenarios { CommandResult, HostProcess, run_command, start_command }
import ./fixtures { PromptWatch, builder, config_text, nudged_by_touch, restartable, short_times }
import ./model { History, Name, Step }
import ./scenes/helpers {
  behind, css_files, exits, keeps_running, lazy_b, start_count, start_settled, succeeds_then, write,
}

with scenarios

// Runs the scene in a folder that has this settle.json, and these empty files. Unless the scene
// scripts them, builders named a, b or c print a success 100 ms after each launch, and nothing
// else.
pub fn with_project(setup: Str, files: [Text] = [], scene: fn()) {
  var contents: List<(Str, [u8])> = [("settle.json", setup.bytes)]
  for path in files { contents.push((path, [])) }
  scenarios.run(
    () => with Watch = PromptWatch {} { main() },
    autostart: false,
    files: contents,
    () => {
      for name in ["a", "b", "c"] { succeeds_then(name, []) }
      scene()
    },
  )
}

test "a bad or missing config is refused" {
  with_project(config_text([]), () => {
    expect run_command("watch")
      == CommandResult { exit_code: 2, stderr: "settle: settle.json: there are no builders\n" }
    scenarios.remove_file("settle.json")
    expect run_command("watch")
      == CommandResult { exit_code: 2, stderr: "settle: \"settle.json\": no such file or folder\n" }
  })
}

test "a one_line that's neither true nor false starts no builder" {
  with_project(config_text([builder("a", [], `"one_line": "yes",`)]), () => {
    expect run_command("watch").exit_code == 2 and start_count("a") == 0
  })
}

test "a mistake in the sources starts no builder" {
  list = each("[]", `["!src"]`, `["/src"]`, `["src/../../x"]`, `"src"`)
  with_project(config_text([builder("a", [], "\"sources\": {list},")]), () => {
    expect run_command("watch").exit_code == 2 and start_count("a") == 0
  })
}

test "a restart_when_behind that's neither true nor false starts no builder" {
  builders = [builder("a"), builder("b", ["a"], `"restart_when_behind": "yes",`)]
  with_project(config_text(builders), () => {
    expect run_command("watch").exit_code == 2 and start_count("a") == 0 and start_count("b") == 0
  })
}

const nudged_11_times = "  b keeps falling behind: it has been nudged 11 times\n"
const restarted_11_times = "  b keeps falling behind: it has been restarted 11 times\n"
const src_and_nudge = `"sources": ["src"], "nudge": "touch",`

// Writes src/cache a while after each start of the command, until the wait ends.
fn write_after_each(command: Str, delay: Duration, waiting: HostProcess) {
  var starts = start_count(command)
  while waiting.wait_for_exit(20ms) is none {
    if start_count(command) == starts { continue }
    starts = start_count(command)
    if waiting.wait_for_exit(delay) is none { write("src/cache") }
  }
}

test "a builder that answers each nudge by writing a source turns a command away" {
  with_project(lazy_b(src_and_nudge + each("", restartable)), css_files, () => {
    exits("touch")
    _ = start_settled()
    write("src/page")
    waiting = start_command("wait --timeout 30s -- echo GO")
    write_after_each("touch", 100ms, waiting)
    expect waiting.exit_code() == 1 and start_count("touch") == 11
    expect waiting.stderr().ends_with("settling\n{nudged_11_times}  {behind("src/cache", "b")}\n")
    expect run_command("status").stdout
      == "not settled\n  a is current\n  {behind("src/cache", "b")}\n"

    // The nudges go on.
    write("src/cache")
    scenarios.wait(300ms)
    expect start_count("touch") == 12
  })
}

test "a builder that writes a source a while after each success turns a command away" {
  with_project(
    lazy_b(restartable + `"sources": ["src"],`, [builder("c", ["b"], restartable)]),
    css_files,
    () => {
      _ = start_settled()
      write("src/cache")
      waiting = start_command("wait --timeout 30s -- echo GO")
      write_after_each("b", 600ms, waiting)
      expect waiting.exit_code() == 1
      expect waiting.stderr()
        .ends_with("settling\n{restarted_11_times}  b is starting\n  c is waiting for b\n")

      // The restarts go on.
      scenarios.wait(600ms)
      write("src/cache")
      scenarios.wait(1100ms)
      expect start_count("b") == 13
    },
  )
}

test "ten nudges and a restart release a command, but eleven nudges only release a later one" {
  writes = each(10, 11)
  with_project(lazy_b(src_and_nudge + restartable), css_files, () => {
    exits("touch")
    _ = start_settled()
    write("src/page")
    first = start_command("wait --timeout 30s")
    for _ in 1..writes {
      scenarios.wait(600ms)
      write("src/page")
    }

    second = start_command("wait --timeout 30s")
    expect second.wait_for_exit(2s) == 0 and start_count("touch") == writes
    expect start_count("b") == 2 and first.wait_for_exit(10ms) == if writes == 10 { 0 } else { 1 }
    expect first.stderr().contains(nudged_11_times) == (writes == 11)
  })
}

type Lazy = b | c
type Saves = Int where 1 <= it <= 3

// Each save earns a nudge, if the builder has one. The builder is restarted after the last.
type Setback = saves(Lazy, Saves) | manual_restart(Lazy)
type Setbacks = List<Setback> where 1 <= it.size <= 5

// Returns the line for a command that has waited through these, or none if it's still waiting.
fn first_count_reached(setbacks: [Setback], has_nudge: [Bool; 2]) -> Text? {
  var nudges = [0; 2], restarts = [0; 2]
  for setback in setbacks {
    :saves(lazy, saves) = setback else continue
    if has_nudge[Int(lazy)] { nudges[Int(lazy)] += saves }
    restarts[Int(lazy)] += 1
    line = "  {lazy.name} keeps falling behind: it has been"
    if nudges[Int(lazy)] >= 11 { return "{line} nudged 11 times" }
    if restarts[Int(lazy)] >= 11 { return "{line} restarted 11 times" }
  }

  none
}

fn suffer(setback: Setback) {
  match setback {
    :saves(lazy, saves) => for _ in 0..saves {
      write("{lazy.name}.src")
      scenarios.wait(500ms)
    }
    :manual_restart(lazy) => expect run_command("restart {lazy.name}").exit_code == 0
  }

  scenarios.wait(1100ms)
}

test "each command is turned away just when a builder's nudges or restarts in its wait reach 11" (
  pattern: Setbacks,
  has_nudge: [Bool; 2],
) {
  set_time_limit(120s)
  setbacks = List.filled_by(24, at => pattern[at % pattern.size])
  builders = Lazy.all.map(lazy => {
    nudge = if has_nudge[Int(lazy)] { nudged_by_touch } else { "" }
    builder(lazy.name, [], "{restartable} {nudge} \"sources\": [\"{lazy.name}.src\"],")
  })

  // a never finishes, so nobody is released.
  with_project(config_text(builders + [builder("a")], short_times), () => {
    keeps_running("a", [])
    exits("touch")
    _ = start_command("watch")
    scenarios.wait(1s)

    var waiting = List<(Int, HostProcess)>()
    for at, setback in setbacks {
      if at % 4 == 0 { waiting.push((at, start_command("wait"))) }
      suffer(setback)
      for (asked_at, command) in waiting {
        line = first_count_reached(setbacks[asked_at..at + 1], has_nudge)
        expect command.exit_code() == line.map(_ => 1)
        expect command.stderr().lines().first_where(each => each.contains("falling")) == line
      }
    }
  })
}

// Whether a success's or an error's line also has a start, and where.
type ExtraStart = absent | in_front | at_end

// A step and how it's printed, with a pause after `cut` bytes.
data Printed { step: Step, extra_start: ExtraStart = :absent, cut: u8 = 0 }

fn Printed.line(self, message: Str) -> Text {
  match @extra_start {
    :absent => "{message}\n"
    :in_front => "building {message}\n"
    :at_end => "{message} building\n"
  }
}

// The builder succeeds at launch, and then plays its part in the story, a step each second.
fn script_for(name: Name, story: [Printed]) -> Script {
  var script: List<ScriptStep> = [:stdout("built\n"), :sleep(1s)]
  for printed in story {
    if printed.step.builder != name {
      script.push(:sleep(1s))
      continue
    }

    output: Text = match printed.step.act {
      :start => "building\n"
      :success => printed.line("built")
      :error => printed.line("error")
      :whole_build => "building\nbuilt\n"
      :save => "noise\n"  // The test writes the source.
      :exit => return Script { steps: script }
    }

    cut = Int(printed.cut) % output.size
    for (piece, pause) in [(output[..cut], 50ms), (output[cut..], 950ms)] {
      script.push(if printed.step.act == :error { :stderr(piece) } else { :stdout(piece) })
      script.push(:sleep(pause))
    }
  }

  Script { steps: script + [:read_to_end] }
}

// Consumers are listed first, so that the config has to be put in order.
fn config_for(history: History, one_liners: [Name], watched: [Name], restarters: [Name]) -> Text {
  builders = Name.all.reversed().map(each => {
    inputs = history.inputs(each).map(input => "{input.name}")
    sources = if watched.has(each) { "\"sources\": [\"{each.name}.src\"]," } else { "" }
    restart = if restarters.has(each) { restartable } else { "" }
    builder(each.name, inputs, "\"one_line\": {one_liners.has(each)}, {sources} {restart}")
  })

  // No story lasts as long as `patience`.
  config_text(builders, `"patience": "20s", "follow_ups": {"reload": "reload"},`)
}

fn expect_explanation(stderr: Str, history: History) {
  lines = stderr.lines()
  heading = lines.find_last_where(line => line.starts_with("settle:")) else panic("it says why")
  reasons = lines[heading + 1..]
  expect reasons.size == history.obstacles().size
  for each in history.obstacles() {
    expect reasons.any(line => line.starts_with("  {each.name} {history.condition(each)}"))
  }
}

// Starts a waiting command just before each step, and compares what happens with the model.
fn compare_with_model(
  edges: List<(Name, Name)>,
  story: [Printed],
  one_liners: [Name] = [],
  restarters: [Name] = [],
) {
  var history = History { edges }
  saves = story.filter(printed => printed.step.act == :save)
  watched = Name.all.filter(name => saves.any(printed => printed.step.builder == name))
  with_project(config_for(history, one_liners, watched, restarters), () => {
    for each in Name.all { Exec.register("sh", script_for(each, story), [each.name]) }
    exits("reload")
    _ = start_command("watch")
    scenarios.wait(900ms)

    var states = 1, settled_builds = 0
    for printed in story {
      waiting = start_command("wait --timeout 800ms")
      is_released_at_once = watched.size == Name.all.size and history.obstacles().is_empty()
      step = printed.step
      scenarios.wait(100ms)
      if step.act == :save {
        scenarios.write_file("{step.builder.name}.src", "{history.steps.size}")
      }

      scenarios.wait(900ms)
      if printed.extra_start != :absent and (step.act is :success | :error) {
        history.add_shared_line(step, one_liners.has(step.builder))
      } else {
        history.steps.push(step)
      }

      expect waiting.exit_code() == if is_released_at_once { 0 } else { history.exit_code() }

      builds = history.steps.count(each => each.act is :start | :whole_build)
      if not history.obstacles().is_empty() {
        if not is_released_at_once { expect_explanation(waiting.stderr(), history) }
      } else if builds > settled_builds {
        states += 1
        settled_builds = builds
      }

      expect start_count("reload") == states
    }

    if not restarters.is_empty() { compare_restarts(edit history, restarters) }
  })
}

// Leaves the site alone until `patience` could have run out for every builder in turn.
fn compare_restarts(edit history: History, restarters: [Name]) {
  states = start_count("reload")
  for each in Name.all {
    expect start_count(each.name) == 1
    succeeds_then(each.name, [])
  }

  scenarios.wait(21s * Name.all.size)
  restarted = history.run_out_of_patience(restarters)
  for each in Name.all {
    expect start_count(each.name) == if restarted.has(each) { 2 } else { 1 }
  }

  result = run_command("wait --timeout 800ms")
  expect result.exit_code == history.exit_code_after_patience()
  if history.obstacles().is_empty() {
    expect start_count("reload") == if restarted.is_empty() { states } else { states + 1 }
  } else {
    expect start_count("reload") == states
    expect_explanation(result.stderr, history)
  }
}

const all_edges: List<(Name, Name)> = [(:styles, :icons), (:pages, :icons), (:pages, :styles)]

fn chosen_edges(has_edge: [Bool; 3]) -> List<(Name, Name)> {
  var edges = List<(Name, Name)>()
  for at, edge in all_edges {
    if has_edge[at] { edges.push(edge) }
  }

  edges
}

// Random steps seldom settle a site, so the tests end with these.
const rebuild_in_order: List<Step> = Name.all.map(name => Step { builder: name, act: :whole_build })

fn plainly(steps: [Step]) -> List<Printed> { steps.map(step => Printed { step }) }

type Story = List<Printed> where it.size <= 12

test "releases, explanations and follow-ups agree with a plain model" (
  has_edge: [Bool; 3],
  is_one_liner: [Bool; 3],
  story: Story,
) {
  one_liners = Name.all.filter(name => is_one_liner[Int(name)])
  compare_with_model(chosen_edges(has_edge), story + plainly(rebuild_in_order), one_liners)
}

test "restarts agree with the model, whatever state a story leaves the builders in" (
  has_edge: [Bool; 3],
  has_setting: [Bool; 3],
  story: Story,
) {
  set_time_limit(120s)
  restarters = Name.all.filter(name => has_setting[Int(name)])
  compare_with_model(chosen_edges(has_edge), story, restarters: restarters)
}

test "a builder with two inputs has to begin after both have finished" {
  (early, late) = each((Name.icons, Name.styles), (Name.styles, Name.icons))
  steps: List<Step> = [
    Step { builder: early, act: :whole_build },
    Step { builder: :pages, act: :start },
    Step { builder: late, act: :whole_build },
    Step { builder: :pages, act: :success },
  ]
  compare_with_model([(:pages, :icons), (:pages, :styles)], plainly(steps + rebuild_in_order))
}

test "a site in which every builder has sources agrees with the model" {
  saves = Name.all.map(name => Step { builder: name, act: :save })
  compare_with_model(all_edges, plainly(saves + rebuild_in_order + saves.reversed()))
}

test "a repeated success isn't given as a reason for turning a command away" {
  steps = [Step { builder: :styles, act: :exit }, Step { builder: :icons, act: :success }]
  compare_with_model([], plainly(steps))
}

test "a line with two messages agrees with the model, whatever came before and wherever it's split" {
  new_input = Step { builder: :styles, act: :whole_build }
  own = Step { builder: :pages, act: each(:start, :error, :whole_build) }
  earlier: [Step; 2] = each([new_input, own], [own, new_input])
  line = Printed {
    step: Step { builder: :pages, act: each(:success, :error) },
    extra_start: each(:in_front, :at_end),
    cut: u8(each(0.."building built\n".size)),
  }

  one_liners: List<Name> = if each(false, true) { [:pages] } else { [] }
  compare_with_model([(:pages, :styles)], plainly(earlier) + [line], one_liners)
}
