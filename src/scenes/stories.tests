// Compares the whole program with the plain model in ../model.tests, on stories of what builders
// do.
import exec { Script, ScriptStep }
import server/scenarios { run_command, start_command }
import ../fixtures { builder, config_text, restartable }
import ../main { with_project }
import ../model { History, Name, Step }
import ./helpers { exits, start_count, succeeds_then }

with scenarios

// Whether a success's or an error's line also has a start, and where.
type ExtraStart = absent | in_front | at_end

// A step and how it's printed, with a pause after `cut` bytes.
data Printed { step: Step, extra_start: ExtraStart = :absent, cut: u8 = 0 }

fn Printed.line(self, message: Str) -> Text {
  match @extra_start {
    :absent => "{message}\n"
    :in_front => "building {message}\n"
    :at_end => "{message} building\n"
  }
}

// The builder succeeds at launch, and then plays its part in the story, a step each second.
fn script_for(name: Name, story: [Printed]) -> Script {
  var script: List<ScriptStep> = [:stdout("built\n"), :sleep(1s)]
  for printed in story {
    if printed.step.builder != name {
      script.push(:sleep(1s))
      continue
    }

    output: Text = match printed.step.act {
      :start => "building\n"
      :success => printed.line("built")
      :error => printed.line("error")
      :whole_build => "building\nbuilt\n"
      :save => "noise\n"  // The test writes the source.
      :exit => return Script { steps: script }
    }

    cut = Int(printed.cut) % output.size
    for (piece, pause) in [(output[..cut], 50ms), (output[cut..], 950ms)] {
      script.push(if printed.step.act == :error { :stderr(piece) } else { :stdout(piece) })
      script.push(:sleep(pause))
    }
  }

  Script { steps: script + [:read_to_end] }
}

// Consumers are listed first, so that the config has to be put in order.
fn config_for(history: History, one_liners: [Name], watched: [Name], restarters: [Name]) -> Text {
  builders = Name.all.reversed().map(each => {
    inputs = history.inputs(each).map(input => "{input.name}")
    sources = if watched.has(each) { "\"sources\": [\"{each.name}.src\"]," } else { "" }
    restart = if restarters.has(each) { restartable } else { "" }
    builder(each.name, inputs, "\"one_line\": {one_liners.has(each)}, {sources} {restart}")
  })

  // No story lasts as long as `patience`.
  config_text(builders, `"patience": "20s", "follow_ups": {"reload": "reload"},`)
}

fn expect_explanation(stderr: Str, history: History) {
  lines = stderr.lines()
  heading = lines.find_last_where(line => line.starts_with("settle:")) else panic("it says why")
  reasons = lines[heading + 1..]
  expect reasons.size == history.obstacles().size
  for each in history.obstacles() {
    expect reasons.any(line => line.starts_with("  {each.name} {history.condition(each)}"))
  }
}

// Starts a waiting command just before each step, and compares what happens with the model.
fn compare_with_model(
  edges: List<(Name, Name)>,
  story: [Printed],
  one_liners: [Name] = [],
  restarters: [Name] = [],
) {
  var history = History { edges }
  saves = story.filter(printed => printed.step.act == :save)
  watched = Name.all.filter(name => saves.any(printed => printed.step.builder == name))
  with_project(config_for(history, one_liners, watched, restarters), () => {
    for each in Name.all { Exec.register("sh", script_for(each, story), [each.name]) }
    exits("reload")
    _ = start_command("watch")
    scenarios.wait(900ms)

    var states = 1, settled_builds = 0
    for printed in story {
      waiting = start_command("wait --timeout 800ms")
      is_released_at_once = watched.size == Name.all.size and history.obstacles().is_empty()
      step = printed.step
      scenarios.wait(100ms)
      if step.act == :save {
        scenarios.write_file("{step.builder.name}.src", "{history.steps.size}")
      }

      scenarios.wait(900ms)
      if printed.extra_start != :absent and (step.act is :success | :error) {
        history.add_shared_line(step, one_liners.has(step.builder))
      } else {
        history.steps.push(step)
      }

      expect waiting.exit_code() == if is_released_at_once { 0 } else { history.exit_code() }

      builds = history.steps.count(each => each.act is :start | :whole_build)
      if not history.obstacles().is_empty() {
        if not is_released_at_once { expect_explanation(waiting.stderr(), history) }
      } else if builds > settled_builds {
        states += 1
        settled_builds = builds
      }

      expect start_count("reload") == states
    }

    if not restarters.is_empty() { compare_restarts(edit history, restarters) }
  })
}

// Leaves the site alone until `patience` could have run out for every builder in turn.
fn compare_restarts(edit history: History, restarters: [Name]) {
  states = start_count("reload")
  for each in Name.all {
    expect start_count(each.name) == 1
    succeeds_then(each.name, [])
  }

  scenarios.wait(21s * Name.all.size)
  restarted = history.run_out_of_patience(restarters)
  for each in Name.all {
    expect start_count(each.name) == if restarted.has(each) { 2 } else { 1 }
  }

  result = run_command("wait --timeout 800ms")
  expect result.exit_code == history.exit_code_after_patience()
  if history.obstacles().is_empty() {
    expect start_count("reload") == if restarted.is_empty() { states } else { states + 1 }
  } else {
    expect start_count("reload") == states
    expect_explanation(result.stderr, history)
  }
}

const all_edges: List<(Name, Name)> = [(:styles, :icons), (:pages, :icons), (:pages, :styles)]

fn chosen_edges(has_edge: [Bool; 3]) -> List<(Name, Name)> {
  var edges = List<(Name, Name)>()
  for at, edge in all_edges {
    if has_edge[at] { edges.push(edge) }
  }

  edges
}

// Random steps seldom settle a site, so the tests end with these.
const rebuild_in_order: List<Step> = Name.all.map(name => Step { builder: name, act: :whole_build })

fn plainly(steps: [Step]) -> List<Printed> { steps.map(step => Printed { step }) }

type Story = List<Printed> where it.size <= 12

test "releases, explanations and follow-ups agree with a plain model" (
  has_edge: [Bool; 3],
  is_one_liner: [Bool; 3],
  story: Story,
) {
  one_liners = Name.all.filter(name => is_one_liner[Int(name)])
  compare_with_model(chosen_edges(has_edge), story + plainly(rebuild_in_order), one_liners)
}

test "restarts agree with the model, whatever state a story leaves the builders in" (
  has_edge: [Bool; 3],
  has_setting: [Bool; 3],
  story: Story,
) {
  set_time_limit(120s)
  restarters = Name.all.filter(name => has_setting[Int(name)])
  compare_with_model(chosen_edges(has_edge), story, restarters: restarters)
}

test "a builder with two inputs has to begin after both have finished" {
  (early, late) = each((Name.icons, Name.styles), (Name.styles, Name.icons))
  steps: List<Step> = [
    Step { builder: early, act: :whole_build },
    Step { builder: :pages, act: :start },
    Step { builder: late, act: :whole_build },
    Step { builder: :pages, act: :success },
  ]
  compare_with_model([(:pages, :icons), (:pages, :styles)], plainly(steps + rebuild_in_order))
}

test "a site in which every builder has sources agrees with the model" {
  saves = Name.all.map(name => Step { builder: name, act: :save })
  compare_with_model(all_edges, plainly(saves + rebuild_in_order + saves.reversed()))
}

test "a repeated success isn't given as a reason for turning a command away" {
  steps = [Step { builder: :styles, act: :exit }, Step { builder: :icons, act: :success }]
  compare_with_model([], plainly(steps))
}

test "a line with two messages agrees with the model, whatever came before and wherever it's split" {
  new_input = Step { builder: :styles, act: :whole_build }
  own = Step { builder: :pages, act: each(:start, :error, :whole_build) }
  earlier: [Step; 2] = each([new_input, own], [own, new_input])
  line = Printed {
    step: Step { builder: :pages, act: each(:success, :error) },
    extra_start: each(:in_front, :at_end),
    cut: u8(each(0.."building built\n".size)),
  }

  one_liners: List<Name> = if each(false, true) { [:pages] } else { [] }
  compare_with_model([(:pages, :styles)], plainly(earlier) + [line], one_liners)
}
