// A plain model of the spec, which knows the true order of events.

pub type Name = icons | styles | pages
pub type Act = start | success | error | whole_build | exit | save

pub data Step { builder: Name, act: Act }

// Each edge is a consumer and its input. Everything was built in order before the first step.
pub data History { edges: List<(Name, Name)>, steps: List<Step> = [] }

// Adds a success or an error whose line also has a start.
pub fn History.add_shared_line(edit self, step: Step, one_line: Bool) {
  ends_earlier_build = step.act == :success and @condition(step.builder) == "is building"
  if one_line and not ends_earlier_build { @steps.push(Step { ..step, act: :start }) }
  @steps.push(step)
}

pub fn History.inputs(self, name: Name) -> List<Name> {
  @edges.filter(edge => edge.0 == name).map(edge => edge.1)
}

// Returns the position of the builder's latest such step, or -1.
fn History.latest(self, name: Name, acts: [Act]) -> Int {
  @steps.find_last_where(step => step.builder == name and acts.has(step.act)) else -1
}

// Returns the words that follow the builder's name in an explanation.
pub fn History.condition(self, name: Name) -> Text {
  began = @latest(name, [:start, :whole_build])
  if @latest(name, [:exit]) >= 0 { return "is dead" }
  if @latest(name, [:success, :error, :whole_build]) < began { return "is building" }
  if @inputs(name).any(input => @condition(input) != "is current") { return "is waiting" }
  if @inputs(name).any(input => @latest(input, [:success, :whole_build]) > began) {
    return "is behind"
  }

  if @latest(name, [:save]) > began {
    return "is behind: it hasn't begun a build since {name.name}.src changed"
  }

  if @latest(name, [:error]) > began { "failed" } else { "is current" }
}

pub fn History.obstacles(self) -> List<Name> {
  Name.all.filter(name => @condition(name) != "is current")
}

// How a wait ends if nothing more happens before its timeout, which comes before `patience`.
pub fn History.exit_code(self) -> Int {
  if @obstacles().is_empty() { return 0 }
  if Name.all.any(name => @condition(name) is "is dead" | "failed") { 1 } else { 124 }
}

// Lets `patience` run out for each builder in turn, and returns those that are restarted. Every
// launch succeeds.
pub fn History.run_out_of_patience(edit self, with_setting: [Name]) -> List<Name> {
  var restarted = List<Name>()
  for name in Name.all {
    if with_setting.has(name) and @condition(name).starts_with("is behind") {
      @steps.push(Step { builder: name, act: :whole_build })
      restarted.push(name)
    }
  }

  restarted
}

// How a wait with a timeout ends after that.
pub fn History.exit_code_after_patience(self) -> Int {
  if Name.all.any(name => @condition(name).starts_with("is behind")) { 1 } else { @exit_code() }
}
