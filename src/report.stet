// Explains the state of the site in words.
import printf
import ./board { BuilderId, Standing }
import ./retriggers
import ./site { Counts, Site }

// An error may quote a whole minified file. The watcher's own output has all of it.
const max_detail_bytes = 300

// Returns a line for each builder.
pub fn status(state: Site, now: MonotonicTime) -> List<Text> { lines(state, now, (_, _) => true) }

// Returns a line for each thing that's keeping the site from settling.
pub fn obstacles(state: Site, now: MonotonicTime) -> List<Text> {
  lines(state, now, (id, standing) => standing != :current or state.is_repeating(id, now))
}

// Returns the reasons for turning a command away, which a repeated success never is. `earlier` has
// the counts from when it began waiting.
pub fn problems(state: Site, earlier: [Counts], now: MonotonicTime) -> List<Text> {
  spent = state.spent_remedies(earlier).map(((id, remedy)) => {
    "{state.name(id)} keeps falling behind: it has been {remedy.name} {site.remedy_limit} times"
  })

  spent + lines(state, now, (_, standing) => standing != :current)
}

fn lines(
  state: Site,
  now: MonotonicTime,
  is_wanted: fn(BuilderId, Standing) -> Bool,
) -> List<Text> {
  var found = List<Text>()
  if state.retriggers.find_loop(now) is some(ids) { found.push(describe_loop(state, ids)) }

  standings = state.board.standings()
  for id, standing in standings {
    if is_wanted(id, standing) { found.push(builder_line(state, id, standings, now)) }
  }

  found
}

pub fn builder_line(state: Site, id: BuilderId, standings: [Standing], now: MonotonicTime) -> Text {
  "{state.name(id)} {describe(state, id, standings, now)}"
}

fn describe(state: Site, id: BuilderId, standings: [Standing], now: MonotonicTime) -> Text {
  builder = state.board.builders[id]
  detail = shorten(state.activities[id].detail.trim())
  failure = if builder.phase == :failed { ", and its last build failed: {detail}" } else { "" }
  match standings[id] {
    :current if state.is_repeating(id, now) => "repeated its success without starting a build"
    :current => "is current"
    :building => "is building"
    :ready => "is starting"
    :failed => "failed: {detail}"
    :dead => "is dead: it {detail}"
    :waiting => {
      awaited = builder.inputs.filter(input => standings[input] != :current)
      "is waiting for {names(state, awaited)}{failure}"
    }
    :behind => "is behind: it hasn't begun a build since {missed_event(state, id)}{failure}"
  }
}

fn missed_event(state: Site, id: BuilderId) -> Text {
  builder = state.board.builders[id]
  newer = builder.inputs.filter(input => state.board.has_missed(builder, input))
  if not newer.is_empty() { return "{names(state, newer)} finished" }

  path = state.activities[id].changed_source else return "its sources may have changed"
  "{printf.replace_control_chars(path)} changed"
}

fn describe_loop(state: Site, ids: [BuilderId]) -> Text {
  first = state.name(ids[0])
  second = if ids.get(1) is some(id) { state.name(id) } else { "itself" }
  path = ids.map(id => state.name(id)).join(" -> ")
  ending = match state.retriggers.last_changed_source(ids) {
    some(source) => ", and the last source to change was {printf.replace_control_chars(source)}"
    none => ""
  }

  "{first} seems to be endlessly retriggering {second}: "
    + "{path} -> {first}, for {retriggers.loop_builds} builds in a row{ending}"
}

fn names(state: Site, ids: [BuilderId]) -> Text { ids.map(id => state.name(id)).join(" and ") }

fn shorten(detail: Str) -> Text {
  if detail.size > max_detail_bytes { "{detail.first_bytes(max_detail_bytes)}..." } else { detail }
}
