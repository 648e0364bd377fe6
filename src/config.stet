// Reads and checks settle.json.
import graph
import json { Json }
import time
import ./board { BuilderId }
import ./chatter { Patterns }
import ./screen
import ./sources { Sources }

pub data Builder {
  name: Text,
  command: Text,
  patterns: Patterns,
  inputs: List<BuilderId>,
  sources: Sources?,
  nudge: Text?,  // A command that makes it rebuild.
  restart_when_behind: Bool,
}

pub data FollowUp { name: Text, command: Text }

pub data Config {
  builders: List<Builder>,  // Each comes after its inputs.
  follow_ups: List<FollowUp>,
  quiet: Duration,     // How long a builder may take to react to a change.
  patience: Duration,  // How long one may stay behind before commands give up, or it's restarted.
}

pub data Invalid { message: Text }

type Nonblank = Text where not it.is_blank(), "can't be blank"

type Pattern = Nonblank
  where it.bytes.all(screen.is_printable),
    "can't have a line break, a color or another control character"

type Messages = List<Pattern> where not it.is_empty(), "needs at least one message"

data BuilderEntry is Json {
  run: Nonblank,
  start: Messages,
  success: Messages,
  error: Messages,
  one_line: Bool = false,
  inputs: List<Text> = [],
  sources: List<Text>?,
  nudge: Nonblank?,
  restart_when_behind: Bool = false,
}

data File is Json {
  builders: Map<Text, BuilderEntry>,
  follow_ups: Map<Text, Nonblank> = Map(),
  quiet: Text = "500ms",
  patience: Text = "5s",
}

pub fn parse(source: [u8]) -> Config {
  file = json.decode_strict<File>(source) catch e { fail Invalid { message: "{e}" } }
  if file.builders.is_empty() { fail Invalid { message: "there are no builders" } }

  quiet = parse_duration("quiet", file.quiet)
  patience = parse_duration("patience", file.patience)
  if patience <= quiet {
    fail Invalid { message: "patience ({patience}) has to be longer than quiet ({quiet})" }
  }

  var ids = Map<Text, BuilderId>(), builders = List<Builder>()
  for name in dependency_order(file.builders) {
    entry = file.builders[name]
    ids[name] = builders.size
    builders.push(Builder {
      name,
      command: entry.run,
      patterns: Patterns {
        start: entry.start,
        success: entry.success,
        error: entry.error,
        one_line: entry.one_line,
      },
      inputs: Set.of(entry.inputs).map(input => ids[input]),
      sources: parse_sources(name, entry),
      nudge: entry.nudge,
      restart_when_behind: entry.restart_when_behind,
    })
  }

  for name, _ in file.follow_ups { check_name(name) }
  follow_ups = file.follow_ups.map((name, command) => FollowUp { name, command })
  Config { builders, follow_ups, quiet, patience }
}

fn parse_duration(setting: Str, text: Str) -> Duration {
  if time.parse_duration(text) is some(duration) and duration > 0s { return duration }
  fail Invalid { message: "{setting} has to be a positive length of time, such as 500ms or 5s" }
}

fn parse_sources(name: Str, entry: BuilderEntry) -> Sources? {
  Sources.parse(try entry.sources) catch e {
    fail Invalid { message: "in the sources of {name}, {e.message}" }
  }
}

fn check_name(name: Str) {
  if name.is_blank() or name.char_list().any(char => char.is_unsafe_to_print()) {
    fail Invalid { message: "the name {json.quote(name)} is blank or can't be printed" }
  }
}

fn dependency_order(entries: Map<Text, BuilderEntry>) -> List<Text> {
  var edges = List<(Text, Text)>()
  for name, entry in entries {
    check_name(name)
    for input in entry.inputs {
      if not entries.has(input) {
        fail Invalid { message: "{name} has the input {json.quote(input)}, which isn't a builder" }
      }

      edges.push((name, input))
    }
  }

  match graph.dependency_order(entries.keys(), edges) {
    :sorted(names) => names
    :cycle(names) => fail Invalid {
      message: "{names.join(" consumes ")} consumes {names[0]}, so the site could never settle",
    }
  }
}
