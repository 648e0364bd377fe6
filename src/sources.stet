// Which files are a builder's sources. Paths are relative to the watcher's folder, as in src/a.css.
//
// This doesn't use glob.Pattern, in which *.css matches at any depth, and [id].js isn't literal.
import glob
import json

pub data Invalid { message: Text }

// Each part is `**`, or else a wildcard pattern for one name.
pub type Pattern { pub readonly text: Text, parts: List<Text> }

pub type Sources { pub readonly included: List<Pattern>, excluded: List<Pattern> }

pub fn Sources.parse(texts: [Text]) -> Sources {
  // The watcher's own files have to stay safe to delete.
  var included = List<Pattern>(), excluded: List<Pattern> = [Pattern.parse("!.settle.*")]
  for text in texts {
    pattern = Pattern.parse(text)
    if text.starts_with("!") { excluded.push(pattern) } else { included.push(pattern) }
  }

  if included.is_empty() {
    fail Invalid { message: "there has to be a pattern without !" }
  }

  Sources { included, excluded }
}

fn Pattern.parse(text: Str) -> Pattern {
  path = text.trim_prefix("!")
  if path.is_blank() { fail Invalid { message: "{json.quote(text)} is blank" } }
  if path.starts_with("/") { fail Invalid { message: "{json.quote(text)} is absolute" } }
  if path.split('/').has("..") { fail Invalid { message: "{json.quote(text)} has a .. part" } }

  names = path.split('/').filter(name => name != "" and name != ".")
  var parts = names.map(name => name.replace(`\`, `\\`))
  if path.ends_with("/") {
    parts.append(["**", "*"])
  } else if not path.has('*') and not path.has('?') {
    parts.push("**")  // This matches no names too, so it suits a file as well as a folder.
  }

  Pattern { text, parts }
}

pub fn Sources.has(self, file: Str) -> Bool {
  @included.any(pattern => pattern.matches(file))
    and not @excluded.any(pattern => pattern.matches(file))
}

// Returns false only if no file below the folder could be a source.
pub fn Sources.reaches(self, folder: Str) -> Bool {
  @included.any(pattern => {
    pattern.positions_after(folder).any(at => {
      at < pattern.parts.size and not @leaves_out(folder, pattern.parts[at..])
    })
  })
}

// Whether all that these parts match below the folder is certainly left out.
fn Sources.leaves_out(self, folder: Str, parts: [Text]) -> Bool {
  @excluded.any(pattern => {
    pattern.positions_after(folder).any(at => covers(pattern.parts[at..], parts))
  })
}

fn covers(wide: [Text], narrow: [Text]) -> Bool {
  wide == narrow or ((wide is ["**"] | ["**", "*"]) and not narrow.any(part => is_hidden(part)))
}

pub fn Pattern.matches(self, file: Str) -> Bool { @positions_after(file).has(@parts.size) }

// Returns each position in `parts` from which matching could go on, once the path has been matched.
fn Pattern.positions_after(self, path: Str) -> List<Size> {
  var positions = List<Size>()
  @add_position(edit positions, 0)
  for name in path.split('/') {
    for at in replace(edit positions, []) {
      part = @parts.get(at) else continue
      if is_hidden(name) and not is_hidden(part) { continue }
      if part == "**" {
        @add_position(edit positions, at)
      } else if glob.matches_wildcard(part, name) {
        @add_position(edit positions, at + 1)
      }
    }
  }

  positions
}

// A `**` may match no names, so the position after one is added too.
fn Pattern.add_position(self, edit positions: List<Size>, position: Size) {
  for at in position..=@parts.size {
    _ = positions.push_unique(at)
    if @parts.get(at) != "**" { return }
  }
}

fn is_hidden(name: Str) -> Bool { name.starts_with(".") }
