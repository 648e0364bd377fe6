fn listed(patterns: Str) -> Sources { Sources.parse(patterns.words().map(word => "{word}")) }

test "a pattern matches whole paths" {
  expect listed("*.css").has("a.css") and not listed("*.css").has("src/a.css")
  expect listed("src/*").has("src/a") and not listed("src/*").has("src/parts/a")
  expect listed("?.css").has("é.css") and not listed("a?b").has("a/b")
  expect listed("src/**/*.css").has(each("src/a.css", "src/x/y/a.css"))
  expect listed(`[id]/{a,b}\*`).has(`[id]/{a,b}\c`) and not listed("[id]").has("i")
}

test "no wildcard matches a leading dot" {
  expect not listed(each("*", "?a", "*.a", "**", ".")).has(".a")
  expect not listed("src").has("src/.cache/a") and listed("src/.*/a").has("src/.cache/a")
  expect listed("**/.env").has("src/.env") and listed(".config").has(".config/a")
}

test "a plain name is a file or a folder" {
  expect listed(each("src", "./src", "src/", "src//parts", ".", "s*/")).has("src/parts/p.css")
  expect listed("a.css").has("a.css") and not listed("src").has("src2/a.css")
}

test "a pattern with ! leaves its matches out, wherever it's listed" {
  sources = listed(each("src !src/vendor", "!src/vendor src src/vendor/v.css"))
  expect sources.has("src/vendor.css") and not sources.has("src/vendor/v.css")
}

test "a folder isn't reached if no pattern leads into it, or it's wholly left out" {
  ending = each("", "/", "/**", "/**/*", "/**/*.css")
  sources = listed("src/**/*.css lib/*.js !src/vendor{ending}")
  expect ["src", "src/x/y", "lib"].all(folder => sources.reaches(folder))
  expect not sources.reaches(each("node_modules", "src/.git", "src/vendor", "lib/x", "lib/x.js"))
}

table Part | text: Str {
  plain    | "a"
  hidden   | ".a"
  star     | "*"
  one      | "?"
  stars    | "**"
}

table Entry | text: Str {
  plain     | "a"
  hidden    | ".a"
  other     | "bb"
}

type Parts = List<Part> where 1 <= it.size <= 4
type Entries = List<Entry> where 1 <= it.size <= 4

// README.md's rules for patterns, tried in every possible way.
fn plainly_matches(parts: [Part], path: [Entry]) -> Bool {
  part = parts.first() else return path.is_empty()
  if part == :stars and plainly_matches(parts[1..], path) { return true }
  entry = path.first() else return false
  match part {
    :plain | :hidden => part.text == entry.text and plainly_matches(parts[1..], path[1..])
    :one => entry.text.size == 1 and plainly_matches(parts[1..], path[1..])
    :star => entry != :hidden and plainly_matches(parts[1..], path[1..])
    :stars => entry != :hidden and plainly_matches(parts, path[1..])
  }
}

fn plainly_lists(parts: List<Part>, path: [Entry]) -> Bool {
  is_plain = parts.all(part => part is :plain | :hidden)
  plainly_matches(if is_plain { parts + [:stars] } else { parts }, path)
}

test "sources agree with a plain model, and every folder above one is reached" (
  included: [Parts; 2],
  excluded: Parts,
  paths: List<Entries>,
) {
  texts = [excluded, included[0], included[1]].map(parts => parts.map(part => part.text).join("/"))
  sources = listed("!{texts.join(" ")}")
  for path in paths {
    names = path.map(entry => entry.text)
    is_source =
      included.any(parts => plainly_lists(parts, path)) and not plainly_lists(excluded, path)
    expect sources.has(names.join("/")) == is_source
    for depth in 1..names.size {
      expect sources.reaches(names[..depth].join("/")) or not is_source
    }
  }
}
