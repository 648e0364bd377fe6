import json
import ./board { Message }
import ./chatter
import ./fixtures { builder, config_text }

fn problem(source: Str) -> Text {
  _ = parse(source) catch e { return e.message }
  "no problem"
}

test "builders are put after their inputs" {
  parsed = parse(config_text([builder("pages", ["styles", "styles"]), builder("styles")]))
  expect parsed.builders.map(each => each.name) == ["styles", "pages"]
  expect parsed.builders[1].inputs == [0]
  expect parsed.quiet == 500ms and parsed.patience == 5s
}

test "builders that could never settle are refused" {
  expect problem(config_text([builder("a", ["b"]), builder("b", ["a"])]))
    == "a consumes b consumes a, so the site could never settle"
  expect problem(config_text([builder("a", ["a"])]))
    == "a consumes a, so the site could never settle"
  expect problem(config_text([builder("a", ["b"])])) == `a has the input "b", which isn't a builder`
}

test "mistakes are named" {
  one = config_text([builder("a")])
  expect problem(config_text([])) == "there are no builders"
  expect problem(one.replace(`"built"`, `" "`)).ends_with("can't be blank")
  expect problem(one.replace(`"built"`, "")).ends_with("needs at least one message")
  expect problem(one.replace("inputs", "imputs")).contains("imputs")
  expect problem(config_text([builder(`a\n`)])) == `the name "a\n" is blank or can't be printed`
  expect parse(config_text([builder("a"), builder("a")])) fails Invalid { .. }
}

test "one_line is true or false, and false by default" {
  (setting, expected) =
    each(("", false), (`"one_line": false,`, false), (`"one_line": true,`, true))
  expect parse(config_text([builder("a", [], setting)])).builders[0].patterns.one_line == expected
}

test "any other value of one_line is refused" {
  value = each(`"yes"`, `"true"`, "1", "0", "null", "[]")
  expect problem(config_text([builder("a", [], "\"one_line\": {value},")])).contains("one_line")
}

test "restart_when_behind is true or false, and false by default" {
  (setting, expected) = each(
    ("", false),
    (`"restart_when_behind": false,`, false),
    (`"restart_when_behind": true,`, true),
  )
  expect parse(config_text([builder("a", [], setting)])).builders[0].restart_when_behind == expected
}

test "any other value of restart_when_behind is refused" {
  value = each(`"yes"`, `"true"`, "1", "0", "null", "[]")
  expect problem(config_text([builder("a", [], "\"restart_when_behind\": {value},")]))
    .contains("restart_when_behind")
}

test "sources that name no file in the folder are refused" {
  (list, reason) = each(
    ("[]", "there has to be a pattern without !"),
    (`["!src"]`, "there has to be a pattern without !"),
    (`["src", " "]`, `" " is blank`),
    (`["src", "!"]`, `"!" is blank`),
    (`["/src"]`, `"/src" is absolute`),
    (`["src", "!/src"]`, `"!/src" is absolute`),
    (`["src/../../x"]`, `"src/../../x" has a .. part`),
    (`["a..b", "!.."]`, `"!.." has a .. part`),
  )
  expect problem(config_text([builder("a", [], "\"sources\": {list},")]))
    == "in the sources of a, {reason}"
}

test "times are checked" {
  quiet = each("0s", "-1s", "soon")
  expect problem(config_text([builder("a")], "\"quiet\": \"{quiet}\","))
    == "quiet has to be a positive length of time, such as 500ms or 5s"
  expect problem(config_text([builder("a")], `"quiet": "5s",`))
    == "patience (5s) has to be longer than quiet (5s)"
}

test "an error message that could never be found is refused" {
  message = each(`"FAILED\n"`, `"\u001b[31mFAILED"`)
  expect problem(config_text([builder("a")]).replace(`"error"]`, "{message}]"))
    .ends_with("can't have a line break, a color or another control character")
}

// Declares the text as a message, and has a builder print it.
fn expect_accepted_if_heard(text: Str, kind: Message) {
  pattern = text.replace(`\`, `\\`)
  var patterns = Patterns {}
  match kind {
    :start => patterns.start.push(pattern)
    :success => patterns.success.push(pattern)
    :error => patterns.error.push(pattern)
  }

  var reader = chatter.Reader(patterns)
  is_heard = reader.read("{text}\n").findings.any(finding => finding is :message(_, _))
  list = "\"{kind.name}\": ["
  source = config_text([builder("a")]).replace(list, "{list}{json.quote(pattern)}, ")
  expect (problem(source) == "no problem") == is_heard
}

test "a message is accepted exactly when a builder could be heard to say it" (text: Text) {
  expect_accepted_if_heard(text, each(Message.all))
}

test "each of the first 256 characters is accepted in a message exactly if it could be heard" {
  char = Char(u8(each(0..256)))
  expect_accepted_if_heard(each("{char}", "{char}a", "a{char}b", "a{char}"), each(Message.all))
}
