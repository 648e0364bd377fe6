// Plays a story at 10 ms a letter, and returns the loop at its end. A capital is a builder's start,
// a small letter its finish, a dot a second's pause, a plus a nudge of B, and a minus that nudge's
// end. B consumes A's output, and C is by itself.
fn loop_after(story: Str) -> Text {
  var retriggers = Retriggers([[], [0], []], 500ms), now = Clock.monotonic()
  for letter in story.bytes {
    now += if letter == '.' { 1s } else { 10ms }
    if "ABC".find(letter) is some(id) { retriggers.start(id, now) }
    if "abc".find(letter) is some(id) { retriggers.finish(id, now) }
    if letter == '+' { retriggers.begin_nudge(1, now) }
    if letter == '-' { retriggers.end_nudge(1, now) }
  }

  ids = retriggers.find_loop(now) else return "none"
  ids.map(id => "ABC"[id..id + 1]).join("")
}

test "a loop is found on its tenth time around, and for as long as it goes on" {
  expect loop_after("AaBb".repeat(9)) == "none"
  expect loop_after("AaBb".repeat(each(10, 11, 200))) == "AB"
  expect loop_after("AaBb".repeat(20) + ".") == "none"
  expect loop_after("AaBb".repeat(20) + ".AaBb") == "none"
}

test "loops of other shapes are found" {
  expect loop_after("Cc".repeat(10)) == "C"
  expect loop_after("AaBbCc".repeat(10)) == "ABC"
  expect loop_after("A" + "BabA".repeat(10)) == "AB"
  expect loop_after("A" + "BaAb".repeat(10)) == "AB"
  expect loop_after("Aa..Bb".repeat(10)) == "BA"
}

test "a user's saves aren't a loop, and nor is a progress display" {
  expect loop_after("AaBb.".repeat(30) + "A") == "none"
  expect loop_after("C" + "AaBb.".repeat(30) + "A") == "none"
  expect loop_after("C".repeat(100) + "c") == "none"
}

test "a loop through a slow nudge is found, but only while it goes on" {
  expect loop_after("ABab.+.".repeat(9) + "A") == "AB"
  expect loop_after("ABab.+.".repeat(20)) == "none"
}

test "a nudge that's long over may have set off its own builder, but no other" {
  expect loop_after("Aa.+.-".repeat(9) + "A") == "AB"
  expect loop_after("Aa.+-.".repeat(30) + "A") == "none"
  expect loop_after("+-.Bb".repeat(10)) == "B"
}
