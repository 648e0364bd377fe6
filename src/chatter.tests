fn read_all(chunks: [[u8]]) -> List<Item> {
  var reader = Reader(Patterns {
    start: ["Building"],
    success: ["done in *ms"],
    error: ["ERROR", "with errors"],
  })

  var items = List<Item>()
  for chunk in chunks { items.append(reader.read(chunk)) }
  items
}

fn messages(chunks: [Str]) -> List<Message> {
  read_all(chunks.map(chunk => chunk.bytes)).filter_map(item => {
    if item is :message(message, _) { message } else { none }
  })
}

test "messages are found anywhere in a line" {
  expect messages(["12:00 Building\r\nnoise\n 50%\r\tdone in 31ms\n"]) == [:start, :success]
  expect messages(["Buil", "ding\nER", "ROR\n"]) == [:start, :error]
}

test "an error outranks a success, and a success outranks a start" {
  expect messages(["done in 3ms with errors\n"]) == [:error]
  expect messages(["done in 3ms", " with errors\n"]) == [:error]
  expect messages(["Building done in 3ms\n"]) == [:success]
}

test "a start or an error counts before its line ends, and only once" {
  expect messages(["Building"]) == [:start]
  expect messages(["ERROR"]) == [:error]
  expect messages(["Building", ".", ".\n"]) == [:start]
  expect messages(["Building...", " done in 3ms\n"]) == [:start, :success]
}

test "a message is found at the end of a very long line" {
  expect messages(["x".repeat(70_000), "ERR", "OR\n"]) == [:error]
}

test "a start or an error counts before a very long line ends" {
  filler = each("x", "\u{8}", "\u{1b}[K").repeat(each(4090, 4096, 70_000))
  expect messages(["Building" + filler]) == [:start]
  expect messages([filler, "Buil", "ding"]) == [:start]
  expect messages(["ERROR" + filler]) == [:error]
  expect messages(["Building", filler, "ERR", "OR", filler, "\n"]) == [:start, :error]
}

test "a message outranks one that's much later in its line" {
  filler = "x".repeat(70_000)
  expect messages(["ERROR", filler, "Building", "\n"]) == [:error]
  expect messages(["done in 3ms", filler, "Building", "\n"]) == [:success]
}

test "escape sequences neither hide a message nor pass for one" {
  expect messages(["done \u{1b}[1;32min\u{1b}(B\u{1b}[m 3ms\n"]) == [:success]
  expect messages(["\u{1b}]0;Building\u{7}\n"]) == []
  expect read_all(["\u{1b}c\u{1b}[2Ja\u{1b}]8;;file:///b\u{1b}\\b\u{8}\n"]) == [:line("ab")]
}

test "any bytes give the same lines, wherever they're split" (before: List<u8>, after: List<u8>) {
  expect read_all([before, after, "\n"]).filter(item => item is :line(_))
    == read_all([before + after, "\n"]).filter(item => item is :line(_))
}
