fn read_chunks(patterns: Patterns, chunks: [[u8]]) -> Reading {
  var reader = Reader(patterns), whole = Reading {}
  for chunk in chunks {
    reading = reader.read(chunk)
    whole.lines.extend(reading.lines)
    whole.findings.extend(reading.findings)
  }

  whole
}

fn read_all(chunks: [[u8]], one_line: Bool = false) -> Reading {
  patterns = Patterns {
    start: ["Building"],
    success: ["done in *ms"],
    error: ["ERROR", "with errors"],
    one_line,
  }

  read_chunks(patterns, chunks)
}

const just_possible_start = Reading { findings: [:possible_start] }

fn messages_in(reading: Reading) -> List<Message> {
  reading.findings.filter_map(found => if found is :message(message, _) { message } else { none })
}

fn messages(chunks: [Str], one_line: Bool = false) -> List<Message> {
  messages_in(read_all(chunks.map(chunk => chunk.bytes), one_line))
}

test "messages are found anywhere in a line" {
  expect messages(["12:00 Building\r\nnoise\n 50%\r\tdone in 31ms\n"]) == [:start, :success]
  expect messages(["Buil", "ding\nER", "ROR\n"]) == [:start, :error]
}

test "an error outranks a success, and a success outranks a start" {
  expect messages(["done in 3ms with errors\n"]) == [:error]
  expect messages(["done in 3ms", " with errors\n"]) == [:error]
  expect messages(["Building done in 3ms\n"]) == [:success]
}

test "an error, or a start with one_line, counts before its line ends, and only once" {
  expect messages(["Building"], one_line: true) == [:start]
  expect messages(["ERROR"], each(false, true)) == [:error]
  expect messages(["Building", ".", ".\n"], each(false, true)) == [:start]
  expect messages(["Building...", " done in 3ms\n"], one_line: true) == [:start, :success]
}

test "without one_line, a start is only possible until its line ends" {
  expect read_all(["Building", each("", ".", " done in 3ms")]) == just_possible_start
  expect read_all([each("Building done in 3ms", "done in 3ms Building")]) == just_possible_start
  expect messages(["Building...", " done in 3ms\n"]) == [:success]
}

test "with one_line, a start and a success or an error are a whole build, in either order" {
  expect messages(["Building done in 3ms"], one_line: true) == [:start]
  expect messages(["Building done in 3ms\n"], one_line: true) == [:start, :success]
  expect messages(["done in 3ms", " Building\n"], one_line: true) == [:start, :success]
  expect messages(["ERROR Building\n"], one_line: true) == [:start, :error]
  expect messages(["ERROR", " Building\n"], one_line: true) == [:error, :start, :error]
}

test "a message is found at the end of a very long line" {
  expect messages(["x".repeat(70_000), "ERR", "OR\n"]) == [:error]
}

test "a start or an error is heard before a very long line ends" {
  filler = each("x", "\u{8}", "\u{1b}[K").repeat(each(4090, 4096, 70_000))
  expect read_all(["Building" + filler]) == just_possible_start
  expect read_all([filler, "Buil", "ding"]) == just_possible_start
  expect messages(["Building" + filler], one_line: true) == [:start]
  expect messages([filler, "Buil", "ding"], one_line: true) == [:start]
  expect messages(["ERROR" + filler]) == [:error]
  failure: List<Str> = ["Building", filler, "ERR", "OR", filler, "\n"]
  expect messages(failure) == [:error] and messages(failure, one_line: true) == [:start, :error]
}

test "a start that spans 4 KB is heard before its line ends, though it comes in pieces" {
  var reader = Reader(Patterns { start: ["Building*files"] })
  expect reader.read("noise " + "Building".pad_end(4096 - "files".size)) == Reading {}
  expect reader.read("files") == just_possible_start
}

test "a message outranks one that's much later in its line" {
  filler = "x".repeat(70_000)
  expect messages(["ERROR", filler, "Building", "\n"]) == [:error]
  expect messages(["done in 3ms", filler, "Building", "\n"]) == [:success]
}

test "escape sequences neither hide a message nor pass for one" {
  expect messages(["done \u{1b}[1;32min\u{1b}(B\u{1b}[m 3ms\n"]) == [:success]
  expect messages(["\u{1b}]0;Building\u{7}\n"]) == []
  expect read_all(["\u{1b}c\u{1b}[2Ja\u{1b}]8;;file:///b\u{1b}\\b\u{8}\n"])
    == Reading { lines: ["ab"] }
}

test "any bytes give the same lines, wherever they're split" (before: List<u8>, after: List<u8>) {
  expect read_all([before, after, "\n"]).lines == read_all([before + after, "\n"]).lines
}

// Output is made of these, since random bytes hardly ever spell a message. A piece's message is
// complete at its last byte.
table Piece       | output: Str              | kind: Message? {
  start           | "Building"               | :start
  colored_start   | "Bui\u{1b}[1mlding"      | :start
  success         | "done in 3½ms"           | :success
  error           | "ERROR"                  | :error
  noise           | "… "                     | none
  title           | "\u{1b}]0;Building\u{7}" | none
  newline         | "\n"                     | none
  carriage_return | "\r"                     | none
}

fn output_of(pieces: [Piece]) -> Text { pieces.map(piece => piece.output).join("") }

fn cut_at(bytes: [u8], cuts: [Int]) -> List<[u8]> {
  var chunks = List<[u8]>(), from = 0
  for cut in cuts.sorted() + [bytes.size] {
    chunks.push(bytes[from..cut])
    from = cut
  }

  chunks
}

fn messages_when_cut(pieces: [Piece], cuts: [Int], one_line: Bool) -> List<Message> {
  messages_in(read_all(cut_at(output_of(pieces), cuts), one_line))
}

// What NOTES.md says should be heard. This never looks at the text.
fn model_messages(pieces: [Piece], cuts: [Int], one_line: Bool) -> List<Message> {
  var heard = List<Message>(), found_at = Map<Message, Int>(), at = 0
  for piece in pieces {
    at += piece.output.size
    if piece.kind is some(kind) and not found_at.has(kind) { found_at[kind] = at }
    if piece is not :newline | :carriage_return { continue }

    message =
      [Message.error, :success, :start].first_where(each => found_at.has(each)) else continue
    if one_line and message != :start and found_at.get(:start) is some(start_at) {
      // An error that's read before its line's start is heard at once, as well as after it.
      if message == :error and cuts.any(cut => found_at[:error] <= cut < start_at) {
        heard.push(:error)
      }

      heard.push(:start)
    }

    heard.push(message)
    found_at.clear()
  }

  heard
}

test "lines with one message each give those messages, wherever they're split" (
  lines: List<Piece>,
  cuts: List<u16>,
) {
  pieces = lines.flat_map(piece => [Piece.noise, piece, :noise, :newline])
  size = output_of(pieces).size
  expected = lines.filter_map(piece => piece.kind)
  one_line = each(false, true)
  expect messages_when_cut(pieces, cuts.map(cut => Int(cut) % (size + 1)), one_line) == expected
  expect messages_when_cut(pieces, List.filled_by(size, at => at), one_line) == expected
}

test "any four pieces give the model's messages, wherever they're split" {
  pieces = [each(Piece.all), each(Piece.all), each(Piece.all), each(Piece.all), :newline]
  one_line = each(false, true)
  for cut in 0..output_of(pieces).size {
    expect messages_when_cut(pieces, [cut], one_line) == model_messages(pieces, [cut], one_line)
  }
}

test "output that's split many times gives the model's messages" (
  first_pieces: List<Piece>,
  places: List<u16>,
) {
  pieces = first_pieces + [:newline]
  cuts = places.map(place => Int(place) % output_of(pieces).size)
  one_line = each(false, true)
  expect messages_when_cut(pieces, cuts, one_line) == model_messages(pieces, cuts, one_line)

  // Whatever the model says, without one_line a split never adds, loses or reorders a message.
  expect messages_when_cut(pieces, cuts, false) == messages_when_cut(pieces, [], false)
}

// A wildcard could match a line that's still blank, or the half of a character.
test "whatever the pattern, a split makes no message of a line that has none" {
  pattern = each("?", "*", "a??", "\u{fffd}")
  line = each(" ", "\u{2003}", "a…", "…".repeat(1400)) + "\n"
  patterns = Patterns { start: [pattern] }
  split = read_chunks(patterns, cut_at(line, List.filled_by(line.size, at => at)))
  expect messages_in(split) == messages_in(read_chunks(patterns, [line]))
}

// Ways to draw over a line without a carriage return.
table Redraw    | output: Str {
  reset         | "\u{1b}c"
  clear         | "\u{1b}[2J"
  home          | "\u{1b}[H\u{1b}[K"
  position      | "\u{1b}[3;1f"
  first_column  | "\u{1b}[2K\u{1b}[1G"
  left          | "\u{1b}[1000D"
  up            | "\u{1b}[A"
  previous_line | "\u{1b}[F"
  restore       | "\u{1b}[u"
  old_restore   | "\u{1b}8"
  backspaces    | "\u{8}\u{8}\u{8}"
}

// Each piece is drawn over the one before.
fn messages_when_redrawn(pieces: [Piece], redraw: Redraw, places: [u16]) -> List<Message> {
  output = pieces.map(piece => piece.output).join(redraw.output)
  messages_in(
    read_all(cut_at(output, places.map(place => Int(place) % (output.size + 1))), each(false, true))
  )
}

test "a builder whose screen says that it's building is never last heard to succeed" (
  before: List<Piece>,
  places: List<u16>,
) {
  heard = messages_when_redrawn(before + [:start, :newline], each(Redraw.all), places)
  expect heard.last() is some(:start | :error)
}

// A second start could freshen a stale build.
test "a start that's redrawn as a spinner counts once" (frames: u8, places: List<u16>) {
  pieces = List.filled(Int(frames) + 1, Piece.start) + [:newline]
  expect messages_when_redrawn(pieces, each(Redraw.all), places) == [:start]
}

// Moves are short, so that they often end near the cursor. A terminal reads a 0 as a 1.
type Distance = Int where 0 <= it <= 30

type Move =
  | to_column(Distance)
  | to_column_by_backtick(Distance)
  | to_first_column
  | to_position(Distance)
  | right(Distance)
  | left(Distance)
  | backspace
  | up
  | next_line
  | previous_line
  | save(is_old_code: Bool)
  | restore(is_old_code: Bool)
  | erase_after(has_zero: Bool)
  | erase_before
  | erase_line
  | clear
  | reset
  | color

fn Move.output(self) -> Text {
  match self {
    :to_column(column) => "\u{1b}[{column}G"
    :to_column_by_backtick(column) => "\u{1b}[{column}`"
    :to_first_column => "\u{1b}[G"
    :to_position(column) => "\u{1b}[9;{column}H"
    :right(distance) => "\u{1b}[{distance}C"
    :left(distance) => "\u{1b}[{distance}D"
    :backspace => "\u{8}"
    :up => "\u{1b}[2A"
    :next_line => "\u{1b}[E"
    :previous_line => "\u{1b}[2F"
    :save(is_old_code) => if is_old_code { "\u{1b}7" } else { "\u{1b}[s" }
    :restore(is_old_code) => if is_old_code { "\u{1b}8" } else { "\u{1b}[u" }
    :erase_after(has_zero) => if has_zero { "\u{1b}[0J" } else { "\u{1b}[J" }
    :erase_before => "\u{1b}[1J"
    :erase_line => "\u{1b}[2K"
    :clear => "\u{1b}[2J"
    :reset => "\u{1b}c"
    :color => "\u{1b}[1;32m"
  }
}

// A plain model of a terminal, which is told each move and never reads a code.
type Drawing { output: Text = "", column: Int = 1, saved_column: Int = 1 }

fn Drawing.print(edit self, text: Str) {
  @output.add(text)
  for char in text.chars {
    @column = if char is '\n' | '\r' { 1 } else { @column + 1 }
  }
}

// Returns whether NOTES.md says that the move ends a success's line.
fn Drawing.move(edit self, move: Move) -> Bool {
  @output.add(move.output())
  from = @column
  match move {
    :to_column(column) | :to_column_by_backtick(column) | :to_position(column) =>
      @column = max(column, 1)
    :to_first_column | :next_line | :previous_line => @column = 1
    :right(distance) => @column += max(distance, 1)
    :left(distance) => @column = max(from - max(distance, 1), 1)
    :backspace => @column = max(from - 1, 1)
    :save(_) => @saved_column = from
    :restore(_) => @column = @saved_column
    :reset => {
      @column = 1
      @saved_column = 1
    }
    :up | :erase_after(_) | :erase_before | :erase_line | :clear | :color => {}
  }

  match move {
    :to_column(_) | :to_column_by_backtick(_) | :to_first_column => @column < from
    :right(_) | :next_line | :save(_) | :erase_after(_) | :erase_line | :color => false
    :to_position(_) | :left(_) | :backspace | :up | :previous_line | :restore(_) => true
    :erase_before | :clear | :reset => true
  }
}

table Filler      | text: Str {
  label           | "[css] "
  wide_chars      | "½…"
  tab             | "\t"
  success         | "built"
  newline         | "\n"
  carriage_return | "\r"
}

// Output that leaves the cursor anywhere.
type Preamble = List<(Filler, Move)>

fn Drawing.new(preamble: Preamble) -> Drawing {
  var drawing = Drawing {}
  for (filler, move) in preamble {
    drawing.print(filler.text)
    _ = drawing.move(move)
  }

  drawing
}

fn Drawing.messages(self, success: Str, places: [u16], one_line: Bool = false) -> List<Message> {
  patterns = Patterns {
    start: ["building"],
    success: [success],
    error: ["built*with errors"],
    one_line,
  }

  chunks = cut_at(@output, places.map(place => Int(place) % (@output.size + 1)))
  messages_in(read_chunks(patterns, chunks))
}

type FewMoves = List<Move> where it.size <= 3

test "a success's line goes on until it's drawn over, wherever the cursor has been" (
  preamble: Preamble,
  moves: FewMoves,
  places: List<u16>,
) {
  var drawing = Drawing(preamble), is_drawn_over = false
  drawing.print("built")
  for move in moves {
    if drawing.move(move) { is_drawn_over = true }
  }

  // The columns on either side of the cursor are the ones that a miscount would get wrong.
  nearby = drawing.column + each(-1, 0, 1)
  if each(false, true) and Distance.of(nearby) is some(column) {
    if drawing.move(:to_column(column)) { is_drawn_over = true }
  }

  is_failure = each(false, true)
  drawing.print(if is_failure { "with errors\n" } else { "building\n" })
  heard = drawing.messages("built", places).last()
  if is_failure {
    expect heard == if is_drawn_over { :success } else { :error }
  } else {
    expect heard == if is_drawn_over { :start } else { :success }
  }
}

test "a column may be any number" {
  far = each("9223372036854775807", "9".repeat(30))
  moves = "\u{1b}[{far}G \u{1b}[{far}C"
  expect messages(["done in 3ms{moves}with errors\n"]) == [:error]
  expect messages(["done in 3ms{moves}\u{1b}[999GBuilding\n"]) == [:success, :start]
}

test "a code that only ends as a move does leaves the cursor where it is" {
  code = each("\u{1b}[?u", "\u{1b}[>1u", "\u{1b}(E")
  expect messages(["Building{code} done in 3ms\u{1b}[20GBuilding\n"]) == [:success, :start]
}

test "a success counts unless it spans a return to the first column or a clearing of the screen" (
  preamble: Preamble,
  inside: FewMoves,
  later: FewMoves,
  places: List<u16>,
) {
  var drawing = Drawing(preamble), is_whole = true
  drawing.print("Compiled a.js")
  for move in inside {
    _ = drawing.move(move)
    if drawing.column == 1 or move == :clear { is_whole = false }
  }

  drawing.print(" in 3ms")
  for move in later {
    _ = drawing.move(move)
    drawing.print("warning")
  }

  // A start that replaces all of that is the last word, whether or not there was a success.
  is_replaced = each(false, true)
  if is_replaced {
    _ = drawing.move(:to_first_column)
    drawing.print("building")
  }

  drawing.print("\n")
  var expected = List<Message>()
  if is_whole { expected.push(:success) }
  if is_replaced { expected.push(:start) }
  expect drawing.messages("Compiled * in *ms", places, each(false, true)) == expected
}

test "a start or an error may span a return to the first column" {
  code = each("\u{1b}[2K\u{1b}[G", "\u{1b}[2J")
  expect messages(["Buil{code}ding\nwith {code}errors\n"]) == [:start, :error]
}
