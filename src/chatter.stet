// Turns a child's output into lines, and finds the declared messages in them.
//
// A start or an error may be anywhere in a line, however the cursor has moved. For a success, moves
// cut the line into stretches, and each stretch into frames.
// - A stretch ends at a return to the first column or a clearing of the screen. A success only
//   counts within one, since the text on either side may never have been on screen together.
// - A frame ends there too, and at any other redraw, such as a backspace. Frames only help to
//   decide where the line ends: at a redraw, if the last frame or a finished stretch has a success.
//   Searching the whole stretch at each redraw would take quadratic time.
import glob
import ./board { Message }
import ./screen { Screen }

// Each search of an unfinished line goes back this far, to find a message that was cut in two.
// Going back to the line's beginning would take quadratic time.
const overlap_bytes = 4096

pub data Patterns {
  start: List<Text> = [],
  success: List<Text> = [],
  error: List<Text> = [],
  one_line: Bool = false,  // A line with a start, and a success or an error, is a whole build.
}

fn has_match(patterns: [Text], line: Str) -> Bool {
  patterns.any(pattern => glob.find_wildcard(pattern, line) is not none)
}

pub type Finding =
  | message(Message, line: Text)
  | possible_start  // The line has a start. The next message says what the line counts as.
  | start_in_doubt  // The latest start is in a success's line, which may end an earlier build.
  | whole_error(line: Text)  // An error's line has ended. Its message may have had only a part.

// The lines that some output has ended, and what was found in it.
pub data Reading { lines: List<Text> = [], findings: List<Finding> = [] }

pub type Reader { patterns: Patterns, screen: Screen, unfinished: Line = Line {} }

type Line {
  visible: List<u8> = [],
  searched_bytes: Size = 0,
  stretch_begins_at: Size = 0,
  frame_begins_at: Size = 0,
  has_success: Bool = false,  // A finished stretch had one.
  has_start: Bool = false,
  has_error: Bool = false,
}

type Span = stretch | frame

pub fn Reader.new(take patterns: Patterns) -> Reader { Reader { patterns, screen: Screen() } }

pub fn Reader.read(edit self, chunk: [u8]) -> Reading {
  var reading = Reading {}
  for byte in chunk {
    match @screen.read(byte) {
      :text => @unfinished.visible.push(byte)
      :line_end => @end_line(edit reading)
      :move(move) => if @unfinished.follow(move, @patterns) { @end_line(edit reading) }
      :other => {}
    }
  }

  reading.findings.append(@search_unfinished())
  reading
}

// Call this at the end of the output, which ends its last line.
pub fn Reader.finish(edit self) -> Reading {
  var reading = Reading {}
  @end_line(edit reading)
  reading
}

// Returns whether the move ends the line. A success ends its line if it's drawn over, or it would
// outrank the start that replaces it. Any other line goes on, so that a spinner counts as one
// start.
fn Line.follow(edit self, move: screen.Move, patterns: Patterns) -> Bool {
  if not move.is_return_or_clear and not move.is_redraw { return false }

  has_success = @cut(if move.is_return_or_clear { :stretch } else { :frame }, patterns)
  has_success and move.is_redraw
}

// Ends the stretch or the frame here. Returns whether it, or an earlier stretch, has a success.
fn Line.cut(edit self, span: Span, patterns: Patterns) -> Bool {
  from = if span == :stretch { @stretch_begins_at } else { @frame_begins_at }
  has_success = @has_success
    or (from < @visible.size and has_match(patterns.success, @visible[from..].utf8_lossy()))
  @frame_begins_at = @visible.size
  if span == :stretch {
    @stretch_begins_at = @visible.size
    @has_success = has_success
  }

  has_success
}

fn Reader.search_unfinished(edit self) -> List<Finding> {
  edit line = @unfinished
  if line.searched_bytes == line.visible.size { return [] }

  recent = whole_chars(line.visible[max(line.searched_bytes - overlap_bytes, 0)..]).utf8_lossy()
  line.searched_bytes = line.visible.size
  if recent.is_blank() { [] } else { line.search(recent, @patterns) }
}

// Leaves out a character that's cut in two at either end, since a pattern might match the half.
fn whole_chars(bytes: [u8]) -> [u8] {
  first = bytes.find_where(byte => byte is not 0x80..=0xbf) else bytes.size
  bytes[first..].trim_partial_char()
}

// Reports a start or an error that's new in this part of the line. "Building..." may not get its
// newline until the build ends, so they can't wait for that.
fn Line.search(edit self, text: Str, patterns: Patterns) -> List<Finding> {
  is_new_start = not @has_start and has_match(patterns.start, text)
  is_new_error = not @has_error and has_match(patterns.error, text)
  if is_new_start { @has_start = true }
  if is_new_error { @has_error = true }

  if is_new_start and patterns.one_line {
    // An error belongs to its line's build, even if it comes before the start.
    messages: List<Message> = if @has_error { [:start, :error] } else { [:start] }
    return messages.map(message => Finding.message(message, @visible.utf8_lossy()))
  }

  if is_new_error { return [:message(:error, @visible.utf8_lossy())] }
  if is_new_start and not @has_error { [:possible_start] } else { [] }
}

// A success only counts here, since its line may go on to say "with errors".
fn Reader.end_line(edit self, edit reading: Reading) {
  var ended = replace(edit @unfinished, Line {})
  _ = ended.cut(:stretch, @patterns)
  line = ended.visible.utf8_lossy()
  if line.is_blank() { return }

  edit findings = reading.findings
  findings.append(ended.search(line, @patterns))
  if ended.has_error {
    findings.push(:whole_error(line))
  } else if ended.has_success {
    if ended.has_start and @patterns.one_line { findings.push(:start_in_doubt) }
    findings.push(:message(:success, line))
  } else if ended.has_start and not @patterns.one_line {
    findings.push(:message(:start, line))
  }

  reading.lines.push(line)
}
