// Turns a child's output into lines, and finds the declared messages in them.
import glob
import ./board { Message }

const bell: u8 = 7
const escape: u8 = 27

// An unfinished line is searched again with each chunk, so a longer one waits for its end.
const max_early_search_bytes = 4096

pub data Patterns { start: List<Text> = [], success: List<Text> = [], error: List<Text> = [] }

// If a line matches several kinds, it counts as the one that's least likely to settle the site.
// A false start is the worst mistake, since it would clear an error or freshen a stale build.
fn Patterns.classify(self, line: Str) -> Message? {
  if has_match(@error, line) { return :error }
  if has_match(@success, line) { return :success }
  if has_match(@start, line) { return :start }
  none
}

fn has_match(patterns: [Text], line: Str) -> Bool {
  patterns.any(pattern => glob.find_wildcard(pattern, line) is not none)
}

pub type Item = line(Text) | message(Message, line: Text)

pub type Reader {
  patterns: Patterns,
  unfinished: List<u8> = [],
  reported: Message? = none,  // What the unfinished line has already been reported as.
}

pub fn Reader.new(take patterns: Patterns) -> Reader { Reader { patterns } }

// A carriage return ends a line too, since progress displays use it in place of a newline.
pub fn Reader.read(edit self, chunk: [u8]) -> List<Item> {
  var items = List<Item>()
  for byte in chunk {
    if byte is '\n' | '\r' { items.append(@end_line()) } else { @unfinished.push(byte) }
  }

  // "Building..." may not get its newline until the build ends, so it counts at once. A success
  // has to wait, since its line may go on to say "with errors".
  if @unfinished.size <= max_early_search_bytes {
    line = visible_text(@unfinished)
    if @patterns.classify(line) is some(message) and message != :success and message != @reported {
      items.push(:message(message, line))
      @reported = message
    }
  }

  items
}

pub fn Reader.end_line(edit self) -> List<Item> {
  line = visible_text(replace(edit @unfinished, []))
  reported = @reported.take()
  if line.is_blank() { return [] }
  match @patterns.classify(line) {
    some(message) if message != reported => [:line(line), :message(message, line)]
    else => [:line(line)]
  }
}

type EscapeState = plain | after_escape | in_control_sequence | in_system_command

// Leaves out colors, screen clearing, window titles and control characters other than tabs.
fn visible_text(line: [u8]) -> Text {
  var visible = List<u8>(), state = EscapeState.plain
  for byte in line {
    if state == :plain and (byte == '\t' or (byte >= ' ' and byte != 127)) { visible.push(byte) }
    state = if byte == escape { :after_escape } else { next_state(state, byte) }
  }

  visible.utf8_lossy()
}

table next_state(state: EscapeState, byte: u8) -> EscapeState {
  :after_escape        | '['          => :in_control_sequence
  :after_escape        | ']'          => :in_system_command
  :after_escape        | ' '..='/'    => :after_escape
  :in_control_sequence | ' '..='?'    => :in_control_sequence
  :in_system_command   | chatter.bell => :plain
  :in_system_command   | _            => :in_system_command
  _                    | _            => :plain
}
