// Reads a child's output as a terminal would, to tell text from codes and to follow the cursor.
// Each character is taken to be one column wide, and the screen to have no right edge.

const bell: u8 = 7
const backspace: u8 = 8
const escape: u8 = 27

pub type Screen {
  state: State = :plain,
  parameters: List<u8> = [],  // What has come between the opening of a code and its last byte.
  column: Int = 1,
  saved_column: Int = 1,
}

type State = plain | after_escape | in_control_sequence | in_system_command

pub type Effect =
  | text
  | line_end
  | move(Move)
  | other  // Such as a color, a window title or a part of a code.

pub data Move {
  is_redraw: Bool,           // What's printed next may replace what's there.
  is_return_or_clear: Bool,  // It returned to the first column, or cleared the whole screen.
}

pub fn Screen.new() -> Screen { Screen {} }

// A carriage return ends a line too, since progress displays use it in place of a newline.
pub fn Screen.read(edit self, byte: u8) -> Effect {
  if @state == :plain and is_printable(byte) {
    if byte is not 0x80..=0xbf { @move_right(1) }
    return :text
  }

  if byte is '\n' | '\r' {
    @state = :plain
    @parameters.clear()
    @column = 1
    return :line_end
  }

  effect = if code_ending_in(@state, byte) is some(code) { Effect.move(@run(code)) } else { :other }
  @state = if byte == escape { :after_escape } else { next_state(@state, byte) }
  if (@state is :after_escape | :in_control_sequence) and (byte is ' '..='?') {
    @parameters.push(byte)
  } else {
    @parameters.clear()
  }

  effect
}

// Messages are only looked for among these bytes.
pub fn is_printable(byte: u8) -> Bool { byte == '\t' or (byte >= ' ' and byte != 127) }

table next_state(state: State, byte: u8) -> State {
  :after_escape        | '['         => :in_control_sequence
  :after_escape        | ']'         => :in_system_command
  :after_escape        | ' '..='/'   => :after_escape
  :in_control_sequence | ' '..='?'   => :in_control_sequence
  :in_system_command   | screen.bell => :plain
  :in_system_command   | _           => :in_system_command
  _                    | _           => :plain
}

// The codes that move the cursor or erase the screen.
type Code =
  | up
  | left
  | right
  | next_line
  | previous_line
  | to_column
  | to_position
  | save
  | restore
  | erase
  | reset

table code_ending_in(state: State, byte: u8) -> Code? {
  :plain               | screen.backspace => :left
  :after_escape        | '7'              => :save
  :after_escape        | '8'              => :restore
  :after_escape        | 'E'              => :next_line
  :after_escape        | 'c'              => :reset
  :in_control_sequence | 'A'              => :up
  :in_control_sequence | 'C' or 'a'       => :right
  :in_control_sequence | 'D'              => :left
  :in_control_sequence | 'E'              => :next_line
  :in_control_sequence | 'F'              => :previous_line
  :in_control_sequence | 'G' or '`'       => :to_column
  :in_control_sequence | 'H' or 'f'       => :to_position
  :in_control_sequence | 'J'              => :erase
  :in_control_sequence | 's'              => :save
  :in_control_sequence | 'u'              => :restore
  _                    | _                => none
}

fn Screen.run(edit self, code: Code) -> Move {
  // With a mark such as `?` among its numbers, it's some other code that ends the same way. That's
  // taken to leave the cursor where it is, and to redraw if any code with its ending can.
  has_mark = not @parameters.all(byte => byte is '0'..='9' | ';')
  from = @column
  if not has_mark { @move_cursor(code) }

  is_redraw = match code {
    :up | :left | :previous_line | :to_position | :restore | :reset => true
    :right | :next_line | :save => false
    :to_column => has_mark or @column < from
    :erase => has_mark or @number(0) != 0  // A 0 only erases what's after the cursor.
  }

  is_clearing = code == :erase and (@number(0) is 2 | 3)
  Move { is_redraw, is_return_or_clear: not has_mark and (@column == 1 or is_clearing) }
}

// In a move, a 0 means the same as a 1.
fn Screen.move_cursor(edit self, code: Code) {
  match code {
    :up | :erase => {}
    :left => @column = max(@column - max(@number(0), 1), 1)
    :right => @move_right(max(@number(0), 1))
    :next_line | :previous_line => @column = 1
    :to_column => @column = max(@number(0), 1)
    :to_position => @column = max(@number(1), 1)
    :save => @saved_column = @column
    :restore => @column = @saved_column
    :reset => {
      @column = 1
      @saved_column = 1
    }
  }
}

// A code can name any number, so one that's too large for an Int stands for the furthest column.
fn Screen.move_right(edit self, distance: Int) { @column = @column.saturating_add(distance) }

// A number that's left out is 0.
fn Screen.number(self, index: Size) -> Int {
  digits = @parameters.split(';').get(index) else return 0
  if digits.is_empty() { 0 } else { digits.parse_digits(10) else Int.max_value() }
}
