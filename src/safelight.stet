// Keeps the terminal dim red on black.
//
// Drawing in red isn't enough. The interface library erases in the terminal's own colors, which may
// be black on white, and has a message of its own for a panic. So all that it writes goes through
// `filter`, as all of a safelight's light does.
import colors
import screen_io { ScreenIo }
import unicode
import extra/tui { Style }
import ./darkness { is_dim, is_dim_anywhere }

// These are from the fixed part of the 256 colors, which themes leave alone, and which more
// terminals know than know 24-bit color.
const black = 16
const deep_red = 52  // #5f0000
const dim_red = 88   // #870000

// The only ways that anything is drawn.
pub table Ink | color: u8 | background: u8 {
  text        | dim_red   | black
  faint       | deep_red  | black
  marked      | black     | dim_red
}

pub fn Ink.style(self) -> Style {
  Style { color: :numbered(@color), background: :numbered(@background) }
}

// Plain red on black comes first, for a terminal that ignores the numbered colors.
fn Ink.sequence(self) -> Text {
  claim is_dim(result)

  "\x1b[0;31;40;38;5;{@color};48;5;{@background}m"
}

// Returns whether a character is sure to be drawn in the ink's color. A control may ring a bell
// that flashes, and an emoji has colors of its own, so only blocks that have neither are listed.
table takes_ink(char: Char) -> Bool {
  '©' or '®'              => false
  ' '..='~'               => true
  '\u{a0}'..='\u{1fff}'   => true  // Most alphabets.
  '\u{2010}'..='\u{2027}' => true  // Dashes, quotes and the ellipsis.
  '\u{2500}'..='\u{259f}' => true  // Lines and blocks.
  '\u{3041}'..='\u{30ff}' => true  // Kana.
  '\u{4e00}'..='\u{9fff}' => true  // Chinese characters.
  '\u{ac00}'..='\u{d7a3}' => true  // Hangul.
  else                    => false
}

fn add_dim(edit out: Text, more: Str) {
  proved require is_dim(out) and is_dim(more)

  claim is_dim(out) and out == old out + more

  proof darkness.joined(out, more)
  out.add(more)
}

fn add_dimmable(edit out: Text, text: Str) {
  proved require is_dim(out)

  claim is_dim(out)

  for char in text.chars {
    shown = if takes_ink(char) { char } else { '?' }
    prove is_dim(out + "{shown}") by { darkness.joined(out, "{shown}") }

    out.push_char(shown)
  }
}

// Returns the text with a ? for each character that could be bright.
pub fn dimmable(text: Str) -> Text {
  claim is_dim(result)

  var out = ""
  add_dimmable(edit out, text)
  out
}

// Line wrapping, whole-frame updates, marked pastes, and hiding the cursor but never showing it.
const harmless_modes = ["?7h", "?7l", "?2026h", "?2026l", "?2004h", "?2004l", "?25l"]

// The last letters of the commands that move the cursor, erase, or insert blanks.
const layout_commands = ascii_set("ABCDGHJKX@")
const number_bytes = ascii_set("0123456789;")
const parameter_bytes = ascii_set_where(byte => byte is '0'..='?')

// Returns what to send in place of a command, which is given without its "ESC [".
fn safe_command(command: Str) -> Text {
  claim is_dim(result)

  last = command.bytes.last() else return ""
  parameters = command.bytes[..command.size - 1]
  if last == 'm' {
    wanted = Style {}.after_codes(parameters)
    return (Ink.all.first_where(ink => ink.style() == wanted) else Ink.text).sequence()
  }

  is_layout = layout_commands.has(last) and parameters.all(byte => number_bytes.has(byte))
  if is_layout or harmless_modes.any(mode => mode == command) { "\x1b[{command}" } else { "" }
}

// A mark such as an accent joins the cell before it. If that was only erased, it may have the
// terminal's own text color.
fn without_leading_marks(text: Str) -> Str {
  var start = 0
  for char in text.chars {
    is_mark = tui.display_width("{char}") == 0 or unicode.grapheme_count(" {char}") == 1
    if not is_mark or not takes_ink(char) { break }
    start += char.utf8_size()
  }

  text[start..]
}

// Returns the output with every style turned into an Ink, and without anything else that could give
// off light. The terminal has to be using an Ink already, as it is after `lights_out`.
pub fn filter(output: Str) -> Text {
  // Whatever it's given, nothing bright gets through.
  claim is_dim(result)

  var out = "", is_after_escape = false
  for piece in output.split('\x1b') {
    var text = piece
    if is_after_escape and piece.strip_prefix("[") is some(rest) {
      command = rest.first_bytes(rest.skip(0, parameter_bytes) + 1)
      add_dim(edit out, safe_command(command))
      text = rest[command.size..]
    }

    add_dimmable(edit out, without_leading_marks(text))
    is_after_escape = true
  }

  out
}

// Returns what to write to black out the terminal and hide its cursor. This also changes the
// terminal's default colors, since those fill the window's margins and any room that a resize adds.
pub fn lights_out() -> Text {
  claim is_dim_anywhere(result)

  // It dims the default colors of text, the background and the cursor, hides the cursor, and then
  // erases the whole screen.
  claim result.ends_with(
    "\x1b]10;#870000\x1b\\\x1b]11;#000000\x1b\\\x1b]12;#5f0000\x1b\\\x1b[?25l\x1b[H\x1b[2J"
  )

  var out = Ink.text.sequence()
  add_dim(edit out, "\x1b]10;#870000\x1b\\")
  add_dim(edit out, "\x1b]11;#000000\x1b\\")
  add_dim(edit out, "\x1b]12;#5f0000\x1b\\")
  add_dim(edit out, "\x1b[?25l")
  add_dim(edit out, "\x1b[H")
  add_dim(edit out, "\x1b[2J")
  out
}

// Returns what to write to give the terminal its own colors and its cursor back. It erases only
// below the cursor, so that the report of a panic stays.
pub fn lights_on() -> Text {
  "\x1b]110\x1b\\\x1b]111\x1b\\\x1b]112\x1b\\\x1b[0m\x1b[?25h\x1b[J"
}

// Returns a message in dim red on black, to print outside the full screen. The ink is left on.
pub fn in_ink(message: Str) -> Text {
  claim is_dim_anywhere(result)

  var out = Ink.text.sequence()
  for line in message.lines() {
    invariant is_dim_anywhere(out)

    add_dim(edit out, dimmable(line))
    add_dim(edit out, "\x1b[K")
    add_dim(edit out, "\r")
    add_dim(edit out, "\n")
  }

  out
}

// Stands between the interface library and the real screen.
pub data Filtered {}

pub Filtered is ScreenIo {
  fn draw(self, text: Str) -> ScreenIo.draw {
    claim before ScreenIo.draw(sent) { is_dim(sent) }
    claim ScreenIo.write never called

    ScreenIo.draw(filter(text))
  }

  fn write(self, text: Str) {
    claim before ScreenIo.write(sent) { is_dim(sent) }
    claim ScreenIo.draw never called

    ScreenIo.write(filter(text))
  }

  // NO_COLOR isn't respected, since text without a color is white.
  fn palette(self) -> colors.ColorSupport { :ansi256 }

  // Suspending would uncover the shell.
  fn suspend(self) -> ScreenIo.suspend { :unavailable }

  forward size, is_full_screen, hold, release, read, wait_for_resize
}
