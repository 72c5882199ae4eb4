// What "nothing bright" means for the bytes that are sent to a terminal.
//
// Only claims use this. It shares no list or helper with src/safelight, which it judges, so that a
// slip in one can't be in the other too.

// Whether a dark terminal stays dark when it's sent this. It has to be made of whole characters and
// whole sequences, so that no later output can finish one in some other way.
pub spec fn is_dim(output: [u8]) -> Bool {
  output.is_empty()
    or is_plain_char(output)
    or is_dim_ink(output)
    or is_layout(output)
    or is_harmless_setting(output)
    or any cut in 1..output.size { is_dim(output[..cut]) and is_dim(output[cut..]) }
}

// Whether this is dim even on a terminal that's in its own colors, since it sets an ink first.
pub spec fn is_dim_anywhere(output: [u8]) -> Bool {
  is_dim(output) and output.starts_with("\x1b[0;31;40;38;5;88;48;5;16m")
}

// Whether this opens or closes the full screen, and sets an ink again, since that may change it.
pub spec fn is_dim_switch(output: [u8]) -> Bool {
  (output.starts_with("\x1b[?1049h") or output.starts_with("\x1b[?1049l"))
    and is_dim_anywhere(output[8..])
}

// A control can flash the screen or begin a sequence. The rest cover Unicode's emoji and the marks
// that make one of a digit, which have colors of their own.
spec fn may_be_bright(char: Char) -> Bool {
  match char {
    '\r' | '\n' => false
    '\u{0}'..='\u{1f}' | '\u{7f}'..='\u{9f}' => true
    '©' | '®' | '\u{203c}' | '\u{2049}' | '\u{3030}' | '\u{303d}' | '\u{3297}' | '\u{3299}' => true
    '\u{2100}'..='\u{24ff}' | '\u{25a0}'..='\u{2bff}' => true  // Arrows, shapes and symbols.
    '\u{200d}' | '\u{20e3}' | '\u{fe00}'..='\u{fe0f}' => true  // The joiner, keycap and selectors.
    '\u{e000}'..='\u{f8ff}' | '\u{1f000}'..='\u{10ffff}' => true  // Private use, and pictures.
    else => false
  }
}

spec fn is_plain_char(output: [u8]) -> Bool {
  any char: Char { output == "{char}" and not may_be_bright(char) }
}

// Colors 16, 52 and 88 are black, #5f0000 and #870000.
spec fn is_dim_ink(output: [u8]) -> Bool {
  any color in [16, 52, 88] {
    any background in [16, 52, 88] { output == "\x1b[0;31;40;38;5;{color};48;5;{background}m" }
  }
}

// Moving the cursor, erasing, or inserting blanks.
spec fn is_layout(output: [u8]) -> Bool {
  output.size >= 3
    and output is ['\x1b', '[', ..]
    and every at in 2..output.size - 1 { output[at] is '0'..='9' | ';' }
    and output[output.size - 1] is 'A'..='D' | 'G' | 'H' | 'J' | 'K' | 'X' | '@'
}

spec fn is_harmless_setting(output: [u8]) -> Bool {
  match output {
    "\x1b[?25l" => true                    // Hide the cursor.
    "\x1b[?7h" | "\x1b[?7l" => true        // Wrap long lines.
    "\x1b[?2004h" | "\x1b[?2004l" => true  // Mark pastes.
    "\x1b[?2026h" | "\x1b[?2026l" => true  // Show a frame all at once.
    "\x1b]10;#870000\x1b\\" => true        // The default color of text,
    "\x1b]11;#000000\x1b\\" => true        // of the background,
    "\x1b]12;#5f0000\x1b\\" => true        // and of the cursor.
    else => false
  }
}

pub proof fn joined(first: [u8], second: [u8]) {
  require is_dim(first), is_dim(second)

  claim is_dim(first + second)

  prove (first + second)[..first.size] == first and (first + second)[first.size..] == second
}
