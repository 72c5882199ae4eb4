// Puts text on a frame. The screens draw only through these, so they can only draw in an Ink.
import unicode
import extra/tui { Frame, Run }
import ./safelight { Ink, dimmable }

// Paints every cell, for a terminal that doesn't erase in the current background.
pub fn black(edit frame: Frame) {
  for row in 0..frame.rows { text(edit frame, 0, row, " ".repeat(frame.columns), :text) }
}

// A line that's too long for the frame ends in an ellipsis, so that 125.0 can't read as 12.
pub fn text(edit frame: Frame, column: Int, row: Int, line: Str, ink: Ink) {
  frame.put(column, row, tui.truncate(dimmable(line), max(frame.columns - column, 0)), ink.style())
}

pub fn width(line: Str) -> Size { tui.display_width(dimmable(line)) }

// Returns the line cut to at most this many columns.
pub fn clipped(line: Str, columns: Size) -> Text { tui.truncate(dimmable(line), columns) }

// Returns the line cut or padded to just this many columns.
pub fn fitted(line: Str, columns: Size) -> Text {
  cut = clipped(line, columns)
  cut + " ".repeat(max(columns - width(cut), 0))
}

// Returns as much of the line's end as fits in this many columns.
pub fn end_of(line: Str, columns: Size) -> Text {
  shown = dimmable(line)
  var start = shown.size, used = 0
  for grapheme in reverse unicode.graphemes(shown).list() {
    used += tui.display_width(grapheme)
    if used > columns { break }
    start -= grapheme.size
  }

  shown[start..]
}

pub fn wrapped(paragraph: Str, columns: Size) -> List<Text> {
  if paragraph.is_empty() { return [] }
  tui.wrap([Run { text: dimmable(paragraph) }], columns)
    .map(row => copy row.map(run => run.text).join("").trim_end())
}

// Returns the first item to show in a list of `height` rows, so that the selected one is in sight.
pub fn first_visible(count: Int, selected: Size, height: Int) -> Size {
  max(min(selected - height / 2, count - height), 0)
}

pub fn centered(edit frame: Frame, row: Int, line: Str, ink: Ink) {
  text(edit frame, max(frame.columns - width(line), 0) / 2, row, line, ink)
}
