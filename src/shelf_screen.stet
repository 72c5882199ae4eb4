// The list of saved plans.
import extra/tui { Frame }
import ./paint
import ./safelight { Ink }

pub fn draw(edit frame: Frame, names: [Text], selected: Size) {
  top = if frame.rows >= 4 { 2 } else { 0 }
  if top > 0 {
    paint.text(edit frame, 1, 0, "Open a plan: {selected + 1} of {names.size}", :text)
  }

  height = frame.rows - top
  first = paint.first_visible(names.size, selected, height)
  for index in first..min(first + height, names.size) {
    ink: Ink = if index == selected { :marked } else { :text }
    paint.text(edit frame, 0, top + index - first, " {names[index]} ", ink)
  }
}
