// The plan, with the stops and the seconds of every step.
import extra/tui { Frame }
import ./editor { Editor, Row }
import ./paint
import ./plan { Plan, burn_ms, dodge_ms }
import ./safelight { Ink }
import ./seconds
import ./stops

// A wider table would put the seconds too far from their names.
const max_columns = 76

pub fn draw(edit frame: Frame, editor: Editor, title: Str) {
  columns = min(frame.columns, max_columns)
  increment = "  steps of {stops.fraction_text(editor.increment.twelfths)} stop "
  heading = paint.fitted(" {title}", max(columns - increment.size, 0)) + increment

  // On a short screen, the selected step comes first, then the gap, and the headings come last.
  has_headings = frame.rows >= 6
  has_gap = editor.plan.gap_ms > 0 and frame.rows >= 2
  top = if has_headings { 3 } else if has_gap { 1 } else { 0 }
  count = editor.row_count()
  height = frame.rows - top
  if has_headings {
    place = if count > height { "row {editor.selected + 1} of {count}" } else { "" }
    paint.text(edit frame, 0, 0, heading, :text)
    paint.text(edit frame, 0, 2, line(place, "", "stops", "seconds", columns), :faint)
  }

  if has_gap {
    gap = " Gap {seconds.text(editor.plan.gap_ms)} s between dodges"
    paint.text(edit frame, 0, if has_headings { 1 } else { 0 }, gap, :text)
  }

  first = paint.first_visible(count, editor.selected, height)
  for position in first..min(first + height, count) {
    ink: Ink = if position == editor.selected { :marked } else { :text }
    step = step_line(editor.plan, editor.row(position), columns)
    paint.text(edit frame, 0, top + position - first, step, ink)
  }
}

fn step_line(plan: Plan, row: Row, columns: Size) -> Text {
  base = plan.base.ms()
  (kind, name, twelfths, ms) = match row {
    :base => {
      origin = if plan.base.twelfths == 0 {
        ""
      } else {
        "from {seconds.text(plan.base.start_ms)} s"
      }

      ("Base", origin, Int(plan.base.twelfths), Size(base))
    }
    :dodge(index) => {
      dodge = plan.dodges[index]
      ("Dodge", dodge.name, -dodge.twelfths, dodge_ms(base, dodge.twelfths))
    }
    :burn(index) => {
      burn = plan.burns[index]
      ("Burn", burn.name, Int(burn.twelfths), burn_ms(base, burn.twelfths))
    }
  }

  line(kind, name, stops.signed_text(twelfths), seconds.text(ms), columns)
}

// On a narrow screen it's the name that gives way, and then the stops.
fn line(kind: Str, name: Str, stops_text: Str, seconds_text: Str, columns: Size) -> Text {
  both = "{stops_text.pad_start(9)} {seconds_text.pad_start(10)} "
  numbers = if both.size <= columns { both } else { " {seconds_text} " }
  paint.fitted(" {kind.pad_end(6)} {name}", max(columns - numbers.size, 0)) + numbers
}

// Returns the warning for a plan whose dodges don't fit.
pub fn warning(plan: Plan) -> Text? {
  claim (result is none)
    == (plan.dodges.sum(dodge => dodge_ms(plan.base.ms(), dodge.twelfths)) + plan.gaps_ms()
      <= plan.base.ms())

  overrun = try plan.overrun_ms()

  // This rounds up, since "0.0 s too long" would make no sense.
  excess = seconds.text(overrun.round_up(100))
  they = if plan.gaps_ms() > 0 { "with their gaps, they" } else { "they" }
  "THE DODGES DON'T FIT: {they} take {excess} s longer than the base."
}
