// A test strip's patches, as it's set up and as it's read, with the stops and the seconds of each.
import extra/tui { Frame }
import ./paint
import ./plan { max_base_ms, min_base_ms }
import ./safelight { Ink }
import ./seconds
import ./stops { max_stops }
import ./strip { Layout, Method, Problem, Strip, min_exposure_ms }

const heading_rows = 3

table explanation(method: Method) -> Str {
  :covering => "Expose the whole strip, and cover one more patch before each later exposure."
  :separate => "Expose each patch alone, for its whole time."
}

// The rows that keep the strip from being made are marked.
pub fn draw_setup(edit frame: Frame, layout: Layout) {
  step = stops.fraction_text(layout.increment.twelfths)
  heading = "Test strip: {layout.count} patches, {layout.method.name}, steps of {step} stop"

  // On a short screen, the patches come before all but the heading.
  top = if frame.rows >= heading_rows + layout.count {
    heading_rows
  } else {
    min(frame.rows - 1, 1)
  }

  if top > 0 { paint.text(edit frame, 1, 0, heading, :text) }
  if top == heading_rows {
    paint.text(edit frame, 1, 1, explanation(layout.method), :faint)
    paint.text(edit frame, 0, 2, line("", "stops", ["seconds", "exposure"], frame.columns), :faint)
  }

  for index in 0..min(layout.count, frame.rows - top) {
    times = [time_text(layout.patch_ms(index)), time_text(layout.exposure_ms(index))]
    row = patch_line(layout, index, times, frame.columns)
    ink: Ink = if layout.problem_at(index) is none { :text } else { :marked }
    paint.text(edit frame, 0, top + index, row, ink)
  }
}

pub fn draw_reading(edit frame: Frame, strip: Strip, selected: Size) {
  top = if frame.rows >= 6 { heading_rows } else { 0 }
  if top > 0 {
    paint.text(edit frame, 1, 0, "The last strip: which patch looks best?", :text)
    paint.text(edit frame, 0, 2, line("", "stops", ["seconds"], frame.columns), :faint)
  }

  height = frame.rows - top
  first = paint.first_visible(strip.patches.size, selected, height)
  for index in first..min(first + height, strip.patches.size) {
    times = [seconds.text(strip.patches[index].ms())]
    row = patch_line(strip.layout, index, times, frame.columns)
    paint.text(
      edit frame,
      0,
      top + index - first,
      row,
      if index == selected { :marked } else { :text },
    )
  }
}

fn patch_line(layout: Layout, index: Size, times: [Text], columns: Size) -> Text {
  line("Patch {index + 1}", stops.signed_text(layout.twelfths(index)), times, columns)
}

fn time_text(ms: Size?) -> Text {
  if ms is some(known) { seconds.text(known) } else { "?" }
}

// On a narrow screen it's the stops that give way, and then the alignment.
fn line(patch: Str, stops_text: Str, times: [Text], columns: Size) -> Text {
  aligned = times.map(time => time.pad_start(10)).join("")
  for numbers in [stops_text.pad_start(9) + aligned, aligned] {
    row = " {patch.pad_end(7)}{numbers} "
    if row.size <= columns { return row }
  }

  " {patch.trim_prefix("Patch ")}  {times.join(" ")} "
}

// Returns the warning for a strip that can't be made.
pub fn warning(layout: Layout) -> Text? {
  claim (result is none) == layout.can_be_made()

  _ = Strip(layout) catch problem { return "THIS STRIP CAN'T RUN: {problem_text(problem)}." }
  none
}

fn problem_text(problem: Problem) -> Text {
  match problem {
    :not_a_base(index, none) =>
      "patch {index + 1} would be over {max_stops} stops from the time that was typed"
    :not_a_base(index, some(ms)) =>
      "patch {index + 1} would be {refused_text(ms)}, and a base is from"
        + " {min_base_ms / 1000} to {max_base_ms / 1000} s"
    :short_exposure(index, ms) =>
      "exposure {index + 1} would be {refused_text(ms)}, too short to switch by hand"
  }
}

// A time that's refused mustn't be rounded to one that's allowed.
fn refused_text(ms: Size) -> Text {
  shown = seconds.text(ms)
  if shown == seconds.text(min_exposure_ms) { return "just under {shown} s" }
  if shown == seconds.text(max_base_ms) { return "just over {shown} s" }
  "{shown} s"
}
