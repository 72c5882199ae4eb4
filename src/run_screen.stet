// A run: what to do with the lamp, the countdown, and the dodge or the gap that's due or the
// patches to cover.
import extra/tui { Frame }
import ./digits
import ./paint
import ./plan { Area }
import ./run { Phase, Run }
import ./safelight { Ink }
import ./seconds
import ./strip { Strip }

const heading_rows = 3

// The task is what the printer's hands have to do: a dodge, moving to the next, or covering a
// strip's patches.
const task_rows = 6

// With fewer rows than this, the task gets one line and no digits of its own.
const min_rows_for_task_digits = 16

// Saying what to cover never takes the room for LAMP ON and its countdown, or for OFF.
table min_rows_for_cover(phase: Phase) -> Int {
  :exposing(_)          => 3
  :stopped(_, _)        => 2
  :ready or :lead_in(_) => 1
}

pub fn draw(edit frame: Frame, run: Run) {
  has_task = match run.job {
    :print(plan) => run.exposure == 0 and not plan.dodges.is_empty()
    :strip(_) => not run.is_finished() and frame.rows >= min_rows_for_cover(run.phase)
  }

  is_roomy = frame.rows >= min_rows_for_task_digits
  below = if not has_task { 0 } else if is_roomy { task_rows } else { 1 }
  top = min(heading_rows, frame.rows - below - 1)

  // On a short screen the exposure's line gives way to the countdown, and then the lamp's order.
  ink: Ink = if run.phase is :exposing(_) { :marked } else { :text }
  if top >= 2 { paint.centered(edit frame, 0, exposure_line(run), :text) }
  if top >= 1 {
    paint.centered(edit frame, min(top - 1, 1), " {order(run)} ", ink)
  }

  draw_countdown(edit frame, top, frame.rows - top - below, run)
  if not has_task { return }
  match run.job {
    :print(plan) => draw_dodge(edit frame, frame.rows - below, run, plan.dodges, is_roomy)
    :strip(strip) => draw_cover(edit frame, frame.rows - below, strip, run.exposure, is_roomy)
  }
}

fn exposure_line(run: Run) -> Text {
  if run.is_finished() {
    return if run.job is :strip(_) { "The strip is finished" } else { "The print is finished" }
  }

  name = match run.job {
    :print(_) if run.exposure == 0 => "base"
    :print(plan) => "burn {plan.burns[run.exposure - 1].name}"
    :strip(_) => "test strip"
  }

  planned = seconds.text(run.job.exposure_ms(run.exposure))
  prefix = if run.phase is :stopped(_, _) and run.given_ms == 0 {
    "Next is exposure"
  } else {
    "Exposure"
  }

  "{prefix} {run.exposure + 1} of {run.job.exposure_count()}, {planned} s: {name}"
}

fn order(run: Run) -> Text {
  claim (result == "LAMP ON") == (run.phase is :exposing(_))
  claim if run.phase is :stopped(_, _) { result.starts_with("LAMP OFF") }

  late = if run.late_ms() is some(ms) { " was {seconds.text(ms)} s late" } else { "" }
  match run.phase {
    :lead_in(_) => "Switch the lamp on in"
    :exposing(_) => "LAMP ON"
    :stopped(_, off) if off.cause is :interrupted =>
      "LAMP OFF: the lead-in was interrupted, with {seconds.text(run.left_ms())} s to go"
    _ if run.is_finished() => "LAMP OFF{late}"
    _ if run.given_ms > 0 => "LAMP OFF{late}: paused with {seconds.text(run.left_ms())} s to go"
    :stopped(_, _) => "LAMP OFF{late}: press Space when you're ready"
    :ready => "Press Space when you're ready"
  }
}

// After an exposure the digits say OFF, since the next one's time could pass for a countdown.
fn draw_countdown(edit frame: Frame, top: Int, rows: Int, run: Run) {
  claim digits.draw.calls.size == 1
  claim before digits.draw(text: drawn) {
    match run.phase {
      :stopped(_, _) => drawn == "OFF"
      :exposing(_) => drawn == seconds.text(run.left_ms())
      :ready | :lead_in(_) => true
    }
  }

  if run.is_finished() or run.phase is :stopped(_, _) {
    return digits.draw(edit frame, top, rows, "OFF", "OFF", :faint)
  }

  shown = if run.phase is :lead_in(left) {
    "{left.ceil_div(1000)}"
  } else {
    seconds.text(run.left_ms())
  }

  widest = seconds.text(run.job.exposure_ms(run.exposure))
  digits.draw(
    edit frame,
    top,
    rows,
    shown,
    widest,
    if run.phase is :exposing(_) { :text } else { :faint },
  )
}

fn draw_dodge(edit frame: Frame, top: Int, run: Run, dodges: [Area], is_roomy: Bool) {
  row = if is_roomy { top + 1 } else { top }
  due = run.shading() else return paint.centered(edit frame, row, "No more dodging", :text)

  left = seconds.text(due.left_ms)
  if due.is_gap {
    return draw_gap(edit frame, row, dodges[due.index].name, left, is_roomy)
  }

  ink: Ink = if run.phase is :exposing(_) { :marked } else { :text }
  next = if dodges.get(due.index + 1) is some(dodge) { ", then {dodge.name}" } else { "" }
  paint.centered(edit frame, row, " DODGE {left} s: {dodges[due.index].name}{next} ", ink)
  if is_roomy {
    digits.draw(edit frame, row + 1, task_rows - 2, left, left, :text)
  }
}

// So that a gap can't pass for a dodge, its line is never marked, and its digits are faint and
// between arrows. A long name gives way to the seconds.
fn draw_gap(edit frame: Frame, row: Int, name: Str, left: Str, is_roomy: Bool) {
  (verb, time) = ("MOVE TO ", ": {left} s")
  room = max(frame.columns - verb.size - time.size, 0)
  shown = paint.fitted(name, min(paint.width(name), room))
  paint.centered(edit frame, row, "{verb}{shown}{time}", :text)
  if not is_roomy { return }

  picture = "> {left} >"
  digits.draw(edit frame, row + 1, task_rows - 2, picture, picture, :faint)
}

// Says what to cover, above a picture of the strip in which a card hides those patches' numbers.
fn draw_cover(edit frame: Frame, top: Int, strip: Strip, exposure: Size, is_roomy: Bool) {
  (verb, noun, numbers) = match (strip.layout.method, exposure) {
    (:separate, _) => ("EXPOSE ONLY", "PATCH ", "{exposure + 1}")
    (:covering, 0) => ("COVER", "", "NOTHING")
    (:covering, 1) => ("COVER", "PATCH ", "1")
    (:covering, 2) => ("COVER", "PATCHES ", "1 AND 2")
    (:covering, _) => ("COVER", "PATCHES ", "1 TO {exposure}")
  }

  // On a narrow screen, the noun gives way to the numbers.
  whole = " {verb} {noun}{numbers} "
  line = if whole.size <= frame.columns { whole } else { "{verb} {numbers}" }
  paint.centered(edit frame, if is_roomy { top + 1 } else { top }, line, :marked)
  if not is_roomy { return }

  picture = List
    .filled_by(strip.patches.size, patch => {
      if strip.exposes(exposure, patch) { "{patch + 1}" } else { "█" }
    })
    .join(" ")
  digits.draw(edit frame, top + 2, task_rows - 2, picture, picture, :text)
}
