// A run: what to do with the lamp, the countdown, and the dodge or the gap that's due or the
// patches to cover.
import extra/tui { Frame }
import ./digits
import ./paint
import ./plan { Area }
import ./room { Room }
import ./run { Run }
import ./safelight { Ink }
import ./seconds
import ./strip { Strip }

// The task is what the printer's hands have to do: a dodge, moving to the next, or covering a
// strip's patches.
const task_rows = 6

// With fewer rows than this, the task gets one line and no digits of its own.
const min_rows_for_task_digits = 16

// The task only shares the order's row if it gets this many columns, as in "EXPOSE ONLY 4".
const min_task_columns = 13

// A burn's name isn't cut shorter than this to make room for its time.
const min_burn_columns = 40

// How many rows each thing gets, from the top down. With none, the countdown and the task share the
// lamp's row.
data Rows { heading: Size, lamp: Size, blank: Size, countdown: Size, task: Size }

// Returns the rows that the lamp's order has to have. Only a question comes before those.
pub fn order_rows(run: Run) -> Size {
  if run.order() is none { 0 } else { 1 }
}

fn share_rows(run: Run, rows: Size) -> Rows {
  // Every row is used, and an order always gets one.
  claim result.heading + result.lamp + result.blank + result.countdown + result.task == rows
  claim if rows > 0 and run.order() is not none { result.lamp == 1 }

  wanted_for_task = if rows >= min_rows_for_task_digits { task_rows } else { 1 }
  var room = Room(rows)
  order = room.give(order_rows(run))
  task = room.give(if has_task(run) { wanted_for_task } else { 0 })
  least_countdown = room.give(1)
  lamp = order + room.give(1 - order)  // Words that aren't an order wait until now.
  heading = room.give(1)
  blank = room.give(1)
  Rows { heading, lamp, blank, countdown: least_countdown + room.rows, task }
}

pub fn draw(edit frame: Frame, run: Run) {
  rows = share_rows(run, frame.rows)
  if rows.heading > 0 {
    paint.centered(edit frame, 0, exposure_line(run, frame.columns), :text)
  }

  if rows.lamp > 0 { draw_lamp_row(edit frame, run, rows) }
  draw_countdown(edit frame, rows.heading + rows.lamp + rows.blank, rows.countdown, run)
  if rows.task > 0 {
    draw_task(edit frame, frame.rows - rows.task, run, is_roomy: rows.task > 1)
  }
}

// A task that has no row of its own gets what the lamp's line leaves of this one, if that's enough.
fn draw_lamp_row(edit frame: Frame, run: Run, rows: Rows) {
  row = rows.heading
  line = lamp_line(run, frame.columns, has_digits: rows.countdown > 0)
  spare = frame.columns - line.size
  if rows.task > 0 or not has_task(run) or spare < min_task_columns {
    return paint.centered(edit frame, row, line, lit_ink(run))
  }

  var rest = Frame.new((spare, 1))
  paint.black(edit rest)
  draw_task(edit rest, 0, run, is_roomy: false)
  paint.text(edit frame, 0, row, line, lit_ink(run))
  frame.put_frame(line.size, row, rest)
}

// Returns the ink for a line that's marked while the lamp is on.
fn lit_ink(run: Run) -> Ink {
  if run.phase is :exposing(_) { :marked } else { :text }
}

fn has_task(run: Run) -> Bool {
  match run.job {
    :print(plan) => run.exposure == 0 and not plan.dodges.is_empty()
    :strip(_) => not run.is_finished()
  }
}

fn draw_task(edit frame: Frame, top: Int, run: Run, is_roomy: Bool) {
  match run.job {
    :print(plan) => draw_dodge(edit frame, top, run, plan.dodges, is_roomy)
    :strip(strip) => draw_cover(edit frame, top, strip, run.exposure, is_roomy)
  }
}

// Returns the first wording that fits, or else the last.
fn fitting(wordings: [Text], columns: Int) -> Text {
  require not wordings.is_empty()
  claim wordings.has(result)

  wordings.first_where(line => paint.width(line) <= columns) else wordings[wordings.size - 1]
}

fn exposure_line(run: Run, columns: Size) -> Text {
  if run.is_finished() {
    return if run.job is :strip(_) { "The strip is finished" } else { "The print is finished" }
  }

  planned = seconds.text(run.job.exposure_ms(run.exposure))
  is_next = run.phase is :stopped(_) and run.given_ms == 0
  (prefix, next) = if is_next { ("Next is exposure", "Next: ") } else { ("Exposure", "") }
  number = "{prefix} {run.exposure + 1} of {run.job.exposure_count()}, {planned} s"
  :print(plan) = run.job else return "{number}: test strip"
  if run.exposure == 0 { return "{number}: base" }

  // A burn's name gets its room before its number.
  time = ", {planned} s"
  room = max(columns - next.size - time.size, min_burn_columns)
  burn = paint.clipped("burn {plan.burns[run.exposure - 1].name}", room)
  fitting(["{number}: {burn}", "{next}{burn}{time}", "{next}{burn}", burn], columns)
}

// Returns the line that gives the lamp's order, or says that the run is ready if there's none. A
// countdown that has no digits of its own goes at the end of it.
fn lamp_line(run: Run, columns: Size, has_digits: Bool) -> Text {
  count = if run.is_counting() and not has_digits { " {countdown(run)}" } else { "" }
  line = lamp_words(run, columns - count.size) + count
  if line.size + 2 <= columns { " {line} " } else { line }
}

// Puts `Run.order` into words. A lead-in's change to fit, since "Switch the lamp on…" would be
// obeyed.
fn lamp_words(run: Run, columns: Int) -> Text {
  claim (result == "LAMP ON") == (run.phase is :exposing(_))
  claim if run.phase is :stopped(_) { result.starts_with("LAMP OFF") or result.starts_with("OFF") }

  match run.order() {
    none => "Press Space when you're ready"
    some(:lead_in) => fitting(["Switch the lamp on in", "Wait: lamp on in", "Wait"], columns)
    some(:on) => "LAMP ON"
    some(:off) => off_words(run, columns)
  }
}

// How late OFF was gets its room before the rest.
fn off_words(run: Run, columns: Int) -> Text {
  rest = off_detail(run)
  late_ms = run.late_ms() else return "LAMP OFF{rest}"
  late = "{seconds.text(late_ms)} s late"
  fitting(
    ["LAMP OFF was {late}{rest}", "LAMP OFF was {late}", "LAMP OFF {late}", "OFF {late}"],
    columns,
  )
}

// Returns what follows OFF, to say where the run has got to.
fn off_detail(run: Run) -> Text {
  if run.phase is :stopped(off) and off.cause is :interrupted {
    return ": the lead-in was interrupted, with {seconds.text(run.left_ms())} s to go"
  }

  if run.is_finished() { return "" }
  if run.given_ms > 0 { return ": paused with {seconds.text(run.left_ms())} s to go" }
  ": press Space when you're ready"
}

fn countdown(run: Run) -> Text {
  if run.phase is :lead_in(left) { "{left.ceil_div(1000)}" } else { seconds.text(run.left_ms()) }
}

// After an exposure the digits say OFF, since the next one's time could pass for a countdown.
fn draw_countdown(edit frame: Frame, top: Int, rows: Int, run: Run) {
  claim digits.draw.calls.size == 1
  claim before digits.draw(text: drawn) {
    match run.phase {
      :stopped(_) => drawn == "OFF"
      :exposing(_) => drawn == seconds.text(run.left_ms())
      :ready | :lead_in(_) => true
    }
  }

  if run.is_finished() or run.phase is :stopped(_) {
    return digits.draw(edit frame, top, rows, "OFF", "OFF", :faint)
  }

  widest = seconds.text(run.job.exposure_ms(run.exposure))
  digits.draw(
    edit frame,
    top,
    rows,
    countdown(run),
    widest,
    if run.phase is :exposing(_) { :text } else { :faint },
  )
}

fn draw_dodge(edit frame: Frame, top: Int, run: Run, dodges: [Area], is_roomy: Bool) {
  row = if is_roomy { top + 1 } else { top }
  due = run.shading() else return paint.centered(edit frame, row, "No more dodging", :text)

  left = seconds.text(due.left_ms)
  if due.is_gap {
    return draw_gap(edit frame, row, dodges[due.index].name, left, is_roomy)
  }

  next = if dodges.get(due.index + 1) is some(dodge) { ", then {dodge.name}" } else { "" }
  paint.centered(edit frame, row, " DODGE {left} s: {dodges[due.index].name}{next} ", lit_ink(run))
  if is_roomy {
    digits.draw(edit frame, row + 1, task_rows - 2, left, left, :text)
  }
}

// So that a gap can't pass for a dodge, its line is never marked, and its digits are faint and
// between arrows. A long name gives way to the seconds.
fn draw_gap(edit frame: Frame, row: Int, name: Str, left: Str, is_roomy: Bool) {
  (verb, time) = ("MOVE TO ", ": {left} s")
  room = max(frame.columns - verb.size - time.size, 0)
  shown = paint.clipped(name, room)
  paint.centered(edit frame, row, "{verb}{shown}{time}", :text)
  if not is_roomy { return }

  picture = "> {left} >"
  digits.draw(edit frame, row + 1, task_rows - 2, picture, picture, :faint)
}

// Says what to cover, above a picture of the strip in which a card hides those patches' numbers.
fn draw_cover(edit frame: Frame, top: Int, strip: Strip, exposure: Size, is_roomy: Bool) {
  (verb, noun, numbers) = match (strip.layout.method, exposure) {
    (:separate, _) => ("EXPOSE ONLY", "PATCH ", "{exposure + 1}")
    (:covering, 0) => ("COVER", "", "NOTHING")
    (:covering, 1) => ("COVER", "PATCH ", "1")
    (:covering, 2) => ("COVER", "PATCHES ", "1 AND 2")
    (:covering, _) => ("COVER", "PATCHES ", "1 TO {exposure}")
  }

  // On a narrow screen, the noun gives way to the numbers.
  whole = " {verb} {noun}{numbers} "
  line = if whole.size <= frame.columns { whole } else { "{verb} {numbers}" }
  paint.centered(edit frame, if is_roomy { top + 1 } else { top }, line, :marked)
  if not is_roomy { return }

  picture = List
    .filled_by(strip.patches.size, patch => {
      if strip.exposes(exposure, patch) { "{patch + 1}" } else { "█" }
    })
    .join(" ")
  digits.draw(edit frame, top + 2, task_rows - 2, picture, picture, :text)
}
