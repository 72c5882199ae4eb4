// The whole screen: the plan, the saved plans, a test strip or the run above, and any messages and
// the keys below.
import extra/term_ui as ui
import extra/tui { Frame }
import ./app { App, Entry, Question }
import ./order_record { OrderRecord }
import ./paint
import ./plan_screen
import ./room { Room }
import ./run { Run }
import ./run_screen
import ./safelight { Ink }
import ./seconds
import ./shelf_screen
import ./strip_screen
import ./turn_clock { TurnClock, clock_ms }

// How late a countdown's digits can be.
const tick = 20ms

// The keys are left out if they'd leave fewer rows than this for the rest.
const min_body_rows = 4

const planning_keys = [
  "space run",
  "up/down select",
  "left/right less/more",
  "f step size",
  "t type base",
  "d add dodge",
  "b add burn",
  "n rename",
  "x remove",
  "g gap",
  "e test strip",
  "r read strip",
  "s save",
  "o open",
  "c clear",
  "q quit",
]

const setup_keys = [
  "space run",
  "left/right fewer/more patches",
  "f step size",
  "m method",
  "esc back to the plan",
  "q quit",
]

const reading_keys = [
  "up/down select",
  "enter make it the base",
  "a dodge or burn an area to match",
  "esc back to the plan",
  "q quit",
]

data Line { text: Text, ink: Ink }

pub fn show(edit app: App, folder: Path) {
  // The app is told the clock's time, and is brought up to it before it gets a key.
  claim before App.tick(_, now_ms, _) { last TurnClock.time_of returned time and time == now_ms }
  claim before TurnClock.time_of(_, now_ms) { last clock_ms returned time and time == now_ms }
  claim before App.handle(_, _, _) { App.tick.calls.size > App.handle.calls.size }

  // It's also told what the terminal had taken by then.
  claim before App.tick(_, now_ms, taken) {
    last OrderRecord.taken(now_ms) returned answer and answer == taken
  }

  // Quitting uncovers the shell, so only the printer's answer may do it.
  claim if not app.has_quit { ui.quit never called }

  // Every key but Ctrl-L is taken, since the library would show the shell at Ctrl-C or Ctrl-Z.
  ui.intercept_keys(event => {
    if event is :key(:char('l'), :ctrl) { return false }
    catch_up(edit app)
    app.handle(event, folder)
    if app.has_quit { ui.quit() }
    true
  })

  if app.mode is :running(run) and not run.is_waiting() and ui.every("countdown", tick) {
    catch_up(edit app)
  }

  OrderRecord.note_drawn(app.order())
  ui.canvas((edit frame) => draw(edit frame, app))
}

fn catch_up(edit app: App) {
  now_ms = TurnClock.time_of(ui.elapsed(), clock_ms())
  app.tick(now_ms, OrderRecord.taken(now_ms))
}

fn draw(edit frame: Frame, app: App) {
  paint.black(edit frame)
  footer = footer_lines(app, max(frame.columns - 2, 1), frame.rows)
  var body = Frame.new((frame.columns, frame.rows - footer.size))
  paint.black(edit body)
  match app.mode {
    :planning | :typing(_) => plan_screen.draw(edit body, app.editor, title(app))
    :opening(listing) => shelf_screen.draw(edit body, listing.names, listing.selected)
    :setting_up => strip_screen.draw_setup(edit body, app.layout())
    :running(run) => run_screen.draw(edit body, run)
    :reading(reading) => strip_screen.draw_reading(edit body, reading.strip, reading.selected)
  }

  frame.put_frame(0, 0, body)
  for index, line in footer {
    paint.text(edit frame, 1, body.rows + index, line.text, line.ink)
  }
}

fn title(app: App) -> Text {
  name = if app.original.name.is_empty() { "New plan" } else { app.original.name }
  if app.has_changes() { "{name} (not saved)" } else { name }
}

// Returns the messages, the prompt and the keys, as far as there's room. They get it in this order:
// the prompt, the lamp's order, the messages, the least that the body needs, and the keys.
fn footer_lines(app: App, columns: Size, rows: Size) -> List<Line> {
  // Nothing falls off the bottom of the screen.
  claim result.size <= rows

  var room = Room(rows)
  prompt = prompt_lines(app, columns)
  var lines = copy prompt.last_items(room.give(prompt.size))
  if room.rows == 0 { return lines }

  order_rows = room.give(if app.mode is :running(run) { run_screen.order_rows(run) } else { 0 })
  messages = message_lines(app, columns)
  lines = messages.first_items(room.give(messages.size)) + lines
  if app.question is not none { return lines }  // It names its own keys.

  _ = room.give(least_body_rows(app) - order_rows)
  help = help_lines(app, columns)
  if help.size <= room.rows { lines + help } else { lines }
}

// A strip's setup doesn't scroll, so its heading and all of its patches come before the keys.
fn least_body_rows(app: App) -> Size {
  if app.mode is :setting_up { 1 + app.layout().count } else { min_body_rows }
}

// Returns the warning and then the notice. In a countdown, `help_lines` has the notice instead.
fn message_lines(app: App, columns: Size) -> List<Line> {
  lines = paragraph(warning(app) else "", columns, :marked)
  if app.is_counting() { lines } else { lines + paragraph(app.notice, columns, :text) }
}

// Returns the keys, below a blank row. In a countdown the notice goes on that row, so that it takes
// no room from the digits.
fn help_lines(app: App, columns: Size) -> List<Line> {
  above = Line { text: if app.is_counting() { app.notice } else { "" }, ink: :text }
  [above] + key_lines(key_help(app), columns)
}

// Dodges play no part in a test strip, and nothing runs that has a warning.
fn warning(app: App) -> Text? {
  match app.mode {
    :planning | :typing(_) | :opening(_) => plan_screen.warning(app.editor.plan)
    :setting_up => strip_screen.warning(app.layout())
    :running(_) | :reading(_) => none
  }
}

// Returns the question, or else the line that's being typed.
fn prompt_lines(app: App, columns: Size) -> List<Line> {
  if app.question is some(question) {
    return paragraph("{question_text(question, app)} y yes, any other key no", columns, :marked)
  }

  :typing(entry) = app.mode else return []
  [Line { text: entry_line(entry, columns), ink: :text }]
}

fn paragraph(text: Str, columns: Size, ink: Ink) -> List<Line> {
  paint.wrapped(text, columns).map(row => Line { text: row, ink })
}

fn question_text(question: Question, app: App) -> Text {
  match question {
    :quit if app.has_changes() =>
      "Put your paper away: the terminal will be bright again. Quit without saving this plan?"
    :quit => "Put your paper away: the terminal will be bright again. Quit?"
    :abandon_run if app.mode is :running(Run { job: :strip(_), .. }) =>
      "This strip isn't finished. Abandon it?"
    :abandon_run => "This print isn't finished. Abandon it?"
    :begin_again(left_ms) => "This exposure has {seconds.text(left_ms)} s to go. Begin it again?"
    :skip_rest(left_ms) => "This exposure has {seconds.text(left_ms)} s to go. Skip the rest of it?"
    :replace_saved(name) => "There's already a plan called {name}. Replace it?"
    :drop_changes(_) => "This plan isn't saved. Drop the changes?"
  }
}

// A block stands in for the terminal's cursor, which is bright. A long line loses its beginning.
fn entry_line(entry: Entry, columns: Size) -> Text {
  label = match entry.field {
    :base_seconds => "Base time in seconds"
    :gap_seconds => "Gap between dodges in seconds"
    :new_area(area) => "Area to {area.kind.name}"
    :area_name => "New name"
    :plan_name => "Save as"
  }

  paint.end_of("{label}: {entry.text}█", columns)
}

fn key_help(app: App) -> List<Str> {
  match app.mode {
    :planning => copy planning_keys[..]
    :typing(_) => ["enter accept", "esc cancel"]
    :opening(_) => ["up/down select", "enter open", "esc cancel"]
    :setting_up => copy setup_keys[..]
    :running(run) if run.is_counting() => ["p or esc pause"]
    :running(run) if run.job is :strip(_) and run.is_finished() => [
      "space read the strip",
      "esc back to the plan",
      "q quit",
    ]
    :running(run) if run.job is :strip(_) => ["space start", "esc back to the setup", "q quit"]
    :running(run) if run.is_finished() => ["space back to the plan", "left go back", "q quit"]
    :running(_) => ["space start", "left go back", "right skip", "esc back to the plan", "q quit"]
    :reading(_) => copy reading_keys[..]
  }
}

// Fills lines with the keys' descriptions, without splitting one.
fn key_lines(keys: [Str], columns: Size) -> List<Line> {
  var lines = List<Text>(), line = ""
  for key in keys {
    if not line.is_empty() and line.size + key.size > columns { lines.push(replace(edit line, "")) }
    line.add("{key}   ")
  }

  (lines + [line]).map(text => Line { text: text.trim_end(), ink: :faint })
}
