// The state of the interface, and what each key does to it.
import unicode
import extra/tui { Event, Key }
import ./editor { Editor, Kind }
import ./plan { BaseMs, max_base_ms, min_base_ms }
import ./run { Run }
import ./seconds
import ./stops { max_stops }

const fog_reminder = "Test this screen for fogging before you trust it: leave a coin on a scrap of"
  + " paper beside it for five minutes, and develop the scrap."

const base_range = "A base is from {min_base_ms / 1000} to {max_base_ms / 1000} seconds"

// What a line that's being typed is for.
pub type Field = base_seconds | new_area(Kind) | area_name

pub data Entry { field: Field, text: Text = "" }

pub type Mode = planning | typing(Entry) | running(Run)

// Something that only happens if the next key is y.
pub type Question = quit | abandon_print

pub type App {
  pub readonly editor: Editor = Editor.new(),
  pub readonly mode: Mode = :planning,
  pub readonly question: Question? = none,
  pub readonly notice: Text = fog_reminder,  // This stays until the next key.
  pub readonly has_quit: Bool = false,
  clock_ms: Int = 0,
}

pub fn App.new() -> App { App {} }

pub fn App.is_counting(self) -> Bool { @mode is :running(run) and run.is_counting() }

// Brings a run up to the present. `elapsed` is from a clock that never goes back. A countdown
// follows that clock and not the number of calls, so a slow terminal can't stretch it.
pub fn App.tick(edit self, elapsed: Duration) {
  if edit @mode is :running(run) { run.advance(elapsed.ms() - @clock_ms) }
  @clock_ms = elapsed.ms()
}

pub fn App.handle(edit self, event: Event) {
  match event {
    :key(key, :plain | :shift) => @press(key)
    :key(:char('c'), :ctrl) => @ask_to_quit()

    // A paste is only ever text, so it can't press keys.
    :paste(text) => if edit @mode is :typing(entry) {
      entry.text.add(text.words().list().join(" "))
    }
    else => {}
  }
}

fn App.press(edit self, key: Key) {
  @notice.clear()
  if @question.take() is some(question) {
    if key is :char('y' | 'Y') { @confirm(question) }
    return
  }

  // Caps Lock is hard to notice in the dark.
  command: Key = if key is :char(char) { :char(char.lower_ascii()) } else { key }
  match @mode {
    :planning => @press_planning(command)
    :typing(_) => @press_typing(key)
    :running(_) => @press_running(command)
  }
}

// A stray key mustn't spoil a countdown.
fn App.ask_to_quit(edit self) {
  if @is_counting() { @notice = "Pause before you quit." } else { @question = :quit }
}

fn App.confirm(edit self, question: Question) {
  match question {
    :quit => @has_quit = true
    :abandon_print => @mode = :planning
  }
}

fn App.press_planning(edit self, key: Key) {
  match key {
    :up => @editor.select_previous()
    :down => @editor.select_next()
    :left | :char('-') => @adjust(is_longer: false)
    :right | :char('+' | '=') => @adjust(is_longer: true)
    :char('f') => @editor.next_increment()
    :char('t') => @mode = :typing(Entry { field: :base_seconds })
    :char('d') => @mode = :typing(Entry { field: :new_area(:dodge) })
    :char('b') => @mode = :typing(Entry { field: :new_area(:burn) })
    :char('n') => if @editor.selected_area() is some(area) {
      @mode = :typing(Entry { field: :area_name, text: area.name })
    }
    :char('x') | :delete => @editor.remove()
    :char(' ') => @begin_run()
    :char('q') => @ask_to_quit()
    else => {}
  }
}

fn App.adjust(edit self, is_longer: Bool) {
  @editor.adjust(is_longer) catch _ {
    @notice = if @editor.selected_area() is none {
      "{base_range}, and within {max_stops} stops of the time that was typed."
    } else {
      "A dodge or a burn is from 1/12 to {max_stops} stops."
    }
  }
}

fn App.begin_run(edit self) {
  run = Run(@editor.plan) catch _ {
    return @notice.add("Not started. Weaken or remove a dodge: a longer base won't help.")
  }

  @mode = :running(run)
}

fn App.press_running(edit self, key: Key) {
  :running(run) = edit @mode else return
  match key {
    :char(' ') if run.is_finished() => if not run.is_settling() { @mode = :planning }
    :char(' ') => run.start()
    :char('p') | :escape if run.is_counting() => run.pause()
    :escape if run.is_under_way() => @question = :abandon_print
    :escape => @mode = :planning
    :left => run.go_back()
    :right => run.skip()
    :char('q') => @ask_to_quit()
    else => {}
  }
}

fn App.press_typing(edit self, key: Key) {
  :typing(entry) = edit @mode else return
  match key {
    :char(char) => entry.text.push_char(char)
    :backspace => _ = entry.text.pop()
    :escape => @mode = :planning
    :enter => @submit(copy entry)
    else => {}
  }
}

// An entry that's refused stays open, to be corrected.
fn App.submit(edit self, entry: Entry) {
  text = unicode.trim(entry.text)
  match entry.field {
    :base_seconds => {
      ms = seconds.parse(text).map(typed => BaseMs.of(typed)) else none
      @editor.set_base(ms else return @notice.add("{base_range}, such as 12.5."))
    }
    :new_area(kind) => @editor.add(kind, if text.is_empty() { @spare_name() } else { text })
    :area_name => if not text.is_empty() { @editor.rename(text) }
  }

  @mode = :planning
}

// Typing is hard in the dark, so an area doesn't have to be given a name.
fn App.spare_name(self) -> Text {
  areas = @editor.plan.dodges + @editor.plan.burns
  var number = 1
  while areas.any(area => area.name == "area {number}") { number += 1 }
  "area {number}"
}
