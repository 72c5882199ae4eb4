// The bench runs the view with no terminal and no event loop. A test types keys or lets time pass,
// and gets the screen back.
//
// Use the bench for what a key does or a screen shows, since it's quick and exact to the
// millisecond. But it only pretends to write each frame, and one thing happens at a time. So use
// src/rig.tests for when the terminal really takes an order, and for stalls and keys that overlap.
//
// Time passes in three ways. In a `wait`, all is well. In a `stop`, the program doesn't get to run.
// In a `freeze`, the terminal takes no output. The rig uses the same words, and a stall is either.
import tasks
import extra/term_ui as ui
import extra/tui { Frame }
import ./app { App }
import ./emulator
import ./lamp { max_step_ms, tail_ms }
import ./order_record { OrderRecord }
import ./safelight { Ink }
import ./turn_clock { TurnClock, clock_ms }
import ./view

pub data Bench { app: App = App.new(), session: ui.Session = ui.Session.new((80, 24)) }

pub fn Bench.render(edit self) -> Frame {
  @session.render((edit provider) => with ui.View = edit provider { view.show(edit @app, "plans") })
}

// Types the keys, and returns the screen with single spaces between its words.
pub fn Bench.press(edit self, keys: Str) -> Text {
  @session.send_keys(keys, uses_alt: false)
  @render().text().lines().map(line => line.words().list().join(" ")).join("\n")
}

pub fn screen_after(keys: Str) -> Text {
  var bench = Bench {}
  bench.press(keys)
}

pub fn Bench.is_dim(edit self) -> Bool {
  @render().runs().all(row => row.all(run => emulator.is_dim(run.style)))
}

// Returns what's in black on red, with a line for each piece.
pub fn Bench.marked_text(edit self) -> Text {
  marked = @render().runs().flat_map(row => row.filter(run => run.style == Ink.marked.style()))
  marked.map(run => run.text.trim()).join("\n")
}

// Lets time pass, and returns the screen. The program runs just as a lead-in ends, and as often as
// OFF's hold needs.
pub fn Bench.wait(edit self, time: Duration) -> Text {
  if @app.mode is :running(run) and run.phase is :lead_in(left_ms) and left_ms < time.ms() {
    lead_in = Duration.from_ms(left_ms)
    _ = @stop(lead_in)
    return @stop(time - lead_in)
  }

  if @app.mode is :running(run) and run.phase is :stopped(off) and off.hold_left_ms > 0 {
    step = Duration.from_ms(max(off.hold_left_ms - tail_ms, max_step_ms))
    if step < time {
      _ = @stop(step)
      return @wait(time - step)
    }
  }

  @stop(time)
}

// Lets time pass while the program can't run, and returns the screen that it then draws. It reads
// any keys first, and they bring it up to date even if its timer isn't due.
pub fn Bench.stop(edit self, time: Duration, keys: Str = "") -> Text {
  OrderRecord.begin_write()
  OrderRecord.end_write(clock_ms())
  TurnClock.end_turn()
  @move_clocks(time)
  @press(keys)
}

// Lets time pass while the terminal won't take the last frame, and returns the next one.
pub fn Bench.freeze(edit self, time: Duration) -> Text {
  OrderRecord.begin_write()
  @move_clocks(time)
  @press("")
}

fn Bench.move_clocks(edit self, time: Duration) {
  @session.advance(time)
  _ = tasks.sleep(time)
}

// Gives the waiting exposure, which has to take just this time, and waits until keys work again.
pub fn Bench.expose(edit self, time: Duration) -> Text {
  expect @press(" ").contains("Switch the lamp on in")
  expect @wait(3s + time - 1ms).contains("LAMP ON")
  expect @wait(20ms).contains("LAMP OFF")
  @wait(500ms)
}
