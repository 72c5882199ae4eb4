// The rig runs the real event loop, in simulated time, while the terminal freezes and the program
// is stopped. Times are in milliseconds from when the setup is typed.
//
// Use the rig for when the terminal takes an order, and for stalls and keys that overlap. For what
// a key does or a screen shows, src/bench.tests is quicker and more exact.
import colors
import screen_io { ScreenIo }
import sim
import tasks
import extra/term_ui as ui
import extra/tui { Dimension, Pane }
import ./app { App }
import ./order_record { LastOrder, OrderRecord, Watched }
import ./turn_clock { Turn, TurnClock }
import ./view

pub data Span { from: Int, to: Int }
pub data Press { at: Int, keys: Text }

pub data Script {
  setup: Text,
  end: Int,
  presses: List<Press> = [],
  freezes: List<Span> = [],   // The terminal takes no output.
  stops: List<Span> = [],     // The program doesn't get to run.
  is_signaled: Bool = false,  // Each stop ends in SIGCONT, which opens the screen again.
  reads_late: Bool = false,   // After a stop, the timer is noticed a turn before the keys are.
  size: (Dimension, Dimension) = (70, 5),
}

// Returns the presses of a key that's held down.
pub fn held(keys: Str, span: Span, period: Size = 33) -> List<Press> {
  List.filled_by((span.to - span.from) / period + 1, n => Press {
    at: span.from + n * period,
    keys,
  })
}

// What a screen tells the printer to do with the lamp.
pub type Told = nothing | lead_in | on | off

fn told_by(screen: Str) -> Told {
  if screen.contains("LAMP ON") { return :on }
  if screen.contains("OFF") { return :off }
  if screen.lower_ascii().contains("lamp on in") { :lead_in } else { :nothing }
}

// A time for which the terminal showed one order, and its last screen in that time. `light_ms`
// is how much the program counted as given to the paper meanwhile.
pub data Spell { told: Told, from: Int, to: Int, screen: Text, light_ms: Int = 0 }

pub data Outcome { spells: List<Spell>, app: App }

pub fn Outcome.screen(self) -> Str { @spells[@spells.size - 1].screen }

// Returns each order, and when the terminal took it, to the nearest tenth of a second.
pub fn Outcome.orders(self) -> List<(Told, Int)> {
  @spells.map(spell => (spell.told, (spell.from + 50) / 100 * 100))
}

fn now() -> Int { Device.since_start(Clock.monotonic()) }

fn sleep_until(at: Int) -> Bool {
  at <= now() or tasks.sleep(Duration.from_ms(at - now())) is :woke
}

fn block_until(at: Int) {
  if at > now() { sim.block_core(Duration.from_ms(at - now())) }
}

shared port Device = DeviceState { since_start, next_press, take_keys, show, count, all_spells }

type DeviceState { start: MonotonicTime, unread: List<Press>, pane: Pane, spells: List<Spell> = [] }

fn DeviceState.since_start(self, time: MonotonicTime) -> Int { (time - @start).ms() }

fn DeviceState.next_press(self) -> Int? { @unread.first()?.at }

fn DeviceState.take_keys(edit self, at: Int) -> List<u8> {
  keys = @unread.filter(press => press.at <= at).map(press => press.keys).join("")
  @unread.retain(press => press.at > at)
  keys.into_bytes()
}

fn DeviceState.show(edit self, output: Str, at: Int) {
  _ = @pane.push(output)
  screen = @pane.frame(0).text().lines().map(line => line.words().list().join(" ")).join("\n")
  if screen.is_blank() { return }  // It's about to be redrawn.

  told = told_by(screen)
  if edit @spells.last() is some(spell) {
    spell.to = at
    if spell.told == told {
      spell.screen = screen
      return
    }
  } else if told is :nothing {
    return  // The setup hasn't been typed yet.
  }

  @spells.push(Spell { told, from: at, to: at, screen })
}

fn DeviceState.count(edit self, light_ms: Int) {
  if light_ms == 0 { return }
  edit spell = @spells.last() else panic("light was counted before any order was shown")
  spell.light_ms += light_ms
}

fn DeviceState.all_spells(self) -> List<Spell> { @spells }

data FakeScreen { script: Script }

// Returns when the terminal next takes output.
fn FakeScreen.thaw(self) -> Int {
  var at = now()
  while @script.freezes.first_where(span => span.from <= at < span.to) is some(freeze) {
    at = freeze.to
  }

  at
}

FakeScreen is ScreenIo {
  fn draw(self, text: Str) -> ScreenIo.draw {
    while @thaw() > now() {
      if not sleep_until(@thaw()) { return :canceled }
    }

    Device.show(text, now())
    :done
  }

  fn write(self, text: Str) {
    block_until(@thaw())
    Device.show(text, now())
  }

  fn read(self, _max_bytes: Size) -> ScreenIo.read {
    due = Device.next_press() else @script.end
    if not sleep_until(due) and (due > now() or @script.reads_late) { return :canceled }
    if Device.next_press() is none { :closed } else { :bytes(Device.take_keys(now())) }
  }

  fn wait_for_resize(self) -> ScreenIo.wait_for_resize {
    stop =
      @script.stops.filter(span => @script.is_signaled and span.to > now()).min_by(span => span.to)
    if not sleep_until(stop?.to else Int.max_value()) { return :canceled }
    block_until(@thaw())
    :resized
  }

  fn size(self) -> (Int, Int) { @script.size }
  fn palette(self) -> colors.ColorSupport { :ansi256 }
  fn is_full_screen(self) -> Bool { true }
  fn hold(self) {}
  fn release(self) {}
  fn suspend(self) -> ScreenIo.suspend { :unavailable }
}

fn show_and_count(edit app: App) {
  before = copy app.mode
  view.show(edit app, "plans")
  if before is :running(was) and was.is_counting() and app.mode is :running(run) {
    Device.count(was.left_ms() - if run.exposure == was.exposure { run.left_ms() } else { 0 })
  }
}

pub fn play(script: Script) -> Outcome {
  device = DeviceState {
    start: Clock.monotonic(),
    unread: [Press { at: 0, keys: script.setup }] + script.presses.sorted_by(press => press.at),
    pane: Pane.new(script.size.0, script.size.1, 0),
  }

  var app = App.new()
  with Device = device, OrderRecord = LastOrder.new(), TurnClock = Turn.new() {
    with ScreenIo = FakeScreen { script } {
      with ScreenIo = Watched {} {
        options = ui.Options { uses_mouse: false, uses_alt: false }
        _ = tasks.cancel_when(
          () => ui.run(edit app, options, (edit draft, edit provider) => {
            with ui.View = edit provider { show_and_count(edit draft) }
          }),
          () => {
            for stop in script.stops.sorted_by(span => span.from) {
              if sleep_until(stop.from) { block_until(stop.to) }
            }

            _ = tasks.sleep(forever)
          },
        )
      }
    }

    Device.show("", now())
    Outcome { spells: Device.all_spells(), app }
  }
}
