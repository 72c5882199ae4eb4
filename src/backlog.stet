// Keeps track of whether the terminal is behind. The view isn't told when a frame has to wait to be
// written, so having drawn LAMP ON doesn't mean that the printer has been told.
import screen_io { ScreenIo }
import tasks

// A frame that's written sooner than this wasn't held up.
const short_wait = 20ms

pub shared port Backlog = Frames { add, remove, note_delay, was_behind, time_of }

default Backlog = Frames.new()

// How many frames the terminal has yet to take, and whether it has held one up.
pub type Frames {
  count: Size = 0,
  was_delayed: Bool = false,
  turn: Duration? = none,  // The turn of the event loop that's under way, and when it began.
  turn_ms: Int = 0,
}

pub fn Frames.new() -> Frames { Frames {} }

pub fn Frames.add(edit self) { @count += 1 }

pub fn Frames.remove(edit self) { (@count, @turn) = (@count - 1, none) }

pub fn Frames.note_delay(edit self) { @was_delayed = true }

// Returns whether a frame is waiting, or one has been held up since the last call.
pub fn Frames.was_behind(edit self) -> Bool { replace(edit @was_delayed, false) or @count > 0 }

pub fn clock_ms() -> Int { Clock.monotonic_micros() / 1000 }

// Returns when a turn of the event loop began, so that keys which were read together count as
// pressed together, however long they take to handle. `turn` is `ui.elapsed`, which tells one turn
// from the next. It's no good as a clock, since it leaves out the time that Ctrl-L takes.
pub fn Frames.time_of(edit self, turn: Duration, now_ms: Int) -> Int {
  claim result == if old @turn == turn { old @turn_ms } else { now_ms }
  claim @turn == turn and @turn_ms == result

  if @turn != turn { (@turn, @turn_ms) = (turn, now_ms) }
  @turn_ms
}

// Stands between the interface library and the real screen.
pub data Watched {}

pub Watched is ScreenIo {
  fn draw(self, text: Str) -> ScreenIo.draw {
    Backlog.add()

    // Reading the clock afterward would also count a stall that came just after the write, when the
    // lamp is on. The second task only wakes if the write has to wait.
    outcome = tasks.cancel_when(
      () => ScreenIo.draw(text),
      () => {
        while tasks.sleep(short_wait) is :woke { Backlog.note_delay() }
      },
    )

    Backlog.remove()
    outcome
  }

  forward size, palette, is_full_screen, hold, release, write, read, wait_for_resize, suspend
}
