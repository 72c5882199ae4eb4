// Keeps track of which order for the lamp the terminal has taken, and when. The view isn't told
// when a frame is written, or whether it ever is, so having drawn an order doesn't mean that the
// printer has been told.
import screen_io { ScreenIo }
import ./run { Display, Order }

pub shared port Backlog = Frames { note_drawn, begin_write, end_write, display, time_of }

default Backlog = Frames.new()

pub type Frames {
  drawn: Order? = none,   // The order in the last frame that the view drew.
  sent: Order? = none,    // The order in the last one that was sent to the terminal.
  taken_ms: Int? = none,  // When the terminal took that order, if it has.
  is_writing: Bool = false,
  turn: Duration? = none,  // The turn of the event loop that's under way, and when it began.
  turn_ms: Int = 0,
}

pub fn Frames.new() -> Frames { Frames {} }

pub fn Frames.note_drawn(edit self, order: Order?) {
  // Drawing an order doesn't give it.
  claim @sent == old @sent and @taken_ms == old @taken_ms

  @drawn = order
}

pub fn Frames.begin_write(edit self) {
  if @drawn != @sent { (@sent, @taken_ms) = (@drawn, none) }
  @is_writing = true
}

pub fn Frames.end_write(edit self, now_ms: Int) {
  if @taken_ms is none { @taken_ms = now_ms }
  (@is_writing, @turn) = (false, none)
}

pub fn Frames.display(self, now_ms: Int) -> Display {
  taken_ms = @taken_ms else return Display { is_behind: @is_writing }
  Display { order: @sent, age_ms: now_ms - taken_ms, is_behind: @is_writing }
}

pub fn clock_ms() -> Int { Clock.monotonic_micros() / 1000 }

// Returns when a turn of the event loop began, so that keys which were read together count as
// pressed together, however long they take to handle. `turn` is `ui.elapsed`, which tells one turn
// from the next. It's no good as a clock, since it leaves out the time that Ctrl-L takes.
pub fn Frames.time_of(edit self, turn: Duration, now_ms: Int) -> Int {
  claim result == if old @turn == turn { old @turn_ms } else { now_ms }
  claim @turn == turn and @turn_ms == result

  if @turn != turn { (@turn, @turn_ms) = (turn, now_ms) }
  @turn_ms
}

// Stands between the interface library and the real screen.
pub data Watched {}

pub Watched is ScreenIo {
  fn draw(self, text: Str) -> ScreenIo.draw {
    // A frame only counts as taken once all of it has been written.
    claim before Backlog.end_write(_) { ScreenIo.draw returned :done }
    claim before clock_ms() { ScreenIo.draw returned :done }

    Backlog.begin_write()
    outcome = ScreenIo.draw(text)
    if outcome is :done { Backlog.end_write(clock_ms()) }
    outcome
  }

  forward size, palette, is_full_screen, hold, release, write, read, wait_for_resize, suspend
}
