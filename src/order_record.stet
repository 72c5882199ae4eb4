// Keeps track of which order for the lamp the terminal has taken, and when. The view isn't told
// when a frame is written, or whether it ever is, so having drawn an order doesn't mean that the
// printer has been told.
import screen_io { ScreenIo }
import ./lamp { Order, Taken }
import ./turn_clock { TurnClock, clock_ms }

pub shared port OrderRecord = LastOrder { note_drawn, begin_write, end_write, taken }

default OrderRecord = LastOrder.new()

pub type LastOrder {
  drawn: Order? = none,   // The order in the last frame that the view drew.
  sent: Order? = none,    // The order in the last one that was sent to the terminal.
  taken_ms: Int? = none,  // When the terminal took that order, if it has.
  is_writing: Bool = false,
}

pub fn LastOrder.new() -> LastOrder { LastOrder {} }

pub fn LastOrder.note_drawn(edit self, order: Order?) {
  // Drawing an order doesn't give it.
  claim @sent == old @sent and @taken_ms == old @taken_ms

  @drawn = order
}

pub fn LastOrder.begin_write(edit self) {
  if @drawn != @sent { (@sent, @taken_ms) = (@drawn, none) }
  @is_writing = true
}

pub fn LastOrder.end_write(edit self, now_ms: Int) {
  if @taken_ms is none { @taken_ms = now_ms }
  @is_writing = false
}

pub fn LastOrder.taken(self, now_ms: Int) -> Taken {
  taken_ms = @taken_ms else return Taken { is_writing: @is_writing }
  Taken { order: @sent, age_ms: now_ms - taken_ms, is_writing: @is_writing }
}

// Stands between the interface library and the real screen.
pub data Watched {}

pub Watched is ScreenIo {
  fn draw(self, text: Str) -> ScreenIo.draw {
    // A frame only counts as taken once all of it has been written.
    claim before OrderRecord.end_write(_) { ScreenIo.draw returned :done }
    claim before clock_ms() { ScreenIo.draw returned :done }

    OrderRecord.begin_write()
    outcome = ScreenIo.draw(text)
    if outcome is :done {
      OrderRecord.end_write(clock_ms())
      TurnClock.end_turn()
    }

    outcome
  }

  forward size, palette, is_full_screen, hold, release, write, read, wait_for_resize, suspend
}
