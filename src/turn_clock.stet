// The clock that a run goes by. It stands still for each turn of the event loop, so that keys which
// were read together count as pressed together, however long they take to handle.

pub shared port TurnClock = Turn { time_of, end_turn }

default TurnClock = Turn.new()

// The turn that's under way, if there is one, and when it began.
pub type Turn { id: Duration? = none, start_ms: Int = 0 }

pub fn Turn.new() -> Turn { Turn {} }

// Returns the real time, which doesn't stand still.
pub fn clock_ms() -> Int { Clock.monotonic_micros() / 1000 }

// Returns when a turn began. `id` is `ui.elapsed`, which tells one turn from the next. It's no good
// as a clock, since it leaves out the time that Ctrl-L takes.
pub fn Turn.time_of(edit self, id: Duration, now_ms: Int) -> Int {
  claim result == if old @id == id { old @start_ms } else { now_ms }
  claim @id == id and @start_ms == result

  if @id != id { (@id, @start_ms) = (id, now_ms) }
  @start_ms
}

// Has the next `time_of` take the real time, even for the same id. This is done whenever a frame
// has been written, since the write may have waited, and `ui.elapsed` can't be trusted to show
// that. A turn that outlasted it would have a time from before the terminal took the frame.
pub fn Turn.end_turn(edit self) { @id = none }

test "the time stands still until the next turn begins, or this one is ended" {
  var turn = Turn.new()
  expect turn.time_of(1s, 100) == 100 and turn.time_of(1s, 105) == 100
  expect turn.time_of(2s, 110) == 110
  turn.end_turn()
  expect turn.time_of(2s, 900) == 900
}
