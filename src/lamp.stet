// The orders for the lamp, and what depends on when the terminal takes them. The terminal has
// *taken* an order once all of a frame that gives it has been written. Only then can the printer
// know of it, so that's when LAMP ON's light and OFF's hold begin to count.

// OFF's *hold* is the half second after it's taken, in which no key does anything. Otherwise one
// that's kept down, or hit by reflex, could replace OFF before it had been seen.
pub const hold_ms = 500

// Keys wait unread through a stall, and don't say when they were pressed. If one long step used up
// the hold, they'd then act. So a step only uses up `max_step_ms` of the hold's last `tail_ms`, and
// those keys are read and ignored in the steps that the rest takes. A program that's keeping up
// takes steps of 20 ms, so its hold is no longer for this.
pub const tail_ms = 160
pub const max_step_ms = 40

// What a screen can tell the printer to do with the lamp.
pub type Order = lead_in | on | off

// The order that the terminal has taken, and how long ago. There's none while it has yet to take a
// different one. `is_writing` says that it has yet to take some frame, and no keys are read
// meanwhile.
pub data Taken { order: Order? = none, age_ms: Size = 0, is_writing: Bool = false }

// Returns how much of a step came after the terminal took this order, or none if it hasn't.
pub fn Taken.part_of(self, step_ms: Size, order: Order) -> Size? {
  if @order == order { min(@age_ms, step_ms) } else { none }
}

// Whether the terminal has taken a LAMP ON or an OFF, and how long after it was due. A pending one
// goes on getting later.
pub type Uptake = pending(late_ms: Int) | taken(late_ms: Int)

pub fn Uptake.late_ms(self) -> Int {
  match self {
    :pending(ms) | :taken(ms) => ms
  }
}

// Returns it after a step. `taken_ms` is the order's `Taken.part_of` that step.
pub fn Uptake.after(self, step_ms: Size, taken_ms: Size?) -> Uptake {
  :pending(late_ms) = self else return self
  if taken_ms is some(ms) { :taken(late_ms + step_ms - ms) } else { :pending(late_ms + step_ms) }
}

// Why a countdown stopped. It's interrupted if a stall made it too late to order LAMP ON.
pub type Cause = completed | paused | interrupted

// An order to switch off. It's due at the exposure's planned end, so a pause's begins with a
// negative lateness. `was_lit` says whether the terminal had taken LAMP ON in time. If it hadn't,
// there's no planned end, and the lateness means nothing.
pub data Off {
  cause: Cause,
  was_lit: Bool = false,
  uptake: Uptake = :pending(0),
  hold_left_ms: Size = hold_ms,
}

// Returns it after a step. `taken` is as of the step's end.
pub fn Off.after(self, step_ms: Size, taken: Taken) -> Off {
  taken_ms = taken.part_of(step_ms, :off)
  var off = Off { ..self, uptake: @uptake.after(step_ms, taken_ms) }

  // The hold is for reading keys and ignoring them, so it waits while none are read.
  if taken_ms is some(ms) and not taken.is_writing {
    least_ms = max(min(@hold_left_ms, tail_ms) - max_step_ms, 0)
    off.hold_left_ms = max(@hold_left_ms - ms, least_ms)
  }

  off
}
