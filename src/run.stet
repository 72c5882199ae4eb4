// Making one print from a plan, or one test strip. There's no clock here, so the caller says how
// much time has passed.
import ./job { Job }
import ./plan { Plan }
import ./strip { Strip }
import ./timetable { Shading, last_end_ms }

pub const lead_in_ms = 3_000

// No key does anything for this long after the terminal takes OFF. Otherwise one that's held, or
// hit by reflex, could replace the order to switch off before it had been seen.
pub const settle_ms = 500

// Keys wait unread through a stall, and don't say when they were pressed. So this last part of the
// half second takes several steps, however long they are, and those keys are read in between.
pub const last_part_ms = 160
pub const max_step_ms = 40

// LAMP ON isn't ordered this late or later, since the printer is no longer ready for it.
const too_late_ms = 500

// The printer is told of an OFF that's this late or later, since it may have spoiled the print.
const late_off_ms = 500

// What a screen can tell the printer to do with the lamp.
pub type Order = lead_in | on | off

// The order that the terminal has taken, and how long ago it took it. There's none while the
// terminal is holding up a different one. `is_behind` says that it's holding up any frame, and no
// keys are read meanwhile.
pub data Display { order: Order? = none, age_ms: Size = 0, is_behind: Bool = false }

// LAMP ON has been drawn, this long after it was due, or is known to have reached the terminal.
pub type Delivery = drawn(late_ms: Size) | delivered

// Why a countdown stopped. It's interrupted if a stall made it too late to order LAMP ON.
pub type Cause = completed | paused | interrupted

// An order to switch off, and whether the terminal has taken it. `past_end_ms` runs from the
// exposure's planned end until then, so at a pause it's negative. It's none if the terminal never
// took LAMP ON in time.
pub data Off { cause: Cause, is_delivered: Bool = false, past_end_ms: Int? = none }

pub type Phase =
  | ready                         // Waiting, and the lamp hasn't just been on.
  | lead_in(left_ms: Size)        // The lamp is about to go on.
  | exposing(Delivery)            // The lamp should be on.
  | stopped(settling: Size, Off)  // Waiting, with OFF on the screen.

// `exposure` is one past the last when the job is finished. `given_ms` is how much of that exposure
// the paper has had.
pub type Run {
  pub readonly job: Job,
  pub readonly exposure: Size = 0,
  pub readonly given_ms: Size = 0,
  pub readonly phase: Phase = :ready,
}
  // No print is ever started with dodges that don't fit, along with their gaps.
  claim if @job is :print(plan) { last_end_ms(plan) <= plan.base.ms() }

  // The paper never gets more than was planned.
  claim if @exposure < @job.exposure_count() {
    @given_ms < @job.exposure_ms(@exposure)
  } else {
    @exposure == @job.exposure_count() and @given_ms == 0 and @phase is :ready | :stopped(_, _)
  }

  // OFF's half second doesn't begin until the terminal has taken it.
  claim if @phase is :stopped(settling, off) and not off.is_delivered { settling == 500 }

// How much light has been counted for a patch of the strip that's being made.
spec fn Run.light_ms(self, strip: Strip, patch: Size) -> Int {
  require @job == :strip(strip) and patch < strip.patches.size

  strip.light_ms(patch, @exposure) + if strip.exposes(@exposure, patch) { @given_ms } else { 0 }
}

pub data DodgesDontFit {}

pub fn Run.new(plan: Plan) -> Run {
  claim fails == (last_end_ms(plan) > plan.base.ms())
  claim if succeeds {
    result.job == :print(plan) and result.exposure == 0 and result.given_ms == 0
  }

  claim if succeeds { result.phase is :ready }

  if plan.overrun_ms() is not none { fail DodgesDontFit {} }
  Run { job: :print(plan) }
}

pub fn Run.of_strip(strip: Strip) -> Run {
  claim result.job == :strip(strip) and result.exposure == 0 and result.given_ms == 0
  claim result.phase is :ready
  claim every patch in 0..strip.patches.size { result.light_ms(strip, patch) == 0 }

  Run { job: :strip(strip) }
}

pub fn Run.is_finished(self) -> Bool {
  claim if @job is :print(plan) { result == (@exposure > plan.burns.size) }
  claim if @job is :strip(strip) { result == (@exposure >= strip.layout.count) }

  @exposure == @job.exposure_count()
}

pub fn Run.is_counting(self) -> Bool {
  claim result == not (@phase is :ready | :stopped(_, _))

  @phase is :lead_in(_) | :exposing(_)
}

// Returns the order that the run's screen gives.
pub fn Run.order(self) -> Order? {
  match @phase {
    :lead_in(_) => :lead_in
    :exposing(_) => :on
    :ready if @given_ms == 0 and not @is_finished() => none
    :ready | :stopped(_, _) => :off
  }
}

// Returns how late OFF was, if the printer has to be told.
pub fn Run.late_ms(self) -> Size? {
  :stopped(_, off) = @phase else return none
  ms = try off.past_end_ms
  if ms >= late_off_ms { ms } else { none }
}

pub fn Run.is_settling(self) -> Bool { @phase is :stopped(settling, _) and settling > 0 }

// Returns whether the lamp is off, and the printer has had time to see that it should be.
pub fn Run.is_waiting(self) -> Bool {
  claim result == (@phase is :ready | :stopped(0, _))

  not @is_counting() and not @is_settling()
}

// Returns whether it's waiting in an exposure that has had part of its time.
pub fn Run.is_paused(self) -> Bool { @is_waiting() and @given_ms > 0 }

// Returns whether the paper has had some of its light, but not all.
pub fn Run.is_under_way(self) -> Bool { (@exposure > 0 or @given_ms > 0) and not @is_finished() }

// Returns how much of the current exposure is still to be given.
pub fn Run.left_ms(self) -> Size {
  claim if @exposure < @job.exposure_count() {
    @given_ms + result == @job.exposure_ms(@exposure)
  } else {
    result == 0
  }

  if @is_finished() { 0 } else { @job.exposure_ms(@exposure) - @given_ms }
}

// Starts the lead-in to the current exposure, or to the rest of it after a pause.
pub fn Run.start(edit self) {
  claim @job == old @job and @exposure == old @exposure and @given_ms == old @given_ms
  claim if not old @is_waiting() or old @is_finished() {
    @phase == old @phase
  } else {
    @phase == :lead_in(lead_in_ms)
  }

  if not @is_waiting() or @is_finished() { return }
  @phase = :lead_in(lead_in_ms)
}

// Begins OFF's half second again.
pub fn Run.settle_again(edit self) {
  if @phase is :stopped(_, off) { @phase = :stopped(settle_ms, off) }
}

// Stops the countdown, and keeps its place.
pub fn Run.pause(edit self) {
  claim @job == old @job and @exposure == old @exposure and @given_ms == old @given_ms
  claim not @is_counting()
  claim if old @phase is :exposing(delivery) {
    past_end_ms = if delivery is :delivered { some(-@left_ms()) } else { none }
    @phase == :stopped(settle_ms, Off { cause: :paused, past_end_ms })
  }

  claim if not old @is_counting() { self == old self }

  match @phase {
    :lead_in(_) => @phase = :ready
    :exposing(:drawn(_)) => @phase = :stopped(settle_ms, Off { cause: :paused })
    :exposing(:delivered) =>
      @phase = :stopped(settle_ms, Off { cause: :paused, past_end_ms: -@left_ms() })
    :ready | :stopped(_, _) => {}
  }
}

// How much of a step of `advance` came after the terminal took LAMP ON, if it has.
spec fn Run.lit_ms(self, ms: Int, display: Display) -> Int {
  if @phase is :exposing(:delivered) { ms } else { min(display.age_ms, ms) }
}

// Whether the terminal has taken LAMP ON by the end of that step, and less than half a second late.
spec fn Run.is_lit(self, ms: Int, display: Display) -> Bool {
  match @phase {
    :exposing(:delivered) => true
    :exposing(:drawn(late)) => display.order is some(:on) and late + ms - @lit_ms(ms, display) < 500
    else => false
  }
}

// Returns the phase for a LAMP ON that's this late.
fn ordered(late_ms: Size) -> Phase {
  claim if late_ms < 500 {
    result == :exposing(:drawn(late_ms))
  } else {
    result == :stopped(500, Off { cause: :interrupted })
  }

  if late_ms < too_late_ms {
    :exposing(:drawn(late_ms))
  } else {
    :stopped(settle_ms, Off { cause: :interrupted })
  }
}

// Returns what's left of OFF's half second after a step.
fn settled(left_ms: Size, ms: Size) -> Size {
  max(max(left_ms - ms, min(left_ms, last_part_ms) - max_step_ms), 0)
}

fn Off.held_up(self, ms: Size) -> Off {
  if @is_delivered { return self }
  Off { ..self, past_end_ms: @past_end_ms.map(past => past + ms) }
}

// Lets some time pass. The printer sees nothing of it until afterward, so a step that ends a
// lead-in gives the paper no light, however long it is. `display` is as of the step's end.
pub fn Run.advance(edit self, ms: Size, display: Display) {
  spec is_lit = old @is_lit(ms, display)
  spec lit_ms = old @lit_ms(ms, display)
  claim @job == old @job
  claim if not is_lit { @exposure == old @exposure and @given_ms == old @given_ms }

  // Time alone never starts an exposure.
  claim if not old @is_counting() { not @is_counting() }

  // A lead-in runs out, and then LAMP ON is ordered. That gets later until the terminal takes it.
  claim if old @phase is :lead_in(left) {
    @phase == if ms < left { :lead_in(left - ms) } else { ordered(ms - left) }
  }

  claim if old @phase is :exposing(:drawn(late)) and not is_lit { @phase == ordered(late + ms) }

  // An exposure is used up, a millisecond for each that passes.
  claim if is_lit and lit_ms < old @left_ms() {
    @exposure == old @exposure
      and @given_ms == old @given_ms + lit_ms
      and @phase is :exposing(:delivered)
  }

  // Then it stops, and waits at the beginning of the next exposure.
  claim if is_lit and lit_ms >= old @left_ms() {
    @exposure == old @exposure + 1
      and @given_ms == 0
      and @phase
        == :stopped(settle_ms, Off { cause: :completed, past_end_ms: lit_ms - old @left_ms() })
  }

  // A strip's patches gain just the time that the lamp is on while they're uncovered, and each ends
  // up with exactly its listed time.
  claim if @job is :strip(strip) {
    every index, patch in strip.patches {
      is_exposed = is_lit and strip.exposes(old @exposure, index)
      gained = if is_exposed { min(lit_ms, old @left_ms()) } else { 0 }
      @light_ms(strip, index) == (old self).light_ms(strip, index) + gained
        and (not @is_finished() or @light_ms(strip, index) == patch.ms())
    }
  }

  // OFF stays up, and only time that has passed since the terminal took it counts toward its hold.
  // That all counts, if the program keeps up and so does the terminal.
  claim if old @phase is :stopped(settling, was) {
    @phase is :stopped(left, off)
      and off.cause == was.cause
      and if display.order is some(:off) {
        off.is_delivered
          and settling - min(ms, display.age_ms) <= left <= settling
          and (display.is_behind or left <= max(settling - min(min(ms, display.age_ms), 40), 0))
      } else {
        left == settling and off.is_delivered == was.is_delivered
      }
  }

  // OFF gets later by all of the time until the terminal takes it, and by none after that.
  claim if old @phase is :stopped(_, was) {
    taken_ms = if display.order is some(:off) { min(display.age_ms, ms) } else { 0 }
    @phase is :stopped(_, off)
      and off.past_end_ms
        == if was.past_end_ms is some(past) and not was.is_delivered {
          some(past + ms - taken_ms)
        } else {
          was.past_end_ms
        }
  }

  // A stall leaves a tenth of a second to read the keys that were pressed in it.
  claim if old @phase is :stopped(settling, _) and settling >= 140 {
    @phase is :stopped(left, _) and left >= 100
  }

  (is_shown, shown_ms) = (display.order == @order(), min(display.age_ms, ms))
  match @phase {
    :ready => {}
    :stopped(settling, off) if not is_shown => @phase = :stopped(settling, off.held_up(ms))
    :stopped(settling, off) => {
      left = if display.is_behind { settling } else { settled(settling, shown_ms) }
      @phase = :stopped(left, Off { ..off.held_up(ms - shown_ms), is_delivered: true })
    }
    :lead_in(left) if ms < left => @phase = :lead_in(left - ms)
    :lead_in(left) => @phase = ordered(ms - left)
    :exposing(:delivered) => @expose(ms)
    :exposing(:drawn(late)) if is_shown and late + ms - shown_ms < too_late_ms => @expose(shown_ms)
    :exposing(:drawn(late)) => @phase = ordered(late + ms)
  }
}

fn Run.expose(edit self, ms: Size) {
  proved require @phase is :exposing(_)

  if ms < @left_ms() {
    (@given_ms, @phase) = (@given_ms + ms, :exposing(:delivered))
  } else {
    off = Off { cause: :completed, past_end_ms: ms - @left_ms() }
    (@exposure, @given_ms, @phase) = (@exposure + 1, 0, :stopped(settle_ms, off))
  }
}

// Returns whether it can go back or skip. A strip never can, since its patches would no longer
// match their times.
fn Run.can_move(self) -> Bool { @is_waiting() and @job is :print(_) }

// Goes back to the beginning of this exposure, or to the one before if it hasn't begun.
pub fn Run.go_back(edit self) {
  // It leaves a strip alone, and a countdown, and the OFF that follows one.
  claim if not old @can_move() { self == old self }
  claim if old @can_move() {
    @job == old @job
      and @exposure == (if old @given_ms > 0 { old @exposure } else { max(old @exposure - 1, 0) })
      and @given_ms == 0
      and @phase is :ready
  }

  if not @can_move() { return }
  if @given_ms == 0 and @exposure > 0 { @exposure -= 1 }
  (@given_ms, @phase) = (0, :ready)
}

// Leaves out what's left of this exposure.
pub fn Run.skip(edit self) {
  // It leaves a strip alone, and a countdown, and the OFF that follows one.
  claim if not old @can_move() or old @is_finished() {
    self == old self
  } else {
    @job == old @job and @exposure == old @exposure + 1 and @given_ms == 0 and @phase is :ready
  }

  if not @can_move() or @is_finished() { return }
  (@exposure, @given_ms, @phase) = (@exposure + 1, 0, :ready)
}

// Returns the dodge or the gap that's due.
pub fn Run.shading(self) -> Shading? {
  // Only a print's base exposure has any, and they follow the light that it has had.
  claim result
    == if @job is :print(plan) and @exposure == 0 {
      timetable.due_at(plan, @given_ms)
    } else {
      none
    }

  // The lamp never goes off in the middle of a dodge or a gap.
  claim if result is some(due) { due.left_ms <= @left_ms() }

  :print(plan) = @job else return none
  if @exposure == 0 { timetable.due_at(plan, @given_ms) } else { none }
}
