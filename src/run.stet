// Making one print from a plan, or one test strip. There's no clock here, so the caller says how
// much time has passed.
import ./job { Job }
import ./lamp { Off, Order, Taken, Uptake, hold_ms }
import ./plan { Plan }
import ./strip { Strip }
import ./timetable { Shading, last_end_ms }

pub const lead_in_ms = 3_000

// LAMP ON isn't ordered this late or later, since the printer is no longer ready for it.
const too_late_ms = 500

// The printer is told of an OFF that's this late or later, since it may have spoiled the print.
const late_off_ms = 500

pub type Phase =
  | ready                   // Waiting, and the lamp hasn't just been on.
  | lead_in(left_ms: Size)  // The lamp is about to go on.
  | exposing(Uptake)        // LAMP ON has been ordered, and light counts once it's taken.
  | stopped(Off)            // OFF has been ordered. It's held, and then it waits.

// `exposure` is one past the last when the job is finished. `given_ms` is how much of that exposure
// the paper has had.
pub type Run {
  pub readonly job: Job,
  pub readonly exposure: Size = 0,
  pub readonly given_ms: Size = 0,
  pub readonly phase: Phase = :ready,
}
  // No print is ever started with dodges that don't fit, along with their gaps.
  claim if @job is :print(plan) { last_end_ms(plan) <= plan.base.ms() }

  // The paper never gets more than was planned.
  claim if @exposure < @job.exposure_count() {
    @given_ms < @job.exposure_ms(@exposure)
  } else {
    @exposure == @job.exposure_count() and @given_ms == 0 and @phase is :ready | :stopped(_)
  }

  // OFF's hold doesn't begin until the terminal has taken it.
  claim if @phase is :stopped(off) and off.uptake is :pending(_) { off.hold_left_ms == 500 }

// How much light has been counted for a patch of the strip that's being made.
spec fn Run.light_ms(self, strip: Strip, patch: Size) -> Int {
  require @job == :strip(strip) and patch < strip.patches.size

  strip.light_ms(patch, @exposure) + if strip.exposes(@exposure, patch) { @given_ms } else { 0 }
}

pub data DodgesDontFit {}

pub fn Run.new(plan: Plan) -> Run {
  claim fails == (last_end_ms(plan) > plan.base.ms())
  claim if succeeds {
    result.job == :print(plan) and result.exposure == 0 and result.given_ms == 0
  }

  claim if succeeds { result.phase is :ready }

  if plan.overrun_ms() is not none { fail DodgesDontFit {} }
  Run { job: :print(plan) }
}

pub fn Run.of_strip(strip: Strip) -> Run {
  claim result.job == :strip(strip) and result.exposure == 0 and result.given_ms == 0
  claim result.phase is :ready
  claim every patch in 0..strip.patches.size { result.light_ms(strip, patch) == 0 }

  Run { job: :strip(strip) }
}

pub fn Run.is_finished(self) -> Bool {
  claim if @job is :print(plan) { result == (@exposure > plan.burns.size) }
  claim if @job is :strip(strip) { result == (@exposure >= strip.layout.count) }

  @exposure == @job.exposure_count()
}

pub fn Run.is_counting(self) -> Bool {
  claim result == not (@phase is :ready | :stopped(_))

  @phase is :lead_in(_) | :exposing(_)
}

// Returns the order for the lamp. The screen gives it, and src/order_record follows its uptake.
pub fn Run.order(self) -> Order? {
  match @phase {
    :lead_in(_) => :lead_in
    :exposing(_) => :on
    :ready if @given_ms == 0 and not @is_finished() => none
    :ready | :stopped(_) => :off
  }
}

// Returns how late OFF was, if the printer has to be told.
pub fn Run.late_ms(self) -> Size? {
  :stopped(off) = @phase else return none
  ms = off.uptake.late_ms()
  if off.was_lit and ms >= late_off_ms { ms } else { none }
}

pub fn Run.is_holding_off(self) -> Bool { @phase is :stopped(off) and off.hold_left_ms > 0 }

// Returns whether the lamp is off, and the printer has had time to see that it should be.
pub fn Run.is_waiting(self) -> Bool {
  claim result == (@phase is :ready | :stopped(Off { hold_left_ms: 0, .. }))

  not @is_counting() and not @is_holding_off()
}

// Returns whether it's waiting in an exposure that has had part of its time.
pub fn Run.is_paused(self) -> Bool { @is_waiting() and @given_ms > 0 }

// Returns whether the paper has had some of its light, but not all.
pub fn Run.is_under_way(self) -> Bool { (@exposure > 0 or @given_ms > 0) and not @is_finished() }

// Returns how much of the current exposure is still to be given.
pub fn Run.left_ms(self) -> Size {
  claim if @exposure < @job.exposure_count() {
    @given_ms + result == @job.exposure_ms(@exposure)
  } else {
    result == 0
  }

  if @is_finished() { 0 } else { @job.exposure_ms(@exposure) - @given_ms }
}

// Starts the lead-in to the current exposure, or to the rest of it after a pause.
pub fn Run.start(edit self) {
  claim @job == old @job and @exposure == old @exposure and @given_ms == old @given_ms
  claim if not old @is_waiting() or old @is_finished() {
    @phase == old @phase
  } else {
    @phase == :lead_in(lead_in_ms)
  }

  if not @is_waiting() or @is_finished() { return }
  @phase = :lead_in(lead_in_ms)
}

pub fn Run.restart_hold(edit self) {
  if @phase is :stopped(off) { @phase = :stopped(Off { ..off, hold_left_ms: hold_ms }) }
}

// Stops the countdown, and keeps its place.
pub fn Run.pause(edit self) {
  claim @job == old @job and @exposure == old @exposure and @given_ms == old @given_ms
  claim not @is_counting()
  claim if old @phase is :exposing(:pending(_)) { @phase == :stopped(Off { cause: :paused }) }
  claim if old @phase is :exposing(:taken(_)) {
    @phase == :stopped(Off { cause: :paused, was_lit: true, uptake: :pending(-@left_ms()) })
  }

  claim if not old @is_counting() { self == old self }

  match @phase {
    :lead_in(_) => @phase = :ready
    :exposing(:pending(_)) => @phase = :stopped(Off { cause: :paused })
    :exposing(:taken(_)) =>
      @phase = :stopped(Off { cause: :paused, was_lit: true, uptake: :pending(-@left_ms()) })
    :ready | :stopped(_) => {}
  }
}

// How much of a step of `advance` came after the terminal took LAMP ON, if it has.
spec fn Run.lit_ms(self, ms: Int, taken: Taken) -> Int {
  if @phase is :exposing(:taken(_)) { ms } else { min(taken.age_ms, ms) }
}

// Whether the terminal has taken LAMP ON by the end of that step, and less than half a second late.
spec fn Run.is_lit(self, ms: Int, taken: Taken) -> Bool {
  match @phase {
    :exposing(:taken(_)) => true
    :exposing(:pending(late)) => taken.order is some(:on) and late + ms - @lit_ms(ms, taken) < 500
    else => false
  }
}

// Returns the phase for this LAMP ON, which is given up if it's too late.
fn ordered(on: Uptake) -> Phase {
  claim if on is :pending(late) | :taken(late) and late < 500 {
    result == :exposing(on)
  } else {
    result == :stopped(Off { cause: :interrupted, hold_left_ms: 500 })
  }

  if on.late_ms() < too_late_ms { :exposing(on) } else { :stopped(Off { cause: :interrupted }) }
}

// Lets some time pass. The printer sees nothing of it until afterward, so a step that ends a
// lead-in gives the paper no light, however long it is. `taken` is as of the step's end.
pub fn Run.advance(edit self, ms: Size, taken: Taken) {
  spec is_lit = old @is_lit(ms, taken)
  spec lit_ms = old @lit_ms(ms, taken)
  spec off_ms = if taken.order is some(:off) { min(taken.age_ms, ms) } else { 0 }
  claim @job == old @job
  claim if not is_lit { @exposure == old @exposure and @given_ms == old @given_ms }

  // Time alone never starts an exposure.
  claim if not old @is_counting() { not @is_counting() }

  // A lead-in runs out, and then LAMP ON is ordered. That gets later until the terminal takes it.
  claim if old @phase is :lead_in(left) {
    @phase == if ms < left { :lead_in(left - ms) } else { ordered(:pending(ms - left)) }
  }

  claim if old @phase is :exposing(:pending(late)) and not is_lit {
    @phase == ordered(:pending(late + ms))
  }

  // An exposure is used up, a millisecond for each that passes.
  claim if is_lit and lit_ms < old @left_ms() {
    @exposure == old @exposure
      and @given_ms == old @given_ms + lit_ms
      and @phase is :exposing(:taken(_))
  }

  // Then it stops, and waits at the beginning of the next exposure.
  claim if is_lit and lit_ms >= old @left_ms() {
    @exposure == old @exposure + 1
      and @given_ms == 0
      and @phase == :stopped(Off {
        cause: :completed,
        was_lit: true,
        uptake: :pending(lit_ms - old @left_ms()),
      })
  }

  // A strip's patches gain just the time that the lamp is on while they're uncovered, and each ends
  // up with exactly its listed time.
  claim if @job is :strip(strip) {
    every index, patch in strip.patches {
      is_exposed = is_lit and strip.exposes(old @exposure, index)
      gained = if is_exposed { min(lit_ms, old @left_ms()) } else { 0 }
      @light_ms(strip, index) == (old self).light_ms(strip, index) + gained
        and (not @is_finished() or @light_ms(strip, index) == patch.ms())
    }
  }

  // OFF stays up, and only time that has passed since the terminal took it counts toward its hold.
  // That all counts, up to 40 ms a step, if the terminal is keeping up.
  claim if old @phase is :stopped(was) {
    @phase is :stopped(off)
      and off.cause == was.cause
      and off.was_lit == was.was_lit
      and was.hold_left_ms - off_ms <= off.hold_left_ms <= was.hold_left_ms
      and (taken.is_writing or off.hold_left_ms <= max(was.hold_left_ms - min(off_ms, 40), 0))
  }

  // OFF gets later by all of the time until the terminal takes it, and by none after that.
  claim if old @phase is :stopped(was) {
    @phase is :stopped(off) and match was.uptake {
      :pending(late) if taken.order is some(:off) => off.uptake == :taken(late + ms - off_ms)
      :pending(late) => off.uptake == :pending(late + ms)
      :taken(_) => off.uptake == was.uptake
    }
  }

  // A stall leaves 100 ms of the hold to read the keys that were pressed in it. The stall is one
  // step, which can use up 40 ms of the hold's last 160, so it has to begin with 100 + 40 to go.
  claim if old @phase is :stopped(was) and was.hold_left_ms >= 140 {
    @phase is :stopped(off) and off.hold_left_ms >= 100
  }

  match @phase {
    :ready => {}
    :lead_in(left) if ms < left => @phase = :lead_in(left - ms)
    :lead_in(left) => @phase = ordered(:pending(ms - left))
    :exposing(:taken(_)) => @expose(ms)
    :exposing(on) => {
      taken_ms = taken.part_of(ms, :on)
      @phase = ordered(on.after(ms, taken_ms))
      if @phase is :exposing(_) and taken_ms is some(on_ms) { @expose(on_ms) }
    }
    :stopped(off) => @phase = :stopped(off.after(ms, taken))
  }
}

fn Run.expose(edit self, ms: Size) {
  proved require @phase is :exposing(:taken(_))

  if ms < @left_ms() {
    @given_ms += ms
  } else {
    off = Off { cause: :completed, was_lit: true, uptake: :pending(ms - @left_ms()) }
    (@exposure, @given_ms, @phase) = (@exposure + 1, 0, :stopped(off))
  }
}

// Returns whether it can go back or skip. A strip never can, since its patches would no longer
// match their times.
fn Run.can_move(self) -> Bool { @is_waiting() and @job is :print(_) }

// Goes back to the beginning of this exposure, or to the one before if it hasn't begun.
pub fn Run.go_back(edit self) {
  // It leaves a strip alone, and a countdown, and the OFF that follows one.
  claim if not old @can_move() { self == old self }
  claim if old @can_move() {
    @job == old @job
      and @exposure == (if old @given_ms > 0 { old @exposure } else { max(old @exposure - 1, 0) })
      and @given_ms == 0
      and @phase is :ready
  }

  if not @can_move() { return }
  if @given_ms == 0 and @exposure > 0 { @exposure -= 1 }
  (@given_ms, @phase) = (0, :ready)
}

// Leaves out what's left of this exposure.
pub fn Run.skip(edit self) {
  // It leaves a strip alone, and a countdown, and the OFF that follows one.
  claim if not old @can_move() or old @is_finished() {
    self == old self
  } else {
    @job == old @job and @exposure == old @exposure + 1 and @given_ms == 0 and @phase is :ready
  }

  if not @can_move() or @is_finished() { return }
  (@exposure, @given_ms, @phase) = (@exposure + 1, 0, :ready)
}

// Returns the dodge or the gap that's due.
pub fn Run.shading(self) -> Shading? {
  // Only a print's base exposure has any, and they follow the light that it has had.
  claim result
    == if @job is :print(plan) and @exposure == 0 {
      timetable.due_at(plan, @given_ms)
    } else {
      none
    }

  // The lamp never goes off in the middle of a dodge or a gap.
  claim if result is some(due) { due.left_ms <= @left_ms() }

  :print(plan) = @job else return none
  if @exposure == 0 { timetable.due_at(plan, @given_ms) } else { none }
}
