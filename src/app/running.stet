// Running a print or a strip: what time and the keys do to it.
part of app

pub fn App.is_counting(self) -> Bool {
  claim result == (@mode is :running(run) and run.phase is :lead_in(_) | :exposing(_))

  @mode is :running(run) and run.is_counting()
}

pub fn App.order(self) -> Order? {
  if @mode is :running(run) { run.order() } else { none }
}

fn App.begin_run(edit self) {
  run = Run(@editor.plan) catch _ {
    fits_without_gaps = Plan { ..@editor.plan, gap_ms: 0 }.overrun_ms() is none
    return @notice.add(
      if fits_without_gaps {
        "Not started. Shorten the gap, or weaken or remove a dodge."
      } else {
        "Not started. Weaken or remove a dodge: a longer base won't help."
      }
    )
  }

  @enter(:running(run))
}

fn App.press_running(edit self, key: Key) {
  // A key may start or move the run, which mustn't happen under a question.
  proved require @question is none and not is_holding_off(@mode)

  :running(run) = edit @mode else return
  match key {
    :char(' ') if run.is_finished() and run.job is :strip(_) => @begin_reading()
    :char(' ') if run.is_finished() => @enter(:planning)
    :char(' ') => run.start()
    :char('p') | :escape if run.is_counting() => run.pause()
    :escape if run.is_under_way() => @question = :abandon_run
    :escape => @leave_run()
    :left | :right if run.job is :strip(_) => @notice = "Left and Right can't be used in a strip."
    :left if run.is_paused() => @question = :begin_again(run.left_ms())
    :left => run.go_back()
    :right if run.is_paused() => @question = :skip_rest(run.left_ms())
    :right => run.skip()
    :char('q') => @ask_to_quit()
    else => {}
  }
}

fn App.leave_run(edit self) {
  :running(run) = @mode else return
  @enter(if run.job is :strip(_) and not run.is_finished() { :setting_up } else { :planning })
}

// Returns the run as it would be after some time. A claim can't call `advance`, since that edits.
fn advanced(run: Run, ms: Size, taken: Taken) -> Run {
  var later = run
  later.advance(ms, taken)
  later
}

// Brings a run up to the present. `now_ms` is from a clock that never goes back. A countdown
// follows that clock and not the number of calls, so a slow terminal can't stretch it.
pub fn App.tick(edit self, now_ms: Int, taken: Taken) {
  // A run gets all of the time since the last tick, and gets it once.
  claim if old @mode is :running(run) {
    @mode == :running(advanced(run, now_ms - old @clock_ms, taken))
  } else {
    @mode == old @mode
  }

  // An exposure only begins to count once the terminal has taken LAMP ON, and then it's given no
  // more than the time since.
  claim if old @mode is :running(was) and was.phase is not :exposing(:taken(_)) {
    @mode is :running(run)
      and if was.phase is :exposing(_) and taken.order is some(:on) {
        was.left_ms() - (if run.exposure == was.exposure { run.left_ms() } else { 0 })
          <= taken.age_ms
      } else {
        is_same_place(was, run) and run.phase is not :exposing(:taken(_))
      }
  }

  // After LAMP ON comes OFF, and its hold only runs once the terminal has taken it.
  claim off_follows_lamp_on(old self, self)
  claim if old @mode is :running(was) and was.phase is :stopped(earlier) {
    @mode is :running(run)
      and run.phase is :stopped(later)
      and earlier.hold_left_ms - later.hold_left_ms
        <= if taken.order is some(:off) { min(taken.age_ms, now_ms - old @clock_ms) } else { 0 }
  }

  // The strip that's remembered only gives way to another that's finished.
  claim @last_strip == old @last_strip
    or @mode is :running(run) and run.job is :strip(_) and run.is_finished()

  claim @clock_ms == now_ms
  claim @editor == old @editor and @question == old @question and @has_quit == old @has_quit

  if edit @mode is :running(run) {
    run.advance(now_ms - @clock_ms, taken)
    if not run.is_counting() { @notice.clear() }  // So that nothing covers OFF.
    if run.job is :strip(strip) and run.is_finished() { @last_strip = strip }
  }

  @clock_ms = now_ms
}

// Whether two runs are just as far through the same job.
spec fn is_same_place(a: Run, b: Run) -> Bool {
  a.job == b.job and a.exposure == b.exposure and a.given_ms == b.given_ms
}

// What App.handle promises about a run, from its beginning to its end.

// Space goes from the plan to a run exactly when the dodges fit, with their gaps.
spec fn space_runs_a_plan_that_fits(before: App, event: Event, after: App) -> Bool {
  if before.mode is :planning and is_command(before, event, :char(' ')) {
    (after.mode is :running(_)) == (after.editor.plan.overrun_ms() is none)
  }
}

// A run makes the plan or the strip that was on the screen, and begins at its beginning.
spec fn run_is_of_what_was_shown(before: App, after: App) -> Bool {
  if before.mode is not :running(_) and after.mode is :running(run) {
    run.exposure == 0
      and run.given_ms == 0
      and if before.mode is :setting_up {
        run.job is :strip(strip) and strip.layout == before.layout()
      } else {
        run.job == :print(before.editor.plan)
      }
  }
}

spec fn run_keeps_its_job(before: App, after: App) -> Bool {
  if before.mode is :running(was) and after.mode is :running(run) { run.job == was.job }
}

// Only Space starts an exposure. It's the one that was waiting, and it gets a whole lead-in.
spec fn only_space_starts_an_exposure(before: App, event: Event, after: App) -> Bool {
  if after.is_counting() and not before.is_counting() {
    event is :key(:char(' '), _)
      and before.mode is :running(was)
      and after.mode is :running(run)
      and is_same_place(was, run)
      and run.phase == :lead_in(3_000)
  }
}

// The other way around: Space does start one that's waiting.
spec fn space_starts_a_waiting_exposure(before: App, event: Event, after: App) -> Bool {
  if before.mode is :running(was) and was.is_waiting() and not was.is_finished() {
    if is_command(before, event, :char(' ')) { after.is_counting() }
  }
}

// In a countdown, p and Esc pause it and keep its place, and no other key disturbs it.
spec fn only_a_pause_disturbs_a_countdown(before: App, event: Event, after: App) -> Bool {
  if before.mode is :running(was) and was.is_counting() {
    if event is :key(:char('p' | 'P') | :escape, :plain | :shift) {
      after.mode is :running(run) and is_same_place(was, run) and not run.is_counting()
    } else {
      after.mode == before.mode
    }
  }
}

// However the lamp's time ends, OFF comes next, with all of its hold to go. App.tick claims it too.
spec fn off_follows_lamp_on(before: App, after: App) -> Bool {
  if before.mode is :running(was) and was.phase is :exposing(_) {
    after.mode is :running(run)
      and run.phase is :exposing(_) | :stopped(Off { hold_left_ms: 500, .. })
  }
}

// No key changes anything in OFF's hold, except that Space begins the hold again. So one that's
// kept down starts nothing more.
spec fn hold_ignores_keys(before: App, event: Event, after: App) -> Bool {
  if before.mode is :running(was) and was.phase is :stopped(off) and off.hold_left_ms > 0 {
    if event is :key(:char(' '), _) {
      after == App { ..before, mode: after.mode }
        and after.mode is :running(run)
        and is_same_place(was, run)
        and run.phase == :stopped(Off { ..off, hold_left_ms: 500 })
    } else {
      after == before
    }
  }
}

// Only Left and Right change which exposure is next, or how much of it is left. If they asked
// first, y does just what the question said.
spec fn only_arrows_move_a_run(before: App, event: Event, after: App) -> Bool {
  if before.mode is :running(was) and after.mode is :running(run) and not is_same_place(was, run) {
    run.given_ms == 0 and match before.question {
      none => event is :key(:left | :right, _)
      some(:begin_again(_)) => is_y(event) and run.exposure == was.exposure
      some(:skip_rest(_)) => is_y(event) and run.exposure == was.exposure + 1
      else => false
    }
  }
}

// In a print, they ask exactly when the waiting exposure has had part of its time, and say what it
// has left. In a strip, they ask nothing.
spec fn arrows_ask_in_a_paused_print(before: App, event: Event, after: App) -> Bool {
  if before.mode is :running(was) and was.is_waiting() and before.question is none {
    if was.job is :strip(_) {
      if event is :key(:left | :right, _) { after.question is none }
    } else if event is :key(:left, :plain) {
      after.question == if was.given_ms > 0 { some(:begin_again(was.left_ms())) } else { none }
    } else if event is :key(:right, :plain) {
      after.question == if was.given_ms > 0 { some(:skip_rest(was.left_ms())) } else { none }
    }
  }
}

// Any answer but y leaves a run as it was, whatever the question.
spec fn other_answers_leave_a_run(before: App, event: Event, after: App) -> Bool {
  if before.mode is :running(_) and before.question is not none {
    after.mode == before.mode or is_y(event)
  }
}

// An exposure that has had part of its time only loses its place after y. This is the harm that the
// promises about the arrows and about abandoning prevent. It overlaps them on purpose, and holds
// for every key and modifier.
spec fn only_y_loses_a_paused_place(before: App, event: Event, after: App) -> Bool {
  if before.mode is :running(was) and was.given_ms > 0 {
    after.mode is :running(run) and is_same_place(was, run)
      or before.question is not none and is_y(event)
  }
}

// A print or a strip that's part of the way through is only left after y, even between exposures.
spec fn only_y_abandons_a_run(before: App, event: Event, after: App) -> Bool {
  if before.mode is :running(was) and after.mode is not :running(_) {
    was.exposure == 0 and was.given_ms == 0
      or was.exposure >= was.job.exposure_count()
      or before.question is not none and is_y(event)
  }
}
