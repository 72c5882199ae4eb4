// Running a print or a strip: what time and the keys do to it.
part of app

pub fn App.is_counting(self) -> Bool {
  claim result == (@mode is :running(run) and run.phase is :lead_in(_) | :exposing(_))

  @mode is :running(run) and run.is_counting()
}

pub fn App.order(self) -> Order? {
  if @mode is :running(run) { run.order() } else { none }
}

fn App.begin_run(edit self) {
  run = Run(@editor.plan) catch _ {
    fits_without_gaps = Plan { ..@editor.plan, gap_ms: 0 }.overrun_ms() is none
    return @notice.add(
      if fits_without_gaps {
        "Not started. Shorten the gap, or weaken or remove a dodge."
      } else {
        "Not started. Weaken or remove a dodge: a longer base won't help."
      }
    )
  }

  @enter(:running(run))
}

fn App.press_running(edit self, key: Key) {
  // A key may start or move the run, which mustn't happen under a question.
  proved require @question is none and not is_holding_off(@mode)

  :running(run) = edit @mode else return
  match key {
    :char(' ') if run.is_finished() and run.job is :strip(_) => @begin_reading()
    :char(' ') if run.is_finished() => @enter(:planning)
    :char(' ') => run.start()
    :char('p') | :escape if run.is_counting() => run.pause()
    :escape if run.is_under_way() => @question = :abandon_run
    :escape => @leave_run()
    :left | :right if run.job is :strip(_) => @notice = "Left and Right can't be used in a strip."
    :left if run.is_paused() => @question = :begin_again(run.left_ms())
    :left => run.go_back()
    :right if run.is_paused() => @question = :skip_rest(run.left_ms())
    :right => run.skip()
    :char('q') => @ask_to_quit()
    else => {}
  }
}

fn App.leave_run(edit self) {
  :running(run) = @mode else return
  @enter(if run.job is :strip(_) and not run.is_finished() { :setting_up } else { :planning })
}

// Returns the run as it would be after some time. A claim can't call `advance`, since that edits.
fn advanced(run: Run, ms: Size, taken: Taken) -> Run {
  var later = run
  later.advance(ms, taken)
  later
}

// Brings a run up to the present. `now_ms` is from a clock that never goes back. A countdown
// follows that clock and not the number of calls, so a slow terminal can't stretch it.
pub fn App.tick(edit self, now_ms: Int, taken: Taken) {
  // A run gets all of the time since the last tick, and gets it once.
  claim if old @mode is :running(run) {
    @mode == :running(advanced(run, now_ms - old @clock_ms, taken))
  } else {
    @mode == old @mode
  }

  // An exposure only begins to count once the terminal has taken LAMP ON, and then it's given no
  // more than the time since.
  claim if old @mode is :running(was) and was.phase is not :exposing(:taken(_)) {
    @mode is :running(run)
      and if was.phase is :exposing(_) and taken.order is some(:on) {
        was.left_ms() - (if run.exposure == was.exposure { run.left_ms() } else { 0 })
          <= taken.age_ms
      } else {
        is_same_place(was, run) and run.phase is not :exposing(:taken(_))
      }
  }

  // After LAMP ON comes OFF, and its hold only runs once the terminal has taken it.
  claim if old @mode is :running(was) and was.phase is :exposing(_) {
    @mode is :running(run) and run.phase is :exposing(_) | :stopped(Off { hold_left_ms: 500, .. })
  }

  claim if old @mode is :running(was) and was.phase is :stopped(earlier) {
    @mode is :running(run)
      and run.phase is :stopped(later)
      and earlier.hold_left_ms - later.hold_left_ms
        <= if taken.order is some(:off) { min(taken.age_ms, now_ms - old @clock_ms) } else { 0 }
  }

  // The strip that's remembered only gives way to another that's finished.
  claim @last_strip == old @last_strip
    or @mode is :running(run) and run.job is :strip(_) and run.is_finished()

  claim @clock_ms == now_ms
  claim @editor == old @editor and @question == old @question and @has_quit == old @has_quit

  if edit @mode is :running(run) {
    run.advance(now_ms - @clock_ms, taken)
    if not run.is_counting() { @notice.clear() }  // So that nothing covers OFF.
    if run.job is :strip(strip) and run.is_finished() { @last_strip = strip }
  }

  @clock_ms = now_ms
}

// Whether two runs are just as far through the same job.
spec fn is_same_place(a: Run, b: Run) -> Bool {
  a.job == b.job and a.exposure == b.exposure and a.given_ms == b.given_ms
}
