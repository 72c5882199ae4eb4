// The state of the interface, and what each key does to it.

part app/planning, app/typing, app/saving, app/running, app/strips

import io
import unicode
import extra/tui { Event, Key }
import ./editor { Editor, NewArea }
import ./lamp { Off, Order, Taken }
import ./plan { BaseMs, GapMs, Plan, max_base_ms, max_gap_ms, min_base_ms }
import ./run { Run }
import ./seconds
import ./shelf
import ./stops { max_stops }
import ./strip { Count, Layout, Method, Strip }

const fog_reminder = "Test this screen for fogging before you trust it: leave a coin on a scrap of"
  + " paper beside it for five minutes, and develop the scrap."

const base_range = "A base is from {min_base_ms / 1000} to {max_base_ms / 1000} seconds"
const gap_range = "A gap is from 0 to {max_gap_ms / 1000} seconds"

pub type Mode =
  | planning
  | typing(Entry)
  | opening(Listing)
  | setting_up  // A test strip, which `App.layout` returns.
  | running(Run)
  | reading(Reading)

// Something that only happens if the next key is y.
pub type Question =
  | quit
  | abandon_run
  | begin_again(left_ms: Size)
  | skip_rest(left_ms: Size)
  | replace_saved(name: Text)
  | drop_changes(next: Original)

pub type App {
  pub readonly editor: Editor = Editor.new(),
  pub readonly original: Original = Original {},
  pub readonly mode: Mode = :planning,
  pub readonly question: Question? = none,
  pub readonly notice: Text = fog_reminder,  // This stays until a key, or a countdown's end.
  pub readonly has_quit: Bool = false,
  patch_count: Count = 7,
  method: Method = :covering,
  last_strip: Strip? = none,  // The last one that was finished.
  clock_ms: Int = 0,
}
  // No question can swallow the key that pauses a countdown, or cover OFF while it's held.
  claim if @mode is :running(run) and not run.is_waiting() { @question is none }

  // A question about a paused exposure is true for as long as it's up.
  claim if @question is some(:begin_again(left_ms) | :skip_rest(left_ms)) {
    @mode is :running(run) and run.is_paused() and left_ms == run.left_ms()
  }

  // No question about a saved plan comes up in a run, or over a strip.
  claim if @question is some(:replace_saved(_) | :drop_changes(_)) { is_at_plan(@mode) }

  // A strip is remembered as soon as it's finished, and no other is ever read.
  claim is_remembered(@mode, @last_strip)

// A helper that may lead to a question about a saved plan requires this, to keep App's claim.
spec fn is_at_plan(mode: Mode) -> Bool { mode is :planning | :typing(_) | :opening(_) }

// A helper that may lead to a question in a run rules this out, to keep App's claim.
spec fn is_holding_off(mode: Mode) -> Bool { mode is :running(run) and run.is_holding_off() }

spec fn is_y(event: Event) -> Bool { event is :key(:char('y' | 'Y'), _) }

// Whether this is that key with no modifier, and isn't the answer to a question.
spec fn is_command(app: App, event: Event, key: Key) -> Bool {
  app.question is none and event == :key(key, :plain)
}

pub fn App.new() -> App { App {} }

// Acts on a key or a paste. `folder` is where plans are saved.
//
// The claims list all that's promised of a key, by subject. Each is spelled out at the end of that
// subject's part, where `before` and `after` are the app on either side of this call.
pub fn App.handle(edit self, event: Event, folder: Path) {
  // Saved plans, in app/saving.
  claim never uses files except [files.read, shelf.save]
  claim before shelf.save(_, name, plan, may_replace) {
    may_save(old self, name, plan, may_replace)
  }

  claim only_y_replaces_a_plan(old self, event)
  claim before Editor.replace_plan(_, _) { may_drop_plan(old self, event) }

  // The gap, in app/typing.
  claim gap_only_changes_when_typed(old self, event, self)
  claim typing_a_gap_changes_only_that(old self, self)

  // Test strips, in app/strips. All that's claimed of a run holds for a strip too.
  claim space_runs_a_strip_that_can_be_made(old self, event, self)
  claim strip_keeps_its_place(old self, self)
  claim strip_leads_to_setup_or_reading(old self, event, self)
  claim last_strip_is_kept_for_r(old self, event, self)
  claim enter_makes_the_patch_the_base(old self, event, self)
  claim only_enter_changes_the_plan(old self, event, self)

  // No key changes anything while OFF is being held on the screen, except that Space begins the
  // half second again. So one that's held down starts nothing more.
  claim if old @mode is :running(was) and was.phase is :stopped(off) and off.hold_left_ms > 0 {
    if event is :key(:char(' '), _) {
      self == App { ..old self, mode: @mode }
        and @mode is :running(run)
        and is_same_place(was, run)
        and run.phase == :stopped(Off { ..off, hold_left_ms: 500 })
    } else {
      self == old self
    }
  }

  // Only Space starts an exposure. It's the one that was waiting, and it gets a whole lead-in.
  claim if @is_counting() and not old @is_counting() {
    event is :key(:char(' '), _)
      and old @mode is :running(was)
      and @mode is :running(run)
      and is_same_place(was, run)
      and run.phase == :lead_in(3_000)
  }

  // Space does start one that's waiting, unless it's the answer to a question.
  claim if old @mode is :running(was) and was.is_waiting() and not was.is_finished() {
    if event is :key(:char(' '), :plain) and old @question is none { @is_counting() }
  }

  // In a countdown, p and Esc pause it and keep its place, and no other key disturbs it.
  claim if old @mode is :running(was) and was.is_counting() {
    if event is :key(:char('p' | 'P') | :escape, :plain | :shift) {
      @mode is :running(run) and is_same_place(was, run) and not run.is_counting()
    } else {
      @mode == old @mode
    }
  }

  // However the lamp's time is cut short, OFF is then held for half a second.
  claim if old @mode is :running(was) and was.phase is :exposing(_) {
    @mode is :running(run) and run.phase is :exposing(_) | :stopped(Off { hold_left_ms: 500, .. })
  }

  // Only Left and Right change which exposure is next, or how much of it is left. If they asked
  // first, y does just what the question said.
  claim if old @mode is :running(was) and @mode is :running(run) and not is_same_place(was, run) {
    run.given_ms == 0 and match old @question {
      none => event is :key(:left | :right, _)
      some(:begin_again(_)) => event is :key(:char('y' | 'Y'), _) and run.exposure == was.exposure
      some(:skip_rest(_)) => event is :key(:char('y' | 'Y'), _) and run.exposure == was.exposure + 1
      else => false
    }
  }

  // In a print, they ask exactly when the waiting exposure has had part of its time, and say what
  // it has left. In a strip, they ask nothing.
  claim if old @mode is :running(was) and was.is_waiting() and old @question is none {
    if was.job is :strip(_) {
      if event is :key(:left | :right, _) { @question is none }
    } else if event is :key(:left, :plain) {
      @question == if was.given_ms > 0 { some(:begin_again(was.left_ms())) } else { none }
    } else if event is :key(:right, :plain) {
      @question == if was.given_ms > 0 { some(:skip_rest(was.left_ms())) } else { none }
    }
  }

  // Any answer but y leaves a run as it was.
  claim if old @mode is :running(_) and old @question is not none {
    @mode == old @mode or event is :key(:char('y' | 'Y'), _)
  }

  // An exposure that has had part of its time only loses its place after y.
  claim if old @mode is :running(was) and was.given_ms > 0 {
    @mode is :running(run) and is_same_place(was, run)
      or old @question is not none and event is :key(:char('y' | 'Y'), _)
  }

  // A print or a strip that's part of the way through is only left after y.
  claim if old @mode is :running(was) and @mode is not :running(_) {
    was.exposure == 0 and was.given_ms == 0
      or was.exposure >= was.job.exposure_count()
      or old @question is not none and event is :key(:char('y' | 'Y'), _)
  }

  // Space goes from the plan to a run exactly when the dodges fit, with their gaps.
  claim if old @mode is :planning and old @question is none and event is :key(:char(' '), :plain) {
    (@mode is :running(_)) == (@editor.plan.overrun_ms() is none)
  }

  // A run makes the plan or the strip that was on the screen, and begins at its beginning.
  claim if old @mode is not :running(_) and @mode is :running(run) {
    run.exposure == 0
      and run.given_ms == 0
      and if old @mode is :setting_up {
        run.job is :strip(strip) and strip.layout == old @layout()
      } else {
        run.job == :print(old @editor.plan)
      }
  }

  claim if old @mode is :running(was) and @mode is :running(run) { run.job == was.job }

  // A key can't make the next tick lose or gain time.
  claim @clock_ms == old @clock_ms

  // Only y, in answer to the question, ends the program and so brings the bright shell back.
  claim if @has_quit and not old @has_quit {
    old @question is some(:quit) and event is :key(:char('y' | 'Y'), _)
  }

  if edit @mode is :running(run) and run.is_holding_off() {
    if event is :key(:char(' '), _) { run.restart_hold() }
    return
  }

  match event {
    :key(key, :plain | :shift) => @press(key, folder)
    :key(:char('h'), :ctrl) => @press(:backspace, folder)  // Some terminals send it as that.
    :key(:char('c'), :ctrl) => @ask_to_quit()

    // A paste is only ever text, so it can't press keys.
    :paste(text) => if edit @mode is :typing(entry) {
      entry.text.add(text.words().list().join(" "))
    }
    else => {}
  }
}

fn App.press(edit self, key: Key, folder: Path) {
  proved require not is_holding_off(@mode)

  @notice.clear()
  if @question.take() is some(question) {
    if key is :char('y' | 'Y') { @confirm(question, folder) }
    return
  }

  // Caps Lock is hard to notice in the dark.
  command: Key = if key is :char(char) { :char(char.lower_ascii()) } else { key }
  match @mode {
    :planning => @press_planning(command, folder)
    :typing(_) => @press_typing(key, folder)
    :opening(_) => @press_opening(command, folder)
    :setting_up => @press_setting_up(command)
    :running(_) => @press_running(command)
    :reading(_) => @press_reading(command)
  }
}

// A question is about the mode that it was asked in, so it never outlasts that.
fn App.enter(edit self, take mode: Mode) {
  proved require is_remembered(mode, @last_strip)

  (@mode, @question) = (mode, none)
}

// A stray key mustn't spoil a countdown.
fn App.ask_to_quit(edit self) {
  proved require not is_holding_off(@mode)

  if @is_counting() { @notice = "Pause before you quit." } else { @question = :quit }
}

fn App.confirm(edit self, question: Question, folder: Path) {
  // The question has been taken down, since its answer may make it untrue.
  proved require @question is none and not @is_counting()
  proved require if question is :replace_saved(_) { is_at_plan(@mode) }

  match question {
    :quit => @has_quit = true
    :abandon_run => @leave_run()
    :begin_again(_) => if edit @mode is :running(run) { run.go_back() }
    :skip_rest(_) => if edit @mode is :running(run) { run.skip() }
    :replace_saved(name) => @save(name, folder, may_replace: true)
    :drop_changes(next) => @switch_to(next)
  }
}
