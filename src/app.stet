// The state of the interface, and what each key does to it.

part app/planning, app/typing, app/saving, app/running, app/strips

import io
import unicode
import extra/tui { Event, Key }
import ./editor { Editor, NewArea }
import ./lamp { Off, Order, Taken }
import ./plan { BaseMs, GapMs, Plan, max_base_ms, max_gap_ms, min_base_ms }
import ./run { Run }
import ./seconds
import ./shelf
import ./stops { max_stops }
import ./strip { Count, Layout, Method, Strip }

const fog_reminder = "Test this screen for fogging before you trust it: leave a coin on a scrap of"
  + " paper beside it for five minutes, and develop the scrap."

const base_range = "A base is from {min_base_ms / 1000} to {max_base_ms / 1000} seconds"
const gap_range = "A gap is from 0 to {max_gap_ms / 1000} seconds"

pub type Mode =
  | planning
  | typing(Entry)
  | opening(Listing)
  | setting_up  // A test strip, which `App.layout` returns.
  | running(Run)
  | reading(Reading)

// Something that only happens if the next key is y.
pub type Question =
  | quit
  | abandon_run
  | begin_again(left_ms: Size)
  | skip_rest(left_ms: Size)
  | replace_saved(name: Text)
  | drop_changes(next: Original)

pub type App {
  pub readonly editor: Editor = Editor.new(),
  pub readonly original: Original = Original {},
  pub readonly mode: Mode = :planning,
  pub readonly question: Question? = none,
  pub readonly notice: Text = fog_reminder,  // This stays until a key, or a countdown's end.
  pub readonly has_quit: Bool = false,
  patch_count: Count = 7,
  method: Method = :covering,
  last_strip: Strip? = none,  // The last one that was finished.
  clock_ms: Int = 0,
}
  // No question can swallow the key that pauses a countdown, or cover OFF while it's held.
  claim if @mode is :running(run) and not run.is_waiting() { @question is none }

  // A question about a paused exposure is true for as long as it's up.
  claim if @question is some(:begin_again(left_ms) | :skip_rest(left_ms)) {
    @mode is :running(run) and run.is_paused() and left_ms == run.left_ms()
  }

  // No question about a saved plan comes up in a run, or over a strip.
  claim if @question is some(:replace_saved(_) | :drop_changes(_)) { is_at_plan(@mode) }

  // A strip is remembered as soon as it's finished, and no other is ever read.
  claim is_remembered(@mode, @last_strip)

// A helper that may lead to a question about a saved plan requires this, to keep App's claim.
spec fn is_at_plan(mode: Mode) -> Bool { mode is :planning | :typing(_) | :opening(_) }

// A helper that may lead to a question in a run rules this out, to keep App's claim.
spec fn is_holding_off(mode: Mode) -> Bool { mode is :running(run) and run.is_holding_off() }

spec fn is_y(event: Event) -> Bool { event is :key(:char('y' | 'Y'), _) }

// Whether this is that key with no modifier, and isn't the answer to a question.
spec fn is_command(app: App, event: Event, key: Key) -> Bool {
  app.question is none and event == :key(key, :plain)
}

pub fn App.new() -> App { App {} }

// Acts on a key or a paste. `folder` is where plans are saved.
//
// The claims list all that's promised of a key, by subject. Each is spelled out at the end of that
// subject's part, where `before` and `after` are the app on either side of this call.
pub fn App.handle(edit self, event: Event, folder: Path) {
  // Saved plans, in app/saving.
  claim never uses files except [files.read, shelf.save]
  claim before shelf.save(_, name, plan, may_replace) {
    may_save(old self, name, plan, may_replace)
  }

  claim only_y_replaces_a_plan(old self, event)
  claim before Editor.replace_plan(_, _) { may_drop_plan(old self, event) }

  // The gap, in app/typing.
  claim gap_only_changes_when_typed(old self, event, self)
  claim typing_a_gap_changes_only_that(old self, self)

  // A run, in app/running.
  claim space_runs_a_plan_that_fits(old self, event, self)
  claim run_is_of_what_was_shown(old self, self)
  claim run_keeps_its_job(old self, self)
  claim only_space_starts_an_exposure(old self, event, self)
  claim space_starts_a_waiting_exposure(old self, event, self)
  claim only_a_pause_disturbs_a_countdown(old self, event, self)
  claim off_follows_lamp_on(old self, self)
  claim hold_ignores_keys(old self, event, self)
  claim only_arrows_move_a_run(old self, event, self)
  claim arrows_ask_in_a_paused_print(old self, event, self)
  claim other_answers_leave_a_run(old self, event, self)
  claim only_y_loses_a_paused_place(old self, event, self)
  claim only_y_abandons_a_run(old self, event, self)
  claim @clock_ms == old @clock_ms  // So a key can't make the next tick lose or gain time.

  // Test strips, in app/strips. What's claimed of any run holds for a strip's too.
  claim space_runs_a_strip_that_can_be_made(old self, event, self)
  claim strip_keeps_its_place(old self, self)
  claim strip_leads_to_setup_or_reading(old self, event, self)
  claim last_strip_is_kept_for_r(old self, event, self)
  claim enter_makes_the_patch_the_base(old self, event, self)
  claim only_enter_changes_the_plan(old self, event, self)

  // Only y, in answer to the question, ends the program and so brings the bright shell back.
  claim if @has_quit and not old @has_quit { old @question is some(:quit) and is_y(event) }

  if edit @mode is :running(run) and run.is_holding_off() {
    if event is :key(:char(' '), _) { run.restart_hold() }
    return
  }

  match event {
    :key(key, :plain | :shift) => @press(key, folder)
    :key(:char('h'), :ctrl) => @press(:backspace, folder)  // Some terminals send it as that.
    :key(:char('c'), :ctrl) => @ask_to_quit()

    // A paste is only ever text, so it can't press keys.
    :paste(text) => if edit @mode is :typing(entry) {
      entry.text.add(text.words().list().join(" "))
    }
    else => {}
  }
}

fn App.press(edit self, key: Key, folder: Path) {
  proved require not is_holding_off(@mode)

  @notice.clear()
  if @question.take() is some(question) {
    if key is :char('y' | 'Y') { @confirm(question, folder) }
    return
  }

  // Caps Lock is hard to notice in the dark.
  command: Key = if key is :char(char) { :char(char.lower_ascii()) } else { key }
  match @mode {
    :planning => @press_planning(command, folder)
    :typing(_) => @press_typing(key, folder)
    :opening(_) => @press_opening(command, folder)
    :setting_up => @press_setting_up(command)
    :running(_) => @press_running(command)
    :reading(_) => @press_reading(command)
  }
}

// A question is about the mode that it was asked in, so it never outlasts that.
fn App.enter(edit self, take mode: Mode) {
  proved require is_remembered(mode, @last_strip)

  (@mode, @question) = (mode, none)
}

// A stray key mustn't spoil a countdown.
fn App.ask_to_quit(edit self) {
  proved require not is_holding_off(@mode)

  if @is_counting() { @notice = "Pause before you quit." } else { @question = :quit }
}

fn App.confirm(edit self, question: Question, folder: Path) {
  // The question has been taken down, since its answer may make it untrue.
  proved require @question is none and not @is_counting()
  proved require if question is :replace_saved(_) { is_at_plan(@mode) }

  match question {
    :quit => @has_quit = true
    :abandon_run => @leave_run()
    :begin_again(_) => if edit @mode is :running(run) { run.go_back() }
    :skip_rest(_) => if edit @mode is :running(run) { run.skip() }
    :replace_saved(name) => @save(name, folder, may_replace: true)
    :drop_changes(next) => @switch_to(next)
  }
}
