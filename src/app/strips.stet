// Setting up a test strip, and reading a finished one. app/running runs it.
part of app

// A finished test strip, and the patch of it that's selected.
pub data Reading { strip: Strip, selected: Size } where selected < strip.patches.size

// Returns the test strip that's being set up, or that would be.
pub fn App.layout(self) -> Layout {
  Layout {
    base: @editor.plan.base,
    increment: @editor.increment,
    count: @patch_count,
    method: @method,
  }
}

fn App.press_setting_up(edit self, key: Key) {
  proved require @mode is :setting_up

  match key {
    :left => if Count.of(@patch_count - 2) is some(fewer) { @patch_count = fewer }
    :right => if Count.of(@patch_count + 2) is some(more) { @patch_count = more }
    :char('f') => @editor.next_increment()
    :char('m') => @method = @method.other()
    :char(' ') => @begin_strip()
    :escape => @enter(:planning)
    :char('q') => @ask_to_quit()
    else => {}
  }
}

fn App.begin_strip(edit self) {
  strip = Strip(@layout()) catch _ {
    return @notice.add("Not started. Change the patches, the step size, the method or the base.")
  }

  @enter(:running(Run.of_strip(strip)))
}

fn App.begin_reading(edit self) {
  strip =
    @last_strip else return @notice.add("There's no finished strip to read. Press e to make one.")
  @enter(:reading(Reading { strip, selected: strip.patches.size / 2 }))
}

// Space does nothing here, since the one that ended the run may still be held down.
fn App.press_reading(edit self, key: Key) {
  :reading(reading) = edit @mode else return
  patch = reading.strip.patches[reading.selected]
  match key {
    :up => if reading.selected > 0 { reading.selected -= 1 }
    :down => if reading.selected + 1 < reading.strip.patches.size { reading.selected += 1 }
    :enter => {
      @editor.replace_base(patch)
      @enter(:planning)
    }
    :char('a') => @begin_area(patch.ms())
    :escape => @enter(:planning)
    :char('q') => @ask_to_quit()
    else => {}
  }
}

fn App.begin_area(edit self, patch_ms: BaseMs) {
  area = @editor.area_lit_for(patch_ms) catch reason {
    return @notice.add(match reason {
      :too_close => "Not added: to the nearest twelfth of a stop, that patch is the base."
      :too_far => "Not added: that patch is over {max_stops} stops from the base."
    })
  }

  @ask_for_name(area)
}

// Whether any finished strip that this mode shows is `last_strip`.
spec fn is_remembered(mode: Mode, last_strip: Strip?) -> Bool {
  match mode {
    :running(run) => if run.job is :strip(strip) and run.is_finished() { last_strip == strip }
    :reading(reading) => last_strip == reading.strip
    else => true
  }
}

// What App.handle promises about strips, from the setup through the run to the reading.

// Space goes from the setup to a run exactly when the strip can be made, whatever the dodges.
spec fn space_runs_a_strip_that_can_be_made(before: App, event: Event, after: App) -> Bool {
  if before.mode is :setting_up and is_command(before, event, :char(' ')) {
    (after.mode is :running(_)) == before.layout().can_be_made()
  }
}

// No key changes a strip's place, not even those that `only_arrows_move_a_run` allows.
spec fn strip_keeps_its_place(before: App, after: App) -> Bool {
  if before.mode is :running(was) and was.job is :strip(_) and after.mode is :running(run) {
    is_same_place(was, run)
  }
}

// An unfinished strip is left for its setup, and Space goes from a finished one to its reading.
spec fn strip_leads_to_setup_or_reading(before: App, event: Event, after: App) -> Bool {
  if before.mode is :running(was) and was.job is :strip(strip) {
    if not was.is_finished() {
      after.mode is :running(_) | :setting_up
    } else if was.is_waiting() and is_command(before, event, :char(' ')) {
      after.mode is :reading(reading) and reading.strip == strip
    }
  }
}

// No key forgets the last finished strip, and r shows it.
spec fn last_strip_is_kept_for_r(before: App, event: Event, after: App) -> Bool {
  after.last_strip == before.last_strip
    and if before.mode is :planning and is_command(before, event, :char('r')) {
      (after.mode is :reading(_)) == (after.last_strip is not none)
    }
}

// Enter makes the selected patch the base, and changes nothing else in the plan.
spec fn enter_makes_the_patch_the_base(before: App, event: Event, after: App) -> Bool {
  if before.mode is :reading(reading) and is_command(before, event, :enter) {
    base = reading.strip.patches[reading.selected]
    after.mode is :planning and after.editor.plan == Plan { ..before.editor.plan, base }
  }
}

// No other key changes the plan while a strip is set up, run or read, or while a print is run.
spec fn only_enter_changes_the_plan(before: App, event: Event, after: App) -> Bool {
  if not is_at_plan(before.mode) and after.editor.plan != before.editor.plan {
    before.mode is :reading(_) and before.question is none and event is :key(:enter, _)
  }
}
