// Setting up a test strip, and reading a finished one. app/running runs it.
part of app

// A finished test strip, and the patch of it that's selected.
pub data Reading { strip: Strip, selected: Size } where selected < strip.patches.size

// Returns the test strip that's being set up, or that would be.
pub fn App.layout(self) -> Layout {
  Layout {
    base: @editor.plan.base,
    increment: @editor.increment,
    count: @patch_count,
    method: @method,
  }
}

fn App.press_setting_up(edit self, key: Key) {
  proved require @mode is :setting_up

  match key {
    :left => if Count.of(@patch_count - 2) is some(fewer) { @patch_count = fewer }
    :right => if Count.of(@patch_count + 2) is some(more) { @patch_count = more }
    :char('f') => @editor.next_increment()
    :char('m') => @method = @method.other()
    :char(' ') => @begin_strip()
    :escape => @enter(:planning)
    :char('q') => @ask_to_quit()
    else => {}
  }
}

fn App.begin_strip(edit self) {
  strip = Strip(@layout()) catch _ {
    return @notice.add("Not started. Change the patches, the step size, the method or the base.")
  }

  @enter(:running(Run.of_strip(strip)))
}

fn App.begin_reading(edit self) {
  strip =
    @last_strip else return @notice.add("There's no finished strip to read. Press e to make one.")
  @enter(:reading(Reading { strip, selected: strip.patches.size / 2 }))
}

// Space does nothing here, since the one that ended the run may still be held down.
fn App.press_reading(edit self, key: Key) {
  :reading(reading) = edit @mode else return
  patch = reading.strip.patches[reading.selected]
  match key {
    :up => if reading.selected > 0 { reading.selected -= 1 }
    :down => if reading.selected + 1 < reading.strip.patches.size { reading.selected += 1 }
    :enter => {
      @editor.replace_base(patch)
      @enter(:planning)
    }
    :char('a') => @begin_area(patch.ms())
    :escape => @enter(:planning)
    :char('q') => @ask_to_quit()
    else => {}
  }
}

fn App.begin_area(edit self, patch_ms: BaseMs) {
  area = @editor.area_lit_for(patch_ms) catch reason {
    return @notice.add(match reason {
      :too_close => "Not added: to the nearest twelfth of a stop, that patch is the base."
      :too_far => "Not added: that patch is over {max_stops} stops from the base."
    })
  }

  @ask_for_name(area)
}
