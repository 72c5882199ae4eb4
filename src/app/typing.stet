// Typing a line: a base time, a gap, or the name of an area or a plan.
part of app

// What a line that's being typed is for.
pub type Field = base_seconds | gap_seconds | new_area(NewArea) | area_name | plan_name

pub data Entry { field: Field, text: Text = "" }

fn App.ask_for_name(edit self, area: NewArea) { @enter(:typing(Entry { field: :new_area(area) })) }

fn App.press_typing(edit self, key: Key, folder: Path) {
  :typing(entry) = edit @mode else return
  match key {
    :char(char) => entry.text.push_char(char)
    :backspace => _ = entry.text.pop()
    :escape => @enter(:planning)
    :enter => @submit(copy entry, folder)
    else => {}
  }
}

// An entry that's refused stays open, to be corrected.
fn App.submit(edit self, entry: Entry, folder: Path) {
  proved require is_at_plan(@mode)

  text = unicode.trim(entry.text)
  match entry.field {
    :base_seconds => {
      ms = seconds.parse(text).map(typed => BaseMs.of(typed)) else none
      @editor.set_base(ms else return @notice.add("{base_range}, such as 12.5."))
    }
    :gap_seconds => {
      ms = seconds.parse(text).map(typed => GapMs.of(typed)) else none
      @editor.set_gap(ms else return @notice.add("{gap_range}, such as 1.5."))
    }
    :new_area(area) => @editor.add(area, if text.is_empty() { @spare_name() } else { text })
    :area_name => if not text.is_empty() { @editor.rename(text) }
    :plan_name if text.is_empty() => return @notice.add("A saved plan needs a name.")
    :plan_name => return @save(text, folder, may_replace: false)
  }

  @enter(:planning)
}

// Typing is hard in the dark, so an area doesn't have to be given a name.
fn App.spare_name(self) -> Text {
  areas = @editor.plan.dodges + @editor.plan.burns
  var number = 1
  while areas.any(area => area.name == "area {number}") { number += 1 }
  "area {number}"
}

// What App.handle promises about the gap. That the gaps have to fit is among the promises of a run.

// The gap only changes when one is typed, or with the whole plan, so it never follows the base.
spec fn gap_only_changes_when_typed(before: App, event: Event, after: App) -> Bool {
  if after.editor.plan.gap_ms != before.editor.plan.gap_ms {
    before.mode is :typing(Entry { field: :gap_seconds, .. }) and event is :key(:enter, _)
      or Editor.replace_plan called
  }
}

// Typing a gap changes nothing else in the plan.
spec fn typing_a_gap_changes_only_that(before: App, after: App) -> Bool {
  if before.mode is :typing(Entry { field: :gap_seconds, .. }) and before.question is none {
    after.editor.plan == Plan { ..before.editor.plan, gap_ms: after.editor.plan.gap_ms }
  }
}
