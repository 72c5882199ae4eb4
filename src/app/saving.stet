// Saving the plan, and clearing it or opening another.
part of app

// The names of the saved plans, to choose from.
pub data Listing { names: List<Text>, selected: Size } where selected < names.size

// A plan as it was saved or opened. A new one has no name.
pub data Original { name: Text = "", plan: Plan = Plan.new() }

pub fn App.has_changes(self) -> Bool { @editor.plan != @original.plan }

fn App.save(edit self, name: Str, folder: Path, may_replace: Bool) {
  proved require is_at_plan(@mode)

  shelf.save(folder, name, @editor.plan, may_replace) catch e {
    match e {
      shelf.NameTaken(_) => @question = :replace_saved(name)
      shelf.TooLarge(_) =>
        @notice = "Not saved: it's too large, at over {shelf.max_file_bytes.with_commas()} bytes."
      io.Error(problem) => @notice = "Not saved: {problem}"
    }

    return
  }

  @original = Original { name, plan: @editor.plan }
  @enter(:planning)
  @notice = "Saved {name}."
}

fn App.list_saved(edit self, folder: Path) {
  names = shelf.names(folder) catch e { return @notice.add("Can't list the saved plans: {e}") }
  if names.is_empty() { return @notice.add("No plans have been saved yet.") }

  selected = names.find(@original.name) else 0
  @enter(:opening(Listing { names, selected }))
}

fn App.press_opening(edit self, key: Key, folder: Path) {
  :opening(listing) = edit @mode else return
  match key {
    :up => if listing.selected > 0 { listing.selected -= 1 }
    :down => if listing.selected + 1 < listing.names.size { listing.selected += 1 }
    :enter | :char(' ') => @open(copy listing.names[listing.selected], folder)
    :escape => @enter(:planning)
    :char('q') => @ask_to_quit()
    else => {}
  }
}

fn App.open(edit self, name: Str, folder: Path) {
  proved require is_at_plan(@mode)

  plan = shelf.load(folder, name) catch e { return @notice.add("Can't open {name}: {e}") }
  @ask_to_switch(Original { name, plan })
}

fn App.ask_to_switch(edit self, next: Original) {
  proved require is_at_plan(@mode)

  if @has_changes() { @question = :drop_changes(next) } else { @switch_to(next) }
}

fn App.switch_to(edit self, next: Original) {
  @editor.replace_plan(next.plan)
  @original = next
  @enter(:planning)
}

// What App.handle promises about saved plans.

// What's saved is the plan on the screen, and what's replaced is the one that the question named.
spec fn may_save(app: App, name: Str, plan: Plan, may_replace: Bool) -> Bool {
  plan == app.editor.plan
    and (not may_replace or app.question is some(:replace_saved(asked)) and asked == name)
}

// Only y, in answer to that question, replaces a saved plan.
spec fn only_y_replaces_a_plan(before: App, event: Event) -> Bool {
  if not (before.question is some(:replace_saved(_)) and is_y(event)) { io.save never called }
}

// A plan with changes that aren't saved is only cleared, or swapped for another, after y.
spec fn may_drop_plan(app: App, event: Event) -> Bool {
  app.editor.plan == app.original.plan or app.question is some(:drop_changes(_)) and is_y(event)
}
