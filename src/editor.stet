// A plan that's being edited, and the row of it that's selected.
import ./plan { Area, Base, BaseMs, GapMs, Plan, Strength }
import ./stops { Increment }

// The base is the first row. The dodges follow it, and then the burns.
pub type Row = base | dodge(Size) | burn(Size)

pub type Kind = dodge | burn

// A dodge or a burn that has no name yet.
pub data NewArea { kind: Kind, twelfths: Strength }

pub type Editor {
  pub readonly plan: Plan = Plan.new(),
  pub readonly selected: Size = 0,
  pub readonly increment: Increment = :third,
}
  claim @selected <= @plan.dodges.size + @plan.burns.size

pub data OutOfRange {}

// Why no dodge or burn gives an area some time.
pub type Unreachable = too_close | too_far

pub fn Editor.new() -> Editor { Editor {} }

pub fn Editor.replace_plan(edit self, plan: Plan) { (@plan, @selected) = (plan, 0) }

pub fn Editor.row_count(self) -> Int { 1 + @plan.dodges.size + @plan.burns.size }

pub fn Editor.row(self, position: Size) -> Row {
  if position == 0 { return :base }
  if position <= @plan.dodges.size { return :dodge(position - 1) }
  :burn(position - 1 - @plan.dodges.size)
}

// Returns the selected dodge or burn, or none if the base is selected.
pub fn Editor.selected_area(self) -> Area? {
  match @row(@selected) {
    :base => none
    :dodge(index) => @plan.dodges[index]
    :burn(index) => @plan.burns[index]
  }
}

pub fn Editor.select_previous(edit self) {
  if @selected > 0 { @selected -= 1 }
}

pub fn Editor.select_next(edit self) {
  if @selected < @row_count() - 1 { @selected += 1 }
}

pub fn Editor.next_increment(edit self) { @increment = @increment.next() }

pub fn Editor.set_base(edit self, ms: BaseMs) {
  claim @plan.base.ms() == ms
  claim @plan.dodges == old @plan.dodges and @plan.burns == old @plan.burns

  @plan.base = Base { start_ms: ms }
}

pub fn Editor.replace_base(edit self, base: Base) { @plan.base = base }

pub fn Editor.set_gap(edit self, ms: GapMs) { @plan.gap_ms = ms }

// Makes the selected row's time longer or shorter by one increment.
pub fn Editor.adjust(edit self, is_longer: Bool) {
  claim if fails { self == old self }

  change = if is_longer { @increment.twelfths } else { -@increment.twelfths }
  match @row(@selected) {
    :base => @plan.base = @plan.base.moved(change) else fail OutOfRange {}
    :dodge(index) => strengthen(edit @plan.dodges[index], change)
    :burn(index) => strengthen(edit @plan.burns[index], change)
  }
}

fn strengthen(edit area: Area, change: Int) {
  area.twelfths = Strength.of(area.twelfths + change) else fail OutOfRange {}
}

pub fn Editor.area_of_one_step(self, kind: Kind) -> NewArea {
  NewArea { kind, twelfths: @increment.twelfths }
}

// Returns the dodge or the burn that comes nearest to giving an area this much light in all.
pub fn Editor.area_lit_for(self, ms: BaseMs) -> NewArea {
  claim if succeeds { (result.kind is :burn) == (ms > @plan.base.ms()) }

  base = @plan.base.ms()
  twelfths = stops.twelfths_apart(ms, base)
  if twelfths == 0 { fail Unreachable.too_close }
  NewArea {
    kind: if ms > base { :burn } else { :dodge },
    twelfths: Strength.of(twelfths) else fail Unreachable.too_far,
  }
}

// Adds an area after the others of its kind, and selects it.
pub fn Editor.add(edit self, new: NewArea, name: Str) {
  area = Area { name, twelfths: new.twelfths }
  match new.kind {
    :dodge => {
      @plan.dodges.push(area)
      @selected = @plan.dodges.size
    }
    :burn => {
      @plan.burns.push(area)
      @selected = @plan.dodges.size + @plan.burns.size
    }
  }
}

pub fn Editor.rename(edit self, name: Str) {
  match @row(@selected) {
    :base => {}
    :dodge(index) => @plan.dodges[index].name = name
    :burn(index) => @plan.burns[index].name = name
  }
}

// Removes the selected dodge or burn, and selects the row above it.
pub fn Editor.remove(edit self) {
  match @row(@selected) {
    :base => return
    :dodge(index) => _ = @plan.dodges.remove(index)
    :burn(index) => _ = @plan.burns.remove(index)
  }

  @selected -= 1
}
