// The plan for one print: a base exposure, the dodges that happen inside it, and the burns that
// follow it. Dodges and burns are held as stops and not times, so they follow the base.
import json { Json }
import ./stops { Twelfths, max_stops, one_stop, unit }

// A lamp can't be switched by hand for less than the shortest base. The longest keeps the
// arithmetic in range.
pub const min_base_ms = 1_000
pub const max_base_ms = 9_999_000

pub type BaseMs = Int where min_base_ms <= it <= max_base_ms

pub const max_gap_ms = 10_000

// The time for moving the tool from one dodge to the next. It doesn't follow the base.
pub type GapMs = Int where 0 <= it <= max_gap_ms

// How much a dodge takes away or a burn adds, in twelfths of a stop.
pub type Strength = Int where 1 <= it <= max_stops * one_stop

// The time that the printer typed, and the stops that it has been moved by since. They're kept
// apart so that going up and down again comes back to just the same time.
pub data Base { start_ms: BaseMs, twelfths: Twelfths = 0 }
  where min_base_ms <= scaled(start_ms, twelfths) <= max_base_ms, "the base time is out of range"

// A part of the print that's dodged or burned.
pub data Area { name: Text, twelfths: Strength }

// Only the gap has a default, since older files have none. A file that lacks another is refused.
pub data Plan { base: Base, dodges: List<Area>, burns: List<Area>, gap_ms: GapMs = 0 }

// A gap of 0 isn't written, so a plan that was saved at the limit on size can be saved again.
pub Plan is Json {
  is_saved = true
  omits_defaults = true
}

pub fn Plan.new() -> Plan {
  Plan { base: Base { start_ms: 10_000 }, dodges: [], burns: [] }
}

// Returns a time changed by some stops, to the nearest millisecond. A half rounds up, so that two
// one-stop dodges always fit.
fn scaled(ms: BaseMs, twelfths: Twelfths) -> Size {
  (ms * stops.factor(twelfths) + unit / 2) / unit
}

// Whether `changed` is `ms` times the factor for some stops, to within half a millisecond.
spec fn is_scaled(changed: Int, ms: Int, twelfths: Twelfths) -> Bool {
  -unit <= 2 * (changed * unit - ms * stops.factor(twelfths)) <= unit
}

pub fn Base.ms(self) -> BaseMs {
  claim is_scaled(result, @start_ms, @twelfths)
  claim if @twelfths == 0 { result == @start_ms }
  claim if @twelfths == one_stop { result == 2 * @start_ms }

  scaled(@start_ms, @twelfths)
}

// Returns the base moved by some twelfths, or none if that's out of range.
pub fn Base.moved(self, change: Twelfths) -> Base? {
  claim if result is some(moved) {
    moved.start_ms == @start_ms and moved.twelfths == @twelfths + change
  }

  claim (result is not none)
    == (-120 <= @twelfths + change <= 120
      and 1_000 <= scaled(@start_ms, @twelfths + change) <= 9_999_000)

  twelfths = try Twelfths.of(@twelfths + change)
  if BaseMs.of(scaled(@start_ms, twelfths)) is none { return none }
  Base { start_ms: @start_ms, twelfths }
}

// Returns the time that the base would have if it were moved, even if that's too short or too long.
// It's none if that's too many stops from the time that was typed.
pub fn Base.moved_ms(self, change: Twelfths) -> Size? {
  claim if @moved(change) is some(moved) { result == moved.ms() }

  scaled(@start_ms, try Twelfths.of(@twelfths + change))
}

// Returns how long an area is shaded, so that it gets that many stops less than the base.
pub fn dodge_ms(base: BaseMs, strength: Strength) -> Size {
  claim is_scaled(base - result, base, -strength)
  claim if strength == one_stop { result == base / 2 }

  // No dodge is too short to happen, or longer than the exposure that it's part of.
  claim 0 < result <= base

  base - scaled(base, -strength)
}

// Returns how long an area is exposed after the base, so that it gets that many stops more.
pub fn burn_ms(base: BaseMs, strength: Strength) -> Size {
  claim is_scaled(base + result, base, strength)
  claim if strength == one_stop { result == base }
  claim result > 0

  // Each whole stop doubles the light that the area gets in all.
  claim if strength % 12 == 0 { base + result == base << (strength / 12) }

  scaled(base, strength) - base
}

// Returns how long all of the gaps take. There's one between each dodge and the next.
pub fn Plan.gaps_ms(self) -> Int {
  claim result == if @dodges.is_empty() { 0 } else { (@dodges.size - 1) * @gap_ms }

  max(@dodges.size - 1, 0) * @gap_ms
}

// Returns how far the dodges, one after another with their gaps, would run past the end of the base
// exposure, or none if they fit.
pub fn Plan.overrun_ms(self) -> Int? {
  claim (result is none)
    == (@dodges.sum(dodge => dodge_ms(@base.ms(), dodge.twelfths)) + @gaps_ms() <= @base.ms())

  base = @base.ms()
  needed = @dodges.sum(dodge => dodge_ms(base, dodge.twelfths)) + @gaps_ms()
  if needed > base { needed - base } else { none }
}
