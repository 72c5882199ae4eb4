// A test strip: a row of patches, each exposed for a time that the base might have. Patches and
// exposures are counted from 0 here, and from 1 on the screen. Each exposure completes the patch
// with its own index.
import ./plan { Base, min_base_ms }
import ./stops { Increment, Twelfths }

// A lamp can't be switched by hand for less than this.
pub const min_exposure_ms = min_base_ms

// It's odd, so that the base is the middle patch.
pub type Count = Int where 3 <= it <= 9 and it % 2 == 1

pub type Method =
  | covering  // The whole strip is exposed, and one more patch is covered each time.
  | separate  // Each patch is exposed alone.

pub fn Method.other(self) -> Method {
  if self is :covering { :separate } else { :covering }
}

// A strip as it's being set up. It may be one that can't be made.
pub data Layout { base: Base, increment: Increment, count: Count, method: Method }

// Why a strip can't be made. A patch that's too many stops from the typed time has no `ms`.
pub type Problem = not_a_base(index: Size, ms: Size?) | short_exposure(index: Size, ms: Size)

// Returns how far a patch is from the base.
pub fn Layout.twelfths(self, index: Size) -> Twelfths {
  require index < @count

  // The patches are one step apart, and centered on the base.
  claim 2 * result == (2 * index - (@count - 1)) * @increment.twelfths

  (index - @count / 2) * @increment.twelfths
}

// Returns a patch's time, even if it's too short or too long for a base.
pub fn Layout.patch_ms(self, index: Size) -> Size? {
  require index < @count

  @base.moved_ms(@twelfths(index))
}

// Returns the time of the exposure that completes a patch.
pub fn Layout.exposure_ms(self, index: Size) -> Size? {
  require index < @count

  ms = try @patch_ms(index)
  if @method is :covering and index > 0 { ms - try @patch_ms(index - 1) } else { ms }
}

// Returns what's wrong with a patch, or else with the exposure that completes it.
pub fn Layout.problem_at(self, index: Size) -> Problem? {
  require index < @count

  if @base.moved(@twelfths(index)) is none { return :not_a_base(index, @patch_ms(index)) }
  ms = try @exposure_ms(index)
  if ms < min_exposure_ms { :short_exposure(index, ms) } else { none }
}

// Whether every patch could be a base, and every exposure takes at least a second.
pub spec fn Layout.can_be_made(self) -> Bool {
  every index in 0..@count {
    @base.moved(@twelfths(index)) is not none and @exposure_ms(index) is some(ms) and ms >= 1_000
  }
}

// A strip that can be made. Its patches are bases, so they don't depend on the plan any more.
pub type Strip { pub readonly layout: Layout, pub readonly patches: List<Base> }
  claim @patches.size == @layout.count

  // Each patch is the base that it was made from, moved by that patch's stops.
  claim every index, patch in @patches { @layout.base.moved(@layout.twelfths(index)) == patch }

  claim @layout.can_be_made()

// Fails with the first Problem.
pub fn Strip.new(layout: Layout) -> Strip {
  claim succeeds == layout.can_be_made()
  claim if succeeds { result.layout == layout }

  var patches = List<Base>()
  for index in 0..layout.count {
    if layout.problem_at(index) is some(problem) { fail problem }
    patches.push(layout.base.moved(layout.twelfths(index)) else panic("it has no problem"))
  }

  Strip { layout, patches }
}

// Returns whether a patch is uncovered during an exposure.
pub fn Strip.exposes(self, exposure: Size, patch: Size) -> Bool {
  match @layout.method {
    :covering => patch >= exposure
    :separate => patch == exposure
  }
}

pub fn Strip.exposure_ms(self, index: Size) -> Size {
  require index < @patches.size

  // It's the time that the setup showed, and can be switched by hand.
  claim @layout.exposure_ms(index) == result and result >= 1_000

  has_had = if @layout.method is :covering and index > 0 { @patches[index - 1].ms() } else { 0 }
  @patches[index].ms() - has_had
}

// How much light a patch gets from the first `count` exposures.
pub spec fn Strip.light_ms(self, patch: Size, count: Size) -> Int {
  require patch < @patches.size and count <= @patches.size

  // It has its own time once its exposure is complete, and never gets more.
  claim if count > patch {
    result == @patches[patch].ms()
  } else if count > 0 and @layout.method is :covering {
    result == @patches[count - 1].ms()
  } else {
    result == 0
  }

  if count == 0 { return 0 }
  @light_ms(patch, count - 1) + if @exposes(count - 1, patch) { @exposure_ms(count - 1) } else { 0 }
}
