// Stops, and what they do to a time. One stop more doubles a time, and one stop less halves it.

// Stops are counted in twelfths, so that halves, thirds, quarters and sixths all add up exactly.
pub const one_stop = 12

pub const max_stops = 10
const max_twelfths = max_stops * one_stop

pub type Twelfths = Int where -max_twelfths <= it <= max_twelfths

// The factor that leaves a time as it is. Factors are whole numbers, so that comparing them is
// exact.
pub const unit = 1 << 28

// The factors for 0 to 11 twelfths of a stop, which are 2^(n/12) units.
table factor_within_stop(twelfths: Int) -> Int {
  0    => 268_435_456
  1    => 284_397_459
  2    => 301_308_612
  3    => 319_225_354
  4    => 338_207_482
  5    => 358_318_345
  6    => 379_625_062
  7    => 402_198_743
  8    => 426_114_725
  9    => 451_452_825
  10   => 478_297_607
  else => 506_738_663
}

// Returns what a time is multiplied by when it's changed by this many twelfths, in units.
pub fn factor(twelfths: Twelfths) -> Int {
  claim 0 < result <= unit << max_stops
  claim (result > unit) == (twelfths > 0) and (result < unit) == (twelfths < 0)
  claim if twelfths == one_stop { result == 2 * unit }
  claim if twelfths == -one_stop { 2 * result == unit }
  claim if twelfths >= 0 and twelfths % 12 == 0 { result == unit << (twelfths / 12) }

  // This counts up from the lowest stop, so that nothing is negative.
  steps = twelfths + max_twelfths
  (factor_within_stop(steps % one_stop) << (steps / one_stop)) >> max_stops
}

// Returns how many twelfths of a stop two times are apart, to the nearest. It's never a tie, since
// no ratio of whole numbers is just half a twelfth from one.
pub fn twelfths_apart(a_ms: Size, b_ms: Size) -> Int {
  require a_ms > 0 and b_ms > 0

  exact = (F64(a_ms) / F64(b_ms)).log2() * F64(one_stop)
  exact.abs().round().to_int() else panic("both times are above zero")
}

// How far one press of a key moves a time.
pub table Increment | twelfths: Int {
  whole             | 12
  half              | 6
  third             | 4
  quarter           | 3
  sixth             | 2
  twelfth           | 1
}

// Returns the next finer increment, or a whole stop after the finest.
pub fn Increment.next(self) -> Increment { Increment.all[(Int(self) + 1) % Increment.all.size] }

// Writes a number of stops as a printer would, such as "1 1/3", with no sign.
pub fn fraction_text(twelfths: Twelfths) -> Text {
  whole = twelfths.abs() / one_stop
  rest = twelfths.abs() % one_stop
  if rest == 0 { return "{whole}" }

  divisor = rest.gcd(one_stop)
  fraction = "{rest / divisor}/{one_stop / divisor}"
  if whole == 0 { fraction } else { "{whole} {fraction}" }
}

pub fn signed_text(twelfths: Twelfths) -> Text {
  sign = if twelfths > 0 { "+" } else if twelfths < 0 { "-" } else { "" }
  "{sign}{fraction_text(twelfths)}"
}
