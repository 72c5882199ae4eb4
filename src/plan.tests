fn dodging(base: BaseMs, strengths: [Strength]) -> Plan {
  Plan {
    base: Base { start_ms: base },
    dodges: strengths.map(twelfths => Area { name: "area", twelfths }),
    burns: [],
  }
}

// The error that's allowed is half a millisecond of rounding, and a part in a hundred million.
fn is_close(ms: Int, exact: F64, scale: F64) -> Bool {
  (F64(ms) - exact).abs() <= 0.5 + scale / 100_000_000.0
}

test "times for a base of 16 seconds" {
  expect [4, 6, 12, 24].map(strength => burn_ms(16_000, strength)) == [4_159, 6_627, 16_000, 48_000]
  expect [4, 6, 12, 24].map(strength => dodge_ms(16_000, strength)) == [3_301, 4_686, 8_000, 12_000]
}

test "an area gets the light that its stops say" (base: BaseMs, strength: Strength) {
  ratio = F64(2).pow(F64(strength) / 12.0)
  expect is_close(base + burn_ms(base, strength), F64(base) * ratio, F64(base) * ratio)
  expect is_close(base - dodge_ms(base, strength), F64(base) / ratio, F64(base))
}

test "three thirds of a stop double the base, and going back restores it" {
  start = Base { start_ms: 12_345 }
  up = start.moved(4)?.moved(4)?.moved(4) else panic("it's in range")
  expect up.ms() == 24_690
  expect up.moved(-12) == start
}

test "the base can't be moved out of range" {
  expect Base { start_ms: min_base_ms }.moved(-1) is none
  expect Base { start_ms: max_base_ms }.moved(1) is none
  expect Base { start_ms: min_base_ms, twelfths: 120 }.moved(1) is none
}

test "two one-stop dodges just fit, and leave no room for a third" (base: BaseMs) {
  expect dodging(base, [12, 12]).overrun_ms() is none
  expect dodging(base, [12, 12, 1]).overrun_ms() is not none
  expect dodging(base, [12, 13]).overrun_ms() is not none
}

test "the overrun is the time that's missing" {
  expect dodging(10_000, []).overrun_ms() is none
  expect dodging(10_000, [12, 24]).overrun_ms() == 2_500
}

fn with_gap(gap_ms: GapMs, strengths: [Strength]) -> Plan {
  Plan { ..dodging(10_000, strengths), gap_ms }
}

test "the gaps between the dodges have to fit too, to the millisecond" {
  // A dodge of a third of a stop takes 2,063 ms.
  expect with_gap(2_937, [12, 4]).overrun_ms() is none
  expect with_gap(2_938, [12, 4]).overrun_ms() == 1
  expect with_gap(1, [12, 12]).overrun_ms() == 1
  expect with_gap(2_000, [4, 4, 4]).overrun_ms() == 189
}

test "there's no gap before the first dodge or after the last" {
  expect with_gap(10_000, []).overrun_ms() is none and with_gap(10_000, [120]).overrun_ms() is none
}
